// A minute of the evening as players read and write it, from 19:00 to 21:59.
import ./evening { Minute }

const first_hour = 19

pub data ClockTime { minute: Minute }

pub fn ClockTime.new(minute: Minute) -> ClockTime { ClockTime { minute } }

pub ClockTime is Shown {
  fn text(self) -> Text { "{first_hour + @minute / 60}:{(@minute % 60).zero_pad(2)}" }
}

pub ClockTime is FromText {
  misfit = "must be a time from 19:00 to 21:59"

  fn read(text: Str) -> ClockTime? {
    (hour, some(minute)) = text.cut(':') else return none
    if hour.size != 2 or minute.size != 2 { return none }
    (hours, minutes) = (Int(try hour.to_u64()), Int(try minute.to_u64()))
    if minutes >= 60 { return none }
    ClockTime(try Minute.of((hours - first_hour) * 60 + minutes))
  }
}

test "a time reads back as it's written" (minute: Minute) {
  expect ClockTime.read("{ClockTime(minute)}") == ClockTime(minute)
}

expect "{ClockTime(65)}" == "20:05"

test "only a time in the evening is read" {
  expect ClockTime.read(each("18:59", "22:00", "19:60", "20:5", "20:+5", "2005", "")) is none
}
