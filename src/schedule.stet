// The days over which a mystery is played. Each lasts 24 hours, counted from its opening.

// Any mystery can be solved by three questions, and a day to hear the answers.
pub type DayCount = Int where 2 <= it <= 14
pub type DailyQuestions = Int where 3 <= it <= 20

pub type Day = Int where 1 <= it <= 14

pub data Schedule { opens_at: Moment, days: DayCount, questions_per_day: DailyQuestions }

pub type Phase = upcoming | open(Day) | closed

const day_length = 24h

pub fn Schedule.end_of(self, day: Day) -> Moment { @opens_at + day_length * day }

pub fn Schedule.closes_at(self) -> Moment { @end_of(@days) }

pub fn Schedule.phase(self, now: Moment) -> Phase {
  claim (result is :upcoming) == (now < @opens_at)
  claim (result is :open(_)) == (@opens_at <= now < @closes_at())
  claim if result is :open(day) { day <= @days and now < @end_of(day) }
  claim if result is :open(day) and day > 1 { @end_of(day - 1) <= now }

  if now < @opens_at { return :upcoming }
  for day in 1..@days + 1 {
    if now < @end_of(day) { return :open(day) }
  }

  :closed
}
