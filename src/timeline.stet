// Follows a character, a prop or a room through the snapshots of an evening.
import ./evening { evening_minutes, Span }
import ./setting { Person, Prop, Setting }
import ./snapshot { Absence, Entry, Placement, Snapshot }
import ./theater { Room }

// What a row is about.
pub type Subject = person(Person) | prop(Prop) | room(Room)

// One for each minute of the evening.
pub type Snapshots = List<Snapshot> where it.size == evening_minutes

// What a row shows of a minute. Its lists are in the briefing's order.
pub data Picture {
  placed: List<Entry<Placement>>,
  absent: List<Entry<Absence>>,
  witnesses: List<Person>,
}

pub data Stretch { span: Span, picture: Picture }

// Splits the span wherever the subject's picture changes.
pub fn stretches(
  setting: Setting,
  snapshots: Snapshots,
  subject: Subject,
  span: Span,
) -> List<Stretch> {
  var found = List<Stretch>()
  for minute in span.first..span.last + 1 {
    picture = subject.picture(setting, snapshots[minute])
    if found.last() is some(latest) and latest.picture == picture {
      found[found.size - 1].span.last = minute
    } else {
      found.push(Stretch { span: Span { first: minute, last: minute }, picture })
    }
  }

  found
}

fn Subject.picture(self, setting: Setting, snapshot: Snapshot) -> Picture {
  placed = snapshot.placed.filter(entry => @is_in_placement(entry.fact))
  absent = snapshot.absent.filter(entry => @is_in_absence(entry.fact))

  // A room can be watched even while nobody is placed in it.
  rooms: List<Room> = if self is :room(room) {
    [room]
  } else {
    placed.filter_map(entry => entry.fact.spot?.room)
  }

  witnesses = setting.cast().filter(person => {
    self != :person(person) and has_view(setting, snapshot, person, rooms)
  })

  Picture { placed, absent, witnesses }
}

fn Subject.is_in_placement(self, fact: Placement) -> Bool {
  match self {
    :person(person) => fact.person == person
    :prop(prop) => fact.spot is some(spot) and spot.prop == prop
    :room(room) => fact.spot is some(spot) and spot.room == room
  }
}

fn Subject.is_in_absence(self, fact: Absence) -> Bool {
  match self {
    :person(person) => fact.traveler == :person(person)
    :prop(prop) => fact.traveler == :prop(prop)
    :room(room) => fact.room == room
  }
}

// Whether any account puts the person in one of the rooms, or along a sight line to one.
fn has_view(setting: Setting, snapshot: Snapshot, person: Person, rooms: [Room]) -> Bool {
  snapshot.placed.any(entry => {
    entry.fact.person == person
      and entry.fact.spot is some(spot)
      and rooms.any(room => setting.theater.sees(spot.room, room))
  })
}
