// Follows a character, a prop or a room through the snapshots of an evening.
import ./evening { evening_minutes, Minute, Span }
import ./setting { Person, Prop, Setting }
import ./snapshot { Absence, Entry, Placement, Snapshot }
import ./theater { Room }

// What a row is about.
pub type Subject = person(Person) | prop(Prop) | room(Room)

// One for each minute of the evening.
pub type Snapshots = List<Snapshot> where it.size == evening_minutes

// What a row shows of a minute. Its lists are in the briefing's order.
pub data Picture {
  placed: List<Entry<Placement>>,
  absent: List<Entry<Absence>>,
  witnesses: List<Person>,
}

pub data Stretch { span: Span, picture: Picture }

// Whether they cover the span exactly once, in order, and each is as long as it can be.
spec fn are_runs(found: [Stretch], span: Span) -> Bool {
  found.first()?.span.first == span.first
    and found.last()?.span.last == span.last
    and every at in 1..found.size {
      found[at].span.first == found[at - 1].span.last + 1
        and found[at].picture != found[at - 1].picture
    }
}

// Splits the span wherever the subject's picture changes.
pub fn stretches(
  setting: Setting,
  snapshots: Snapshots,
  subject: Subject,
  span: Span,
) -> List<Stretch> {
  claim are_runs(result, span)
  claim every stretch in result {
    every minute: Minute {
      if stretch.span.has(minute) {
        stretch.picture == subject.picture(setting, snapshots[minute])
      }
    }
  }

  runs(snapshots.map(snapshot => subject.picture(setting, snapshot)), span)
}

fn runs(pictures: [Picture], span: Span) -> List<Stretch> {
  require span.last < pictures.size

  claim are_runs(result, span)
  claim every stretch in result {
    every minute in stretch.span.first..stretch.span.last + 1 {
      pictures.get(minute) == stretch.picture
    }
  }

  var found = List<Stretch>()
  for minute in span.first..span.last + 1 {
    invariant if minute == span.first {
      found.is_empty()
    } else {
      are_runs(found, Span { first: span.first, last: minute - 1 })
    }

    invariant every stretch in found {
      every earlier in stretch.span.first..stretch.span.last + 1 {
        pictures.get(earlier) == stretch.picture
      }
    }

    picture = pictures[minute]
    if found.last() is some(latest) and latest.picture == picture {
      found[found.size - 1].span.last = minute
    } else {
      found.push(Stretch { span: Span { first: minute, last: minute }, picture })
    }
  }

  found
}

spec fn Subject.is_named_by(self, fact: Placement) -> Bool {
  self == :person(fact.person)
    or (fact.spot is some(spot)
      and (self == :room(spot.room) or (spot.prop is some(prop) and self == :prop(prop))))
}

spec fn Subject.is_seen_from(self, setting: Setting, snapshot: Snapshot, from: Room) -> Bool {
  if self is :room(room) { return setting.theater.sees(from, room) }
  any entry in snapshot.placed {
    @is_named_by(entry.fact)
      and entry.fact.spot is some(spot)
      and setting.theater.sees(from, spot.room)
  }
}

fn Subject.picture(self, setting: Setting, snapshot: Snapshot) -> Picture {
  // It has just the entries that name the subject.
  claim every entry: Entry<Placement> {
    result.placed.has(entry) == (snapshot.placed.has(entry) and @is_named_by(entry.fact))
  }

  claim every entry: Entry<Absence> {
    Absence { traveler, room } = entry.fact
    is_named = self == :room(room)
      or (traveler is :person(person) and self == :person(person))
      or (traveler is :prop(prop) and self == :prop(prop))
    result.absent.has(entry) == (snapshot.absent.has(entry) and is_named)
  }

  // A witness is someone who's placed with a view of the subject, and all such people are listed.
  claim every person: Person {
    result.witnesses.has(person)
      == (person < setting.characters.size
        and self != :person(person)
        and any entry in snapshot.placed {
          entry.fact.person == person
            and entry.fact.spot is some(spot)
            and @is_seen_from(setting, snapshot, spot.room)
        })
  }

  placed = snapshot.placed.filter(entry => @is_in_placement(entry.fact))
  absent = snapshot.absent.filter(entry => @is_in_absence(entry.fact))

  // A room can be watched even while nobody is placed in it.
  rooms: List<Room> = if self is :room(room) {
    [room]
  } else {
    placed.filter_map(entry => entry.fact.spot?.room)
  }

  witnesses = setting.cast().filter(person => {
    self != :person(person) and has_view(setting, snapshot, person, rooms)
  })

  Picture { placed, absent, witnesses }
}

fn Subject.is_in_placement(self, fact: Placement) -> Bool {
  match self {
    :person(person) => fact.person == person
    :prop(prop) => fact.spot is some(spot) and spot.prop == prop
    :room(room) => fact.spot is some(spot) and spot.room == room
  }
}

fn Subject.is_in_absence(self, fact: Absence) -> Bool {
  match self {
    :person(person) => fact.traveler == :person(person)
    :prop(prop) => fact.traveler == :prop(prop)
    :room(room) => fact.room == room
  }
}

// Whether any account puts the person in one of the rooms, or along a sight line to one.
fn has_view(setting: Setting, snapshot: Snapshot, person: Person, rooms: [Room]) -> Bool {
  snapshot.placed.any(entry => {
    entry.fact.person == person
      and entry.fact.spot is some(spot)
      and rooms.any(room => setting.theater.sees(spot.room, room))
  })
}
