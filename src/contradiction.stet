// Decides whether statements can all be true, from walking times and sight lines alone. It's never
// shown what really happened.
//
// Comparing pairs is enough. People may be in the corridors whenever no statement places them, so
// statements that fit in pairs also fit together.
import ./evening { Evening, Minute, Span }
import ./setting { Person, Prop }
import ./testimony { Sighting, Statement }
import ./theater { Room, Theater }

// What can't get from one room to another in the minutes between two statements.
pub type Traveler = person(Person) | prop(Prop)

pub type Clash =
  | too_far(traveler: Traveler, from: Room, to: Room, minutes: Int)
  | two_carriers(Prop)
  | different_props(Person)
  | not_seen(sighting: Sighting, watcher: Person, from: Room)

// Returns why the two can't both be true, or none if they can.
pub fn find_clash(theater: Theater, one: Statement, other: Statement) -> Clash? {
  claim if result is not none {
    every evening: Evening {
      if evening.is_possible(theater) {
        not (one.is_true(theater, evening) and other.is_true(theater, evening))
      }
    }
  }

  (minute, other_minute) = closest_minutes(one.span, other.span)
  gap = (Int(minute) - other_minute).abs()
  for here in placements(one) {
    for there in placements(other) {
      if placement_clash(theater, here, there, gap) is some(clash) { return clash }
    }
  }

  if gap > 0 { return none }
  overlooked(theater, one, other) else overlooked(theater, other, one)
}

// Returns a minute of each span. They're the same minute if the spans overlap.
fn closest_minutes(one: Span, other: Span) -> (Minute, Minute) {
  minute = other.first.clamp(one.first, one.last)
  (minute, minute.clamp(other.first, other.last))
}

fn placements(statement: Statement) -> List<Sighting> {
  [Sighting { person: statement.speaker, spot: statement.scene.spot }] + statement.scene.seen
}

fn placement_clash(theater: Theater, here: Sighting, there: Sighting, gap: Int) -> Clash? {
  (from, to) = (here.spot.room, there.spot.room)
  is_too_far = theater.walk(from, to) > gap
  if here.person == there.person {
    if is_too_far { return :too_far(:person(here.person), from, to, gap) }
    if gap == 0 and here.spot.prop != there.spot.prop { return :different_props(here.person) }
  } else if here.spot.prop is some(prop) and there.spot.prop == prop {
    if gap == 0 { return :two_carriers(prop) }
    if is_too_far { return :too_far(:prop(prop), from, to, gap) }
  }

  none
}

// Finds someone whom `placing` puts in view of a watcher who didn't see them.
fn overlooked(theater: Theater, placing: Statement, watching: Statement) -> Clash? {
  from = watching.scene.spot.room
  for sighting in placements(placing) {
    if watching.scene.unseen.has(sighting.person) and theater.sees(from, sighting.spot.room) {
      return :not_seen(sighting, watching.speaker, from)
    }
  }

  none
}
