// Decides whether statements can all be true, from walking times and sight lines alone. It's never
// shown what really happened.
//
// Comparing pairs is enough. People may be in the corridors whenever no statement places them, so
// statements that fit in pairs also fit together. `pairs_are_enough` proves it.
part proofs/contradiction

import ./evening { Evening, evening_minutes, Minute, Span, Spot, Track }
import ./setting { max_characters, Person, Prop, Traveler }
import ./testimony { Sighting, Statement }
import ./theater { Room, Theater }

pub type Clash =
  | too_far(traveler: Traveler, from: Room, to: Room, minutes: Int)
  | two_carriers(Prop)
  | different_props(Person)
  | not_seen(sighting: Sighting, watcher: Person, from: Room)
  | prop_not_seen(prop: Prop, room: Room, watcher: Person, from: Room)
  | not_in_corridors(person: Person, room: Room)

pub spec fn can_all_be_true(theater: Theater, statements: [Statement]) -> Bool {
  any evening: Evening {
    evening.is_possible(theater) and every said in statements { said.is_true(theater, evening) }
  }
}

// Returns why the two can't both be true, or none if they can.
pub fn find_clash(theater: Theater, one: Statement, other: Statement) -> Clash? {
  claim if result is not none {
    every evening: Evening {
      if evening.is_possible(theater) {
        not (one.is_true(theater, evening) and other.is_true(theater, evening))
      }
    }
  } by {
    disagreement_is_real(theater, one, other)
  }

  claim (result is none) == agree(theater, one, other)

  (minute, other_minute) = closest_minutes(one.span, other.span)
  gap = (Int(minute) - other_minute).abs()
  if misplaced(theater, one, other, gap) is some(clash) { return clash }

  if gap > 0 { return none }
  ruled_out(theater, one, other) else ruled_out(theater, other, one)
}

// Returns a minute of each span. They're the same minute if the spans overlap.
fn closest_minutes(one: Span, other: Span) -> (Minute, Minute) {
  minute = other.first.clamp(one.first, one.last)
  (minute, minute.clamp(other.first, other.last))
}

fn placements(statement: Statement) -> List<Sighting> {
  claim every sighting: Sighting { result.has(sighting) == mentions(statement, sighting) }

  scene = statement.scene else return []
  [Sighting { person: statement.speaker, spot: scene.spot }] + scene.seen
}

// Finds a person or a prop that can't be where both statements put them, `gap` minutes apart.
fn misplaced(theater: Theater, one: Statement, other: Statement, gap: Size) -> Clash? {
  claim (result is none) == every here: Sighting, there: Sighting {
    if mentions(one, here) and mentions(other, there) { sightings_agree(theater, here, there, gap) }
  }

  (placed, also_placed) = (placements(one), placements(other))
  for here in placed {
    for there in also_placed {
      if placement_clash(theater, here, there, gap) is some(clash) { return clash }
    }
  }

  prove every here in placed {
    every there in also_placed { sightings_agree(theater, here, there, gap) }
  }

  none
}

fn placement_clash(theater: Theater, here: Sighting, there: Sighting, gap: Size) -> Clash? {
  claim (result is none) == sightings_agree(theater, here, there, gap)

  (from, to) = (here.spot.room, there.spot.room)
  is_too_far = theater.walk(from, to) > gap
  if here.person == there.person {
    if is_too_far { return :too_far(:person(here.person), from, to, gap) }
    if gap == 0 and here.spot.prop != there.spot.prop { return :different_props(here.person) }
  } else if here.spot.prop is some(prop) and there.spot.prop == prop {
    if gap == 0 { return :two_carriers(prop) }
    if is_too_far { return :too_far(:prop(prop), from, to, gap) }
  }

  none
}

// Finds a person or a prop that `placing` puts where `denying` says that they weren't.
fn ruled_out(theater: Theater, placing: Statement, denying: Statement) -> Clash? {
  claim (result is none) == escapes_denial(theater, placing, denying)

  for sighting in placements(placing) {
    if denial_clash(theater, denying, sighting) is some(clash) { return clash }
  }

  none
}

fn denial_clash(theater: Theater, said: Statement, sighting: Sighting) -> Clash? {
  claim (result is not none) == denies(theater, said, sighting)

  Sighting { person, spot } = sighting
  scene = said.scene else {
    return if person == said.speaker { :not_in_corridors(person, spot.room) } else { none }
  }

  from = scene.spot.room
  if not theater.sees(from, spot.room) { return none }
  if scene.unseen.has(person) { return :not_seen(sighting, said.speaker, from) }
  if scene.unseen_prop is some(prop) and spot.prop == prop {
    return :prop_not_seen(prop, spot.room, said.speaker, from)
  }

  none
}
