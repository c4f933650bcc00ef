// Where everyone is in each minute of an evening, and what makes an evening possible.
import ./setting { max_characters, Person, Prop }
import ./theater { max_walk, Room, Theater }

pub const evening_minutes = 180

// Counted from the start of the evening.
pub type Minute = Int where 0 <= it < evening_minutes

// It includes both ends.
pub data Span { first: Minute, last: Minute } where first <= last

pub spec fn Span.has(self, minute: Minute) -> Bool { @first <= minute <= @last }

// Where someone is, and what they're carrying.
pub data Spot { room: Room, prop: Prop? = none }

// One person's evening. They're at no spot while they walk the corridors, where nobody is seen.
pub type Track = [Spot?; evening_minutes]

// It has a track for each of the cast.
pub data Evening { tracks: List<Track> }

pub fn Evening.spot(self, person: Person, minute: Minute) -> Spot? {
  if person < @tracks.size { @tracks[person][minute] } else { none }
}

// Whether anyone is carrying the prop in this room, or in one that it sees.
pub spec fn Evening.shows_prop(
  self,
  theater: Theater,
  from: Room,
  prop: Prop,
  minute: Minute,
) -> Bool {
  any person: Person {
    @spot(person, minute) is some(spot) and spot.prop == prop and theater.sees(from, spot.room)
  }
}

pub fn Evening.has_in_view(self, theater: Theater, from: Room, prop: Prop, minute: Minute) -> Bool {
  claim result == @shows_prop(theater, from, prop, minute)

  for person in 0..min(@tracks.size, max_characters) {
    spot = @spot(Person(person), minute) else continue
    if spot.prop == prop and theater.sees(from, spot.room) { return true }
  }

  false
}

// The laws that an argument may rely on: nobody, and no prop, moves faster than walking, and a prop
// has one carrier at a time.
pub spec fn Evening.is_possible(self, theater: Theater) -> Bool {
  every one: Person, other: Person, minute: Minute, other_minute: Minute {
    @fits(theater, one, minute, other, other_minute)
  }
}

pub spec fn Evening.fits(
  self,
  theater: Theater,
  one: Person,
  minute: Minute,
  other: Person,
  other_minute: Minute,
) -> Bool {
  (some(here), some(there)) = (@spot(one, minute), @spot(other, other_minute)) else return true
  is_same_prop = here.prop is not none and here.prop == there.prop
  has_time = theater.walk(here.room, there.room) <= (minute - other_minute).abs()
  (if one == other or is_same_prop { has_time })
    and (if is_same_prop and minute == other_minute { one == other })
}

pub fn Evening.obeys_laws(self, theater: Theater) -> Bool {
  claim result == @is_possible(theater)

  for person in 0..min(@tracks.size, max_characters) {
    for minute in 0..evening_minutes {
      if not @can_carry_on(theater, Person(person), Minute(minute)) { return false }
    }
  }

  true
}

// Whether this person, and their prop, have time to get to wherever they are next.
fn Evening.can_carry_on(self, theater: Theater, person: Person, minute: Minute) -> Bool {
  claim result == every other: Person, later: Minute {
    if later >= minute { @fits(theater, person, minute, other, later) }
  }

  here = @spot(person, minute) else return true
  for other in 0..min(@tracks.size, max_characters) {
    if other != person and here.prop is none { continue }
    for later in minute..min(minute + max_walk + 1, evening_minutes) {
      there = @spot(Person(other), Minute(later)) else continue
      if other != person and there.prop != here.prop { continue }
      if other != person and later == minute { return false }
      if theater.walk(here.room, there.room) > later - minute { return false }
    }
  }

  true
}
