// Where everyone is in each minute of an evening, and what makes an evening possible.
import ./setting { Person, Prop }
import ./theater { Room, Theater }

pub const evening_minutes = 180

// Counted from the start of the evening.
pub type Minute = Int where 0 <= it < evening_minutes

// It includes both ends.
pub data Span { first: Minute, last: Minute } where first <= last

pub spec fn Span.has(self, minute: Minute) -> Bool { @first <= minute <= @last }

// Where someone is, and what they're carrying.
pub data Spot { room: Room, prop: Prop? = none }

// One person's evening. They're at no spot while they walk the corridors, where nobody is seen.
pub type Track = [Spot?; evening_minutes]

// It has a track for each of the cast.
pub data Evening { tracks: List<Track> }

pub fn Evening.spot(self, person: Person, minute: Minute) -> Spot? {
  if person < @tracks.size { @tracks[person][minute] } else { none }
}

// The laws that an argument may rely on: nobody, and no prop, moves faster than walking, and a prop
// has one carrier at a time.
pub spec fn Evening.is_possible(self, theater: Theater) -> Bool {
  every one: Person, other: Person, minute: Minute, other_minute: Minute {
    if @spot(one, minute) is some(here) and @spot(other, other_minute) is some(there) {
      is_same_prop = here.prop is not none and here.prop == there.prop
      has_time = theater.walk(here.room, there.room) <= (minute - other_minute).abs()
      (if one == other or is_same_prop { has_time })
        and (if is_same_prop and minute == other_minute { one == other })
    }
  }
}
