// Simulates an ordinary evening, in which people drift between rooms and move props about.
import random { Rng }
import ./evening { Evening, evening_minutes, Spot }
import ./setting { Person, Prop, Setting }
import ./theater { Room, Theater }

const shortest_stay = 3
const longest_stay = 20
const put_down_chance = 0.4
const pick_up_chance = 0.8

// It includes both ends, which may lie outside the evening.
pub data Stay { person: Person, room: Room, first: Int, last: Int, needs_empty_hands: Bool = false }

// Fills the rest of one person's evening, before and after the stays that the plot needs.
pub fn wander(edit rng: Rng, theater: Theater, take stays: List<Stay>) -> List<Stay> {
  require not stays.is_empty()

  while stays.last() is some(latest) and latest.last < evening_minutes {
    room = nearby_room(edit rng, theater, latest.room)
    first = latest.last + theater.walk(latest.room, room)
    stays.push(Stay {
      person: latest.person,
      room,
      first,
      last: first + rng.between(shortest_stay, longest_stay),
    })
  }

  while stays.first() is some(earliest) and earliest.first > 0 {
    room = nearby_room(edit rng, theater, earliest.room)
    last = earliest.first - theater.walk(room, earliest.room)
    stays.insert(0, Stay {
      person: earliest.person,
      room,
      first: last - rng.between(shortest_stay, longest_stay),
      last,
    })
  }

  stays
}

// Picks another room, favoring those that are close.
fn nearby_room(edit rng: Rng, theater: Theater, from: Room) -> Room {
  others = theater.rooms.filter(room => room != from)
  weights = others.map(room => 1.0 / F64(theater.walk(from, room) + 1))
  others[rng.weighted(weights) else panic("a setting has several rooms")]
}

// Plays everyone's stays in order. Whoever enters a room may put their prop down, or pick up one
// that's lying there.
pub fn act_out(edit rng: Rng, setting: Setting, stays: [Stay]) -> Evening {
  var lying = List.filled(setting.rooms.size, List<Prop>())
  for prop in 0..setting.props.size { lying[rng.below(lying.size)].push(Prop(prop)) }

  var carried: List<Prop?> = List.filled(setting.characters.size, none)
  var evening = Evening { tracks: List.filled(setting.characters.size, [none; evening_minutes]) }
  for Stay { person, room, first, last, needs_empty_hands } in stays.sorted_by(stay => stay.first) {
    edit pile = lying[room]
    if carried[person] is some(prop) {
      if needs_empty_hands or rng.chance(put_down_chance) {
        pile.push(prop)
        carried[person] = none
      }
    } else if not needs_empty_hands and not pile.is_empty() and rng.chance(pick_up_chance) {
      carried[person] = pile.swap_remove(rng.below(pile.size))
    }

    for minute in max(first, 0)..min(last + 1, evening_minutes) {
      evening.tracks[person][minute] = Spot { room, prop: carried[person] }
    }
  }

  evening
}
