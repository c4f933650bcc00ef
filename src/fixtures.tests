// Settings, mysteries and evenings that several modules' tests share.
import json
import random
import ./clock_time { ClockTime }
import ./evening { Evening, evening_minutes, Minute, Span, Spot }
import ./model { Building }
import ./mystery { Mystery }
import ./setting { Draft, Person, Prop, Setting, SightLineDraft, WalkDraft }
import ./spelling { NewName }
import ./theater { Room }

pub const playhouse_json: [u8] = embed "../samples/playhouse.json"

pub fn playhouse_draft() -> Draft { json.parse(playhouse_json).at("setting").decode<Draft>() }

pub fn playhouse() -> Setting { Setting(playhouse_draft()) }

// The mystery that the server invents from this seed.
pub fn mystery_from(seed: Int, setting: Setting = playhouse()) -> Mystery {
  var rng = random.new(seed)
  Mystery(edit rng, setting)
}

// Positions in the playhouse's lists.
pub const olga = 0
pub const barnaby = 1
pub const cressida = 2
pub const fitz = 3
pub const tybalt = 5
pub const stage = 0
pub const wings = 1
pub const green_room = 2
pub const wardrobe = 3
pub const gallery = 5
pub const foyer = 6
pub const lantern = 0
pub const skull = 1
pub const rapier = 2

pub fn minute_at(time: Str) -> Minute { ClockTime.read(time)?.minute else panic("it's a time") }

pub data Visit { person: Person, span: Span, spot: Spot }

pub fn Visit.new(person: Person, room: Room, from: Str, to: Str, prop: Prop? = none) -> Visit {
  span = Span { first: minute_at(from), last: minute_at(to) }
  Visit { person, span, spot: Spot { room, prop } }
}

// An evening at the playhouse, whose cast are in the corridors except during these visits.
pub fn evening_of(visits: [Visit]) -> Evening {
  var evening = Evening { tracks: List.filled(6, [none; evening_minutes]) }
  for Visit { person, span, spot } in visits {
    for minute in span.first..=span.last { evening.tracks[person][minute] = spot }
  }

  evening
}

// Any setting that a director could supply, leaning toward the smallest and the largest.
// The model chooses them, so that a setting that's wrongly refused fails the test.
pub fn any_valid_draft(edit rng: random.Rng) -> Draft {
  loop {
    draft = any_draft(edit rng)
    building = Building(draft)
    if building.is_compact() and building.hides_the_crown() { return draft }
  }
}

fn any_names(edit rng: random.Rng, kind: Str, least: Int, most: Int) -> List<NewName> {
  count = [least, least + 1, rng.between(least, most), most][rng.below(4)]
  List.filled_by(count, number => NewName("{kind} {number}"))
}

fn in_either_case(edit rng: random.Rng, name: NewName) -> NewName {
  if rng.chance(0.1) { NewName(name.upper_ascii()) } else { name }
}

// A chain, a tree or a web of walks. It may have a gap, a repeat, or a walk from a room to itself.
fn any_walks(edit rng: random.Rng, rooms: [NewName]) -> List<WalkDraft> {
  (is_chain, density) = (rng.chance(0.3), [0.0, 0.0, 0.2, 1.0][rng.below(4)])
  var pairs = List<(Int, Int)>()
  for room in 1..rooms.size {
    if rng.chance(0.99) {
      pairs.push((if is_chain { room - 1 } else { rng.below(room) }, room))
    }

    for other in 0..=room {
      if rng.chance(density) { pairs.push((room, other)) }
    }
  }

  rng.shuffle(edit pairs)
  shortest = [1, 1, 6, 15][rng.below(4)]
  longest = if rng.chance(0.3) { shortest } else { rng.between(shortest, 15) }
  pairs.map(((from, to)) => WalkDraft {
    from: in_either_case(edit rng, rooms[from]),
    to: in_either_case(edit rng, rooms[to]),
    minutes: rng.between(shortest, longest),
  })
}

// Its names are all valid, but its building may be unplayable.
pub fn any_draft(edit rng: random.Rng) -> Draft {
  var rooms = any_names(edit rng, "room", 3, 24), sight_lines = List<SightLineDraft>()
  walks = any_walks(edit rng, rooms)
  rng.shuffle(edit rooms)
  (openness, one_way_share) = ([0.0, 0.2, 0.8][rng.below(3)], [0.5, 1.0][rng.below(2)])
  for room in rooms {
    for other in rooms {
      if not rng.chance(openness) { continue }
      (from, to) = (in_either_case(edit rng, room), in_either_case(edit rng, other))
      sight_lines.push(SightLineDraft { from, to, one_way: rng.chance(one_way_share) })
    }
  }

  (characters, props) = (any_names(edit rng, "person", 3, 20), any_names(edit rng, "prop", 0, 40))
  Draft { characters, rooms, props, crown_room: rooms[rng.below(rooms.size)], walks, sight_lines }
}
