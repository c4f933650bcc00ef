// Settings that several modules' tests share.
import json
import random
import ./setting { Draft, Name, Setting, SightLineDraft, WalkDraft }

pub const playhouse_json: [u8] = embed "../samples/playhouse.json"

pub fn playhouse_draft() -> Draft { json.parse(playhouse_json).at("setting").decode<Draft>() }

pub fn playhouse() -> Setting { Setting(playhouse_draft()) }

// Positions in the playhouse's lists.
pub const olga = 0
pub const barnaby = 1
pub const cressida = 2
pub const stage = 0
pub const wings = 1
pub const gallery = 5
pub const foyer = 6
pub const lantern = 0

// Any setting that a director could supply, leaning toward the smallest and the largest.
pub fn any_setting(edit rng: random.Rng) -> Setting {
  loop {
    return Setting(any_draft(edit rng)) catch _ { continue }
  }
}

fn any_names(edit rng: random.Rng, kind: Str, least: Int, most: Int) -> List<Name> {
  count = [least, least + 1, rng.between(least, most), most][rng.below(4)]
  List.filled_by(count, number => Name("{kind} {number}"))
}

fn any_draft(edit rng: random.Rng) -> Draft {
  rooms = any_names(edit rng, "room", 3, 24)
  (shortest, openness) = ([1, 1, 6, 15][rng.below(4)], [0.0, 0.2, 0.8][rng.below(3)])
  longest = rng.between(shortest, 15)
  var walks = List<WalkDraft>(), sight_lines = List<SightLineDraft>()
  for at, from in rooms {
    for to in rooms[..at] {
      walks.push(WalkDraft { from, to, minutes: rng.between(shortest, longest) })
    }

    for to in rooms {
      if rng.chance(openness) { sight_lines.push(SightLineDraft { from, to, one_way: true }) }
    }
  }

  (characters, props) = (any_names(edit rng, "person", 3, 20), any_names(edit rng, "prop", 0, 40))
  Draft { characters, rooms, props, crown_room: rooms[rng.below(rooms.size)], walks, sight_lines }
}
