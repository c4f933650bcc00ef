import random
import tasks
import ./fixtures { any_draft, gallery, playhouse, playhouse_draft, stage, wings }
import ./model { Building }

test "a sight line goes both ways, unless it says not" {
  theater = playhouse().theater
  expect theater.sees(wings, stage) and theater.sees(stage, wings)
  expect theater.sees(gallery, stage) and not theater.sees(stage, gallery)
}

test "every room has to exist and be within reach" {
  expect Setting(Draft { ..playhouse_draft(), crown_room: "attic" }) fails Flaw.unknown_room(
    "attic"
  )
  expect Setting(Draft { ..playhouse_draft(), walks: [] }) fails Flaw.too_far_apart(
    "the stage",
    "the wings",
  )
}

test "two rooms must have no view of the crown" {
  var draft = playhouse_draft()
  for room in 0..4 {
    draft.sight_lines.push(SightLineDraft { from: draft.rooms[room], to: draft.crown_room })
  }

  expect Setting(draft).crown_room == 4
  draft.sight_lines.push(SightLineDraft { from: "the foyer", to: draft.crown_room })
  expect Setting(draft) fails Flaw.crown_in_plain_sight
}

test "any building is accepted or refused as the model says, and has the model's map" (seed: Int) {
  var rng = random.new(seed)
  draft = any_draft(edit rng)
  building = Building(draft)
  if not building.is_compact() {
    expect Setting(draft) fails Flaw.too_far_apart(_, _)
  } else if not building.hides_the_crown() {
    expect Setting(draft) fails Flaw.crown_in_plain_sight
  } else {
    Setting { theater, crown_room, .. } = Setting(draft)
    expect building == Building {
      minutes: theater.rooms.map(from => theater.rooms.map(to => theater.walk(from, to))),
      views: theater.rooms.map(from => theater.rooms.map(to => theater.sees(from, to))),
      crown_room,
    }
  }
}

test "the work of checking a setting is in proportion to its size" (seed: Int) {
  var rng = random.new(seed), draft = playhouse_draft()
  filler = ["a", "👑", "ᾯ", "쀍"][rng.below(4)]
  draft.rooms =
    List.filled_by(23, number => NewName("{number}{filler.repeat(78)}")) + [NewName("z")]
  rng.shuffle(edit draft.rooms)
  draft.crown_room = "z"
  draft.walks = draft.rooms.map(from => WalkDraft { from, to: "z", minutes: 1 })
  draft.walks.grow_by(rng.below(2_000), WalkDraft { from: "z", to: "Z", minutes: 1 })
  draft.sight_lines = List.filled(rng.below(2_000), SightLineDraft { from: "Z", to: "z" })
  expect tasks.isolated(limits: tasks.Limits { cpu: :total(50ms) }, () => Setting(draft)).rooms
    == draft.rooms
}
