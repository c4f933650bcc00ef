import tasks
import server/scenarios { day, wait }
import ./fixtures { any_valid_draft }
import ./model { Building }
import ./scenes {
  found_club, playhouse_request, refusal, renaming, sign_up, stage_mystery, try_staging,
  with_server,
}
import ./spelling { NewName }

with scenarios

test "players are told the crime and the map, and only the director stages or deletes" {
  with_server(() => {
    (ann, bo) = (sign_up("ann"), sign_up("bo"))
    club = found_club(ann, ["bo"])
    mystery = stage_mystery(ann, club)
    told = bo.get(mystery)
    expect told.text_at("crime.room") == "the prop store" and told.int_at("questions_per_day") == 3
    expect told.json_at("rooms.0.sees") == `["the wings"]`
    expect told.int_at("rooms.0.minutes_to.the wardrobe") == 5

    expect try_staging(bo, club, playhouse_request()).status() == 403
    expect bo.delete(mystery).status() == 403
    expect ann.delete(mystery).status() == 204 and bo.get(mystery).status() == 404
  })
}

test "the crown is on a platform, and in any other room, going by the name's last word" {
  (room, preposition) = each(
    ("the Balcony", "on"),
    ("the back stairs", "on"),
    ("the stage door", "in"),
    ("the\u{a0}roof", "in"),
  )

  with_server(() => {
    ann = sign_up("ann")
    mystery = stage_mystery(ann, found_club(ann, []), renaming("the prop store", room))
    expect ann.get(mystery).text_at("crime.text").ends_with(" {preposition} {room}.")
  })
}

test "the map in a briefing is the one that the director described" (seed: Int) {
  var rng = random.new(seed)
  draft = any_valid_draft(edit rng)
  schedule = Schedule { opens_at: Moment.epoch(), days: 7, questions_per_day: 3 }
  told = briefing("id", Game("Test", schedule, Mystery(edit rng, Setting(draft))), Moment.epoch())
  expect told.rooms.map(room => NewName(room.name)) == draft.rooms
    and told.crime.room == draft.crown_room
  building = Building(draft)
  for from, room in told.rooms {
    for to, name in draft.rooms {
      if to == from { continue }
      expect room.minutes_to.get(name) == building.minutes[from][to]
      expect room.sees.has(name) == building.views[from][to]
    }
  }
}

test "next week's mystery can be staged ahead of time" {
  with_server(() => {
    ann = sign_up("ann")
    club = found_club(ann, [])
    _ = stage_mystery(ann, club)
    next = stage_mystery(ann, club, playhouse_request(`"opens_at":"2027-03-08T09:00:00Z",`))
    expect ann.get(next).text_at("status") == "upcoming"
    wait(day * 7)
    listed = ann.get("{club}/mysteries")
    expect listed.int_at("mysteries.0.day") == 1
      and listed.text_at("mysteries.1.status") == "closed"
  })
}

test "a mystery that couldn't be played is refused, with the reason" {
  with_server(() => {
    ann = sign_up("ann")
    club = found_club(ann, [])
    refused = try_staging(ann, club, renaming("Tybalt", "Fitz"))
    expect refused.status() == 422 and refused.text_at("message") == "The name Fitz is used twice."
    for fields in [`"opens_at":"2027-02-28T09:00:00Z",`, `"opens_at":"9999-12-31T09:00:00Z",`] {
      expect try_staging(ann, club, playhouse_request(fields)).text_at("error") == "bad_opening"
    }

    for fields in [`"days":1,`, `"questions_per_day":2,`] {
      expect try_staging(ann, club, playhouse_request(fields)).status() == 400
    }
  })
}

fn opening_in(notice: Duration) -> Text {
  playhouse_request("\"opens_at\":\"{Clock.now() + notice}\",")
}

test "a mystery opens within a year, and a bad setting is refused before a bad opening" {
  with_server(() => {
    ann = sign_up("ann")
    club = found_club(ann, [])
    too_late = opening_in(day * 367)
    staged = try_staging(ann, club, opening_in(day * 365))
    expect staged.status() == 201 and staged.text_at("status") == "upcoming"
    expect refusal(try_staging(ann, club, too_late)) == "422 bad_opening"
    expect refusal(try_staging(ann, club, too_late.replace("the skull", "Fitz")))
      == "422 bad_setting"
  })
}

// The sample's request, with one of its lists of names cut short or filled out to this size.
fn resizing(list: Str, size: Size) -> Text {
  names = json.parse(playhouse_request()).at("setting").at(list).decode<List<Text>>()
  resized = List.filled_by(size, at => if at < names.size { names[at] } else { "extra {at}" })
  playhouse_request().replace(names.join(`", "`), resized.join(`", "`))
}

test "by default, a day's questions are half the cast, and at least three" {
  (cast, allowance) = each((3, 3), (7, 4), (19, 10), (20, 10))
  with_server(() => {
    ann = sign_up("ann")
    staged = try_staging(ann, found_club(ann, []), resizing("characters", cast))
    expect staged.int_at("characters.size") == cast
    expect staged.int_at("questions_per_day") == allowance
  })
}

test "a setting has 3 to 20 characters, 3 to 24 rooms and at most 40 props" {
  with_server(() => {
    ann = sign_up("ann")
    club = found_club(ann, [])
    expect try_staging(ann, club, resizing("props", 40)).status() == 201
    for (list, size, limits) in [
      ("characters", 2, "3 to 20"),
      ("characters", 21, "3 to 20"),
      ("rooms", 2, "3 to 24"),
      ("rooms", 25, "3 to 24"),
      ("props", 41, "at most 40"),
    ] {
      refused = try_staging(ann, club, resizing(list, size))
      expect refused.status() == 400
      expect refused.text_at("message") == "setting.{list}: must have {limits} items"
    }
  })
}

test "a setting that fills the request is staged, however costly its names are to compare" {
  with_server(() => {
    ann = sign_up("ann")
    rooms =
      List.filled_by(23, number => NewName(number.zero_pad(2) + "ᾯ".repeat(78))) + [NewName("z")]
    draft = Draft {
      characters: ["Fitz", "Olga", "Puck"],
      crown_room: "z",
      walks: rooms.map(from => setting.WalkDraft { from, to: "z", minutes: 1 }),
      sight_lines: List.filled(45_000, setting.SightLineDraft { from: "z", to: "z" }),
      rooms,
    }

    body =
      json.encode(NewMystery { title: "Echoes", setting: draft }).replace(`,"one_way":false`, "")
    expect try_staging(ann, found_club(ann, []), body).status() == 201
  })
}

test "a club may be deleted while a mystery is being staged in it" {
  with_server(() => {
    ann = sign_up("ann")
    club = found_club(ann, [])
    statuses = simulate(only: [], () => tasks.map_index(2, i => {
      reply = if i == 0 { try_staging(ann, club, playhouse_request()) } else { ann.delete(club) }

      reply.status()
    }))

    expect statuses is [201 | 404, 204]
    expect ann.get("{club}/mysteries").status() == 404
  })
}
