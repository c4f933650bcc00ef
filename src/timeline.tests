import ./citation { Citation, Heard }
import ./clock_time { ClockTime }
import ./evening { Spot }
import ./fixtures { barnaby, cressida, fitz, minute_at, olga, playhouse, rapier, skull, tybalt }
import ./fixtures { foyer, gallery, stage, wings }
import ./testimony { Scene, Sighting, Statement }

fn between(from: Str, to: Str) -> Span { Span { first: minute_at(from), last: minute_at(to) } }

fn told(id: Str, speaker: Person, from: Str, to: Str, scene: Scene?) -> Heard {
  said = Statement { speaker, span: between(from, to), scene }
  Heard { id: Citation.read(id) else panic("it's an id"), said }
}

// Cressida is the thief, and both Olga and Barnaby contradict her.
fn notebook() -> List<Heard> {
  aloft = Spot { room: gallery }
  glimpse = Sighting { person: cressida, spot: Spot { room: stage } }
  no_rapier = Scene { spot: Spot { room: wings, prop: skull }, unseen_prop: rapier }
  [
    told("1.1", cressida, "20:00", "20:08", Scene { spot: Spot { room: stage, prop: rapier } }),
    told("1.2", cressida, "20:11", "20:29", Scene { spot: Spot { room: foyer, prop: rapier } }),
    told("2.1", barnaby, "20:02", "20:05", no_rapier),
    told("3.1", olga, "20:00", "20:01", Scene { spot: aloft, seen: [glimpse] }),
    told("3.2", olga, "20:02", "20:06", Scene { spot: aloft, unseen: [cressida] }),
    told("4.1", fitz, "20:04", "20:08", none),
  ]
}

fn listed<T>(entries: [Entry<T>], words: fn(T) -> Text) -> Text {
  entries
    .map(entry => "{words(entry.fact)} ({entry.sources.map(source => "{source.id}").join(" ")})")
    .join("; ")
}

// Writes "minutes | placed | absent | witnesses".
fn Stretch.line(self, setting: Setting) -> Text {
  Setting { characters, rooms, props, .. } = setting
  placed = listed(@picture.placed, fact => {
    spot = fact.spot else return "{characters[fact.person]}"
    carrying = if spot.prop is some(prop) { ", {props[prop]}" } else { "" }
    "{characters[fact.person]}, {rooms[spot.room]}{carrying}"
  })

  absent = listed(@picture.absent, fact => match fact.traveler {
    :person(person) => "{characters[person]}, {rooms[fact.room]}"
    :prop(prop) => "{props[prop]}, {rooms[fact.room]}"
  })

  witnesses = @picture.witnesses.map(person => Text(characters[person])).join(", ")
  "{ClockTime(@span.first)}-{ClockTime(@span.last)} | {placed} | {absent} | {witnesses}"
}

fn row(subject: Subject, from: Str, to: Str, heard: [Heard] = notebook()) -> List<Text> {
  setting = playhouse()
  snapshots =
    List.filled_by(evening_minutes, minute => snapshot.of_statements(setting, heard, minute))
  stretches(setting, snapshots, subject, between(from, to)).map(stretch => stretch.line(setting))
}

const alibi = "Cressida, the stage, the rapier (1.1)"

test "a character's row has every account of them, and whoever had a view" {
  unseen = "Cressida, the stage (3.2); Cressida, the fly gallery (3.2)"
  expect row(:person(cressida), "20:00", "20:12") == [
    "20:00-20:01 | Cressida, the stage (3.1); {alibi} |  | Dame Olga",
    "20:02-20:05 | {alibi} | {unseen} | Dame Olga, Barnaby",
    "20:06-20:06 | {alibi} | {unseen} | Dame Olga",
    "20:07-20:08 | {alibi} |  | ",
    "20:09-20:10 |  |  | ",
    "20:11-20:12 | Cressida, the foyer, the rapier (1.2) |  | ",
  ]
}

test "a row covers the minutes of which nothing is known, and the corridors have no witnesses" {
  expect row(:person(tybalt), "19:00", "21:59") == ["19:00-21:59 |  |  | "]
  expect row(:person(fitz), "19:00", "21:59")
    == ["19:00-20:03 |  |  | ", "20:04-20:08 | Fitz (4.1) |  | ", "20:09-21:59 |  |  | "]
}

test "a witness has to look along a sight line the right way" {
  expect row(:person(barnaby), "19:00", "21:59")[1]
    == "20:02-20:05 | Barnaby, the wings, the skull (2.1) |  | Cressida"
  expect row(:person(olga), "19:00", "21:59").all(line => line.ends_with("| "))
}

test "a prop's row counts its carrier as a witness" {
  unseen = "the rapier, the stage (2.1); the rapier, the wings (2.1)"
  expect row(:prop(rapier), "20:01", "20:06") == [
    "20:01-20:01 | {alibi} |  | Dame Olga, Cressida",
    "20:02-20:05 | {alibi} | {unseen} | Dame Olga, Barnaby, Cressida",
    "20:06-20:06 | {alibi} |  | Dame Olga, Cressida",
  ]
}

test "a room's row has who was in it, and who and what wasn't" {
  (no_cressida, no_rapier) = ("Cressida, the stage (3.2)", "the rapier, the stage (2.1)")
  expect row(:room(stage), "20:04", "20:09") == [
    "20:04-20:05 | {alibi} | {no_cressida}; {no_rapier} | Dame Olga, Barnaby, Cressida",
    "20:06-20:06 | {alibi} | {no_cressida} | Dame Olga, Cressida",
    "20:07-20:08 | {alibi} |  | Cressida",
    "20:09-20:09 |  |  | ",
  ]
}

test "a room has witnesses even while nobody is placed in it" {
  expect row(:room(wings), "20:06", "20:09")
    == ["20:06-20:08 |  |  | Cressida", "20:09-20:09 |  |  | "]
}

test "a stretch ends where only its sources change" {
  again =
    told("5.1", cressida, "20:20", "20:24", Scene { spot: Spot { room: foyer, prop: rapier } })
  expect row(:person(cressida), "20:19", "20:25", notebook() + [again]) == [
    "20:19-20:19 | Cressida, the foyer, the rapier (1.2) |  | ",
    "20:20-20:24 | Cressida, the foyer, the rapier (1.2 5.1) |  | ",
    "20:25-20:25 | Cressida, the foyer, the rapier (1.2) |  | ",
  ]
}
