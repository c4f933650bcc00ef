import ./fixtures { evening_of, minute_at, playhouse, Visit }
import ./fixtures { barnaby, cressida, lantern, olga, skull, tybalt }
import ./fixtures { foyer, gallery, stage, wardrobe, wings }
import ./wording

const on_stage = Spot { room: stage, prop: lantern }

// Olga takes the lantern from the stage to the foyer, while Barnaby watches from the gallery.
fn ask(speaker: Person, topic: Topic, from: Minute) -> List<(Int, Int, Scene?)> {
  var evening = Evening {
    tracks: [[none; evening_minutes], [Spot { room: gallery }; evening_minutes]],
  }

  for minute in 0..=9 { evening.tracks[olga][minute] = on_stage }
  for minute in 12..=50 {
    evening.tracks[olga][minute] = Spot { room: foyer, prop: lantern }
  }

  statements = testify(playhouse(), evening, Question { speaker, topic, from })
  statements.map(said => (Int(said.span.first), Int(said.span.last), said.scene))
}

test "whereabouts cover half an hour, and leave out the corridors" {
  in_foyer = Spot { room: foyer, prop: lantern }
  expect ask(olga, :whereabouts, 5)
    == [(5, 9, Scene { spot: on_stage }), (12, 34, Scene { spot: in_foyer })]
  expect ask(cressida, :whereabouts, 5) == [(5, 34, none)]
}

test "a witness says when they could see someone, and when they couldn't" {
  spot = Spot { room: gallery }
  watching = Scene { spot, seen: [Sighting { person: olga, spot: on_stage }] }
  expect ask(barnaby, :person(olga), 5)
    == [(5, 9, watching), (10, 19, Scene { spot, unseen: [olga] })]
  expect ask(barnaby, :prop(lantern), 5)
    == [(5, 9, watching), (10, 19, Scene { spot, unseen_prop: lantern })]
}

test "nobody sees back along a one-way sight line" {
  expect ask(olga, :everyone, 0) == [(0, 4, Scene { spot: on_stage, unseen: [1, 2, 3, 4, 5] })]
}

test "an answer stops at the end of the evening" {
  expect ask(barnaby, :whereabouts, 179) == [(179, 179, Scene { spot: Spot { room: gallery } })]
}

fn olga_says(visits: [Visit], topic: Topic, from: Str) -> List<Text> {
  question = Question { speaker: olga, topic, from: minute_at(from) }
  testify(playhouse(), evening_of(visits), question)
    .map(said => wording.statement(playhouse(), said))
}

test "a prop is denied just while it's out of view" {
  visits = [Visit(olga, wings, "20:00", "20:14"), Visit(tybalt, stage, "20:05", "20:07", skull)]
  expect olga_says(visits, :prop(skull), "20:00") == [
    "I was in the wings from 20:00 to 20:04, empty-handed. I saw nobody carrying the skull.",
    "I was in the wings from 20:05 to 20:07, empty-handed. "
      + "I could see Tybalt on the stage, carrying the skull.",
    "I was in the wings from 20:08 to 20:14, empty-handed. I saw nobody carrying the skull.",
  ]
}

test "nobody denies the prop in their own hands" {
  expect olga_says([Visit(olga, wings, "20:00", "20:14", skull)], :prop(skull), "20:00")
    == ["I was in the wings from 20:00 to 20:14, carrying the skull."]
}

test "the corridors are only mentioned if they fill the whole answer" {
  visits = [Visit(olga, gallery, "19:00", "19:03"), Visit(olga, wardrobe, "19:10", "19:29")]
  expect olga_says(visits, :prop(skull), "21:59")
    == ["I was in the corridors at 21:59, and saw nobody."]
  expect olga_says(visits, :whereabouts, "19:00") == [
    "I was in the fly gallery from 19:00 to 19:03, empty-handed.",
    "I was in the wardrobe from 19:10 to 19:29, empty-handed.",
  ]
}
