import ./fixtures { barnaby, cressida, foyer, gallery, lantern, olga, playhouse, stage }

const on_stage = Spot { room: stage, prop: lantern }

// Olga takes the lantern from the stage to the foyer, while Barnaby watches from the gallery.
fn ask(speaker: Person, topic: Topic, from: Minute) -> List<(Int, Int, Scene)> {
  var evening = Evening {
    tracks: [[none; evening_minutes], [Spot { room: gallery }; evening_minutes]],
  }

  for minute in 0..=9 { evening.tracks[olga][minute] = on_stage }
  for minute in 12..=50 {
    evening.tracks[olga][minute] = Spot { room: foyer, prop: lantern }
  }

  statements = testify(playhouse(), evening, Question { speaker, topic, from })
  statements.map(said => (Int(said.span.first), Int(said.span.last), said.scene))
}

test "whereabouts cover half an hour, and leave out the corridors" {
  in_foyer = Spot { room: foyer, prop: lantern }
  expect ask(olga, :whereabouts, 5)
    == [(5, 9, Scene { spot: on_stage }), (12, 34, Scene { spot: in_foyer })]
  expect ask(cressida, :whereabouts, 5).is_empty()
}

test "a witness says when they could see someone, and when they couldn't" {
  spot = Spot { room: gallery }
  watching = Scene { spot, seen: [Sighting { person: olga, spot: on_stage }] }
  expect ask(barnaby, :person(olga), 5)
    == [(5, 9, watching), (10, 19, Scene { spot, unseen: [olga] })]
  expect ask(barnaby, :prop(lantern), 5) == [(5, 9, watching), (10, 19, Scene { spot })]
}

test "nobody sees back along a one-way sight line" {
  expect ask(olga, :everyone, 0) == [(0, 4, Scene { spot: on_stage, unseen: [1, 2, 3, 4, 5] })]
}

test "an answer stops at the end of the evening" {
  expect ask(barnaby, :whereabouts, 179) == [(179, 179, Scene { spot: Spot { room: gallery } })]
}
