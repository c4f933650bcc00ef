import ./evening { Span }
import ./fixtures { barnaby, cressida, fitz, lantern, olga, playhouse, stage, wings }
import ./testimony { Scene, Sighting }

test "a statement's fields each say what the statement does" {
  seen = Sighting { person: olga, spot: Spot { room: stage, prop: lantern } }
  scene = Scene { spot: Spot { room: wings, prop: 2 }, seen: [seen], unseen: [barnaby, 5] }
  said = Statement { speaker: cressida, span: Span { first: 59, last: 61 }, scene }
  view = statement_view(playhouse(), said, Citation { question: 3, statement: 2 })
  expect view.text == wording.statement(playhouse(), said)
  expect json.encode(StatementView { ..view, text: "" })
    == `{"id":"3.2","text":"","speaker":"Cressida","from":"19:59","to":"20:01",`
      + `"room":"the wings","carrying":"the rapier",`
      + `"saw":[{"character":"Dame Olga","room":"the stage","carrying":"the lantern"}],`
      + `"did_not_see":["Barnaby","Tybalt"]}`
}

test "a corridor statement has no room or prop, and names nobody" {
  said = Statement { speaker: fitz, span: Span { first: 129, last: 133 }, scene: none }
  expect json.encode(statement_view(playhouse(), said, Citation { question: 20, statement: 1 }))
    == `{"id":"20.1","text":"I was in the corridors from 21:09 to 21:13, and saw nobody.",`
      + `"speaker":"Fitz","from":"21:09","to":"21:13","saw":[],"did_not_see":[]}`
}
