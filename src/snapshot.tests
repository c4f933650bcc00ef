import ./evening { Span }
import ./fixtures { barnaby, cressida, fitz, lantern, olga, playhouse, rapier, skull }
import ./fixtures { foyer, gallery, stage, wings }
import ./testimony { Scene, Sighting }

// Each statement answers its own question, and covers minutes 10 to 12.
fn notebook_of(accounts: [(Person, Scene?)]) -> List<Heard> {
  List.filled_by(accounts.size, at => {
    (speaker, scene) = accounts[at]
    said = Statement { speaker, span: Span { first: 10, last: 12 }, scene }
    Heard { id: Citation { question: at + 1, statement: 1 }, said }
  })
}

fn cited<T>(entry: Entry<T>) -> Text { entry.sources.map(source => "{source.id}").join(" ") }

test "accounts that disagree stand side by side, in the briefing's order" {
  (with_rapier, with_lantern) =
    (Spot { room: stage, prop: rapier }, Spot { room: stage, prop: lantern })
  (watching, in_foyer) = (Spot { room: wings }, Spot { room: foyer })
  heard = notebook_of([
    (cressida, none),
    (cressida, Scene { spot: in_foyer }),
    (cressida, Scene { spot: with_rapier }),
    (fitz, Scene { spot: watching, seen: [Sighting { person: cressida, spot: with_lantern }] }),
    (cressida, Scene { spot: Spot { room: stage } }),
    (olga, Scene { spot: watching, seen: [Sighting { person: cressida, spot: with_rapier }] }),
  ])

  placed = of_statements(playhouse(), heard, each(10, 12)).placed
  expect placed.map(entry => entry.fact.person) == [olga] + List.filled(5, cressida) + [fitz]
  expect placed.map(entry => entry.fact.spot)
    == [watching, Spot { room: stage }, with_lantern, with_rapier, in_foyer, none, watching]
  expect placed.map(entry => cited(entry)) == ["6.1", "5.1", "4.1", "3.1 6.1", "2.1", "1.1", "4.1"]
  expect of_statements(playhouse(), heard, each(9, 13)) == Snapshot { placed: [], absent: [] }
}

test "a denial covers the speaker's room and those that it sees, and not those that see it" {
  heard = notebook_of([
    (barnaby, Scene { spot: Spot { room: stage }, unseen_prop: skull }),
    (olga, Scene { spot: Spot { room: gallery }, unseen: [fitz] }),
    (barnaby, Scene { spot: Spot { room: stage }, unseen: [fitz] }),
    (cressida, none),
  ])

  absent = of_statements(playhouse(), heard, 11).absent
  expect absent.map(entry => (entry.fact.traveler, entry.fact.room, cited(entry))) == [
    (:person(fitz), stage, "2.1 3.1"),
    (:person(fitz), wings, "3.1"),
    (:person(fitz), gallery, "2.1"),
    (:prop(skull), stage, "1.1"),
    (:prop(skull), wings, "1.1"),
  ]
}
