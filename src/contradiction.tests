import random
import ./evening { Spot }
import ./fixtures { barnaby, cressida, foyer, gallery, lantern, olga, playhouse, stage, wings }
import ./model
import ./testimony { Scene }

const building = playhouse().theater

fn was_in(
  speaker: Person,
  room: Room,
  first: Minute,
  last: Minute,
  prop: Prop? = none,
) -> Statement {
  Statement { speaker, span: Span { first, last }, scene: Scene { spot: Spot { room, prop } } }
}

fn missing(person: Person, statement: Statement) -> Statement {
  Statement { ..statement, scene: Scene { ..statement.scene, unseen: [person] } }
}

test "a walk fits in exactly its walking time, and no less" {
  alibi = was_in(olga, stage, 10, 20)
  expect find_clash(building, alibi, was_in(olga, foyer, 23, 30)) is none
  expect find_clash(building, alibi, was_in(olga, foyer, 0, 7)) is none
  expect find_clash(building, alibi, was_in(olga, foyer, 22, 30))
    == :too_far(:person(olga), stage, foyer, 2)
  expect find_clash(building, alibi, was_in(olga, foyer, 0, 8)) is not none
}

test "not being seen only matters along a sight line, and at the same time" {
  alibi = was_in(olga, stage, 10, 20)
  expect find_clash(building, alibi, missing(olga, was_in(barnaby, gallery, 20, 25)))
    is some(:not_seen(_, _, _))
  expect find_clash(building, alibi, missing(olga, was_in(barnaby, gallery, 21, 25))) is none
  expect find_clash(building, was_in(barnaby, gallery, 10, 20), missing(barnaby, alibi)) is none
}

test "a prop has one carrier, and has to be walked between rooms" {
  alibi = was_in(olga, stage, 10, 20, lantern)
  expect find_clash(building, alibi, was_in(barnaby, stage, 20, 25, lantern))
    == :two_carriers(lantern)
  expect find_clash(building, alibi, was_in(barnaby, stage, 21, 25, lantern)) is none
  expect find_clash(building, alibi, was_in(barnaby, foyer, 21, 25, lantern))
    == :too_far(:prop(lantern), stage, foyer, 1)
}

fn any_spot(edit rng: random.Rng) -> Spot {
  room = Room([stage, wings, gallery, foyer][rng.below(4)])
  Spot { room, prop: if rng.chance(0.3) { Prop(rng.below(2)) } else { none } }
}

// It has few people, rooms and minutes, so that statements often meet.
fn any_statement(edit rng: random.Rng) -> Statement {
  (speaker, first) = (rng.below(3), rng.below(16))
  var scene = Scene { spot: any_spot(edit rng) }
  for person in [olga, barnaby, cressida] {
    if person == speaker or rng.chance(0.5) { continue }
    spot = any_spot(edit rng)
    if building.sees(scene.spot.room, spot.room) {
      scene.seen.push(Sighting { person, spot })
    } else {
      scene.unseen.push(person)
    }
  }

  Statement { speaker, span: Span { first, last: first + rng.below(3) }, scene }
}

test "some pair clashes exactly when the statements can't all be true" (seed: Int) {
  var rng = random.new(seed)
  plain = model.Building(fixtures.playhouse_draft())
  for _ in 0..100 {
    statements = List.filled_by(rng.between(2, 4), _ => any_statement(edit rng))
    has_clash =
      statements.any(one => statements.any(other => find_clash(building, one, other) is not none))
    expect has_clash != plain.can_all_be_true(3, statements)
  }
}
