import random
import ./evening { Spot }
import ./fixtures { barnaby, cressida, foyer, gallery, lantern, olga, playhouse, stage, wings }
import ./model { Building }
import ./setting { Draft, Setting }
import ./testimony { Scene }

const building = playhouse().theater

fn was_in(
  speaker: Person,
  room: Room,
  first: Minute,
  last: Minute,
  prop: Prop? = none,
) -> Statement {
  Statement { speaker, span: Span { first, last }, scene: Scene { spot: Spot { room, prop } } }
}

fn missing(person: Person, statement: Statement) -> Statement {
  Statement {
    ..statement,
    scene: statement.scene.map(scene => Scene { ..scene, unseen: [person] }),
  }
}

test "a walk fits in exactly its walking time, and no less" {
  alibi = was_in(olga, stage, 10, 20)
  expect find_clash(building, alibi, was_in(olga, foyer, 23, 30)) is none
  expect find_clash(building, alibi, was_in(olga, foyer, 0, 7)) is none
  expect find_clash(building, alibi, was_in(olga, foyer, 22, 30))
    == :too_far(:person(olga), stage, foyer, 2)
  expect find_clash(building, alibi, was_in(olga, foyer, 0, 8)) is not none
}

test "not being seen only matters along a sight line, and at the same time" {
  alibi = was_in(olga, stage, 10, 20)
  expect find_clash(building, alibi, missing(olga, was_in(barnaby, gallery, 20, 25)))
    is some(:not_seen(_, _, _))
  expect find_clash(building, alibi, missing(olga, was_in(barnaby, gallery, 21, 25))) is none
  expect find_clash(building, was_in(barnaby, gallery, 10, 20), missing(barnaby, alibi)) is none
}

test "a prop has one carrier, and has to be walked between rooms" {
  alibi = was_in(olga, stage, 10, 20, lantern)
  expect find_clash(building, alibi, was_in(barnaby, stage, 20, 25, lantern))
    == :two_carriers(lantern)
  expect find_clash(building, alibi, was_in(barnaby, stage, 21, 25, lantern)) is none
  expect find_clash(building, alibi, was_in(barnaby, foyer, 21, 25, lantern))
    == :too_far(:prop(lantern), stage, foyer, 1)
}

// A few people, rooms, props and minutes, so that statements about them often meet.
data Corner { people: List<Person>, rooms: List<Room>, props: List<Prop>, start: Int }

fn Corner.any_spot(self, edit rng: random.Rng) -> Spot {
  room = @rooms[rng.below(@rooms.size)]
  Spot { room, prop: if rng.chance(0.3) { rng.choice(@props) } else { none } }
}

fn Corner.any_statement(self, edit rng: random.Rng, plain: Building) -> Statement {
  (speaker, first) = (@people[rng.below(@people.size)], @start + rng.below(16))
  span = Span { first, last: first + rng.below(3) }
  if rng.chance(0.2) { return Statement { speaker, span, scene: none } }

  var scene = Scene { spot: @any_spot(edit rng) }
  for person in @people {
    if person == speaker or rng.chance(0.5) { continue }
    spot = @any_spot(edit rng)
    if plain.views[scene.spot.room][spot.room] {
      scene.seen.push(Sighting { person, spot })
    } else {
      scene.unseen.push(person)
    }
  }

  if rng.chance(0.3) { scene.unseen_prop = rng.choice(@props) }
  Statement { speaker, span, scene }
}

fn expect_clashes_match_model(edit rng: random.Rng, draft: Draft, corner: Corner) {
  (theater, plain) = (Setting(draft).theater, Building(draft))
  for _ in 0..100 {
    statements = List.filled_by(rng.between(2, 4), _ => corner.any_statement(edit rng, plain))
    has_clash =
      statements.any(one => statements.any(other => find_clash(theater, one, other) is not none))
    expect has_clash != plain.can_all_be_true(draft.characters.size, statements)
  }
}

test "some pair clashes exactly when the statements can't all be true" (seed: Int) {
  var rng = random.new(seed)
  expect_clashes_match_model(edit rng, fixtures.playhouse_draft(), Corner {
    people: [olga, barnaby, cressida],
    rooms: [stage, wings, gallery, foyer],
    props: [0, 1],
    start: 0,
  })
}

test "the same holds in any building, for any of the cast, and at any time" (seed: Int) {
  var rng = random.new(seed)
  draft = fixtures.any_valid_draft(edit rng)
  setting = Setting(draft)
  expect_clashes_match_model(edit rng, draft, Corner {
    people: rng.sample(setting.cast(), rng.between(2, 8)),
    rooms: rng.sample(setting.theater.rooms, rng.between(2, 8)),
    props: rng.sample(List.filled_by(draft.props.size, prop => Prop(prop)), rng.between(1, 4)),
    start: [0, rng.below(162), 162][rng.below(3)],  // The last reaches the evening's end.
  })
}
