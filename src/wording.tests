import random
import ./fixtures { barnaby, cressida, lantern, olga, playhouse, playhouse_draft, stage, wings }
import ./mystery { Mystery }
import ./setting { Draft, Prop }
import ./testimony { Scene, Topic }

test "a statement says who was where, carrying what" {
  seen = Sighting { person: barnaby, spot: Spot { room: wings, prop: lantern } }
  scene = Scene { spot: Spot { room: stage }, seen: [seen], unseen: [cressida, 3, 5] }
  said = Statement { speaker: olga, span: Span { first: 59, last: 61 }, scene }
  expect statement(playhouse(), said)
    == "I was on the stage from 19:59 to 20:01, empty-handed. "
      + "I could see Barnaby in the wings, carrying the lantern. "
      + "There was no sign of Cressida, Fitz or Tybalt."
}

test "a question names the minutes that it covers" {
  asked = Question { speaker: olga, topic: :person(barnaby), from: 179 }
  expect question(playhouse(), asked) == "Dame Olga, what did you see of Barnaby at 21:59?"
}

test "a verdict explains the clash" {
  hurried = Clash.too_far(:person(olga), stage, fixtures.foyer, 1)
  expect verdict(playhouse(), olga, :caught(hurried))
    == "The statements put Dame Olga on the stage and in the foyer only 1 minute apart, "
      + "and the walk takes 3. The alibi is broken: Dame Olga took the crown!"

  missed = Clash.not_seen(Sighting { person: olga, spot: Spot { room: wings } }, barnaby, wings)
  expect clash(playhouse(), missed) == "Barnaby, in the wings, would have seen Dame Olga there."
}

test "someone in the speaker's room isn't put in a room that was named in between" {
  seen = [
    Sighting { person: barnaby, spot: Spot { room: wings } },
    Sighting { person: cressida, spot: Spot { room: stage } },
  ]

  scene = Scene { spot: Spot { room: stage }, seen: copy seen[..] }
  said = Statement { speaker: olga, span: Span { first: 0, last: 0 }, scene }
  expect statement(playhouse(), said)
    == "I was on the stage at 19:00, empty-handed. "
      + "I could see Barnaby in the wings, empty-handed. "
      + "Cressida was with me, empty-handed."
}

// Where a reader takes each person to be. A sentence that names no room is about the last room that
// was named, unless it says "with me".
fn read_back(setting: Setting, speaker: Person, text: Str) -> Scene? {
  if text.starts_with("I was in the corridors") { return none }
  var placed = List<Sighting>(), unseen = List<Person>(), last_named: Room = 0
  var unseen_prop: Prop? = none
  for sentence in text.split_text(". ") {
    people = setting.cast().filter(person => sentence.contains(setting.characters[person]))
    if sentence.starts_with("There was no sign of") {
      unseen = people
      continue
    }

    prop = setting.props.find_where(name => sentence.contains(name)).map(found => Prop(found))
    if sentence.starts_with("I saw nobody carrying") {
      unseen_prop = prop
      continue
    }

    if setting.rooms.find_where(name => sentence.contains(name)) is some(named) {
      last_named = Room(named)
    }

    room = if sentence.contains("with me") { placed[0].spot.room } else { last_named }
    placed.push(Sighting { person: people.first() else speaker, spot: Spot { room, prop } })
  }

  Scene { spot: placed[0].spot, seen: placed[1..], unseen, unseen_prop }
}

test "any statement's words say just what it does" (seed: Int) {
  var rng = random.new(seed)
  setting = Setting(Draft {
    ..playhouse_draft(),
    characters: ["Olga", "Barnaby", "Cressida", "Fitz", "Quill", "Tybalt"],
  })

  mystery = Mystery(edit rng, setting)
  for from in 0..180 by 5 {
    for topic in [Topic.everyone, :prop(Prop(rng.below(4)))] {
      for said in mystery.answer(Question { speaker: rng.below(6), topic, from }) {
        expect read_back(setting, said.speaker, statement(setting, said)) == said.scene
      }
    }
  }
}
