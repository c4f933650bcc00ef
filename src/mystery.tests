import ./fixtures { any_valid_draft, evening_of, minute_at, playhouse, playhouse_draft, Visit }
import ./fixtures { barnaby, cressida, fitz, lantern, rapier, skull }
import ./fixtures { foyer, green_room, stage, wardrobe, wings }
import ./model { Building }
import ./setting { Prop }
import ./testimony { Topic }
import ./theater { Room }
import ./views { statement_view }
import ./wording

fn any_mystery(seed: Int) -> (Mystery, Building) {
  var rng = random.new(seed)
  draft = if rng.chance(0.3) { playhouse_draft() } else { any_valid_draft(edit rng) }
  (Mystery(edit rng, Setting(draft)), Building(draft))
}

// All that a speaker saw, and their denials of each prop during the half hour of the crime.
fn Mystery.whole_story(self, speaker: Person) -> List<Statement> {
  var story = List<Statement>()
  for from in 0..180 by 5 {
    story += @answer(Question { speaker, topic: :everyone, from })
  }

  for prop in 0..@setting.props.size {
    for from in @plot.window.first..=@plot.window.last by 15 {
      story += @answer(Question { speaker, topic: :prop(Prop(prop)), from })
    }
  }

  story
}

fn Mystery.fits_together(self, building: Building, statements: [Statement]) -> Bool {
  building.can_all_be_true(@setting.characters.size, statements)
}

test "three questions leave the thief as the only one who can be the liar" (seed: i32) {
  for offset in 0..20 {
    (mystery, building) = any_mystery(Int(seed) * 20 + offset)
    Solution { thief, exposures, .. } = mystery.solution()
    questions = [
      exposures[0].alibi.question,
      exposures[0].rebuttal.question,
      exposures[1].rebuttal.question,
    ]
    heard = questions.flat_map(question => mystery.answer(question))
    for liar in mystery.setting.cast() {
      expect mystery.fits_together(building, heard.filter(said => said.speaker != liar))
        == (liar == thief)
    }
  }
}

test "the innocents all agree, and the thief's story holds up by itself" (seed: Int) {
  (mystery, building) = any_mystery(seed)
  innocents = mystery.setting.cast().filter(person => person != mystery.plot.thief)
  expect mystery.fits_together(building, innocents.flat_map(person => mystery.whole_story(person)))
  expect mystery.fits_together(building, mystery.whole_story(mystery.plot.thief))
}

test "an accusation needs the thief, their alibi and a statement against it" (seed: Int) {
  (mystery, _) = any_mystery(seed)
  Solution { thief, exposures, .. } = mystery.solution()
  (alibi, rebuttal) = (exposures[0].alibi.statement, exposures[0].rebuttal.statement)
  bystander = exposures[1].rebuttal.statement.speaker
  expect mystery.judge(thief, [rebuttal, alibi]) is :caught(_)
  expect mystery.judge(rebuttal.speaker, [rebuttal, alibi]) is :wrong_suspect(_)
  expect mystery.judge(bystander, [rebuttal, alibi]) is :alibi_stands
  expect mystery.judge(thief, [alibi, alibi]) is :alibi_stands
  expect mystery.judge(thief, [rebuttal]) is :alibi_stands
  expect mystery.judge(thief, []) is :alibi_stands
}

fn any_topic(edit rng: Rng, setting: Setting) -> Topic {
  match rng.below(4) {
    0 => :whereabouts
    1 => :person(rng.below(setting.characters.size))
    2 if not setting.props.is_empty() => :prop(Prop(rng.below(setting.props.size)))
    else => :everyone
  }
}

// A statement from about the time of the theft, which is when the thief lies.
fn Mystery.any_statement(self, edit rng: Rng) -> Statement {
  speaker = if rng.chance(0.3) { @plot.thief } else { rng.below(@setting.characters.size) }
  from = @plot.theft.first + rng.between(-15, 10)
  answer = @answer(Question { speaker, topic: any_topic(edit rng, @setting), from })
  rng.choice(answer) else panic("every answer has a statement")
}

test "any argument from real answers gets the verdict that the model gives it" (seed: Int) {
  (mystery, building) = any_mystery(seed)
  thief = mystery.plot.thief
  var rng = random.new(seed)
  for _ in 0..50 {
    cited = List.filled_by(rng.between(2, 4), _ => mystery.any_statement(edit rng))
    if mystery.fits_together(building, cited) {
      expect mystery.judge(thief, cited) is :alibi_stands
    } else {
      expect mystery.judge(thief, cited) is :caught(_)
    }

    for Statement { speaker, .. } in cited.filter(said => said.speaker != thief) {
      if mystery.fits_together(building, cited.filter(said => [speaker, thief].has(said.speaker))) {
        expect mystery.judge(speaker, cited) is :alibi_stands
      } else {
        expect mystery.judge(speaker, cited) is :wrong_suspect(_)
      }
    }
  }
}

// A mystery whose thief claims to have made the visit that's given as `alibi`.
fn mystery_with(alibi: Visit, truth: [Visit]) -> Mystery {
  plot = Plot {
    thief: alibi.person,
    theft: alibi.span,
    window: alibi.span,
    truth: evening_of(truth),
    cover: evening_of([alibi]),
  }

  Mystery { setting: playhouse(), plot }
}

fn Mystery.only_statement(self, speaker: Person, topic: Topic, from: Str) -> Statement {
  [said] = @answer(Question { speaker, topic, from: minute_at(from) })
    else panic("the answer is one statement")
  said
}

const on_stage_with_rapier = Visit(cressida, stage, "19:59", "20:08", rapier)

test "a witness who saw nobody with the thief's prop breaks the alibi" {
  mystery = mystery_with(on_stage_with_rapier, [Visit(barnaby, wings, "20:02", "20:05", skull)])
  alibi = mystery.only_statement(cressida, :whereabouts, "19:50")
  denial = mystery.only_statement(barnaby, :prop(rapier), "20:00")
  verdict = mystery.judge(cressida, [alibi, denial])
  expect verdict is :caught(_)
  expect wording.verdict(mystery.setting, cressida, verdict)
    == "Barnaby, in the wings, would have seen the rapier on the stage. "
      + "The alibi is broken: Cressida took the crown!"
  expect mystery.judge(barnaby, [alibi, denial]) is :wrong_suspect(_)

  view = statement_view(mystery.setting, denial)
  expect view.did_not_see == ["the rapier"]
  expect view.text
    == "I was in the wings from 20:02 to 20:05, carrying the skull. "
      + "I saw nobody carrying the rapier."

  whereabouts = mystery.only_statement(barnaby, :whereabouts, "20:00")
  expect mystery.judge(cressida, [alibi, whereabouts]) is :alibi_stands
}

// Accuses the thief with their whereabouts, and with what the witness says of a prop.
fn verdict_on_denial(alibi: Visit, witness: Visit, prop: Prop) -> Verdict {
  mystery = mystery_with(alibi, [witness])
  questions = [
    Question { speaker: alibi.person, topic: :whereabouts, from: alibi.span.first },
    Question { speaker: witness.person, topic: :prop(prop), from: witness.span.first },
  ]

  mystery.judge(alibi.person, questions.flat_map(question => mystery.answer(question)))
}

test "a denial only counts for its own prop and minutes, and the rooms in view" {
  alibi = on_stage_with_rapier
  expect verdict_on_denial(alibi, Visit(barnaby, foyer, "20:03", "20:03"), rapier) is :alibi_stands
  expect verdict_on_denial(alibi, Visit(barnaby, wings, "20:09", "20:12"), rapier) is :alibi_stands
  expect verdict_on_denial(alibi, Visit(barnaby, wings, "20:03", "20:03"), lantern) is :alibi_stands
  expect verdict_on_denial(alibi, Visit(barnaby, wings, "20:08", "20:12"), rapier) is :caught(_)
}

test "a denial doesn't reach back along a one-way sight line" {
  (room, witness_room) = each((wardrobe, green_room), (green_room, wardrobe))
  alibi = Visit(cressida, Room(room), "21:04", "21:04", lantern)
  verdict = verdict_on_denial(alibi, Visit(barnaby, Room(witness_room), "21:04", "21:04"), lantern)
  expect if room == wardrobe { verdict is :caught(_) } else { verdict is :alibi_stands }
}

test "the thief's own denial counts against them" {
  alibi = Visit(cressida, wings, "20:10", "20:12")
  mystery = mystery_with(alibi, [Visit(barnaby, stage, "20:11", "20:11", skull)])
  denial = mystery.only_statement(cressida, :prop(skull), "20:10")
  carrier = mystery.only_statement(barnaby, :whereabouts, "20:10")
  expect mystery.judge(cressida, [denial, carrier]) is :caught(_)
  expect wording.statement(mystery.setting, denial)
    == "I was in the wings from 20:10 to 20:12, empty-handed. I saw nobody carrying the skull."
}

// Fitz is the thief, and says that he only got to the foyer at 21:20.
fn with_fitz_in_corridors(truth: [Visit]) -> Mystery {
  mystery_with(Visit(fitz, foyer, "21:20", "21:30", rapier), truth)
}

test "a thief who claims the corridors is caught by whoever saw them in a room" {
  mystery = with_fitz_in_corridors([
    Visit(cressida, foyer, "21:13", "21:15"),
    Visit(fitz, foyer, "21:13", "21:30", rapier),
  ])

  alibi = mystery.answer(Question { speaker: fitz, topic: :everyone, from: minute_at("21:09") })
  sighting = mystery.only_statement(cressida, :person(fitz), "21:09")
  cited = alibi + [sighting]
  expect mystery.judge(fitz, cited) is :caught(_)
  expect mystery.judge(cressida, cited) is :wrong_suspect(_)
  expect cited.map(said => wording.statement(mystery.setting, said)) == [
    "I was in the corridors from 21:09 to 21:13, and saw nobody.",
    "I was in the foyer from 21:13 to 21:15, empty-handed. Fitz was with me, carrying the rapier.",
  ]

  expect wording.verdict(mystery.setting, fitz, mystery.judge(fitz, cited))
    == "The statements put Fitz in the corridors and in the foyer at the same time. "
      + "The alibi is broken: Fitz took the crown!"
}

test "a corridor alibi stands if its speaker was seen a minute later, or not at all" {
  (watched_from, arrival) = each(("21:14", "21:13"), ("21:13", "21:16"))
  mystery = with_fitz_in_corridors([
    Visit(cressida, foyer, watched_from, "21:15"),
    Visit(fitz, foyer, arrival, "21:30", rapier),
  ])

  alibi = mystery.only_statement(fitz, :everyone, "21:09")
  witness = mystery.only_statement(cressida, :person(fitz), "21:09")
  expect mystery.judge(fitz, [alibi, witness]) is :alibi_stands
}

// An id is a statement's place in its answer, so a new way to split one would move saved ids.
test "a statement only ends where its speaker's spot or sightings change" (seed: Int) {
  (mystery, _) = any_mystery(seed)
  var rng = random.new(seed)
  for from in 0..180 {
    speaker = rng.below(mystery.setting.characters.size)
    answer = mystery.answer(Question { speaker, topic: any_topic(edit rng, mystery.setting), from })
    for at in 1..answer.size {
      (earlier, later) = (answer[at - 1], answer[at])
      (some(one), some(next)) = (earlier.scene, later.scene) else panic("both are in rooms")
      expect earlier.span.last < later.span.first
      if earlier.span.last + 1 == later.span.first {
        expect one.spot != next.spot or one.seen != next.seen
      }
    }
  }
}
