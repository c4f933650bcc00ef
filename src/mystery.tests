import ./fixtures { any_valid_draft, playhouse_draft }
import ./model { Building }
import ./setting { Prop }
import ./testimony { Topic }

fn any_mystery(seed: Int) -> (Mystery, Building) {
  var rng = random.new(seed)
  draft = if rng.chance(0.3) { playhouse_draft() } else { any_valid_draft(edit rng) }
  (Mystery(edit rng, Setting(draft)), Building(draft))
}

// All that a speaker can tell. Any other question's answer is a part of this.
fn Mystery.whole_story(self, speaker: Person) -> List<Statement> {
  var story = List<Statement>()
  for from in 0..180 by 5 {
    story += @answer(Question { speaker, topic: :everyone, from })
  }

  story
}

fn Mystery.fits_together(self, building: Building, statements: [Statement]) -> Bool {
  building.can_all_be_true(@setting.characters.size, statements)
}

test "three questions leave the thief as the only one who can be the liar" (seed: i32) {
  for offset in 0..20 {
    (mystery, building) = any_mystery(Int(seed) * 20 + offset)
    Solution { thief, exposures, .. } = mystery.solution()
    questions = [
      exposures[0].alibi.question,
      exposures[0].rebuttal.question,
      exposures[1].rebuttal.question,
    ]
    heard = questions.flat_map(question => mystery.answer(question))
    for liar in mystery.setting.cast() {
      expect mystery.fits_together(building, heard.filter(said => said.speaker != liar))
        == (liar == thief)
    }
  }
}

test "the innocents all agree, and the thief's story holds up by itself" (seed: Int) {
  (mystery, building) = any_mystery(seed)
  innocents = mystery.setting.cast().filter(person => person != mystery.plot.thief)
  expect mystery.fits_together(building, innocents.flat_map(person => mystery.whole_story(person)))
  expect mystery.fits_together(building, mystery.whole_story(mystery.plot.thief))
}

test "an accusation needs the thief, their alibi and a statement against it" (seed: Int) {
  (mystery, _) = any_mystery(seed)
  Solution { thief, exposures, .. } = mystery.solution()
  (alibi, rebuttal) = (exposures[0].alibi.statement, exposures[0].rebuttal.statement)
  bystander = exposures[1].rebuttal.statement.speaker
  expect mystery.judge(thief, [rebuttal, alibi]) is :caught(_)
  expect mystery.judge(rebuttal.speaker, [rebuttal, alibi]) is :wrong_suspect(_)
  expect mystery.judge(bystander, [rebuttal, alibi]) is :alibi_stands
  expect mystery.judge(thief, [alibi, alibi]) is :alibi_stands
  expect mystery.judge(thief, [rebuttal]) is :alibi_stands
  expect mystery.judge(thief, []) is :alibi_stands
}

fn any_topic(edit rng: Rng, setting: Setting) -> Topic {
  match rng.below(4) {
    0 => :whereabouts
    1 => :person(rng.below(setting.characters.size))
    2 if not setting.props.is_empty() => :prop(Prop(rng.below(setting.props.size)))
    else => :everyone
  }
}

// A statement from about the time of the theft, which is when the thief lies.
fn Mystery.any_statement(self, edit rng: Rng) -> Statement {
  loop {
    speaker = if rng.chance(0.3) { @plot.thief } else { rng.below(@setting.characters.size) }
    from = @plot.theft.first + rng.between(-15, 10)
    answer = @answer(Question { speaker, topic: any_topic(edit rng, @setting), from })
    return rng.choice(answer) else continue
  }
}

test "any argument from real answers gets the verdict that the model gives it" (seed: Int) {
  (mystery, building) = any_mystery(seed)
  thief = mystery.plot.thief
  var rng = random.new(seed)
  for _ in 0..50 {
    cited = List.filled_by(rng.between(2, 4), _ => mystery.any_statement(edit rng))
    if mystery.fits_together(building, cited) {
      expect mystery.judge(thief, cited) is :alibi_stands
    } else {
      expect mystery.judge(thief, cited) is :caught(_)
    }

    for Statement { speaker, .. } in cited.filter(said => said.speaker != thief) {
      if mystery.fits_together(building, cited.filter(said => [speaker, thief].has(said.speaker))) {
        expect mystery.judge(speaker, cited) is :alibi_stands
      } else {
        expect mystery.judge(speaker, cited) is :wrong_suspect(_)
      }
    }
  }
}
