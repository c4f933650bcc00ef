// A mystery's secret, and the only ways to learn about it: asking, accusing and the final solution.
part proofs/mystery

import random { Rng }
import server/store
import ./contradiction { agree, can_all_be_true, Clash, find_clash }
import ./evening { Evening, Span }
import ./plot { Plot }
import ./setting { Person, Setting }
import ./testimony { minutes_covered, Question, Statement, testify }

pub type Mystery { pub readonly setting: Setting, plot: Plot }
pub Mystery is store.Row

pub fn Mystery.new(edit rng: Rng, take setting: Setting) -> Mystery {
  claim result.is_possible() and result.is_solvable()

  mystery = Mystery { plot: plot.invent(edit rng, setting), setting }
  if not mystery.plot.truth.obeys_laws(mystery.setting.theater) { panic("every plot could happen") }
  if not mystery.is_solvable() { panic("every plot has two witnesses") }
  mystery
}

// Whether what really happened obeys the laws by which arguments are judged.
pub spec fn Mystery.is_possible(self) -> Bool { @plot.truth.is_possible(@setting.theater) }

// The crown was taken at some time in this span.
pub fn Mystery.window(self) -> Span { @plot.window }

// Whether this could be in an answer. The thief describes the cover story, and the rest the truth.
pub spec fn Mystery.could_say(self, said: Statement) -> Bool {
  said.is_true(
    @setting.theater,
    if said.speaker == @plot.thief { @plot.cover } else { @plot.truth },
  )
}

// It isn't told who's asking or when, so nobody can change their story.
pub fn Mystery.answer(self, question: Question) -> List<Statement> uses nothing {
  claim every statement in result {
    statement.speaker == question.speaker
      and (question.speaker == @plot.thief or statement.is_true(@setting.theater, @plot.truth))
  }

  // An innocent character holds nothing back, and only claims the corridors if they were in no
  // room.
  claim if question.speaker != @plot.thief {
    question.is_answered_by(result, @setting, @plot.truth)
      and (any said in result { said.scene is none }) == question.is_spent_in_corridors(@plot.truth)
  }

  claim every statement in result { @could_say(statement) }

  if question.speaker == @plot.thief { return testify(@setting, @plot.cover, question) }
  testify(@setting, @plot.truth, question)
}

pub type Verdict =
  | caught(Clash)
  | wrong_suspect(Clash)  // The suspect is contradicted, but it's the other speaker who lied.
  | alibi_stands

// The rule for a win, in terms of what could have happened, and not of how the judge finds out.
pub spec fn Mystery.deserves_win(self, suspect: Person, cited: [Statement]) -> Bool {
  suspect == @plot.thief and not can_all_be_true(@setting.theater, cited)
}

pub fn Mystery.judge(self, suspect: Person, cited: [Statement]) -> Verdict {
  spec theater = @setting.theater
  spec is_contradicted = any alibi in cited {
    alibi.speaker == suspect
      and any other in cited { find_clash(theater, alibi, other) is not none }
  }

  // An argument that doesn't work gives no hint of whether the suspect is the thief.
  claim (result is :alibi_stands) == not is_contradicted
  claim (result is :caught(_)) == (is_contradicted and suspect == @plot.thief)

  // Nobody wins with statements that could all be true of some evening.
  claim if result is :caught(_) {
    every evening: Evening {
      if evening.is_possible(theater) {
        any said in cited { not said.is_true(theater, evening) }
      }
    }
  }

  // The judge misses no contradiction among statements that players can obtain.
  spec is_genuine = @is_possible() and every said in cited { @could_say(said) }
  claim if is_genuine { (result is :caught(_)) == @deserves_win(suspect, cited) } by {
    if result is :alibi_stands and suspect == @plot.thief {
      unbroken_alibi_could_be_true(self, cited)
    }
  }

  // Players are only told that someone is lying if they've cited a lie of the thief's.
  claim if is_genuine and result is not :alibi_stands {
    any said in cited {
      said.speaker == @plot.thief and not said.is_true(theater, @plot.truth)
    }
  }

  for alibi in cited {
    if alibi.speaker != suspect { continue }
    for other in cited {
      clash = find_clash(@setting.theater, alibi, other) else continue
      return if suspect == @plot.thief { :caught(clash) } else { :wrong_suspect(clash) }
    }
  }

  :alibi_stands
}

// A statement, and a question whose answer has it.
pub data Clue { question: Question, statement: Statement }

// A way to catch the thief.
pub data Exposure { alibi: Clue, rebuttal: Clue, clash: Clash }

spec fn Exposure.witness(self) -> Person { @rebuttal.statement.speaker }

// Whether two questions get statements that win. The first is the same for every witness.
spec fn Mystery.is_exposed_by(self, exposure: Exposure) -> Bool {
  Exposure { alibi, rebuttal, .. } = exposure
  alibi.question
      == (Question { speaker: @plot.thief, topic: :whereabouts, from: @plot.window.first })
    and @answer(alibi.question).has(alibi.statement)
    and @answer(rebuttal.question).has(rebuttal.statement)
    and @judge(@plot.thief, [alibi.statement, rebuttal.statement]) is :caught(_)
}

// Compares the thief's whereabouts during the window with what a witness saw of them.
fn Mystery.exposure_by(self, witness: Person) -> Exposure? {
  claim if result is some(exposure) { @is_exposed_by(exposure) and exposure.witness() == witness }

  Plot { thief, window, .. } = @plot
  for_thief = Question { speaker: thief, topic: :whereabouts, from: window.first }
  alibis = @answer(for_thief)
  for from in window.first..=window.last by minutes_covered(:person(thief)) {
    for_witness = Question { speaker: witness, topic: :person(thief), from }
    for rebuttal in @answer(for_witness) {
      for alibi in alibis {
        :caught(clash) = @judge(thief, [alibi, rebuttal]) else continue
        return Exposure {
          alibi: Clue { question: for_thief, statement: alibi },
          rebuttal: Clue { question: for_witness, statement: rebuttal },
          clash,
        }
      }
    }
  }

  none
}

fn Mystery.exposures(self) -> List<Exposure> {
  claim every exposure in result {
    @is_exposed_by(exposure) and exposure.witness() != @plot.thief
  }

  claim every at, exposure in result {
    every earlier in result[..at] { earlier.witness() != exposure.witness() }
  }

  var found = List<Exposure>()
  for witness in 0..@setting.characters.size {
    invariant every exposure in found { exposure.witness() < witness }

    if witness != @plot.thief { found.push(@exposure_by(Person(witness)) else continue) }
  }

  found
}

// One witness only shows that one of two people is lying. A second shows which.
fn Mystery.is_solvable(self) -> Bool {
  claim if result {
    any one: Exposure, other: Exposure {
      (first, second) = (one.witness(), other.witness())
      @is_exposed_by(one)
        and @is_exposed_by(other)
        and first != second
        and first != @plot.thief
        and second != @plot.thief
    }
  }

  found = @exposures()
  prove if found.size >= 2 { found[0].witness() != found[1].witness() }
  found.size >= 2
}

pub data Solution {
  thief: Person,
  theft: Span,
  confession: List<Statement>,  // Where the thief really was during the window.
  exposures: List<Exposure>,
  evening: Evening,  // What really happened.
}

pub fn Mystery.solution(self) -> Solution {
  // Its evening agrees with the confession, and with whatever an innocent character says.
  claim every said in result.confession { said.is_true(@setting.theater, result.evening) }
  claim every question: Question {
    if question.speaker != result.thief {
      every said in @answer(question) { said.is_true(@setting.theater, result.evening) }
    }
  }

  Plot { thief, theft, window, truth, .. } = @plot
  whereabouts = Question { speaker: thief, topic: :whereabouts, from: window.first }
  Solution {
    thief,
    theft,
    confession: testify(@setting, truth, whereabouts),
    exposures: @exposures(),
    evening: truth,
  }
}
