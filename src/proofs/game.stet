// What holds across several of a game's moves. The last two proofs are lemmas for secrecy.stet.
part of game

// Whether both games would have given this notebook the same answers so far.
pub spec fn Game.sounds_like(self, other: Game, notebook: Notebook, now: Moment) -> Bool {
  every asked in notebook.asked { @answer(asked, now) == other.answer(asked, now) }
}

pub proof fn nobody_changes_their_story(
  game: Game,
  mine: Asked,
  yours: Asked,
  now: Moment,
  later: Moment,
) {
  require mine.question == yours.question

  claim if game.answer(mine, now) is some(told_me) and game.answer(yours, later) is some(told_you) {
    told_me == told_you
  }
}

// No extension lets anyone play on once the solution is out, takes away or hurries an answer, or
// costs a player a move that they could have made.
pub proof fn extending_harms_nobody(
  game: Game,
  days: DayCount,
  now: Moment,
  notebook: Notebook,
  time: Moment,
) {
  claim if game.extended_to(days, now) returns longer and game.solution(now) is not none {
    longer == game
  }

  claim if game.extended_to(days, now) returns longer { longer.sounds_like(game, notebook, time) }
  claim if game.extended_to(days, now) returns longer {
    every question: Question {
      if game.may_ask(notebook, question, time) { longer.may_ask(notebook, question, time) }
    }
  }

  claim if game.extended_to(days, now) returns longer {
    every cited: List<Citation> {
      if game.may_accuse(notebook, cited, time) { longer.may_accuse(notebook, cited, time) }
    }
  }
}

// What a player can cite depends only on the answers that they've had.
pub proof fn citations_find_the_same(
  game: Game,
  other: Game,
  notebook: Notebook,
  citations: [Citation],
  now: Moment,
) {
  claim if game.sounds_like(other, notebook, now) {
    every citation in citations {
      game.look_up(notebook, citation, now) == other.look_up(notebook, citation, now)
    }
  }

  claim if game.sounds_like(other, notebook, now) {
    (game.cited(notebook, citations, now) succeeds)
      == (other.cited(notebook, citations, now) succeeds)
  }

  claim if game.sounds_like(other, notebook, now)
      and game.cited(notebook, citations, now) returns mine
      and other.cited(notebook, citations, now) returns theirs {
    mine == theirs
  }
}

pub proof fn the_same_is_heard(game: Game, other: Game, notebook: Notebook, now: Moment) {
  claim if game.sounds_like(other, notebook, now) {
    identical(game.heard(notebook, now), other.heard(notebook, now))
  }
}
