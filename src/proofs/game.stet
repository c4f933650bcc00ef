// Lemmas for secrecy.stet.
part of game

// What a player can cite depends only on the answers that they've had.
pub proof fn citations_find_the_same(
  game: Game,
  other: Game,
  notebook: Notebook,
  citations: [Citation],
  now: Moment,
) {
  claim if game.sounds_like(other, notebook, now) {
    every citation in citations {
      game.look_up(notebook, citation, now) == other.look_up(notebook, citation, now)
    }
  }

  claim if game.sounds_like(other, notebook, now) {
    (game.cited(notebook, citations, now) succeeds)
      == (other.cited(notebook, citations, now) succeeds)
  }

  claim if game.sounds_like(other, notebook, now)
      and game.cited(notebook, citations, now) returns mine
      and other.cited(notebook, citations, now) returns theirs {
    mine == theirs
  }
}

pub proof fn the_same_is_heard(game: Game, other: Game, notebook: Notebook, now: Moment) {
  claim if game.sounds_like(other, notebook, now) {
    identical(game.heard(notebook, now), other.heard(notebook, now))
  }
}
