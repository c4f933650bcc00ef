// Proves that an accepted move is saved. Nothing calls this code. These aren't claims of the moves
// themselves, since the proofs in secrecy.stet don't go through if those have any.
part of play

// A question is saved under today's number, so it counts, and is answered when today ends.
pub fn asking_is_recorded(
  edit state: State,
  viewer: Viewer,
  id: Str,
  new: NewQuestion,
  now: Moment,
) -> QuestionView {
  claim if succeeds {
    played = access.game(old state, viewer, id)
    (before, after) = (access.notebook(old state, viewer, id), access.notebook(state, viewer, id))
    after.asked.size == before.asked.size + 1
      and after.asked.last() is some(asked)
      and asked.question == new.resolve(played.setting())
      and played.schedule.phase(now) == :open(asked.day)
  }

  leave_question(edit state, viewer, id, new, now)
}

// Nobody hears a verdict without using up today's accusation.
pub fn accusing_is_recorded(
  edit state: State,
  viewer: Viewer,
  id: Str,
  new: NewAccusation,
  now: Moment,
) -> AccusationView {
  claim if succeeds {
    played = access.game(old state, viewer, id)
    (before, after) = (access.notebook(old state, viewer, id), access.notebook(state, viewer, id))
    after.accusations.size == before.accusations.size + 1
      and after.accusations.last() is some(made)
      and result == accusation_view(played.setting(), made)
      and made.suspect == names.find_person(played.setting(), new.suspect)
      and played.schedule.phase(now) == :open(made.day)
  }

  // Nobody uses it up on fewer than two different statements, which could never clash. `Argument`
  // ensures that, so the prover calls this claim empty. It's here to fail if that type is loosened.
  claim if succeeds {
    any one in new.statements {
      any other in new.statements { one != other }
    }
  }

  make_accusation(edit state, viewer, id, new, now)
}
