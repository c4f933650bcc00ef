// Why the judge need only look at the suspect's statements.
part of mystery

// The innocents agree with each other, since they all describe the same possible evening.
proof fn unbroken_alibi_could_be_true(mystery: Mystery, cited: [Statement]) {
  require mystery.is_possible() and every said in cited { mystery.could_say(said) }
  require every alibi in cited {
    every other in cited {
      if alibi.speaker == mystery.plot.thief { agree(mystery.setting.theater, alibi, other) }
    }
  }

  claim can_all_be_true(mystery.setting.theater, cited)

  theater = mystery.setting.theater
  prove every one in cited {
    every other in cited { agree(theater, one, other) }
  } by {
    if other.speaker == mystery.plot.thief {
      contradiction.agreement_is_mutual(theater, other, one)
    } else if one.speaker != mystery.plot.thief {
      contradiction.true_statements_agree(theater, mystery.plot.truth, one, other)
    }
  }

  contradiction.pairs_are_enough(theater, cited)
}
