import random

test "solvers rank by failed accusations, then day, then questions, and the rest by name" (
  seed: Int,
) {
  in_order: List<Standing> = [
    Standing { player: "gus", solved_on_day: 3, failed_accusations: 0, questions: 5 },
    Standing { player: "flo", solved_on_day: 3, failed_accusations: 0, questions: 6 },
    Standing { player: "ed", solved_on_day: 4, failed_accusations: 0, questions: 3 },
    Standing { player: "di", solved_on_day: 3, failed_accusations: 1, questions: 2 },
    Standing { player: "ann", solved_on_day: none, failed_accusations: 2, questions: 9 },
    Standing { player: "bo", solved_on_day: none, failed_accusations: 0, questions: 1 },
  ]

  var rng = random.new(seed), shuffled = copy in_order
  rng.shuffle(edit shuffled)
  expect ranked(shuffled) == in_order
}
