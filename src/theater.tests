fn passage(from: Room, to: Room, minutes: WalkMinutes) -> Passage { Passage { from, to, minutes } }

test "a walk takes the quickest way, in either direction" {
  theater = Theater(4, [passage(0, 3, 9), passage(0, 2, 1), passage(1, 2, 2), passage(3, 1, 3)], [])
  expect theater.walk(0, 3) == 6 and theater.walk(3, 0) == 6 and theater.walk(1, 1) == 0
}

test "every room has to be within a quarter of an hour of every other" {
  expect Theater(3, [passage(0, 1, 8), passage(1, 2, 7)], []).walk(0, 2) == 15
  expect Theater(3, [passage(0, 1, 8), passage(1, 2, 8)], []) fails TooFarApart { from: 0, to: 2 }
  expect Theater(3, [passage(0, 1, 1)], []) fails TooFarApart { from: 0, to: 2 }
}

test "a sight line goes one way, and doesn't carry on into the next" {
  lines = [SightLine { from: 0, to: 1 }, SightLine { from: 1, to: 2 }]
  theater = Theater(3, [passage(0, 1, 1), passage(1, 2, 1)], lines)
  expect theater.sees(0, 0) and theater.sees(0, 1)
  expect not theater.sees(1, 0) and not theater.sees(0, 2)
  expect theater.rooms_blind_to(2) == [0]
}
