// Why Floyd-Warshall finds the quickest walks.
part of theater

spec fn stay_inside(passages: [Passage], room_count: Int) -> Bool {
  every passage in passages { passage.from < room_count and passage.to < room_count }
}

spec fn is_regular(walks: Walks, room_count: Int) -> Bool {
  every from: Room, to: Room {
    walks[from][to] == walks[to][from]
      and walks[from][to] <= max_walk + 1
      and (walks[from][to] == 0) == (from == to and from < room_count)
  }
}

spec fn is_achievable(walks: Walks, passages: [Passage]) -> Bool {
  every from: Room, to: Room {
    if walks[from][to] <= max_walk { can_walk(passages, from, to, walks[from][to]) }
  }
}

spec fn uses_passages(walks: Walks, passages: [Passage]) -> Bool {
  every passage in passages { walks[passage.from][passage.to] <= passage.minutes }
}

// Whether no walk would be quicker by way of one of the first `tried` rooms.
spec fn uses_shortcuts(walks: Walks, room_count: Int, tried: Int) -> Bool {
  every from: Room, to: Room, via: Room {
    if from < room_count and to < room_count and via < tried {
      walks[from][to] <= walks[from][via] + walks[via][to]
    }
  }
}

spec fn by_way_of(walks: Walks, from: Room, to: Room, via: Room) -> Int {
  min(Int(walks[from][to]), walks[from][via] + walks[via][to])
}

spec fn is_shortened(before: Walks, after: Walks, room_count: Int, via: Room) -> Bool {
  every from: Room, to: Room {
    is_inside = from < room_count and to < room_count
    after[from][to] == if is_inside { by_way_of(before, from, to, via) } else { before[from][to] }
  }
}

proof fn walks_join(passages: [Passage], from: Room, via: Room, to: Room, there: Int, onward: Int) {
  require can_walk(passages, from, via, there) and can_walk(passages, via, to, onward)
  decreases max(there + 1, 0)

  claim can_walk(passages, from, to, there + onward)

  if from == via {
    can_dawdle(passages, via, to, onward, there + onward)
  } else {
    first = first_passage(passages, from, via, there)
    walks_join(passages, other_end(first, from), via, to, there - first.minutes, onward)
  }
}

proof fn can_dawdle(passages: [Passage], from: Room, to: Room, minutes: Int, longer: Int) {
  require can_walk(passages, from, to, minutes) and minutes <= longer
  decreases max(minutes + 1, 0)

  claim can_walk(passages, from, to, longer)

  if from == to { return }
  first = first_passage(passages, from, to, minutes)
  can_dawdle(passages, other_end(first, from), to, minutes - first.minutes, longer - first.minutes)
}

spec fn other_end(passage: Passage, room: Room) -> Room {
  if passage.from == room { passage.to } else { passage.from }
}

spec fn starts_walk(
  first: Passage,
  passages: [Passage],
  from: Room,
  to: Room,
  minutes: Int,
) -> Bool {
  (first.from == from or first.to == from)
    and can_walk(passages, other_end(first, from), to, minutes - first.minutes)
}

spec fn first_passage(passages: [Passage], from: Room, to: Room, minutes: Int) -> Passage {
  require from != to and can_walk(passages, from, to, minutes)

  claim passages.has(result) and starts_walk(result, passages, from, to, minutes)

  passages.first_where(first => starts_walk(first, passages, from, to, minutes)) else never
}

proof fn stays_achievable(
  before: Walks,
  after: Walks,
  room_count: Int,
  passages: [Passage],
  via: Room,
) {
  require is_shortened(before, after, room_count, via) and is_achievable(before, passages)

  claim is_achievable(after, passages)

  prove every from: Room, to: Room {
    if before[from][via] + before[via][to] <= max_walk {
      can_walk(passages, from, to, before[from][via] + before[via][to])
    }
  } by {
    walks_join(passages, from, via, to, before[from][via], before[via][to])
  }
}

proof fn is_unbeaten(
  walks: Walks,
  room_count: Int,
  passages: [Passage],
  from: Room,
  to: Room,
  minutes: Int,
) {
  require is_regular(walks, room_count) and stay_inside(passages, room_count)
  require uses_passages(walks, passages) and uses_shortcuts(walks, room_count, room_count)
  require from < room_count and to < room_count and can_walk(passages, from, to, minutes)
  decreases max(minutes + 1, 0)

  claim walks[from][to] <= minutes

  if from == to { return }
  first = first_passage(passages, from, to, minutes)
  is_unbeaten(walks, room_count, passages, other_end(first, from), to, minutes - first.minutes)
}
