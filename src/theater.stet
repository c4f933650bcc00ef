// The building: how long it takes to walk between rooms, and what can be seen from each.
part proofs/theater

import server/store

pub const max_rooms = 24

// The longest walk that still lets a theft fit in half an hour.
pub const max_walk = 15

// A position in the director's list of rooms. It is a byte because an evening stores thousands.
pub type Room = u8 where it < max_rooms
pub type WalkMinutes = Int where 1 <= it <= max_walk

pub data Passage { from: Room, to: Room, minutes: WalkMinutes }
pub data SightLine { from: Room, to: Room }
pub data TooFarApart { from: Room, to: Room }

type Walks = [[u8; max_rooms]; max_rooms]

pub type Theater {
  pub readonly rooms: List<Room>,
  walks: Walks,
  sights: [[Bool; max_rooms]; max_rooms],
}
  // A walk takes as long in both directions, and at least a minute.
  claim every from in 0..max_rooms {
    every to in 0..max_rooms {
      @walks[from][to] == @walks[to][from]
        and @walks[from][to] <= max_walk + 1
        and (from == to or @walks[from][to] > 0)
    }
  }

pub Theater is store.Row

// Whether some chain of passages leads from one room to the other in at most this many minutes.
pub spec fn can_walk(passages: [Passage], from: Room, to: Room, minutes: Int) -> Bool {
  decreases max(minutes + 1, 0)

  if minutes < 0 { return false }
  from == to or any first in passages {
    (first.from == from and can_walk(passages, first.to, to, minutes - first.minutes))
      or (first.to == from and can_walk(passages, first.from, to, minutes - first.minutes))
  }
}

// A passage goes both ways, and a sight line only one.
pub fn Theater.new(room_count: Size, passages: [Passage], sight_lines: [SightLine]) -> Theater {
  require room_count <= max_rooms
  require passages.all(passage => passage.from < room_count and passage.to < room_count)

  // A building is refused only if two of its rooms are too far apart.
  claim succeeds == every from: Room, to: Room {
    if from < room_count and to < room_count { can_walk(passages, from, to, max_walk) }
  }

  // A walking time can be achieved, and can't be beaten.
  claim if succeeds {
    every from: Room, to: Room {
      if from < room_count and to < room_count {
        can_walk(passages, from, to, result.walk(from, to))
          and not can_walk(passages, from, to, result.walk(from, to) - 1)
      }
    }
  }

  claim if succeeds {
    every from: Room, to: Room {
      result.sees(from, to) == (from == to or sight_lines.has(SightLine { from, to }))
    }
  }

  rooms = List.filled_by(room_count, room => Room(room))
  walks = shortest_walks(room_count, passages)
  for from in rooms {
    for to in rooms {
      if walks[from][to] > max_walk { fail TooFarApart { from, to } }
    }
  }

  var sights = [[false; max_rooms]; max_rooms]
  for line in sight_lines { sights[line.from][line.to] = true }
  Theater { rooms, walks, sights }
}

// The Floyd-Warshall algorithm. Anything over `max_walk` stands for "too far".
fn shortest_walks(room_count: Size, passages: [Passage]) -> Walks {
  proved require room_count <= max_rooms and stay_inside(passages, room_count)

  claim is_regular(result, room_count) and is_achievable(result, passages)
  claim every from: Room, to: Room, minutes: Int {
    if from < room_count and to < room_count and minutes <= max_walk {
      can_walk(passages, from, to, minutes) == (result[from][to] <= minutes)
    }
  } by {
    if can_walk(passages, from, to, minutes) {
      is_unbeaten(result, room_count, passages, from, to, minutes)
    }

    if result[from][to] <= minutes { can_dawdle(passages, from, to, result[from][to], minutes) }
  }

  var walks = direct_walks(room_count, passages)
  for via in 0..room_count {
    // Each time in the table is that of a real walk, and no room tried so far would shorten it.
    invariant is_regular(walks, room_count) and is_achievable(walks, passages)
    invariant uses_passages(walks, passages) and uses_shortcuts(walks, room_count, via)

    spec before = walks
    take_shortcuts(edit walks, room_count, Room(via))
    proof stays_achievable(before, walks, room_count, passages, Room(via))
  }

  walks
}

fn direct_walks(room_count: Size, passages: [Passage]) -> Walks {
  proved require room_count <= max_rooms and stay_inside(passages, room_count)

  claim is_regular(result, room_count) and is_achievable(result, passages)
  claim uses_passages(result, passages)

  var walks = [[u8(max_walk + 1); max_rooms]; max_rooms]
  for room in 0..room_count { walks[room][room] = 0 }

  for Passage { from, to, minutes } in passages {
    walks[from][to] = min(walks[from][to], u8(minutes))
    walks[to][from] = walks[from][to]
  }

  walks
}

fn take_shortcuts(edit walks: Walks, room_count: Size, via: Room) {
  proved require via < room_count <= max_rooms

  claim is_shortened(old walks, walks, room_count, via)

  for from in 0..room_count {
    for to in 0..room_count {
      invariant every a: Room, b: Room {
        is_done = (a < from and b < room_count) or (a == from and b < to)
        walks[a][b] == if is_done { by_way_of(old walks, a, b, via) } else { (old walks)[a][b] }
      }

      walks[from][to] = min(walks[from][to], walks[from][via] + walks[via][to])
    }
  }
}

// The minutes that the quickest way between two rooms takes.
pub fn Theater.walk(self, from: Room, to: Room) -> Int { @walks[from][to] }

pub fn Theater.sees(self, from: Room, to: Room) -> Bool { from == to or @sights[from][to] }

pub fn Theater.rooms_blind_to(self, hidden: Room) -> List<Room> {
  @rooms.filter(room => not @sees(room, hidden))
}
