// The building: how long it takes to walk between rooms, and what can be seen from each.
import server/store

pub const max_rooms = 24

// The longest walk that still lets a theft fit in half an hour.
pub const max_walk = 15

// A position in the director's list of rooms. It is a byte because an evening stores thousands.
pub type Room = u8 where it < max_rooms
pub type WalkMinutes = Int where 1 <= it <= max_walk

pub data Passage { from: Room, to: Room, minutes: WalkMinutes }
pub data SightLine { from: Room, to: Room }
pub data TooFarApart { from: Room, to: Room }

pub type Theater {
  pub readonly rooms: List<Room>,
  walks: [[u8; max_rooms]; max_rooms],
  sights: [[Bool; max_rooms]; max_rooms],
}

pub Theater is store.Row

// A passage goes both ways, and a sight line only one.
pub fn Theater.new(room_count: Size, passages: [Passage], sight_lines: [SightLine]) -> Theater {
  require room_count <= max_rooms

  rooms = List.filled_by(room_count, room => Room(room))
  walks = shortest_walks(rooms, passages)
  for from in rooms {
    for to in rooms {
      if walks[from][to] > max_walk { fail TooFarApart { from, to } }
    }
  }

  var sights = [[false; max_rooms]; max_rooms]
  for line in sight_lines { sights[line.from][line.to] = true }
  Theater { rooms, walks, sights }
}

// The Floyd-Warshall algorithm. Anything over `max_walk` stands for "too far".
fn shortest_walks(rooms: [Room], passages: [Passage]) -> [[u8; max_rooms]; max_rooms] {
  var walks = [[u8(max_walk + 1); max_rooms]; max_rooms]
  for room in rooms { walks[room][room] = 0 }
  for Passage { from, to, minutes } in passages {
    walks[from][to] = min(walks[from][to], u8(minutes))
    walks[to][from] = walks[from][to]
  }

  for via in rooms {
    for from in rooms {
      for to in rooms {
        walks[from][to] = min(walks[from][to], walks[from][via] + walks[via][to])
      }
    }
  }

  walks
}

// The minutes that the quickest way between two rooms takes.
pub fn Theater.walk(self, from: Room, to: Room) -> Int { @walks[from][to] }

pub fn Theater.sees(self, from: Room, to: Room) -> Bool { from == to or @sights[from][to] }

pub fn Theater.rooms_blind_to(self, hidden: Room) -> List<Room> {
  @rooms.filter(room => not @sees(room, hidden))
}
