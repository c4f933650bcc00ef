// A slow, plain model of the game's laws, which shares no logic with the code that it checks.
import ./evening { Evening, Spot }
import ./setting { Draft }
import ./testimony { Statement }

// What a director's draft says of the building. Both tables are by the positions of two rooms.
pub data Building { minutes: List<List<Int>>, views: List<List<Bool>>, crown_room: Int }

const out_of_reach = 99

pub fn Building.new(draft: Draft) -> Building {
  size = draft.rooms.size
  var views = List.filled_by(size, from => List.filled_by(size, to => from == to))
  for line in draft.sight_lines {
    (from, to) = (position(draft, line.from), position(draft, line.to))
    views[from][to] = true
    if not line.one_way { views[to][from] = true }
  }

  var corridors = List<(Int, Int, Int)>()
  for walk in draft.walks {
    (from, to) = (position(draft, walk.from), position(draft, walk.to))
    corridors += [(from, to, walk.minutes), (to, from, walk.minutes)]
  }

  minutes = List.filled_by(size, start => arrivals(size, corridors, start))
  Building { minutes, views, crown_room: position(draft, draft.crown_room) }
}

fn position(draft: Draft, name: Str) -> Int {
  draft.rooms.find_where(room => room.equals_no_case_ascii(name)) else panic("it names a room")
}

// Lets a crowd spread from `start` a minute at a time, and returns when it first gets to each room.
fn arrivals(size: Size, corridors: [(Int, Int, Int)], start: Int) -> List<Int> {
  var reached = List.filled(size, out_of_reach)
  reached[start] = 0
  for minute in 1..=15 {
    for (from, to, length) in corridors {
      if reached[to] == out_of_reach and reached[from] + length == minute { reached[to] = minute }
    }
  }

  reached
}

pub fn Building.is_compact(self) -> Bool { @minutes.all(row => not row.has(out_of_reach)) }

pub fn Building.hides_the_crown(self) -> Bool { @views.count(row => not row[@crown_room]) >= 2 }

pub fn Building.could_happen(self, evening: Evening) -> Bool {
  var visits = List<(Int, Int, Spot)>()
  for person, track in evening.tracks {
    for minute, spot in track { visits.push((minute, person, spot else continue)) }
  }

  visits.sort_by(visit => visit.0)
  for at, (minute, person, spot) in visits {
    for (later, other, there) in visits[at + 1..] {
      if later - minute > 15 { break }  // No walk is longer.
      has_same_prop = spot.prop is not none and spot.prop == there.prop
      if person != other and not has_same_prop { continue }
      if later == minute or minute + @minutes[spot.room][there.room] > later { return false }
    }
  }

  true
}

fn Building.describes(self, evening: Evening, statement: Statement) -> Bool {
  Statement { speaker, span, .. } = statement
  scene = statement.scene
    else return evening.tracks[speaker][span.first..span.last + 1].all(spot => spot is none)

  for minute in span.first..=span.last {
    if evening.tracks[speaker][minute] != scene.spot { return false }
    in_view = evening.tracks.map(track => {
      if track[minute] is some(spot) and @views[scene.spot.room][spot.room] {
        track[minute]
      } else {
        none
      }
    })

    if scene.seen.any(sighting => in_view[sighting.person] != sighting.spot) { return false }
    if scene.unseen.any(person => in_view[person] is not none) { return false }
    if scene.unseen_prop is some(prop) and in_view.any(spot => spot?.prop == prop) { return false }
  }

  true
}

// Stages the statements, with everyone in the corridors unless they're placed. Placing anyone else
// could only break more laws, so if this evening doesn't work, none does.
pub fn Building.can_all_be_true(self, cast_size: Size, statements: [Statement]) -> Bool {
  var evening = Evening { tracks: List.filled(cast_size, [none; 180]) }
  for said in statements {
    scene = said.scene else continue
    for minute in said.span.first..=said.span.last {
      evening.tracks[said.speaker][minute] = scene.spot
      for sighting in scene.seen { evening.tracks[sighting.person][minute] = sighting.spot }
    }
  }

  @could_happen(evening) and statements.all(said => @describes(evening, said))
}
