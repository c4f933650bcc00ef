// A slow, plain model of the game's laws, which shares no logic with the code that it checks.
import ./evening { Evening, Spot }
import ./testimony { Statement }
import ./theater { Theater }

pub fn could_happen(theater: Theater, evening: Evening) -> Bool {
  var visits = List<(Int, Int, Spot)>()
  for person, track in evening.tracks {
    for minute, spot in track { visits.push((minute, person, spot else continue)) }
  }

  visits.sort_by(visit => visit.0)
  for at, (minute, person, spot) in visits {
    for (later, other, there) in visits[at + 1..] {
      if later - minute > 15 { break }  // No walk is longer.
      has_same_prop = spot.prop is not none and spot.prop == there.prop
      if person != other and not has_same_prop { continue }
      if later == minute or minute + theater.walk(spot.room, there.room) > later { return false }
    }
  }

  true
}

pub fn describes(theater: Theater, evening: Evening, statement: Statement) -> Bool {
  Statement { speaker, span, scene } = statement
  for minute in span.first..=span.last {
    if evening.tracks[speaker][minute] != scene.spot { return false }
    in_view = evening.tracks.map(track => {
      if track[minute] is some(spot) and theater.sees(scene.spot.room, spot.room) {
        track[minute]
      } else {
        none
      }
    })

    if scene.seen.any(sighting => in_view[sighting.person] != sighting.spot) { return false }
    if scene.unseen.any(person => in_view[person] is not none) { return false }
  }

  true
}

// Stages the statements, with everyone in the corridors unless they're placed. Placing anyone else
// could only break more laws, so if this evening doesn't work, none does.
pub fn can_all_be_true(theater: Theater, cast_size: Size, statements: [Statement]) -> Bool {
  var evening = Evening { tracks: List.filled(cast_size, [none; 180]) }
  for Statement { speaker, span, scene } in statements {
    for minute in span.first..=span.last {
      evening.tracks[speaker][minute] = scene.spot
      for sighting in scene.seen { evening.tracks[sighting.person][minute] = sighting.spot }
    }
  }

  could_happen(theater, evening) and statements.all(said => describes(theater, evening, said))
}
