// Why comparing pairs is enough. Statements that agree in pairs are all true of the evening in
// which everyone stays in the corridors unless a statement places them.
part of contradiction

spec fn places(said: Statement, sighting: Sighting, minute: Minute) -> Bool {
  said.span.has(minute) and mentions(said, sighting)
}

spec fn mentions(said: Statement, sighting: Sighting) -> Bool {
  scene = said.scene else return false
  (sighting.person == said.speaker and sighting.spot == scene.spot) or scene.seen.has(sighting)
}

spec fn sightings_agree(theater: Theater, here: Sighting, there: Sighting, gap: Int) -> Bool {
  has_time = theater.walk(here.spot.room, there.spot.room) <= gap
  if here.person == there.person { return has_time and (gap > 0 or here.spot == there.spot) }
  here.spot.prop is none or here.spot.prop != there.spot.prop or (has_time and gap > 0)
}

spec fn leaves_time(theater: Theater, one: Statement, other: Statement) -> Bool {
  every here: Sighting, minute: Minute, there: Sighting, other_minute: Minute {
    if places(one, here, minute) and places(other, there, other_minute) {
      sightings_agree(theater, here, there, (minute - other_minute).abs())
    }
  }
}

// Whether it puts the speaker in a room when they claim the corridors, or is something that they
// would have seen and say that they didn't.
spec fn denies(theater: Theater, said: Statement, sighting: Sighting) -> Bool {
  scene = said.scene else return sighting.person == said.speaker
  has_unseen_prop = scene.unseen_prop is some(prop) and sighting.spot.prop == prop
  theater.sees(scene.spot.room, sighting.spot.room)
    and (scene.unseen.has(sighting.person) or has_unseen_prop)
}

spec fn escapes_denial(theater: Theater, placing: Statement, denying: Statement) -> Bool {
  every sighting: Sighting {
    if mentions(placing, sighting) { not denies(theater, denying, sighting) }
  }
}

// What `find_clash` decides, but said of every two minutes, and not just of the closest.
pub spec fn agree(theater: Theater, one: Statement, other: Statement) -> Bool {
  opaque

  overlap = one.span.first <= other.span.last and other.span.first <= one.span.last
  leaves_time(theater, one, other)
    and (if overlap {
      escapes_denial(theater, one, other) and escapes_denial(theater, other, one)
    })
}

pub proof fn agreement_is_mutual(theater: Theater, one: Statement, other: Statement) {
  require agree(theater, one, other)

  claim agree(theater, other, one)
}

pub proof fn true_statements_agree(
  theater: Theater,
  evening: Evening,
  one: Statement,
  other: Statement,
) {
  require evening.is_possible(theater)
  require one.is_true(theater, evening) and other.is_true(theater, evening)

  claim agree(theater, one, other)

  prove every here: Sighting, minute: Minute, there: Sighting, other_minute: Minute {
    if places(one, here, minute) and places(other, there, other_minute) {
      sightings_agree(theater, here, there, (minute - other_minute).abs())
    }
  }
}

proof fn disagreement_is_real(theater: Theater, one: Statement, other: Statement) {
  require not agree(theater, one, other)

  claim every evening: Evening {
    if evening.is_possible(theater) and one.is_true(theater, evening) {
      not other.is_true(theater, evening)
    }
  } by {
    if other.is_true(theater, evening) { true_statements_agree(theater, evening, one, other) }
  }
}

// Where the last statement that places this person at this minute puts them.
spec fn stated_spot(statements: [Statement], person: Person, minute: Minute) -> Spot? {
  claim if result is some(spot) {
    any said in statements { places(said, Sighting { person, spot }, minute) }
  }

  claim every said in statements {
    every sighting: Sighting {
      if sighting.person == person and places(said, sighting, minute) { result is not none }
    }
  }

  last = statements.last() else return none
  if last.span.has(minute) and last.scene is some(scene) {
    if last.speaker == person { return scene.spot }
    if scene.seen.first_where(seen => seen.person == person) is some(found) { return found.spot }
  }

  stated_spot(statements[..statements.size - 1], person, minute)
}

spec fn staged_track(statements: [Statement], person: Person, minutes: Int) -> Track {
  require 0 <= minutes <= evening_minutes

  claim every minute: Minute {
    if minute < minutes { result[minute] == stated_spot(statements, person, minute) }
  }

  if minutes == 0 { return [none; evening_minutes] }
  var track = staged_track(statements, person, minutes - 1)
  track[minutes - 1] = stated_spot(statements, person, minutes - 1)
  track
}

spec fn staged(statements: [Statement], people: Int) -> Evening {
  require 0 <= people <= max_characters

  claim result.tracks.size == people
  claim every person: Person, minute: Minute {
    if person < people {
      result.spot(person, minute) == stated_spot(statements, person, minute)
    }
  }

  if people == 0 { return Evening { tracks: [] } }
  track = staged_track(statements, people - 1, evening_minutes)
  Evening { tracks: staged(statements, people - 1).tracks + [track] }
}

pub spec fn agree_in_pairs(theater: Theater, statements: [Statement]) -> Bool {
  every one in statements {
    every other in statements { agree(theater, one, other) }
  }
}

// Whether the evening has people just where the statements place them, and nowhere else.
spec fn is_staging(evening: Evening, statements: [Statement]) -> Bool {
  every sighting: Sighting, minute: Minute {
    (evening.spot(sighting.person, minute) == sighting.spot)
      == any said in statements { places(said, sighting, minute) }
  }
}

proof fn staged_is_staging(theater: Theater, statements: [Statement]) {
  require agree_in_pairs(theater, statements)

  claim is_staging(staged(statements, max_characters), statements)

  prove every sighting: Sighting, minute: Minute {
    if any said in statements { places(said, sighting, minute) } {
      stated_spot(statements, sighting.person, minute) == sighting.spot
    }
  }
}

proof fn placed_sightings_agree(
  theater: Theater,
  statements: [Statement],
  here: Sighting,
  minute: Minute,
  there: Sighting,
  other_minute: Minute,
) {
  require agree_in_pairs(theater, statements)
  require any said in statements { places(said, here, minute) }
  require any said in statements { places(said, there, other_minute) }

  claim sightings_agree(theater, here, there, (minute - other_minute).abs())
}

proof fn staging_is_possible(theater: Theater, statements: [Statement], evening: Evening) {
  require agree_in_pairs(theater, statements) and is_staging(evening, statements)

  claim evening.is_possible(theater)

  prove every one: Person, other: Person, minute: Minute, other_minute: Minute {
    evening.fits(theater, one, minute, other, other_minute)
  } by {
    if evening.spot(one, minute) is some(spot)
        and evening.spot(other, other_minute) is some(other_spot) {
      here = Sighting { person: one, spot }
      there = Sighting { person: other, spot: other_spot }
      placed_sightings_agree(theater, statements, here, minute, there, other_minute)
    }
  }
}

proof fn staging_bears_out(
  theater: Theater,
  statements: [Statement],
  evening: Evening,
  said: Statement,
  minute: Minute,
) {
  require agree_in_pairs(theater, statements) and is_staging(evening, statements)
  require statements.has(said) and said.span.has(minute) and follows_sight_lines(theater, said)

  claim said.is_true_at(theater, evening, minute)

  prove if said.scene is some(scene) {
    places(said, Sighting { person: said.speaker, spot: scene.spot }, minute)
  }

  prove every person: Person {
    if evening.spot(person, minute) is some(spot) {
      not denies(theater, said, Sighting { person, spot })
    }
  }
}

// The judge needn't test this, since even the thief only sees along sight lines.
pub spec fn follows_sight_lines(theater: Theater, said: Statement) -> Bool {
  scene = said.scene else return true
  every sighting in scene.seen { theater.sees(scene.spot.room, sighting.spot.room) }
}

pub proof fn pairs_are_enough(theater: Theater, statements: [Statement]) {
  require agree_in_pairs(theater, statements)
  require every said in statements { follows_sight_lines(theater, said) }

  claim can_all_be_true(theater, statements)

  evening = staged(statements, max_characters)
  staged_is_staging(theater, statements)
  staging_is_possible(theater, statements, evening)
  prove every said in statements { said.is_true(theater, evening) } by {
    prove every minute: Minute {
      if said.span.has(minute) { said.is_true_at(theater, evening, minute) }
    } by {
      staging_bears_out(theater, statements, evening, said, minute)
    }
  }
}
