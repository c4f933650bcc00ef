// Who is where in one minute, and who or what isn't, all over the building. A snapshot only gathers
// what it's told: it doesn't judge between accounts, or infer anything from walking times.
part proofs/snapshot

import ./citation { Citation, Heard }
import ./evening { Evening, Minute, Spot }
import ./setting { Person, Setting, Traveler }
import ./testimony { Sighting, Statement }
import ./theater { max_rooms, Room, Theater }

// With no spot, the person is in the corridors.
pub data Placement { person: Person, spot: Spot? }
pub data Absence { traveler: Traveler, room: Room }

pub data Source { id: Citation, speaker: Person }

// A placement or an absence, and the statements that say so.
pub data Entry<T> { fact: T, sources: List<Source> }

// Both lists are in the briefing's order.
pub data Snapshot { placed: List<Entry<Placement>>, absent: List<Entry<Absence>> }

pub fn of_evening(setting: Setting, evening: Evening, minute: Minute) -> Snapshot {
  claim result.placed.size == setting.characters.size and result.absent.is_empty()
  claim every person, entry in result.placed {
    entry.fact.person == person and entry.fact.is_true(evening, minute) and entry.sources.is_empty()
  }

  facts = setting.cast().map(person => Placement { person, spot: evening.spot(person, minute) })
  Snapshot { placed: facts.map(fact => Entry { fact, sources: [] }), absent: [] }
}

pub fn of_statements(setting: Setting, heard: [Heard], minute: Minute) -> Snapshot {
  // It has an entry for all that's said of the minute, and for nothing else.
  claim every fact: Placement {
    (any entry in result.placed { entry.fact == fact })
      == (any each in heard { fact.is_stated(each.said, minute) })
  }

  claim every fact: Absence {
    (any entry in result.absent { entry.fact == fact })
      == (fact.is_in(setting)
        and any each in heard { fact.is_stated(setting.theater, each.said, minute) })
  }

  // An entry cites every statement that says so, and no other.
  claim every entry in result.placed {
    every source: Source {
      entry.sources.has(source) == any each in heard {
        source.cites(each) and entry.fact.is_stated(each.said, minute)
      }
    }
  }

  claim every entry in result.absent {
    every source: Source {
      entry.sources.has(source) == any each in heard {
        source.cites(each) and entry.fact.is_stated(setting.theater, each.said, minute)
      }
    }
  }

  // Honest statements never put a false entry in it.
  claim every evening: Evening {
    if every each in heard { each.said.is_true(setting.theater, evening) } {
      (every entry in result.placed { entry.fact.is_true(evening, minute) })
        and (every entry in result.absent { entry.fact.is_true(evening, minute) })
    }
  }

  current = heard.filter(each => each.said.span.first <= minute <= each.said.span.last)
  Snapshot { placed: placed_by(current), absent: ruled_out_by(setting, current) }
}

fn placed_by(heard: [Heard]) -> List<Entry<Placement>> {
  claim every fact: Placement {
    (any entry in result { entry.fact == fact })
      == (any each in heard { fact.is_given_by(each.said) })
  }

  claim every entry in result {
    every source: Source {
      entry.sources.has(source)
        == any each in heard { source.cites(each) and entry.fact.is_given_by(each.said) }
    }
  }

  all_placements(heard)
    .map(fact => Entry { fact, sources: sources(heard, said => places(said, fact)) })
}

fn all_placements(heard: [Heard]) -> List<Placement> {
  claim every fact: Placement {
    result.has(fact) == any each in heard { fact.is_given_by(each.said) }
  }

  var facts = heard.flat_map(each => placements(each.said))
  prove every fact: Placement {
    facts.has(fact) == any each in heard { fact.is_given_by(each.said) }
  }

  facts.sort_by(fact => fact.rank())
  facts.dedup()
  facts
}

fn placements(said: Statement) -> List<Placement> {
  claim every fact: Placement { result.has(fact) == fact.is_given_by(said) }

  scene = said.scene else return [Placement { person: said.speaker, spot: none }]
  [Placement { person: said.speaker, spot: scene.spot }]
    + scene.seen.map(sighting => Placement { person: sighting.person, spot: sighting.spot })
}

fn places(said: Statement, fact: Placement) -> Bool { placements(said).has(fact) }

// The corridors come after the rooms, and empty hands before the props.
fn Placement.rank(self) -> (Int, Int, Int) {
  spot = @spot else return (@person, max_rooms, 0)
  (@person, spot.room, if spot.prop is some(prop) { prop + 1 } else { 0 })
}

fn ruled_out_by(setting: Setting, heard: [Heard]) -> List<Entry<Absence>> {
  claim every fact: Absence {
    (any entry in result { entry.fact == fact })
      == (fact.is_in(setting)
        and any each in heard { fact.is_given_by(setting.theater, each.said) })
  }

  claim every entry in result {
    every source: Source {
      entry.sources.has(source) == any each in heard {
        source.cites(each) and entry.fact.is_given_by(setting.theater, each.said)
      }
    }
  }

  absences(setting).filter_map(fact => {
    denials = sources(heard, said => rules_out(setting.theater, said, fact))
    if denials.is_empty() { none } else { Entry { fact, sources: denials } }
  })
}

// All that a denial could rule out.
fn absences(setting: Setting) -> List<Absence> {
  claim every fact: Absence { result.has(fact) == fact.is_in(setting) }

  setting.travelers()
    .flat_map(traveler => setting.theater.rooms.map(room => Absence { traveler, room }))
}

fn rules_out(theater: Theater, said: Statement, fact: Absence) -> Bool {
  scene = said.scene else return false
  is_denied = match fact.traveler {
    :person(person) => scene.unseen.has(person)
    :prop(prop) => scene.unseen_prop == prop
  }

  is_denied and theater.sees(scene.spot.room, fact.room)
}

fn sources(heard: [Heard], says_so: fn(Statement) -> Bool) -> List<Source> {
  heard.filter_map(each => {
    if says_so(each.said) { Source { id: each.id, speaker: each.said.speaker } } else { none }
  })
}
