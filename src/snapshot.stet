// Who is where in one minute, and who or what isn't, all over the building. A snapshot only gathers
// what it's told: it doesn't judge between accounts, or infer anything from walking times.
import ./contradiction { Traveler }
import ./evening { Evening, Minute, Spot }
import ./game { Citation, Heard }
import ./setting { Person, Prop, Setting }
import ./testimony { Statement }
import ./theater { max_rooms, Room, Theater }

// With no spot, the person is in the corridors.
pub data Placement { person: Person, spot: Spot? }
pub data Absence { traveler: Traveler, room: Room }

pub data Source { id: Citation, speaker: Person }

// A placement or an absence, and the statements that say so.
pub data Entry<T> { fact: T, sources: List<Source> }

// Both lists are in the briefing's order.
pub data Snapshot { placed: List<Entry<Placement>>, absent: List<Entry<Absence>> }

pub fn of_evening(setting: Setting, evening: Evening, minute: Minute) -> Snapshot {
  facts = setting.cast().map(person => Placement { person, spot: evening.spot(person, minute) })
  Snapshot { placed: facts.map(fact => Entry { fact, sources: [] }), absent: [] }
}

pub fn of_statements(setting: Setting, heard: [Heard], minute: Minute) -> Snapshot {
  current = heard.filter(each => each.said.span.first <= minute <= each.said.span.last)
  Snapshot { placed: placed_by(current), absent: ruled_out_by(setting, current) }
}

fn placed_by(heard: [Heard]) -> List<Entry<Placement>> {
  var facts = heard.flat_map(each => placements(each.said))
  facts.sort_by(fact => fact.rank())
  facts.dedup()
  facts.map(fact => Entry { fact, sources: sources(heard, said => places(said, fact)) })
}

fn placements(said: Statement) -> List<Placement> {
  scene = said.scene else return [Placement { person: said.speaker, spot: none }]
  [Placement { person: said.speaker, spot: scene.spot }]
    + scene.seen.map(sighting => Placement { person: sighting.person, spot: sighting.spot })
}

fn places(said: Statement, fact: Placement) -> Bool { placements(said).has(fact) }

// The corridors come after the rooms, and empty hands before the props.
fn Placement.rank(self) -> (Int, Int, Int) {
  spot = @spot else return (@person, max_rooms, 0)
  (@person, spot.room, if spot.prop is some(prop) { prop + 1 } else { 0 })
}

fn ruled_out_by(setting: Setting, heard: [Heard]) -> List<Entry<Absence>> {
  var entries = List<Entry<Absence>>()
  for traveler in travelers(setting) {
    for room in setting.theater.rooms {
      fact = Absence { traveler, room }
      denials = sources(heard, said => rules_out(setting.theater, said, fact))
      if not denials.is_empty() { entries.push(Entry { fact, sources: denials }) }
    }
  }

  entries
}

fn travelers(setting: Setting) -> List<Traveler> {
  List.filled_by(setting.characters.size, person => Traveler.person(Person(person)))
    + List.filled_by(setting.props.size, prop => Traveler.prop(Prop(prop)))
}

fn rules_out(theater: Theater, said: Statement, fact: Absence) -> Bool {
  scene = said.scene else return false
  is_denied = match fact.traveler {
    :person(person) => scene.unseen.has(person)
    :prop(prop) => scene.unseen_prop == prop
  }

  is_denied and theater.sees(scene.spot.room, fact.room)
}

fn sources(heard: [Heard], says_so: fn(Statement) -> Bool) -> List<Source> {
  heard.filter_map(each => {
    if says_so(each.said) { Source { id: each.id, speaker: each.said.speaker } } else { none }
  })
}
