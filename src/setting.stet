// Checks the characters, rooms and props that a director supplies. From here on, each is known by
// its position in the director's list.
import json { Json }
import server/store
import ./spelling { Name, NewName }
import ./theater { max_rooms, max_walk, Passage, Room, SightLine, Theater, WalkMinutes }

pub const max_characters = 20
pub const max_props = 40

pub type Person = Int where 0 <= it < max_characters
pub type Prop = u8 where it < max_props

// A character or a prop, which is whatever a statement can put in a room or rule out of one.
pub type Traveler = person(Person) | prop(Prop)

// A mystery takes a thief and two witnesses, and two rooms besides the crown's.
pub type Characters<N> = List<N> where 3 <= it.size <= max_characters
pub type Rooms<N> = List<N> where 3 <= it.size <= max_rooms
pub type Props<N> = List<N> where it.size <= max_props

pub data WalkDraft { from: NewName, to: NewName, minutes: WalkMinutes }
pub data SightLineDraft { from: NewName, to: NewName, one_way: Bool = false }

// A setting as the director writes it.
pub data Draft is Json {
  characters: Characters<NewName>,
  rooms: Rooms<NewName>,
  props: Props<NewName> = [],
  crown_room: NewName,
  walks: List<WalkDraft>,
  sight_lines: List<SightLineDraft> = [],
}

pub type Setting {
  pub readonly characters: Characters<Name>,
  pub readonly rooms: Rooms<Name>,
  pub readonly props: Props<Name>,
  pub readonly crown_room: Room,
  pub readonly theater: Theater,
}

pub Setting is store.Row

pub type Flaw =
  | repeated_name(Text)
  | reserved_name(Text)
  | crown_as_prop
  | corridors_as_room
  | unknown_room(Text)
  | too_far_apart(Text, Text)
  | crown_in_plain_sight

pub fn Flaw.explanation(self) -> Text {
  match self {
    :repeated_name(name) => "The name {name} is used twice."
    :reserved_name(name) => "The name {name} is kept for a kind of question."
    :crown_as_prop => "The crown stays in its box until it's stolen, so leave it out of the props."
    :corridors_as_room => "The corridors run between the rooms, so no room can have that name."
    :unknown_room(name) => "{name} isn't one of the rooms."
    :too_far_apart(from, to) => "There's no way to walk from {from} to {to} in {max_walk} minutes."
    :crown_in_plain_sight => "At least two rooms must have no view of the crown's room."
  }
}

pub fn Setting.new(draft: Draft) -> Setting {
  Draft { characters, rooms, props, .. } = draft
  var used = Set<Text>()
  for name in characters + rooms + props {
    key = spelling.key(name)
    if key is "whereabouts" | "everyone" { fail Flaw.reserved_name(name) }
    if not used.add(key) { fail Flaw.repeated_name(name) }
  }

  // Innocent characters would say that they were carrying the crown, or in the corridors.
  if props.any(name => is_called(name, "crown")) { fail Flaw.crown_as_prop }
  if rooms.any(name => is_called(name, "corridors")) { fail Flaw.corridors_as_room }

  index = RoomIndex(rooms)
  theater = draft.theater(index)
  crown_room = index.room(draft.crown_room)
  if theater.rooms_blind_to(crown_room).size < 2 { fail Flaw.crown_in_plain_sight }
  Setting {
    characters: as_saved(characters),
    rooms: as_saved(rooms),
    props: as_saved(props),
    crown_room,
    theater,
  }
}

fn as_saved(names: [NewName]) -> List<Name> { names.map(name => Name(name)) }

// Whether the name is this word, with or without "the".
fn is_called(name: Str, word: Str) -> Bool {
  spelling.key(name).words().list() is [last] | ["the", last] and last == word
}

fn Draft.theater(self, index: RoomIndex) -> Theater {
  passages = @walks.map(walk => {
    Passage { from: index.room(walk.from), to: index.room(walk.to), minutes: walk.minutes }
  })

  var sight_lines = List<SightLine>()
  for line in @sight_lines {
    (from, to) = (index.room(line.from), index.room(line.to))
    sight_lines.push(SightLine { from, to })
    if not line.one_way { sight_lines.push(SightLine { from: to, to: from }) }
  }

  Theater(@rooms.size, passages, sight_lines) catch apart {
    fail Flaw.too_far_apart(@rooms[apart.from], @rooms[apart.to])
  }
}

// A name's key is slow to make, and a draft may refer to its rooms many thousands of times.
type RoomIndex { by_key: Map<Text, Room> }

fn RoomIndex.new(rooms: [NewName]) -> RoomIndex {
  var by_key = Map<Text, Room>()
  for room, name in rooms { by_key[spelling.key(name)] = Room(room) }
  RoomIndex { by_key }
}

fn RoomIndex.room(self, name: Str) -> Room {
  @by_key.get(spelling.key(name)) else fail Flaw.unknown_room(name)
}

pub fn Setting.cast(self) -> List<Person> {
  List.filled_by(@characters.size, person => Person(person))
}

pub spec fn Setting.lists(self, traveler: Traveler) -> Bool {
  match traveler {
    :person(person) => person < @characters.size
    :prop(prop) => prop < @props.size
  }
}

// The cast and then the props, in the briefing's order.
pub fn Setting.travelers(self) -> List<Traveler> {
  claim every traveler: Traveler { result.has(traveler) == @lists(traveler) }

  List.filled_by(@characters.size, person => Traveler.person(Person(person)))
    + List.filled_by(@props.size, prop => Traveler.prop(Prop(prop)))
}
