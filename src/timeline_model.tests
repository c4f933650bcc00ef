// A slow, plain model of a timeline. It works on names, from the director's draft and the
// statements that a player is sent, and shares no logic with the code that it checks.
import json { Json }
import ./clock_time { ClockTime }
import ./evening { Evening, Minute }
import ./model { Building }
import ./setting { Draft }
import ./spelling { Name, NewName }
import ./views { StatementView }

pub data Cited { id: Text, speaker: Name }
pub data Placed { character: Name, room: Name?, carrying: Name?, statements: List<Cited> = [] }
pub data Absent { name: Name, room: Name, statements: List<Cited> = [] }

pub data DrawnStretch {
  from: ClockTime,
  to: ClockTime,
  placed: List<Placed>,
  absent: List<Absent>,
  witnesses: List<Name>,
}

pub data DrawnRow { name: Name, stretches: List<DrawnStretch> }
pub data Drawing is Json { rows: List<DrawnRow> }

// Everything that's said of one minute, in the notebook's order and with one source each.
data Jottings { placed: List<Placed> = [], absent: List<Absent> = [] }

pub type Sketchbook { draft: Draft, building: Building, minutes: List<Jottings> }

fn Sketchbook.blank(draft: Draft) -> Sketchbook {
  Sketchbook { draft, building: Building(draft), minutes: List.filled(180, Jottings {}) }
}

pub fn Sketchbook.of_statements(draft: Draft, notebook: [StatementView]) -> Sketchbook {
  var book = Sketchbook.blank(draft)
  for said in notebook {
    statements: List<Cited> = [
      Cited { id: "{said.id else panic("it has one")}", speaker: said.speaker },
    ]
    in_view = draft.rooms.filter(room => book.looks_into(said.room, room))
    for minute in said.from.minute..=said.to.minute {
      edit jotted = book.minutes[minute]
      jotted.placed.push(Placed {
        character: said.speaker,
        room: said.room,
        carrying: said.carrying,
        statements,
      })

      for seen in said.saw {
        jotted.placed.push(Placed {
          character: seen.character,
          room: seen.room,
          carrying: seen.carrying,
          statements,
        })
      }

      for name in said.did_not_see {
        for room in in_view { jotted.absent.push(Absent { name, room, statements }) }
      }
    }
  }

  book
}

pub fn Sketchbook.of_evening(draft: Draft, evening: Evening) -> Sketchbook {
  var book = Sketchbook.blank(draft)
  for person, track in evening.tracks {
    for minute, spot in track {
      var entry = Placed { character: draft.characters[person], room: none, carrying: none }
      if spot is some(at) {
        entry.room = draft.rooms[at.room]
        if at.prop is some(prop) { entry.carrying = draft.props[prop] }
      }

      book.minutes[minute].placed.push(entry)
    }
  }

  book
}

fn position(names: [NewName], name: Name) -> Int {
  names.find(name) else panic("it's in the draft")
}

fn Sketchbook.looks_into(self, from: Name?, to: Name?) -> Bool {
  (some(here), some(there)) = (from, to) else return false
  @building.views[position(@draft.rooms, here)][position(@draft.rooms, there)]
}

fn Sketchbook.placed(self, name: Name, minute: Minute) -> List<Placed> {
  own = @minutes[minute].placed.filter(
    each => each.character == name or each.room == name or each.carrying == name
  )
  var merged = List<Placed>()
  for _, same in own.group_by(each => (each.character, each.room, each.carrying)) {
    merged.push(Placed { ..same[0], statements: same.flat_map(each => each.statements) })
  }

  merged.sorted_by(
    each => (
      position(@draft.characters, each.character),
      if each.room is some(room) { position(@draft.rooms, room) } else { 99 },
      if each.carrying is some(prop) { position(@draft.props, prop) } else { -1 },
    )
  )
}

fn Sketchbook.absent(self, name: Name, minute: Minute) -> List<Absent> {
  own = @minutes[minute].absent.filter(each => each.name == name or each.room == name)
  var merged = List<Absent>()
  for _, same in own.group_by(each => (each.name, each.room)) {
    merged.push(Absent { ..same[0], statements: same.flat_map(each => each.statements) })
  }

  names = @draft.characters + @draft.props
  merged.sorted_by(each => (position(names, each.name), position(@draft.rooms, each.room)))
}

fn Sketchbook.witnesses(self, name: Name, minute: Minute) -> List<Name> {
  var watched = @placed(name, minute).map(each => each.room)
  if @draft.rooms.has(name) { watched.push(name) }
  watchers = @minutes[minute].placed
    .filter(each => watched.any(room => @looks_into(each.room, room)))
    .map(each => each.character)
  @draft.characters
    .filter(character => character != name and watchers.has(character))
    .map(character => Name(character))
}

pub fn Sketchbook.row(self, name: Name, first: Minute, last: Minute) -> DrawnRow {
  var stretches = List<DrawnStretch>()
  for minute in first..=last {
    var next = DrawnStretch {
      from: ClockTime(minute),
      to: ClockTime(minute),
      placed: @placed(name, minute),
      absent: @absent(name, minute),
      witnesses: @witnesses(name, minute),
    }

    if stretches.last() is some(latest)
        and (DrawnStretch { ..latest, from: next.from, to: next.to }) == next {
      next.from = latest.from
      _ = stretches.pop()
    }

    stretches.push(next)
  }

  DrawnRow { name, stretches }
}
