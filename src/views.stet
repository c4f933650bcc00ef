// Statements as they're sent to players.
import json { Json }
import ./clock_time { ClockTime }
import ./evening { Spot }
import ./game { Citation }
import ./setting { Name, Setting }
import ./testimony { Statement }
import ./wording

pub data SightingView { character: Name, room: Name, carrying: Name? }

pub data StatementView {
  id: Citation?,
  text: Text,
  speaker: Name,
  from: ClockTime,
  to: ClockTime,
  room: Name,
  carrying: Name?,
  saw: List<SightingView>,
  did_not_see: List<Name>,
}

pub StatementView is Json

pub fn statement_view(setting: Setting, said: Statement, id: Citation? = none) -> StatementView {
  saw = said.scene.seen.map(sighting => SightingView {
    character: setting.characters[sighting.person],
    room: setting.rooms[sighting.spot.room],
    carrying: prop_name(setting, sighting.spot),
  })

  var did_not_see = said.scene.unseen.map(person => setting.characters[person])
  if said.scene.unseen_prop is some(prop) { did_not_see.push(setting.props[prop]) }

  StatementView {
    id,
    text: wording.statement(setting, said),
    speaker: setting.characters[said.speaker],
    from: ClockTime(said.span.first),
    to: ClockTime(said.span.last),
    room: setting.rooms[said.scene.spot.room],
    carrying: prop_name(setting, said.scene.spot),
    saw,
    did_not_see,
  }
}

fn prop_name(setting: Setting, spot: Spot) -> Name? { setting.props[try spot.prop] }
