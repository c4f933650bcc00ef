// Statements as they're sent to players.
import json { Json }
import ./citation { Citation }
import ./clock_time { ClockTime }
import ./evening { Spot }
import ./setting { Setting }
import ./spelling { Name }
import ./testimony { Statement }
import ./wording

pub data SightingView { character: Name, room: Name, carrying: Name? }

pub data StatementView {
  id: Citation?,
  text: Text,
  speaker: Name,
  from: ClockTime,
  to: ClockTime,
  room: Name?,  // It's left out if the speaker was in the corridors.
  carrying: Name?,
  saw: List<SightingView>,
  did_not_see: List<Name>,
}

pub StatementView is Json

pub fn statement_view(setting: Setting, said: Statement, id: Citation? = none) -> StatementView {
  var view = StatementView {
    id,
    text: wording.statement(setting, said),
    speaker: setting.characters[said.speaker],
    from: ClockTime(said.span.first),
    to: ClockTime(said.span.last),
    room: none,
    carrying: none,
    saw: [],
    did_not_see: [],
  }

  scene = said.scene else return view
  view.room = setting.rooms[scene.spot.room]
  view.carrying = prop_name(setting, scene.spot)
  view.saw = scene.seen.map(sighting => SightingView {
    character: setting.characters[sighting.person],
    room: setting.rooms[sighting.spot.room],
    carrying: prop_name(setting, sighting.spot),
  })

  view.did_not_see = scene.unseen.map(person => setting.characters[person])
  if scene.unseen_prop is some(prop) { view.did_not_see.push(setting.props[prop]) }
  view
}

pub fn prop_name(setting: Setting, spot: Spot) -> Name? { setting.props[try spot.prop] }
