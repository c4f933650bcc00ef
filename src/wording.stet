// Puts questions and statements into English, with the director's names.
import ./clock_time { ClockTime }
import ./evening { Span, Spot }
import ./setting { Setting }
import ./testimony { Question, Sighting, Statement }

pub fn question(setting: Setting, asked: Question) -> Text {
  what = match asked.topic {
    :whereabouts => "where were you"
    :prop(prop) => "did you see anyone carrying {setting.props[prop]}"
    :person(person) => "what did you see of {setting.characters[person]}"
    :everyone => "who could you see"
  }

  "{setting.characters[asked.speaker]}, {what} {during(asked.span())}?"
}

pub fn statement(setting: Setting, said: Statement) -> Text {
  scene = said.scene
  room = setting.rooms[scene.spot.room]
  var text = "I was in {room} {during(said.span)}, {hands(setting, scene.spot)}."
  for Sighting { person, spot } in scene.seen {
    place = if spot.room == scene.spot.room { "there" } else { "in {setting.rooms[spot.room]}" }
    text += " I could see {setting.characters[person]} {place}, {hands(setting, spot)}."
  }

  if scene.unseen.is_empty() { return text }
  text
    + " There was no sign of {either(scene.unseen.map(person => Text(setting.characters[person])))}."
}

fn during(span: Span) -> Text {
  (first, last) = (ClockTime(span.first), ClockTime(span.last))
  if first == last { "at {first}" } else { "from {first} to {last}" }
}

fn hands(setting: Setting, spot: Spot) -> Text {
  if spot.prop is some(prop) { "carrying {setting.props[prop]}" } else { "empty-handed" }
}

fn either(names: [Text]) -> Text {
  last = names.size - 1
  if last == 0 { names[0] } else { "{names[..last].join(", ")} or {names[last]}" }
}
