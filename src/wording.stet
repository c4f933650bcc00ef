// Puts questions, statements and verdicts into English, with the director's names.
import ./clock_time { ClockTime }
import ./contradiction { Clash }
import ./evening { Span, Spot }
import ./mystery { Verdict }
import ./names
import ./setting { Person, Setting }
import ./testimony { Question, Sighting, Statement }
import ./theater { Room }

pub fn question(setting: Setting, asked: Question) -> Text {
  what = match asked.topic {
    :whereabouts => "where were you"
    :prop(prop) => "did you see anyone carrying {setting.props[prop]}"
    :person(person) => "what did you see of {setting.characters[person]}"
    :everyone => "who could you see"
  }

  "{setting.characters[asked.speaker]}, {what} {during(asked.span())}?"
}

pub fn statement(setting: Setting, said: Statement) -> Text {
  scene = said.scene else return "I was in the corridors {during(said.span)}, and saw nobody."
  own_place = location(setting, scene.spot.room)
  var text = "I was {own_place} {during(said.span)}, {hands(setting, scene.spot)}."
  for Sighting { person, spot } in scene.seen {
    name = setting.characters[person]
    text += if spot.room == scene.spot.room {
      " {name} was with me, {hands(setting, spot)}."
    } else {
      " I could see {name} {location(setting, spot.room)}, {hands(setting, spot)}."
    }
  }

  if not scene.unseen.is_empty() {
    names = scene.unseen.map(person => Text(setting.characters[person]))
    text += " There was no sign of {either(names)}."
  }

  if scene.unseen_prop is some(prop) { text += " I saw nobody carrying {setting.props[prop]}." }
  text
}

pub fn verdict(setting: Setting, suspect: Person, given: Verdict) -> Text {
  name = setting.characters[suspect]
  match given {
    :caught(why) => "{clash(setting, why)} The alibi is broken: {name} took the crown!"
    :wrong_suspect(why) => "{clash(setting, why)} Someone is lying, but it isn't {name}."
    :alibi_stands => "Nothing that you cite contradicts a cited statement by {name}."
  }
}

pub fn clash(setting: Setting, found: Clash) -> Text {
  Setting { characters, props, theater, .. } = setting
  match found {
    :too_far(traveler, from, to, minutes) => {
      name = names.of_traveler(setting, traveler)
      both = "The statements put {name} {location(setting, from)} and {location(setting, to)}"
      if minutes == 0 { return "{both} at the same time." }
      "{both} only {minutes.with_noun("minute", "minutes")} apart, and the walk takes {theater.walk(from, to)}."
    }
    :two_carriers(prop) => "Two people can't both have been carrying {props[prop]}."
    :different_props(person) => "The statements disagree on what {characters[person]} was carrying."
    :not_seen(Sighting { person, spot }, watcher, from) => {
      would_have_seen(setting, watcher, from, characters[person], spot.room)
    }
    :prop_not_seen(prop, room, watcher, from) => {
      would_have_seen(setting, watcher, from, props[prop], room)
    }
    :not_in_corridors(person, room) => {
      both = "in the corridors and {location(setting, room)}"
      "The statements put {characters[person]} {both} at the same time."
    }
  }
}

fn would_have_seen(setting: Setting, watcher: Person, from: Room, name: Str, room: Room) -> Text {
  place = if room == from { "there" } else { location(setting, room) }
  "{setting.characters[watcher]}, {location(setting, from)}, would have seen {name} {place}."
}

const platforms = ["stage", "balcony", "catwalk", "roof", "stairs"]

// People are "in the wings", but "on the stage".
//
// A saved mystery's statements are put into words each time that they're read, so any change here
// would reword them. That's why this only splits at ASCII spaces, and doesn't use `spelling.key`.
pub fn location(setting: Setting, room: Room) -> Text {
  name = setting.rooms[room]
  is_platform = name.lower_ascii().words().last() is some(word) and platforms.has(word)
  if is_platform { "on {name}" } else { "in {name}" }
}

fn during(span: Span) -> Text {
  (first, last) = (ClockTime(span.first), ClockTime(span.last))
  if first == last { "at {first}" } else { "from {first} to {last}" }
}

fn hands(setting: Setting, spot: Spot) -> Text {
  if spot.prop is some(prop) { "carrying {setting.props[prop]}" } else { "empty-handed" }
}

fn either(names: [Text]) -> Text {
  last = names.size - 1
  if last == 0 { names[0] } else { "{names[..last].join(", ")} or {names[last]}" }
}
