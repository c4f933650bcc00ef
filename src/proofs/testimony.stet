// Proves that an answer tells nothing by its silence, which a player couldn't cite. Nothing calls
// this code.
part of testimony

// Where this person is, if they can be seen from the room.
spec fn in_view(
  theater: Theater,
  evening: Evening,
  from: Room,
  person: Person,
  minute: Minute,
) -> Spot? {
  spot = try evening.spot(person, minute)
  if theater.sees(from, spot.room) { spot } else { none }
}

// If the statements are true of some other evening, that agrees with the one that they describe on
// all that was asked. So whoever tells it differently contradicts one of them. The exception is a
// minute in the corridors, in an answer that also has a room.
pub proof fn statements_settle_the_question(
  setting: Setting,
  evening: Evening,
  other: Evening,
  question: Question,
  minute: Minute,
) {
  require question.asks_about(minute) and evening.tracks.size == setting.characters.size
  require every said in testify(setting, evening, question) { said.is_true(setting.theater, other) }

  spec theater = setting.theater
  claim if question.is_spent_in_corridors(evening) { other.spot(question.speaker, minute) is none }
  claim if evening.spot(question.speaker, minute) is some(own) {
    other.spot(question.speaker, minute) == own
  }

  claim if evening.spot(question.speaker, minute) is some(own) {
    every person: Person {
      is_named = question.topic is :everyone or question.topic == :person(person)
      if is_named and person < setting.characters.size {
        in_view(theater, evening, own.room, person, minute)
          == in_view(theater, other, own.room, person, minute)
      }
    }
  }

  claim if evening.spot(question.speaker, minute) is some(own) and question.topic is :prop(prop) {
    evening.shows_prop(theater, own.room, prop, minute)
      == other.shows_prop(theater, own.room, prop, minute)
  }
}
