// Questions, and the statements with which a character describes an evening.
part proofs/testimony

import ./evening { Evening, evening_minutes, Minute, Span, Spot }
import ./setting { Person, Prop, Setting }
import ./theater { Room, Theater }

pub type Topic = whereabouts | prop(Prop) | person(Person) | everyone

// A question that asks for more covers less time, so no one kind is always the best to ask.
pub table minutes_covered(topic: Topic) -> Int {
  :whereabouts => 30
  :prop(_)     => 15
  :person(_)   => 15
  :everyone    => 5
}

pub data Question { speaker: Person, topic: Topic, from: Minute }

spec fn Question.asks_about(self, minute: Minute) -> Bool {
  @from <= minute < @from + minutes_covered(@topic)
}

pub fn Question.span(self) -> Span {
  Span { first: @from, last: min(@from + minutes_covered(@topic), evening_minutes) - 1 }
}

pub data Sighting { person: Person, spot: Spot }

// A speaker's own spot, and what they could and couldn't see from it. It says nothing of a person
// or a prop that it doesn't name.
pub data Scene {
  spot: Spot,
  seen: List<Sighting> = [],
  unseen: List<Person> = [],
  unseen_prop: Prop? = none,  // Neither the speaker nor anyone in view was carrying it.
}

// Says that the scene held in every minute of the span. With no scene, it says that the speaker was
// in the corridors throughout.
pub data Statement { speaker: Person, span: Span, scene: Scene? }

spec fn Scene.is_true(
  self,
  theater: Theater,
  evening: Evening,
  speaker: Person,
  minute: Minute,
) -> Bool {
  evening.spot(speaker, minute) == @spot
    and (every sighting in @seen {
      evening.spot(sighting.person, minute) == sighting.spot
        and theater.sees(@spot.room, sighting.spot.room)
    })
    and (every person in @unseen {
      if evening.spot(person, minute) is some(spot) { not theater.sees(@spot.room, spot.room) }
    })
    and (if @unseen_prop is some(prop) {
      not evening.shows_prop(theater, @spot.room, prop, minute)
    })
}

pub spec fn Statement.is_true_at(self, theater: Theater, evening: Evening, minute: Minute) -> Bool {
  scene = @scene else return evening.spot(@speaker, minute) is none
  scene.is_true(theater, evening, @speaker, minute)
}

pub spec fn Statement.is_true(self, theater: Theater, evening: Evening) -> Bool {
  every minute: Minute {
    if @span.first <= minute <= @span.last { @is_true_at(theater, evening, minute) }
  }
}

// Whether a true scene has all that the question asks for, and nothing else.
spec fn Scene.answers(
  self,
  question: Question,
  setting: Setting,
  evening: Evening,
  minute: Minute,
) -> Bool {
  has_due_denial = if question.topic is :prop(prop)
      and not evening.shows_prop(setting.theater, @spot.room, prop, minute) {
    @unseen_prop == prop
  } else {
    @unseen_prop is none
  }

  has_due_denial and every person: Person {
    is_other = person < setting.characters.size and person != question.speaker
    is_named = is_other and (question.topic is :everyone or question.topic == :person(person))
    if evening.spot(person, minute) is some(spot) and setting.theater.sees(@spot.room, spot.room) {
      has_prop = is_other and question.topic is :prop(prop) and spot.prop == prop
      @seen.has(Sighting { person, spot }) == (is_named or has_prop)
    } else {
      @unseen.has(person) == is_named
    }
  }
}

// Whether the statements leave out nothing that was asked for, and stay within the question. The
// only minutes that they skip are those in the corridors, and only if the speaker was also in a
// room.
pub spec fn Question.is_answered_by(
  self,
  statements: [Statement],
  setting: Setting,
  evening: Evening,
) -> Bool {
  if @is_spent_in_corridors(evening) {
    [only] = statements else return false
    return only.scene is none
      and every minute: Minute { only.span.has(minute) == @asks_about(minute) }
  }

  (every minute: Minute {
    (any said in statements { said.span.has(minute) })
      == (@asks_about(minute) and evening.spot(@speaker, minute) is not none)
  })
    and (every said in statements {
      every minute: Minute {
        if said.span.has(minute) {
          said.scene is some(scene) and scene.answers(self, setting, evening, minute)
        }
      }
    })
}

// Whether "I was in the corridors, and saw nobody" is a true answer.
pub spec fn Question.is_spent_in_corridors(self, evening: Evening) -> Bool {
  every minute: Minute {
    if @asks_about(minute) { evening.spot(@speaker, minute) is none }
  }
}

// Answers with a statement for each stretch in which nothing changed.
pub fn testify(setting: Setting, evening: Evening, question: Question) -> List<Statement> {
  claim every statement in result {
    statement.speaker == question.speaker and statement.is_true(setting.theater, evening)
  }

  claim question.is_answered_by(result, setting, evening)
  claim (any said in result { said.scene is none }) == question.is_spent_in_corridors(evening)

  var statements = List<Statement>()
  Span { first, last } = question.span()
  for minute in first..last + 1 {
    scene = recall(setting, evening, question, minute) else continue
    if statements.last() is some(latest)
        and latest.span.last == minute - 1
        and latest.scene == scene {
      statements[statements.size - 1].span.last = minute
    } else {
      span = Span { first: minute, last: minute }
      statements.push(Statement { speaker: question.speaker, span, scene })
    }
  }

  if statements.is_empty() {
    statements.push(Statement { speaker: question.speaker, span: question.span(), scene: none })
  }

  statements
}

// Returns none if the speaker was in the corridors.
fn recall(setting: Setting, evening: Evening, question: Question, minute: Minute) -> Scene? {
  claim (result is none) == (evening.spot(question.speaker, minute) is none)
  claim if result is some(scene) {
    scene.is_true(setting.theater, evening, question.speaker, minute)
      and scene.answers(question, setting, evening, minute)
  }

  var scene = Scene { spot: try evening.spot(question.speaker, minute) }
  for person in setting.cast() {
    if person == question.speaker { continue }
    is_asked_about = question.topic is :everyone or question.topic == :person(person)
    if evening.spot(person, minute) is some(spot)
        and setting.theater.sees(scene.spot.room, spot.room) {
      has_asked_prop = question.topic is :prop(prop) and spot.prop == prop
      if is_asked_about or has_asked_prop { scene.seen.push(Sighting { person, spot }) }
    } else if is_asked_about {
      scene.unseen.push(person)
    }
  }

  if question.topic is :prop(prop)
      and not evening.has_in_view(setting.theater, scene.spot.room, prop, minute) {
    scene.unseen_prop = prop
  }

  scene
}
