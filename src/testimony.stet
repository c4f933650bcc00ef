// Questions, and the statements with which a character describes an evening.
import ./evening { Evening, evening_minutes, Minute, Span, Spot }
import ./setting { Person, Prop, Setting }
import ./theater { Room, Theater }

pub type Topic = whereabouts | prop(Prop) | person(Person) | everyone

// A question that asks for more covers less time, so no one kind is always the best to ask.
pub table minutes_covered(topic: Topic) -> Int {
  :whereabouts => 30
  :prop(_)     => 15
  :person(_)   => 15
  :everyone    => 5
}

pub data Question { speaker: Person, topic: Topic, from: Minute }

pub fn Question.span(self) -> Span {
  Span { first: @from, last: min(@from + minutes_covered(@topic), evening_minutes) - 1 }
}

pub data Sighting { person: Person, spot: Spot }

// A speaker's own spot, and who they could and couldn't see from it. It says nothing of anyone who
// is in neither list.
pub data Scene { spot: Spot, seen: List<Sighting> = [], unseen: List<Person> = [] }

// Says that the scene held in every minute of the span.
pub data Statement { speaker: Person, span: Span, scene: Scene }

pub spec fn Scene.is_true(
  self,
  theater: Theater,
  evening: Evening,
  speaker: Person,
  minute: Minute,
) -> Bool {
  evening.spot(speaker, minute) == @spot
    and (every sighting in @seen {
      evening.spot(sighting.person, minute) == sighting.spot
        and theater.sees(@spot.room, sighting.spot.room)
    })
    and (every person in @unseen {
      if evening.spot(person, minute) is some(spot) { not theater.sees(@spot.room, spot.room) }
    })
}

pub spec fn Statement.is_true(self, theater: Theater, evening: Evening) -> Bool {
  every minute: Minute {
    if @span.first <= minute <= @span.last { @scene.is_true(theater, evening, @speaker, minute) }
  }
}

// Answers with a statement for each stretch in which nothing changed.
pub fn testify(setting: Setting, evening: Evening, question: Question) -> List<Statement> {
  claim every statement in result {
    statement.speaker == question.speaker and statement.is_true(setting.theater, evening)
  }

  var statements = List<Statement>()
  Span { first, last } = question.span()
  for minute in first..last + 1 {
    scene = recall(setting, evening, question, minute) else continue
    if statements.last() is some(latest)
        and latest.span.last == minute - 1
        and latest.scene == scene {
      statements[statements.size - 1].span.last = minute
    } else {
      span = Span { first: minute, last: minute }
      statements.push(Statement { speaker: question.speaker, span, scene })
    }
  }

  statements
}

// Returns none if the speaker was in the corridors.
fn recall(setting: Setting, evening: Evening, question: Question, minute: Minute) -> Scene? {
  claim if result is some(scene) {
    scene.is_true(setting.theater, evening, question.speaker, minute)
  }

  var scene = Scene { spot: try evening.spot(question.speaker, minute) }
  for person in setting.cast() {
    if person == question.speaker { continue }
    is_asked_about = question.topic is :everyone or question.topic == :person(person)
    if evening.spot(person, minute) is some(spot)
        and setting.theater.sees(scene.spot.room, spot.room) {
      has_asked_prop = question.topic is :prop(prop) and spot.prop == prop
      if is_asked_about or has_asked_prop { scene.seen.push(Sighting { person, spot }) }
    } else if is_asked_about {
      scene.unseen.push(person)
    }
  }

  scene
}
