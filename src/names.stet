// Turns a name that a player types into what it stands for in a mystery, and back again.
//
// An old mystery may have several names that a spelling could mean. The first wins, so each lookup
// has to keep its order: the kinds of question, the cast, the props and then the rooms.
import ./setting { Person, Setting, Traveler }
import ./spelling { Name }
import ./testimony { Topic }
import ./timeline { Subject }

pub fn find_person(setting: Setting, typed: Str) -> Person? {
  Person(try spelling.find(setting.characters, typed))
}

// What a question is about.
pub fn find_topic(setting: Setting, typed: Str) -> Topic? {
  var topics: List<Topic> = [:whereabouts, :everyone]
  var names: List<Name> = ["whereabouts", "everyone"]
  for traveler in setting.travelers() {
    topics.push(as_topic(traveler))
    names.push(of_traveler(setting, traveler))
  }

  topics[try spelling.find(names, typed)]
}

// What a timeline's row is about.
pub fn find_subject(setting: Setting, typed: Str) -> Subject? {
  subjects =
    setting.travelers().map(as_subject) + setting.theater.rooms.map(room => Subject.room(room))
  subjects[try spelling.find(subjects.map(subject => of_subject(setting, subject)), typed)]
}

pub fn of_subject(setting: Setting, subject: Subject) -> Name {
  match subject {
    :person(person) => setting.characters[person]
    :prop(prop) => setting.props[prop]
    :room(room) => setting.rooms[room]
  }
}

pub fn of_traveler(setting: Setting, traveler: Traveler) -> Name {
  of_subject(setting, as_subject(traveler))
}

fn as_subject(traveler: Traveler) -> Subject {
  match traveler {
    :person(person) => :person(person)
    :prop(prop) => :prop(prop)
  }
}

fn as_topic(traveler: Traveler) -> Topic {
  match traveler {
    :person(person) => :person(person)
    :prop(prop) => :prop(prop)
  }
}
