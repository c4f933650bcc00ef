// Solves the sample mystery over HTTP, from nothing but what a player is sent.
import json { Json }
import server/scenarios { day, TestClient, wait }
import ./clock_time { ClockTime }
import ./scenes { ask }

data Heard is Json {
  id: Text,
  speaker: Text,
  from: Text,
  to: Text,
  room: Text?,
  saw: List<Seen>,
  did_not_see: List<Text>,
}

data Seen { character: Text, room: Text }
data Answer { statements: List<Heard> }
data Notebook is Json { questions: List<Answer> }

// The suspect's own statement, and the witness's that contradicts it.
pub data Lead { suspect: Text, witness: Text, statements: List<Text> }

// Asks everyone about every minute of the crime, which takes two days of 18 questions.
pub fn question_everyone(players: [TestClient], mystery: Str) {
  briefing = players[0].get(mystery)
  start = ClockTime.read(briefing.text_at("crime.from")) else panic("it's a time")
  for person in 0..6 {
    for minutes in 0..30 by 5 {
      (name, from) = (briefing.text_at("characters.{person}"), ClockTime(start.minute + minutes))
      for player in players {
        expect ask(player, mystery, name, "everyone", "{from}").status() == 202
      }
    }

    if person % 3 == 2 { wait(day) }
  }
}

// Finds someone who wasn't seen where they say that they were. Only a liar can be missed like that.
pub fn find_lead(player: TestClient, mystery: Str) -> Lead {
  briefing = json.parse(player.get(mystery).body)
  var sight_lines = Set<(Text, Text)>()
  for room in briefing.at("rooms").items() {
    name = Text(room.at("name").text())
    sight_lines.add((name, name))
    for seen in room.at("sees").items() { sight_lines.add((name, seen.text())) }
  }

  notebook = json.decode<Notebook>(player.get("{mystery}/notebook").body)
  heard = notebook.questions.flat_map(answer => answer.statements)
  for alibi in heard {
    for other in heard {
      overlaps = alibi.from <= other.to and other.from <= alibi.to
      if overlaps
          and other.did_not_see.has(alibi.speaker)
          and (other.room, alibi.room) is (some(from), some(to))
          and sight_lines.has((from, to)) {
        return Lead {
          suspect: alibi.speaker,
          witness: other.speaker,
          statements: [alibi.id, other.id],
        }
      }
    }
  }

  panic("nobody's alibi is contradicted")
}
