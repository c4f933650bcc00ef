// Tries the built server on real sockets and files: it fills a club with the largest mysteries,
// extends them, uses a day's questions, and looks for it all again after a kill.
import exec
import json { Json }
import settings
import unix
import web

data Joined is Json { token: Text }
data Made is Json { id: Text }
data Staged is Json { id: Text, days: Int }
data Mysteries is Json { mysteries: List<Staged> }
data Asked is Json { text: Text }
data Notebook is Json { questions_left_today: Int, questions: List<Asked> }

data Walk { from: Text, to: Text, minutes: Int }
data SightLine { from: Text, to: Text }

data Setting {
  characters: List<Text>,
  rooms: List<Text>,
  props: List<Text>,
  crown_room: Text,
  walks: List<Walk>,
  sight_lines: List<SightLine>,
}

data NewMystery is Json { title: Text, days: Int, questions_per_day: Int, setting: Setting }

fn longest_names(kind: Str, count: Size) -> List<Text> {
  List.filled_by(count, number => "{kind}{number.zero_pad(2)}" + "👑".repeat(77))
}

fn largest_mystery() -> NewMystery {
  rooms = longest_names("r", 24)
  var walks = List<Walk>(), sight_lines = List<SightLine>()
  for at, from in rooms {
    for to in rooms[at + 1..] {
      walks.push(Walk { from, to, minutes: 1 + walks.size % 15 })
      if at > 0 { sight_lines.push(SightLine { from, to }) }
    }
  }

  (characters, props) = (longest_names("c", 20), longest_names("p", 40))
  setting = Setting { characters, props, crown_room: rooms[0], rooms, walks, sight_lines }
  NewMystery { title: "The largest", days: 2, questions_per_day: 20, setting }
}

// Starts the server, and waits until it says that it's ready.
fn start() -> exec.Child {
  program = settings.program("PROGRAM") else panic("PROGRAM isn't set")
  options = exec.Start { output: :pipe, error: :inherit, overrides: exec.any_environment() }
  :started(server) = exec.start(program, options) else panic("the server didn't start")
  if Exec.stream(server, :output)?.next() is none { panic("the server didn't start") }
  server
}

fn main() {
  url = settings.url("URL") else panic("URL isn't set")
  var api = web.Client { site: web.site(url) }, server = start()
  token = api.post_json<Joined>("/join", `{"name":"ann","password":"a long password"}`).token
  api.auth = web.bearer_from_secret(copy token, url)
  club = api.post_json<Made>("/clubs", `{"name":"Footlights"}`).id

  largest = largest_mystery()
  var staged = List<Staged>(), questions = List<Asked>()
  for _ in 0..100 {
    made = api.post_json<Made>("/clubs/{club}/mysteries", json.encode(largest))
    staged.push(api.post_json<Staged>("/clubs/{club}/mysteries/{made.id}/extension", `{"days":14}`))
  }

  if staged.any(each => each.days != 14) { panic("a mystery wasn't extended") }

  id = staged[0].id
  for name in largest.setting.characters {
    body = json.object().put("ask", name).put("about", "everyone").put("from", "20:00").finish()
    questions.push(api.post_json<Asked>("/clubs/{club}/mysteries/{id}/questions", body))
  }

  _ = exec.stop(server, :kill, 0s)
  server = start()
  if api.get_json<Mysteries>("/clubs/{club}/mysteries").mysteries != staged.reversed() {
    panic("a mystery or its extension is lost")
  }

  notebook = api.get_json<Notebook>("/clubs/{club}/mysteries/{id}/notebook")
  if notebook != (Notebook { questions_left_today: 0, questions }) { panic("a question is lost") }

  // On Windows, :term is a kill.
  stopped = exec.stop(server, :term, 10s)
  if stopped is not :exited(0) and Process.system() is not :windows {
    panic("the server didn't stop cleanly")
  }
}
