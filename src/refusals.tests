import server/scenarios { anonymous }
import ./scenes { club_of, with_mystery, with_server }

with scenarios

test "someone whose password is too short is told so" {
  with_server(() => {
    refused = anonymous().post("/join", `{"name":"ann","password":"crown"}`)
    expect refused.text_at("message").contains("password")
  })
}

fn wrong_bodies() -> List<Text> {
  var bodies: List<Text> = ["[", `{"crown":1}`]
  for name in ["", "ann", "a/b", "new", "n".repeat(300)] {
    for password in ["", "short", "password", "p".repeat(5_000), "p".repeat(70_000)] {
      bodies.push(json.object().put("name", name).put("password", password).finish())
    }
  }

  bodies
}

test "whoever refuses a request, the reply has a code and a whole sentence" {
  with_mystery((ann, _, mystery) => {
    club = club_of(mystery)
    paths: List<Text> = [
      "/join",
      "/login",
      "/clubs",
      "/nowhere",
      "/healthz",
      "{club}/players",
      "{club}/mysteries",
      "{mystery}/questions",
      "{mystery}/accusations",
      "{mystery}/extension",
    ]
    for path in paths {
      for body in wrong_bodies() {
        refused = ann.post(path, body)
        message = refused.text_at("message")
        expect not refused.text_at("error").is_empty()
        expect message.words().count() >= 2 and not message.contains(`{`)
      }
    }
  })
}
