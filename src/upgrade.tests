// Starts the server on stores that earlier releases wrote.
import json
import server/scenarios { anonymous, as_user, day, move_clock, power_loss, start }
import ./main
import ./play { NotebookView }
import ./saved_club { cressidas_theft, log_in, room_called_corridors, with_saved_club }
import ./scenes { accuse, ask, extend }

with scenarios

// From before denials and corridor statements were added. Cressida is the thief of its one mystery,
// in which Ann has played for three days.
const old_store: [u8] = embed "golden/before_denials.store"
const mystery = "/clubs/0668a13e0934b02cb031cac548cdff98/mysteries/0668a13e0953f0273c0a363c33ec1904"

test "an old notebook keeps its ids and verdicts, and gains the new evidence" {
  scenarios.run(main.main, files: [("data/state.1", old_store)], () => {
    move_clock(day * 3 + 1h)
    login = anonymous().post("/login", "name=ann&password=break+a+leg+tonight", :form)
    ann = as_user("ann").with_login(login)

    // The old server sent these same lines, except for the denials and the last.
    denial = " I saw nobody carrying the rapier."
    notebook = json.decode<NotebookView>(ann.get("{mystery}/notebook").body)
    heard = notebook.questions.flat_map(question => question.statements else panic("it's due"))
    expect heard.map(said => "{said.id else panic("it can be cited")} {said.text}") == [
      "1.1 I was on the stage from 19:59 to 20:08, carrying the rapier.",
      "2.1 I was in the wings from 20:02 to 20:05, carrying the skull." + denial,
      "2.2 I was in the green room from 20:07 to 20:09, carrying the skull." + denial,
      "2.3 I was in the green room from 20:10 to 20:12, carrying the skull. "
        + "I could see Fitz in the wardrobe, carrying the rapier.",
      "2.4 I was in the green room from 20:13 to 20:14, carrying the skull." + denial,
      "3.1 I was in the fly gallery at 20:00, empty-handed. "
        + "I could see Cressida on the stage, empty-handed.",
      "3.2 I was in the fly gallery from 20:01 to 20:10, empty-handed. "
        + "There was no sign of Cressida.",
      "4.1 I was in the corridors from 21:09 to 21:13, and saw nobody.",
    ]

    expect heard.map(said => said.speaker)
      == ["Cressida", "Barnaby", "Barnaby", "Barnaby", "Barnaby", "Dame Olga", "Dame Olga", "Fitz"]

    // The first cited 1.1 and 2.1, which now win.
    expect notebook.accusations.map(made => "{made.verdict}: {made.text}") == [
      "alibi_stands: Nothing that you cite contradicts a cited statement by Cressida.",
      "wrong_suspect: Dame Olga, in the fly gallery, would have seen Cressida on the stage. "
        + "Someone is lying, but it isn't Dame Olga.",
    ]

    won = accuse(ann, mystery, "Cressida", ["1.1", "2.1"])
    expect won.text_at("verdict") == "caught"

    power_loss()
    start([])
    expect ann.get("{mystery}/notebook").text_at("accusations.2.text") == won.text_at("text")
    expect ann.get("{mystery}/standings").json_at("standings")
      == `[{"player":"ann","solved_on_day":4,"failed_accusations":2,"questions":4}]`
  })
}

test "a mystery that was saved with a room called the corridors still plays" {
  with_saved_club(() => {
    move_clock(1h)
    (bo, path) = (log_in("bo"), room_called_corridors)
    expect bo.get(path).text_at("rooms.6.name") == "the corridors"
    expect ask(bo, path, "Fitz", "whereabouts", "20:00").status() == 202
    move_clock(day)
    expect accuse(bo, path, "Fitz", ["1.1", "1.1"]).text_at("verdict") == "alibi_stands"
  })
}

test "an old mystery can be given more days, and its notebook stays as it was" {
  scenarios.run(main.main, files: [("data/state.1", old_store)], () => {
    move_clock(day * 5 + 1h)
    ann = log_in("ann")
    notebook = ann.get("{mystery}/notebook")
    expect notebook.int_at("questions.size") == 4 and notebook.int_at("accusations.size") == 2

    extended = extend(ann, mystery, 8)
    expect extended.int_at("day") == 6 and extended.int_at("days") == 8
    expect extended.text_at("closes_at") == extended.text_at("opens_at").replace("03-01", "03-09")

    power_loss()
    start([])
    expect ann.get(mystery).body == extended.body
    expect ann.get("{mystery}/notebook").body == notebook.body
  })
}

test "when an old mystery is given more days, the club's others keep their own" {
  with_saved_club(() => {
    move_clock(day * 5 + 1h)
    ann = log_in("ann")
    other = ann.get(room_called_corridors)
    expect extend(ann, cressidas_theft, 8).int_at("days") == 8
    expect other.int_at("days") == 7 and ann.get(room_called_corridors).body == other.body
  })
}
