// Stores that earlier releases wrote, and the paths of what's in each. In all of them, Ann directs
// the club, and its mysteries open within an hour of a scene's start.
import server/scenarios
import ./main

pub fn with_old_store(store: [u8], scene: fn()) {
  scenarios.run(main.main, files: [("data/state.1", store)], scene)
}

// From before there were denials and corridor statements.
pub const before_denials: [u8] = embed "golden/before_denials.store"

// Ann has played it for three days, and Cressida is the thief.
pub const anns_game =
  "/clubs/0668a13e0934b02cb031cac548cdff98/mysteries/0668a13e0953f0273c0a363c33ec1904"

// From before there were timelines. Bo and Cy play, and nobody has asked anything yet.
pub const before_timelines: [u8] = embed "golden/before_timelines.store"

const idle_club = "/clubs/0668a13e096f4809c3f93988436f2229"

// The sample's setting. Cressida says that she was on the stage with the rapier from 20:00 to
// 20:08. She really left it empty-handed after 20:01, and was in the prop store from 20:04 to
// 20:05.
pub const cressidas_theft = idle_club + "/mysteries/0668a13e09c920553dd025e37be5f4f7"

// The sample's setting, with the foyer called "the corridors".
pub const room_called_corridors = idle_club + "/mysteries/0668a13e09e4780c79c96299dc3a2d3a"

// From when a name could be blank, broken or just like another. Bo and Cy play. It was saved on
// its mysteries' second day, so a scene has to move the clock on to that.
pub const before_name_rules: [u8] = embed "golden/before_name_rules.store"

pub const blank_club = "/clubs/0668a13e096f4809c3f93988436f2229"
pub const olgas_theft = blank_club + "/mysteries/0668a13e09c92073ac600f638f4c7d7d"
pub const odd_names = blank_club + "/mysteries/0668a13e09e478bc02a5ab9b695c5894"

pub const odd_cast: List<Text> = [
  "Dame Olga",
  "Dame\u{a0}Olga",
  "\u{200b}",
  "Fi\ntz",
  "every\u{2060}one",
]

pub const odd_props: List<Text> = [
  "the\u{a0}crown",
  "Dame  Olga",
  "the\u{a0}foyer",
  "the skull",
  "the\u{a0}skull",
]
