// A club that was saved before there were timelines. Ann directs it, and Bo and Cy play. Both of
// its mysteries open within an hour of a scene's start, and nobody has asked anything yet.
import server/scenarios { anonymous, as_user, TestClient }
import ./main

const store: [u8] = embed "golden/before_timelines.store"
const mysteries = "/clubs/0668a13e096f4809c3f93988436f2229/mysteries"

// The sample's setting. Cressida says that she was on the stage with the rapier from 20:00 to
// 20:08. She really left it empty-handed after 20:01, and was in the prop store from 20:04 to
// 20:05.
pub const cressidas_theft = mysteries + "/0668a13e09c920553dd025e37be5f4f7"

// The sample's setting, with the foyer called "the corridors".
pub const room_called_corridors = mysteries + "/0668a13e09e4780c79c96299dc3a2d3a"

pub fn with_saved_club(scene: fn()) {
  scenarios.run(main.main, files: [("data/state.1", store)], scene)
}

pub fn log_in(name: Str) -> TestClient {
  as_user(name)
    .with_login(anonymous().post("/login", "name={name}&password=break+a+leg+tonight", :form))
}
