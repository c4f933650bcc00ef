// These tests run the real server on a simulated network, disk and clock.
import server/scenarios { anonymous }
import ./scenes { sign_up }

fn with_server(scenario: fn()) { scenarios.run(main, scenario) }

test "anyone who has signed up can found a club" with scenarios {
  with_server(() => {
    expect sign_up("ann").post("/clubs", `{"name":"Footlights"}`).text_at("name") == "Footlights"
    expect anonymous().post("/clubs", `{"name":"Footlights"}`).status() == 401
  })
}
