import server/scenarios
import ./scenes { sign_up, with_server }

with scenarios

test "logging out ends that session, and no other" {
  with_server(() => {
    _ = sign_up("ann")
    (first, second) = (scenes.log_in("ann"), scenes.log_in("ann"))
    expect first.post("/logout", "").status() == 204
    expect first.get("/clubs").status() == 401 and second.get("/clubs").status() == 200
  })
}
