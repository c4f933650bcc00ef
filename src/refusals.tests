import server/scenarios { anonymous }
import ./scenes { with_server }

with scenarios

test "someone whose password is too short is told so" {
  with_server(() => {
    refused = anonymous().post("/join", `{"name":"ann","password":"crown"}`)
    expect refused.text_at("message").contains("password")
  })
}
