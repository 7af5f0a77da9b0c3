// These tests run the real server beside an empty database, on a simulated network and clock.
import keys { FakeKeys }
import server/scenarios { anonymous }
import ./plant { admin, with_server, with_token }

with scenarios, Keys, KeyChecks = plant.fake_keys()

test "a caller signs in by token" {
  with_server(() => {
    expect admin().get("/me").body == `{"id":1,"name":"admin","role":"admin"}`
    expect anonymous().get("/me").status() == 401
    expect with_token("stranger", "a token that was never issued").get("/me").status() == 401
  })
}
