import keys { FakeKeys }
import server/scenarios { anonymous }
import ./plant { admin, hire, with_server, with_token }

with scenarios, Keys, KeyChecks = plant.fake_keys()

test "a caller signs in by token" {
  with_server(() => {
    expect admin().get("/me").body == `{"id":1,"name":"admin","role":"admin"}`
    expect anonymous().get("/me").status() == 401
    expect with_token("stranger", "a token that was never issued").get("/me").status() == 401
  })
}

test "only the admin adds accounts and hands out tokens" {
  with_server(() => {
    for role in ["operator", "toolroom", "supervisor"] {
      user = hire(role, role)
      expect user.get("/me").text_at("role") == role
      expect user.post("/accounts", `{"name":"eve","role":"toolroom"}`).status() == 403
      expect user.post("/accounts/2/token", "").status() == 403
      expect user.delete("/accounts/2/token").status() == 403
    }

    expect admin().get("/accounts").int_at("items.size") == 4
  })
}

test "a token stops working once it's replaced or revoked" {
  with_server(() => {
    first = hire("ann", "operator")
    second = with_token("ann", admin().post("/accounts/2/token", "").text_at("token"))
    expect first.get("/me").status() == 401 and second.get("/me").status() == 200
    expect admin().delete("/accounts/2/token").status() == 204
    expect second.get("/me").status() == 401
  })
}

test "no stored token is an admin's" {
  with_server(() => {
    expect admin().post("/accounts", `{"name":"eve","role":"admin"}`).status() == 422
    expect admin().post("/accounts/1/token", "").status() == 404
  })
}
