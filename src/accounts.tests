import keys
import server/scenarios { anonymous }
import ./scenes { admin, hire, with_server, with_token }

with scenarios
with Keys, keys.KeyChecks = scenes.fake_keys()

test "only the admin adds accounts" {
  with_server(() => {
    body = `{"name":"Second self","role":"officer"}`
    expect anonymous().post("/accounts", body).status() == 401
    expect hire("sita", "supervisor").post("/accounts", body).status() == 403
    expect admin().post("/accounts", body).status() == 201
    expect admin().post("/accounts", `{"name":"Second admin","role":"admin"}`).status() == 400
  })
}

test "a token stops working when it's replaced or revoked" {
  with_server(() => {
    first = hire("chand", "clerk")
    expect first.post("/accounts/1/token", "").status() == 403
    second = with_token("chand", admin().post("/accounts/1/token", "").text_at("token"))
    expect first.get("/villages").status() == 401 and second.get("/villages").status() == 200

    expect admin().delete("/accounts/1/token").status() == 204
    expect second.get("/villages").status() == 401
    expect admin().get("/accounts").json_at("items")
      == `[{"id":1,"name":"chand","role":"clerk","has_token":false}]`
    expect admin().delete("/accounts/9/token").status() == 404
  })
}
