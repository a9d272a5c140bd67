import keys
import tasks
import server/scenarios { anonymous, wait }
import ./samples { open }
import ./scenes { admin, approve, hire, propose, with_office, with_server, with_token }

with scenarios
with Keys, keys.KeyChecks = scenes.fake_keys()

test "only the admin adds accounts" {
  with_server(() => {
    body = `{"name":"Second self","role":"officer"}`
    expect anonymous().post("/accounts", body).status() == 401
    expect hire("sita", "supervisor").post("/accounts", body).status() == 403
    expect admin().post("/accounts", body).status() == 201
    expect admin().post("/accounts", `{"name":"Second admin","role":"admin"}`).status() == 400
  })
}

test "a token stops working when it's replaced or revoked" {
  with_server(() => {
    first = hire("chand", "clerk")
    expect first.post("/accounts/1/token", "").status() == 403
    second = with_token("chand", admin().post("/accounts/1/token", "").text_at("token"))
    expect first.get("/villages").status() == 401 and second.get("/villages").status() == 200

    expect admin().delete("/accounts/1/token").status() == 204
    expect second.get("/villages").status() == 401
    expect admin().get("/accounts").json_at("items")
      == `[{"id":1,"name":"chand","role":"clerk","has_token":false}]`
    expect admin().delete("/accounts/9/token").status() == 404
  })
}

test "a token that's replaced while its request is on the way approves nothing" {
  with_office(office => {
    id = propose(office.clerk, [open("A")])
    statuses = tasks.map_index(2, at => {
      if at == 0 {
        return approve(office.officer.with_slow_body(2s), id).status()
      }

      wait(1s)
      admin().post("/accounts/2/token", "").status()
    })

    expect statuses == [401, 201]
    expect office.proposal(id).text_at("state") == "waiting"
  })
}
