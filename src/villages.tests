import keys
import server/scenarios
import ./scenes { admin, hire, with_server }

with scenarios
with Keys, keys.KeyChecks = scenes.fake_keys()

test "a supervisor adds villages, which the whole office sees" {
  with_server(() => {
    (officer, supervisor) = (hire("omar", "officer"), hire("sita", "supervisor"))
    body = `{"name":"Amlapur"}`
    expect officer.post("/villages", body).status() == 403
    expect admin().post("/villages", body).status() == 403
    expect supervisor.post("/villages", body).status() == 201
    expect supervisor.post("/villages", body).text_at("code") == "name_taken"
    expect officer.get("/villages").json_at("items") == `[{"id":1,"name":"Amlapur"}]`
  })
}
