import keys
import server/scenarios { Reply, TestClient }
import ./scenes { admin, hire, with_server }

with scenarios
with Keys, keys.KeyChecks = scenes.fake_keys()

test "a supervisor adds villages, which the whole office sees" {
  with_server(() => {
    (officer, supervisor) = (hire("omar", "officer"), hire("sita", "supervisor"))
    body = `{"name":"Amlapur"}`
    expect officer.post("/villages", body).status() == 403
    expect admin().post("/villages", body).status() == 403
    expect supervisor.post("/villages", body).status() == 201
    expect supervisor.post("/villages", body).text_at("code") == "name_taken"
    expect officer.get("/villages").json_at("items") == `[{"id":1,"name":"Amlapur"}]`
  })
}

fn add(supervisor: TestClient, name: Str) -> Reply {
  supervisor.post("/villages", json.object().text("name", name).finish())
}

fn is_taken(reply: Reply) -> Bool {
  reply.status() == 409 and reply.text_at("code") == "name_taken"
}

test "a name that only looks like a village's is taken too" {
  with_server(() => {
    supervisor = hire("sita", "supervisor")
    for name in ["Amla Pur", "Jos\u{e9}"] { expect add(supervisor, name).status() == 201 }
    for name in ["amla pur", "Amla Pur ", "Amla  Pur", "Amla Pur\u{200b}", "Jose\u{301}"] {
      expect is_taken(add(supervisor, name))
    }

    for name in ["Amlapur", "Jose"] { expect add(supervisor, name).status() == 201 }
  })
}
