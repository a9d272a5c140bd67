import keys
import random
import tasks
import server/scenarios { Reply, TestClient }
import ./scenes { admin, hire, refusal, with_server }
import ./spellings

with scenarios
with Keys, keys.KeyChecks = scenes.fake_keys()

test "a supervisor adds villages, which the whole office sees" {
  with_server(() => {
    (officer, supervisor) = (hire("omar", "officer"), hire("sita", "supervisor"))
    body = `{"name":"Amlapur"}`
    expect officer.post("/villages", body).status() == 403
    expect admin().post("/villages", body).status() == 403
    expect supervisor.post("/villages", body).status() == 201
    expect refusal(supervisor.post("/villages", body)) == "409 name_taken"
    expect officer.get("/villages").json_at("items") == `[{"id":1,"name":"Amlapur"}]`
  })
}

fn add(supervisor: TestClient, name: Str) -> Reply {
  supervisor.post("/villages", json.object().text("name", name).finish())
}

test "a name that only looks like a village's is taken too" {
  with_server(() => {
    supervisor = hire("sita", "supervisor")
    for name in ["Amla Pur", "Jos\u{e9}"] { expect add(supervisor, name).status() == 201 }
    for name in ["amla pur", "Amla Pur ", "Amla  Pur", "Amla Pur\u{200b}", "Jose\u{301}"] {
      expect refusal(add(supervisor, name)) == "409 name_taken"
    }

    for name in ["Amlapur", "Jose"] { expect add(supervisor, name).status() == 201 }
  })
}

test "however it's typed, a name is added just once, and is shown as it was typed then" {
  var rng = random.new(each(0..4))
  with_server(() => {
    supervisor = hire("sita", "supervisor")
    var added = Map<Text, Text>()
    for _ in 0..80 {
      name = spellings.names[rng.below(spellings.names.size)]
      retyped = spellings.retyped(edit rng, name)
      typed = spellings.padded(edit rng, retyped)
      if added.has(name) {
        expect refusal(add(supervisor, typed)) == "409 name_taken"
      } else {
        expect add(supervisor, typed).status() == 201
        added[name] = typed
      }
    }

    listed = json.parse(supervisor.get("/villages").body).at("items").decode<List<Village>>()
    expect listed.map(village => copy village.name) == added.values()
  })
}

test "of look-alike names that are sent at once, one is added" {
  set_time_limit(2m)
  with_server(() => {
    supervisor = hire("sita", "supervisor")
    names = ["Amlapur", "amlapur", "Amlapur ", "Belgaon"]
    replies = simulate(only: [], () => tasks.map_index(4, at => add(supervisor, names[at])))
    expect replies[..3].map(reply => reply.status()).sorted() == [201, 409, 409]
    expect replies[3].status() == 201
    expect supervisor.get("/villages").int_at("items.size") == 2
  })
}
