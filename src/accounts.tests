import keys
import tasks
import server/scenarios { anonymous, wait }
import server/test_db
import ./samples { move, open }
import ./scenes {
  admin, approve, clerk_id, hire, newcomer_id, officer_id, propose, rehire, reject, resubmit,
  revoke, supervisor_id, try_to_propose, with_office, with_server,
}

with scenarios
with Keys, keys.KeyChecks = scenes.fake_keys()

test "only the admin adds accounts" {
  with_server(() => {
    body = `{"name":"Second self","role":"officer"}`
    expect anonymous().post("/accounts", body).status() == 401
    expect hire("sita", "supervisor").post("/accounts", body).status() == 403
    expect admin().post("/accounts", body).status() == 201
    expect admin().post("/accounts", `{"name":"Second admin","role":"admin"}`).status() == 400
  })
}

test "a supervisor may list the accounts, but not manage them" {
  with_office(office => {
    devi = hire("devi", "clerk")
    listed = office.supervisor.get("/accounts")
    expect listed.status() == 200 and listed.int_at("items.size") == 4
    expect listed.body == admin().get("/accounts").body
    expect office.officer.get("/accounts").status() == 403 and devi.get("/accounts").status() == 403
    expect anonymous().get("/accounts").status() == 401

    expect office.supervisor.post("/accounts", `{"name":"Mira","role":"clerk"}`).status() == 403
    expect office.supervisor.post("/accounts/{newcomer_id}/token", "").status() == 403
    expect office.supervisor.delete("/accounts/{newcomer_id}/token").status() == 403
    expect admin().get("/accounts").body == listed.body and devi.get("/villages").status() == 200

    revoke(supervisor_id)
    expect office.supervisor.get("/accounts").status() == 401
  })
}

test "a token stops working when it's replaced or revoked" {
  with_server(() => {
    first = hire("chand", "clerk")
    expect first.post("/accounts/{clerk_id}/token", "").status() == 403
    second = rehire("chand", clerk_id)
    expect first.get("/villages").status() == 401 and second.get("/villages").status() == 200

    revoke(clerk_id)
    expect second.get("/villages").status() == 401
    expect admin().get("/accounts").json_at("items")
      == `[{"id":1,"name":"chand","role":"clerk","has_token":false}]`
    expect admin().delete("/accounts/9/token").status() == 404
  })
}

test "a token that's replaced while its request is on the way approves nothing" {
  with_office(office => {
    id = propose(office.clerk, [open("A")])
    statuses = tasks.map_index(2, at => {
      if at == 0 {
        return approve(office.officer.with_slow_body(2s), id).status()
      }

      wait(1s)
      admin().post("/accounts/{officer_id}/token", "").status()
    })

    expect statuses == [401, 201]
    expect office.proposal(id).text_at("state") == "waiting"
  })
}

// Each write to a proposal adds to its history.
fn writes_so_far() -> Text? {
  test_db.rows("select (select count(*) from history) + (select count(*) from village)")[0][0]
}

test "a write is saved only if the token that sent it is still its account's" {
  with_office(office => {
    _ = office.enact([open("A")])
    returned = propose(office.supervisor, [move("A", 3)])
    _ = office.enact([move("A", 2)])
    waiting = propose(office.clerk, [open("B")])
    before = writes_so_far()

    (is_revoked, is_replaced, route) = (each(false, true), each(false, true), each(0..7))
    slow = office.supervisor.with_slow_body(2s)
    statuses = tasks.map_index(2, at => {
      if at == 0 {
        reply = match route {
          0 => try_to_propose(slow, [open("C")])
          1 => approve(slow, waiting)
          2 => reject(slow, waiting)
          3 => resubmit(slow, returned, [move("A", 3)])
          4 => slow.post("/proposals/{returned}/withdraw", `{ }`)
          5 => slow.post("/villages", `{"name":"Dapoli"}`)
          else => scenes.hand_over(slow, waiting, officer_id)
        }

        return reply.status()
      }

      wait(1s)
      if is_revoked { revoke(supervisor_id) }
      if is_replaced {
        expect admin().post("/accounts/{supervisor_id}/token", "").status() == 201
      }

      0
    })

    is_lost = is_revoked or is_replaced
    expect statuses[0] == if is_lost { 401 } else if route is 0 | 5 { 201 } else { 200 }
    expect (writes_so_far() == before) == is_lost
  })
}

test "a write that's retried with a new token isn't done twice" {
  with_office(office => {
    first = propose(office.clerk.with_header("idempotency-key", "k"), [open("A")])
    renewed = rehire("chand", clerk_id)
    expect propose(renewed.with_header("idempotency-key", "k"), [open("A")]) == first
  })
}
