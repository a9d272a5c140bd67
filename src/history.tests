import keys
import server/scenarios
import ./samples { merge, move, open }
import ./scenes { clerk_id, propose, with_office }

with scenarios
with Keys, keys.KeyChecks = scenes.fake_keys()

test "the history keeps what a proposal said, and which approval redirected or returned it" {
  with_office(office => {
    _ = office.enact([open("A"), open("B")])
    id = propose(office.clerk, [move("B", 2)])
    merged = office.enact([merge("B", "A")]).int_at("id")
    moved = office.enact([move("A", 3)]).int_at("id")

    shown = office.clerk.get("/proposals/{id}/history")
    expect shown.int_at("items.size") == 3
    expect shown.text_at("items.0.action") == "proposed"
      and shown.int_at("items.0.actor") == clerk_id
    expect shown.json_at("items.0.changes") == json.encode([move("B", 2)])
    expect shown.text_at("items.1.action") == "redirected"
      and shown.int_at("items.1.cause") == merged
    expect shown.json_at("items.1.changes") == json.encode([move("A", 2)])
    expect shown.text_at("items.2.action") == "returned" and shown.int_at("items.2.cause") == moved
    expect shown.text_at("items.2.return_reasons.0.field") == "village"

    expect office.clerk.get("/proposals/{moved}/history").text_at("items.1.action") == "approved"
    expect office.clerk.get("/proposals/9/history").status() == 404
  })
}
