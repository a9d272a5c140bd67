import keys
import server/scenarios { anonymous }
import server/test_db
import ./samples { move, nominate, open }
import ./scenes { admin, propose, try_to_propose, with_office }

with scenarios
with Keys, keys.KeyChecks = scenes.fake_keys()

test "a proposal waits, shows what it would do, and leaves the live records alone" {
  with_office(office => {
    list = [open("A"), nominate("A", "N1", 40), move("A", 2)]
    shown = office.officer.get("/proposals/{propose(office.clerk, list)}")
    expect shown.text_at("state") == "waiting" and shown.int_at("author") == 1
    expect shown.json_at("changes") == json.encode(list)
    expect shown.json_at("relies_on.3") == `{"file":"A","field":"village","becomes":{"village":2}}`
    expect test_db.rows("select * from pension_file").is_empty()

    expect office.officer.get("/proposals/9").status() == 404
    expect try_to_propose(anonymous(), list).status() == 401
    expect try_to_propose(admin(), list).status() == 403
  })
}

test "a proposal is refused whole if one of its changes can't be made" {
  with_office(office => {
    refused = try_to_propose(office.clerk, [open("A"), move("B", 2)])
    expect refused.status() == 409
    expect refused.text_at("code") == "no_such_file" and refused.text_at("field") == "changes[1]"
    expect try_to_propose(office.clerk, [open("A", village: 9)]).text_at("code")
      == "no_such_village"
    expect test_db.rows("select * from proposal").is_empty()
  })
}

test "a malformed proposal gets 400" {
  with_office(office => {
    body = json.object().put("changes", [open("A"), nominate("A", "N1", 40)]).finish()
    for (good, bad) in [
      ("1950", "2028"),
      ("1950", "0000"),
      (`"A"`, `"a"`),
      ("40", "0"),
      ("Ravi", `\u0000`),
      ("open", "erase"),
    ] {
      expect office.clerk.post("/proposals", body.replace(good, bad)).status() == 400
    }

    expect try_to_propose(office.clerk, []).status() == 400
    expect try_to_propose(office.clerk, List.filled(11, open("A"))).status() == 400
  })
}
