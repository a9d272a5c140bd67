// Bringing back a file that was closed or merged.
import json
import keys
import server/scenarios
import ./approvals { Rechecked }
import ./records { CloseReason }
import ./samples { close, move, nominate, nominee, open, reopen }
import ./scenes { Office, approve, propose, resubmit, standing, with_office }
import ./spellings

with scenarios
with Keys, keys.KeyChecks = scenes.fake_keys()

// A, B, C and D are open in village 1, with no nominees.
fn with_files(scene: fn(Office)) {
  with_office(office => {
    _ = office.enact([open("A"), open("B", name: "Asha Debi"), open("C"), open("D")])
    scene(office)
  })
}

test "a supervisor's approval reopens a file as it was, and what was returned stays returned" {
  with_files(office => {
    _ = office.enact([nominate("A", "WIFE", 50)])
    before = office.file("A").body
    moving = propose(office.clerk, [move("A", 2)])
    _ = office.enact([close("A", each(CloseReason.all))])
    first = propose(office.clerk, [reopen("A", "Life certificate")])
    second = propose(office.clerk, [reopen("A")])

    refused = approve(office.officer, first)
    expect refused.status() == 403 and refused.text_at("code") == "needs_supervisor"
    expect office.file("A").contains("closed")

    expect approve(office.supervisor, first).json_at("rechecked")
      == json.encode([Rechecked { id: second, outcome: :returned }])
    expect office.file("A").body == before
    expect office.file("A").json_at("nominees") == json.encode([nominee("WIFE", 50)])
    expect office.clerk.get("/proposals/{first}/history").json_at("items.1.changes")
      == `[{"type":"reopen","file":"A","grounds":"Life certificate"}]`

    expect standing(office.proposal(moving)) == (200, "returned", 1)
    expect standing(resubmit(office.clerk, moving, [move("A", 2)])) == (200, "waiting", 2)
  })
}

test "later changes can use a reopened file, and they all wait for a second supervisor" {
  with_files(office => {
    _ = office.enact([close("A")])
    list = [move("B", 2), reopen("A"), move("A", 2), nominate("A", "WIFE", 50)]
    author = each(office.officer, office.supervisor)
    id = propose(author, list)
    expect approve(author, id).text_at("code") == "own_proposal"
    expect approve(scenes.hire("oja", "officer"), id).text_at("code") == "needs_supervisor"
    expect office.file("B").int_at("village") == 1

    expect approve(scenes.hire("suma", "supervisor"), id).status() == 200
    expect office.file("A").text_at("status") == "open" and office.file("A").int_at("village") == 2
    expect office.file("A").int_at("nominees.size") == 1
  })
}

test "grounds are checked as a new name is, but may have 500 characters" {
  with_files(office => {
    _ = office.enact([close("C")])
    body = json.object().put("changes", [reopen("C", "?")]).finish()
    for bad in ["", " ", "two\nlines", "a".repeat(501)] {
      expect office.clerk.post("/proposals", body.replace(`"?"`, json.quote(bad))).status() == 400
    }

    for bad in spellings.invisibles {
      expect office.clerk.post("/proposals", body.replace(`"?"`, json.quote(bad))).status() == 400
    }

    expect office.clerk.post("/proposals", body.replace(`,"grounds":"?"`, "")).status() == 400
    longest = [reopen("C", "é".repeat(500)), samples.merge("D", "C")]
    expect office.proposal(propose(office.clerk, longest)).json_at("changes")
      == json.encode(longest)
  })
}
