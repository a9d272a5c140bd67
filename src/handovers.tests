// A supervisor hands a proposal over to a colleague.
import json
import keys
import tasks
import server/scenarios { Reply, TestClient, wait }
import server/test_db
import ./samples { close, merge, move, nominate, open, reopen }
import ./scenes {
  Office, admin, approve, clerk_id, column, hand_over, hire, newcomer_id, officer_id, propose,
  refusal, reject, resubmit, revoke, standing, supervisor_id, with_office, withdraw,
}

with scenarios
with Keys, keys.KeyChecks = scenes.fake_keys()

// A and B are open files in village 1. The scene is also given Devi, a second clerk, who is the
// newcomer.
fn with_devi(scene: fn(Office, TestClient)) {
  with_office(office => {
    _ = office.enact([open("A"), open("B")])
    scene(office, hire("devi", "clerk"))
  })
}

// The types of what blocks the first item in village 1's backlog.
fn blocker_types(office: Office) -> List<Text> {
  json.parse(office.blocked_by(0)).root().items().map(blocker => blocker.at("type").text())
}

fn history(office: Office, id: Int) -> Reply { office.supervisor.get("/proposals/{id}/history") }

test "a colleague resubmits a returned proposal whose author has left" {
  with_devi((office, devi) => {
    id = propose(office.clerk, [nominate("A", "SON", 50)])
    expect approve(office.officer, propose(devi, [nominate("A", "WIFE", 50)])).status() == 200
    revoke(clerk_id)
    expect blocker_types(office) == ["returned", "author_has_left"]
    before = office.supervisor.get("/backlog/1")

    wait(1m)
    expect hand_over(office.supervisor, id, newcomer_id).body
      == `{"id":2,"state":"returned","revision":1}`
    after = office.supervisor.get("/backlog/1")
    expect after.int_at("items.0.proposal.author") == newcomer_id
    expect after.text_at("items.0.proposal.author_name") == "devi"
    expect blocker_types(office) == ["returned"]
    for path in ["items.0.proposal.proposed_at", "items.0.blocked_by.0.reasons"] {
      expect after.json_at(path) == before.json_at(path)
    }

    expect standing(resubmit(devi, id, [nominate("A", "SON", 50)])) == (200, "waiting", 2)
    expect approve(office.officer, id, revision: 2).status() == 200
    file = devi.get("/files/A")
    expect [0, 1][..].map(at => file.text_at("nominees.{at}.id_number")) == ["SON", "WIFE"]
  })
}

test "a waiting proposal becomes the colleague's, and is approved as it was read" {
  with_devi((office, _) => {
    id = propose(office.clerk, [move("A", 2)])
    expect standing(hand_over(office.supervisor, id, newcomer_id)) == (200, "waiting", 1)
    expect office.file("A").int_at("village") == 1
    expect column(office.clerk.get("/proposals?author={newcomer_id}"), "id") == ["{id}"]
    expect column(office.clerk.get("/proposals?author={clerk_id}"), "id") == ["1"]
    expect refusal(withdraw(office.clerk, id)) == "403 not_author"

    expect approve(office.officer, id, revision: 1).status() == 200
    expect office.file("A").int_at("village") == 2
  })
}

test "a handover is refused for the first reason that fits" {
  with_devi((office, _) => {
    id = propose(office.clerk, [move("A", 2)])
    for caller in [office.clerk, office.officer, admin()] {
      expect hand_over(caller, id, newcomer_id).status() == 403
      expect caller.post("/proposals/999999/hand-over", `{}`).status() == 403
    }

    for body in [`{}`, `{"to":null}`, `{"to":"4"}`, `{"to":4.5}`, `{"to":4,"revision":1}`] {
      for which in [id, 999999] {
        expect office.supervisor.post("/proposals/{which}/hand-over", body).status() == 400
      }
    }

    expect hand_over(office.supervisor, 999999, newcomer_id).status() == 404
    expect hand_over(office.supervisor, 999999, 999999).status() == 404
    for nobody in [999999, 0, -1, Int.max_value()] {
      expect refusal(hand_over(office.supervisor, id, nobody)) == "409 no_such_account"
    }

    expect refusal(hand_over(office.supervisor, id, clerk_id)) == "409 already_author"
    revoke(clerk_id)
    expect refusal(hand_over(office.supervisor, id, clerk_id)) == "409 account_revoked"
    expect approve(office.officer, id).status() == 200
    expect refusal(hand_over(office.supervisor, id, 999999)) == "409 finished"
    expect column(history(office, id), "action") == [`"proposed"`, `"approved"`]
  })
}

data Entry is json.Json { action: Text, actor: Int, from: Int? = none, to: Int? = none }

test "the history shows each handover" {
  with_devi((office, _) => {
    id = propose(office.clerk, [move("A", 2)])
    expect hand_over(office.supervisor, id, newcomer_id).status() == 200
    earlier = history(office, id)
    expect hand_over(office.supervisor, id, clerk_id).status() == 200
    expect withdraw(office.clerk, id).status() == 200

    shown = history(office, id)
    expect json.decode<List<Entry>>(shown.json_at("items")) == [
      Entry { action: "proposed", actor: clerk_id },
      Entry { action: "handed_over", actor: supervisor_id, from: clerk_id, to: newcomer_id },
      Entry { action: "handed_over", actor: supervisor_id, from: newcomer_id, to: clerk_id },
      Entry { action: "withdrawn", actor: clerk_id },
    ]
    expect column(shown, "revision") == ["1", "1", "1", "1"]
    expect [0, 1].all(at => shown.json_at("items.{at}") == earlier.json_at("items.{at}"))
  })
}

test "a proposal stays the colleague's when it's redirected and returned" {
  with_devi((office, _) => {
    id = propose(office.clerk, [move("B", 2)])
    expect hand_over(office.supervisor, id, newcomer_id).status() == 200
    _ = office.enact([merge("B", "A")])
    expect standing(office.proposal(id)) == (200, "waiting", 2)
    expect office.proposal(id).text_at("changes.0.file") == "A"
    expect office.proposal(id).int_at("author") == newcomer_id

    _ = office.enact([close("A")])
    expect refusal(resubmit(office.clerk, id, [open("C")])) == "403 not_author"
    expect blocker_types(office) == ["returned"]
    revoke(newcomer_id)
    expect blocker_types(office) == ["returned", "author_has_left"]
  })
}

test "handing a proposal over doesn't let whoever wrote it approve it" {
  with_devi((office, _) => {
    _ = office.enact([open("C"), close("C")])
    (writer, list) = each(
      (office.officer, [move("B", 2)]),
      (office.supervisor, [move("B", 2)]),
      (office.supervisor, [reopen("C")]),
    )
    id = propose(writer, list)
    for colleague in [newcomer_id, clerk_id] {
      expect hand_over(office.supervisor, id, colleague).status() == 200
      expect refusal(approve(writer, id)) == "403 own_proposal"
    }

    // Nor does a redirect, which gives a move a new revision.
    _ = office.enact([merge("B", "A")])
    revision = office.proposal(id).int_at("revision")
    expect refusal(approve(writer, id, revision)) == "403 own_proposal"
    expect approve(hire("suma", "supervisor"), id, revision).status() == 200
  })
}

test "a colleague can't decide a proposal while they hold it" {
  with_devi((office, _) => {
    id = propose(office.clerk, [move("A", 2)])
    expect hand_over(office.supervisor, id, officer_id).status() == 200
    expect refusal(approve(office.officer, id)) == "403 own_proposal"
    expect refusal(reject(office.officer, id)) == "403 own_proposal"

    expect hand_over(office.supervisor, id, newcomer_id).status() == 200
    expect approve(office.officer, id).status() == 200
  })
}

test "whoever resubmits a proposal becomes one of its writers" {
  with_devi((office, _) => {
    id = propose(office.supervisor, [move("A", 3)])
    _ = office.enact([move("A", 2)])
    expect hand_over(office.supervisor, id, officer_id).status() == 200
    expect resubmit(office.officer, id, [move("A", 3)]).status() == 200
    expect hand_over(office.supervisor, id, newcomer_id).status() == 200

    for writer in [office.officer, office.supervisor] {
      expect refusal(approve(writer, id, revision: 2)) == "403 own_proposal"
    }

    if each(true, false) {
      expect approve(hire("suma", "supervisor"), id, revision: 2).status() == 200
    } else {
      expect reject(each(office.officer, office.supervisor), id, revision: 2).status() == 200
    }
  })
}

test "whoever proposed a change can't approve it once a colleague has resubmitted it" {
  with_devi((office, _) => {
    id = propose(office.supervisor, [nominate("A", "SON", 50)])
    _ = office.enact([nominate("A", "WIFE", 50)], by: :supervisor)
    expect hand_over(office.supervisor, id, clerk_id).status() == 200
    expect resubmit(office.clerk, id, [nominate("A", "SON", 50)]).status() == 200

    expect refusal(approve(office.supervisor, id, revision: 2)) == "403 own_proposal"
    revoke(officer_id)
    expect blocker_types(office) == ["no_second_officer"]
    expect approve(scenes.rehire("omar", officer_id), id, revision: 2).status() == 200
  })
}

test "whoever once resubmitted a proposal can't approve it, and someone who only held it can" {
  with_devi((office, devi) => {
    id = propose(office.clerk, [nominate("A", "SON", 10)])
    _ = office.enact([nominate("A", "WIFE", 10)])
    expect hand_over(office.supervisor, id, officer_id).status() == 200
    expect resubmit(office.officer, id, [nominate("A", "SON", 10)]).status() == 200
    _ = office.enact([nominate("A", "DAUGHTER", 10)])
    for colleague in [supervisor_id, newcomer_id] {
      expect hand_over(office.supervisor, id, colleague).status() == 200
    }

    expect resubmit(devi, id, [nominate("A", "SON", 20)]).status() == 200
    expect refusal(approve(office.officer, id, revision: 3)) == "403 own_proposal"
    expect approve(office.supervisor, id, revision: 3).status() == 200
  })
}

test "the backlog counts neither the author nor the writer as someone who could approve" {
  with_devi((office, _) => {
    id = propose(office.officer, [move("A", 2)])
    expect hand_over(office.supervisor, id, supervisor_id).status() == 200
    expect blocker_types(office) == ["no_second_officer"]
    expect hand_over(office.supervisor, id, newcomer_id).status() == 200
    expect blocker_types(office) == ["second_officer"]

    _ = office.enact([close("B")])
    expect reject(office.officer, id).status() == 200
    reopening = propose(office.supervisor, [reopen("B")])
    expect hand_over(office.supervisor, reopening, newcomer_id).status() == 200
    expect blocker_types(office) == ["no_supervisor"]
    _ = hire("suma", "supervisor")
    expect blocker_types(office) == ["supervisor"]
  })
}

// Every row of the records, the plans and the proposals, apart from who holds proposal `id`.
fn all_but_the_author(id: Int) -> List<List<Text?>> {
  test_db.rows("""
    select to_jsonb(pension_file)::text from pension_file
    union all select to_jsonb(nominee)::text from nominee
    union all select to_jsonb(reliance)::text from reliance
    union all select to_jsonb(history)::text from history where action <> 'handed_over'
    union all select (to_jsonb(proposal) - case id when {id} then 'author_id' else '' end)::text
      from proposal
    order by 1
    """)
}

test "a handover changes nothing but the proposal's author" {
  with_devi((office, _) => {
    returned = propose(office.clerk, [nominate("A", "SON", 50)])
    _ = office.enact([nominate("A", "WIFE", 50)])
    waiting = propose(office.clerk, [move("A", 2), nominate("B", "SON", 50)])
    _ = propose(office.clerk, [merge("B", "A")])

    // Not even a proposal that's out of date is rechecked.
    if each(false, true) {
      expect scenes.database_accepts("update pension_file set village_id = 3 where number = 'A'")
    }

    id = each(returned, waiting)
    before = all_but_the_author(id)
    expect hand_over(office.supervisor, id, newcomer_id).status() == 200
    expect all_but_the_author(id) == before
  })
}

test "of a handover to an officer and that officer's approval, only one goes ahead" {
  set_time_limit(2m)
  with_devi((office, _) => {
    id = propose(office.clerk, [move("A", 2)])
    statuses = simulate(only: [], () => tasks.map_index(2, at => match at {
      0 => hand_over(office.supervisor, id, officer_id).status()
      else => approve(office.officer, id).status()
    }))

    is_handed_over = statuses[0] == 200
    expect statuses == if is_handed_over { [200, 403] } else { [409, 200] }
    expect office.proposal(id).int_at("author")
      == if is_handed_over { officer_id } else { clerk_id }
    expect office.file("A").int_at("village") == if is_handed_over { 1 } else { 2 }
  })
}

test "a handover and a redirect that come at once both take effect" {
  set_time_limit(2m)
  with_devi((office, _) => {
    id = propose(office.clerk, [move("B", 2)])
    merging = propose(office.clerk, [merge("B", "A")])
    statuses = simulate(only: [], () => tasks.map_index(2, at => match at {
      0 => hand_over(office.supervisor, id, newcomer_id).status()
      else => approve(office.officer, merging).status()
    }))

    expect statuses == [200, 200]
    shown = office.proposal(id)
    expect shown.int_at("author") == newcomer_id and shown.text_at("changes.0.file") == "A"
    expect history(office, id).int_at("items.size") == 3
  })
}

test "whatever fails, a handover that's retried is made once, and is in the history" {
  set_time_limit(5m)
  with_devi((office, _) => {
    id = propose(office.clerk, [move("A", 2)])
    supervisor = office.supervisor.with_header("idempotency-key", "k")
    _ = simulate(() => hand_over(supervisor, id, newcomer_id))

    expect standing(hand_over(supervisor, id, newcomer_id)) == (200, "waiting", 1)
    expect office.proposal(id).int_at("author") == newcomer_id
    expect column(history(office, id), "action") == [`"proposed"`, `"handed_over"`]
  })
}
