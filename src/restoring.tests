// Bringing back a file that was closed or merged.
import json
import keys
import tasks
import server/scenarios
import ./approvals { Rechecked }
import ./changes { Change }
import ./records { CloseReason }
import ./samples { close, merge, move, nominate, nominee, open, remove, reopen, unmerge }
import ./scenes {
  Office, approve, column, propose, refusal, resubmit, standing, supervisor_id, try_to_propose,
  with_office,
}
import ./spellings

with scenarios
with Keys, keys.KeyChecks = scenes.fake_keys()

// A, B, C and D are open in village 1, with no nominees.
fn with_files(scene: fn(Office)) {
  with_office(office => {
    _ = office.enact([open("A"), open("B", name: "Asha Debi"), open("C"), open("D")])
    scene(office)
  })
}

test "a supervisor's approval reopens a file as it was, and what was returned stays returned" {
  with_files(office => {
    _ = office.enact([nominate("A", "WIFE", 50)])
    before = office.file("A").body
    moving = propose(office.clerk, [move("A", 2)])
    _ = office.enact([close("A", each(CloseReason.all))])
    first = propose(office.clerk, [reopen("A", "Life certificate")])
    second = propose(office.clerk, [reopen("A")])

    expect refusal(approve(office.officer, first)) == "403 needs_supervisor"
    expect office.file("A").contains("closed")

    expect approve(office.supervisor, first).json_at("rechecked")
      == json.encode([Rechecked { id: second, outcome: :returned }])
    expect office.file("A").body == before
    expect office.file("A").json_at("nominees") == json.encode([nominee("WIFE", 50)])
    expect office.clerk.get("/proposals/{first}/history").json_at("items.1.changes")
      == `[{"type":"reopen","file":"A","grounds":"Life certificate"}]`

    expect standing(office.proposal(moving)) == (200, "returned", 1)
    expect standing(resubmit(office.clerk, moving, [move("A", 2)])) == (200, "waiting", 2)
  })
}

test "later changes can use a reopened file, and they all wait for a second supervisor" {
  with_files(office => {
    _ = office.enact([close("A")])
    list = [move("B", 2), reopen("A"), move("A", 2), nominate("A", "WIFE", 50)]
    author = each(office.officer, office.supervisor)
    id = propose(author, list)
    expect refusal(approve(author, id)) == "403 own_proposal"
    expect refusal(approve(scenes.hire("oja", "officer"), id)) == "403 needs_supervisor"
    expect office.file("B").int_at("village") == 1

    expect approve(scenes.hire("suma", "supervisor"), id).status() == 200
    expect office.file("A").text_at("status") == "open" and office.file("A").int_at("village") == 2
    expect office.file("A").int_at("nominees.size") == 1
  })
}

test "grounds are checked as a new name is, but may have 500 characters" {
  with_files(office => {
    _ = office.enact([close("C")])
    body = json.object().put("changes", [reopen("C", "?")]).finish()
    for bad in ["", " ", "two\nlines", "a".repeat(501)] {
      expect office.clerk.post("/proposals", body.replace(`"?"`, json.quote(bad))).status() == 400
    }

    for bad in spellings.invisibles {
      expect office.clerk.post("/proposals", body.replace(`"?"`, json.quote(bad))).status() == 400
    }

    expect office.clerk.post("/proposals", body.replace(`,"grounds":"?"`, "")).status() == 400
    longest = [reopen("C", "é".repeat(500)), merge("D", "C")]
    expect office.proposal(propose(office.clerk, longest)).json_at("changes")
      == json.encode(longest)
  })
}

test "a change that can't bring a file back is refused, and named" {
  with_files(office => {
    _ = office.enact([merge("B", "A"), close("C")])
    cases: List<(List<Change>, Text)> = [
      ([reopen("A")], "file_not_closed"),
      ([reopen("B")], "file_merged"),
      ([reopen("Z")], "no_such_file"),
      ([unmerge("B", "D")], "not_merged"),
      ([unmerge("B", "A", ["SON"])], "not_nominated"),
      ([reopen("C"), close("C", :opened_in_error)], "status_reversed"),
      ([close("D"), reopen("D")], "status_reversed"),
      ([unmerge("B", "A"), merge("B", "D")], "status_reversed"),
      ([merge("D", "A"), unmerge("D", "A")], "status_reversed"),
    ]
    for (list, code) in cases {
      expect refusal(try_to_propose(office.clerk, list)) == "409 {code} at changes[{list.size - 1}]"
    }

    body = json.object().put("changes", [unmerge("B", "A", ["SON", "WIFE"])]).finish()
    for (good, bad) in [("WIFE", "SON"), ("WIFE", "wife"), ("Two people", "\u{200b}")] {
      expect office.clerk.post("/proposals", body.replace(good, bad)).status() == 400
    }
  })
}

test "an unmerged file has its own pensioner and village, and the nominees who were listed" {
  with_files(office => {
    _ = office.enact([nominate("A", "WIFE", 50), nominate("B", "SON", 30), move("B", 2)])
    _ = office.enact([merge("B", "A")])
    undoing = unmerge("B", "A", ["SON"])
    expect refusal(try_to_propose(office.clerk, [undoing, nominate("B", "DAUGHTER", 71)]))
      == "409 shares_too_large at changes[1]"

    id = propose(office.clerk, [undoing, nominate("B", "DAUGHTER", 70)])
    expect refusal(approve(office.officer, id)) == "403 needs_supervisor"
    expect approve(office.supervisor, id).status() == 200
    expect office.proposal(id).json_at("changes.0")
      == `{"type":"unmerge","duplicate":"B","survivor":"A","nominees":["SON"],"grounds":"Two people"}`

    expect office.file("A").json_at("nominees") == json.encode([nominee("WIFE", 50)])
    file = office.file("B")
    expect (file.text_at("status"), file.int_at("village"), file.text_at("pensioner.name"))
      == ("open", 2, "Asha Debi")
    expect file.json_at("nominees") == json.encode([nominee("DAUGHTER", 70), nominee("SON", 30)])
  })
}

test "an unmerge is returned as its survivor changes, and a later merge has to be undone first" {
  with_files(office => {
    _ = office.enact([merge("B", "A")])
    id = propose(office.clerk, [unmerge("B", "A")])
    _ = office.enact([move("A", 2)])
    expect office.proposal(id).json_at("return_reasons")
      == `[{"type":"value_changed","file":"A","field":"village","was":{"village":1},"now":{"village":2}}]`
    expect resubmit(office.clerk, id, [unmerge("B", "A")]).status() == 200

    _ = office.enact([merge("A", "C")])
    expect office.proposal(id).json_at("return_reasons")
      == `[{"type":"value_changed","file":"A","field":"status",`
        + `"was":{"status":"open"},"now":{"status":{"merged_into":"C"}}}]`
    expect refusal(resubmit(office.clerk, id, [unmerge("B", "A")]))
      == "409 file_merged at changes[0]"
    expect standing(resubmit(office.clerk, id, [unmerge("A", "C"), unmerge("B", "A")]))
      == (200, "waiting", 3)

    expect approve(office.supervisor, id, revision: 3).status() == 200
    expect office.file(each("A", "B", "C")).text_at("status") == "open"
    expect office.file("A").int_at("village") == 2
  })
}

test "a survivor has to be open as the merge is undone, and can then be closed as it was" {
  with_files(office => {
    _ = office.enact([nominate("B", "SON", 30), merge("B", "A")])
    _ = office.enact([close("A")])
    before = office.file("A").body
    expect refusal(try_to_propose(office.clerk, [unmerge("B", "A", ["SON"])]))
      == "409 file_closed at changes[0]"
    expect refusal(try_to_propose(office.clerk, [reopen("A"), close("A"), unmerge("B", "A")]))
      == "409 file_closed at changes[2]"

    _ = office.enact([reopen("A"), unmerge("B", "A"), close("A")], by: :supervisor)
    expect office.file("B").text_at("status") == "open"
      and office.file("B").json_at("nominees") == "[]"
    expect office.file("A").body == before
      and office.file("A").text_at("nominees.0.id_number") == "SON"
  })
}

test "undoing a merge returns what was waiting on the survivor, even if it came from the duplicate" {
  with_files(office => {
    closing = propose(office.clerk, [close("B")])
    _ = office.enact([merge("B", "A")])
    expect standing(office.proposal(closing)) == (200, "waiting", 2)
    moving = propose(office.clerk, [move("A", 2)])
    other = propose(office.clerk, [move("C", 2)])
    undoing = propose(office.clerk, [unmerge("B", "A")])

    expect approve(office.supervisor, undoing).json_at("rechecked")
      == json.encode([closing, moving][..].map(id => Rechecked { id, outcome: :returned }))
    for id in [closing, moving] {
      expect office.proposal(id).json_at("return_reasons")
        == `[{"type":"merge_undone","duplicate":"B","survivor":"A"}]`
    }

    expect standing(office.proposal(other)) == (200, "waiting", 1)
    expect refusal(approve(office.supervisor, closing, revision: 2)) == "409 not_waiting"
    expect ["A", "B"].all(file => office.file(file).text_at("status") == "open")

    expect standing(resubmit(office.clerk, closing, [close("B")])) == (200, "waiting", 3)
    expect approve(office.officer, closing, revision: 3).status() == 200
  })
}

test "of an unmerge and a closure of its survivor that are approved at once, one is returned" {
  set_time_limit(2m)
  with_files(office => {
    _ = office.enact([merge("B", "A")])
    ids = [propose(office.clerk, [unmerge("B", "A")]), propose(office.clerk, [close("A")])]
    officers = [office.supervisor, office.officer]
    statuses =
      simulate(only: [], () => tasks.map_index(2, at => approve(officers[at], ids[at]).status()))

    expect statuses.sorted() == [200, 409]
    is_undone = statuses[0] == 200
    expect office.proposal(ids[if is_undone { 1 } else { 0 }]).text_at("state") == "returned"
    expect ["A", "B"].all(file => (office.file(file).json_at("status") == `"open"`) == is_undone)
  })
}

test "a file can be closed as opened in error once all of its merges are undone" {
  with_files(office => {
    _ = office.enact([merge("B", "C"), merge("D", "C")])
    closing = close("C", :opened_in_error)
    expect refusal(try_to_propose(office.clerk, [unmerge("D", "C"), closing]))
      == "409 file_has_duplicates at changes[1]"
    expect refusal(try_to_propose(office.clerk, [closing, unmerge("B", "C"), unmerge("D", "C")]))
      == "409 file_has_duplicates at changes[0]"

    list = [unmerge("B", "C"), unmerge("D", "C"), closing][..]
    approved_earlier = each(0..3)
    for change in list[..approved_earlier] { _ = office.enact([change], by: :supervisor) }
    _ = office.enact(list[approved_earlier..], by: :supervisor)
    expect ["B", "D"].all(file => office.file(file).text_at("status") == "open")
    expect office.file("C").text_at("status.closed") == "opened_in_error"
  })
}

test "such a closure waits through other approvals, and is returned only for a new merge" {
  with_files(office => {
    _ = office.enact([merge("B", "C")])
    id = propose(office.clerk, [unmerge("B", "C"), close("C", :opened_in_error), move("A", 2)])
    expect office.enact([nominate("A", "SON", 30)]).text_at("rechecked.0.outcome")
      == "still_applies"

    _ = office.enact([merge("D", "C")])
    expect office.proposal(id).json_at("return_reasons")
      == `[{"type":"error_closure_merged","duplicate":"D","survivor":"C"}]`
  })
}

test "a nominee is taken back from a dead stranger's file, which stays closed" {
  with_files(office => {
    _ = office.enact([nominate("B", "SON", 50)])
    _ = office.enact([merge("B", "A")])
    _ = office.enact([close("A")])

    _ = office.enact([reopen("A"), unmerge("B", "A", ["SON"]), close("A")], by: :supervisor)
    expect office.file("A").text_at("status.closed") == "deceased"
    expect office.file("A").json_at("nominees") == "[]"
    expect office.file("B").text_at("status") == "open"
    expect office.file("B").json_at("nominees") == json.encode([nominee("SON", 50)])
  })
}

test "a file that's brought back can be closed again, and that still takes a supervisor" {
  with_files(office => {
    _ = office.enact([nominate("C", "WIFE", 50), close("C", :left_district)])
    reversals: List<List<Change>> = [
      [reopen("C"), close("C", :opened_in_error)],
      [reopen("C"), merge("C", "A")],
      [close("A"), reopen("A")],
      [reopen("C"), close("C"), reopen("C")],
    ]
    for list in reversals {
      expect refusal(try_to_propose(office.clerk, list))
        == "409 status_reversed at changes[{list.size - 1}]"
    }

    _ = office.enact([reopen("C"), close("C")], by: :supervisor)
    expect office.file("C").text_at("status.closed") == "deceased"
    expect office.file("C").json_at("nominees") == json.encode([nominee("WIFE", 50)])

    id = propose(office.clerk, [reopen("C"), remove("C", "WIFE"), close("C")])
    expect office.blocked_by(0) == `[{"type":"supervisor"}]`
    expect refusal(approve(office.officer, id)) == "403 needs_supervisor"
    expect approve(office.supervisor, id).status() == 200
    expect office.file("C").text_at("status.closed") == "deceased"
    expect office.file("C").json_at("nominees") == "[]"
  })
}

test "other proposals are rechecked against the file as it's closed again" {
  with_files(office => {
    _ = office.enact([merge("B", "A"), close("A")])
    reopening = propose(office.clerk, [reopen("A")])

    // This leaves every value as it was.
    idle = propose(office.clerk, [reopen("A"), close("A")])
    expect refusal(approve(office.officer, idle)) == "403 needs_supervisor"
    expect approve(office.supervisor, idle).json_at("rechecked") == "[]"
    expect standing(office.proposal(reopening)) == (200, "waiting", 1)

    _ = office.enact([reopen("A"), unmerge("B", "A"), close("A")], by: :supervisor)
    expect office.proposal(reopening).json_at("return_reasons")
      == `[{"type":"merge_undone","duplicate":"B","survivor":"A"}]`
  })
}

test "a merge isn't undone under a closure that may be the duplicate's, until that's put right" {
  with_files(office => {
    closing = propose(office.clerk, [close("B")])
    _ = office.enact([merge("B", "A")])
    expect approve(office.supervisor, closing, revision: 2).status() == 200
    expect refusal(try_to_propose(office.clerk, [unmerge("B", "A")]))
      == "409 file_closed at changes[0]"

    id = propose(office.clerk, [reopen("A"), unmerge("B", "A"), close("B")])
    expect refusal(approve(office.officer, id)) == "403 needs_supervisor"
    expect approve(office.supervisor, id).status() == 200
    expect office.file("A").text_at("status") == "open"
    expect office.file("B").text_at("status.closed") == "deceased"
  })
}

test "undoing a merge tells a returned proposal that names the survivor, once" {
  with_files(office => {
    id = propose(office.clerk, [nominate("B", "SON", 50)])
    _ = office.enact([merge("B", "A")])
    _ = office.enact([nominate("A", "WIFE", 50)])
    other = propose(scenes.hire("devi", "clerk"), [move("C", 2)])
    _ = office.enact([close("C")])
    first_reason = office.proposal(id).json_at("return_reasons.0")
    expect office.proposal(id).text_at("return_reasons.0.type") == "value_changed"
    untouched = with_history(office, other)

    undone = office.enact([unmerge("B", "A")], by: :supervisor)
    expect undone.json_at("rechecked") == json.encode([Rechecked { id, outcome: :returned }])
    expect standing(office.proposal(id)) == (200, "returned", 2)
    expect office.proposal(id).json_at("changes") == json.encode([nominate("A", "SON", 50)])
    reasons = "[{first_reason}," + `{"type":"merge_undone","duplicate":"B","survivor":"A"}]`
    expect office.proposal(id).json_at("return_reasons") == reasons
    expect office.supervisor.get("/backlog/1").json_at("items.0.blocked_by.0.reasons") == reasons

    history = office.clerk.get("/proposals/{id}/history")
    expect column(history, "action") == [`"proposed"`, `"redirected"`, `"returned"`, `"returned"`]
    expect history.int_at("items.3.cause") == undone.int_at("id")
    expect history.int_at("items.3.actor") == supervisor_id
      and history.json_at("items.3.return_reasons") == reasons

    told = with_history(office, id)
    _ = office.enact([merge("B", "A")])
    expect office.enact([unmerge("B", "A")], by: :supervisor).json_at("rechecked") == "[]"
    expect with_history(office, id) == told and with_history(office, other) == untouched
  })
}

fn with_history(office: Office, id: Int) -> Text {
  office.proposal(id).body + office.clerk.get("/proposals/{id}/history").body
}

test "an approval of two unmerges gives each proposal one entry, and lists them oldest first" {
  with_files(office => {
    _ = office.enact([merge("B", "A"), merge("C", "A")])
    older = propose(office.clerk, [close("A")])
    returned = propose(office.clerk, [move("A", 2)])
    withdrawn = propose(office.clerk, [move("A", 2)])
    _ = office.enact([move("A", 3)])
    expect scenes.withdraw(office.clerk, withdrawn).status() == 200
    newer = propose(office.clerk, [move("A", 2)])

    expect office.enact([unmerge("C", "A"), unmerge("B", "A")], by: :supervisor)
        .json_at("rechecked")
      == json.encode([older, returned, newer][..].map(id => Rechecked { id, outcome: :returned }))
    for (id, entries) in [(older, 2), (returned, 3), (newer, 2)] {
      expect office.proposal(id)
        .json_at("return_reasons")
        .ends_with(
          `{"type":"merge_undone","duplicate":"C","survivor":"A"},`
            + `{"type":"merge_undone","duplicate":"B","survivor":"A"}]`
        )
      expect office.proposal(id).int_at("return_reasons.size") == entries
      expect office.clerk.get("/proposals/{id}/history").int_at("items.size") == entries
    }

    expect not with_history(office, withdrawn).contains("merge_undone")
  })
}

test "a proposal that's resubmitted as a merge is undone hears of it, whichever is first" {
  set_time_limit(2m)
  with_files(office => {
    _ = office.enact([merge("B", "A")])
    id = propose(office.clerk, [move("A", 2)])
    _ = office.enact([move("A", 3)])
    undoing = propose(office.clerk, [unmerge("B", "A")])
    statuses = simulate(only: [], () => tasks.map_index(2, at => match at {
      0 => approve(office.supervisor, undoing).status()
      else => resubmit(office.clerk, id, [move("A", 2)]).status()
    }))

    expect statuses == [200, 200]
    history = office.clerk.get("/proposals/{id}/history")
    is_waiting = office.proposal(id).text_at("state") == "waiting"
    expect column(history, "action")[2..]
      == if is_waiting { [`"returned"`, `"resubmitted"`] } else { [`"resubmitted"`, `"returned"`] }
    expect history.json_at("items.{if is_waiting { 2 } else { 3 }}.return_reasons")
      .contains("merge_undone")
    expect office.proposal(id).int_at("revision") == 2
  })
}

test "closing a file again for another reason returns a reopening of it" {
  with_files(office => {
    _ = office.enact([close("A", :deceased)])
    id = propose(office.clerk, [reopen("A")])
    _ = office.enact([reopen("A"), close("A", :ineligible)], by: :supervisor)
    expect standing(office.proposal(id)) == (200, "returned", 1)
    expect office.proposal(id).json_at("return_reasons")
      == `[{"type":"value_changed","file":"A","field":"status",`
        + `"was":{"status":{"closed":"deceased"}},"now":{"status":{"closed":"ineligible"}}}]`
  })
}

test "a closed file can take in a duplicate and be closed again, which returns what waited on that" {
  with_files(office => {
    _ = office.enact([nominate("D", "SON", 50), close("A")])
    id = propose(office.clerk, [move("D", 2)])
    _ = office.enact([reopen("A"), merge("D", "A"), close("A")], by: :supervisor)
    expect office.file("A").text_at("status.closed") == "deceased"
    expect office.file("A").json_at("nominees") == json.encode([nominee("SON", 50)])
    expect office.file("D").text_at("status.merged_into") == "A"
    expect office.file("D").json_at("nominees") == "[]"

    expect standing(office.proposal(id)) == (200, "returned", 1)
    expect office.proposal(id).json_at("return_reasons")
      == `[{"type":"value_changed","file":"D","merged_into":"A","field":"status",`
        + `"was":{"status":"open"},"now":{"status":{"closed":"deceased"}}}]`
  })
}

test "an officer is told that it takes a supervisor before hearing of any conflict" {
  with_files(office => {
    _ = office.enact([close("A")])
    id = propose(office.clerk, [reopen("A")])
    expect scenes.withdraw(office.clerk, id).status() == 200

    expect refusal(approve(office.officer, id, revision: 9)) == "403 needs_supervisor"
    expect refusal(approve(office.supervisor, id, revision: 9)) == "409 not_waiting"
  })
}
