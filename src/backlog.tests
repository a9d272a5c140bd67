import keys
import server/scenarios
import ./samples { close, merge, move, nominate, open, reopen, unmerge }
import ./scenes {
  Office, admin, approve, clerk_id, newcomer_id, officer_id, propose, refusal, reject, revoke,
  with_office, withdraw,
}

with scenarios
with Keys, keys.KeyChecks = scenes.fake_keys()

// Each village's number of waiting proposals, and of returned ones.
fn counts(office: Office) -> List<(Int, Int)> {
  shown = office.supervisor.get("/backlog")
  [0, 1, 2][..].map(at => (shown.int_at("items.{at}.waiting"), shown.int_at("items.{at}.returned")))
}

test "a proposal is in the backlog of each village that it touches, until it's finished" {
  with_office(office => {
    _ = office.enact([open("A"), open("B")])
    nominating = propose(office.clerk, [nominate("A", "N1", 10), nominate("B", "N1", 10)])
    moving = propose(office.clerk, [move("A", 2)])
    opening = propose(office.clerk, [open("C", village: 3)])
    expect counts(office) == [(2, 0), (1, 0), (1, 0)]
    expect office.supervisor.get("/backlog/2").int_at("items.0.proposal.id") == moving

    first = office.supervisor.get("/backlog/1?limit=1")
    second = office.supervisor.get("/backlog/1?limit=1&after={first.text_at("next")}")
    expect [first, second].map(page => page.int_at("items.0.proposal.id")) == [nominating, moving]

    // The nomination goes with A to its new village.
    _ = office.enact([move("A", 3)])
    expect counts(office) == [(1, 0), (0, 1), (2, 1)]

    _ = (
      approve(office.officer, nominating),
      withdraw(office.clerk, moving),
      reject(office.officer, opening),
    )
    expect counts(office) == [(0, 0), (0, 0), (0, 0)]
  })
}

test "the backlog names the proposals that would upset an item, and why one was returned" {
  with_office(office => {
    _ = office.enact([open("A"), open("B")])
    for change in [move("A", 2), move("A", 3), close("A"), nominate("B", "N1", 10)] {
      _ = propose(office.clerk, [change])
    }

    expect office.blocked_by(0)
      == `[{"type":"second_officer"},{"type":"contested","file":"A","field":"status","by":[4]},`
        + `{"type":"contested","file":"A","field":"village","by":[3]}]`
    expect office.blocked_by(each(2, 3)) == `[{"type":"second_officer"}]`

    _ = approve(office.officer, 4)
    expect office.blocked_by(0)
      == `[{"type":"returned","reasons":[{"type":"value_changed","file":"A","field":"status",`
        + `"was":{"status":"open"},"now":{"status":{"closed":"deceased"}}}]}]`
  })
}

test "the backlog warns of a merge into a file that an item closes as opened in error" {
  with_office(office => {
    _ = office.enact([open("A"), open("B")])
    for change in [close("A", :opened_in_error), close("A"), merge("B", "A")] {
      _ = propose(office.clerk, [change])
    }

    expect office.blocked_by(0).ends_with(`{"type":"merge_waiting","file":"A","by":[4]}]`)
    expect office.blocked_by(1).ends_with(`"field":"status","by":[2]}]`)
  })
}

test "the backlog warns of an unmerge from a file that an item names" {
  with_office(office => {
    _ = office.enact([open("A"), open("B"), open("C")])
    _ = propose(office.clerk, [close("B")])
    _ = office.enact([merge("B", "A")])
    for change in [move("A", 2), move("C", 2), unmerge("B", "A")] {
      _ = propose(office.clerk, [change])
    }

    warning = `{"type":"unmerge_waiting","file":"A","by":[6]}]`
    expect office.blocked_by(0) == `[{"type":"second_officer"},` + warning
    expect office.blocked_by(1).ends_with(warning)
    expect office.blocked_by(2) == `[{"type":"second_officer"}]`
    expect office.blocked_by(3).starts_with(`[{"type":"supervisor"},`)
    expect not office.blocked_by(3).contains("unmerge_waiting")
  })
}

test "the backlog names an unmerging proposal once, and doesn't take it for a merge" {
  with_office(office => {
    _ = office.enact([open("A"), open("B"), open("C"), merge("B", "A"), merge("C", "A")])
    both = [unmerge("B", "A"), unmerge("C", "A")][..]
    _ = propose(office.clerk, both + [close("A", :opened_in_error)])
    _ = propose(office.clerk, both)
    expect office.blocked_by(0).ends_with(`{"type":"unmerge_waiting","file":"A","by":[3]}]`)
    expect not office.blocked_by(0).contains(`"merge_waiting"`)
  })
}

test "the backlog says when the person who's needed has left" {
  with_office(office => {
    _ = office.enact([open("A")])
    returned = propose(office.clerk, [move("A", 2)])
    _ = office.enact([close("A")])
    _ = propose(office.supervisor, [open("B")])
    revoke(officer_id)
    expect office.blocked_by(1) == `[{"type":"no_second_officer"}]`

    revoke(clerk_id)
    expect office.blocked_by(0).ends_with(`{"type":"author_has_left"}]`)
    expect reject(office.supervisor, returned).status() == 200
  })
}

test "the backlog says whether there's a supervisor who could bring a file back" {
  with_office(office => {
    _ = office.enact([open("A"), close("A")])
    id = propose(office.supervisor, [reopen("A")])
    expect office.blocked_by(0) == `[{"type":"no_supervisor"}]`
    expect refusal(approve(office.supervisor, id)) == "403 own_proposal"

    _ = scenes.hire("suma", "supervisor")
    expect office.blocked_by(0) == `[{"type":"supervisor"}]`
    revoke(newcomer_id)
    expect office.blocked_by(0) == `[{"type":"no_supervisor"}]`

    expect reject(office.officer, id).status() == 200
    expect office.file("A").text_at("status.closed") == "deceased"
  })
}

test "only supervisors see the backlog" {
  with_office(office => {
    for caller in [office.clerk, office.officer, admin()] {
      expect caller.get("/backlog").status() == 403 and caller.get("/backlog/1").status() == 403
    }

    expect office.supervisor.get("/backlog/9").status() == 404
  })
}

test "a waiting proposal whose author has left only needs its second officer" {
  with_office(office => {
    _ = office.enact([open("L")])
    id = propose(office.clerk, [move("L", 2)])
    revoke(clerk_id)
    expect office.blocked_by(0) == `[{"type":"second_officer"}]`
    expect approve(office.officer, id).status() == 200
  })
}

test "an item's approver comes first, and then contests, merges and unmerges" {
  with_office(office => {
    _ = office.enact([open("D"), open("L"), open("K")])
    _ = office.enact([merge("D", "L")])
    _ = propose(office.clerk, [unmerge("D", "L"), close("L", :opened_in_error)])
    for change in [move("L", 2), merge("K", "L"), unmerge("D", "L")] {
      _ = propose(office.clerk, [change])
    }

    expect office.blocked_by(0)
      == `[{"type":"supervisor"},{"type":"contested","file":"D","field":"status","by":[6]},`
        + `{"type":"contested","file":"L","field":"village","by":[4]},`
        + `{"type":"merge_waiting","file":"L","by":[5]},`
        + `{"type":"unmerge_waiting","file":"L","by":[6]}]`
  })
}
