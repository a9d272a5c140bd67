import keys
import server/scenarios { anonymous }
import server/test_db
import ./samples { close, merge, move, nominate, nominate_as, open, remove }
import ./scenes {
  admin, approve, clerk_id, hire, officer_id, propose, refusal, reject, resubmit, standing,
  try_to_propose, with_office, withdraw,
}

with scenarios
with Keys, keys.KeyChecks = scenes.fake_keys()

test "a proposal waits, shows what it would do, and leaves the live records alone" {
  with_office(office => {
    list = [open("A"), nominate("A", "N1", 40), move("A", 2)]
    shown = office.officer.get("/proposals/{propose(office.clerk, list)}")
    expect shown.text_at("state") == "waiting" and shown.int_at("author") == clerk_id
    expect shown.json_at("changes") == json.encode(list)
    expect shown.json_at("relies_on.3") == `{"file":"A","field":"village","becomes":{"village":2}}`
    expect test_db.rows("select * from pension_file").is_empty()

    expect office.officer.get("/proposals/9").status() == 404
    expect try_to_propose(anonymous(), list).status() == 401
    expect try_to_propose(admin(), list).status() == 403
  })
}

test "a proposal is refused whole if one of its changes can't be made" {
  with_office(office => {
    expect refusal(try_to_propose(office.clerk, [open("A"), move("B", 2)]))
      == "409 no_such_file at changes[1]"
    expect refusal(try_to_propose(office.clerk, [open("A", village: 9)]))
      == "409 no_such_village at changes[0]"
    expect test_db.rows("select * from proposal").is_empty()
  })
}

test "a malformed proposal gets 400" {
  with_office(office => {
    body = json.object().put("changes", [open("A"), nominate("A", "N1", 40)]).finish()
    for (good, bad) in [
      ("1950", "2028"),
      ("1950", "0000"),
      (`"A"`, `"a"`),
      ("40", "0"),
      ("Ravi", `\u0000`),
      ("open", "erase"),
    ] {
      expect office.clerk.post("/proposals", body.replace(good, bad)).status() == 400
    }

    expect try_to_propose(office.clerk, []).status() == 400
    expect try_to_propose(office.clerk, List.filled(11, open("A"))).status() == 400
  })
}

test "an approval makes all of a proposal's changes, once" {
  with_office(office => {
    id = propose(office.clerk, [
      open("B"),
      nominate("B", "N1", 40),
      open("A"),
      merge("B", "A"),
      move("A", 2),
    ])
    expect office.file("A").status() == 404
    expect approve(office.officer, id).text_at("state") == "approved"
    expect office.file("A").int_at("village") == 2
    expect office.file("A").text_at("nominees.0.id_number") == "N1"
    expect office.file("B").text_at("status.merged_into") == "A"

    expect refusal(approve(office.supervisor, id)) == "409 not_waiting"
    expect office.proposal(id).int_at("decided_by") == officer_id
  })
}

test "it takes a second officer, who has read this revision" {
  with_office(office => {
    for author in [office.officer, office.supervisor] {
      expect refusal(approve(author, propose(author, [open("A")]))) == "403 own_proposal"
    }

    id = propose(office.clerk, [open("A")])
    for caller in [office.clerk, hire("chitra", "clerk"), admin()] {
      expect approve(caller, id).status() == 403
    }

    expect refusal(approve(office.officer, id, revision: 2)) == "409 stale_revision"
    expect office.officer.post("/proposals/{id}/approve", "\{}").status() == 400
    expect office.file("A").status() == 404
  })
}

test "only its author resubmits a returned proposal, which then relies on the new values" {
  with_office(office => {
    _ = office.enact([open("A")])
    id = propose(office.clerk, [nominate("A", "N1", 60)])
    expect refusal(resubmit(office.clerk, id, [move("A", 2)])) == "409 not_returned"
    _ = office.enact([nominate("A", "N2", 50)])

    expect refusal(resubmit(office.officer, id, [nominate("A", "N1", 50)])) == "403 not_author"
    expect refusal(resubmit(office.clerk, id, [nominate("A", "N1", 60)]))
      == "409 shares_too_large at changes[0]"
    expect resubmit(office.clerk, id, [nominate("A", "N1", 50)]).text_at("state") == "waiting"
    expect office.proposal(id).int_at("return_reasons.size") == 0

    expect refusal(approve(office.officer, id, revision: 1)) == "409 stale_revision"
    expect approve(office.officer, id, revision: 2).status() == 200
    expect office.file("A").int_at("nominees.size") == 2
  })
}

test "a second officer rejects a proposal, with a note for its author" {
  with_office(office => {
    id = propose(office.officer, [open("A")])
    expect reject(office.clerk, id).status() == 403
    expect refusal(reject(office.officer, id)) == "403 own_proposal"
    expect refusal(reject(office.supervisor, id, revision: 2)) == "409 stale_revision"
    expect office.supervisor.post("/proposals/{id}/reject", `{"revision":1,"note":" "}`).status()
      == 400
    expect reject(office.supervisor, id).text_at("state") == "rejected"

    expect office.officer.get("/proposals/{id}/history").text_at("items.1.note") == "No certificate"
    expect approve(office.supervisor, id).status() == 409
    expect refusal(withdraw(office.officer, id)) == "409 finished"
    expect office.file("A").status() == 404
  })
}

test "only its author withdraws a proposal" {
  with_office(office => {
    id = propose(office.clerk, [open("A")])
    expect refusal(withdraw(office.supervisor, id)) == "403 not_author"
    expect withdraw(office.clerk, id).text_at("state") == "withdrawn"
    expect approve(office.officer, id).status() == 409
      and reject(office.officer, id).status() == 409
    expect office.enact([open("A")]).int_at("rechecked.size") == 0
  })
}

test "proposals are found by state, author and file" {
  with_office(office => {
    _ = office.enact([open("A"), open("B")])
    _ = (propose(office.clerk, [move("B", 2)]), propose(office.officer, [move("A", 2)]))
    for (query, ids) in [
      ("", "123"),
      ("state=waiting", "23"),
      ("author={clerk_id}", "12"),
      ("file=A&state=waiting", "3"),
    ] {
      expect scenes.column(office.clerk.get("/proposals?{query}"), "id").join("") == ids
    }

    expect office.clerk.get("/proposals?state=lost").status() == 400
  })
}

test "a file takes no more proposals while 25 are waiting on it" {
  with_office(office => {
    ids = List.filled_by(25, _ => propose(office.clerk, [open("A")]))
    expect refusal(try_to_propose(office.clerk, [open("B"), open("A")])) == "409 too_many_waiting"
    _ = withdraw(office.clerk, ids[0])
    expect try_to_propose(office.clerk, [open("B"), open("A")]).status() == 201
  })
}

test "a file that has taken in a duplicate can't be closed as opened in error" {
  with_office(office => {
    _ = office.enact([open("A"), open("B"), open("C"), open("D")])
    _ = office.enact([merge("B", "A")])
    expect refusal(try_to_propose(office.clerk, [close("A", :opened_in_error)]))
      == "409 file_has_duplicates at changes[0]"
    for change in [close("A", :ineligible), close("C", :opened_in_error)] {
      expect try_to_propose(office.clerk, [change]).status() == 201
    }

    expect refusal(try_to_propose(office.clerk, [merge("D", "C"), close("C", :opened_in_error)]))
      == "409 file_has_duplicates at changes[1]"
  })
}

test "an error closure that a merge returned can only be resubmitted with another reason" {
  with_office(office => {
    _ = office.enact([open("A"), open("B")])
    id = propose(office.clerk, [close("A", :opened_in_error)])
    _ = office.enact([merge("B", "A")])

    expect refusal(resubmit(office.clerk, id, [close("A", :opened_in_error)]))
      == "409 file_has_duplicates at changes[0]"
    expect standing(office.proposal(id)) == (200, "returned", 1)
    expect standing(resubmit(office.clerk, id, [close("A", :left_district)])) == (200, "waiting", 2)
  })
}

test "a death can be reported, once, on a file that takes no other proposal" {
  with_office(office => {
    _ = office.enact([open("A"), open("B")])
    moves = List.filled_by(25, _ => propose(office.clerk, [move("A", 2)]))
    others: List<List<Change>> = [
      [move("A", 3)],
      [close("A", :ineligible)],
      [close("A", :deceased), move("B", 2)],
    ]
    for list in others {
      expect refusal(try_to_propose(office.clerk, list)) == "409 too_many_waiting"
    }

    report = try_to_propose(office.clerk, [close("A", :deceased)])
    expect report.status() == 201
    expect refusal(try_to_propose(office.clerk, [close("A", :deceased)])) == "409 too_many_waiting"

    expect approve(office.officer, report.int_at("id")).json_at("rechecked")
      == json.encode(moves.map(id => Rechecked { id, outcome: :returned }))
    expect office.file("A").text_at("status.closed") == "deceased"
  })
}

test "a proposal can be returned and resubmitted again and again" {
  with_office(office => {
    for name in ["Dhanora", "Erandol"] {
      _ = office.supervisor.post("/villages", json.object().text("name", name).finish())
    }

    _ = office.enact([open("A")])
    id = propose(office.clerk, [move("A", 5)])
    for village in 2..=4 {
      _ = office.enact([move("A", village)])
      expect standing(office.proposal(id)) == (200, "returned", village - 1)
      expect standing(resubmit(office.clerk, id, [move("A", 5)])) == (200, "waiting", village)
    }

    expect approve(office.officer, id, revision: 4).status() == 200
    expect office.file("A").int_at("village") == 5
  })
}

test "a proposal with a long past can still be resubmitted, and then ended in any way" {
  set_time_limit(2m)
  ending: State = each(:approved, :rejected, :withdrawn)
  with_office(office => {
    _ = office.enact([open("F0")])
    id = propose(office.clerk, [move("F0", 3)])

    // Each round raises the revision by a redirect, and then by resubmitting 1 to 10 changes.
    for round in 1..=20 {
      (duplicate, file): (FileNumber, FileNumber) = ("F{round - 1}", "F{round}")
      _ = office.enact([open(file, village: 2 - round % 2), merge(duplicate, file)])
      expect standing(office.proposal(id)) == (200, "waiting", 2 * round)
      _ = office.enact([move(file, 1 + round % 2)])
      list = List.filled_by(round % 10, at => nominate(file, "N{at}", 1)) + [move(file, 3)]
      expect standing(resubmit(office.clerk, id, list)) == (200, "waiting", 2 * round + 1)
    }

    reply = match ending {
      :approved => approve(office.officer, id, revision: 41)
      :rejected => reject(office.officer, id, revision: 41)
      else => withdraw(office.clerk, id)
    }

    expect standing(reply) == (200, ending.name, 41)
  })
}

test "a merge is refused if one id number has two names, until the wrong entry is put right" {
  with_office(office => {
    _ = office.enact([open("L"), nominate_as("L", "Meena", "daughter", "123", 50)])
    _ = office.enact([open("D"), nominate("D", "123", 50), open("K"), nominate("K", "123", 40)])
    expect refusal(try_to_propose(office.clerk, [merge("D", "L")]))
      == "409 names_differ at changes[0]"
    expect refusal(try_to_propose(office.clerk, [merge("K", "L")]))
      == "409 shares_differ at changes[0]"

    _ = office.enact([remove("D", "123"), nominate("D", "124", 50), merge("D", "L")])
    expect [0, 1][..].map(at => office.file("L").text_at("nominees.{at}.name")) == ["Meena", "Ravi"]
  })
}

test "a merge takes one name that's typed two ways for one nominee, whatever their relations" {
  with_office(office => {
    _ = office.enact([open("L"), nominate_as("L", "Ravi Das", "son", "123", 50)])
    _ = office.enact([open("D"), nominate_as("D", "RAVI  DAS", "stepson", "123", 50)])
    before = office.file("L").body
    _ = office.enact([merge("D", "L")])
    expect office.file("L").body == before
  })
}

test "a redirected proposal is found under the survivor, and no longer under the duplicate" {
  with_office(office => {
    _ = office.enact([open("D"), open("L")])
    moving = propose(office.clerk, [move("D", 2)])
    merging = office.enact([merge("D", "L")]).int_at("id")
    expect scenes.column(office.clerk.get("/proposals?file=L"), "id")
      == ["1", "{moving}", "{merging}"]
    expect scenes.column(office.clerk.get("/proposals?file=D"), "id") == ["1", "{merging}"]
  })
}
