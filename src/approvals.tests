import json { AsText }
import keys
import random
import sim
import tasks
import server/scenarios
import server/test_db
import ./changes { Change, Merge }
import ./recheck { Reason }
import ./records { FileNumber }
import ./samples { close, merge, move, nominate, open }
import ./scenes { database_accepts, propose, refusal, with_office }

with scenarios
with Keys, keys.KeyChecks = scenes.fake_keys()

test "a merge leaves some proposals alone, redirects some and returns the rest" {
  with_office(office => {
    _ = office.enact([open("A"), open("B"), nominate("A", "N1", 50), open("C")])
    on_survivor = propose(office.clerk, [nominate("A", "N2", 50)])
    moving = propose(office.clerk, [move("B", 2), move("C", 2)])
    nominating = propose(office.clerk, [nominate("B", "N3", 100)])
    _ = office.enact([merge("B", "A")])

    expect office.proposal(nominating).text_at("state") == "returned"
    reason = office.proposal(nominating)
    expect reason.int_at("return_reasons.size") == 1
    expect reason.text_at("return_reasons.0.merged_into") == "A"
    expect reason.json_at("return_reasons.0.was") == `{"nominees":[]}`
    expect reason.text_at("return_reasons.0.now.nominees.0.id_number") == "N1"
    expect refusal(scenes.approve(office.officer, nominating)) == "409 not_waiting"

    // An officer who read it before the merge has to read it again.
    expect office.proposal(moving).json_at("changes") == json.encode([move("A", 2), move("C", 2)])
    expect refusal(scenes.approve(office.officer, moving)) == "409 stale_revision"
    expect scenes.approve(office.officer, moving, revision: 2).json_at("rechecked")
      == json.encode([Rechecked { id: on_survivor, outcome: :still_applies }])
    expect office.file("A").int_at("village") == 2 and office.file("B").int_at("village") == 1
    expect scenes.approve(office.officer, on_survivor).status() == 200
  })
}

test "a proposal follows one merge after another" {
  with_office(office => {
    _ = office.enact([open("A"), open("B"), open("C")])
    id = propose(office.clerk, [close("C")])
    for (duplicate, survivor) in [("C", "B"), ("B", "A")] {
      expect office.enact([merge(duplicate, survivor)]).text_at("rechecked.0.outcome")
        == "redirected"
    }

    expect scenes.approve(office.officer, id, revision: 3).status() == 200
    expect office.file("A").text_at("status.closed") == "deceased"
  })
}

// Two people notice the same pair of files, and each picks a different one to keep.
test "closing a file as opened in error is returned once it's the pensioner's only file" {
  with_office(office => {
    _ = office.enact([open("A"), open("B"), open("C"), nominate("C", "N1", 100)])
    closing = propose(office.supervisor, [close("A", :opened_in_error)])

    // Merging B changes none of A's fields.
    duplicate: FileNumber = each("B", "C")
    expect office.enact([merge(duplicate, "A")]).json_at("rechecked")
      == json.encode([Rechecked { id: closing, outcome: :returned }])
    expect office.proposal(closing).json_at("return_reasons")
      == `[{"type":"error_closure_merged","duplicate":`
        + json.quote(duplicate)
        + `,"survivor":"A"}]`
    expect refusal(scenes.approve(office.officer, closing)) == "409 not_waiting"
    expect office.file("A").text_at("status") == "open"
  })
}

test "a returned proposal stays returned if the value changes back" {
  with_office(office => {
    _ = office.enact([open("A")])
    id = propose(office.clerk, [move("A", 3)])
    _ = office.enact([move("A", 2)])
    _ = office.enact([move("A", 1)])
    expect office.proposal(id).text_at("state") == "returned"
  })
}

test "an edit behind the service's back returns a proposal when it's approved" {
  with_office(office => {
    _ = office.enact([open("A"), open("B")])
    id = propose(office.clerk, [move("A", 2), move("B", 2)])
    expect database_accepts("update pension_file set village_id = 3 where number = 'B'")

    expect refusal(scenes.approve(office.officer, id)) == "409 out_of_date"
    expect office.proposal(id).text_at("state") == "returned"
    expect office.file("A").int_at("village") == 1
  })
}

test "a proposal whose plan doesn't do what its changes say is never approved" {
  sim.allow_panics(1)
  with_office(office => {
    _ = office.enact([open("A")])
    id = propose(office.clerk, [move("A", 2)])
    shown = AsText<List<Change>>([move("A", each(1, 3))])
    expect database_accepts("update proposal set changes = {shown}, revision = 2 where id = {id}")

    expect scenes.approve(office.officer, id, revision: 2).status() == 500
    expect office.file("A").int_at("village") == 1
    expect scenes.reject(office.officer, id, revision: 2).status() == 200
  })
}

test "of two rival proposals that are approved at once, one applies and one is returned" {
  with_office(office => {
    _ = office.enact([open("A"), open("B")])
    ids = [propose(office.clerk, [merge("A", "B")]), propose(office.clerk, [merge("B", "A")])]
    officers = [office.officer, office.supervisor]
    statuses = tasks.map_index(2, i => scenes.approve(officers[i], ids[i]).status())

    expect statuses.sorted() == [200, 409]
    expect ids.map(id => office.proposal(id).text_at("state")).sorted() == ["approved", "returned"]
    expect test_db.rows("select number from pension_file where merged_into is null").size == 1
  })
}

test "an approval that races a withdrawal and a new proposal applies or doesn't, and misses nothing" {
  set_time_limit(2m)
  with_office(office => {
    _ = office.enact([open("A")])
    id = propose(office.clerk, [move("A", 2)])
    replies = simulate(only: [], () => tasks.map_index(3, at => match at {
      0 => scenes.approve(office.officer, id)
      1 => scenes.withdraw(office.clerk, id)
      else => scenes.try_to_propose(office.supervisor, [move("A", 3)])
    }))

    is_approved = replies[0].status() == 200
    expect replies.map(reply => reply.status())
      == if is_approved { [200, 409, 201] } else { [409, 200, 201] }
    expect office.proposal(id).text_at("state")
      == if is_approved { "approved" } else { "withdrawn" }
    village = office.file("A").int_at("village")
    expect village == if is_approved { 2 } else { 1 }

    late = office.proposal(replies[2].int_at("id"))
    expect late.text_at("state")
      == if late.int_at("relies_on.1.was.village") == village { "waiting" } else { "returned" }
  })
}

test "whatever fails, an approval happens whole or not at all, and a retry finishes it" {
  set_time_limit(5m)
  with_office(office => {
    _ = office.enact([open("A"), open("B"), nominate("B", "N1", 50)])
    other = propose(office.clerk, [move("B", 2)])
    id = propose(office.clerk, [merge("B", "A")])
    officer = office.officer.with_header("idempotency-key", "k")
    _ = simulate(() => scenes.approve(officer, id))

    // One statement, so that it's of one moment.
    seen = test_db.rows("""
      select state = 'approved',
        exists (select from pension_file where merged_into = 'A'),
        exists (select from nominee where file_number = 'A'),
        not exists (select from nominee where file_number = 'B'),
        exists (select from reliance where proposal_id = {other} and file_number = 'A')
      from proposal where id = {id}
      """)[0]
    expect seen.all(part => part == seen[0])

    expect scenes.approve(officer, id).text_at("rechecked.0.outcome") == "redirected"
    expect office.proposal(other).int_at("revision") == 2
  })
}

test "an error closure that's proposed as a merge is approved never ends up waiting" {
  set_time_limit(2m)
  with_office(office => {
    _ = office.enact([open("A"), open("B")])
    id = propose(office.clerk, [merge("B", "A")])
    replies = simulate(only: [], () => tasks.map_index(2, at => match at {
      0 => scenes.approve(office.officer, id)
      else => scenes.try_to_propose(office.supervisor, [close("A", :opened_in_error)])
    }))

    expect replies[0].status() == 200
    if replies[1].status() == 201 {
      expect office.proposal(replies[1].int_at("id")).text_at("state") == "returned"
    } else {
      expect refusal(replies[1]) == "409 file_has_duplicates at changes[0]"
    }
  })
}

test "an approval of two merges returns the error closure on each survivor" {
  with_office(office => {
    _ = office.enact([open("A"), open("B"), open("C"), open("D")])
    ids = ["A", "C"][..].map(file => propose(office.clerk, [close(file, :opened_in_error)]))

    expect office.enact([merge("B", "A"), merge("D", "C")]).json_at("rechecked")
      == json.encode(ids.map(id => Rechecked { id, outcome: :returned }))
    expect ids.map(id => office.proposal(id).json_at("return_reasons")) == [
      `[{"type":"error_closure_merged","duplicate":"B","survivor":"A"}]`,
      `[{"type":"error_closure_merged","duplicate":"D","survivor":"C"}]`,
    ]
  })
}

// No file has a nominee, so nothing but the merge shows that a survivor's closure has to go back.
test "each merge of an approval returns the error closures on both of its files, and no others" {
  set_time_limit(2m)
  var rng = random.new(each(0..2))
  count = each(1, 2, 3, 5, 10)
  with_office(office => {
    // Some merges share a survivor, and the last file is in no merge.
    files: List<FileNumber> = List.filled_by(2 * count + 1, at => "F{at}")
    for batch in files.chunks(10) { _ = office.enact(batch.map(file => open(file))) }
    var merges = List.filled_by(count, at => {
      Merge {
        duplicate: files[at],
        survivor: files[count + if rng.below(4) == 0 { 0 } else { at }],
      }
    })

    rng.shuffle(edit merges)

    // With ten merges, more are waiting than are rechecked in one batch.
    waiting = (files + files).map(
      file => (copy file, propose(office.clerk, [close(file, :opened_in_error)]))
    )
    var list = merges.map(each => Change.merge(each))
    if count < 10 { list.insert(rng.below(count + 1), open("NEW")) }
    reply = office.enact(list)

    var returned = List<Rechecked>()
    for (file, id) in waiting {
      own = merges.filter(each => each.duplicate == file or each.survivor == file)
      shown = office.proposal(id)
      expect shown.text_at("state") == if own.is_empty() { "waiting" } else { "returned" }
      expect shown.json_at("return_reasons") == json.encode(
        own.sorted_by(each => each.duplicate[..]).map(each => Reason.error_closure_merged(each))
      )
      if not own.is_empty() { returned.push(Rechecked { id, outcome: :returned }) }
    }

    expect reply.json_at("rechecked") == json.encode(returned)
  })
}
