import json { AsText }
import keys
import sql
import server/scenarios
import ./changes { Change }
import ./samples { close, merge, move, nominate, open, remove, reopen }
import ./scenes {
  clerk_id, database_accepts, officer_id, propose, refusal, rule_broken_by, supervisor_id,
  with_office,
}

with scenarios
with Keys, keys.KeyChecks = scenes.fake_keys()

fn handover_entry(id: Int, from: Int, to: Int) -> sql.Statement {
  """
    insert into history (proposal_id, action, actor, from_id, to_id, revision, changes, return_reasons)
    select id, 'handed_over', {supervisor_id}, {from}, {to}, revision, changes, return_reasons
    from proposal where id = {id}
    """
}

test "the database refuses a write that breaks a rule, whoever sends it" {
  with_office(office => {
    _ = office.enact([open("A"), nominate("A", "N1", 60), open("B"), close("B")])
    _ = propose(office.clerk, [close("A")])

    expect rule_broken_by([
      "update proposal set state = 'approved', decided_by = {clerk_id} where id = 2",
    ]) == "decided_by_another"
    expect rule_broken_by(["update proposal set state = 'approved' where id = 2"])
      == "decided_by_someone"
    expect rule_broken_by([
      handover_entry(2, from: clerk_id, to: supervisor_id),
      "update proposal set author_id = {supervisor_id}, revision = 2 where id = 2",
    ]) == "rewrites_need_a_new_revision"
    expect database_accepts(
      "update proposal set state = 'rejected', decided_by = {officer_id} where id = 2"
    )
    expect rule_broken_by([
      "update proposal set state = 'waiting', decided_by = null, revision = 2 where id = 2",
    ]) == "decisions_stay_final"

    expect rule_broken_by(["insert into nominee values ('A', 'N2', 'Mira', 'wife', 41)"])
      == "shares_fit"
    expect database_accepts("insert into nominee values ('A', 'N2', 'Mira', 'wife', 40)")

    expect rule_broken_by(["update pension_file set close_reason = null where number = 'B'"])
      == "only_supervisors_restore_files"
    expect database_accepts("update pension_file set village_id = 2 where number = 'A'")
  })
}

test "the database keeps who wrote a proposal" {
  with_office(office => {
    _ = propose(office.clerk, [open("A")])
    expect rule_broken_by(["update proposal set writer_id = {supervisor_id}, revision = 2"])
      == "writers_change_by_resubmitting"

    expect scenes.hand_over(office.supervisor, 1, officer_id).status() == 200
    expect rule_broken_by(["update proposal set writer_id = null, revision = 2"])
      == "writers_change_by_resubmitting"
    expect rule_broken_by(["update proposal set state = 'approved', decided_by = {clerk_id}"])
      == "not_approved_by_writer"
  })
}

test "the database lets nobody approve a proposal that they ever wrote" {
  with_office(office => {
    _ = office.enact([open("A")])
    id = propose(office.supervisor, [nominate("A", "SON", 10)])
    for (account, colleague) in [(officer_id, office.officer), (clerk_id, office.clerk)] {
      _ = office.enact([nominate("A", "N{account}", 10)])
      expect scenes.hand_over(office.supervisor, id, account).status() == 200
      expect scenes.resubmit(colleague, id, [nominate("A", "SON", 10)]).status() == 200
    }

    writer = each(officer_id, supervisor_id)
    expect rule_broken_by([
      "insert into nominee values ('A', 'SON', 'Ravi', 'son', 10)",
      "update proposal set state = 'approved', decided_by = {writer} where id = {id}",
    ]) == "no_writer_ever_approves"
    expect database_accepts(
      "update proposal set state = 'rejected', decided_by = {writer} where id = {id}"
    )
  })
}

test "the database lets a handover alter nothing but a pending proposal's author" {
  with_office(office => {
    _ = office.enact([open("A")])
    _ = propose(office.clerk, [move("A", 2)])
    entry = handover_entry(2, from: clerk_id, to: officer_id)
    handing: sql.Statement = "update proposal set author_id = {officer_id} where id = 2"

    other = AsText<List<Change>>([move("A", 3)])
    rewrites: List<sql.Statement> = [
      "update proposal set author_id = {officer_id}, changes = {other} where id = 2",
      "update proposal set author_id = {officer_id}, state = 'withdrawn' where id = 2",
      "update proposal set author_id = {officer_id}, destinations = array[3] where id = 2",
      "update proposal set author_id = {officer_id}, return_reasons = '[0]' where id = 2",
      "update proposal set author_id = {officer_id}, proposed_at = '2020-01-01' where id = 2",
    ]
    for rewrite in rewrites {
      expect rule_broken_by([entry, rewrite]) == "rewrites_need_a_new_revision"
    }

    replans: List<sql.Statement> = [
      "update reliance set becomes = null where proposal_id = 2",
      "delete from reliance where proposal_id = 2 and field = 'status'",
      "insert into reliance values (2, 'C', 'status', null, null)",
    ]
    for replan in replans {
      expect rule_broken_by([handing, replan, entry]) == "handovers_change_no_plan"
    }

    expect rule_broken_by([
      handover_entry(1, from: clerk_id, to: supervisor_id),
      "update proposal set author_id = {supervisor_id} where id = 1",
    ]) == "decisions_stay_final"
    expect rule_broken_by([entry, handing]) is none
  })
}

test "the database has each handover in the history, and lets no entry change" {
  with_office(office => {
    id = propose(office.clerk, [open("A")])
    handing: sql.Statement = "update proposal set author_id = {officer_id}"
    expect rule_broken_by([handing]) == "handovers_are_in_the_history"
    for (from, to) in [(clerk_id, supervisor_id), (supervisor_id, officer_id)] {
      expect rule_broken_by([handover_entry(id, from, to), handing])
        == "handovers_are_in_the_history"
    }

    for to in [officer_id, clerk_id] {
      expect scenes.hand_over(office.supervisor, id, to).status() == 200
    }

    expect rule_broken_by([handing]) == "handovers_are_in_the_history"

    expect rule_broken_by(["update history set actor = {officer_id}"]) == "history_never_changes"
    expect rule_broken_by(["delete from history"]) == "history_is_kept"
  })
}

test "the database keeps a closed or merged file as it is, with its nominees" {
  with_office(office => {
    _ = office.enact([
      open("OPEN"),
      nominate("OPEN", "N1", 10),
      open("CLOSED"),
      nominate("CLOSED", "N2", 10),
      open("MERGED"),
    ])

    // The approval that ends a file may still change its nominees.
    _ = office.enact([
      remove("CLOSED", "N2"),
      nominate("CLOSED", "N3", 10),
      close("CLOSED"),
      nominate("MERGED", "N4", 10),
      merge("MERGED", "OPEN"),
    ])
    _ = office.enact([open("EMPTY"), close("EMPTY")])

    for file in ["CLOSED", "MERGED", "EMPTY"] {
      expect rule_broken_by(["insert into nominee values ({file}, 'N9', 'Mira', 'wife', 1)"])
        == "only_open_files_change_nominees"
      expect rule_broken_by(["update nominee set file_number = {file} where id_number = 'N1'"])
        == "only_open_files_change_nominees"
      expect rule_broken_by(["update pension_file set village_id = 2 where number = {file}"])
        == "only_supervisors_restore_files"
    }

    for file in ["MERGED", "EMPTY"] {
      expect rule_broken_by(["delete from pension_file where number = {file}"]) == "files_are_kept"
    }

    // Writing the file's row too doesn't pass for closing it.
    expect rule_broken_by([
      "update pension_file set name = name where number = 'CLOSED'",
      "delete from nominee where id_number = 'N3'",
    ]) == "only_supervisors_restore_files"

    expect rule_broken_by(["update nominee set share = 20 where id_number = 'N3'"])
      == "only_open_files_change_nominees"
    expect rule_broken_by(["update nominee set file_number = 'OPEN' where id_number = 'N3'"])
      == "only_open_files_change_nominees"
    expect rule_broken_by(["delete from nominee where id_number = 'N3'"])
      == "only_open_files_change_nominees"
    expect office.file("CLOSED").text_at("nominees.0.id_number") == "N3"

    expect database_accepts("insert into nominee values ('OPEN', 'N9', 'Mira', 'wife', 1)")
    expect database_accepts("update nominee set share = 20 where id_number = 'N1'")
    expect database_accepts("delete from nominee where id_number = 'N1'")
  })
}

test "the database lets a file come back only as a supervisor approves that" {
  with_office(office => {
    _ = office.enact([open("A"), close("A"), open("B"), close("B")])
    id = propose(office.clerk, [reopen("A")])
    opening: sql.Statement = "update pension_file set close_reason = null where number = 'A'"
    by_officer: sql.Statement =
      "update proposal set state = 'approved', decided_by = {officer_id} where id = {id}"
    by_supervisor: sql.Statement =
      "update proposal set state = 'approved', decided_by = {supervisor_id} where id = {id}"
    refused: List<List<sql.Statement>> = [
      [opening],
      [opening, by_officer],
      [
        opening,
        "update proposal set state = 'rejected', decided_by = {supervisor_id} where id = {id}",
      ],
      [opening, by_supervisor, "update pension_file set close_reason = null where number = 'B'"],
    ]
    for statements in refused {
      expect rule_broken_by(statements) == "only_supervisors_restore_files"
    }

    expect rule_broken_by([opening, by_supervisor]) is none

    // That approval is used up.
    _ = office.enact([close("A")])
    expect rule_broken_by([opening]) == "only_supervisors_restore_files"
  })
}

test "the database lets a file that stays closed change only as a supervisor brings it back" {
  with_office(office => {
    _ = office.enact([open("A"), nominate("A", "N1", 10), close("A"), open("B"), close("B")])
    id = propose(office.clerk, [reopen("A"), remove("A", "N1"), close("A")])
    writing: sql.Statement = "update pension_file set name = name where number = 'A'"
    removing: sql.Statement = "delete from nominee"
    by_officer: sql.Statement =
      "update proposal set state = 'approved', decided_by = {officer_id} where id = {id}"
    by_supervisor: sql.Statement =
      "update proposal set state = 'approved', decided_by = {supervisor_id} where id = {id}"
    others: List<sql.Statement> = [
      "update pension_file set name = name where number = 'B'",
      "update pension_file set close_reason = 'opened_in_error' where number = 'A'",
      "update pension_file set close_reason = null, merged_into = 'B' where number = 'A'",
    ]
    for other in others {
      expect rule_broken_by([writing, removing, other, by_supervisor])
        == "only_supervisors_restore_files"
    }

    expect rule_broken_by([writing, removing, by_officer]) == "only_supervisors_restore_files"
    expect rule_broken_by([removing, by_supervisor]) == "only_open_files_change_nominees"
    expect rule_broken_by([writing, removing, by_supervisor]) is none

    // That approval is used up.
    expect rule_broken_by([writing]) == "only_supervisors_restore_files"

    // Nor does it do to approve a proposal that names the file, and doesn't bring it back.
    _ = office.enact([open("C")])
    closing = propose(office.clerk, [close("C")])
    expect rule_broken_by([
      "update pension_file set close_reason = 'deceased' where number = 'C'",
      "update pension_file set village_id = 2 where number = 'C'",
      "update proposal set state = 'approved', decided_by = {supervisor_id} where id = {closing}",
    ]) == "only_supervisors_restore_files"
  })
}

test "the database lets no file that has a duplicate be closed as opened in error" {
  with_office(office => {
    _ = office.enact([open("A"), open("B"), open("C"), merge("B", "A")])
    expect rule_broken_by([
      "update pension_file set close_reason = 'opened_in_error' where number = 'A'",
    ]) == "survivors_are_not_errors"
    expect rule_broken_by([
      "insert into pension_file values ('D', 'Asha', '1950-04-02', 1, 'opened_in_error', null)",
      "update pension_file set merged_into = 'D' where number = 'C'",
    ]) == "new_survivors_are_not_errors"

    _ = office.enact([close("A", :ineligible), close("C", :opened_in_error)])
    _ = office.enact([open("D"), close("D", :opened_in_error)])
  })
}

test "the database never frees a file's number" {
  with_office(office => {
    _ = office.enact([open("A")])
    expect rule_broken_by(["delete from pension_file where number = 'A'"]) == "files_are_kept"
    expect rule_broken_by(["update pension_file set number = 'B' where number = 'A'"])
      == "files_keep_their_numbers"
  })
}

test "the database lets nothing that an officer read change under the same revision" {
  with_office(office => {
    _ = office.enact([open("A"), open("B")])
    _ = (propose(office.clerk, [move("A", 2)]), propose(office.clerk, [move("B", 2)]))
    _ = office.enact([move("B", 3)])  // This returns proposal 3.
    _ = office.enact([move("B", 1)])  // And this makes its values live again.

    other = AsText<List<Change>>([move("A", 3)])
    rewrites: List<sql.Statement> = [
      "update proposal set changes = {other} where id = 2",
      "update proposal set changes = {other}, revision = 0 where id = 2",
      "update proposal set changes = {other} where id = 3",
      "update proposal set state = 'waiting' where id = 3",
      "update proposal set changes = {other}, state = 'rejected', decided_by = {officer_id} where id = 2",
      "update proposal set revision = 2, state = 'rejected', decided_by = {officer_id} where id = 2",
    ]
    for rewrite in rewrites {
      expect rule_broken_by([rewrite]) == "rewrites_need_a_new_revision"
    }

    replan: sql.Statement = "update reliance set becomes = jsonb_build_object('village', 3) where proposal_id = 2 and field = 'village'"
    replans: List<sql.Statement> = [
      replan,
      "delete from reliance where proposal_id = 2 and field = 'status'",
      "delete from reliance where proposal_id = 1",
      "insert into reliance values (2, 'C', 'status', null, null)",
    ]
    for each in replans {
      expect rule_broken_by([each]) == "plans_change_with_the_revision"
    }

    expect rule_broken_by(["update proposal set state = state where id = 2", replan])
      == "rewrites_need_a_new_revision"
    expect rule_broken_by(["update proposal set state = 'returned' where id = 2", replan])
      == "plans_change_with_the_revision"

    expect rule_broken_by([
      "update proposal set changes = {other}, revision = 2 where id = 2",
      replan,
    ]) is none
    expect refusal(scenes.approve(office.officer, 2)) == "409 stale_revision"
    expect scenes.reject(office.officer, 2, revision: 2).status() == 200
  })
}

test "the database refuses an approval that's partly made, or leaves a proposal on an old value" {
  with_office(office => {
    _ = office.enact([open("A"), open("B")])
    _ = propose(office.clerk, [move("A", 2), nominate("B", "N1", 10)])
    _ = (propose(office.clerk, [move("A", 3)]), propose(office.clerk, [merge("B", "A")]))
    _ = propose(office.clerk, [move("B", 3)])  // This one isn't upset.

    // Each step of approving proposal 2, and the rule that's broken if it's left out.
    steps: List<(sql.Statement, Text)> = [
      ("update pension_file set village_id = 2 where number = 'A'", "approvals_apply_whole"),
      ("insert into nominee values ('B', 'N1', 'Ravi', 'son', 10)", "approvals_apply_whole"),
      ("update proposal set state = 'returned' where id = 3", "approvals_leave_nothing_stale"),
      ("update proposal set state = 'returned' where id = 4", "approvals_leave_nothing_stale"),
    ]
    decide: sql.Statement =
      "update proposal set state = 'approved', decided_by = {officer_id} where id = 2"
    for left_out, step in steps {
      var statements = steps.map(each => copy each.0)
      statements[left_out] = decide
      expect rule_broken_by(statements) == step.1
    }

    expect rule_broken_by(steps.map(each => copy each.0) + [decide]) is none
    expect rule_broken_by(["update proposal set state = 'waiting', revision = 2 where id = 3"])
      == "proposals_wait_on_live_values"
  })
}

test "an approval that the database refuses at the commit gets 500, and leaves no trace" {
  with_office(office => {
    id = propose(office.clerk, [open("A")])

    // The server skips a member that it doesn't know, so it won't write all that this plan says.
    expect rule_broken_by([
      "update proposal set revision = 2",
      """
        update reliance set becomes = jsonb_set(becomes, array['pensioner', 'title'], '"Smt"')
        where field = 'pensioner'
        """,
    ]) is none

    expect scenes.approve(office.officer, id, revision: 2).status() == 500
    expect office.file("A").status() == 404 and office.proposal(id).text_at("state") == "waiting"

    // Text that Postgres can't store is still the caller's fault.
    expect office.officer.post("/proposals/{id}/reject", `{"revision":2,"note":"a\u0000"}`).status()
      == 400
  })
}
