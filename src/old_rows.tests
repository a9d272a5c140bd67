// The server on rows that only an earlier build would write, such as obsolete proposals.
// A `do` block can't have parameters, so these rows give accounts by their numbers in src/scenes.
import json
import keys
import sql
import server/scenarios { TestClient }
import ./samples { close, merge, move, reopen, unmerge }
import ./scenes {
  Office, approve, clerk_id, column, newcomer_id, refusal, reject, resubmit, standing,
  supervisor_id, with_old_office, withdraw,
}

with scenarios
with Keys, keys.KeyChecks = scenes.fake_keys()

// B is merged into A, and the rest are open.
const files: Sql = """
  insert into pension_file (number, name, born_on, village_id)
  select unnest(array['A', 'B', 'C', 'D', 'F']), 'Asha Devi', '1950-04-02', 1;
  update pension_file set merged_into = 'A' where number = 'B'
  """

// Proposal 1 closes A as opened in error. Proposal 2 merges D into C, and then closes C so. A plan
// has to be written in its proposal's transaction, so this is one statement.
const late_closures: Sql = """
  do $$ begin
  insert into proposal (author_id, state, revision, destinations, return_reasons, changes) values
    (1, 'waiting', 1, array[]::bigint[], '[]',
      '[\{"type": "close", "file": "A", "reason": "opened_in_error"}]'),
    (1, 'waiting', 1, array[]::bigint[], '[]',
      '[\{"type": "merge", "duplicate": "D", "survivor": "C"},
        \{"type": "close", "file": "C", "reason": "opened_in_error"}]');
  insert into reliance
  select id, file, 'status', '\{"status": "open"}', jsonb_build_object('status', becomes::jsonb)
  from (values
    (1, 'A', '\{"closed": "opened_in_error"}'),
    (2, 'C', '\{"closed": "opened_in_error"}'),
    (2, 'D', '\{"merged_into": "C"}')) plan (id, file, becomes);
  insert into reliance
  select 2, file, field, live_value(file, field), null
  from unnest(array['C', 'D']) file, unnest(array['pensioner', 'village', 'nominees']) field;
  end $$
  """

// Approving the proposal gets this refusal and changes no file, and then it can be ended either
// way.
fn expect_refused_until_ended(office: Office, approver: TestClient, id: Int, expected: Str) {
  before = office.clerk.get("/files").body
  expect refusal(approve(approver, id)) == expected
  expect office.clerk.get("/files").body == before
  expect standing(office.proposal(id)) == (200, "waiting", 1)

  if each(true, false) {
    expect standing(withdraw(office.clerk, id)) == (200, "withdrawn", 1)
  } else {
    expect standing(reject(office.officer, id)) == (200, "rejected", 1)
  }
}

test "a waiting error closure of a file with a duplicate is never approved, but can be ended" {
  with_old_office([files, late_closures], office => {
    expect_refused_until_ended(office, office.officer, each(1, 2), "409 file_has_duplicates")
    expect office.file("A").text_at("status") == "open"
  })
}

test "such a closure doesn't follow a merge of another of its files, or hold that up" {
  with_old_office([files, late_closures], office => {
    expect office.enact([merge("D", "F")]).json_at("rechecked") == `[{"id":2,"outcome":"returned"}]`
    expect office.proposal(2).json_at("return_reasons")
      == `[{"type":"error_closure_merged","duplicate":"D","survivor":"C"}]`
    expect resubmit(office.clerk, 2, [close("C", :opened_in_error)]).status() == 200
  })
}

test "a file that was closed as opened in error after a merge stays so until it's reopened" {
  closed: Sql = "update pension_file set close_reason = 'opened_in_error' where number = 'A'"
  with_old_office([files, closed], office => {
    expect office.file("A").text_at("status.closed") == "opened_in_error"
    _ = office.enact([merge("D", "C")])

    _ = office.enact([reopen("A")], by: :supervisor)
    expect office.file("A").text_at("status") == "open"
    expect office.file("B").text_at("status.merged_into") == "A"
    expect refusal(scenes.try_to_propose(office.clerk, [close("A", :opened_in_error)]))
      == "409 file_has_duplicates at changes[0]"
  })
}

test "a merge that an earlier build made can be undone" {
  with_old_office([files, "insert into nominee values ('A', 'SON', 'Ravi', 'son', 30)"], office => {
    _ = office.enact([unmerge("B", "A", ["SON"])], by: :supervisor)
    expect office.file("B").text_at("status") == "open"
    expect office.file("B").text_at("nominees.0.id_number") == "SON"
    expect office.file("A").int_at("nominees.size") == 0
  })
}

// A is closed, and proposal 1 would take B back out of it.
const unmerge_from_closed: Sql = """
  do $$ begin
  update pension_file set close_reason = 'deceased' where number = 'A';
  insert into proposal (author_id, state, revision, destinations, return_reasons, changes)
  values (1, 'waiting', 1, array[]::bigint[], '[]',
    '[\{"type": "unmerge", "duplicate": "B", "survivor": "A", "nominees": [], "grounds": "Two"}]');
  insert into reliance
  select 1, file, field, live_value(file, field),
    case when (file, field) = ('B', 'status') then '\{"status": "open"}'::jsonb end
  from unnest(array['A', 'B']) file, unnest(array['status', 'pensioner', 'village', 'nominees']) field;
  end $$
  """

test "a waiting unmerge from a closed survivor is never approved, but can be ended" {
  with_old_office([files, unmerge_from_closed], office => {
    expect_refused_until_ended(office, office.supervisor, 1, "409 file_closed at changes[0]")
  })
}

// C and F have Meena, and D has Ravi under her id number. Proposal 1 would merge D into C.
const merge_of_two_names: Sql = """
  do $$ begin
  insert into nominee values
    ('C', '123', 'Meena', 'daughter', 50), ('F', '123', 'Meena', 'daughter', 50),
    ('D', '123', 'Ravi', 'son', 50);
  insert into proposal (author_id, state, revision, destinations, return_reasons, changes)
  values (1, 'waiting', 1, array[]::bigint[], '[]',
    '[\{"type": "merge", "duplicate": "D", "survivor": "C"}]');
  insert into reliance
  select 1, file, field, live_value(file, field), case
    when (file, field) = ('D', 'status') then '\{"status": \{"merged_into": "C"}}'::jsonb
    when (file, field) = ('D', 'nominees') then '\{"nominees": []}' end
  from unnest(array['C', 'D']) file, unnest(array['status', 'pensioner', 'village', 'nominees']) field;
  end $$
  """

test "a waiting merge of two names under one id number is never approved, but can be ended" {
  with_old_office([files, merge_of_two_names], office => {
    expect_refused_until_ended(office, office.supervisor, 1, "409 names_differ at changes[0]")
  })
}

test "that merge doesn't follow its survivor into another merge, or hold that up" {
  with_old_office([files, merge_of_two_names], office => {
    expect office.enact([merge("C", "F")]).json_at("rechecked") == `[{"id":1,"outcome":"returned"}]`
    expect office.file("C").text_at("status.merged_into") == "F"
    expect standing(office.proposal(1)) == (200, "returned", 1)
    expect office.proposal(1).int_at("return_reasons.size") == 2
    expect office.proposal(1).text_at("return_reasons.0.field") == "nominees"
    expect office.proposal(1).json_at("return_reasons.1")
      == `{"type":"value_changed","file":"C","field":"status",`
        + `"was":{"status":"open"},"now":{"status":{"merged_into":"F"}}}`
    expect refusal(resubmit(office.clerk, 1, [merge("D", "F")])) == "409 names_differ at changes[0]"
  })
}

test "an old error closure is refused as a whole, even if one of its merges has two names" {
  two_names: Sql = """
    do $$ begin
    insert into nominee values ('C', '123', 'Meena', 'daughter', 50), ('D', '123', 'Ravi', 'son', 50);
    update proposal set revision = 2 where id = 2;
    update reliance set was = live_value(file_number, field) where proposal_id = 2;
    end $$
    """
  with_old_office([files, late_closures, two_names], office => {
    for (id, revision) in [(1, 1), (2, 2)] {
      expect approve(office.officer, id, revision).body
        == `{"error":"it closes a file that has taken in a duplicate as opened in error",`
          + `"code":"file_has_duplicates"}`
    }
  })
}

test "villages that look alike stay usable, and their names are taken" {
  with_old_office(
    [files, "insert into village (name) values ('amlapur'), ('BELGAON ')"],
    office => {
      expect column(office.clerk.get("/villages"), "name")
        == [`"Amlapur"`, `"amlapur"`, `"BELGAON "`]
      _ = office.enact([move("A", 2)])
      expect office.file("A").int_at("village") == 2

      for name in ["AMLAPUR", "Belgaon"] {
        expect refusal(
          office.supervisor.post("/villages", json.object().text("name", name).finish())
        ) == "409 name_taken"
      }
    },
  )
}

// E's pensioner has a name of one zero-width space, and so do its nominee, an account and a
// village. Proposal 1 would open G for another such pensioner.
const invisible_names: Sql = """
  do $$ declare unseen text = chr(8203); begin
  insert into account (name, role) values (unseen, 'clerk');
  insert into village (name) values (unseen);
  insert into pension_file (number, name, born_on, village_id) values ('E', unseen, '1950-04-02', 1);
  insert into nominee values ('E', 'N1', unseen, unseen, 10);
  insert into proposal (author_id, state, revision, destinations, return_reasons, changes)
  values (4, 'waiting', 1, array[1], '[]', jsonb_build_array(jsonb_build_object(
    'type', 'open', 'file', 'G', 'village', 1,
    'pensioner', jsonb_build_object('name', unseen, 'born_on', '1950-04-02'))));
  insert into reliance select 1, 'G', field, null, jsonb_build_object(field, value)
  from jsonb_each(live_value('E', 'status') || live_value('E', 'pensioner')
    || live_value('E', 'village') || '\{"nominees": []}') plan (field, value);
  end $$
  """

test "files, accounts, villages and proposals with invisible names stay usable" {
  with_old_office([invisible_names], office => {
    expect office.file("E").text_at("pensioner.name") == "\u{200b}"
    _ = office.enact([move("E", 2)])
    expect office.file("E").int_at("village") == 2

    expect office.supervisor.get("/backlog/1").text_at("items.0.proposal.author_name") == "\u{200b}"
    expect approve(office.officer, 1).status() == 200
    expect office.clerk.get("/proposals/1/history").status() == 200

    id = scenes.propose(scenes.rehire("unseen", newcomer_id), [merge("E", "G")])
    expect approve(office.officer, id).status() == 200
    expect office.file("G").text_at("nominees.0.relation") == "\u{200b}"

    for (path, count) in [("/files", 2), ("/villages", 2), ("/proposals", 3)] {
      expect office.clerk.get(path).int_at("items.size") == count
    }

    expect scenes.admin().get("/accounts").int_at("items.size") == 4
  })
}

test "a proposal that an earlier build wrote can be handed over, and its writer can't approve it" {
  promotion: Sql = "update account set role = 'officer' where id = {newcomer_id}"
  with_old_office([invisible_names, promotion], office => {
    before = office.proposal(1).body
    expect standing(scenes.hand_over(office.supervisor, 1, clerk_id)) == (200, "waiting", 1)
    expect office.proposal(1).body
      == before.replace("\"author\":{newcomer_id}", "\"author\":{clerk_id}")
    expect refusal(approve(scenes.rehire("unseen", newcomer_id), 1)) == "403 own_proposal"
    expect approve(office.officer, 1).status() == 200
  })
}

// The supervisor proposed moving C and D, and handed each to the clerk, who resubmitted it.
// Proposal 1 is waiting, and the supervisor has approved proposal 2.
const resubmitted_moves: Sql = """
  do $$ begin
  insert into village (name) values ('Belgaon');
  insert into proposal (author_id, writer_id, state, revision, destinations, return_reasons, changes)
  select 1, 1, 'waiting', 2, array[2], '[]',
    jsonb_build_array(jsonb_build_object('type', 'move', 'file', file, 'village', 2))
  from unnest(array['C', 'D']) file;
  insert into reliance
  select id, changes -> 0 ->> 'file', field, live_value(changes -> 0 ->> 'file', field),
    case field when 'village' then '\{"village": 2}'::jsonb end
  from proposal, unnest(array['status', 'village']) field;
  insert into history (proposal_id, action, actor, from_id, to_id, revision, changes, return_reasons)
  select id, action, actor, from_id, to_id, entry.revision, changes, '[]' from proposal, (values
    ('proposed', 3, null, null, 1),
    ('returned', 2, null, null, 1),
    ('handed_over', 3, 3, 1, 1),
    ('resubmitted', 1, null, null, 2)) entry (action, actor, from_id, to_id, revision);
  end $$
  """

const approval_by_proposer: Sql = """
  with moved as (update pension_file set village_id = 2 where number = 'D')
  update proposal set state = 'approved', decided_by = {supervisor_id} where id = 2
  """

test "whoever first proposed an old proposal can't approve it, but an approval that they gave stands" {
  with_old_office(
    [files, resubmitted_moves, approval_by_proposer],
    build: :with_first_handovers,
    office => {
      expect refusal(approve(office.supervisor, 1, revision: 2)) == "403 own_proposal"
      expect approve(office.officer, 1, revision: 2).status() == 200

      expect standing(office.proposal(2)) == (200, "approved", 2)
      expect office.proposal(2).int_at("decided_by") == supervisor_id
        and office.file("D").int_at("village") == 2
    },
  )
}
