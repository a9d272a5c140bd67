// Keeps proposals in their tables. A plan has a row for each value that it relies on, so that the
// proposals on a file can be found.
import error
import json { AsText, Json }
import sql { Row }
import server/db { Page, Tx }
import server/http
import server/row
import ./access { AccountId }
import ./changes { Change }
import ./history { Event }
import ./plans { Plan, Reliance }
import ./proposals { Proposal, State }
import ./recheck { Reason }
import ./records { Field, FileNumber, Slot, Value }

data ProposalRow is Row {
  id: Int,
  author_id: AccountId,
  writers: List<AccountId>,
  state: State,
  revision: Int,
  changes: AsText<List<Change>>,
  return_reasons: AsText<List<Reason>>,
  decided_by: AccountId?,
}

data RelianceRow is Row {
  proposal_id: Int,
  file_number: FileNumber,
  field: Field,
  was: AsText<Value>?,
  becomes: AsText<Value>?,
}

// Fails with 404 if there's no such proposal.
pub fn load(edit tx: Tx, id: Int) -> Proposal {
  var found = load_all(edit tx, [id])
  error.found(found.pop())
}

pub fn load_all(edit tx: Tx, ids: [Int]) -> List<Proposal> {
  var plan_of = Map<Int, Plan>()
  reliances = tx.all<RelianceRow>(
    "select * from reliance where proposal_id = any({ids}) order by file_number, field"
  )
  for each in reliances {
    plan_of.get_or_insert(each.proposal_id, Map())[
      Slot { file: each.file_number, field: each.field }
    ] = Reliance { was: each.was?.value, becomes: each.becomes?.value }
  }

  rows = tx.all<ProposalRow>("""
    select *, array(select account_id from proposal_writer where proposal_id = proposal.id) as writers
    from proposal where id = any({ids}) order by id
    """)
  rows.map(each => Proposal {
    id: each.id,
    author: each.author_id,
    writers: each.writers,
    state: each.state,
    revision: each.revision,
    changes: each.changes.value,
    plan: plan_of.swap_remove(each.id) else panic("every change relies on something"),
    return_reasons: each.return_reasons.value,
    decided_by: each.decided_by,
  })
}

pub fn add(edit tx: Tx, author: AccountId, take list: List<Change>, take plan: Plan) -> Proposal {
  id = row.required(tx.execute_one<Int>("""
    insert into proposal (author_id, writer_id, state, revision, changes, destinations, return_reasons)
    values ({author}, {author}, 'waiting', 1, {AsText(list)}, {destinations(list)}::bigint[], '[]')
    returning id
    """))
  add_reliances(edit tx, id, plan)
  added = Proposal { id, author, writers: [author], changes: list, plan }
  history.record(edit tx, added, Event { action: :proposed, actor: author })
  added
}

// It's the event's entry that saves a new writer, and not `after.writers` (see src/history). So
// each caller has to prove that the two agree.
pub fn save(edit tx: Tx, before: Proposal, after: Proposal, event: Event) {
  proved require after.writers
    == if event.writer() is some(writer) { before.writers + [writer] } else { before.writers }

  history.record(edit tx, after, event)
  tx.must_change("""
    update proposal set author_id = {after.author},
      writer_id = coalesce({event.writer()}, writer_id, author_id),
      state = {after.state}, revision = {after.revision},
      changes = {AsText(after.changes)}, destinations = {destinations(after.changes)}::bigint[],
      return_reasons = {AsText(after.return_reasons)}, decided_by = {after.decided_by}
    where id = {before.id}
    """)

  if after.plan != before.plan {
    tx.execute("delete from reliance where proposal_id = {before.id}")
    add_reliances(edit tx, before.id, after.plan)
  }
}

// The ids of the proposals that are waiting on any of these files, oldest first.
pub fn waiting_on(edit tx: Tx, files: [FileNumber]) -> List<Int> {
  tx.all<Int>("""
    select id from proposal
    where state = 'waiting' and id in (select proposal_id from reliance where file_number = any({files}))
    order by id
    """)
}

// The ids of the returned proposals that name any of these files, oldest first.
pub fn returned_on(edit tx: Tx, files: [FileNumber]) -> List<Int> {
  if files.is_empty() { return [] }
  tx.all<Int>("""
    select id from proposal
    where state = 'returned' and id in (select proposal_id from reliance where file_number = any({files}))
    order by id
    """)
}

// Whether a proposal of just these changes is waiting.
pub fn is_waiting(edit tx: Tx, list: [Change]) -> Bool {
  tx.one<Int>("""
    select id from proposal
    where state = 'waiting' and changes = {AsText<List<Change>>(list)}
      and id in (select proposal_id from reliance where file_number = any({changes.files_of(list)}))
    limit 1
    """)
    is not none
}

fn destinations(list: [Change]) -> List<Int> { list.filter_map(change => change.destination()) }

fn add_reliances(edit tx: Tx, id: Int, plan: Plan) {
  for slot, each in plan {
    tx.execute("""
      insert into reliance (proposal_id, file_number, field, was, becomes)
      values ({id}, {slot.file}, {slot.field}, {json.as_text(each.was)}, {json.as_text(each.becomes)})
      """)
  }
}

// A proposal as it's shown in a list.
pub data Summary is Json, Row {
  id: Int,
  author: AccountId,
  author_name: Text,
  state: State,
  revision: Int,
  proposed_at: Moment,
  changes: AsText<List<Change>>,
}

pub data Filter is http.Query {
  state: State? = none,
  author: Int? = none,
  file: FileNumber? = none,
}

pub fn search(edit tx: Tx, filter: Filter, wanted: db.PageRequest) -> Page<Summary> {
  var rows: sql.Rows<Summary> = """
    select proposal.*, author.id as author, author.name as author_name
    from proposal join account author on author.id = proposal.author_id
    """
  if filter.state is some(state) { rows = rows.where("state = {state}") }
  if filter.author is some(author) { rows = rows.where("author = {author}") }
  if filter.file is some(file) {
    rows = rows.where("id in (select proposal_id from reliance where file_number = {file})")
  }

  tx.page<Summary>(rows, "id", wanted)
}
