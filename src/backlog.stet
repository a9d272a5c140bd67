// What supervisors see: the waiting and returned proposals by village, and what blocks each.
import error
import json { AsText, Json }
import sql { Row }
import server/db { Page, Tx }
import server/http
import server/owned
import server/verbs { Verbs }
import ./access { AccountId, Bearer, Role, Supervisor }
import ./changes
import ./proposal_store { Summary }
import ./recheck { Reason }
import ./records { Field, FileNumber }
import ./villages

pub fn add_routes(edit router: http.Router<Bearer>) {
  router.query("GET /backlog", show_totals)
  router.query("GET /backlog/:village", show_village)
}

data Totals is Json, Row {
  village: Int,
  name: Text,
  waiting: Int,
  returned: Int,
  oldest_at: Moment?,
}

fn show_totals(_: Supervisor, edit tx: Tx, paging: owned.Wanted<200>) -> Page<Totals> {
  totals: sql.Rows<Totals> = """
    select village.id as village, village.name,
      count(*) filter (where backlog.state = 'waiting') as waiting,
      count(*) filter (where backlog.state = 'returned') as returned,
      min(backlog.proposed_at) as oldest_at
    from village left join backlog on backlog.village_id = village.id
    group by village.id
    """
  tx.page<Totals>(totals, "village", paging.page())
}

type Blocker =
  | second_officer     // It needs an approval, and there's someone who could give it.
  | no_second_officer  // Nobody but its author or its writers could.
  | supervisor         // These take the place of those two, if it brings a file back.
  | no_supervisor
  | contested(Contest)
  | merge_waiting(Rivals)    // The item closes the file as an error, and they'd merge into it.
  | unmerge_waiting(Rivals)  // The item names the file, and they'd undo a merge into it.
  | returned(Return)
  | author_has_left  // Nobody can resubmit it, so it has to be handed over or rejected.

Blocker is Json { tag = :member("type") }

// Approving any of these waiting proposals first would change a value that the item relies on, and
// so return it or redirect it.
data Contest { file: FileNumber, field: Field, by: List<Int> }

// Approving any of these waiting proposals first would return the item.
data Rivals { file: FileNumber, by: List<Int> }

data Return { reasons: List<Reason> }

data ItemRow is Row {
  summary: Summary,
  return_reasons: AsText<List<Reason>>,
  is_author_active: Bool,
  writers: List<AccountId>,
}

data Approver is Row { id: AccountId, role: Role }

data Item is Json { proposal: Summary, blocked_by: List<Blocker> }

fn show_village(_: Supervisor, edit tx: Tx, village: Int, paging: owned.Wanted<50>) -> Page<Item> {
  if not villages.exists(edit tx, village) { fail error.not_found() }

  rows: sql.Rows<ItemRow> = """
    select proposal.*, author.id as author, author.name as author_name,
      author.token_hash is not null as is_author_active,
      array(select account_id from proposal_writer where proposal_id = proposal.id) as writers
    from proposal join account author on author.id = proposal.author_id
    where proposal.id in (select proposal_id from backlog where village_id = {village})
    """
  page = tx.page<ItemRow>(rows, "id", paging.page())
  waiting =
    page.items.filter_map(row => if row.summary.state == :waiting { row.summary.id } else { none })
  rivalries = rivalries_of(edit tx, waiting)
  approvers = tx.all<Approver>("""
    select id, role from account
    where token_hash is not null and role = any({access.approving_roles()}::text[])
    """)
  items = page.items.map(row => {
    blocked_by = blockers_of(row, approvers, rivalries.get(row.summary.id) else [])
    Item { proposal: row.summary, blocked_by }
  })

  Page { items, next: page.next }
}

fn blockers_of(row: ItemRow, approvers: [Approver], rivalries: [Blocker]) -> List<Blocker> {
  var blockers = List<Blocker>()
  if row.summary.state == :returned {
    blockers.push(:returned(Return { reasons: row.return_reasons.value }))
    if not row.is_author_active { blockers.push(:author_has_left) }
  } else {
    blockers.push(approver_for(row, approvers))
    blockers.extend(rivalries)
  }

  blockers
}

fn approver_for(row: ItemRow, approvers: [Approver]) -> Blocker {
  needs_supervisor = changes.restores_a_file(row.summary.changes.value)
  has_one = approvers.any(each => {
    each.id != row.summary.author
      and not row.writers.has(each.id)
      and (each.role.can_restore() or not needs_supervisor)
  })

  if needs_supervisor {
    if has_one { :supervisor } else { :no_supervisor }
  } else {
    if has_one { :second_officer } else { :no_second_officer }
  }
}

// What one waiting proposal may do that upsets another, in the order that an item lists them. It
// may change a value, merge into a file, or undo such a merge. Those two count against the status
// of the survivor.
type Act = change | merge | unmerge
Act is Row

// A value that an item relies on. The flags are only true of a status.
data Stake is Row {
  proposal_id: Int,
  file: FileNumber,
  field: Field,
  is_error_closure: Bool,
  has_duplicates: Bool,
}

fn Stake.is_upset_by(self, act: Act) -> Bool {
  match act {
    :change => true
    :merge => @is_error_closure
    :unmerge => @has_duplicates
  }
}

fn Stake.blocker(self, act: Act, take by: List<Int>) -> Blocker {
  match act {
    :change => :contested(Contest { file: @file, field: @field, by })
    :merge => :merge_waiting(Rivals { file: @file, by })
    :unmerge => :unmerge_waiting(Rivals { file: @file, by })
  }
}

// Returns the blockers that other waiting proposals put on each of these that has any.
fn rivalries_of(edit tx: Tx, ids: [Int]) -> Map<Int, List<Blocker>> {
  stakes = tx.all<Stake>("""
    select proposal_id, file_number as file, field,
      field = 'status' and becomes #>> array['status', 'closed'] is not distinct from 'opened_in_error'
        as is_error_closure,
      field = 'status' and exists (select from pension_file where merged_into = reliance.file_number)
        as has_duplicates
    from reliance where proposal_id = any({ids}) order by file, field
    """)
  actors = waiting_acts_on(edit tx, stakes)

  var rivalries = Map<Int, List<Blocker>>()
  for act in Act.all {
    for stake in stakes {
      if not stake.is_upset_by(act) { continue }
      all = actors.get((act, stake.file, stake.field)) else continue
      by = all.filter(id => id != stake.proposal_id)
      if not by.is_empty() {
        rivalries.get_or_insert(stake.proposal_id, []).push(stake.blocker(act, by))
      }
    }
  }

  rivalries
}

data ActRow is Row { act: Act, file: FileNumber, field: Field, by: List<Int> }

// Returns the waiting proposals that would do each act that could upset one of these stakes.
fn waiting_acts_on(edit tx: Tx, stakes: [Stake]) -> Map<(Act, FileNumber, Field), List<Int>> {
  on_values = tx.all<ActRow>("""
    select 'change' as act, file_number as file, field, array_agg(proposal_id order by proposal_id) as by
    from reliance join proposal on proposal.id = proposal_id
    where file_number = any({files_at_stake(stakes, [:change])})
      and becomes is not null and state = 'waiting'
    group by file, field
    """)

  // Few files are at stake here, so most proposals' changes needn't be read.
  survivors = files_at_stake(stakes, [:merge, :unmerge])
  on_survivors = tx.all<ActRow>("""
    select change ->> 'type' as act, change ->> 'survivor' as file, 'status' as field,
      array_agg(distinct id order by id) as by
    from proposal, jsonb_array_elements(changes) change
    where id = any(array(select proposal_id from reliance where file_number = any({survivors})))
      and state = 'waiting' and change ->> 'type' in ('merge', 'unmerge')
      and change ->> 'survivor' = any({survivors})
    group by act, file
    """)
  Map.of(on_values + on_survivors, row => ((row.act, copy row.file, row.field), copy row.by))
}

fn files_at_stake(stakes: [Stake], acts: [Act]) -> List<FileNumber> {
  var files = Set<FileNumber>()
  for stake in stakes {
    if acts.any(act => stake.is_upset_by(act)) { files.add(stake.file) }
  }

  files.keys()
}
