// What supervisors see: the waiting and returned proposals by village, and what blocks each.
import error
import json { AsText, Json }
import sql { Row }
import server/db { Page, Tx }
import server/http
import server/owned
import server/verbs { Verbs }
import ./access { Bearer, Supervisor }
import ./changes
import ./proposal_store { Summary }
import ./recheck { Reason }
import ./records { Field, FileNumber }
import ./villages

pub fn add_routes(edit router: http.Router<Bearer>) {
  router.query("GET /backlog", show_totals)
  router.query("GET /backlog/:village", show_village)
}

data Totals is Json, Row {
  village: Int,
  name: Text,
  waiting: Int,
  returned: Int,
  oldest_at: Moment?,
}

fn show_totals(_: Supervisor, edit tx: Tx, paging: owned.Wanted<200>) -> Page<Totals> {
  totals: sql.Rows<Totals> = """
    select village.id as village, village.name,
      count(*) filter (where backlog.state = 'waiting') as waiting,
      count(*) filter (where backlog.state = 'returned') as returned,
      min(backlog.proposed_at) as oldest_at
    from village left join backlog on backlog.village_id = village.id
    group by village.id
    """
  tx.page<Totals>(totals, "village", paging.page())
}

type Blocker =
  | second_officer     // It needs an approval, and there's someone who could give it.
  | no_second_officer  // Nobody but its author or its writers could.
  | supervisor         // These take the place of those two, if it brings a file back.
  | no_supervisor
  | contested(Contest)
  // The item closes the file as opened in error, and they'd merge into it.
  | merge_waiting(Mergers)
  | unmerge_waiting(Mergers)  // The item names the file, and they'd undo a merge into it.
  | returned(Return)
  | author_has_left  // Nobody can resubmit it, so it has to be handed over or rejected.

Blocker is Json { tag = :member("type") }

// Approving any of these waiting proposals first would change a value that the item relies on, and
// so return it or redirect it.
data Contest is Row { file: FileNumber, field: Field, by: List<Int> }

// These waiting proposals would make or undo a merge into this file, and approving any of them
// first would return the item.
data Mergers is Row { file: FileNumber, by: List<Int> }

data Return { reasons: List<Reason> }

data ItemRow is Row {
  summary: Summary,
  return_reasons: AsText<List<Reason>>,
  is_author_active: Bool,
  has_second_officer: Bool,
  has_supervisor: Bool,
}

data Item is Json { proposal: Summary, blocked_by: List<Blocker> }

fn show_village(_: Supervisor, edit tx: Tx, village: Int, paging: owned.Wanted<50>) -> Page<Item> {
  if not villages.exists(edit tx, village) { fail error.not_found() }

  rows: sql.Rows<ItemRow> = """
    select proposal.*, author.id as author, author.name as author_name,
      author.token_hash is not null as is_author_active,
      exists (
        select from account other
        where other.id <> author.id and other.token_hash is not null
          and other.id not in (select account_id from proposal_writer where proposal_id = proposal.id)
          and other.role = any({access.approving_roles()}::text[])
      ) as has_second_officer,
      exists (
        select from account other
        where other.id <> author.id and other.token_hash is not null
          and other.id not in (select account_id from proposal_writer where proposal_id = proposal.id)
          and other.role = any({access.restoring_roles()}::text[])
      ) as has_supervisor
    from proposal join account author on author.id = proposal.author_id
    where proposal.id in (select proposal_id from backlog where village_id = {village})
    """
  page = tx.page<ItemRow>(rows, "id", paging.page())
  ids = page.items.map(row => row.summary.id)
  contests = contests_of(edit tx, ids)
  (mergers, unmergers) = (mergers_of(edit tx, ids), unmergers_of(edit tx, ids))
  items = page.items.map(row => {
    Item {
      proposal: row.summary,
      blocked_by: blockers_of(
        row,
        contests.get(row.summary.id) else [],
        mergers.get(row.summary.id) else [],
        unmergers.get(row.summary.id) else [],
      ),
    }
  })

  Page { items, next: page.next }
}

fn blockers_of(
  row: ItemRow,
  contests: [Contest],
  mergers: [Mergers],
  unmergers: [Mergers],
) -> List<Blocker> {
  var blockers = List<Blocker>()
  if row.summary.state == :returned {
    blockers.push(:returned(Return { reasons: row.return_reasons.value }))
    if not row.is_author_active { blockers.push(:author_has_left) }
  } else {
    blockers.push(approver_for(row))
    for contest in contests { blockers.push(:contested(contest)) }
    for each in mergers { blockers.push(:merge_waiting(each)) }
    for each in unmergers { blockers.push(:unmerge_waiting(each)) }
  }

  blockers
}

fn approver_for(row: ItemRow) -> Blocker {
  if changes.restores_a_file(row.summary.changes.value) {
    if row.has_supervisor { :supervisor } else { :no_supervisor }
  } else {
    if row.has_second_officer { :second_officer } else { :no_second_officer }
  }
}

data Relied is Row { proposal_id: Int, file: FileNumber, field: Field }

// Returns the contested values of each of these proposals that has any.
fn contests_of(edit tx: Tx, ids: [Int]) -> Map<Int, List<Contest>> {
  relied = tx.all<Relied>("""
    select proposal_id, file_number as file, field from reliance
    where proposal_id = any({ids}) order by file, field
    """)
  pending = tx.all<Contest>("""
    select file_number as file, field, array_agg(proposal_id order by proposal_id) as by
    from reliance join proposal on proposal.id = proposal_id
    where file_number = any({Set.of(relied.map(each => copy each.file)).keys()})
      and becomes is not null and state = 'waiting'
    group by file, field
    """)
  changers = Map.of(pending, each => ((copy each.file, each.field), copy each.by))

  var contests = Map<Int, List<Contest>>()
  for each in relied {
    Relied { proposal_id, file, field } = each
    by = (changers.get((file, field)) else continue).filter(rival => rival != proposal_id)
    if not by.is_empty() {
      contests.get_or_insert(proposal_id, []).push(Contest { file, field, by })
    }
  }

  contests
}

data MergersRow is Row { proposal_id: Int, mergers: Mergers }

// Returns the waiting merges into each file that one of these proposals closes as opened in error.
fn mergers_of(edit tx: Tx, ids: [Int]) -> Map<Int, List<Mergers>> {
  rows = tx.all<MergersRow>("""
    select closure.proposal_id, file_number as file, array_agg(rival.id order by rival.id) as by
    from reliance closure
      join reliance other using (file_number, field)
      join proposal rival on rival.id = other.proposal_id
    where closure.proposal_id = any({ids})
      and closure.becomes #>> array['status', 'closed'] = 'opened_in_error'
      and rival.id <> closure.proposal_id and rival.state = 'waiting'
      and rival.changes @> jsonb_build_array(
        jsonb_build_object('type', 'merge', 'survivor', file_number))
    group by closure.proposal_id, file order by file
    """)
  by_proposal(rows)
}

// Returns the waiting unmerges from each file that one of these proposals names. Few files have a
// duplicate, so asking that first saves reading most proposals' changes.
fn unmergers_of(edit tx: Tx, ids: [Int]) -> Map<Int, List<Mergers>> {
  rows = tx.all<MergersRow>("""
    with named as (
      select proposal_id, file_number as file from reliance
      where proposal_id = any({ids}) and field = 'status'
        and exists (select from pension_file where merged_into = reliance.file_number)),
    rival as (
      select distinct id, change ->> 'survivor' as file
      from proposal, jsonb_array_elements(changes) change
      where state = 'waiting' and change ->> 'type' = 'unmerge'
        and id in (select proposal_id from reliance where file_number = any(array(select file from named))))
    select proposal_id, named.file, array_agg(rival.id order by rival.id) as by
    from named join rival on rival.file = named.file and rival.id <> proposal_id
    group by proposal_id, named.file order by named.file
    """)
  by_proposal(rows)
}

fn by_proposal(take rows: List<MergersRow>) -> Map<Int, List<Mergers>> {
  var mergers = Map<Int, List<Mergers>>()
  for row in take rows { mergers.get_or_insert(row.proposal_id, []).push(row.mergers) }
  mergers
}
