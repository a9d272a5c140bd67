// What happened to each proposal, and who did it.
//
// The history decides who a proposal's writers are: they're the actors of its `proposed` and
// `resubmitted` entries. Three other things follow from it.
// - The view `proposal_writer` is how the service reads them.
// - `Proposal.writers` is a copy that's loaded from that view, so that the proved decisions need no
//   SQL. It's never saved.
// - The column `proposal.writer_id` is the last of them. Two of the database's rules check it, so
//   each write keeps it up. The view adds it too, which only matters for a row with no history.
import json { AsText, Json }
import sql { Row }
import server/db { Page, Tx }
import ./access { AccountId }
import ./changes { Change }
import ./proposals { Proposal }
import ./recheck { Reason }

pub type Action =
  | proposed
  | redirected
  | returned
  | resubmitted
  | approved
  | rejected
  | withdrawn
  | handed_over

pub Action is Json, Row

// If another proposal's approval redirected or returned this one, `cause` is that proposal, and
// `actor` is its approver. Only a handover has `from` and `to`, the old author and the new.
pub data Event {
  action: Action,
  actor: AccountId,
  cause: Int? = none,
  note: Text? = none,
  from: AccountId? = none,
  to: AccountId? = none,
}

// The account that this event makes one of the proposal's writers.
pub fn Event.writer(self) -> AccountId? {
  if @action is :proposed | :resubmitted { @actor } else { none }
}

// `proposal` is as the event left it.
pub fn record(edit tx: Tx, proposal: Proposal, event: Event) {
  tx.execute("""
    insert into history (proposal_id, action, actor, cause, note, from_id, to_id,
      revision, changes, return_reasons)
    values ({proposal.id}, {event.action}, {event.actor}, {event.cause}, {event.note},
      {event.from}, {event.to},
      {proposal.revision}, {AsText(proposal.changes)}, {AsText(proposal.return_reasons)})
    """)
}

pub data Entry is Json {
  id: Int,
  at: Moment,
  action: Action,
  actor: AccountId,
  cause: Int?,
  note: Text?,
  from: AccountId?,
  to: AccountId?,
  revision: Int,
  changes: AsText<List<Change>>,
  return_reasons: AsText<List<Reason>>,
}

pub Entry is Row {
  from as "from_id"
  to as "to_id"
}

pub fn page_for(edit tx: Tx, proposal_id: Int, wanted: db.PageRequest) -> Page<Entry> {
  entries: sql.Rows<Entry> = "select * from history where proposal_id = {proposal_id}"
  tx.page<Entry>(entries, "id", wanted)
}
