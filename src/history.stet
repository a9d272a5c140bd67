// What happened to each proposal, and who did it.
import json { AsText, Json }
import sql { Row }
import server/db { Page, Tx }
import ./access { AccountId }
import ./changes { Change }
import ./proposals { Proposal }
import ./recheck { Reason }

pub type Action = proposed | redirected | returned | resubmitted | approved | rejected | withdrawn
pub Action is Json, Row

// If another proposal's approval redirected or returned this one, `cause` is that proposal, and
// `actor` is its approver.
pub data Event { action: Action, actor: AccountId, cause: Int? = none, note: Text? = none }

// `proposal` is as the event left it.
pub fn record(edit tx: Tx, proposal: Proposal, event: Event) {
  tx.execute("""
    insert into history (proposal_id, action, actor, cause, note, revision, changes, return_reasons)
    values ({proposal.id}, {event.action}, {event.actor}, {event.cause}, {event.note},
      {proposal.revision}, {AsText(proposal.changes)}, {AsText(proposal.return_reasons)})
    """)
}

pub data Entry is Json, Row {
  id: Int,
  at: Moment,
  action: Action,
  actor: AccountId,
  cause: Int?,
  note: Text?,
  revision: Int,
  changes: AsText<List<Change>>,
  return_reasons: AsText<List<Reason>>,
}

pub fn page_for(edit tx: Tx, proposal_id: Int, wanted: db.PageRequest) -> Page<Entry> {
  entries: sql.Rows<Entry> = "select * from history where proposal_id = {proposal_id}"
  tx.page<Entry>(entries, "id", wanted)
}
