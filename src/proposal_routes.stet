// The routes that write proposals and decide them.
import error
import json { Json }
import unicode
import server/db { Db, Page, Tx }
import server/http { Created }
import server/owned
import server/verbs { Verbs }
import ./access { AccountId, Bearer, Clerk, Officer, Supervisor }
import ./accounts
import ./approvals { Rechecked }
import ./changes { Change }
import ./history { Event }
import ./proposal_store { Filter, Summary }
import ./proposals { Denial, Proposal, State }
import ./recheck { Reason }
import ./records { Field, FileNumber, Value }
import ./submissions { Changes, checked_plan }

pub fn add_routes(edit router: http.Router<Bearer>) {
  router.change("POST /proposals", add_proposal)
  router.query("GET /proposals", list_proposals)
  router.query("GET /proposals/:id", show_proposal)
  router.query("GET /proposals/:id/history", show_history)
  router.change("POST /proposals/:id/approve", approve_proposal)
  router.change("POST /proposals/:id/reject", reject_proposal)
  router.change("POST /proposals/:id/withdraw", withdraw_proposal)
  router.change("POST /proposals/:id/resubmit", resubmit_proposal)
  router.change("POST /proposals/:id/hand-over", hand_over_proposal)
}

// Where a proposal stands after a request.
data Receipt is Json { id: Int, state: State, revision: Int }

fn receipt_for(proposal: Proposal) -> Receipt {
  Receipt { id: proposal.id, state: proposal.state, revision: proposal.revision }
}

data NewProposal is Json { changes: Changes }

fn add_proposal(clerk: Clerk, edit tx: Tx, new: NewProposal) -> Created<Receipt> {
  submissions.check_names(new.changes)
  plan = checked_plan(edit tx, new.changes)
  Created(receipt_for(proposal_store.add(edit tx, clerk.id, new.changes, plan)))
}

data Assent is Json { revision: Int }

data Approved is Json { id: Int, state: State, revision: Int, rechecked: List<Rechecked> }

fn approve_proposal(
  officer: Officer,
  edit tx: Tx,
  id: Int,
  assent: Assent,
) -> http.Attempt<Approved> {
  claim before approvals.approve(_, by, role, which, revision) {
    by == officer.id and role == officer.role and which == id and revision == assent.revision
  }

  (approved, rechecked) = approvals.approve(edit tx, officer.id, officer.role, id, assent.revision)
    else return :refused(
      error.conflict("a value that it relied on has changed", code: "out_of_date")
    )
  :passed(Approved { id, state: approved.state, revision: approved.revision, rechecked })
}

type Note = Text
  where it.char_count() <= 1000 and not unicode.trim(it).is_empty(),
    "must be 1 to 1000 characters, and not blank"

data Rejection is Json { revision: Int, note: Note }

fn reject_proposal(officer: Officer, edit tx: Tx, id: Int, rejection: Rejection) -> Receipt {
  before = proposal_store.load(edit tx, id)
  after = before.rejected(officer.id, rejection.revision) catch denial { fail denial.error() }
  event = Event { action: :rejected, actor: officer.id, note: rejection.note }
  proposal_store.save(edit tx, before, after, event)
  receipt_for(after)
}

fn withdraw_proposal(clerk: Clerk, edit tx: Tx, id: Int) -> Receipt {
  before = proposal_store.load(edit tx, id)
  after = before.withdrawn(clerk.id) catch denial { fail denial.error() }
  proposal_store.save(edit tx, before, after, Event { action: :withdrawn, actor: clerk.id })
  receipt_for(after)
}

fn resubmit_proposal(clerk: Clerk, edit tx: Tx, id: Int, new: NewProposal) -> Receipt {
  // The author of a returned proposal is only refused for what a new proposal would be.
  claim if last proposal_store.load(_, id) returned found
      and found.author == clerk.id
      and found.state == :returned
      and checked_plan never failed {
    succeeds
  }

  // The history names them as one of its writers, and so bars their approval for good.
  claim if succeeds { proposal_store.save.calls.size == 1 }
  claim before proposal_store.save(_, _, _, entry) {
    entry.action == :resubmitted and entry.actor == clerk.id
  }

  submissions.check_names(new.changes)
  before = proposal_store.load(edit tx, id)
  after = before.resubmitted(
    clerk.id,
    new.changes,
    list => checked_plan(edit tx, list),
  ) catch Denial(denial) {
    fail denial.error()
  }

  proposal_store.save(edit tx, before, after, Event { action: :resubmitted, actor: clerk.id })
  receipt_for(after)
}

data Handover is Json { to: AccountId }

fn hand_over_proposal(supervisor: Supervisor, edit tx: Tx, id: Int, handover: Handover) -> Receipt {
  // Its one write is of this proposal, as it was but for its author, with an entry that says so.
  claim never uses Db.write except [proposal_store.save]
  claim if succeeds { proposal_store.save.calls.size == 1 }
  claim before proposal_store.save(_, was, now, entry) {
    (last proposal_store.load(_, id) returned found and identical(was, found))
      and identical(now, Proposal { ..was, author: handover.to })
      and entry.action == :handed_over
      and entry.actor == supervisor.id
      and entry.from == was.author
      and entry.to == handover.to
  }

  before = proposal_store.load(edit tx, id)
  has_token = accounts.has_token(edit tx, handover.to)
  after = before.handed_over(handover.to, has_token) catch denial { fail denial.error() }
  event = Event {
    action: :handed_over,
    actor: supervisor.id,
    from: before.author,
    to: after.author,
  }

  proposal_store.save(edit tx, before, after, event)
  receipt_for(after)
}

fn list_proposals(
  _: Clerk,
  edit tx: Tx,
  filter: Filter,
  paging: owned.Wanted<100>,
) -> Page<Summary> {
  proposal_store.search(edit tx, filter, paging.page())
}

data ShownReliance { file: FileNumber, field: Field, was: Value?, becomes: Value? }

data ShownProposal is Json {
  id: Int,
  author: AccountId,
  state: State,
  revision: Int,
  changes: List<Change>,
  relies_on: List<ShownReliance>,
  return_reasons: List<Reason>,
  decided_by: AccountId?,
}

fn show_proposal(_: Clerk, edit tx: Tx, id: Int) -> ShownProposal {
  Proposal {
    id: _,
    author,
    writers: _,
    state,
    revision,
    changes: list,
    plan,
    return_reasons,
    decided_by,
  } = proposal_store.load(edit tx, id)

  relies_on = plan.map((slot, each) => {
    ShownReliance { file: slot.file, field: slot.field, was: each.was, becomes: each.becomes }
  })

  ShownProposal {
    id,
    author,
    state,
    revision,
    changes: list,
    relies_on,
    return_reasons,
    decided_by,
  }
}

fn show_history(_: Clerk, edit tx: Tx, id: Int, paging: owned.Wanted<50>) -> Page<history.Entry> {
  _ = error.found(tx.one<Int>("select id from proposal where id = {id}"))
  history.page_for(edit tx, id, paging.page())
}
