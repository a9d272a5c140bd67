// An approval, and what it does to the other proposals. All of that is one transaction, so nobody
// sees the new records beside a proposal that's still waiting on the old ones.
import json { Json }
import server/db { Tx }
import ./access { AccountId, Role }
import ./changes { Change }
import ./file_store
import ./history { Action, Event }
import ./obsolete { Obsolete }
import ./plans
import ./proposal_store
import ./proposals { Denial, Outcome, Proposal }

pub data Rechecked is Json { id: Int, outcome: Outcome }

// Returns the approved proposal, and what became of each other that was waiting on a file that it
// changed, merged into or unmerged from, and each returned one that it gave a new reason. Returns
// none if it was out of date, which takes an edit behind this service's back.
pub fn approve(
  edit tx: Tx,
  officer: AccountId,
  role: Role,
  id: Int,
  revision: Int,
) -> (Proposal, List<Rechecked>)? {
  // What's written is this officer's approval of this revision, on the records as they were read.
  claim before file_store.apply(_, written) {
    written.officer == officer
      and written.role == role
      and written.revision_read == revision
      and (last proposal_store.load(_, id) returned loaded and identical(written.proposal, loaded))
      and (last file_store.load(_, _) returned found and identical(written.before, found))
  }

  claim if succeeds {
    file_store.apply.calls.size == if result is none { 0 } else { 1 }
  }

  // It looks for waiting proposals on each file that it changed, and on the survivor of each merge
  // that it made or undid, and for returned ones on the survivor of each that it undid. It passes
  // on all that it finds, with its changes.
  claim if succeeds and result is some((done, rechecked)) {
    last proposal_store.waiting_on(_, files) returned waiting
      and last proposal_store.returned_on(_, parted) returned returned_ids
      and (every slot, reliance in done.plan { reliance.becomes is none or files.has(slot.file) })
      and (every change in done.changes {
        if change is :merge(merge) { files.has(merge.survivor) }
      })
      and (every change in done.changes {
        if change is :unmerge(unmerge) {
          files.has(unmerge.survivor) and parted.has(unmerge.survivor)
        }
      })
      and (last recheck_and_tell(_, given, made, _, _) returned outcomes
        and is_permutation(given, waiting + returned_ids)
        and made == done.changes
        and outcomes == rechecked)
  }

  proposal = proposal_store.load(edit tx, id)
  live = file_store.load(edit tx, changes.files_of(proposal.changes))
  outcome = proposal.approval(officer, role, revision, live) catch e {
    match e {
      Denial(denial) => fail denial.error()
      Obsolete(why) => fail why.error()
    }
  }

  approval = outcome else {
    _ = recheck_and_tell(edit tx, [id], [], officer, cause: none)
    return none
  }

  approved = approval.approved()
  file_store.apply(edit tx, approval)
  proposal_store.save(edit tx, proposal, approved, Event { action: :approved, actor: officer })

  survivors = proposal.changes.filter_map(change => change.survivor())
  unmerged = proposal.changes.filter_map(change => change.unmerged_from())
  waiting = proposal_store.waiting_on(edit tx, plans.changed_files(proposal.plan) + survivors)
  others = (waiting + proposal_store.returned_on(edit tx, unmerged)).sorted()
  (approved, recheck_and_tell(edit tx, others, proposal.changes, officer, cause: id))
}

// Rechecks each of these proposals that's waiting, and tells each returned one of the merges that
// were undone. `cause` is the proposal that has just been approved, and `made` is its changes. The
// result leaves out a returned one that had nothing new to hear.
fn recheck_and_tell(
  edit tx: Tx,
  ids: [Int],
  made: [Change],
  actor: AccountId,
  cause: Int?,
) -> List<Rechecked> {
  claim before Proposal.recheck(_, _, approved) { approved == made }
  claim before Proposal.note_unmerges(_, approved) { approved == made }

  var rechecked = List<Rechecked>()

  // A batch at a time, so that memory doesn't grow with their number.
  for batch in ids.chunks(25) {
    pending = proposal_store.load_all(edit tx, batch)
    live = file_store.load(edit tx, pending.flat_map(each => changes.files_of(each.changes)))
    for before in pending {
      var after = copy before
      outcome: Outcome = if before.state == :waiting {
        after.recheck(live, made)
      } else if after.note_unmerges(made) {
        :returned
      } else {
        continue
      }

      rechecked.push(Rechecked { id: before.id, outcome })
      action: Action = match outcome {
        :still_applies => continue
        :redirected => :redirected
        :returned => :returned
      }

      proposal_store.save(edit tx, before, after, Event { action, actor, cause })
    }
  }

  rechecked
}
