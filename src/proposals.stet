// A proposal, and who may take it from one state to the next.
import error
import json { Json }
import sql { Row }
import ./access { AccountId, Role }
import ./changes { Change }
import ./meaning
import ./obsolete
import ./plans { Plan }
import ./recheck { Reason }
import ./records { FileNumber, Records, Slot }
import ./rules

pub type State = waiting | returned | approved | rejected | withdrawn
pub State is Json, Row

pub data Proposal {
  id: Int,
  author: AccountId,
  writers: List<AccountId>,  // as its history has them, in no order (see src/history)
  state: State = :waiting,
  revision: Int = 1,  // It goes up whenever the changes or the plan are replaced.
  changes: List<Change>,
  plan: Plan,
  return_reasons: List<Reason> = [],
  decided_by: AccountId? = none,
}

pub table Denial   | status: u16 | message: Literal {
  own_proposal     | 403         | "another officer has to decide your own proposal"
  needs_supervisor | 403         | "only a supervisor can approve bringing a file back"
  not_author       | 403         | "only its author can do that"
  finished         | 409         | "the proposal has been approved, rejected or withdrawn"
  not_returned     | 409         | "only a returned proposal can be resubmitted"
  not_waiting      | 409         | "the proposal isn't waiting for approval"
  stale_revision   | 409         | "the proposal has changed since that revision, so read it again"
  no_such_account  | 409         | "there's no such account"
  account_revoked  | 409         | "that account's token has been revoked"
  already_author   | 409         | "that account is already the proposal's author"
}

pub fn Denial.error(self) -> error.Error { error.new(@status, "{@message}", code: "{self}") }

// A second officer's approval. Only one of these can change the live records.
pub type Approval {
  pub readonly proposal: Proposal,  // as the officer found it
  pub readonly officer: AccountId,
  pub readonly role: Role,
  pub readonly revision_read: Int,
  pub readonly before: Records,
  pub readonly after: Records,
}
  claim @officer != @proposal.author and not @proposal.writers.has(@officer)
  claim @proposal.state == :waiting and @proposal.revision == @revision_read
  claim plans.holds(@proposal.plan, @before)
  claim plans.is_applied(@proposal.plan, @before, @after)

  // It does all that the changes which the officer read say, and nothing else.
  claim meaning.allows_all(SpecMap.of(@before), @proposal.changes)
  claim every slot: Slot {
    @after.get(slot) == meaning.after_all(SpecMap.of(@before), @proposal.changes).get(slot)
  }

  // It changes a closed or merged file only by bringing it back, and then it's a supervisor's.
  claim every slot: Slot {
    if meaning.has_ended(SpecMap.of(@before), slot.file) and @after.get(slot) != @before.get(slot) {
      meaning.any_brings_back(@proposal.changes, slot.file) and @role == :supervisor
    }
  }

  // It never leaves a duplicate's pensioner with only a file that it has closed as a mistake.
  claim every duplicate: FileNumber {
    if meaning.is_stranded(SpecMap.of(@after), duplicate) {
      meaning.is_stranded(SpecMap.of(@before), duplicate)
    }
  }

  // Once a merge is undone, neither pension is stopped unless this very proposal stops it. An
  // earlier closure may have been meant for the other person.
  claim every change in @proposal.changes {
    if change is :unmerge(unmerge) {
      meaning.is_open_unless_ended(SpecMap.of(@after), @proposal.changes, unmerge.duplicate)
        and meaning.is_open_unless_ended(SpecMap.of(@after), @proposal.changes, unmerge.survivor)
    }
  }

// Returns none if a value that the proposal relied on has changed. Fails with a Denial, or if the
// proposal is obsolete.
pub fn Proposal.approval(
  self,
  officer: AccountId,
  role: Role,
  revision_read: Int,
  live: Records,
) -> Approval? {
  claim succeeds
    == (officer != @author
      and not @writers.has(officer)
      and (role == :supervisor or not meaning.brings_any_back(@changes))
      and @state == :waiting
      and revision_read == @revision
      and not (plans.holds(@plan, live) and recheck.has_stale_error(@changes, live))
      and not (plans.holds(@plan, live) and not meaning.allows_all(SpecMap.of(live), @changes)))
  claim if succeeds { (result is not none) == plans.holds(@plan, live) }
  claim if succeeds and result is some(approval) {
    identical(approval.proposal, self)
      and approval.officer == officer
      and approval.role == role
      and approval.revision_read == revision_read
      and identical(approval.before, live)
  }

  if officer == @author or @writers.has(officer) { fail Denial.own_proposal }
  if changes.restores_a_file(@changes) and not role.can_restore() { fail Denial.needs_supervisor }
  if @state != :waiting { fail Denial.not_waiting }
  if revision_read != @revision { fail Denial.stale_revision }
  after = try plans.applied(@plan, live)

  // The officer read the changes, and the plan is stored apart from them. This can only panic if
  // one was altered without the other.
  if obsolete.plan_again(@changes, live) != @plan {
    panic("a proposal's plan is the plan for its changes")
  }

  // So what the rules say of the changes' result is true of `after`.
  prove every file: FileNumber {
    meaning.status_in(SpecMap.of(after), file)
      == meaning.status_in(meaning.after_all(SpecMap.of(live), @changes), file)
  }

  proof rules.allowed_changes_have_no_stale_error(live, @changes)
  proof rules.ended_files_stay_as_they_are(SpecMap.of(live), @changes)
  proof rules.nobody_is_stranded(SpecMap.of(live), @changes)
  proof rules.unmerged_files_end_open(SpecMap.of(live), @changes)
  Approval { proposal: self, officer, role, revision_read, before: live, after }
}

pub fn Approval.approved(self) -> Proposal {
  // It's on record as it was read, under the name of an officer who didn't write it.
  claim identical(result, Proposal { ..@proposal, state: :approved, decided_by: @officer })
  claim result.decided_by != result.author and not result.writers.has(@officer)
  claim result.revision == @revision_read

  Proposal { ..@proposal, state: :approved, decided_by: @officer }
}

pub type Outcome = still_applies | redirected | returned
pub Outcome is Json

// `approved` is the changes that have just been made to `live`.
pub fn Proposal.recheck(edit self, live: Records, approved: [Change]) -> Outcome {
  require @state == :waiting

  // It's left alone if nothing that it relied on has changed, and it never waits on an old value.
  claim (result == :still_applies)
    == (plans.holds(old @plan, live)
      and not recheck.has_stale_error(old @changes, live)
      and not recheck.names_unmerged_survivor(old @changes, approved))
  claim if result == :still_applies { identical(self, old self) }
  claim @state == if result == :returned { State.returned } else { State.waiting }
  claim if @state == :waiting { plans.holds(@plan, live) }

  // Nor does it go on calling a file a mistake once a merge has joined that file to another.
  claim if recheck.has_stale_error(old @changes, live) { result == :returned }

  // Nor does it go on waiting on a survivor whose merge has been undone.
  claim if recheck.names_unmerged_survivor(old @changes, approved) { result == :returned }

  // It follows a merge only if the surviving file has every value that it relied on.
  claim if result == :redirected {
    every slot, reliance in old @plan { recheck.surviving_value(live, slot) == reliance.was }
  }

  claim if result == :redirected {
    @changes == (old @changes).map(change => recheck.following(change, live))
      and changes.is_plan_for(@plan, @changes, live)
  }

  // One that brings a file back is never redirected.
  claim if meaning.brings_any_back(old @changes) { result != :redirected }

  // A returned proposal says what it did, and why it's back.
  claim if result == :returned {
    identical(self, Proposal { ..old self, state: :returned, return_reasons: @return_reasons })
      and not @return_reasons.is_empty()
  }

  // An approval of what it said before can't count for what it says now.
  claim if result == :redirected { @revision > old @revision }
  claim @id == old @id and @decided_by == old @decided_by
  claim @author == old @author and @writers == old @writers

  match take recheck.verdict(@changes, @plan, live, approved) {
    :still_applies => :still_applies
    :redirected(new) => {
      @changes = new.changes
      @plan = new.plan
      @revision += 1
      :redirected
    }
    :returned(reasons) => {
      @state = :returned
      @return_reasons = reasons
      :returned
    }
  }
}

// A returned proposal may have followed a merge that `approved` undoes, so its author has to hear
// of that before resubmitting it. Returns whether it gained a reason.
pub fn Proposal.note_unmerges(edit self, approved: [Change]) -> Bool {
  require @state == :returned

  claim identical(self, Proposal { ..old self, return_reasons: @return_reasons })
  claim every reason: Reason {
    @return_reasons.has(reason)
      == ((old @return_reasons).has(reason) or recheck.is_undone_merge(reason, @changes, approved))
  }

  // The new reasons come last, and none is one that it had.
  spec had = old @return_reasons
  claim @return_reasons.size >= had.size and @return_reasons[..had.size] == had
  claim every reason in @return_reasons[had.size..] { not had.has(reason) }
  claim result == (@return_reasons != had)

  news = recheck.undone_merges(@changes, approved).filter(reason => not @return_reasons.has(reason))
  @return_reasons.extend(news)
  not news.is_empty()
}

pub fn State.is_pending(self) -> Bool { self is :waiting | :returned }

// A returned proposal can be rejected too, or one whose author has left would stay for good.
pub fn Proposal.rejected(self, officer: AccountId, revision_read: Int) -> Proposal {
  claim succeeds
    == (officer != @author and @state is :waiting | :returned and revision_read == @revision)
  claim if succeeds {
    identical(result, Proposal { ..self, state: :rejected, decided_by: officer })
  }

  if officer == @author { fail Denial.own_proposal }
  if not @state.is_pending() { fail Denial.finished }
  if revision_read != @revision { fail Denial.stale_revision }
  Proposal { ..self, state: :rejected, decided_by: officer }
}

pub fn Proposal.withdrawn(self, caller: AccountId) -> Proposal {
  claim succeeds == (caller == @author and @state is :waiting | :returned)
  claim if succeeds { identical(result, Proposal { ..self, state: :withdrawn }) }

  if caller != @author { fail Denial.not_author }
  if not @state.is_pending() { fail Denial.finished }
  Proposal { ..self, state: :withdrawn }
}

// `has_token` is about the colleague's account, and is none if there's no such account.
pub fn Proposal.handed_over(self, colleague: AccountId, has_token: Bool?) -> Proposal {
  claim succeeds == (@state is :waiting | :returned and has_token == true and colleague != @author)

  // It says and does what it did, and whoever wrote it still can't approve it.
  claim if succeeds { identical(result, Proposal { ..self, author: colleague }) }

  if not @state.is_pending() { fail Denial.finished }
  is_active = has_token else fail Denial.no_such_account
  if not is_active { fail Denial.account_revoked }
  if colleague == @author { fail Denial.already_author }
  Proposal { ..self, author: colleague }
}

// `plan_of` is only called if the caller may resubmit.
pub fn Proposal.resubmitted(
  self,
  caller: AccountId,
  list: [Change],
  plan_of: fn([Change]) -> Plan fails error.Error,
) -> Proposal {
  // Its author is never turned away from a returned proposal, however often it has been rewritten.
  claim (fails Denial) == not (caller == @author and @state == :returned)

  // Otherwise an officer could write changes under another's name, and then approve them.
  claim if succeeds {
    caller == @author and result.author == @author and result.writers == @writers + [caller]
  }

  claim if succeeds { @state == :returned and result.revision > @revision }
  claim if succeeds { result.id == @id and result.changes == list }
  claim if succeeds { result.state == :waiting and result.decided_by is none }

  if caller != @author { fail Denial.not_author }
  if @state != :returned { fail Denial.not_returned }
  Proposal {
    id: @id,
    author: @author,
    writers: @writers + [caller],
    revision: @revision + 1,
    changes: list,
    plan: plan_of(list),
  }
}
