// The rules in NOTES.md, proved of what any list of changes means.
part proofs/rules

import ./changes { Change, Unmerge, is_plan_for }
import ./meaning {
  after_all, after_one, allows, allows_all, any_brings_back, any_relies_on, has_duplicates,
  has_ended, is_stranded, keeps_a_duplicate, merges_into, nominees_in, relies_on, status_in,
}
import ./names
import ./plans { Plan }
import ./recheck
import ./records { Field, FileNumber, Nominee, Records, Slot, Status, Value }

// The changes leave alone all that they don't rely on.
pub proof fn nothing_else_changes(files: SpecMap<Slot, Value>, list: [Change]) {
  claim every slot: Slot {
    if not any_relies_on(list, slot) { after_all(files, list).get(slot) == files.get(slot) }
  }

  if not list.is_empty() { nothing_else_changes(files, list[..list.size - 1]) }
}

spec fn agree_for(list: [Change], a: SpecMap<Slot, Value>, b: SpecMap<Slot, Value>) -> Bool {
  every slot: Slot {
    if any_relies_on(list, slot) { a.get(slot) == b.get(slot) }
  }
}

// Whether the changes close as opened in error a file that has a duplicate among these, which they
// don't bring back.
spec fn closes_a_survivor(files: SpecMap<Slot, Value>, list: [Change]) -> Bool {
  any change in list {
    change is :close(closure)
      and closure.reason == :opened_in_error
      and keeps_a_duplicate(files, list, closure.file)
  }
}

// Apart from rule 8, no other value has a say in whether the changes are allowed, or in what they
// do.
pub proof fn nothing_else_matters(
  a: SpecMap<Slot, Value>,
  b: SpecMap<Slot, Value>,
  list: [Change],
) {
  require agree_for(list, a, b), allows_all(a, list), not closes_a_survivor(b, list)

  claim allows_all(b, list)
  claim every slot: Slot {
    if a.get(slot) == b.get(slot) { after_all(a, list).get(slot) == after_all(b, list).get(slot) }
  }

  if list.last() is some(last) {
    earlier = list[..list.size - 1]
    error_closures_have_no_duplicates(a, earlier)
    nothing_else_matters(a, b, earlier)
    duplicates_come_from_merges(a, earlier)
    duplicates_come_from_merges(b, earlier)
    one_change_agrees(after_all(a, earlier), after_all(b, earlier), earlier, last)
  }
}

// Rules 2 and 3. However long a proposal has waited, if its plan still holds then its changes are
// still allowed, and would be given the same plan now, unless rule 8 has come to forbid them.
pub proof fn a_plan_that_holds_is_current(plan: Plan, list: [Change], then: Records, now: Records) {
  require allows_all(SpecMap.of(then), list), is_plan_for(plan, list, then), plans.holds(plan, now)
  require not recheck.has_stale_error(list, now)

  claim allows_all(SpecMap.of(now), list)
  claim is_plan_for(plan, list, now)
  claim every other: Plan {
    if is_plan_for(other, list, now) { other == plan }
  }

  nothing_else_matters(SpecMap.of(then), SpecMap.of(now), list)
  nothing_else_changes(SpecMap.of(now), list)
}

// The first changes no value that the second relies on.
spec fn spares(files: SpecMap<Slot, Value>, first: [Change], second: [Change]) -> Bool {
  agree_for(second, files, after_all(files, first))
}

// Rule 4. Each is still allowed after the other, and they leave the same records.
pub proof fn unrelated_changes_commute(files: SpecMap<Slot, Value>, a: [Change], b: [Change]) {
  require allows_all(files, a), allows_all(files, b), spares(files, a, b), spares(files, b, a)

  claim allows_all(after_all(files, a), b) and allows_all(after_all(files, b), a)
  claim every slot: Slot {
    after_all(after_all(files, a), b).get(slot) == after_all(after_all(files, b), a).get(slot)
  }

  unrelated_changes_close_no_survivor(files, a, b)
  unrelated_changes_close_no_survivor(files, b, a)  // Rule 8 stops neither order.
  nothing_else_matters(files, after_all(files, a), b)
  nothing_else_matters(files, after_all(files, b), a)
  nothing_else_changes(files, a)  // What only the other relies on is as it was.
  nothing_else_changes(files, b)  // The argument is the same for both orders.
  nothing_else_changes(after_all(files, a), b)
  nothing_else_changes(after_all(files, b), a)
}

// Nor does approving either of them send the other back, apart from rule 12.
pub proof fn unrelated_changes_have_unrelated_plans(
  live: Records,
  a: [Change],
  b: [Change],
  plan_a: Plan,
  plan_b: Plan,
) {
  require is_plan_for(plan_a, a, live), is_plan_for(plan_b, b, live)
  require spares(SpecMap.of(live), a, b), spares(SpecMap.of(live), b, a)

  claim plans.are_unrelated(plan_a, plan_b)
}

// Rule 7.
pub proof fn ended_files_stay_as_they_are(files: SpecMap<Slot, Value>, list: [Change]) {
  require allows_all(files, list)

  claim every slot: Slot {
    if has_ended(files, slot.file) and not any_brings_back(list, slot.file) {
      after_all(files, list).get(slot) == files.get(slot)
    }
  }

  if not list.is_empty() { ended_files_stay_as_they_are(files, list[..list.size - 1]) }
}

// The files never allow an error closure that a recheck would return, so none is ever approved.
pub proof fn allowed_changes_have_no_stale_error(live: Records, list: [Change]) {
  require allows_all(SpecMap.of(live), list)

  claim not recheck.has_stale_error(list, live)

  closing_ends_a_file(SpecMap.of(live), list)
  error_closures_have_no_duplicates(SpecMap.of(live), list)
}

// Rule 8 makes no exception to rule 4: a merge into a file relies on it, and so is never unrelated
// to closing it.
pub proof fn unrelated_changes_leave_error_closures_alone(
  before: Records,
  after: Records,
  waiting: [Change],
  approved: [Change],
) {
  require allows_all(SpecMap.of(before), waiting), allows_all(SpecMap.of(before), approved)
  require spares(SpecMap.of(before), waiting, approved),
    spares(SpecMap.of(before), approved, waiting)
  require every slot: Slot {
    after.get(slot) == after_all(SpecMap.of(before), approved).get(slot)
  }

  claim not recheck.has_stale_error(waiting, after)

  closing_ends_a_file(SpecMap.of(before), waiting)
  error_closures_have_no_duplicates(SpecMap.of(before), waiting)
  unrelated_changes_close_no_survivor(SpecMap.of(before), approved, waiting)
}

// Rule 8. In whatever order a merge and a closure come, no file is left merged into one that they
// closed as opened in error.
pub proof fn nobody_is_stranded(files: SpecMap<Slot, Value>, list: [Change]) {
  require allows_all(files, list)

  claim every file: FileNumber {
    if is_stranded(after_all(files, list), file) { is_stranded(files, file) }
  }

  if not list.is_empty() { nobody_is_stranded(files, list[..list.size - 1]) }
}

// No change, not even a merge, makes a file another person's or takes it away.
pub proof fn files_keep_their_pensioners(
  files: SpecMap<Slot, Value>,
  list: [Change],
  file: FileNumber,
) {
  require allows_all(files, list), status_in(files, file) is not none

  claim status_in(after_all(files, list), file) is not none
  claim after_all(files, list).get(Slot { file, field: :pensioner })
    == files.get(Slot { file, field: :pensioner })

  if not list.is_empty() {
    files_keep_their_pensioners(files, list[..list.size - 1], file)
  }
}

spec fn shared_out(files: SpecMap<Slot, Value>, file: FileNumber) -> Int {
  nominees_in(files, file).sum(each => each.share)
}

// Rule 6.
pub proof fn shares_never_pass_the_whole(
  files: SpecMap<Slot, Value>,
  list: [Change],
  file: FileNumber,
) {
  require allows_all(files, list), shared_out(files, file) <= 100

  claim shared_out(after_all(files, list), file) <= 100

  if list.last() is some(last) {
    earlier = list[..list.size - 1]
    shares_never_pass_the_whole(files, earlier, file)
    one_change_keeps_shares_within(after_all(files, earlier), earlier, last, file)
  }
}

// The file that the pension is paid from.
spec fn paying_file(files: SpecMap<Slot, Value>, file: FileNumber) -> FileNumber {
  if status_in(files, file) is some(:merged_into(survivor)) { survivor } else { file }
}

// An id number may be mistyped, so it's only their share if it's under their name too.
spec fn has_share(nominees: [Nominee], nominee: Nominee) -> Bool {
  any each in nominees {
    each.id_number == nominee.id_number
      and each.share == nominee.share
      and names.key(each.name) == names.key(nominee.name)
  }
}

spec fn removes(list: [Change], nominee: Nominee) -> Bool {
  any change in list {
    (change is :remove_nominee(removal) and removal.id_number == nominee.id_number)
      or (change is :unmerge(unmerge) and unmerge.nominees.has(nominee.id_number))
  }
}

// Rule 6. However many merges a proposal has, a nominee whom it doesn't remove or move by name
// keeps their share, in their file or in its survivor.
pub proof fn no_nominee_is_lost(
  files: SpecMap<Slot, Value>,
  list: [Change],
  file: FileNumber,
  nominee: Nominee,
) {
  require allows_all(files, list), meaning.is_open(files, file)
  require nominees_in(files, file).has(nominee), not removes(list, nominee)

  spec after = after_all(files, list)
  claim has_share(nominees_in(after, paying_file(after, file)), nominee)
  claim status_in(after, file) is not none
  claim status_in(after, paying_file(after, file)) is some(:open | :closed(_))
  claim if status_in(after, file) is some(:merged_into(survivor)) {
    any change in list {
      change is :merge(merge) and merge.duplicate == file and merge.survivor == survivor
    }
  }

  if list.last() is some(last) {
    earlier = list[..list.size - 1]
    no_nominee_is_lost(files, earlier, file, nominee)
    before = after_all(files, earlier)
    one_change_keeps_a_share(before, earlier, last, paying_file(before, file), nominee)
  }
}

// Rule 11. Each nominee ends in just the file that the unmerge says, with their entry as it was.
pub proof fn unmerging_only_moves_nominees(
  files: SpecMap<Slot, Value>,
  earlier: [Change],
  unmerge: Unmerge,
) {
  require allows(files, earlier, :unmerge(unmerge)), merged_files_are_empty(files)

  spec before = nominees_in(files, unmerge.survivor)
  spec kept = nominees_in(after_one(files, :unmerge(unmerge)), unmerge.survivor)
  spec moved = nominees_in(after_one(files, :unmerge(unmerge)), unmerge.duplicate)
  claim every nominee: Nominee {
    before.has(nominee) == (kept.has(nominee) or moved.has(nominee))
  }

  claim every nominee in kept { not unmerge.nominees.has(nominee.id_number) }
  claim every nominee in moved { unmerge.nominees.has(nominee.id_number) }
  claim kept.size + moved.size == before.size

  spec leaving = meaning.leaving(files, unmerge)
  if not unmerge.nominees.is_empty() {
    joining_none_only_sorts(leaving)
    prove moved == meaning.in_order(meaning.joined([], leaving))
  }

  each_stays_or_leaves(files, unmerge)
  prove moved.size == leaving.size
  prove every nominee: Nominee { moved.has(nominee) == leaving.has(nominee) }
}

spec fn merged_files_are_empty(files: SpecMap<Slot, Value>) -> Bool {
  every file: FileNumber {
    if status_in(files, file) is some(:merged_into(_)) { nominees_in(files, file).is_empty() }
  }
}

// So rule 11 holds of any records that approvals have made.
pub proof fn merged_files_stay_empty(files: SpecMap<Slot, Value>, list: [Change]) {
  require allows_all(files, list), merged_files_are_empty(files)

  claim merged_files_are_empty(after_all(files, list))

  if not list.is_empty() { merged_files_stay_empty(files, list[..list.size - 1]) }
}

// Rule 11. Both files of an unmerge are left open, unless the same changes close or merge them.
pub proof fn unmerged_files_end_open(files: SpecMap<Slot, Value>, list: [Change]) {
  require allows_all(files, list)

  claim every change in list {
    if change is :unmerge(unmerge) {
      meaning.is_open_unless_ended(after_all(files, list), list, unmerge.duplicate)
        and meaning.is_open_unless_ended(after_all(files, list), list, unmerge.survivor)
    }
  }

  if not list.is_empty() { unmerged_files_end_open(files, list[..list.size - 1]) }
}
