// What becomes of a waiting proposal when the records change under it.
import json { Json }
import ./changes { Change, Closure, Merge, Move, Nomination, Opening, Removal, Reopening, Unmerge }
import ./meaning
import ./obsolete
import ./plans { Plan }
import ./records { Field, FileNumber, Records, Slot, Value }

pub type Verdict = still_applies | redirected(Redirection) | returned(List<Reason>)

// The proposal as it reads with each merged file's survivor in its place.
pub data Redirection { changes: List<Change>, plan: Plan }

// Why a proposal went back to its author.
pub type Reason =
  | value_changed(Difference)
  | files_joined(Merge)  // It treats these as two people, and they're now one.
  | error_closure_merged(Merge)  // It says that one of these was opened in error.
  | merge_undone(Merge)  // It names the survivor, which may have been taken for someone else.

pub Reason is Json {
  tag = :member("type")
  is_saved = true
}

// If `merged_into` is given, `now` is that survivor's value.
pub data Difference {
  file: FileNumber,
  merged_into: FileNumber?,
  field: Field,
  was: Value?,
  now: Value?,
}

// What the same person's file now has in this field.
pub spec fn surviving_value(live: Records, slot: Slot) -> Value? {
  match live.get(Slot { file: slot.file, field: :status }) {
    some(:status(:merged_into(file))) => live.get(Slot { file, field: slot.field })
    else => live.get(slot)
  }
}

spec fn surviving_file(live: Records, file: FileNumber) -> FileNumber {
  match live.get(Slot { file, field: :status }) {
    some(:status(:merged_into(survivor))) => survivor
    else => file
  }
}

// The same change, with each merged file's survivor in its place.
pub spec fn following(change: Change, live: Records) -> Change {
  match change {
    :open(it) => :open(Opening { ..it, file: surviving_file(live, it.file) })
    :add_nominee(it) => :add_nominee(Nomination { ..it, file: surviving_file(live, it.file) })
    :remove_nominee(it) => :remove_nominee(Removal { ..it, file: surviving_file(live, it.file) })
    :move(it) => :move(Move { ..it, file: surviving_file(live, it.file) })
    :merge(it) => :merge(Merge {
      duplicate: surviving_file(live, it.duplicate),
      survivor: surviving_file(live, it.survivor),
    })
    :close(it) => :close(Closure { ..it, file: surviving_file(live, it.file) })
    :reopen(it) => :reopen(Reopening { ..it, file: surviving_file(live, it.file) })
    :unmerge(it) => :unmerge(Unmerge {
      ..it,
      duplicate: surviving_file(live, it.duplicate),
      survivor: surviving_file(live, it.survivor),
    })
  }
}

// Whether a merge has made one file of two that the changes name.
spec fn has_joined_files(list: [Change], live: Records) -> Bool {
  any a: FileNumber {
    any b: FileNumber {
      meaning.names(list, a)
        and meaning.names(list, b)
        and a != b
        and surviving_file(live, a) == surviving_file(live, b)
    }
  }
}

// Whether a merge has joined this file to another. One that the changes undo doesn't count.
spec fn is_joined(file: FileNumber, list: [Change], live: Records) -> Bool {
  live.get(Slot { file, field: :status }) is some(:status(:merged_into(_)))
    or meaning.keeps_a_duplicate(SpecMap.of(live), list, file)
}

// Whether the changes close as opened in error such a file, or one that they merge another into.
pub spec fn has_stale_error(list: [Change], live: Records) -> Bool {
  any change in list {
    change is :close(closure)
      and closure.reason == :opened_in_error
      and (is_joined(closure.file, list, live) or meaning.merges_into(list, closure.file))
  }
}

// Whether the changes name the survivor of a merge that `approved` undoes.
pub spec fn names_unmerged_survivor(list: [Change], approved: [Change]) -> Bool {
  any change in approved {
    change is :unmerge(unmerge) and meaning.names(list, unmerge.survivor)
  }
}

// Whether the reason gives a merge that `approved` undoes, and whose survivor the changes name.
pub spec fn is_undone_merge(reason: Reason, list: [Change], approved: [Change]) -> Bool {
  reason is :merge_undone(merge)
    and meaning.names(list, merge.survivor)
    and any change in approved {
      change is :unmerge(unmerge)
        and unmerge.duplicate == merge.duplicate
        and unmerge.survivor == merge.survivor
    }
}

// `live` has to have every file that the changes name, and any that a merge joined to those.
// `approved` is the changes that have just been made to it.
pub fn verdict(list: [Change], plan: Plan, live: Records, approved: [Change]) -> Verdict {
  claim (result is :still_applies)
    == (plans.holds(plan, live)
      and not has_stale_error(list, live)
      and not names_unmerged_survivor(list, approved))
  claim if result is :redirected(new) { plans.holds(new.plan, live) }
  claim if result is :redirected(_) {
    every slot, reliance in plan { surviving_value(live, slot) == reliance.was }
  }

  // A pension isn't stopped because one of its two files was a mistake.
  claim if has_stale_error(list, live) { result is :returned(_) }

  // What was written about two people's one file isn't done to either of them.
  claim if names_unmerged_survivor(list, approved) { result is :returned(_) }

  // It's redirected whenever it can be, and then says the same of the surviving files.
  claim (result is :redirected(_))
    == (not plans.holds(plan, live)
      and (every slot, reliance in plan { surviving_value(live, slot) == reliance.was })
      and not has_stale_error(list, live)
      and not has_joined_files(list, live)
      and not names_unmerged_survivor(list, approved)
      and not meaning.brings_any_back(list)
      and meaning.allows_all(SpecMap.of(live), list.map(change => following(change, live))))

  claim if result is :redirected(new) {
    new.changes == list.map(change => following(change, live))
      and changes.is_plan_for(new.plan, new.changes, live)
  }

  claim if result is :returned(reasons) { not reasons.is_empty() }

  // These return it whatever its values. The first includes an obsolete error closure.
  doubts = error_closures(list, live) + undone_merges(list, approved)
  if doubts.is_empty() and plan.all((slot, reliance) => live.get(slot) == reliance.was) {
    return :still_applies
  }

  // Its grounds are about the very files that it names, so it doesn't follow them into a merge.
  if changes.restores_a_file(list) {
    return :returned(differences(plan, live, :own_file) + doubts)
  }

  reasons = differences(plan, live, :survivor) + doubts + joined_files(list, live)
  if not reasons.is_empty() { return :returned(reasons) }

  // It follows the merge unless it's obsolete.
  followed = list.map(change => change.renamed(file => survivor_of(file, live)))
  new_plan = obsolete.plan_again(followed, live) catch _ {
    return :returned(differences(plan, live, :own_file))
  }

  :redirected(Redirection { changes: followed, plan: new_plan })
}

fn merged_into(file: FileNumber, live: Records) -> FileNumber? {
  some(:status(:merged_into(survivor))) = live.get(Slot { file, field: :status }) else return none
  survivor
}

fn survivor_of(file: FileNumber, live: Records) -> FileNumber { merged_into(file, live) else file }

// The file's duplicates, apart from those that the changes bring back.
fn kept_duplicates(file: FileNumber, list: [Change], live: Records) -> List<FileNumber> {
  claim result.is_empty() == not meaning.keeps_a_duplicate(SpecMap.of(live), list, file)

  live.filter_map((slot, value) => {
    :status(:merged_into(survivor)) = value else return none
    if slot.field == :status and survivor == file and not changes.restores(list, slot.file) {
      copy slot.file
    } else {
      none
    }
  })
}

// Where to look for what has become of a merged file's value.
type Source = own_file | survivor

// The values that the plan relied on, and that have changed.
fn differences(plan: Plan, live: Records, source: Source) -> List<Reason> {
  claim result.is_empty()
    == every slot, reliance in plan { value_in(source, live, slot) == reliance.was }

  var found = List<Reason>()
  for slot, reliance in plan {
    Slot { file, field } = slot
    survivor = if source == :survivor { merged_into(file, live) } else { none }
    now: Value? = copy live.get(Slot { file: survivor else file, field })
    if now != reliance.was {
      found.push(:value_changed(Difference {
        file,
        merged_into: survivor,
        field,
        was: reliance.was,
        now,
      }))
    }
  }

  found
}

spec fn value_in(source: Source, live: Records, slot: Slot) -> Value? {
  match source {
    :own_file => live.get(slot)
    :survivor => surviving_value(live, slot)
  }
}

// Every other reason to close a file is about the person, and so it's true of both files.
pub fn error_closures(list: [Change], live: Records) -> List<Reason> {
  claim result.is_empty() == not has_stale_error(list, live)

  var found = List<Reason>()
  for change in list {
    :close(closure) = change else continue
    if closure.reason != :opened_in_error { continue }
    for merge in merges_of(closure.file, list, live) + obsolete.own_merges(list, closure.file) {
      found.push(:error_closure_merged(merge))
    }
  }

  found
}

// The merges that have joined this file to another, apart from those that the changes undo.
fn merges_of(file: FileNumber, list: [Change], live: Records) -> List<Merge> {
  claim result.is_empty() == not is_joined(file, list, live)

  var found = List<Merge>()
  if merged_into(file, live) is some(survivor) { found.push(Merge { duplicate: file, survivor }) }

  for duplicate in kept_duplicates(file, list, live) {
    found.push(Merge { duplicate, survivor: file })
  }

  found
}

pub fn undone_merges(list: [Change], approved: [Change]) -> List<Reason> {
  claim result.is_empty() == not names_unmerged_survivor(list, approved)
  claim every reason: Reason {
    result.has(reason) == is_undone_merge(reason, list, approved)
  }

  var found = List<Reason>()
  for change in approved {
    :unmerge(unmerge) = change else continue
    if changes.files_of(list).has(unmerge.survivor) {
      found.push(:merge_undone(Merge { duplicate: unmerge.duplicate, survivor: unmerge.survivor }))
    }
  }

  found
}

fn joined_files(list: [Change], live: Records) -> List<Reason> {
  claim result.is_empty() == not has_joined_files(list, live)

  files = changes.files_of(list)
  var found = List<Reason>()
  for at, duplicate in files {
    invariant found.is_empty() == every earlier in files[..at] {
      surviving_file(live, earlier) == earlier or every file in files {
        file == earlier or surviving_file(live, file) != surviving_file(live, earlier)
      }
    }

    survivor = survivor_of(duplicate, live)
    if survivor != duplicate
        and files.any(file => file != duplicate and survivor_of(file, live) == survivor) {
      found.push(:files_joined(Merge { duplicate, survivor }))
    }
  }

  found
}
