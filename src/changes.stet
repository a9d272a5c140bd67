// The changes that a clerk can propose, and the plan that a list of them comes to.
import error
import json { Json }
import ./meaning { after_all, after_one, allows, allows_all, any_relies_on, relies_on }
import ./names { Grounds }
import ./plans { Draft, Plan }
import ./records {
  CloseReason, FileNumber, IdNumber, Nominee, Pensioner, Records, Slot, Status, VillageId,
}

pub type Change =
  | open(Opening)
  | add_nominee(Nomination)
  | remove_nominee(Removal)
  | move(Move)
  | merge(Merge)
  | close(Closure)
  | reopen(Reopening)
  | unmerge(Unmerge)

pub Change is Json {
  tag = :member("type")
  is_saved = true
}

pub data Opening { file: FileNumber, pensioner: Pensioner, village: VillageId }
pub data Nomination { file: FileNumber, nominee: Nominee }
pub data Removal { file: FileNumber, id_number: IdNumber }
pub data Move { file: FileNumber, village: VillageId }
pub data Merge { duplicate: FileNumber, survivor: FileNumber }
pub data Closure { file: FileNumber, reason: CloseReason }
pub data Reopening { file: FileNumber, grounds: Grounds }

pub data Unmerge {
  duplicate: FileNumber,
  survivor: FileNumber,
  nominees: IdNumbers,  // those who move from the survivor to the duplicate
  grounds: Grounds,
}

pub type IdNumbers = List<IdNumber> where Set.of(it).size == it.size, "can't list anyone twice"

const max_nominees = 20

pub table Problem     | message: Literal {
  number_taken        | "a file has that number already"
  no_such_file        | "no file has that number"
  file_closed         | "the file is closed"
  file_merged         | "the file has been merged into another"
  already_nominated   | "that person is a nominee already"
  not_nominated       | "that person isn't a nominee"
  shares_too_large    | "the nominees' shares would come to more than 100"
  too_many_nominees   | "a file can have at most 20 nominees"
  shares_differ       | "a nominee has a different share in each file"
  names_differ        | "an id number has a different name in each file"
  already_there       | "the pensioner is in that village already"
  same_file           | "a file can't be merged into itself"
  survivor_merged     | "merge each duplicate straight into the file that survives"
  file_has_duplicates | "a file that has taken in a duplicate can't be closed as opened in error"
  file_not_closed     | "the file isn't closed"
  not_merged          | "the duplicate isn't merged straight into that survivor"
  status_reversed     | "one proposal can't both end a file and bring it back"
}

// The change at this index can't be made.
pub data Refusal { index: Int, problem: Problem }

pub fn Refusal.error(self) -> error.Error {
  about_change(@index, error.conflict("{@problem.message}", code: "{@problem}"))
}

pub fn about_change(index: Int, take e: error.Error) -> error.Error {
  error.with_field(e, "changes[{index}]")
}

fn Change.files(self) -> List<FileNumber> {
  match self {
    :open(opening) => [opening.file]
    :add_nominee(nomination) => [nomination.file]
    :remove_nominee(removal) => [removal.file]
    :move(move) => [move.file]
    :merge(merge) => [merge.duplicate, merge.survivor]
    :close(closure) => [closure.file]
    :reopen(reopening) => [reopening.file]
    :unmerge(unmerge) => [unmerge.duplicate, unmerge.survivor]
  }
}

// Each file that the changes name, once.
pub fn files_of(changes: [Change]) -> List<FileNumber> {
  claim every file: FileNumber { result.has(file) == meaning.names(changes, file) }

  Set.of(changes.flat_map(change => change.files())).keys()
}

// The same change, to other files.
pub fn Change.renamed(self, rename: fn(FileNumber) -> FileNumber) -> Change {
  match self {
    :open(opening) => :open(Opening { ..opening, file: rename(opening.file) })
    :add_nominee(nomination) =>
      :add_nominee(Nomination { ..nomination, file: rename(nomination.file) })
    :remove_nominee(removal) => :remove_nominee(Removal { ..removal, file: rename(removal.file) })
    :move(move) => :move(Move { ..move, file: rename(move.file) })
    :merge(merge) =>
      :merge(Merge { duplicate: rename(merge.duplicate), survivor: rename(merge.survivor) })
    :close(closure) => :close(Closure { ..closure, file: rename(closure.file) })
    :reopen(reopening) => :reopen(Reopening { ..reopening, file: rename(reopening.file) })
    :unmerge(unmerge) => :unmerge(Unmerge {
      ..unmerge,
      duplicate: rename(unmerge.duplicate),
      survivor: rename(unmerge.survivor),
    })
  }
}

// The village that this change puts a file in.
pub fn Change.destination(self) -> VillageId? {
  match self {
    :open(opening) => opening.village
    :move(move) => move.village
    :add_nominee(_) | :remove_nominee(_) | :merge(_) | :close(_) | :reopen(_) | :unmerge(_) => none
  }
}

// The file that this change merges another into, or takes one back out of.
pub fn Change.survivor(self) -> FileNumber? {
  match self {
    :merge(merge) => merge.survivor
    :unmerge(unmerge) => unmerge.survivor
    :open(_) | :add_nominee(_) | :remove_nominee(_) | :move(_) | :close(_) | :reopen(_) => none
  }
}

// The file that this change takes another back out of.
pub fn Change.unmerged_from(self) -> FileNumber? {
  if self is :unmerge(unmerge) { unmerge.survivor } else { none }
}

// The file that this change closes, or merges into another.
fn Change.ended(self) -> FileNumber? {
  match self {
    :merge(merge) => merge.duplicate
    :close(closure) => closure.file
    :open(_) | :add_nominee(_) | :remove_nominee(_) | :move(_) | :reopen(_) | :unmerge(_) => none
  }
}

// The file that this change brings back.
fn Change.restored(self) -> FileNumber? {
  match self {
    :reopen(reopening) => reopening.file
    :unmerge(unmerge) => unmerge.duplicate
    :open(_) | :add_nominee(_) | :remove_nominee(_) | :move(_) | :merge(_) | :close(_) => none
  }
}

fn ends(changes: [Change], file: FileNumber) -> Bool {
  claim result == meaning.any_ends(changes, file)

  changes.any(change => change.ended() == file)
}

pub fn restores(changes: [Change], file: FileNumber) -> Bool {
  claim result == meaning.any_brings_back(changes, file)

  changes.any(change => change.restored() == file)
}

pub fn restores_a_file(changes: [Change]) -> Bool {
  claim result == meaning.brings_any_back(changes)

  changes.any(change => change.restored() is not none)
}

// Whether the plan relies on just the live values that the changes do, and makes of them just what
// the changes would.
pub spec fn is_plan_for(plan: Plan, list: [Change], live: Records) -> Bool {
  plans.holds(plan, live)
    and (every slot: Slot { plan.has(slot) == any_relies_on(list, slot) })
    and (every slot: Slot {
      plans.value_after(plan, live, slot) == after_all(SpecMap.of(live), list).get(slot)
    })
    and plans.has_no_idle_change(plan)
}

// Makes the changes in order, each on what the earlier ones left. `live` has to have every file
// that they name, and any that were merged into those.
pub fn plan_for(changes: [Change], live: Records) -> Plan {
  claim succeeds == allows_all(SpecMap.of(live), changes)
  claim if succeeds { is_plan_for(result, changes, live) }

  var draft = Draft(live)
  for index, change in changes {
    invariant identical(draft.files, after_all(SpecMap.of(live), changes[..index]))
    invariant allows_all(SpecMap.of(live), changes[..index])  // or it would have failed by now

    make(edit draft, changes[..index], change) catch problem { fail Refusal { index, problem } }
  }

  draft.plan
}

fn make(edit draft: Draft, earlier: [Change], change: Change) {
  claim succeeds == allows(old draft.files, earlier, change)
  claim if succeeds { identical(draft.files, after_one(old draft.files, change)) }
  claim if succeeds {
    every slot: Slot {
      draft.plan.has(slot) == (relies_on(change, slot) or (old draft.plan).has(slot))
    }
  }

  claim identical(draft.start(), (old draft).start())

  // A change that ends a file gets this refusal before its others, and one that brings a file back
  // gets it after them.
  is_reversal = reverses_status(earlier, change)
  if is_reversal and change is :close(_) | :merge(_) { fail Problem.status_reversed }

  match change {
    :open(opening) => open_file(edit draft, opening)
    :add_nominee(nomination) => add_nominee(edit draft, nomination)
    :remove_nominee(removal) => remove_nominee(edit draft, removal)
    :move(move) => move_file(edit draft, move)
    :merge(merge) => merge_files(edit draft, earlier, merge)
    :close(closure) => close_file(edit draft, closure)
    :reopen(reopening) => reopen_file(edit draft, reopening.file)
    :unmerge(unmerge) => unmerge_files(edit draft, unmerge)
  }

  if is_reversal { fail Problem.status_reversed }
}

// One proposal can't both end a file and bring it back. The exception is that a file that was
// brought back can be closed again, so long as it isn't called a mistake.
fn reverses_status(earlier: [Change], change: Change) -> Bool {
  match change {
    :close(closure) => closure.reason == :opened_in_error and restores(earlier, closure.file)
    :merge(merge) => restores(earlier, merge.duplicate)
    :reopen(reopening) => ends(earlier, reopening.file)
    :unmerge(unmerge) => ends(earlier, unmerge.duplicate)
    :open(_) | :add_nominee(_) | :remove_nominee(_) | :move(_) => false
  }
}

fn open_file(edit draft: Draft, opening: Opening) {
  file = opening.file
  if status_of(edit draft, file) is not none { fail Problem.number_taken }
  draft.set(Slot { file, field: :status }, :status(:open))
  draft.set(Slot { file, field: :pensioner }, :pensioner(opening.pensioner))
  draft.set(Slot { file, field: :village }, :village(opening.village))
  draft.set(Slot { file, field: :nominees }, :nominees([]))
}

fn add_nominee(edit draft: Draft, nomination: Nomination) {
  file = nomination.file
  check_open(edit draft, file)
  current = nominees_of(edit draft, file)
  if current.any(each => each.id_number == nomination.nominee.id_number) {
    fail Problem.already_nominated
  }

  draft.set(Slot { file, field: :nominees }, :nominees(combined(current, [nomination.nominee])))
}

fn remove_nominee(edit draft: Draft, removal: Removal) {
  file = removal.file
  check_open(edit draft, file)
  current = nominees_of(edit draft, file)
  rest = current.filter(each => each.id_number != removal.id_number)
  if rest.size == current.size { fail Problem.not_nominated }
  draft.set(Slot { file, field: :nominees }, :nominees(rest))
}

fn move_file(edit draft: Draft, move: Move) {
  check_open(edit draft, move.file)
  slot = Slot { file: move.file, field: :village }
  if draft.get(slot) is some(:village(current)) and current == move.village {
    fail Problem.already_there
  }

  draft.set(slot, :village(move.village))
}

// The survivor keeps its own pensioner and village, and takes over the duplicate's nominees.
fn merge_files(edit draft: Draft, earlier: [Change], merge: Merge) {
  Merge { duplicate, survivor } = merge
  if duplicate == survivor { fail Problem.same_file }

  for file in [duplicate, survivor] {
    check_open(edit draft, file)

    // The clerk compared these to decide that it's one person, and which file is right. If a move
    // of the duplicate were approved in the meantime, the merge would silently undo it.
    _ = draft.get(Slot { file, field: :pensioner })
    _ = draft.get(Slot { file, field: :village })
  }

  // So the proposals that are waiting on a duplicate are never more than one step from its
  // survivor.
  if earlier.any(each => each is :merge(other) and other.survivor == duplicate) {
    fail Problem.survivor_merged
  }

  kept = nominees_of(edit draft, survivor)
  added = nominees_of(edit draft, duplicate)
  nominees = combined(kept, added)
  if has_name_clash(kept, added) { fail Problem.names_differ }

  draft.set(Slot { file: survivor, field: :nominees }, :nominees(nominees))
  draft.set(Slot { file: duplicate, field: :nominees }, :nominees([]))
  draft.set(Slot { file: duplicate, field: :status }, :status(:merged_into(survivor)))
}

// Whether one id number has two names. It may have been mistyped, and so be two people's.
fn has_name_clash(kept: [Nominee], added: [Nominee]) -> Bool {
  claim result == not meaning.names_agree(kept, added)

  kept.any(a => added.any(b => a.id_number == b.id_number and not names.look_alike(a.name, b.name)))
}

fn close_file(edit draft: Draft, closure: Closure) {
  check_open(edit draft, closure.file)

  // It may be the only file that its duplicate's pensioner has left.
  if closure.reason == :opened_in_error and draft.has_duplicates(closure.file) {
    fail Problem.file_has_duplicates
  }

  draft.set(Slot { file: closure.file, field: :status }, :status(:closed(closure.reason)))
}

fn reopen_file(edit draft: Draft, file: FileNumber) {
  match status_of(edit draft, file) else fail Problem.no_such_file {
    :open => fail Problem.file_not_closed
    :closed(_) => restore(edit draft, file)
    :merged_into(_) => fail Problem.file_merged
  }
}

fn unmerge_files(edit draft: Draft, unmerge: Unmerge) {
  // These are `make`'s claims for this one case, which is too long to prove along with the rest.
  claim succeeds == allows(old draft.files, [], :unmerge(unmerge))
  claim if succeeds {
    identical(draft.files, after_one(old draft.files, :unmerge(unmerge)))
  }

  claim if succeeds {
    every slot: Slot {
      draft.plan.has(slot) == (relies_on(:unmerge(unmerge), slot) or (old draft.plan).has(slot))
    }
  }

  claim identical(draft.start(), (old draft).start())

  Unmerge { duplicate, survivor, nominees: moving, grounds: _ } = unmerge
  duplicate_status = status_of(edit draft, duplicate) else fail Problem.no_such_file
  if status_of(edit draft, survivor) is none { fail Problem.no_such_file }
  if duplicate_status != :merged_into(survivor) { fail Problem.not_merged }

  // If it's closed, only the officers know which of the two people that was meant for.
  check_open(edit draft, survivor)

  rely_on_whole(edit draft, survivor)
  if not moving.is_empty() {
    move_nominees(edit draft, moving, from: survivor, to: duplicate)
  }

  restore(edit draft, duplicate)
}

fn move_nominees(edit draft: Draft, moving: [IdNumber], from: FileNumber, to: FileNumber) {
  current = nominees_of(edit draft, from)
  if moving.any(id_number => current.all(each => each.id_number != id_number)) {
    fail Problem.not_nominated
  }

  staying = current.filter(each => not moving.has(each.id_number))
  leaving = current.filter(each => moving.has(each.id_number))
  nominees = combined(nominees_of(edit draft, to), leaving)
  draft.set(Slot { file: from, field: :nominees }, :nominees(staying))
  draft.set(Slot { file: to, field: :nominees }, :nominees(nominees))
}

fn restore(edit draft: Draft, file: FileNumber) {
  rely_on_whole(edit draft, file)
  draft.set(Slot { file, field: :status }, :status(:open))
}

fn rely_on_whole(edit draft: Draft, file: FileNumber) {
  _ = draft.get(Slot { file, field: :status })
  _ = draft.get(Slot { file, field: :pensioner })
  _ = draft.get(Slot { file, field: :village })
  _ = draft.get(Slot { file, field: :nominees })
}

spec fn keeps_share(nominees: [Nominee], nominee: Nominee) -> Bool {
  any each in nominees {
    each.id_number == nominee.id_number and each.share == nominee.share
  }
}

// Returns `kept` with each of `added` who isn't there yet.
fn combined(kept: [Nominee], added: [Nominee]) -> List<Nominee> {
  claim succeeds == meaning.can_join(kept, added)
  claim if succeeds { result == meaning.in_order(meaning.joined(kept, added)) }

  // Nobody loses their share, nobody else gains one, and no more than the pension is shared out.
  claim if succeeds {
    every nominee in kept { result.has(nominee) }
  }

  claim if succeeds {
    every nominee in added { keeps_share(result, nominee) }
  }

  claim if succeeds {
    every nominee in result { kept.has(nominee) or added.has(nominee) }
  }

  claim if succeeds { result.sum(nominee => nominee.share) <= 100 }

  var all = copy kept
  for at, nominee in added {
    invariant all == meaning.joined(kept, added[..at])
    invariant meaning.shares_agree(kept, added[..at])

    if kept.all(each => each.id_number != nominee.id_number) {
      all.push(nominee)
    } else if kept.any(
      each => each.id_number == nominee.id_number and each.share != nominee.share
    ) {
      fail Problem.shares_differ
    }
  }

  if all.size > max_nominees { fail Problem.too_many_nominees }
  prove all == meaning.joined(kept, added)
  spec unsorted = all
  all.sort_by(nominee => nominee.id_number[..])
  proof stable_sorts_agree(
    all,
    meaning.in_order(unsorted),
    unsorted,
    (a, b) => a.id_number < b.id_number,
  )
  if all.sum(nominee => Int(nominee.share)) > 100 { fail Problem.shares_too_large }
  all
}

fn check_open(edit draft: Draft, file: FileNumber) {
  match status_of(edit draft, file) else fail Problem.no_such_file {
    :open => {}
    :closed(_) => fail Problem.file_closed
    :merged_into(_) => fail Problem.file_merged
  }
}

fn status_of(edit draft: Draft, file: FileNumber) -> Status? {
  value = try draft.get(Slot { file, field: :status })
  :status(status) = value else panic("a file's status is a status")
  status
}

fn nominees_of(edit draft: Draft, file: FileNumber) -> List<Nominee> {
  value = draft.get(Slot { file, field: :nominees }) else panic("a file has every field")
  :nominees(nominees) = value else panic("a file's nominees are a list")
  nominees
}
