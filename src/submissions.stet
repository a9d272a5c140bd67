// What a proposal has to pass as it's proposed or resubmitted, beyond what src/changes asks. These
// checks aren't made again when it's approved or redirected.
import error
import server/db { Tx }
import ./changes { Change, about_change }
import ./file_store
import ./names
import ./plans { Plan }
import ./proposal_store
import ./villages

// These two limits, and the one on nominees, bound the work that one approval can set off.
const max_waiting_on_a_file = 25
pub type Changes = List<Change> where 1 <= it.size <= 10, "must have 1 to 10 changes"

// This is part of reading the body, so it comes before any other refusal.
pub fn check_names(list: [Change]) {
  for index, change in list {
    match change {
      :open(opening) => names.check_new(opening.pensioner.name, "changes[{index}].pensioner.name")
      :add_nominee(nomination) => {
        names.check_new(nomination.nominee.name, "changes[{index}].nominee.name")
        names.check_new(nomination.nominee.relation, "changes[{index}].nominee.relation")
      }
      :remove_nominee(_) | :move(_) | :merge(_) | :close(_) | :reopen(_) | :unmerge(_) => {}
    }
  }
}

// Refuses changes that couldn't be approved as the records are now, or that a file has no room for.
pub fn checked_plan(edit tx: Tx, list: [Change]) -> Plan {
  check_villages_and_dates(edit tx, list)
  check_room(edit tx, list)
  live = file_store.load(edit tx, changes.files_of(list))
  changes.plan_for(list, live) catch refusal { fail refusal.error() }
}

fn check_villages_and_dates(edit tx: Tx, list: [Change]) {
  for index, change in list {
    if change.destination() is some(village) and not villages.exists(edit tx, village) {
      fail about_change(index, error.conflict("there's no such village", code: "no_such_village"))
    }

    if change is :open(opening) and opening.pensioner.born_on.start_of_day() > Clock.now() {
      fail about_change(index, error.bad_request("the date of birth is in the future"))
    }
  }
}

// A busy file takes no more proposals, apart from the first report of a death. The pension runs on
// until that's recorded, so other changes mustn't keep it out.
fn check_room(edit tx: Tx, list: [Change]) {
  is_full = changes.files_of(list).any(file => {
    proposal_store.waiting_on(edit tx, [file]).size >= max_waiting_on_a_file
  })

  if is_full and not is_first_death_report(edit tx, list) {
    fail error.conflict(
      "{max_waiting_on_a_file} proposals are waiting on one of its files",
      code: "too_many_waiting",
    )
  }
}

fn is_first_death_report(edit tx: Tx, list: [Change]) -> Bool {
  list is [:close(closure)]
    and closure.reason == :deceased
    and not proposal_store.is_waiting(edit tx, list)
}
