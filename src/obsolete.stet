// A waiting proposal is obsolete if an earlier build accepted it, and this one wouldn't. There are
// three kinds:
// - It closes a file as opened in error, though the file has taken in a duplicate, or would take
//   one in by that same proposal.
// - It undoes a merge into a closed file.
// - It merges two files in which one id number has two names.
//
// Only its author can mend one. So it's never approved or redirected, and it never holds up another
// approval. Approving it is refused, and it goes on waiting. A recheck returns it in place of
// redirecting it, and returns the first kind in any case.
import error
import ./changes { Change, Merge, Problem, Refusal }
import ./meaning
import ./plans { Plan }
import ./recheck
import ./records { FileNumber, Records }

// The first kind is refused as a whole, and the others as they would be if they were new.
pub type Obsolete = error_closure | refused(Refusal)

pub fn Obsolete.error(self) -> error.Error {
  match self {
    :error_closure => error.conflict(
      "it closes a file that has taken in a duplicate as opened in error",
      code: "{Problem.file_has_duplicates}",
    )
    :refused(refusal) => refusal.error()
  }
}

// Plans a waiting proposal's changes again, on files that have every value that it relied on. That
// can only fail if it's obsolete (see rules.a_plan_that_holds_is_current).
pub fn plan_again(list: [Change], live: Records) -> Plan {
  claim succeeds == meaning.allows_all(SpecMap.of(live), list)
  claim if succeeds { changes.is_plan_for(result, list, live) }

  changes.plan_for(list, live) catch refusal {
    if not recheck.error_closures(list, live).is_empty() { fail Obsolete.error_closure }
    match (list[refusal.index], refusal.problem) {
      (:unmerge(_), :file_closed) | (:merge(_), :names_differ) => fail Obsolete.refused(refusal)
      else => panic("changes that were accepted can be made again on the same values")
    }
  }
}

// The proposal's own merges into a file that it closes as opened in error. Only an obsolete one has
// any, and a recheck counts them as if they had been made.
pub fn own_merges(list: [Change], file: FileNumber) -> List<Merge> {
  claim result.is_empty() == not meaning.merges_into(list, file)

  var found = List<Merge>()
  for change in list {
    if change is :merge(merge) and merge.survivor == file { found.push(merge) }
  }

  found
}
