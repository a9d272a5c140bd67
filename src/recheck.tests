import ./samples { close, merge, move, nominate, open, records_after, reopen, unmerge }

// What becomes of `waiting` when `approved` gets in first. FAR is in another village, FULL has a
// nominee, SHUT is closed, and TWIN and TRIPLET are merged into HOST.
fn outcome(waiting: [Change], approved: [Change]) -> Verdict {
  before = records_after([
    open("A"),
    open("B"),
    open("C"),
    open("FAR", village: 9),
    open("FULL"),
    nominate("FULL", "N9", 50),
    open("SHUT"),
    close("SHUT"),
    open("HOST"),
    open("TWIN"),
    open("TRIPLET"),
    merge("TWIN", "HOST"),
    merge("TRIPLET", "HOST"),
  ])
  verdict(waiting, changes.plan_for(waiting, before), records_after(approved, before), approved)
}

fn redirected_to(waiting: [Change], approved: [Change]) -> List<Change> {
  :redirected(new) = outcome(waiting, approved) else panic("it wasn't redirected")
  new.changes
}

fn reasons_for(waiting: [Change], approved: [Change]) -> Text {
  :returned(reasons) = outcome(waiting, approved) else panic("it wasn't returned")
  reasons
    .map(reason => match reason {
      :value_changed(difference) => "{difference.file}.{difference.field.name}"
      :files_joined(pair) => "{pair.duplicate} joined {pair.survivor}"
      :error_closure_merged(pair) => "{pair.duplicate} or {pair.survivor} in error"
      :merge_undone(pair) => "{pair.duplicate} left {pair.survivor}"
    })
    .join(", ")
}

test "a proposal still applies after a change to other fields or files" {
  expect outcome([move("A", 2)], [nominate("A", "N1", 50), move("B", 2)]) is :still_applies
  expect outcome([close("A")], [move("A", 2)]) is :still_applies
  expect outcome([close("A")], [merge("FULL", "A")]) is :still_applies
  expect outcome([close("C", :opened_in_error)], [merge("FULL", "A")]) is :still_applies
  expect outcome([move("A", 2)], [merge("FULL", "A")]) is :still_applies
  expect outcome([nominate("A", "N1", 50)], [merge("B", "A")]) is :still_applies
  expect outcome([merge("C", "A")], [merge("B", "A")]) is :still_applies
  expect outcome([move("A", 2)], [move("A", 3), move("A", 1)]) is :still_applies
}

test "a proposal is returned when a value that it relied on changes" {
  expect reasons_for([move("A", 2)], [move("A", each(2, 3))]) == "A.village"
  expect reasons_for([move("B", 2), move("A", 2)], [close("A")]) == "A.status"
  expect reasons_for([nominate("A", "N1", 10)], [nominate("A", "N2", 10)]) == "A.nominees"
  expect reasons_for([nominate("A", "N1", 10)], [merge("FULL", "A")]) == "A.nominees"
  expect reasons_for([merge("B", "A")], [move("B", 2)]) == "B.village"
  expect reasons_for([open("D")], [open("D"), merge("D", "A")])
    == "D.status, D.pensioner, D.village, D.nominees"
}

test "a proposal follows a merge if the survivor has the values that it relied on" {
  expect redirected_to([move("B", 2), move("C", 2)], [merge("B", "FULL")])
    == [move("FULL", 2), move("C", 2)]
  expect redirected_to([nominate("FULL", "N1", 50)], [merge("FULL", "FAR")])
    == [nominate("FAR", "N1", 50)]
  expect redirected_to([close("B")], [merge("B", "FAR")]) == [close("FAR")]
  expect redirected_to([merge("C", "B")], [merge("B", "A")]) == [merge("C", "A")]
}

test "it's returned if the survivor has others" {
  expect reasons_for([move("B", 2)], [merge("B", "FAR")]) == "B.village"
  expect reasons_for([nominate("B", "N1", 10)], [merge("B", "FULL")]) == "B.nominees"
  expect reasons_for([move("B", 2)], [merge("B", "A"), close("A")]) == "B.status"
}

test "it's returned if following the merge would change what it means" {
  expect reasons_for([close(each("A", "B"), :opened_in_error)], [merge("B", "A")])
    == "B or A in error"
  expect reasons_for(
    [close("A", :opened_in_error), move("C", 2)],
    [merge("B", "A"), merge("C", "FULL")],
  ) == "B or A in error"
  expect reasons_for([each(merge("A", "B"), merge("B", "A"))], [merge("B", "A")]) == "B joined A"
  expect reasons_for([move("A", 2), close("B")], [merge("B", "A")]) == "B joined A"
  expect reasons_for([move("B", 2), move("C", 3)], [merge("B", "A"), merge("C", "A")])
    == "B joined A, C joined A"
}

test "a proposal that brings a file back is returned by a merge, with just what changed" {
  back = reopen("SHUT")
  expect reasons_for([back, move("B", 2)], [merge("B", each("A", "FAR"))]) == "B.status"
  expect reasons_for([back, move("A", 2), move("B", 2)], [merge("B", "A")]) == "B.status"
  expect reasons_for([back, nominate("FULL", "N1", 10)], [merge("FULL", "A")])
    == "FULL.status, FULL.nominees"
  expect reasons_for([back], [back, merge("B", "SHUT"), move("SHUT", 2)])
    == "SHUT.status, SHUT.village"
  expect reasons_for([back, close("A", :opened_in_error)], [merge("B", "A")]) == "B or A in error"
  expect outcome([back, move("A", 2)], [merge("B", "A")]) is :still_applies
}

test "undoing a merge returns each proposal that names the survivor, whatever its values" {
  undoing = unmerge("TWIN", "HOST")
  waiting = each(
    close("HOST"),
    move("HOST", 2),
    merge("A", "HOST"),
    merge("HOST", "A"),
    unmerge("TRIPLET", "HOST"),
  )
  expect reasons_for([move("C", 2), waiting], [undoing]) == "TWIN left HOST"
  expect reasons_for([undoing], [undoing]) == "TWIN.status, TWIN left HOST"
  expect reasons_for([close("HOST")], [undoing, unmerge("TRIPLET", "HOST")])
    == "TWIN left HOST, TRIPLET left HOST"
  expect outcome([close("A")], [undoing, move("A", 2)]) is :still_applies
}

test "a proposal on that survivor doesn't follow a merge in the same approval, and any other does" {
  undoing = unmerge("TWIN", "HOST")
  expect reasons_for([close("HOST")], [undoing, merge("HOST", each("A", "TWIN"))])
    == "TWIN left HOST"
  expect reasons_for([close("HOST"), move("B", 2)], [undoing, merge("B", "A")]) == "TWIN left HOST"
  expect redirected_to([close("B")], [merge("B", "HOST"), undoing]) == [close("HOST")]
}

// The records' own proof is about plans. This ties it to the changes: a plan that still holds is
// the one that its changes would be given now, so they used no value without relying on it.
test "for every pair of changes, one that still applies does what it would if it were new" {
  before = records_after([
    open("A"),
    open("B"),
    open("C", village: 2),
    nominate("B", "N1", 60),
    nominate("C", "N2", 30),
  ])
  files: List<FileNumber> = ["A", "B", "C", "D"]
  all = files.flat_map(file => {
    [open(file), move(file, 2), move(file, 3), close(file), close(file, :opened_in_error)][..]
      + [nominate(file, "N1", 60), nominate(file, "N3", 40), samples.remove(file, "N1")]
      + files.map(other => merge(file, other))
  })

  possible = all.filter(change => {
    _ = changes.plan_for([change], before) catch _ { return false }
    true
  })

  expect possible.size == 24  // 8 each for A and B, 7 for C, and opening D

  for first in possible {
    for second in possible {
      (after, plan) = (records_after([first], before), changes.plan_for([second], before))
      if verdict([second], plan, after, [first]) is not :still_applies { continue }
      expect changes.plan_for([second], after) == plan

      // If the first wouldn't mind waiting either, the order makes no difference.
      swapped = records_after([second], before)
      if verdict([first], changes.plan_for([first], before), swapped, [second]) is :still_applies {
        expect records_after([second], after) == records_after([first], swapped)
      }
    }
  }
}
