// The rules' proofs go a change at a time, and these are their steps.
part of rules

// Whether rule 8 forbids the change.
spec fn is_barred(files: SpecMap<Slot, Value>, change: Change) -> Bool {
  change is :close(closure)
    and closure.reason == :opened_in_error
    and has_duplicates(files, closure.file)
}

proof fn one_change_agrees(
  a: SpecMap<Slot, Value>,
  b: SpecMap<Slot, Value>,
  earlier: [Change],
  change: Change,
) {
  require every slot: Slot {
    if relies_on(change, slot) { a.get(slot) == b.get(slot) }
  }

  claim if is_barred(a, change) == is_barred(b, change) {
    allows(a, earlier, change) == allows(b, earlier, change)
  }

  claim every slot: Slot {
    if a.get(slot) == b.get(slot) {
      after_one(a, change).get(slot) == after_one(b, change).get(slot)
    }
  }
}

proof fn one_change_keeps_shares_within(
  files: SpecMap<Slot, Value>,
  earlier: [Change],
  change: Change,
  file: FileNumber,
) {
  require allows(files, earlier, change), shared_out(files, file) <= 100

  claim shared_out(after_one(files, change), file) <= 100

  // Only these three add to a file's nominees.
  match change {
    :add_nominee(it) => joining_keeps_shares_within(nominees_in(files, it.file), [it.nominee])
    :merge(it) =>
      joining_keeps_shares_within(nominees_in(files, it.survivor), nominees_in(files, it.duplicate))
    :unmerge(it) => if not it.nominees.is_empty() {
      joining_keeps_shares_within(nominees_in(files, it.duplicate), meaning.leaving(files, it))
    }
    else => {}
  }
}

proof fn joining_keeps_shares_within(kept: [Nominee], added: [Nominee]) {
  require meaning.can_join(kept, added)

  spec all = meaning.joined(kept, added)
  claim meaning.in_order(all).sum(each => each.share) <= 100

  permutation_sum(meaning.in_order(all), all, each => each.share)
}

proof fn one_change_keeps_a_share(
  files: SpecMap<Slot, Value>,
  earlier: [Change],
  change: Change,
  file: FileNumber,
  nominee: Nominee,
) {
  require allows(files, earlier, change), status_in(files, file) is some(:open | :closed(_))
  require has_share(nominees_in(files, file), nominee)
  require not (change is :remove_nominee(removal) and removal.id_number == nominee.id_number)
  require not (change is :unmerge(unmerge) and unmerge.nominees.has(nominee.id_number))

  spec after = after_one(files, change)
  claim has_share(nominees_in(after, paying_file(after, file)), nominee)

  match change {
    :add_nominee(it) => joining_keeps_a_share(nominees_in(files, it.file), [it.nominee], nominee)
    :merge(it) => joining_keeps_a_share(
      nominees_in(files, it.survivor),
      nominees_in(files, it.duplicate),
      nominee,
    )
    else => {}
  }
}

proof fn joining_keeps_a_share(kept: [Nominee], added: [Nominee], nominee: Nominee) {
  require meaning.can_join(kept, added), meaning.names_agree(kept, added)

  claim if has_share(kept, nominee) or has_share(added, nominee) {
    has_share(meaning.in_order(meaning.joined(kept, added)), nominee)
  }

  prove if has_share(kept, nominee) or has_share(added, nominee) {
    has_share(meaning.joined(kept, added), nominee)
  }
}

proof fn joining_none_only_sorts(added: [Nominee]) {
  require meaning.can_join([], added)

  claim is_permutation(meaning.in_order(meaning.joined([], added)), added)

  prove meaning.joined([], added) == added
}

proof fn each_stays_or_leaves(files: SpecMap<Slot, Value>, unmerge: Unmerge) {
  claim meaning.staying(files, unmerge).size + meaning.leaving(files, unmerge).size
    == nominees_in(files, unmerge.survivor).size
}

proof fn closing_ends_a_file(files: SpecMap<Slot, Value>, list: [Change]) {
  require allows_all(files, list)

  claim every file: FileNumber {
    if has_ended(files, file) and not any_brings_back(list, file) {
      has_ended(after_all(files, list), file)
    }
  }

  claim every change in list {
    if change is :close(closure) {
      has_ended(after_all(files, list), closure.file)
        and not (closure.reason == :opened_in_error and has_ended(files, closure.file))
    }
  }

  if not list.is_empty() { closing_ends_a_file(files, list[..list.size - 1]) }
}

spec fn merges(list: [Change], duplicate: FileNumber, survivor: FileNumber) -> Bool {
  any change in list {
    change is :merge(merge) and merge.duplicate == duplicate and merge.survivor == survivor
  }
}

proof fn duplicates_come_from_merges(files: SpecMap<Slot, Value>, list: [Change]) {
  require allows_all(files, list)

  claim every duplicate: FileNumber {
    every file: FileNumber {
      (status_in(after_all(files, list), duplicate) == Status.merged_into(file))
        == ((status_in(files, duplicate) == Status.merged_into(file)
            and not any_brings_back(list, duplicate))
          or merges(list, duplicate, file))
    }
  }

  if list.last() is some(last) {
    earlier = list[..list.size - 1]
    duplicates_come_from_merges(files, earlier)
    one_change_adds_a_duplicate(after_all(files, earlier), earlier, last)
  }
}

proof fn one_change_adds_a_duplicate(
  files: SpecMap<Slot, Value>,
  earlier: [Change],
  change: Change,
) {
  require allows(files, earlier, change)

  claim every duplicate: FileNumber {
    every file: FileNumber {
      (status_in(after_one(files, change), duplicate) == Status.merged_into(file))
        == ((status_in(files, duplicate) == Status.merged_into(file)
            and not meaning.brings_back(change, duplicate))
          or (change is :merge(merge) and merge.duplicate == duplicate and merge.survivor == file))
    }
  }
}

proof fn error_closures_have_no_duplicates(files: SpecMap<Slot, Value>, list: [Change]) {
  require allows_all(files, list)

  claim every change in list {
    if change is :close(closure) and closure.reason == :opened_in_error {
      not keeps_a_duplicate(files, list, closure.file) and not merges_into(list, closure.file)
    }
  }

  if not list.is_empty() {
    earlier = list[..list.size - 1]
    error_closures_have_no_duplicates(files, earlier)
    duplicates_come_from_merges(files, earlier)
    closing_ends_a_file(files, earlier)
  }
}

proof fn unrelated_changes_close_no_survivor(
  files: SpecMap<Slot, Value>,
  first: [Change],
  second: [Change],
) {
  require allows_all(files, first), allows_all(files, second), spares(files, second, first)

  claim not closes_a_survivor(after_all(files, first), second)

  closing_ends_a_file(files, second)
  error_closures_have_no_duplicates(files, second)
  duplicates_come_from_merges(files, first)
}
