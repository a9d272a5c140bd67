// What a list of changes means, in the words of NOTES.md and with no plans. It's only for claims,
// and it must share no code with src/changes, which is proved against it.
import ./changes { Change, Unmerge }
import ./names as spelling
import ./records { FileNumber, IdNumber, Nominee, Slot, Status, Value }

pub spec fn status_in(files: SpecMap<Slot, Value>, file: FileNumber) -> Status? {
  if files.get(Slot { file, field: :status }) is some(:status(status)) { status } else { none }
}

pub spec fn is_open(files: SpecMap<Slot, Value>, file: FileNumber) -> Bool {
  status_in(files, file) is some(:open)
}

pub spec fn has_ended(files: SpecMap<Slot, Value>, file: FileNumber) -> Bool {
  status_in(files, file) is some(:closed(_) | :merged_into(_))
}

pub spec fn has_duplicates(files: SpecMap<Slot, Value>, file: FileNumber) -> Bool {
  any other: FileNumber { status_in(files, other) == Status.merged_into(file) }
}

// Whether this file was merged into one that's closed as opened in error.
pub spec fn is_stranded(files: SpecMap<Slot, Value>, file: FileNumber) -> Bool {
  status_in(files, file) is some(:merged_into(survivor))
    and status_in(files, survivor) is some(:closed(:opened_in_error))
}

pub spec fn nominees_in(files: SpecMap<Slot, Value>, file: FileNumber) -> [Nominee] {
  if files.get(Slot { file, field: :nominees }) is some(:nominees(list)) { list } else { [] }
}

pub spec fn lists(nominees: [Nominee], id_number: IdNumber) -> Bool {
  any each in nominees { each.id_number == id_number }
}

// Where a person is in both lists, the entry in `kept` stays.
pub spec fn joined(kept: [Nominee], added: [Nominee]) -> [Nominee] {
  kept + added.filter(each => not lists(kept, each.id_number))
}

pub spec fn shares_agree(kept: [Nominee], added: [Nominee]) -> Bool {
  every a in kept {
    every b in added {
      if a.id_number == b.id_number { a.share == b.share }
    }
  }
}

pub spec fn names_agree(kept: [Nominee], added: [Nominee]) -> Bool {
  every a in kept {
    every b in added {
      if a.id_number == b.id_number { spelling.key(a.name) == spelling.key(b.name) }
    }
  }
}

pub spec fn can_join(kept: [Nominee], added: [Nominee]) -> Bool {
  shares_agree(kept, added)
    and joined(kept, added).size <= 20
    and joined(kept, added).sum(each => each.share) <= 100
}

// By id number. A longer list is never allowed, and leaving it out lets the result fit in a Value.
pub spec fn in_order(nominees: [Nominee]) -> [Nominee] {
  if nominees.size > 20 { return [] }
  nominees.sorted_by(each => each.id_number[..])
}

// The survivor's nominees who go to the duplicate.
pub spec fn leaving(files: SpecMap<Slot, Value>, unmerge: Unmerge) -> [Nominee] {
  nominees_in(files, unmerge.survivor).filter(each => unmerge.nominees.has(each.id_number))
}

pub spec fn staying(files: SpecMap<Slot, Value>, unmerge: Unmerge) -> [Nominee] {
  nominees_in(files, unmerge.survivor).filter(each => not unmerge.nominees.has(each.id_number))
}

spec fn can_move_nominees(files: SpecMap<Slot, Value>, unmerge: Unmerge) -> Bool {
  (every id_number in unmerge.nominees { lists(nominees_in(files, unmerge.survivor), id_number) })
    and can_join(nominees_in(files, unmerge.duplicate), leaving(files, unmerge))
}

spec fn with_nominees_moved(files: SpecMap<Slot, Value>, unmerge: Unmerge) -> SpecMap<Slot, Value> {
  if unmerge.nominees.is_empty() { return files }
  files
    .with_entry(
      Slot { file: unmerge.survivor, field: :nominees },
      :nominees(staying(files, unmerge)),
    )
    .with_entry(
      Slot { file: unmerge.duplicate, field: :nominees },
      :nominees(in_order(joined(nominees_in(files, unmerge.duplicate), leaving(files, unmerge)))),
    )
}

pub spec fn ends(change: Change, file: FileNumber) -> Bool {
  (change is :close(closure) and closure.file == file)
    or (change is :merge(merge) and merge.duplicate == file)
}

pub spec fn brings_back(change: Change, file: FileNumber) -> Bool {
  (change is :reopen(reopening) and reopening.file == file)
    or (change is :unmerge(unmerge) and unmerge.duplicate == file)
}

pub spec fn any_ends(list: [Change], file: FileNumber) -> Bool {
  any change in list { ends(change, file) }
}

pub spec fn is_open_unless_ended(
  files: SpecMap<Slot, Value>,
  list: [Change],
  file: FileNumber,
) -> Bool {
  is_open(files, file) or any_ends(list, file)
}

pub spec fn any_brings_back(list: [Change], file: FileNumber) -> Bool {
  any change in list { brings_back(change, file) }
}

pub spec fn brings_any_back(list: [Change]) -> Bool {
  any change in list { change is :reopen(_) | :unmerge(_) }
}

pub spec fn merges_into(list: [Change], file: FileNumber) -> Bool {
  any change in list { change is :merge(merge) and merge.survivor == file }
}

// Whether the file has a duplicate that the changes don't bring back.
pub spec fn keeps_a_duplicate(
  files: SpecMap<Slot, Value>,
  list: [Change],
  file: FileNumber,
) -> Bool {
  any other: FileNumber {
    status_in(files, other) == Status.merged_into(file) and not any_brings_back(list, other)
  }
}

// Whether the change can be made to these files, after the proposal's `earlier` changes.
pub spec fn allows(files: SpecMap<Slot, Value>, earlier: [Change], change: Change) -> Bool {
  match change {
    :open(it) => files.get(Slot { file: it.file, field: :status }) is none
    :add_nominee(it) => is_open(files, it.file)
      and not lists(nominees_in(files, it.file), it.nominee.id_number)
      and can_join(nominees_in(files, it.file), [it.nominee])
    :remove_nominee(it) =>
      is_open(files, it.file) and lists(nominees_in(files, it.file), it.id_number)
    :move(it) => is_open(files, it.file)
      and files.get(Slot { file: it.file, field: :village }) != Value.village(it.village)
    :merge(it) => it.duplicate != it.survivor
      and is_open(files, it.duplicate)
      and is_open(files, it.survivor)
      and can_join(nominees_in(files, it.survivor), nominees_in(files, it.duplicate))
      and names_agree(nominees_in(files, it.survivor), nominees_in(files, it.duplicate))
      and not any_brings_back(earlier, it.duplicate)
      and not any each in earlier { each is :merge(other) and other.survivor == it.duplicate }
    :close(it) => is_open(files, it.file)
      and not (it.reason == :opened_in_error and has_duplicates(files, it.file))
      and not (it.reason == :opened_in_error and any_brings_back(earlier, it.file))
    :reopen(it) => status_in(files, it.file) is some(:closed(_)) and not any_ends(earlier, it.file)
    :unmerge(it) => status_in(files, it.duplicate) == Status.merged_into(it.survivor)
      and is_open(files, it.survivor)
      and (it.nominees.is_empty() or can_move_nominees(files, it))
      and not any_ends(earlier, it.duplicate)
  }
}

// The files after a change that they allow.
pub spec fn after_one(files: SpecMap<Slot, Value>, change: Change) -> SpecMap<Slot, Value> {
  match change {
    :open(it) => files
      .with_entry(Slot { file: it.file, field: :status }, :status(:open))
      .with_entry(Slot { file: it.file, field: :pensioner }, :pensioner(it.pensioner))
      .with_entry(Slot { file: it.file, field: :village }, :village(it.village))
      .with_entry(Slot { file: it.file, field: :nominees }, :nominees([]))
    :add_nominee(it) => files.with_entry(
      Slot { file: it.file, field: :nominees },
      :nominees(in_order(joined(nominees_in(files, it.file), [it.nominee]))),
    )
    :remove_nominee(it) => files.with_entry(
      Slot { file: it.file, field: :nominees },
      :nominees(nominees_in(files, it.file).filter(each => each.id_number != it.id_number)),
    )
    :move(it) => files.with_entry(Slot { file: it.file, field: :village }, :village(it.village))
    :merge(it) => files
      .with_entry(
        Slot { file: it.survivor, field: :nominees },
        :nominees(
          in_order(joined(nominees_in(files, it.survivor), nominees_in(files, it.duplicate)))
        ),
      )
      .with_entry(Slot { file: it.duplicate, field: :nominees }, :nominees([]))
      .with_entry(Slot { file: it.duplicate, field: :status }, :status(:merged_into(it.survivor)))
    :close(it) =>
      files.with_entry(Slot { file: it.file, field: :status }, :status(:closed(it.reason)))
    :reopen(it) => files.with_entry(Slot { file: it.file, field: :status }, :status(:open))
    :unmerge(it) => with_nominees_moved(files, it)
      .with_entry(Slot { file: it.duplicate, field: :status }, :status(:open))
  }
}

pub spec fn after_all(files: SpecMap<Slot, Value>, list: [Change]) -> SpecMap<Slot, Value> {
  last = list.last() else return files
  after_one(after_all(files, list[..list.size - 1]), last)
}

pub spec fn allows_all(files: SpecMap<Slot, Value>, list: [Change]) -> Bool {
  every at in 0..list.size { allows(after_all(files, list[..at]), list[..at], list[at]) }
}

// README.md's table of the values that each change relies on.
pub spec fn relies_on(change: Change, slot: Slot) -> Bool {
  match change {
    :open(it) => slot.file == it.file
    :add_nominee(it) => slot.file == it.file and slot.field is :status | :nominees
    :remove_nominee(it) => slot.file == it.file and slot.field is :status | :nominees
    :move(it) => slot.file == it.file and slot.field is :status | :village
    :merge(it) => slot.file == it.duplicate or slot.file == it.survivor
    :close(it) => slot.file == it.file and slot.field is :status
    :reopen(it) => slot.file == it.file
    :unmerge(it) => slot.file == it.duplicate or slot.file == it.survivor
  }
}

pub spec fn names(list: [Change], file: FileNumber) -> Bool {
  any_relies_on(list, Slot { file, field: :status })
}

pub spec fn any_relies_on(list: [Change], slot: Slot) -> Bool {
  any change in list { relies_on(change, slot) }
}
