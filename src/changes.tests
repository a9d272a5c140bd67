import random
import time { Date }
import ./records { Field, Value }
import ./samples {
  close, merge, move, nominate, nominate_as, nominee, open, records_after, remove, reopen, unmerge,
}
import ./spellings

fn value_of(live: Records, file: FileNumber, field: Field) -> Value { live[Slot { file, field }] }

// Each field that the plan relies on, with a star if it also changes it.
fn footprint(change: Change) -> Text {
  plan = plan_for([change], records_after([
    open("A"),
    open("B"),
    nominate("A", "N1", 40),
    open("D"),
    close("D"),
  ]))
  plan
    .map(
      (slot, each) => "{slot.file}.{slot.field.name}{if each.becomes is none { "" } else { "*" }}"
    )
    .sorted()
    .join(" ")
}

expect footprint(open("C")) == "C.nominees* C.pensioner* C.status* C.village*"
expect footprint(nominate("A", "N2", 10)) == "A.nominees* A.status"
expect footprint(remove("A", "N1")) == "A.nominees* A.status"
expect footprint(move("A", 2)) == "A.status A.village*"
expect footprint(close("A")) == "A.status*"
expect footprint(reopen("D")) == "D.nominees D.pensioner D.status* D.village"

expect footprint(merge("B", "A"))
  == "A.nominees A.pensioner A.status A.village B.nominees B.pensioner B.status* B.village"

test "a merge moves the nominees, and counts one who is in both files once" {
  live = records_after([
    open("A", village: 1),
    nominate("A", "N2", 30),
    nominate("A", "N3", 50),
    open("B", village: 2),
    nominate("B", "N1", 20),
    nominate("B", "N2", 30),
    merge("B", "A"),
  ])
  expect value_of(live, "A", :nominees)
    == :nominees([nominee("N1", 20), nominee("N2", 30), nominee("N3", 50)])
  expect value_of(live, "A", :village) == :village(1)
  expect value_of(live, "B", :nominees) == :nominees([])
  expect value_of(live, "B", :status) == :status(:merged_into("A"))
}

test "in a merge, the survivor keeps its pensioner, and its entry for a nominee in both files" {
  before = records_after([open("A"), nominate("A", "N1", 30)])
  misspelled = Pensioner { name: "Asha Debi", born_on: Date { year: 1905, month: 2, day: 4 } }
  nephew = Nominee { id_number: "N1", name: "RAVI", relation: "nephew", share: 30 }
  after = records_after(
    [
      :open(Opening { file: "B", pensioner: misspelled, village: 2 }),
      :add_nominee(Nomination { file: "B", nominee: nephew }),
      merge("B", "A"),
    ],
    before,
  )
  expect records.file_in(after, "A") == records.file_in(before, "A")
  expect value_of(after, "B", :pensioner) == :pensioner(misspelled)
}

fn problem_with(list: [Change]) -> Problem? {
  live = records_after([
    open("A"),
    nominate("A", "N1", 60),
    open("B"),
    open("C"),
    open("CLOSED"),
    close("CLOSED"),
    open("MERGED"),
    merge("MERGED", "A"),
  ])
  _ = plan_for(list, live) catch refusal {
    expect refusal.index == list.size - 1
    return refusal.problem
  }

  none
}

expect problem_with([open(each("A", "CLOSED", "MERGED"))]) == :number_taken
expect problem_with([open("D"), open("D")]) == :number_taken
expect problem_with([nominate("A", "N1", 10)]) == :already_nominated
expect problem_with([nominate("A", "N2", 40)]) is none
expect problem_with([nominate("A", "N2", 41)]) == :shares_too_large
expect problem_with([remove("A", "N2")]) == :not_nominated
expect problem_with([remove("A", "N1"), nominate("A", "N1", 100)]) is none
expect problem_with([move("A", 1)]) == :already_there
expect problem_with([merge("A", "A")]) == :same_file
expect problem_with([nominate("B", "N2", 41), merge("B", "A")]) == :shares_too_large
expect problem_with([nominate("B", "N1", 30), merge("B", "A")]) == :shares_differ
expect problem_with([merge("C", "B"), merge("B", "A")]) == :survivor_merged
expect problem_with([merge("C", "A"), merge("B", "A")]) is none
expect problem_with([close("A"), move("A", 2)]) == :file_closed
expect problem_with([close("A", :opened_in_error)]) == :file_has_duplicates
expect problem_with([merge("C", "B"), close("B", :opened_in_error)]) == :file_has_duplicates
expect problem_with([close("A", each(:deceased, :left_district, :ineligible))]) is none
expect problem_with([merge("C", "A"), close("B", :opened_in_error)]) is none

expect problem_with([reopen("A")]) == :file_not_closed
expect problem_with([reopen("MERGED")]) == :file_merged
expect problem_with([reopen("D")]) == :no_such_file
expect problem_with([reopen("CLOSED"), reopen("CLOSED")]) == :file_not_closed
expect problem_with([reopen("CLOSED"), move("CLOSED", 2), merge("B", "CLOSED"), close("C")]) is none

expect problem_with([
  reopen("CLOSED"),
  each(close("CLOSED", :opened_in_error), merge("CLOSED", "B")),
]) == :status_reversed

test "a file that was brought back can be closed, once, for a reason that's about the person" {
  (back, file): (Change, FileNumber) =
    each((reopen("CLOSED"), "CLOSED"), (unmerge("MERGED", "A"), "MERGED"))
  closing = close(file, each(:deceased, :left_district, :ineligible))
  expect problem_with([back, closing]) is none
  expect problem_with([back, closing, closing]) == :file_closed
  expect problem_with([back, closing, reopen(file)]) == :status_reversed
}

expect problem_with([close("B"), move("C", 2), reopen("B")]) == :status_reversed
expect problem_with([open("D"), close("D"), reopen("D")]) == :status_reversed
expect problem_with([merge("B", "C"), reopen("B")]) == :file_merged

expect problem_with([each(unmerge("D", "A"), unmerge("MERGED", "D"), unmerge("B", "D"))])
  == :no_such_file

expect problem_with([unmerge(each("A", "B", "CLOSED"), each("A", "MERGED"))]) == :not_merged
expect problem_with([unmerge("MERGED", each("B", "CLOSED", "MERGED"), ["N9"])]) == :not_merged
expect problem_with([merge("A", "B"), unmerge("MERGED", "B")]) == :not_merged
expect problem_with([merge("A", "B"), unmerge("MERGED", "A", ["N9"])]) == :file_merged
expect problem_with([close("A"), unmerge("MERGED", "A", [each("N1", "N9")])]) == :file_closed
expect problem_with([close("A"), unmerge("MERGED", "A")]) == :file_closed
expect problem_with([unmerge("MERGED", "A"), close("A")]) is none
expect problem_with([unmerge("MERGED", "A", ["N1", "N9"])]) == :not_nominated
expect problem_with([unmerge("MERGED", "A"), merge("A", "MERGED")]) is none

expect problem_with([
  unmerge("MERGED", "A"),
  each(close("MERGED", :opened_in_error), merge("MERGED", "A")),
]) == :status_reversed

expect problem_with([merge("B", "A"), unmerge("B", "A")]) == :status_reversed

test "an unmerge relies on every field of both files, and changes no more than it has to" {
  live = records_after([open("A"), open("B"), nominate("B", "N1", 30), merge("B", "A")])
  plan = plan_for([unmerge("B", "A")], live)
  expect plan.size == 8 and plans.changed_files(plan) == ["B"]
}

test "only an open file can be changed" {
  (file, problem) = each(
    ("D", Problem.no_such_file),
    ("CLOSED", Problem.file_closed),
    ("MERGED", Problem.file_merged),
  )
  change = each(
    nominate(file, "N2", 1),
    remove(file, "N1"),
    move(file, 2),
    close(file),
    merge(file, "B"),
    merge("B", file),
  )
  expect problem_with([change]) == problem
}

test "a file has at most 20 nominees" {
  twenty = List.filled_by(20, at => nominate("B", "N{at + 2}", 1))
  expect problem_with(twenty) is none
  expect problem_with(twenty + [each(nominate("B", "N1", 1), merge("B", "A"))])
    == :too_many_nominees
}

test "however they're typed, two names under one id number are merged only if they're one name" {
  var rng = random.new(each(0..4))
  for kept in spellings.names {
    for other in spellings.names {
      typed = [kept, other].map(name => {
        retyped = spellings.retyped(edit rng, name)
        spellings.padded(edit rng, retyped)
      })

      // The first is in the survivor from the start, or is brought there by an earlier merge.
      (holder, earlier): (FileNumber, List<Change>) = if rng.below(2) == 0 {
        ("A", [])
      } else {
        ("C", [merge("C", "A")])
      }

      list = [
        nominate_as(holder, typed[0], "son", "N2"),
        nominate_as("B", typed[1], "ward", "N2"),
      ][..]
        + earlier
        + [merge("B", "A")]
      expect problem_with(list) == if kept == other { none } else { some(Problem.names_differ) }
    }
  }
}

test "a merge gets names_differ only if none of its other refusals fits" {
  meena = nominate_as("B", "Meena", "daughter", share: 60)
  cases: List<(List<Change>, Problem)> = [
    ([], :names_differ),
    ([nominate("A", "N2", 10), nominate("B", "N2", 20)], :shares_differ),
    ([nominate("A", "N2", 30), nominate("B", "N3", 30)], :shares_too_large),
    (
      List.filled_by(20, at => nominate(if at < 10 { "A" } else { "B" }, "M{at}", 1)),
      :too_many_nominees,
    ),
    ([merge("C", "B")], :survivor_merged),
    ([close("A")], :file_closed),
  ]
  for (earlier, problem) in cases {
    expect problem_with([meena][..] + earlier + [merge("B", "A")]) == problem
  }
}
