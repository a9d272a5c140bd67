const village_of_a = Slot { file: "A", field: :village }
const village_of_b = Slot { file: "B", field: :village }

fn in_villages(a: Int, b: Int) -> Records {
  Map.of_pairs([(village_of_a, Value.village(a)), (village_of_b, Value.village(b))])
}

test "a draft sees its own changes, and relies on the value from before them" {
  live = in_villages(1, 1)
  var draft = Draft(live)
  draft.set(village_of_a, :village(2))
  expect draft.get(village_of_a) == Value.village(2)
  expect draft.plan[village_of_a] == Reliance { was: Value.village(1), becomes: Value.village(2) }

  draft.set(village_of_a, :village(1))
  expect draft.plan[village_of_a].becomes is none
}

test "a plan doesn't apply once a value that it only read has changed" {
  live = in_villages(1, 1)
  var draft = Draft(live)
  draft.set(village_of_a, :village(2))
  expect applied(draft.plan, in_villages(1, 3)) == in_villages(2, 3)

  _ = draft.get(village_of_b)
  expect applied(draft.plan, live) == in_villages(2, 1)
  expect applied(draft.plan, in_villages(1, 3)) is none
}
