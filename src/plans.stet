// A plan is what a proposal comes down to: the values that it relies on, and what it makes of them.
import ./meaning
import ./records { FileNumber, Records, Slot, Value }

// `was` is none if the file didn't exist, and `becomes` is none if the value is left as it is.
pub data Reliance { was: Value?, becomes: Value? }

// A plan has one entry for both, so it can't change a value without relying on it.
pub type Plan = Map<Slot, Reliance>

pub spec fn holds(plan: Plan, live: Records) -> Bool {
  every slot, reliance in plan { live.get(slot) == reliance.was }
}

// The value that the plan puts in this slot, if it changes it.
pub spec fn new_value(plan: Plan, slot: Slot) -> Value? {
  if plan.get(slot) is some(reliance) { reliance.becomes } else { none }
}

pub spec fn value_after(plan: Plan, before: Records, slot: Slot) -> Value? {
  if new_value(plan, slot) is none { before.get(slot) } else { new_value(plan, slot) }
}

// It never sets a value to what it was.
pub spec fn has_no_idle_change(plan: Plan) -> Bool {
  every _, reliance in plan { reliance.becomes is none or reliance.becomes != reliance.was }
}

// Whether `after` has all of the plan's changes, and is otherwise the same as `before`.
pub spec fn is_applied(plan: Plan, before: Records, after: Records) -> Bool {
  every slot: Slot { after.get(slot) == value_after(plan, before, slot) }
}

// Returns the records with the plan's changes, or none if a value that it relies on has changed.
pub fn applied(plan: Plan, live: Records) -> Records? {
  claim (result is not none) == holds(plan, live)
  claim if result is some(after) { is_applied(plan, live, after) }

  var after = copy live
  for slot, reliance in plan {
    if live.get(slot) != reliance.was { return none }
    if reliance.becomes is some(value) { after[slot] = value }
  }

  after
}

pub fn changed_files(plan: Plan) -> List<FileNumber> {
  claim every file: FileNumber {
    result.has(file)
      == any slot, reliance in plan { slot.file == file and reliance.becomes is not none }
  }

  Set.of(plan.filter_map((slot, reliance) => reliance.becomes.map(_ => copy slot.file))).keys()
}

// Neither plan changes a value that the other relies on.
pub spec fn are_unrelated(a: Plan, b: Plan) -> Bool {
  every slot, _ in a {
    if b.has(slot) { new_value(a, slot) is none and new_value(b, slot) is none }
  }
}

fn both_applied(first: Plan, second: Plan, live: Records) -> Records? {
  applied(second, try applied(first, live))
}

// Unrelated plans both apply, whichever is first, and they leave the same records.
pub proof fn order_is_irrelevant(a: Plan, b: Plan, live: Records) {
  require are_unrelated(a, b), holds(a, live), holds(b, live)

  claim both_applied(a, b, live) is not none
  claim both_applied(a, b, live) == both_applied(b, a, live)
}

// A plan that's being worked out. It's the only way for a change to see the records, and it notes
// each value that it gives out, so a change can't use a field's value without relying on it.
pub type Draft {
  live: read Records,
  pub readonly plan: Plan = Map(),
  pub readonly files: ProofOnly<SpecMap<Slot, Value>>,  // as the draft's changes have left them
}
  claim holds(@plan, @live)
  claim every slot: Slot { @files.get(slot) == value_after(@plan, @live, slot) }
  claim has_no_idle_change(@plan)

pub fn Draft.new(live: Records) -> Draft { Draft { live, files: proof_only(SpecMap.of(live)) } }

pub spec fn Draft.start(self) -> SpecMap<Slot, Value> { SpecMap.of(@live) }

// Returns the slot's value, as the draft's earlier changes have left it.
pub fn Draft.get(edit self, slot: Slot) -> Value? {
  claim result == @files.get(slot)
  claim identical(@files, old @files) and identical(@live, old @live)
  claim every other: Slot {
    @plan.has(other) == (other == slot or (old @plan).has(other))
  }

  if @plan.get(slot) is some(reliance) { return reliance.becomes else reliance.was }
  @plan[slot] = Reliance { was: @live.get(slot), becomes: none }
  @live.get(slot)
}

// Whether a file has been merged into this one, in the records or by the draft's earlier changes.
// That's no one value, so the plan doesn't note it, and src/recheck asks again.
pub fn Draft.has_duplicates(self, file: FileNumber) -> Bool {
  claim result == meaning.has_duplicates(@files, file)

  merged = Value.status(:merged_into(file))
  @plan.any((slot, reliance) => slot.field == :status and reliance.becomes == merged)
    or @live.any((slot, value) => {
      slot.field == :status and value == merged and @plan.get(slot)?.becomes is none
    })
}

// Setting a value to what it was isn't a change, so it won't send other proposals back.
pub fn Draft.set(edit self, slot: Slot, take value: Value) {
  claim identical(@files, (old @files).with_entry(slot, value)) and identical(@live, old @live)
  claim every other: Slot {
    @plan.has(other) == (other == slot or (old @plan).has(other))
  }

  @files = proof_only(@files.with_entry(slot, value))
  was: Value? = copy @live.get(slot)
  @plan[slot] = Reliance { was, becomes: if was == value { none } else { value } }
}
