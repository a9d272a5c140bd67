// Draws what people do on a random day at the office.
import random { Rng }
import ./model { Cabinet, Cause, Edit, Entry, Holder, Model, Paper }
import ./twin { Act }

// Whether people mostly propose ordinary changes, or often bring files back.
pub type Work = ordinary | undoing

pub table Day             | work: Work | supervisors: Int | has_handovers: Bool {
  ordinary                | :ordinary  | 1                | false
  undoing                 | :undoing   | 2                | false
  ordinary_with_handovers | :ordinary  | 2                | true
  undoing_with_handovers  | :undoing   | 2                | true
}

// The edits that a day starts with.
pub fn random_opening(edit rng: Rng, work: Work) -> List<Edit> {
  var opening = List.filled_by(5, file => Edit.open(file, random_holder(edit rng), 1))

  // Some files start with the same nominee, so that merges often find one in both. If they're about
  // to be merged, it has to be under one name.
  for file in 0..3 {
    entry = random_entry(edit rng)
    name = if work == :undoing { 0 } else { entry.name }
    opening.push(:nominate(file, 0, Entry { ..entry, name, share: 30 }))
  }

  if work == :undoing { opening.extend([:merge(1, 0), :merge(3, 2 * rng.below(2))]) }
  opening
}

// Who does what in one step of the day. That's one act, which may follow a handover of its paper.
pub fn random_step(edit rng: Rng, day: Day, office: Model, step: Int) -> List<(Int, Act)> {
  who = random_officer(edit rng, office)
  edits = random_edits(edit rng, day.work, office.cabinet)
  at = random_position(edit rng, day.work, office.papers.size)

  var acts = List<(Int, Act)>()
  if day.has_handovers and rng.below(2) == 0 {
    caller = random_officer(edit rng, office)
    acts.push((caller, :hand_over(at, to: random_officer(edit rng, office))))
  }

  // The day needs some papers first, and the opening's own is of no more use.
  must_propose = step < 12 or at == 0
  acts.push((who, random_act(edit rng, must_propose, at, office.papers[at], edits)))
  acts
}

pub fn random_officer(edit rng: Rng, office: Model) -> Int {
  officers = office.officers()
  officers[rng.below(officers.size)]
}

fn random_position(edit rng: Rng, work: Work, papers: Int) -> Int {
  match work {
    :ordinary => rng.below(papers)
    // An unmerge returns so many that few would be approved, unless the newest were favored.
    :undoing => papers - 1 - rng.below(1 + rng.below(papers))
  }
}

fn random_act(edit rng: Rng, must_propose: Bool, at: Int, paper: Paper, edits: [Edit]) -> Act {
  revision = if rng.below(10) == 0 { paper.revision - 1 } else { paper.revision }
  if must_propose or rng.below(3) == 0 {
    :propose(edits)
  } else if rng.below(12) == 0 {
    :reject(at, revision)
  } else if rng.below(12) == 0 {
    :withdraw(at)
  } else if rng.below(12) < if paper.stage == :returned { 9 } else { 1 } {
    :resubmit(at, edits)
  } else {
    :approve(at, revision)
  }
}

fn random_edits(edit rng: Rng, work: Work, cabinet: Cabinet) -> List<Edit> {
  match work {
    :ordinary => List.filled_by(1 + rng.below(3) / 2, _ => random_edit(edit rng))
    :undoing => random_undoing_edits(edit rng, cabinet)
  }
}

// Half are alike, since a merge can only follow another if the pensioners are.
fn random_holder(edit rng: Rng) -> Holder {
  if rng.below(2) == 0 { Holder {} } else { Holder { name: rng.below(2), born: rng.below(2) } }
}

// Most have one name, since a nominee who's in both files of a merge has to.
fn random_entry(edit rng: Rng) -> Entry {
  Entry {
    name: rng.below(4) / 3,
    spelling: rng.below(2),
    relation: rng.below(2),
    share: 30 * (1 + rng.below(2)),
  }
}

// There are few of everything, so that proposals often meet.
fn random_edit(edit rng: Rng) -> Edit {
  file = rng.below(6)
  match rng.below(12) {
    0 => :open(file, random_holder(edit rng), 1 + rng.below(2))
    1 | 2 | 3 => :nominate(file, rng.below(3), random_entry(edit rng))
    4 => :remove(file, rng.below(3))
    5 | 6 | 7 => :move(file, 1 + rng.below(3))
    8 => :close(file, if rng.below(2) == 0 { :error } else { :death })
    else => :merge(file, rng.below(6))
  }
}

// Mostly brings back a file that has ended, and sometimes draws one that can't come back.
fn random_undoing(edit rng: Rng, cabinet: Cabinet) -> Edit {
  ended = cabinet.keys().filter(file => cabinet[file].standing != :open)
  file = if ended.is_empty() or rng.below(8) == 0 {
    rng.below(6)
  } else {
    ended[rng.below(ended.size)]
  }

  survivor = match cabinet.get(file)?.standing {
    some(:merged(into)) if rng.below(8) > 0 => into
    some(:closed(_)) => return :reopen(file)
    else => if rng.below(2) == 0 { return :reopen(file) } else { rng.below(6) }
  }

  var people = Set<Int>()
  for person in 0..3 {
    is_there = cabinet.get(survivor) is some(folder) and folder.entries.has(person)
    if rng.below(if is_there { 2 } else { 16 }) == 0 { people.add(person) }
  }

  :unmerge(file, survivor, people)
}

// Half of these bring a file back, and some of those go on to change one of their files.
fn random_undoing_edits(edit rng: Rng, cabinet: Cabinet) -> List<Edit> {
  if rng.below(2) == 0 {
    return [if rng.below(6) == 0 { :close(rng.below(5), :death) } else { random_edit(edit rng) }]
  }

  undoing = random_undoing(edit rng, cabinet)
  files = model.files_in(undoing)
  file = files[rng.below(files.size)]
  closing = Edit.close(file, Cause.all[rng.below(Cause.all.size)])
  if undoing is :unmerge(_, survivor, _)
      and cabinet.get(survivor)?.standing is some(:closed(_))
      and rng.below(2) == 0 {
    return [:reopen(survivor), undoing, closing]
  }

  match rng.below(14) {
    0 => [random_edit(edit rng), undoing]
    1 => [undoing, random_edit(edit rng)]
    2 => [undoing, random_undoing(edit rng, cabinet)]
    3 | 4 => [undoing, :close(file, :error)]
    5 => [undoing, :merge(file, rng.below(6))]
    6 => [undoing, :merge(rng.below(6), file)]
    7 => [undoing, :move(rng.below(5), 3)]
    8 => [undoing, closing]
    9 => [undoing, :nominate(file, rng.below(3), random_entry(edit rng)), closing]
    10 => [undoing, :merge(rng.below(6), file), closing]
    11 => [undoing, closing, :reopen(file)]
    else => [undoing]
  }
}

// Half of these report a death, and a third come with a second change.
pub fn random_busy_edits(edit rng: Rng) -> List<Edit> {
  file = rng.below(3)
  first: Edit = match rng.below(4) {
    0 => :move(file, 2)
    1 => :close(file, Cause.all[rng.below(Cause.all.size)])
    else => :close(file, :death)
  }

  other = (file + 1 + rng.below(2)) % 3
  match rng.below(9) {
    0 => [first, :move(other, 3)]
    1 => [:move(file, 3), first]
    2 => [first, :close(other, :death)]
    else => [first]
  }
}
