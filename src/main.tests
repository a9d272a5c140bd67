// Runs random days at the office on both the server and the model, and compares them.
import json
import random { Rng }
import time { Date }
import server/scenarios { Reply, TestClient }
import ./changes { Change, Nomination, Opening }
import ./model { Cabinet, Cause, Edit, Entry, Folder, Holder, Model }
import ./records { CloseReason, FileNumber, Nominee, Pensioner, Status }
import ./samples
import ./scenes {
  Office, approve, column, hand_over, reject, resubmit, try_to_propose, with_office, withdraw,
}

with scenarios
with Keys, keys.KeyChecks = scenes.fake_keys()

// Half are alike, since a merge can only follow another if the pensioners are.
fn random_holder(edit rng: Rng) -> Holder {
  if rng.below(2) == 0 { Holder {} } else { Holder { name: rng.below(2), born: rng.below(2) } }
}

// Most have one name, since a nominee who's in both files of a merge has to.
fn random_entry(edit rng: Rng) -> Entry {
  Entry {
    name: rng.below(4) / 3,
    spelling: rng.below(2),
    relation: rng.below(2),
    share: 30 * (1 + rng.below(2)),
  }
}

// There are few of everything, so that proposals often meet.
fn random_edit(edit rng: Rng) -> Edit {
  file = rng.below(6)
  match rng.below(12) {
    0 => :open(file, random_holder(edit rng), 1 + rng.below(2))
    1 | 2 | 3 => :nominate(file, rng.below(3), random_entry(edit rng))
    4 => :remove(file, rng.below(3))
    5 | 6 | 7 => :move(file, 1 + rng.below(3))
    8 => :close(file, if rng.below(2) == 0 { :error } else { :death })
    else => :merge(file, rng.below(6))
  }
}

// Mostly brings back a file that has ended, and sometimes draws one that can't come back.
fn random_undoing(edit rng: Rng, cabinet: Cabinet) -> Edit {
  ended = cabinet.keys().filter(file => cabinet[file].standing != :open)
  file = if ended.is_empty() or rng.below(8) == 0 {
    rng.below(6)
  } else {
    ended[rng.below(ended.size)]
  }

  survivor = match cabinet.get(file)?.standing {
    some(:merged(into)) if rng.below(8) > 0 => into
    some(:closed(_)) => return :reopen(file)
    else => if rng.below(2) == 0 { return :reopen(file) } else { rng.below(6) }
  }

  var people = Set<Int>()
  for person in 0..3 {
    is_there = cabinet.get(survivor) is some(folder) and folder.entries.has(person)
    if rng.below(if is_there { 2 } else { 16 }) == 0 { people.add(person) }
  }

  :unmerge(file, survivor, people)
}

// Half of these bring a file back, and some of those go on to change one of their files.
fn random_undoing_edits(edit rng: Rng, cabinet: Cabinet) -> List<Edit> {
  if rng.below(2) == 0 {
    return [if rng.below(6) == 0 { :close(rng.below(5), :death) } else { random_edit(edit rng) }]
  }

  undoing = random_undoing(edit rng, cabinet)
  files = model.files_in(undoing)
  file = files[rng.below(files.size)]
  closing = Edit.close(file, Cause.all[rng.below(Cause.all.size)])
  if undoing is :unmerge(_, survivor, _)
      and cabinet.get(survivor)?.standing is some(:closed(_))
      and rng.below(2) == 0 {
    return [:reopen(survivor), undoing, closing]
  }

  match rng.below(14) {
    0 => [random_edit(edit rng), undoing]
    1 => [undoing, random_edit(edit rng)]
    2 => [undoing, random_undoing(edit rng, cabinet)]
    3 | 4 => [undoing, :close(file, :error)]
    5 => [undoing, :merge(file, rng.below(6))]
    6 => [undoing, :merge(rng.below(6), file)]
    7 => [undoing, :move(rng.below(5), 3)]
    8 => [undoing, closing]
    9 => [undoing, :nominate(file, rng.below(3), random_entry(edit rng)), closing]
    10 => [undoing, :merge(rng.below(6), file), closing]
    11 => [undoing, closing, :reopen(file)]
    else => [undoing]
  }
}

fn number(file: Int) -> FileNumber { "F{file}" }

fn as_pensioner(holder: Holder) -> Pensioner {
  Pensioner {
    name: "Asha {holder.name}",
    born_on: Date { year: 1950 + holder.born, month: 4, day: 2 },
  }
}

fn as_nominee(person: Int, entry: Entry) -> Nominee {
  Nominee {
    id_number: "N{person}",
    name: if entry.spelling == 0 { "Ravi {entry.name}" } else { "RAVI  {entry.name}" },
    relation: "son {entry.relation}",
    share: entry.share,
  }
}

table as_reason(cause: Cause) -> CloseReason {
  :death      => :deceased
  :error      => :opened_in_error
  :left       => :left_district
  :ineligible => :ineligible
}

fn as_changes(edits: [Edit]) -> List<Change> {
  edits.map(each => match each {
    :open(file, holder, village) =>
      Change.open(Opening { file: number(file), pensioner: as_pensioner(holder), village })
    :nominate(file, person, entry) =>
      :add_nominee(Nomination { file: number(file), nominee: as_nominee(person, entry) })
    :remove(file, person) => samples.remove(number(file), "N{person}")
    :move(file, village) => samples.move(number(file), village)
    :merge(duplicate, survivor) => samples.merge(number(duplicate), number(survivor))
    :close(file, cause) => samples.close(number(file), as_reason(cause))
    :reopen(file) => samples.reopen(number(file))
    :unmerge(duplicate, survivor, people) =>
      samples.unmerge(number(duplicate), number(survivor), people.map(person => "N{person}"))
  })
}

fn status_of(folder: Folder) -> Status {
  match folder.standing {
    :open => :open
    :closed(cause) => :closed(as_reason(cause))
    :merged(survivor) => :merged_into(number(survivor))
  }
}

fn compare(office: Office, expected: Model) {
  files = json.parse(office.clerk.get("/files").body).at("items").decode<List<records.File>>()
  expect files.size == expected.cabinet.size
  for at, folder in expected.cabinet {
    file = files.first_where(each => each.number == number(at)) else panic("a file is missing")
    nominees =
      folder.entries.keys().sorted().map(person => as_nominee(person, folder.entries[person]))
    expect (file.status, file.pensioner, file.village, file.nominees)
      == (status_of(folder), as_pensioner(folder.holder), folder.village, nominees)
  }

  listed = office.clerk.get("/proposals")
  expect column(listed, "state") == expected.papers.map(paper => json.quote(paper.stage.name))
  expect column(listed, "author") == expected.papers.map(paper => "{account_of(paper.author)}")
  expect column(listed, "revision") == expected.papers.map(paper => "{paper.revision}")
  expect column(listed, "changes")
    == expected.papers.map(paper => json.encode(as_changes(paper.edits)))
}

fn compare_backlog(office: Office, expected: Model, headcount: Int) {
  totals = office.supervisor.get("/backlog")
  for village in 1..=3 {
    backlog = expected.backlog(village)
    for stage in [model.Stage.waiting, :returned] {
      expect totals.int_at("items.{village - 1}.{stage.name}")
        == backlog.count(at => expected.papers[at].stage == stage)
    }

    page = office.supervisor.get("/backlog/{village}")
    expect column(page, "proposal.id") == backlog.map(at => "{at + 1}")
    shown = json.parse(page.body)
    for place, at in backlog {
      blockers = shown.at("items").item(place).at("blocked_by").decode<List<Blocker>>()
      paper = expected.papers[at]
      needed = if paper.revives() { "supervisor" } else { "second_officer" }
      has_approver = List.filled_by(headcount, person => paper.is_for(person)).has(true)
      awaited: Text = if has_approver { needed } else { "no_{needed}" }
      expect blockers[0].type == if paper.stage == :waiting { awaited } else { "returned" }
      expect Set.of(blockers.flat_map(each => copy each.by))
        == Set.of(expected.rivals(at).map(rival => rival + 1))
    }
  }
}

data Blocker is json.Json { type: Text, by: List<Int> = [] }

data Recheck is json.Json { id: Int, outcome: Text }
data ReturnReason is json.Json { type: Text, duplicate: Text = "", survivor: Text = "" }

// An approval lists just the proposals that it sent back or told of an undone merge, and each of
// those then gives every such merge since it was submitted.
fn compare_returns(office: Office, approval: Reply, before: Model, after: Model) {
  returned = List.filled_by(after.papers.size, at => at).filter(at => {
    after.papers[at].stage == :returned
      and (before.papers[at].stage == :waiting
        or before.papers[at].partings != after.papers[at].partings)
  })

  rechecked = json.decode<List<Recheck>>(approval.json_at("rechecked"))
  expect rechecked.filter(each => each.outcome == "returned").map(each => each.id - 1) == returned
  for at in returned {
    reasons = json.decode<List<ReturnReason>>(office.proposal(at + 1).json_at("return_reasons"))
    expect reasons
        .filter(each => each.type == "merge_undone")
        .map(each => "{each.duplicate} {each.survivor}")
      == after.papers[at].partings.map(
        ((duplicate, survivor)) => "{number(duplicate)} {number(survivor)}"
      )
  }
}

// The model's people are the officer and the supervisors.
fn account_of(person: Int) -> Int { person + 2 }

fn status_for(is_allowed: Bool, is_theirs_to_do: Bool) -> Int {
  if is_allowed { 200 } else if is_theirs_to_do { 409 } else { 403 }
}

test "the server agrees with a plain model of the office" {
  set_time_limit(5m)
  compare_a_day(each(0..24), is_undoing: false)
}

test "the server agrees with the model on days when closures and merges are undone" {
  set_time_limit(5m)
  compare_a_day(each(0..48), is_undoing: true)
}

test "the server agrees with the model on days when proposals are handed over" {
  set_time_limit(5m)
  compare_a_day(each(0..8), is_undoing: each(false, true), is_handing_over: true)
}

fn compare_a_day(seed: Int, is_undoing: Bool, is_handing_over: Bool = false) {
  var rng = random.new(seed)
  with_office(office => {
    var people: List<TestClient> = [office.officer, office.supervisor]
    if is_undoing or is_handing_over { people.push(scenes.hire("suma", "supervisor")) }

    var expected = Model {}
    var opening = List.filled_by(5, file => Edit.open(file, random_holder(edit rng), 1))

    // Some files start with the same nominee, so that merges often find one in both.
    for file in 0..3 {
      entry = random_entry(edit rng)
      name = if is_undoing { 0 } else { entry.name }  // Those days start by merging these files.
      opening.push(:nominate(file, 0, Entry { ..entry, name, share: 30 }))
    }

    if is_undoing { opening.extend([:merge(1, 0), :merge(3, 2 * rng.below(2))]) }

    expect expected.propose(0, opening) and expected.approve(0, 1, revision: 1)
    expect approve(people[1], scenes.propose(people[0], as_changes(opening))).status() == 200

    for step in 0..70 {
      who = rng.below(people.size)
      edits = if is_undoing {
        random_undoing_edits(edit rng, expected.cabinet)
      } else {
        List.filled_by(1 + rng.below(3) / 2, _ => random_edit(edit rng))
      }

      // An unmerge returns so many that few would be approved, unless the newest were favored.
      count = expected.papers.size
      at = if is_undoing { count - 1 - rng.below(1 + rng.below(count)) } else { rng.below(count) }
      if is_handing_over and rng.below(2) == 0 {
        (caller, colleague) = (rng.below(people.size), rng.below(people.size))
        status = hand_over(people[caller], at + 1, account_of(colleague)).status()
        expect status
          == status_for(expected.hand_over(at, caller, colleague), is_theirs_to_do: caller > 0)
        if status == 200 { compare(office, expected) }
      }

      paper = copy expected.papers[at]
      is_author = who == paper.author
      revision = if rng.below(10) == 0 { paper.revision - 1 } else { paper.revision }
      if step < 12 or at == 0 or rng.below(3) == 0 {
        status = try_to_propose(people[who], as_changes(edits)).status()
        expect status == if expected.propose(who, edits) { 201 } else { 409 }
      } else if rng.below(12) == 0 {
        status = reject(people[who], at + 1, revision).status()
        expect status
          == status_for(expected.reject(at, who, revision), is_theirs_to_do: not is_author)
      } else if rng.below(12) == 0 {
        status = withdraw(people[who], at + 1).status()
        expect status == status_for(expected.withdraw(at, who), is_theirs_to_do: is_author)
      } else if rng.below(12) < if paper.stage == :returned { 9 } else { 1 } {
        status = resubmit(people[who], at + 1, as_changes(edits)).status()
        expect status == status_for(expected.resubmit(at, who, edits), is_theirs_to_do: is_author)
      } else {
        before = copy expected
        reply = approve(people[who], at + 1, revision)
        expect reply.status()
          == status_for(expected.approve(at, who, revision), is_theirs_to_do: paper.is_for(who))
        if reply.status() == 200 {
          compare(office, expected)
          compare_returns(office, reply, before, expected)
        }
      }

      if step % 14 == 13 { compare_backlog(office, expected, people.size) }
    }

    compare(office, expected)
    for at, paper in expected.papers {
      shown = json.parse(office.proposal(at + 1).body)
      expect shown.at("author").int() == account_of(paper.author)
      expect shown.at("decided_by").opt_int() == paper.decider.map(account_of)
    }
  })
}

// Half of these report a death, and a third come with a second change.
fn random_busy_edits(edit rng: Rng) -> List<Edit> {
  file = rng.below(3)
  first: Edit = match rng.below(4) {
    0 => :move(file, 2)
    1 => :close(file, Cause.all[rng.below(Cause.all.size)])
    else => :close(file, :death)
  }

  other = (file + 1 + rng.below(2)) % 3
  match rng.below(9) {
    0 => [first, :move(other, 3)]
    1 => [:move(file, 3), first]
    2 => [first, :close(other, :death)]
    else => [first]
  }
}

// The clerk's account is 1.
const clerk = -1

// The clerk proposes the edits, and this returns whether they were accepted.
fn propose_to_both(office: Office, edit expected: Model, edits: [Edit]) -> Bool {
  is_allowed = expected.propose(clerk, edits)
  expect try_to_propose(office.clerk, as_changes(edits)).status()
    == if is_allowed { 201 } else { 409 }
  is_allowed
}

fn approve_in_both(office: Office, edit expected: Model, at: Int) {
  expect expected.approve(at, 1, revision: 1) and approve(office.officer, at + 1).status() == 200
}

test "the server agrees with the model on which proposals a busy file takes" {
  set_time_limit(5m)
  var rng = random.new(each(0..8))
  with_office(office => {
    var expected = Model {}
    opening = List.filled_by(4, file => Edit.open(file, Holder {}, 1))
    expect propose_to_both(office, edit expected, opening)
    approve_in_both(office, edit expected, 0)

    // Approving one of these returns the rest, so there are some to resubmit.
    for _ in 0..12 { expect propose_to_both(office, edit expected, [:move(3, 2)]) }
    approve_in_both(office, edit expected, 1)

    merging = expected.papers.size
    expect propose_to_both(office, edit expected, [:merge(1, 0)])
    for file in 0..2 {
      for _ in 0..23 {
        expect propose_to_both(office, edit expected, [:move(file, 2)])
      }
    }

    for step in 0..60 {
      // This redirects file 1's proposals to file 0, and so takes that far past its limit.
      if step == 30 { approve_in_both(office, edit expected, merging) }

      edits = random_busy_edits(edit rng)
      match rng.below(6) {
        0 => {
          at = expected.papers.size - 1 - rng.below(4)
          expect withdraw(office.clerk, at + 1).status()
            == status_for(expected.withdraw(at, clerk), is_theirs_to_do: true)
        }
        1 | 2 => {
          at = 2 + rng.below(11)
          expect resubmit(office.clerk, at + 1, as_changes(edits)).status()
            == status_for(expected.resubmit(at, clerk, edits), is_theirs_to_do: true)
        }
        else => _ = propose_to_both(office, edit expected, edits)
      }
    }

    compare(office, expected)
  })
}

// On the days above, few proposals live long enough to have several writers.
test "the server agrees with the model on who may approve a proposal that has gone from hand to hand" {
  set_time_limit(5m)
  var rng = random.new(each(0..8))
  with_office(office => {
    people = [office.officer, office.supervisor][..]
      + ["suma", "sunil", "swati"][..].map(name => scenes.hire(name, "supervisor"))
    var expected = Model {}
    expect propose_to_both(office, edit expected, [
      :open(0, Holder {}, 1),
      :open(1, Holder {}, 1),
      :close(1, :left),
    ])
    enact_last_in_both(office, edit expected)

    var edits: List<Edit> = [:move(0, 3)]
    if rng.below(2) == 0 { edits.push(:reopen(1)) }
    proposer = rng.below(people.size)
    expect expected.propose(proposer, edits)
    id = scenes.propose(people[proposer], as_changes(edits))

    for round in 0..10 {
      is_returned = rng.below(3) > 0
      if is_returned {
        expect propose_to_both(office, edit expected, [:move(0, 3 - expected.cabinet[0].village)])
        enact_last_in_both(office, edit expected)
      }

      for _ in 0..rng.below(3) {
        colleague = rng.below(people.size)
        expect hand_over(office.supervisor, id, account_of(colleague)).status()
          == status_for(expected.hand_over(id - 1, 1, colleague), is_theirs_to_do: true)
      }

      author = expected.papers[id - 1].author
      if is_returned {
        expect expected.resubmit(id - 1, author, edits)
        expect resubmit(people[author], id, as_changes(edits)).status() == 200
      }

      // No proposal has revision 0, so this finds who may approve it and leaves it waiting.
      for who, person in people {
        expect approve(person, id, revision: 0).status()
          == status_for(false, is_theirs_to_do: expected.papers[id - 1].is_for(who))
      }

      if round % 2 == 1 { compare_backlog(office, expected, people.size) }
    }
  })
}

fn enact_last_in_both(office: Office, edit expected: Model) {
  approve_in_both(office, edit expected, expected.papers.size - 1)
}
