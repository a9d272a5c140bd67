// The server and the model side by side. Each act is done in both, by the same account, and they
// have to agree on what comes of it.
import json
import time { Date }
import server/scenarios { Reply, TestClient }
import ./changes { Change, Nomination, Opening }
import ./model { Cause, Edit, Entry, Folder, Holder, Model, Post }
import ./records { CloseReason, FileNumber, Nominee, Pensioner, Status }
import ./samples
import ./scenes {
  Office, approve, clerk_id, column, hand_over, newcomer_id, officer_id, reject, resubmit,
  supervisor_id, try_to_propose, with_office, withdraw,
}

pub type Twin {
  office: Office,
  clients: Map<Int, TestClient> = Map(),  // by account
  pub readonly model: Model = Model {},
}

// The usual office, with more supervisors if it's to have several.
pub fn with_twin(supervisors: Int, scene: fn(edit Twin)) {
  with_office(office => {
    var twin = Twin { office }
    twin.seat(clerk_id, :clerk, office.clerk)
    twin.seat(officer_id, :officer, office.officer)
    twin.seat(supervisor_id, :supervisor, office.supervisor)
    for extra in 0..supervisors - 1 {
      twin.seat(newcomer_id + extra, :supervisor, scenes.hire("suma{extra}", "supervisor"))
    }

    scene(edit twin)
  })
}

fn Twin.seat(edit self, account: Int, post: Post, client: TestClient) {
  @clients[account] = client
  @model.staff[account] = post
}

// `at` is a position in the model's papers, so the proposal's id is one more.
pub type Act =
  | propose(edits: List<Edit>)
  | approve(at: Int, revision: Int)
  | reject(at: Int, revision: Int)
  | withdraw(at: Int)
  | resubmit(at: Int, edits: List<Edit>)
  | hand_over(at: Int, to: Int)

// Returns whether it was allowed.
pub fn Twin.perform(edit self, who: Int, act: Act) -> Bool {
  before = copy @model
  reply = send(@clients[who], act)
  is_allowed = match act {
    :propose(edits) => @model.propose(who, edits)
    :approve(at, revision) => @model.approve(at, who, revision)
    :reject(at, revision) => @model.reject(at, who, revision)
    :withdraw(at) => @model.withdraw(at, who)
    :resubmit(at, edits) => @model.resubmit(at, who, edits)
    :hand_over(at, to) => @model.hand_over(at, who, to)
  }

  if not is_allowed {
    expect reply.status() == if is_theirs_to_do(before, who, act) { 409 } else { 403 }
    return false
  }

  expect reply.status() == if act is :propose(_) { 201 } else { 200 }
  if act is :approve(_, _) | :hand_over(_, _) { @compare() }
  if act is :approve(_, _) { @compare_returns(reply, before) }
  true
}

fn send(client: TestClient, act: Act) -> Reply {
  match act {
    :propose(edits) => try_to_propose(client, as_changes(edits))
    :approve(at, revision) => approve(client, at + 1, revision)
    :reject(at, revision) => reject(client, at + 1, revision)
    :withdraw(at) => withdraw(client, at + 1)
    :resubmit(at, edits) => resubmit(client, at + 1, as_changes(edits))
    :hand_over(at, to) => hand_over(client, at + 1, to)
  }
}

fn is_theirs_to_do(before: Model, who: Int, act: Act) -> Bool {
  match act {
    :propose(_) => true
    :approve(at, _) => before.is_for(at, who)
    :reject(at, _) => who != before.papers[at].author
    :withdraw(at) | :resubmit(at, _) => who == before.papers[at].author
    :hand_over(_, _) => before.staff[who] == :supervisor
  }
}

// The edits have to be accepted. Returns the paper's position.
pub fn Twin.submit(edit self, edits: [Edit], author: Int = clerk_id) -> Int {
  expect @perform(author, :propose(edits))
  @model.papers.size - 1
}

pub fn Twin.enact(edit self, edits: [Edit], author: Int = clerk_id, approver: Int = officer_id) {
  at = @submit(edits, author)
  expect @perform(approver, :approve(at, revision: 1))
}

pub fn Twin.compare(self) {
  files = json.parse(@office.clerk.get("/files").body).at("items").decode<List<records.File>>()
  expect files.size == @model.cabinet.size
  for at, folder in @model.cabinet {
    file = files.first_where(each => each.number == number(at)) else panic("a file is missing")
    nominees =
      folder.entries.keys().sorted().map(person => as_nominee(person, folder.entries[person]))
    expect (file.status, file.pensioner, file.village, file.nominees)
      == (status_of(folder), as_pensioner(folder.holder), folder.village, nominees)
  }

  listed = @office.clerk.get("/proposals")
  expect column(listed, "state") == @model.papers.map(paper => json.quote(paper.stage.name))
  expect column(listed, "author") == @model.papers.map(paper => "{paper.author}")
  expect column(listed, "revision") == @model.papers.map(paper => "{paper.revision}")
  expect column(listed, "changes")
    == @model.papers.map(paper => json.encode(as_changes(paper.edits)))
}

// Only a proposal's own page says who decided it.
pub fn Twin.compare_deciders(self) {
  for at, paper in @model.papers {
    shown = json.parse(@office.proposal(at + 1).body)
    expect shown.at("author").int() == paper.author
    expect shown.at("decided_by").opt_int() == paper.decider
  }
}

pub fn Twin.compare_backlog(self) {
  totals = @office.supervisor.get("/backlog")
  for village in 1..=3 {
    backlog = @model.backlog(village)
    for stage in [model.Stage.waiting, :returned] {
      expect totals.int_at("items.{village - 1}.{stage.name}")
        == backlog.count(at => @model.papers[at].stage == stage)
    }

    page = @office.supervisor.get("/backlog/{village}")
    expect column(page, "proposal.id") == backlog.map(at => "{at + 1}")
    shown = json.parse(page.body)
    for place, at in backlog {
      blockers = shown.at("items").item(place).at("blocked_by").decode<List<Blocker>>()
      paper = @model.papers[at]
      needed = if paper.revives() { "supervisor" } else { "second_officer" }
      has_approver = @model.staff.any((person, _) => @model.is_for(at, person))
      awaited: Text = if has_approver { needed } else { "no_{needed}" }
      expect blockers[0].type == if paper.stage == :waiting { awaited } else { "returned" }
      expect Set.of(blockers.flat_map(each => copy each.by))
        == Set.of(@model.rivals(at).map(rival => rival + 1))
    }
  }
}

data Blocker is json.Json { type: Text, by: List<Int> = [] }

data Recheck is json.Json { id: Int, outcome: Text }
data ReturnReason is json.Json { type: Text, duplicate: Text = "", survivor: Text = "" }

// An approval lists just the proposals that it sent back or told of an undone merge, and each of
// those then gives every such merge since it was submitted.
fn Twin.compare_returns(self, approval: Reply, before: Model) {
  returned = List.filled_by(@model.papers.size, at => at).filter(at => {
    @model.papers[at].stage == :returned
      and (before.papers[at].stage == :waiting
        or before.papers[at].partings != @model.papers[at].partings)
  })

  rechecked = json.decode<List<Recheck>>(approval.json_at("rechecked"))
  expect rechecked.filter(each => each.outcome == "returned").map(each => each.id - 1) == returned
  for at in returned {
    reasons = json.decode<List<ReturnReason>>(@office.proposal(at + 1).json_at("return_reasons"))
    expect reasons
        .filter(each => each.type == "merge_undone")
        .map(each => "{each.duplicate} {each.survivor}")
      == @model.papers[at].partings.map(
        ((duplicate, survivor)) => "{number(duplicate)} {number(survivor)}"
      )
  }
}

// The rest puts the model's numbers in the server's terms.

fn number(file: Int) -> FileNumber { "F{file}" }

fn as_pensioner(holder: Holder) -> Pensioner {
  Pensioner {
    name: "Asha {holder.name}",
    born_on: Date { year: 1950 + holder.born, month: 4, day: 2 },
  }
}

fn as_nominee(person: Int, entry: Entry) -> Nominee {
  Nominee {
    id_number: "N{person}",
    name: if entry.spelling == 0 { "Ravi {entry.name}" } else { "RAVI  {entry.name}" },
    relation: "son {entry.relation}",
    share: entry.share,
  }
}

table as_reason(cause: Cause) -> CloseReason {
  :death      => :deceased
  :error      => :opened_in_error
  :left       => :left_district
  :ineligible => :ineligible
}

fn as_changes(edits: [Edit]) -> List<Change> {
  edits.map(each => match each {
    :open(file, holder, village) =>
      Change.open(Opening { file: number(file), pensioner: as_pensioner(holder), village })
    :nominate(file, person, entry) =>
      :add_nominee(Nomination { file: number(file), nominee: as_nominee(person, entry) })
    :remove(file, person) => samples.remove(number(file), "N{person}")
    :move(file, village) => samples.move(number(file), village)
    :merge(duplicate, survivor) => samples.merge(number(duplicate), number(survivor))
    :close(file, cause) => samples.close(number(file), as_reason(cause))
    :reopen(file) => samples.reopen(number(file))
    :unmerge(duplicate, survivor, people) =>
      samples.unmerge(number(duplicate), number(survivor), people.map(person => "N{person}"))
  })
}

fn status_of(folder: Folder) -> Status {
  match folder.standing {
    :open => :open
    :closed(cause) => :closed(as_reason(cause))
    :merged(survivor) => :merged_into(number(survivor))
  }
}
