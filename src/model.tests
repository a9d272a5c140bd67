// A slow, plain model of the office, written from the rules' words. It has no plans: a proposal
// keeps a copy of every file as its author found it, and an approval makes its edits afresh. It
// must share no code with the server.

// Each number stands for a text or a date.
pub data Holder { name: Int = 0, born: Int = 0 }
pub data Entry { name: Int, spelling: Int, relation: Int, share: Int }

pub type Cause = death | error | left | ineligible

pub type Edit =
  | open(file: Int, holder: Holder, village: Int)
  | nominate(file: Int, person: Int, entry: Entry)
  | remove(file: Int, person: Int)
  | move(file: Int, village: Int)
  | merge(duplicate: Int, survivor: Int)
  | close(file: Int, cause: Cause)
  | reopen(file: Int)
  | unmerge(duplicate: Int, survivor: Int, people: Set<Int>)

pub type Standing = open | closed(Cause) | merged(Int)

pub data Folder {
  standing: Standing = :open,
  holder: Holder,
  village: Int,
  entries: Map<Int, Entry> = Map(),  // by person
}

pub type Cabinet = Map<Int, Folder>

pub type Stage = waiting | returned | approved | rejected | withdrawn

pub data Paper {
  author: Int,
  hands: List<Int>,  // everyone whose handwriting it has been in
  edits: List<Edit>,
  found: Cabinet,
  stage: Stage = :waiting,
  revision: Int = 1,
  decider: Int? = none,
  partings: List<(Int, Int)> = [],  // the undone merges that its author has been told of, in order
}

pub type Post = clerk | officer | supervisor

pub data Model {
  staff: Map<Int, Post> = Map(),  // by account
  cabinet: Cabinet = Map(),
  papers: List<Paper> = [],
}

pub fn files_in(each: Edit) -> List<Int> {
  match each {
    :open(file, _, _)
      | :nominate(file, _, _)
      | :remove(file, _)
      | :move(file, _)
      | :close(file, _)
      | :reopen(file) => [file]
    :merge(duplicate, survivor) | :unmerge(duplicate, survivor, _) => [duplicate, survivor]
  }
}

// Whether it starts a pension again.
pub fn Paper.revives(self) -> Bool { @edits.any(each => each is :reopen(_) | :unmerge(_, _, _)) }

// Whether the edits both end a file and bring it back, other than by closing it afterward for a
// cause that isn't an error.
fn reverses(edits: [Edit]) -> Bool {
  for ended_at, a in edits {
    for back_at, b in edits {
      if a is :close(ended, _) | :merge(ended, _)
          and b is :reopen(back) | :unmerge(back, _, _)
          and ended == back
          and not (back_at < ended_at and a is :close(_, :death | :left | :ineligible)) {
        return true
      }
    }
  }

  false
}

// Returns none if one of the edits can't be made.
fn edited(before: Cabinet, edits: [Edit]) -> Cabinet? {
  if reverses(edits) { return none }

  var cabinet = copy before, survivors = List<Int>()
  for each in edits {
    if each is not :open(_, _, _) | :reopen(_) | :unmerge(_, _, _)
        and files_in(each).any(file => cabinet.get(file)?.standing != Standing.open) {
      return none
    }

    match each {
      :open(file, holder, village) => {
        if cabinet.has(file) { return none }
        cabinet[file] = Folder { holder, village }
      }
      :nominate(file, person, entry) => {
        if cabinet[file].entries.has(person) { return none }
        cabinet[file].entries[person] = entry
      }
      :remove(file, person) => _ = try cabinet[file].entries.swap_remove(person)
      :move(file, village) => {
        if cabinet[file].village == village { return none }
        cabinet[file].village = village
      }
      :merge(duplicate, survivor) => {
        if duplicate == survivor or survivors.has(duplicate) { return none }
        for person, entry in copy cabinet[duplicate].entries {
          kept = cabinet[survivor].entries.get_or_insert(person, entry)
          if kept.share != entry.share or kept.name != entry.name { return none }
        }

        cabinet[duplicate].entries = Map()
        cabinet[duplicate].standing = :merged(survivor)
        survivors.push(survivor)
      }
      :close(file, cause) => {
        if cause == :error and not merged_with(cabinet, file).is_empty() { return none }
        cabinet[file].standing = :closed(cause)
      }
      :reopen(file) => {
        if (try cabinet.get(file)).standing is not :closed(_) { return none }
        cabinet[file].standing = :open
      }
      :unmerge(duplicate, survivor, people) => {
        if cabinet.get(duplicate)?.standing != Standing.merged(survivor)
            or cabinet[survivor].standing != :open {
          return none
        }

        for person in people {
          entry = try cabinet[survivor].entries.swap_remove(person)
          cabinet[duplicate].entries[person] = entry
        }

        cabinet[duplicate].standing = :open
      }
    }

    if cabinet.any((_, folder) => folder.entries.values().sum(entry => entry.share) > 100) {
      return none
    }
  }

  cabinet
}

// Whether the two folders are the same in all that this edit relies on.
fn agree(each: Edit, then: Folder?, now: Folder?) -> Bool {
  (some(a), some(b)) = (then, now) else return then is none and now is none
  a.standing == b.standing and match each {
    :open(_, _, _) | :merge(_, _) | :reopen(_) | :unmerge(_, _, _) => a == b
    :nominate(_, _, _) | :remove(_, _) => a.entries == b.entries
    :move(_, _) => a.village == b.village
    :close(_, _) => true
  }
}

fn heir(cabinet: Cabinet, file: Int) -> Int {
  if cabinet.get(file) is some(folder) and folder.standing is :merged(survivor) {
    survivor
  } else {
    file
  }
}

// The other files that merges have made one with this one.
fn merged_with(cabinet: Cabinet, file: Int) -> Set<Int> {
  Set.of(
    cabinet.keys().filter(other => other != file and heir(cabinet, other) == heir(cabinet, file))
  )
}

// `cabinet` is as the `approved` edits have left it.
fn Paper.look_again(edit self, cabinet: Cabinet, approved: [Edit]) {
  files = @edits.flat_map(files_in)
  is_same = @edits.all(each => files_in(each).all(file => {
    agree(
      each,
      copy @found.get(file),
      copy cabinet.get(if @revives() { file } else { heir(cabinet, file) }),
    )
  }))

  has_joined = files.any(a => files.any(b => a != b and heir(cabinet, a) == heir(cabinet, b)))

  // Whoever calls a file a mistake has judged that file, and not any that's joined to it later.
  is_moot = @edits.any(each => {
    each is :close(file, :error) and merged_with(cabinet, file) != merged_with(@found, file)
  })

  is_parted = approved.any(each => each is :unmerge(_, survivor, _) and files.has(survivor))

  if not is_same or is_moot or is_parted {
    @stage = :returned
  } else if @revives() {
    return
  } else if has_joined {
    @stage = :returned
  } else if files.any(file => heir(cabinet, file) != file) {
    @edits = @edits.map(each => match each {
      :open(file, holder, village) => Edit.open(heir(cabinet, file), holder, village)
      :nominate(file, person, entry) => :nominate(heir(cabinet, file), person, entry)
      :remove(file, person) => :remove(heir(cabinet, file), person)
      :move(file, village) => :move(heir(cabinet, file), village)
      :merge(duplicate, survivor) => :merge(heir(cabinet, duplicate), heir(cabinet, survivor))
      :close(file, cause) => :close(heir(cabinet, file), cause)
      :reopen(_) | :unmerge(_, _, _) => panic("these are never redirected")
    })

    @found = cabinet
    @revision += 1
  }
}

fn Paper.is_pending(self) -> Bool { @stage is :waiting | :returned }

// The positions of the papers in this village's backlog.
pub fn Model.backlog(self, village: Int) -> List<Int> {
  List.filled_by(@papers.size, at => at).filter(at => {
    @papers[at].is_pending() and @papers[at].edits.any(each => {
      (each is :open(_, _, to) | :move(_, to) and to == village)
        or files_in(each).any(file => @cabinet.get(file)?.village == village)
    })
  })
}

// The waiting papers whose approval would return or redirect this one. It tries each of them.
pub fn Model.rivals(self, at: Int) -> List<Int> {
  List.filled_by(@papers.size, other => other).filter(other => {
    if other == at or @papers[at].stage != :waiting or @papers[other].stage != :waiting {
      return false
    }

    var paper = copy @papers[at]
    edits = @papers[other].edits
    paper.look_again(edited(@cabinet, edits) else panic("a waiting proposal can be made"), edits)
    paper.stage != :waiting or paper.revision != @papers[at].revision
  })
}

// A file on which 25 papers wait takes no more, apart from a lone report of a death if it has none.
fn Model.has_room(self, edits: [Edit]) -> Bool {
  edits.flat_map(files_in).all(file => {
    queue =
      @papers.filter(paper => paper.stage == :waiting and paper.edits.flat_map(files_in).has(file))
    queue.size < 25
      or (is_death_report(edits) and not queue.any(paper => is_death_report(paper.edits)))
  })
}

fn is_death_report(edits: [Edit]) -> Bool { edits is [:close(_, :death)] }

// Everyone but the clerks.
pub fn Model.officers(self) -> List<Int> { @staff.keys().filter(each => @staff[each] != :clerk) }

// Whether it's this person's to approve, at whatever stage it is.
pub fn Model.is_for(self, at: Int, approver: Int) -> Bool {
  paper = @papers[at]
  approver != paper.author and not paper.hands.has(approver) and match @staff[approver] {
    :clerk => false
    :officer => not paper.revives()
    :supervisor => true
  }
}

// Each of these returns whether the office allows it.

pub fn Model.propose(edit self, author: Int, edits: [Edit]) -> Bool {
  if edited(@cabinet, edits) is none or not @has_room(edits) { return false }
  @papers.push(Paper { author, hands: [author], edits, found: @cabinet })
  true
}

pub fn Model.resubmit(edit self, at: Int, caller: Int, edits: [Edit]) -> Bool {
  paper = @papers[at]
  if paper.stage != :returned or paper.author != caller { return false }
  if edited(@cabinet, edits) is none or not @has_room(edits) { return false }

  @papers[at] = Paper {
    author: caller,
    hands: paper.hands + [caller],
    edits,
    found: @cabinet,
    revision: paper.revision + 1,
  }

  true
}

pub fn Model.reject(edit self, at: Int, officer: Int, revision: Int) -> Bool {
  edit paper = @papers[at]
  if not paper.is_pending() or paper.author == officer or paper.revision != revision {
    return false
  }

  paper.stage = :rejected
  paper.decider = officer
  true
}

pub fn Model.withdraw(edit self, at: Int, caller: Int) -> Bool {
  edit paper = @papers[at]
  if not paper.is_pending() or paper.author != caller { return false }
  paper.stage = :withdrawn
  true
}

pub fn Model.hand_over(edit self, at: Int, caller: Int, colleague: Int) -> Bool {
  if @staff[caller] != :supervisor { return false }
  edit paper = @papers[at]
  if not paper.is_pending() or paper.author == colleague { return false }
  paper.author = colleague
  true
}

pub fn Model.approve(edit self, at: Int, officer: Int, revision: Int) -> Bool {
  if @papers[at].stage != :waiting or not @is_for(at, officer) or @papers[at].revision != revision {
    return false
  }

  edits = copy @papers[at].edits
  @cabinet = edited(@cabinet, edits) else panic("a waiting proposal can be made")
  @papers[at].stage = :approved
  @papers[at].decider = officer
  for edit paper in @papers {
    if paper.stage == :waiting { paper.look_again(@cabinet, edits) }
    for each in edits {
      if each is :unmerge(duplicate, survivor, _)
          and paper.is_pending()
          and paper.edits.flat_map(files_in).has(survivor) {
        paper.partings.push_unique((duplicate, survivor))
      }
    }
  }

  true
}
