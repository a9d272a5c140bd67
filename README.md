# Changes Awaiting a Second Officer

An HTTP service for a district pension office, with its data in Postgres. A clerk proposes changes to
pensioners' files, and they wait until another officer approves them. In the same transaction as each
approval, every other proposal on the files that it changed, merged or unmerged is rechecked. It **still
applies**, is **redirected** to the file that survived a merge, or is **returned** to its author with
the reasons. Supervisors see the backlog by village, and what blocks each item, and can hand a proposal
over to a colleague.

## Running it
Build it with `stet release`, which writes the program to out/. It reads `DATABASE_URL` (Postgres 14
or later, in UTF8), `ADMIN_TOKEN` (16 bytes or more), and optionally `HOST`, `PORT` (127.0.0.1:8080) and
`HOSTS`, the names that it answers to. It makes its own tables, and several copies can share them.
A build from before `reopen` and `unmerge` can't read a proposal that has one, and answers 500, so
replace every copy before anyone proposes either. The same goes for handovers: a build from before them
answers 500 for such a proposal's history, for its resubmission, and if its writer tries to approve it.
A build from before `names_differ` still accepts such a merge, and an `unmerge` from a closed survivor,
and tells no returned proposal of an unmerge. It answers 500 for approving a proposal that closes a file
again, or for an earlier writer's approval. So don't leave one running beside this build.

With the server running, and `ADMIN_TOKEN` set in your shell:

```sh
as() { token=$1 route=$2; shift 2; curl -s "127.0.0.1:8080$route" -H "Authorization: Bearer $token" "$@"; echo; }
hire() { as "$ADMIN_TOKEN" /accounts --json "$1" | sed 's/.*"token":"\([^"]*\)".*/\1/'; }
clerk=$(hire '{"name": "Chand", "role": "clerk"}')
boss=$(hire '{"name": "Sita", "role": "supervisor"}')
as $boss /villages --json '{"name": "Amlapur"}'
as $boss /villages --json '{"name": "Belgaon"}'

# One pensioner gets two files by mistake.
as $clerk /proposals --json '{"changes": [
  {"type": "open", "file": "P-1", "pensioner": {"name": "Asha Devi", "born_on": "1950-04-02"}, "village": 1},
  {"type": "open", "file": "P-2", "pensioner": {"name": "Asha Debi", "born_on": "1950-04-02"}, "village": 1}]}'
as $boss /proposals/1/approve --json '{"revision": 1}'

# A move and a merge both wait on P-2. The merge is approved, so the move is redirected to P-1.
as $clerk /proposals --json '{"changes": [{"type": "move", "file": "P-2", "village": 2}]}'
as $clerk /proposals --json '{"changes": [{"type": "merge", "duplicate": "P-2", "survivor": "P-1"}]}'
as $boss /backlog/1
as $boss /proposals/3/approve --json '{"revision": 1}'
as $boss /proposals/2/approve --json '{"revision": 2}'
as $clerk /files/P-1
```

## The API
Each role may also do what those above it may, except for the admin, who only manages accounts.

| Who | Route | Body or query |
|-|-|-|
| Clerk | `GET /villages`, `GET /files/:number` | |
| | `GET /files` | `?village=`, and `?name=` for part of a name |
| | `GET /proposals` | `?state=`, `?author=`, `?file=` |
| | `GET /proposals/:id`, `GET /proposals/:id/history` | |
| | `POST /proposals` | `{changes}` |
| | `POST /proposals/:id/resubmit`, for their own returned one | `{changes}` |
| | `POST /proposals/:id/withdraw`, for their own | |
| Officer | `POST /proposals/:id/approve`, for another's | `{revision}`, the one that they read |
| | `POST /proposals/:id/reject`, for another's | `{revision, note}` |
| Supervisor | `GET /backlog`, `GET /backlog/:village` | |
| | `POST /villages` | `{name}` |
| | `POST /proposals/:id/hand-over` | `{to}`, an account's id |
| | `GET /accounts` | |
| | Approving another's proposal that has a `reopen` or an `unmerge` | An officer gets 403 `needs_supervisor` |
| Admin | `GET /accounts`, `POST /accounts` | `{name, role}` |
| | `POST /accounts/:id/token`, `DELETE /accounts/:id/token` | |

A list is `{items, next}`, and takes `?limit=` and `?after=`. A refusal is `{error}`, with a `code`
and a `field` where they help. Send an `idempotency-key` header to make a write safe to retry.

A proposal's changes are made in order. Each relies on the status of the files that it names, and:

| `type` | Its fields | It also relies on |
|-|-|-|
| `open` | `file`, `pensioner: {name, born_on}`, `village` | The number being unused |
| `add_nominee` | `file`, `nominee: {id_number, name, relation, share}` | The nominees |
| `remove_nominee` | `file`, `id_number` | The nominees |
| `move` | `file`, `village` | The village |
| `merge` | `duplicate`, `survivor` | Every field of both |
| `close` | `file`, `reason`: `deceased`, `left_district`, `ineligible` or `opened_in_error` | Nothing else |
| `reopen` | `file`, `grounds` | Every field |
| `unmerge` | `duplicate`, `survivor`, `nominees`, `grounds` | Every field of both |

Closing a file as `opened_in_error` also relies on no later merge joining it to another, either way.
That reason gets 409 `file_has_duplicates` if the file has taken in a duplicate, by an approved
proposal or earlier in the same one, until each of those merges is undone in either of those ways.

A `merge` gets 409 `names_differ` if one id number has different names in the two files, and none of its
other refusals fits. Names are compared as villages' are, below, and relations aren't compared. Remove
the wrong entry earlier in the same proposal.

Two changes bring a file back, with its own pensioner and village. Their `grounds` give the evidence,
and are checked as a name is, but may have 500 characters.
- `reopen` opens a closed file, with its nominees. An open one gets 409 `file_not_closed`, and a merged
  one `file_merged`.
- `unmerge` opens the duplicate. `nominees` lists the id numbers of those who move to it from the
  survivor, each once, and may be empty. It gets 409 with the first of these that fits: `no_such_file`;
  `not_merged`, unless it's merged straight into that survivor; `file_merged`, if the survivor is;
  `file_closed`, if the survivor is, even with nobody listed; and `not_nominated`.

A proposal may `close` a file that it brought back earlier, for any reason but `opened_in_error`. Every
other way of both ending a file and bringing it back gets 409 `status_reversed`. A proposal that has
either change needs a supervisor, even if every status ends as it began. It's never redirected, so it's
returned if one of its files is merged. The others are rechecked against its end result.

So to undo a merge into a file that has since been closed, reopen that file first, and say whose the
closure was. Here P-2 was merged into P-1 by mistake, and it's P-2's pensioner who died:

```json
{"changes": [
  {"type": "reopen", "file": "P-1", "grounds": "Seen in person"},
  {"type": "unmerge", "duplicate": "P-2", "survivor": "P-1", "nominees": [], "grounds": "Two people"},
  {"type": "close", "file": "P-2", "reason": "deceased"}]}
```

If it was P-1's, close P-1 again instead, and that pension never restarts. Other changes that were
approved on the survivor stay there, even those that were redirected from the duplicate. So check its
village and its nominees, and put them right before the `close`.

Undoing a merge returns every waiting proposal that names the survivor, with the reason `merge_undone`.
One that's returned already gains that reason after its others, unless it has that very one. It's then
listed in `rechecked` as `returned`, and its history gets another `returned` entry, with the approval as
its `cause`. Its state, revision and changes stay.

A handover makes a colleague of any role the `author` of a waiting or returned proposal, and changes
nothing else in it. Its history gets a `handed_over` entry, with the two accounts in `from` and `to`. It
gets 409 with the first of these that fits: `finished`; `no_such_account`; `account_revoked`, if the
colleague has no token; and `already_author`. A proposal's writers, who proposed it or ever resubmitted
it, get 403 `own_proposal` for approving it, for good. So does its author, for as long as they hold it.

Names are stored and shown as typed. A name or a relation of only whitespace and invisible characters
is blank, and gets 400. A new village gets 409 `name_taken` if its name differs from another's only in:
- case, by Unicode's default rules, which don't pair Turkish `ı` with `I`, or `i` with `İ`
- whitespace at the ends, or the amount or kind of it between words
- invisible characters, which are Unicode's default ignorable ones
- whether an accented letter was typed as one character or two.

Any other difference counts. So "Jose" isn't "José", "Amlapur" isn't "Amla Pur", and a Cyrillic "А"
isn't a Latin "A".

`?name=` ignores how an accent was typed, and ignores case as far as the database's locale does.
Accents count there too, so "Jos" finds "José" and "Jose" doesn't.

| An item's `blocked_by` | Means |
|-|-|
| `second_officer` | It's waiting for an approval |
| `no_second_officer` | Nobody but its author or its writers could approve it |
| `supervisor`, `no_supervisor` | The same two, for one that brings a file back, which only a supervisor can approve |
| `contested` | The waiting proposals in `by` would change this `field` of this `file`, so approving one first would return or redirect it |
| `merge_waiting` | It closes this `file` as `opened_in_error`, and the waiting proposals in `by` would merge another into it, so approving one first would return it |
| `unmerge_waiting` | It names this `file`, and the waiting proposals in `by` would undo a merge into it, so approving one first would return it |
| `returned` | It's back with its author, for these `reasons` |
| `author_has_left` | Its author's token is revoked, so it has to be handed over or rejected |

## What's proved, and what's tested
The numbers are those of the rules in NOTES.md.

**Proved,** for any proposal and any records. The proofs cover the decisions that the service makes in
memory, in calls that don't panic. They take the caller, and the rows that were loaded, as given.
Signing in, roles, loading and saving are only tested.

Who may do what:
- (1, 5) An approval is never by the proposal's author or any of its writers. It's only of a waiting
  proposal, at the revision that the request named.
- (1, 5) Only its author can resubmit a proposal, and only a returned one. That adds them to its
  writers, and passes along a history entry that names them. A handover or a recheck never changes the
  writers. Resubmitting and redirecting both raise the revision.
- The author of a returned proposal can resubmit it at any revision, unless its changes fail the checks
  that a new proposal gets.
- A waiting or returned proposal can be rejected by any officer but its author, at its current revision,
  and withdrawn by its author alone. A finished one can be neither. Deciding one doesn't alter what it says.
- (14, 15) A waiting or returned proposal can be handed to any account that has a token, except its
  author's. Every other handover is refused. A handover saves that one proposal, with only its author
  changed, and passes along a history entry that names the supervisor and both authors.

That the routes follow those decisions is only partly proved. These parts are only tested:
- Resubmitting, rejecting and withdrawing use the request's own caller, and rejecting uses its revision.
- A handover looks up the colleague's token, and a new proposal's writer is whoever proposed it.
- A proposal's writers are all found in its history.
- A valid proposal, approval, rejection, withdrawal or handover isn't refused for some other reason.

What an approval does (src/meaning.stet says what each kind of change means):
- A proposal's changes get a plan exactly when the files allow each in turn. The plan is the values that
  they rely on, which are just those in the table above, and what those will become. No other value
  affects what they do, apart from a file's duplicates in rule 9.
- (2) An approval's result has every change that the officer read, and no other difference. It's allowed
  exactly when the values that it relied on are unchanged, rules 1, 5, 7 and 9 are met, and the files
  allow its changes, as they then do for any that this build accepted. That the stored plan belongs to
  the stored changes is checked at each approval, and not proved.
- (4) If two proposals each apply, and neither changes a value that the other relies on, they both
  apply in either order and leave the same records. Rule 13 may still return the second.
- (6) An open file's nominee keeps their share, under their id number and a name like theirs, in that
  file or its survivor, unless the proposal removes that id number from some file or lists it in an
  `unmerge`. Which names are alike is only tested. If they're in both files of a merge, the survivor's
  entry stays. No approval takes a file's shares over 100, or changes its pensioner.
- (7) An approval changes a closed or merged file, or its nominees, only if it brings that file back
  and the approver is a supervisor.
- (9) No approval leaves a file merged into one that it closed as `opened_in_error`.
- (12) An `unmerge` moves the nominees that it lists, unaltered, leaves the rest with the survivor, and
  adds none. This assumes that merged files have no nominees, and every approval keeps that so.
- (16) An approval leaves both files of each `unmerge` open, unless it closes or merges them itself.

What becomes of the other proposals (3, 8, 13):
- An approval asks for the proposals that wait on each file that it changed, and on the survivor of each
  merge that it made or undid, and for the returned ones on the survivor of each that it undid. It passes
  them all on to be rechecked. Finding them, and then rechecking and saving every one, is only tested.
- One that's returned already gains just the `merge_undone` reasons that it lacked for the survivors that
  it names, after its others. Nothing else in it changes. The rest of this list is about waiting ones.
- A recheck returns a proposal that names the survivor of a merge that the approval undid.
- It returns one that closes a file as `opened_in_error`, if that file is merged, has a duplicate that
  the proposal doesn't bring back, or would take one in by that proposal.
- It leaves any other alone exactly when every value that it relied on is unchanged.
- If one has changed, the proposal is redirected exactly when the surviving files have all of those
  values, no two of its files have become one, it brings no file back, and those files allow its changes.
  It then makes the same changes to them. That they allow any such proposal which this build accepted is
  only tested.
- The rest are returned, with at least one reason.

**Checked by the database,** whichever route or program writes:
- (1) A proposal isn't decided by its author or approved by anyone whom its history shows proposing or
  resubmitting it, and a decision is final. Its last writer changes only when it's resubmitted.
- (2) When an approval commits, the records have every value in its plan.
- (3) When an approval commits, no proposal is left waiting on the old value of a field that it
  changed. A new or resubmitted proposal relies on the live values.
- (5) A proposal's changes and its plan are only replaced along with a higher revision.
- (6) A file's shares come to at most 100.
- (7) A closed or merged file's row and nominees don't change, unless a supervisor approves a proposal
  that brings it back, in the same transaction. No file is deleted or renumbered.
- (9) No write closes a file as `opened_in_error` if it has a duplicate.
- (14) A write that changes a proposal's author leaves its state, revision, changes, return reasons and
  `proposed_at` alone, and no plan is written after it in that transaction.
- (15) An author changes only as the proposal's last `handed_over` entry says. No entry is changed or
  deleted.

These catch mistakes. Someone with access to the tables can still edit an open file, and can get round
the checks on purpose, as by `truncate` or by deleting a proposal and making it again.

**Also only tested:**
- that an approval's writes are all saved or all undone, and that it writes nothing beyond its plan
- which problem a refusal names, and the reasons given for a return
- the checks on villages, names, grounds, repeated id numbers, dates of birth and the number waiting, and
  so rules 10 and 11
- the history's other entries, showing the history, searching, and the backlog.

The tests compare the server with a plain model on random days of proposing, approving, rejecting,
withdrawing, resubmitting and handing over, backlog, busy files and undone closures and merges included.
They pass one proposal from hand to hand, draw ways to type a name, and start the server on rows that
only an earlier build would write. They crash it and its connections during an approval and a handover,
race an approval with other requests, and race two real copies. They also run an approval that redirects
240 of the largest proposals, in about 6 s, and one of ten unmerges that returns as many, and another
that adds a reason to each of those.
