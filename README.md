# Changes Awaiting a Second Officer

This is an HTTP service for a district pension office, with its data in Postgres. It makes sure that no
pensioner's file changes on one person's word. A clerk proposes changes, such as adding a nominee, moving
a pensioner to another village, merging duplicate files or closing a file. The proposal then waits until
another officer approves it.

Several proposals may be waiting on one family, so each approval also rechecks the others on its files.
Each of those **still applies**, is **redirected** to the file that survived a merge, or is **returned** to
its author with the reasons. Supervisors see the backlog by village, and what blocks each item.

## Trying it
You need Stet, Postgres 14 or later, and curl 7.82 or later. Run this from the top of the project, with
`DATABASE_URL` unset. It builds the server, and starts it on a new, empty database.

```sh
stet build
export ADMIN_TOKEN=a-token-only-for-trying-it
DATA=$(mktemp -d) kit/bin/with-database tmp/main > tmp/server.log 2>&1 &
server=$!
curl -s --retry 30 --retry-delay 1 --retry-connrefused -o /dev/null 127.0.0.1:8080/healthz
```

Then, in the same shell, set up an office and take some proposals through it.

```sh
as() { token=$1 route=$2; shift 2; curl -s "127.0.0.1:8080$route" -H "Authorization: Bearer $token" "$@"; echo; }
hire() { as "$ADMIN_TOKEN" /accounts --json "$1" | sed 's/.*"token":"\([^"]*\)".*/\1/'; }
clerk=$(hire '{"name": "Chand", "role": "clerk"}')
boss=$(hire '{"name": "Sita", "role": "supervisor"}')
as $boss /villages --json '{"name": "Amlapur"}'
as $boss /villages --json '{"name": "Belgaon"}'

# One pensioner gets two files by mistake.
as $clerk /proposals --json '{"changes": [
  {"type": "open", "file": "P-1", "pensioner": {"name": "Asha Devi", "born_on": "1950-04-02"}, "village": 1},
  {"type": "open", "file": "P-2", "pensioner": {"name": "Asha Debi", "born_on": "1950-04-02"}, "village": 1}]}'
as $boss /proposals/1/approve --json '{"revision": 1}'

# A move and a merge both wait on P-2, and the backlog shows that each would upset the other.
as $clerk /proposals --json '{"changes": [{"type": "move", "file": "P-2", "village": 2}]}'
as $clerk /proposals --json '{"changes": [{"type": "merge", "duplicate": "P-2", "survivor": "P-1"}]}'
as $boss /backlog/1

# The merge is approved, so the move is redirected to P-1, and has to be approved as revision 2.
as $boss /proposals/3/approve --json '{"revision": 1}'
as $boss /proposals/2/approve --json '{"revision": 2}'
as $clerk /files/P-1
kill $server
```

The last reply shows that P-1 is now in village 2.

## Running it in an office
`stet release` proves and tests the program, and writes it to out/. The server makes its own tables, and
several copies can share them. It reads these environment variables.

| Variable | What it gives |
|-|-|
| `DATABASE_URL` | A database in Postgres 14 or later, in UTF8 |
| `ADMIN_TOKEN` | The admin's token, of 16 bytes or more |
| `HOST`, `PORT` | Where it listens, which is 127.0.0.1:8080 unless you set them |
| `HOSTS` | The names that it answers to, which is optional |

## The API
Every caller sends a bearer token. Each role may also do what those above it in this table may, except
for the admin, who only manages accounts.

| Who | Route | Body or query |
|-|-|-|
| Clerk | `GET /villages`, `GET /files/:number` | |
| | `GET /files` | `?village=`, and `?name=` for part of a name |
| | `GET /proposals` | `?state=`, `?author=`, `?file=` |
| | `GET /proposals/:id`, `GET /proposals/:id/history` | |
| | `POST /proposals` | `{changes}` |
| | `POST /proposals/:id/resubmit`, for their own returned one | `{changes}` |
| | `POST /proposals/:id/withdraw`, for their own | |
| Officer | `POST /proposals/:id/approve`, for another's | `{revision}`, the one that they read |
| | `POST /proposals/:id/reject`, for another's | `{revision, note}` |
| Supervisor | `GET /backlog`, `GET /backlog/:village` | |
| | `POST /villages` | `{name}` |
| | `POST /proposals/:id/hand-over` | `{to}`, an account's id |
| | `GET /accounts` | |
| Admin | `GET /accounts`, `POST /accounts` | `{name, role}` |
| | `POST /accounts/:id/token`, `DELETE /accounts/:id/token` | |

A list is `{items, next}`, and takes `?limit=` and `?after=`. A refusal is `{error}`, with a `code`
and a `field` where they help. Send an `idempotency-key` header to make a write safe to retry.
NOTES.md has the finer rules.

### Changes
A proposal's changes are made in order. The proposal is returned if a value that it relies on changes
while it waits. Each change relies on the status of the files that it names, and on what this table adds.

| `type` | Its fields | It also relies on |
|-|-|-|
| `open` | `file`, `pensioner: {name, born_on}`, `village` | The number being unused |
| `add_nominee` | `file`, `nominee: {id_number, name, relation, share}` | The nominees |
| `remove_nominee` | `file`, `id_number` | The nominees |
| `move` | `file`, `village` | The village |
| `merge` | `duplicate`, `survivor` | Every field of both |
| `close` | `file`, `reason`: `deceased`, `left_district`, `ineligible` or `opened_in_error` | Nothing else |
| `reopen` | `file`, `grounds` | Every field |
| `unmerge` | `duplicate`, `survivor`, `nominees`, `grounds` | Every field of both |

Closing a file as `opened_in_error` also relies on no later merge joining it to another, whichever
survives. It gets 409 `file_has_duplicates` if the file has taken in a duplicate, by an approved proposal
or earlier in the same one, until each of those merges is undone in either of those ways.

A `merge` gets 409 `names_differ` if one id number has different names in the two files, and none of its
other refusals fits. Names are compared as villages' are, below, and relations aren't compared. To go
ahead, remove the wrong entry earlier in the same proposal.

### Undoing a closure or a merge
Two changes bring a file back, with its own pensioner and village. Their `grounds` give the evidence,
and are checked as a name is, but may have 500 characters.
- `reopen` opens a closed file, with its nominees. An open one gets 409 `file_not_closed`, and a merged
  one gets `file_merged`.
- `unmerge` opens the duplicate. `nominees` lists the id numbers of those who move to it from the
  survivor, each once, and may be empty. It gets 409 with the first of these that fits: `no_such_file`;
  `not_merged`, unless it's merged straight into that survivor; `file_merged`, if the survivor is;
  `file_closed`, if the survivor is, even with nobody listed; and `not_nominated`.

Only a supervisor can approve a proposal that has either change, even if every status ends as it began.
An officer gets 403 `needs_supervisor`. Such a proposal is never redirected, so it's returned if one of
its files is merged. When it's approved, the others are rechecked against its end result.

A proposal may `close` a file that it brought back earlier, for any reason but `opened_in_error`. Every
other way of both ending a file and bringing it back gets 409 `status_reversed`. So to undo a merge into
a file that has since been closed, reopen that file first, and say whose the closure was. Here P-2 was
merged into P-1 by mistake, and it's P-2's pensioner who died:

```json
{"changes": [
  {"type": "reopen", "file": "P-1", "grounds": "Seen in person"},
  {"type": "unmerge", "duplicate": "P-2", "survivor": "P-1", "nominees": [], "grounds": "Two people"},
  {"type": "close", "file": "P-2", "reason": "deceased"}]}
```

If it was P-1's, close P-1 again instead, and that pension never restarts. Other changes that were
approved on the survivor stay there, even those that were redirected from the duplicate. So check its
village and its nominees, and put them right before the `close`.

Undoing a merge returns every waiting proposal that names the survivor, with the reason `merge_undone`.
One that's returned already gains that reason after its others, unless it has that very one. It's then
listed in the approval's `rechecked` as `returned`, and its history gets another `returned` entry, with
the approval as its `cause`. Its state, revision and changes stay.

### Handing a proposal over
A supervisor can make a colleague of any role the `author` of a waiting or returned proposal, which
changes nothing else in it. Its history gets a `handed_over` entry, with the two accounts in `from` and
`to`. A handover gets 409 with the first of these that fits: `finished`; `no_such_account`;
`account_revoked`, if the colleague has no token; and `already_author`.

A proposal's writers are whoever proposed it or ever resubmitted it. They get 403 `own_proposal` for
approving it, for good. So does its author, for as long as they hold it.

### The backlog
`GET /backlog` counts each village's waiting and returned proposals. `GET /backlog/:village` lists them,
each with what it's `blocked_by`, in this order.

| `type` | What it means |
|-|-|
| `second_officer` | It's waiting for an approval. |
| `no_second_officer` | Nobody but its author or its writers could approve it. |
| `supervisor`, `no_supervisor` | These take the place of those two, if it brings a file back. |
| `contested` | The waiting proposals in `by` would change this `field` of this `file`, so approving one first would return or redirect it. |
| `merge_waiting` | It closes this `file` as `opened_in_error`, and the waiting proposals in `by` would merge another into it, so approving one first would return it. |
| `unmerge_waiting` | It names this `file`, and the waiting proposals in `by` would undo a merge into it, so approving one first would return it. |
| `returned` | It's back with its author, for these `reasons`. |
| `author_has_left` | It's returned and its author's token is revoked, so it has to be handed over or rejected. |

### Names
Names are stored and shown as typed. A name or a relation of only whitespace and invisible characters
is blank, and gets 400. A new village gets 409 `name_taken` if its name differs from another's only in:
- case, by Unicode's default rules, which don't pair Turkish `ı` with `I`, or `i` with `İ`
- whitespace at the ends, or the amount or kind of it between words
- invisible characters, which are Unicode's default ignorable ones
- whether an accented letter was typed as one character or two.

Any other difference counts. So "Jose" isn't "José", "Amlapur" isn't "Amla Pur", and a Cyrillic "А"
isn't a Latin "A".

`?name=` ignores how an accent was typed, and ignores case as far as the database's locale does.
Accents count there too, so "Jos" finds "José" and "Jose" doesn't.

## Limits to know about
- **A death on a duplicate leaves the other file open, if the merge hasn't been approved.** Approving the
  closure returns the merge, so someone has to propose closing the other file too.
- **An unmerge doesn't give back a nominee who was in both files.** They end up in just one, and have to
  be added to the other again.
- **A pension can be restarted without a supervisor,** by opening a new file for someone whose old one
  is closed. Nothing points to the closed file.
- **A proposal can overwrite a change that its author never saw.** It relies on the values as they stood
  when it was submitted, which may be after its author read them. Its `relies_on` shows them.
- **Only a returned proposal gets `author_has_left`.** A waiting one can still be approved, and the
  backlog doesn't show that its author's token is revoked.
- **A name with a direction mark is refused** with 400, though the clerk can't see the mark. That can
  happen with a pasted Urdu name, so type it again.
- **A search can mislead.** `?name=` minds the spaces in a name, so "Sita Devi" misses one that was typed
  with two spaces or a no-break space. A mistyped filter, such as `?status=waiting`, is ignored.
- **The admin is trusted.** They can get a token for any account, and so can change any file alone.
- **A very large approval may get 503 while others are writing.** A write that conflicts is tried up to
  100 times within its 30 s. It then leaves no trace, and can be sent again.
- **Restoring a backup brings back revoked tokens, and gives out proposal ids again.** So afterward,
  revoke or replace those tokens again, and have officers read a proposal afresh before they approve it.

## What's proved, and what's only tested
### Proved
These hold for any proposal and any records. The proofs cover the decisions that the service makes in
memory, in calls that don't panic. They take the caller, and the rows that were loaded, as given.

Who may do what:
- Nobody approves a proposal that they hold or ever wrote. An approval is only of a waiting proposal, at
  the revision that the request named. Resubmitting and redirecting both raise the revision.
- Only its author can resubmit a proposal, and only a returned one. They can always do so, unless its
  changes fail the checks that a new proposal gets. That makes them one of its writers, and passes
  along a history entry that names them. Nothing else changes who its writers are.
- A waiting or returned proposal can be rejected by any officer but its author, at its current revision,
  and withdrawn by its author alone. A finished one can be neither. Deciding one doesn't alter what it says.
- A waiting or returned proposal can be handed to any account that has a token, except its author's, and
  every other handover is refused. A handover saves that one proposal, with only its author changed, and
  passes along a history entry that names the supervisor and both authors.

What an approval does:
- It makes every change that the officer read, and no other. src/meaning.stet says what each kind of
  change means, and when the files allow it.
- A proposal relies on just the values in the table of changes. No other value affects what it does,
  except that a file with a duplicate can't be closed as `opened_in_error`.
- If the right person approves a waiting proposal at its current revision, that goes ahead exactly when
  those values are unchanged and the files still allow the changes. For a proposal that this build
  accepted, unchanged values are enough, unless a file that it closes as `opened_in_error` has since been
  joined to another.
- If two proposals each apply, and neither changes a value that the other relies on, then they leave the
  same records in either order. If the first undoes a merge, it may still return the second.
- A nominee of an open file keeps their share, under their id number and a name like theirs, in that file
  or its survivor. The exceptions are a proposal that removes that id number from some file, and one that
  lists it in an `unmerge`. If they're in both files of a merge, the survivor's entry stays.
- No approval takes a file's shares over 100, or changes its pensioner.
- A closed or merged file and its nominees change only if a supervisor approves bringing that file back.
- No approval leaves a file merged into one that it closed as `opened_in_error`.
- An `unmerge` moves the nominees that it lists, unaltered, leaves the rest with the survivor, and adds
  none. This assumes that merged files have no nominees, and every approval keeps that so. Both files
  end up open, unless the same proposal closes or merges them.

What becomes of the other proposals:
- An approval asks for the proposals that wait on each file that it changed, and on the survivor of each
  merge that it made or undid. It also asks for the returned ones on the survivor of each that it undid.
  It passes them all on to be rechecked.
- A waiting proposal is returned if it names the survivor of a merge that was undone. It's also returned
  if it closes a file as `opened_in_error`, and that file is merged, has a duplicate that the proposal
  doesn't bring back, or would take one in by that proposal.
- Any other is left alone exactly when every value that it relied on is unchanged.
- If one has changed, the proposal is redirected exactly when the surviving files have all of those
  values, no two of its files have become one, it brings no file back, and those files allow its changes.
  It then makes the same changes to them. Otherwise it's returned, with at least one reason.
- A proposal that's returned already gains just the `merge_undone` reasons that it lacked for the
  survivors that it names, after its others. Nothing else in it changes.

### Checked as it runs
A proposal is stored with a plan, which has the values that it relies on and what they will become. It
isn't proved that a stored plan still belongs to the stored changes, so each approval checks that.

The database also has rules of its own, whichever route or program writes to it. It refuses an approval
by a proposal's author or writers, one that's only partly made, and one that leaves a proposal waiting on
an old value. It also protects closed and merged files, shares, revisions, handovers and the history. The
top of src/database.stet lists them all. They only catch mistakes. Someone with access to the tables can
still edit an open file, and can get round the rules on purpose, as by `truncate`.

### Only tested
- Signing in, roles, loading and saving are only tested. So is that an approval's writes are all saved
  or all undone, and that it writes nothing beyond its plan.
- The routes are only partly proved to follow the decisions above. It's only tested that resubmitting,
  rejecting and withdrawing use the request's own caller, that rejecting uses its revision, and that a
  handover looks up the colleague's token. So is that a valid proposal, approval, rejection, withdrawal or
  handover isn't refused for some other reason.
- Finding a proposal's writers in its history is only tested, and so is that whoever proposed it is one.
- Finding the other proposals on a file, and then rechecking and saving every one, is only tested. So is
  that the surviving files allow a proposal that this build accepted, if they have all of its values.
- Which names are alike, which problem a refusal names, and the reasons for a return are only tested.
- The checks on villages, names, grounds, repeated id numbers and dates of birth are only tested. So is
  the limit on how many proposals wait on a file, and that a death can be reported in spite of it.
- The history's other entries, showing the history, searching and the backlog are only tested.

The tests compare the server with a plain model on random days at the office, and start it on rows that
only an earlier build would write. They crash it and its connections during an approval and a handover,
race an approval with other requests, and race two real copies. They also run the largest approvals that
the limits allow, such as one that redirects 240 of the largest proposals in a few seconds. To run
everything, use `stet prove --thorough` and then `stet test --thorough --scripts`.

## Upgrading
Start the new build on the same database, and it brings the tables up to date. **Stop every older copy
first.** An older build may accept what this one refuses, and tells no returned proposal of an unmerge.
It may also answer 500 for a proposal that has been handed over, or that brings a file back.

An earlier build may have left three kinds of proposal waiting that this one wouldn't accept.

| The proposal | Approving it gets 409 |
|-|-|
| It closes a file as `opened_in_error`, though the file has taken in a duplicate. | `file_has_duplicates` |
| It undoes a merge into a closed file. | `file_closed` |
| It merges two files in which one id number has two names. | `names_differ` |

Such a proposal stays waiting until it's rejected, withdrawn or returned. It's never redirected.

An upgrade corrects no records. Villages with look-alike names stay usable, and so does whatever has an
invisible name, though a proposal can't be resubmitted with one. Returned proposals aren't told of earlier
unmerges. A file that was closed as `opened_in_error` after it took in a duplicate stays closed until
someone has it reopened, and this lists them:

```sql
select number from pension_file
where close_reason = 'opened_in_error' and number in (select merged_into from pension_file)
```
