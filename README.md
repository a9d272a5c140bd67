# Changes Awaiting a Second Officer

An HTTP service for a district pension office, with its data in Postgres. A clerk proposes changes to
pensioners' files, and they wait until another officer approves them. In the same transaction as each
approval, every other proposal on the files that it changed is rechecked. It **still applies**, is
**redirected** to the file that survived a merge, or is **returned** to its author with the reasons.
Supervisors see the backlog by village, and what blocks each item.

## Running it
Build it with `stet release`, which writes the program to out/. It reads `DATABASE_URL` (Postgres 14
or later), `ADMIN_TOKEN` (16 bytes or more), and optionally `HOST`, `PORT` (127.0.0.1:8080) and
`HOSTS`, the names that it answers to. It makes its own tables, and several copies can share them.

With the server running, and `ADMIN_TOKEN` set in your shell:

```sh
as() { token=$1 route=$2; shift 2; curl -s "127.0.0.1:8080$route" -H "Authorization: Bearer $token" "$@"; echo; }
hire() { as "$ADMIN_TOKEN" /accounts --json "$1" | sed 's/.*"token":"\([^"]*\)".*/\1/'; }
clerk=$(hire '{"name": "Chand", "role": "clerk"}')
boss=$(hire '{"name": "Sita", "role": "supervisor"}')
as $boss /villages --json '{"name": "Amlapur"}'
as $boss /villages --json '{"name": "Belgaon"}'

# One pensioner gets two files by mistake.
as $clerk /proposals --json '{"changes": [
  {"type": "open", "file": "P-1", "pensioner": {"name": "Asha Devi", "born_on": "1950-04-02"}, "village": 1},
  {"type": "open", "file": "P-2", "pensioner": {"name": "Asha Debi", "born_on": "1950-04-02"}, "village": 1}]}'
as $boss /proposals/1/approve --json '{"revision": 1}'

# A move and a merge both wait on P-2. The merge is approved, so the move is redirected to P-1.
as $clerk /proposals --json '{"changes": [{"type": "move", "file": "P-2", "village": 2}]}'
as $clerk /proposals --json '{"changes": [{"type": "merge", "duplicate": "P-2", "survivor": "P-1"}]}'
as $boss /backlog/1
as $boss /proposals/3/approve --json '{"revision": 1}'
as $boss /proposals/2/approve --json '{"revision": 2}'
as $clerk /files/P-1
```

## The API
Each role may also do what those above it may, except for the admin, who only manages accounts.

| Who | Route | Body or query |
|-|-|-|
| Clerk | `GET /villages`, `GET /files/:number` | |
| | `GET /files` | `?village=`, and `?name=` for part of a name |
| | `GET /proposals` | `?state=`, `?author=`, `?file=` |
| | `GET /proposals/:id`, `GET /proposals/:id/history` | |
| | `POST /proposals` | `{changes}` |
| | `POST /proposals/:id/resubmit`, for their own returned one | `{changes}` |
| | `POST /proposals/:id/withdraw`, for their own | |
| Officer | `POST /proposals/:id/approve`, for another's | `{revision}`, the one that they read |
| | `POST /proposals/:id/reject`, for another's | `{revision, note}` |
| Supervisor | `GET /backlog`, `GET /backlog/:village` | |
| | `POST /villages` | `{name}` |
| Admin | `GET /accounts`, `POST /accounts` | `{name, role}` |
| | `POST /accounts/:id/token`, `DELETE /accounts/:id/token` | |

A list is `{items, next}`, and takes `?limit=` and `?after=`. A refusal is `{error}`, with a `code`
and a `field` where they help. Send an `idempotency-key` header to make a write safe to retry.

A proposal's changes are made in order. Each relies on the status of the files that it names, and:

| `type` | Its fields | It also relies on |
|-|-|-|
| `open` | `file`, `pensioner: {name, born_on}`, `village` | The number being unused |
| `add_nominee` | `file`, `nominee: {id_number, name, relation, share}` | The nominees |
| `remove_nominee` | `file`, `id_number` | The nominees |
| `move` | `file`, `village` | The village |
| `merge` | `duplicate`, `survivor` | Every field of both |
| `close` | `file`, `reason`: `deceased`, `left_district`, `ineligible` or `opened_in_error` | Nothing else |

| An item's `blocked_by` | Means |
|-|-|
| `second_officer` | It's waiting for an approval |
| `no_second_officer` | Nobody but its author could approve it |
| `contested` | The waiting proposals in `by` would change this `field` of this `file`, so approving one first would return or redirect it |
| `returned` | It's back with its author, for these `reasons` |
| `author_has_left` | Its author's token is revoked, so an officer has to reject it |

## What's proved, and what's tested
**Proved,** of the functions that decide, for any proposal and any records that they're given:
- An approval is never by the proposal's author, and is only of a waiting proposal, at the revision
  that the officer named. Only the author can resubmit, and that or a redirect raises the revision.
- A proposal that passes those tests is applied exactly when every value that it relied on is
  unchanged. The result has all of its planned values, and no other difference.
- A recheck leaves a proposal alone exactly when those values are unchanged. Otherwise it returns it,
  unless the surviving files have all of them. A closure for `opened_in_error` never follows a merge.
- If two proposals each apply, and neither changes a value that the other relies on, they both apply
  in either order and leave the same records.
- When two lists of nominees are combined, for a merge or a new nominee, everyone keeps their share,
  nobody else gains one, and the total is at most 100.

**Checked by the database on each write:** a proposal isn't decided by its author, a decision is
final, a file's shares come to at most 100, and a closed or merged file's own row never changes.

**Only tested:** which values each kind of change relies on and sets, and so that the nominees of a
closed file stay as they are; that a proposal which can follow a merge does, and what it then says;
finding the proposals to recheck; loading and saving; sign-in and roles; and the backlog. The tests
compare the server with a plain model, crash it and its connections during an approval, and race two
real copies. They also run an approval that redirects 240 of the largest proposals, in about 3 s.
