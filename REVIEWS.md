# Reviews
Items 1, 2, 8, 9 and 10 below have since been settled, and README.md has their rules.

## 2027-01-09, at fe7e2a3
**No bug was found.** All of this was tried on the built program, with Postgres.

- A separate model, on 169 random days of proposals with up to six changes, handovers and resubmissions.
  After each of 6,717 approvals it agreed on the files, the proposals, and the backlog's items and rivals.
- The edges of dates, ids, names, notes, look-alike villages, searches and paging, and malformed bodies.
- Strangers, revoked tokens and each role. Repeats of an `idempotency-key`, by the same caller and another.
- A handover, an approval, a withdrawal, a merge and an error closure at once, through two copies, 150
  times. Also 32 writers at once, and `kill -9` during the largest approval, which left no trace.
- Handovers on a database that a build from before them was still serving. A direct edit of a file's row.
- 200,000 files and as many proposals, 28,000 of them waiting: no request took over 1 s. Merging a file
  that redirects had left with 2,300 of the largest proposals took 14.5 s.

### For the owner to decide
The documents allow each of these, but each could hurt someone. The worst is first.

1. **Undoing a merge can leave the wrong person recorded as dead.** `close D, deceased` is waiting.
   `merge D into L` is approved by mistake, which redirects the closure, and that's approved too. After
   `unmerge D from L`, the dead pensioner's file D is open, and the living one's, L, is closed as
   `deceased`. Nothing warns of it. Should an unmerge point out what was redirected to the survivor?
2. **A supervisor can approve a change that they first wrote.** This is the open question in NOTES.md.
   A supervisor proposes a nominee at 50, and has it returned by approving another nominee for that file.
   They hand it to a clerk, who resubmits it unaltered. Their approval then gets 200. No other officer has
   seen it, and only its history shows who first wrote it.
3. **A death on a duplicate can leave the other file open.** `merge D into L` and `close D, deceased` are
   waiting. If the merge is approved first, the closure follows it to L. If the closure is first, the merge
   is returned, and resubmitting it gets `file_closed`. L stays open until someone proposes closing it.
4. **An unmerge doesn't give back a nominee who was in both files.** D and L each have SON at 50. After
   a merge, and an unmerge that lists nobody, D has no nominees. Listing SON would take him from L instead.
   Nothing says that he has to be added again.
5. **A proposal can overwrite a change that its author never saw.** A clerk reads a file in village 1. A
   move to 3 is approved, and the clerk then proposes a move to 2. It's accepted and approved, and only its
   `relies_on` shows the 3. Should a clerk be able to send the values that they read?
6. **The admin can change any file alone,** by making a clerk and a supervisor and acting as both.
7. **The largest approval may get 503 while others are writing.** With four people making about two
   unrelated writes a second each, the one that redirects 240 of the largest proposals got 503 once, after
   5.7 s. Sending it again worked. With 240 small proposals it took at most 0.3 s, and wasn't refused.

### What README.md calls proved
In a scratch copy, `stet prove` still passed with all of these slips in the code around the proved
decisions. The program has none of them. README.md now says that this code is only tested.
- Anyone may withdraw or resubmit, and a rejection ignores the revision that was sent.
- A handover looks up the supervisor's token, and not the colleague's.
- Approvals and handovers are refused above revision 50, and a recheck stops after about 500 proposals.

## 2027-01-09, second review, at a6bbf3c
**No bug was found.** This looked where the review above didn't, on the built program with Postgres 15.

- Upgrades from four earlier builds, each with a random day's work in it, and four new copies starting at
  once. Files, proposals, histories and the backlog's totals read the same. Also `kill -9` at 40 moments
  of a first start.
- A `pg_dump`, restored into columns whose collation ignores hyphens, with another date style and time
  zone. Over 900 random approvals on that and on the upgraded databases got no 500.
- 1,500 writes with an `idempotency-key`, while the database's connections were cut 751 times, 299 of them
  just after a commit. Each was saved once. Without a key, each that was in doubt said so.
- An approval held up by a locked row. It got 503 after 30 s and left no trace, and other files stayed usable.
- 10,555 reads during merges, unmerges and eight other writers. None saw half an approval, or got 503.
- File and id numbers such as `NULL`, `-` and `007`, names that look like JSON or SQL, repeated JSON
  members, and one key sent for two proposals.
- Pages of 35 MB from the history and the backlog, six of the backlog's at once, and 20,000 villages. None
  took over 2 s.

### For the owner to decide
These go on from the seven above. Each was seen, and the documents allow each. The worst is first.

8. **A merge can drop a nominee whose id number was mistyped.** L has Meena, daughter, and D has Ravi, son,
   both under id 123 at 50. `merge D into L` gets 200 with no warning, and Ravi is in neither file. An
   unmerge that lists 123 then takes Meena from L and gives her to D. Should a merge be refused when the
   two names differ, as it is when the shares do?
9. **A wrong merge into someone who has died can't be undone cleanly.** `close L, deceased` is waiting,
   and D, who has SON, is merged into L by mistake. The closure still applies at revision 1, and is approved.
   An unmerge that lists SON gets `file_closed`, and `reopen L, unmerge, close L` gets `status_reversed`.
   So either SON stays a nominee of the dead stranger, or that file is open until a second approval.
   Likewise, a file that's closed as `left_district` has to be reopened before a death can be recorded.
10. **A proposal that's already returned isn't told of an unmerge.** Adding SON to D is redirected to L by a
    wrong merge, and then returned because L gains WIFE. After the unmerge it still names L, has no
    `merge_undone`, and isn't found by `?file=D`. Resubmitted as it reads, and approved, it puts SON on L.
11. **A clerk and an officer can restart a pension without a supervisor.** A file is closed as `deceased`.
    Opening another with the same name, date of birth and village needs only an officer, and nothing points
    to the closed one.
12. **Nothing shows that a waiting proposal's author has lost their token.** A clerk proposes a nominee at
    100, and is revoked. The backlog gives only `second_officer`, and the approval gets 200. Only a returned
    proposal gets `author_has_left`, which README.md's table doesn't say.
13. **Restoring a backup brings back revoked tokens, and gives out proposal ids again.** A supervisor who was
    revoked after the dump got 200. A move's id went to a new closure, and the approval that was meant for
    the move, at revision 1, closed the file. README.md says nothing of what to do after a restore.
14. **A search can mislead.** `?name=Sita Devi` misses that name if it was typed with two spaces, a no-break
    space or a zero-width one, which invites a duplicate file. A mistyped filter, such as `?status=waiting`,
    gets 200 and every proposal.
15. **A pasted Urdu name may be refused for no reason that the clerk can see.** With a right-to-left mark at
    its end, it gets 400, "must be 1 to 100 characters on one line, and not blank".
