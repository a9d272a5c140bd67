# Reviews

## 2027-01-09, at fe7e2a3
**No bug was found.** All of this was tried on the built program, with Postgres.

- A separate model, on 169 random days of proposals with up to six changes, handovers and resubmissions.
  After each of 6,717 approvals it agreed on the files, the proposals, and the backlog's items and rivals.
- The edges of dates, ids, names, notes, look-alike villages, searches and paging, and malformed bodies.
- Strangers, revoked tokens and each role. Repeats of an `idempotency-key`, by the same caller and another.
- A handover, an approval, a withdrawal, a merge and an error closure at once, through two copies, 150
  times. Also 32 writers at once, and `kill -9` during the largest approval, which left no trace.
- Handovers on a database that a build from before them was still serving. A direct edit of a file's row.
- 200,000 files and as many proposals, 28,000 of them waiting: no request took over 1 s. Merging a file
  that redirects had left with 2,300 of the largest proposals took 14.5 s.

### For the owner to decide
The documents allow each of these, but each could hurt someone. The worst is first.

1. **Undoing a merge can leave the wrong person recorded as dead.** `close D, deceased` is waiting.
   `merge D into L` is approved by mistake, which redirects the closure, and that's approved too. After
   `unmerge D from L`, the dead pensioner's file D is open, and the living one's, L, is closed as
   `deceased`. Nothing warns of it. Should an unmerge point out what was redirected to the survivor?
2. **A supervisor can approve a change that they first wrote.** This is the open question in NOTES.md.
   A supervisor proposes a nominee at 50, and has it returned by approving another nominee for that file.
   They hand it to a clerk, who resubmits it unaltered. Their approval then gets 200. No other officer has
   seen it, and only its history shows who first wrote it.
3. **A death on a duplicate can leave the other file open.** `merge D into L` and `close D, deceased` are
   waiting. If the merge is approved first, the closure follows it to L. If the closure is first, the merge
   is returned, and resubmitting it gets `file_closed`. L stays open until someone proposes closing it.
4. **An unmerge doesn't give back a nominee who was in both files.** D and L each have SON at 50. After
   a merge, and an unmerge that lists nobody, D has no nominees. Listing SON would take him from L instead.
   Nothing says that he has to be added again.
5. **A proposal can overwrite a change that its author never saw.** A clerk reads a file in village 1. A
   move to 3 is approved, and the clerk then proposes a move to 2. It's accepted and approved, and only its
   `relies_on` shows the 3. Should a clerk be able to send the values that they read?
6. **The admin can change any file alone,** by making a clerk and a supervisor and acting as both.
7. **The largest approval may get 503 while others are writing.** With four people making about two
   unrelated writes a second each, the one that redirects 240 of the largest proposals got 503 once, after
   5.7 s. Sending it again worked. With 240 small proposals it took at most 0.3 s, and wasn't refused.

### What README.md calls proved
In a scratch copy, `stet prove` still passed with all of these slips in the code around the proved
decisions. The program has none of them. README.md now says that this code is only tested.
- Anyone may withdraw or resubmit, and a rejection ignores the revision that was sent.
- A handover looks up the supervisor's token, and not the colleague's.
- Approvals and handovers are refused above revision 50, and a recheck stops after about 500 proposals.
