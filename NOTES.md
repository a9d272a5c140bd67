# Notes

## Rules that must always hold
1. Nobody approves their own proposal. It's its author's, and for good it's its writers', who are whoever
   proposed it or ever resubmitted it. A handover changes the author, and not the writers.
2. The live records change only by an approved proposal, which applies completely or leaves no trace.
3. A proposal is returned to its author if any value that it relied on has changed, and not for a
   change to anything else, except by rules 8 and 12.
4. Proposals that touch unrelated fields give the same records in either order. Undoing a merge is
   related to every proposal on the survivor.
5. An officer approves only what they read. A proposal that was redirected or rewritten in the
   meantime has to be read again.
6. A merge loses no nominee, and never takes two with different names for one. A file's nominees never
   share more than the whole pension.
7. A closed or merged file and its nominees change only by a proposal that brings it back, approved by
   a supervisor who didn't write it, even if that proposal closes it again.
8. A pension isn't stopped because one of two files was a mistake. So no approval closes a file as
   `opened_in_error` while a duplicate is merged into it, and such a closure that's waiting is returned
   when a merge joins its file to another, whichever survives.
9. However many other changes are waiting on an open file, a death can be reported on it.
10. No village is added under a name that's taken, as README.md compares them.
11. Undoing a merge leaves both files open, unless that same proposal ends them, since only the officers
    know whose an earlier closure was. It loses no nominee and adds none: each ends in exactly one of the
    two files, with the same share.
12. Nothing that was waiting on the survivor when a merge was undone can be approved until its author
    resubmits it. Whatever names the survivor, waiting or returned, gets `merge_undone` among its reasons.
13. A handover changes no file, nothing that the proposal would do, and no other proposal. The history
    shows every handover, and its earlier entries never change.

## Other rules
### Files
- A family is one file: a pensioner and the nominees in it. A nominee has no file of their own. One
  proposal may change several files, as when a couple moves.
- Every file is opened by a proposal, so there's no bulk import.
- A file's number and a nominee's id number are 1 to 32 capital letters, digits and hyphens. The clerk
  chooses a file's, and it's never used again.
- A date of birth is from 1850 to today, in UTC. No change corrects it or a name: open the right file,
  and merge the wrong one into it.
- A share is a whole percentage, and a file's may come to less than 100. To change one, remove the
  nominee and add them again, which one proposal can do.

### Proposing
- A proposal that couldn't be approved as the records stand is refused when it's submitted. That
  includes one that changes a merged file without bringing it back, or moves a pensioner to where they are.
- A proposal has at most 10 changes, and a file at most 20 nominees. A file takes no new or resubmitted
  proposal while 25 are waiting on it. One whose only change closes it as `deceased` is exempt, unless
  another such is waiting on it.
- A proposal relies on whole fields, which are the status, the pensioner, the village and the nominees. So
  of two proposals that each add a nominee to one file, the second is returned.

### Merging, and bringing a file back
- Whether two files are one person is the officers' judgment. The service doesn't compare them.
- In a merge, the survivor keeps its pensioner and village, and takes the duplicate's nominees. The merge
  is refused if one who is in both files has a different share in each.
- One proposal can't merge a file into a second and that into a third.
- An `unmerge` moves just the nominees that it lists, whichever file they came from.
- A survivor has to be open at the moment that a merge is undone, since changes are made in order. So
  `reopen L, close L, unmerge D from L` gets `file_closed`, and the `close` has to come last.
- Where `status_reversed` fits, a `close` or a `merge` gets it before its other refusals, and a `reopen`
  or an `unmerge` gets it only if none of its own fits.
- A proposal that reopens a file and closes it as it was is accepted, even if it changes no value.

### Deciding
- `needs_supervisor` comes after `own_proposal`, and before any 409.
- After a handover, a writer may still reject the proposal. Someone who only held it for a while, or who
  handed it over, may also approve it.
- A supervisor may hand over their own proposal, or take one themselves. That can leave nobody who
  could approve it, which the backlog then shows.

### Rechecking
- Once a proposal has followed a merge, `?file=` finds it only under the files that it now names.
- If one proposal undoes a merge into A and also merges D into A, one that's waiting on D follows it to A.
- When a proposal that brings a file back is returned, its `value_changed` reasons give each file's own
  value, with no `merged_into`, and it gets no `files_joined`.
- A returned proposal stays returned, even if the value changes back or its file comes back.
- `rechecked` is in order of id. One approval gives a proposal one `returned` entry, however many merges
  it undoes.
- Redirects may take a file past its limit of 25, and nothing limits how many proposals are returned. A
  few thousand of the largest on one file would take its merge or unmerge past the 30 s that a request
  has, until some are rejected or withdrawn.
- A proposal is obsolete if only an earlier build would accept it, and README.md lists the three kinds.
  Approving one gets its 409 only if no other refusal fits. An obsolete closure is returned by any
  approval that rechecks it. The others are returned where a merge would have redirected them, and their
  `value_changed` reasons then give the merged file's own values.

### The backlog and accounts
- The backlog lists the oldest proposal first. Each counts in every village that one of its files is now
  in, and every village that it would put one in.
- Everyone in the office sees every file and proposal. An account's role never changes, and to the
  service two accounts are two people.
- Once a token is revoked or replaced, a request with it that was still arriving is refused.

### If someone edits the tables
- A proposal that relied on an edited value is rechecked when an officer tries to approve it, and that
  request gets 409 `out_of_date`.
- A proposal whose stored changes and plan disagree can't be approved, and that request gets 500. It
  can still be rejected or withdrawn.
- A write that breaks one of the database's rules is rolled back, and gets 500. The log names the
  rule, though it may give the status as 400.
