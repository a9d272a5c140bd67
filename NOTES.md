# Notes

## Rules that must always hold
1. Nobody approves their own proposal. It's its author's, and for good it's its writers', who are whoever
   proposed it or ever resubmitted it. A handover changes the author, and not the writers.
2. The live records change only by an approved proposal, which applies completely or leaves no trace.
3. A proposal is returned to its author if any value that it relied on has changed, and not for a
   change to anything else, except by rules 8 and 13.
4. Proposals that touch unrelated fields give the same records in either order. Undoing a merge is
   related to every proposal on the survivor.
5. An officer approves only what they read. A proposal that was redirected or rewritten in the
   meantime has to be read again.
6. A merge loses no nominee, and never takes two with different names for one. A file's nominees never
   share more than the whole pension.
7. A closed or merged file and its nominees change only by a proposal that brings it back, approved by
   a supervisor who didn't write it, even if that proposal closes it again.
8. A waiting proposal that closes a file as `opened_in_error` is returned when a merge joins that file
   to another, whichever survives, so that a pension isn't stopped because one of two files was a mistake.
9. No approval closes a file as `opened_in_error` while a duplicate is merged into it, in whatever
   order the two were proposed.
10. However many other changes are waiting on an open file, a death can be reported on it.
11. No village is added under a name that's taken, as README.md compares them.
12. Undoing a merge loses no nominee and adds none: each ends in exactly one of the two files, with the
    same share.
13. Nothing that was waiting on the survivor when a merge was undone can be approved until its author
    resubmits it. Whatever names the survivor, waiting or returned, gets `merge_undone` among its reasons.
14. A handover changes no file, nothing that the proposal would do, and no other proposal.
15. The history shows every handover, and its earlier entries never change.
16. Undoing a merge leaves both files open, unless that same proposal ends them. Only the officers know
    whose an earlier closure was.

## Other rules
- A file is opened by a proposal, so that nothing reaches the live records on one person's word.
  There's no bulk import.
- A family is one file: a pensioner and the nominees in it. A nominee has no file of their own. One
  proposal may change several files, as when a couple moves.
- A file that was wrongly closed stays closed until someone has it reopened. Nothing points out those
  that were closed as `opened_in_error` after a merge, before rule 9, but this lists them: `select
  number from pension_file where close_reason = 'opened_in_error' and number in (select merged_into
  from pension_file)`.
- A survivor has to be open at the moment that a merge is undone, since changes are made in order. So
  `reopen L, close L, unmerge D from L` gets `file_closed`, and the `close` has to come last.
- Where `status_reversed` fits, a `close` or a `merge` gets it before its other refusals, and a `reopen`
  or an `unmerge` gets it only if none of its own fits.
- A proposal that reopens a file and closes it as it was is accepted, even if it changes no value.
- `needs_supervisor` comes after `own_proposal`, and before any 409.
- After a handover, a writer may reject the proposal, as any officer but its author may. Someone who
  only held it for a while, or who handed it over, may also approve it.
- A supervisor may hand over their own proposal, or take one themselves. That can leave nobody who
  could approve it, which the backlog then shows.
- An `unmerge` moves just the nominees that it lists, whichever file they came from. One who was in
  both files before the merge has to be added to the other again.
- A proposal relies on whole fields (status, pensioner, village, nominees), as they stood when it was
  submitted, which may be after its author read them. So of two proposals that each add a nominee to
  one file, the second is returned.
- A proposal follows a merge only if the surviving file has every value that it relied on in the
  duplicate. `?file=` then finds it only under the files that it now names.
- If one proposal undoes a merge into A and also merges D into A, one that's waiting on D follows it to A.
- A proposal that brings a file back never follows a merge. Its `value_changed` reasons give each
  file's own value, with no `merged_into`, and it gets no `files_joined`.
- The admin is trusted, and so is whoever can edit the tables. The admin can get a token for any
  account, and to the service two accounts are two people.
- A file's number and a nominee's id number are 1 to 32 capital letters, digits and hyphens. The clerk
  chooses a file's, and it's never used again.
- A date of birth is from 1850 to today, in UTC. No change corrects it or a name: open the right file,
  and merge the wrong one into it.
- Villages with look-alike names that an earlier build accepted stay apart, and stay usable. So does
  whatever it stored under an invisible name, though a proposal can't be resubmitted with one.
- A share is a whole percentage, and a file's may come to less than 100. To change one, remove the
  nominee and add them again, which one proposal can do.
- A proposal that couldn't be approved as the records stand is refused when it's submitted. That
  includes one that changes a merged file without bringing it back, or moves a pensioner to where they
  are.
- In a merge, the survivor keeps its pensioner and village, and takes the duplicate's nominees. If one
  is in both files, the survivor's entry stays, and the merge is refused if their shares differ.
- Whether two files are one person is the officers' judgment. The service doesn't compare them.
- One proposal can't merge a file into a second and that into a third.
- A proposal is returned, and not redirected, if a merge makes two of its files one.
- A returned proposal stays returned, even if the value changes back or its file comes back. It can be
  resubmitted, rejected or withdrawn.
- `rechecked` is in order of id. One approval gives a proposal one `returned` entry, however many merges
  it undoes. A returned proposal isn't told of an unmerge that an earlier build approved.
- If someone edits the tables directly, a proposal that relied on the old value is rechecked when an
  officer tries to approve it, and that request gets 409 `out_of_date`.
- A closure that breaks rule 9 may be waiting in a database that an earlier build wrote. Approving it
  gets 409 `file_has_duplicates`, and it can be rejected or withdrawn. It stays waiting until then, or
  until another approval on one of its files rechecks it, which returns it by rule 8.
- So may an `unmerge` from a closed survivor, or a merge of two names under one id number. Approving it
  gets the 409 that proposing it would, after any other refusal, and it stays waiting. If a merge would
  have redirected it, it's returned instead, and its `value_changed` reasons give the merged file's own
  values.
- A proposal whose stored changes and plan disagree can't be approved, and that request gets 500. It
  can still be rejected or withdrawn.
- A write that breaks one of the database's rules is rolled back, and gets 500. The log names the
  rule, though it may give the status as 400.
- A write that conflicts with others is tried up to 100 times within its 30 s, and then gets 503.
- The backlog has the waiting and the returned proposals, oldest first. Each counts in every village
  that one of its files is now in, and every village that it would put one in.
- Everyone in the office sees every file and proposal. An account's role never changes, and revoking
  its token leaves its waiting proposals open to approval, since a second officer judges them.
- Once a token is revoked or replaced, a request with it that was still arriving is refused.
- A proposal has at most 10 changes, and a file at most 20 nominees. A file takes no new proposal while
  25 are waiting on it. One whose only change closes it as `deceased` is exempt, unless another such
  is waiting on it. The same goes for resubmitting.
- Redirects may take a file past that limit. A few thousand of the largest proposals on one file would
  take its merge past the 30 s that a request has. Nothing limits how many are returned, and a few
  thousand of the largest of those would do the same to an unmerge, until some are rejected or withdrawn.
