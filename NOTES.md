# Notes

## Open questions about the spec
- **How does a file come to exist?** The spec doesn't say. Here, opening one is a proposal too, so
  that nothing reaches the live records on one person's word. There's no bulk import.
- **What does a proposal rely on?** Here, on whole fields of a file (status, pensioner, village,
  nominees), as they stood when it was submitted. A file's nominees are one field, since their
  shares add up. So of two proposals that each add a nominee to one file, the second is returned.
- **When is a proposal redirected, and when is it returned?** A merge changes the duplicate's status,
  which every proposal on it relied on. Here, a proposal follows the merge only if the surviving file
  has every value that it relied on in the duplicate.
- **What is a family?** Here, a pensioner's file and the nominees in it. A nominee has no file of
  their own. One proposal may change several files, as when a couple moves.

## Rules that must always hold
1. Nobody approves their own proposal.
2. The live records change only by an approved proposal, which applies completely or leaves no trace.
3. A proposal is returned to its author if any value that it relied on has changed, and not for a
   change to anything else.
4. Proposals that touch unrelated fields give the same records in either order.
5. An officer approves only what they read. A proposal that was redirected or rewritten in the
   meantime has to be read again.
6. A merge loses no nominee, and a file's nominees never share more than the whole pension.
7. A closed or merged file never changes again.
