# Notes

## Rules that must always hold
1. After every commit, each active person has exactly one chain of managers, which leads to the top.
2. What's committed is what was reviewed. Until a commit nothing changes, and then the active people are
   exactly those in the latest committed file. A snapshot is applied whole, at most once, and only to the
   directory that it was compared with. Its report, counts and holds describe its own chart, which is the
   directory as its commit would leave it. Its chart, report and counts are never rewritten.
3. Someone whom a file leaves without a manager, and who has no assignment that lasts, is attached to the
   nearest remaining one above them, and is marked as provisional.
4. A team that moves intact is reported as one move, and nobody is in two moves.
5. Without a second administrator, no commit replaces the top person, empties a department, removes more of
   one than its threshold, or removes more than 20 people who are also more than 5% of the company. No run
   of such commits takes a department's baseline people down by more than its threshold, however uploads are
   split, padded or shuffled. Nor can one administrator raise a threshold to get around that.
6. A pending snapshot shows as `held` exactly when its commit would be refused as held.
7. Whoever leaves is kept as they last were, and nobody is both active and former. Following a former
   employee's managers always ends.
8. A reader learns nothing of a snapshot until it's committed.
9. An assignment never overrides a manager whom the latest committed file names and includes. It lasts until
   it's replaced, withdrawn or ended for one of the five reasons, and that snapshot's report says so.
10. A snapshot of assignments changes nothing about anyone, except the lines of those it names.
11. An administrator gets a preview of every pending snapshot that would change a person, and each shows
    exactly what committing it would make of them.
12. No cell of an accepted file has both a line break and as many commas as separate a row's cells, which
    is what a row looks like once two stray quotes have swallowed it.
13. A good list within the limits can be uploaded, reviewed in full and committed, however much it changes.
    So can a good request for assignments.

## Other rules
These are the ones that neither SPEC.md nor README.md gives.

**The file**
- It may begin with a byte-order mark. Cells and column names are trimmed. Column names ignore case, but
  ids and departments are compared exactly. Only a column that's ignored may be repeated.
- An id has at most 64 bytes, a name or a department 200, and a title or an email 254.
- An id or a department has to fit in a route's path. So it has no control character, such as a tab or a
  line break, and no part that's just `.` or `..` when it's split at `/`, `\` and `;`.
- A file with no title or email column clears those for everyone, which shows as updates.
- One bad row, a second header, a repeated id or a loop of managers refuses the whole file. Up to 100
  rows are reported, but none after a row that isn't valid CSV, such as one with a stray quote.
- A bad row gets one problem. A cell that may have swallowed a row comes before any other, and an invisible
  character in `id` comes before one in `manager_id`.
- Rule 12 covers the header and the ignored columns too. A cell is judged before it's trimmed, and a lone CR
  in it counts as a line break.
- If several people have a blank manager, the current top stays there and the rest are repaired. If the
  current top isn't one of them, or nobody has a blank manager, the file is refused.
- It's also refused if its only blank is an orphan's that was blank last time too, and one of the
  managers above them remains and isn't listed below them. The top person's row has probably been lost.
- Those two rules treat an assigned person as an orphan. The managers above them are those that they
  have now, starting with the assigned one, and only the file's own lines put anyone below them.

**Repairs**
- The search goes up the tree as it was before the snapshot. It starts at the manager whom the file
  names, even one who left long ago. If that's blank or unknown, or is the same as in the last file, it
  starts at the person's current manager. So a nearer manager who's rehired doesn't get them back.
- If two repairs would make a loop together, the person whose id sorts first gets their nearest manager.
- If nobody is found, as for a new hire with an unknown manager, the person goes under the top.

**Assignments**
- Someone may be assigned even to their present manager. They then aren't provisional, and keep their
  listed manager.
- A request's entries are judged together, whatever their order.
- Each bad id gets the first of `repeated`, `not_active`, `not_provisional`, `not_assigned` and
  `manager_not_active` that applies. So a withdrawal for someone who's neither provisional nor assigned
  is `not_provisional`. The first 100 in order of id are reported, under the error `bad_assignments`.
- If there are none of those, each entry whose person would be in a loop gets `loop`, even a withdrawal.
  Someone who'd only be below a loop doesn't.
- Ids are compared exactly, and aren't trimmed. One that's empty or too long is just not active.
- A request with no entries or too many, or an entry that lacks a field, gets 400. So a `manager_id`
  that's left out never withdraws anything.
- Naming the same missing manager again after a blank counts as `listing_changed`.
- The file's own lines are placed first, then the assignments in order of id, and then the repairs. So a
  repair gives way to an assignment, and never the reverse.

**The report**
- Everyone who goes from the same manager to the same new one is in one move's `people`. Its `team` is all
  those below them who keep their manager, even if they end up in different departments.
- A change of department alone is a move whose two managers are the same. Those who report to them and also
  change department, to any other, come along, and so on down.
- A repair or an assignment that changes someone's manager is a move too. Hires and rehires are never
  in one.
- An update is a changed name, title or email, or a changed listed manager for someone who still reports to
  the same person. A missing manager is `""` in an update, and `null` elsewhere.
- `assigned` has each assignment that's new or has a new manager, and `unassigned` each that ends,
  with the name and manager that it had before. Both are in order of id.

**Holds and approvals**
- `top_changed` has a `from_id` and a `to_id`. The other holds have a `headcount`, `departures` and a
  `threshold_percent`, which is 5 for the company. A department's also has its `department`, and the numbers
  of `departures_add_up` are counted from the baseline.
- `top_changed` applies whether the old top leaves or stays, but not to an empty directory.
- Exactly at a threshold isn't above it. So at 20%, any departure from a department of four or fewer waits.
- A transfer to another department isn't a departure, and hires don't offset departures.
- Baseline people count against their baseline department wherever they've been transferred since, but not
  if they left and are back on the list.
- Holds follow the thresholds as they are at the commit, and are only shown while a snapshot is pending.
- An approval is for one upload. It, or a request for a raise, doesn't count while whoever made it is
  no longer an administrator. It only moves the baseline if it counts at the time of the commit.
- Any request for a threshold replaces that department's pending raise. A department that has no
  people and no threshold gets 404.

**Snapshots and people**
- Any administrator may commit or discard any snapshot.
- At most 10 snapshots may be pending. Only pending and committed ones keep their report.
- A write that's repeated with its `Idempotency-Key` gets its first reply, or 409 `already_done` if that was
  too large to keep, as with thousands of holds.
- Someone who only comes along in their manager's move, in the same department, gets no preview. Someone who
  isn't active has no page, even if a pending snapshot would bring them in.
- People who've left are kept for good, and an id is never taken to be someone new.

**Older data**
- If it's from before there were baselines, its baseline is the directory as it stood at the upgrade.
- Its pending snapshots get the same holds as new ones, and nobody is assigned if it's from before assignments.
- Someone who was saved with an invisible character in their id can still be read and assigned. The next
  list shows them as a departure.
