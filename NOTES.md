# Notes

## Rules that must always hold
1. After every commit, each active person has exactly one chain of managers, which leads to the top.
2. The active people are exactly those in the latest committed file. Until a commit, nothing changes.
3. Someone whom a file leaves without a manager, and who has no assignment that lasts, is attached to the
   nearest remaining one above them, and is marked as provisional.
4. A team that moves intact is reported as one move, and nobody is in two moves.
5. Departures above a department's threshold, or a department's vanishing, are never applied on the
   uploader's approval alone. Nor can one administrator raise a threshold to get around that.
6. What's committed is what was reviewed: a snapshot is applied whole, at most once, and only to the
   directory that it was compared with. Its changes, counts and holds describe its own chart, and
   neither its chart nor its changes or counts are ever rewritten.
7. Whoever leaves is kept as they last were, and nobody is both active and former. Following a former
   employee's managers always ends.
8. A reader learns nothing of a snapshot until it's committed, so their `pending` is always `[]`.
9. However uploads are split, padded or shuffled, commits without a second approval never take a
   department's baseline people down by more than its threshold.
10. Once the directory has a top person, that person is never replaced on the uploader's approval alone.
11. A pending snapshot shows as `held` exactly when its commit would be refused as held.
12. An assignment never overrides a manager whom the latest committed file names and includes.
13. An assignment lasts until it's replaced, withdrawn or ended for one of the five reasons, and that
    snapshot's report says so.
14. A snapshot of assignments changes nothing about anyone, except the lines of those it names.
15. A preview in a person's `pending` shows exactly what committing its snapshot would make of them.
16. An administrator's `pending` leaves out no pending snapshot that would change the person.
17. No commit removes more than 20 people who are also more than 5% of the company on the uploader's
    approval alone.
18. No cell of an accepted file has both a line break and as many commas as separate a row's cells, which
    is what a row looks like once two stray quotes have swallowed it.
19. A good list within the limits can be uploaded, reviewed in full and committed, however much it changes.
    So can a good request for assignments.

## Other rules
**The file**
- Cells and column names are trimmed. Column names ignore case, but ids and departments are compared
  exactly. Only a column that's ignored may be repeated.
- An id has at most 64 bytes, a name or a department 200, and a title or an email 254.
- An id or a department has to fit in a route's path. So it has no control character, such as a tab or a
  line break, and no part that's just `.` or `..` when it's split at `/`, `\` and `;`.
- A row with an invisible character in both `id` and `manager_id` gets one problem, about `id`. Someone who
  was saved with such an id can still be read and assigned. The next list shows them as a departure.
- A file with no title or email column clears those for everyone, which shows as updates.
- One bad row, a second header, a repeated id or a loop of managers refuses the whole file. Up to 100
  rows are reported, but none after a row that isn't valid CSV, such as one with a stray quote.
- A cell that may have swallowed a row is its row's one problem, whatever else is wrong there. It's judged
  before it's trimmed, and a lone CR in it counts as a line break.
- A file that's cut exactly between two rows is only noticed by the departures that it causes.
- There is one top person. If several people have a blank manager, the current top stays there and the
  rest are repaired. If the current top isn't one of them, or nobody has a blank manager, the file is
  refused.
- It's also refused if its only blank is an orphan's that was blank last time too, and one of the
  managers above them remains and isn't listed below them. The top person's row has probably been lost.
- Those two rules treat an assigned person as an orphan. The managers above them are those that they
  have now, starting with the assigned one, and only the file's own lines put anyone below them.

**Repairs**
- The search goes up the tree as it was before the snapshot. It starts at the manager whom the file
  names, even one who left long ago. If that's blank or unknown, or is the same as in the last file, it
  starts at the person's current manager.
- A former superior who'd now be below the person is passed over. If two repairs would make a loop
  together, the person whose id sorts first gets their nearest manager.
- If nobody is found, as for a new hire with an unknown manager, the person goes under the top.
- A line stays provisional until a file names a manager who's in that file, or one is assigned.

**Assignments**
- Someone who's provisional or already assigned may be assigned to any active person, even their present
  manager. They then aren't provisional, and keep their listed manager. A withdrawal leaves them where
  they are, provisional again.
- A request makes a snapshot, which follows every rule for an uploaded one. Its entries are judged
  together, whatever their order, and one bad entry refuses them all.
- Each bad id gets the first of `repeated`, `not_active`, `not_provisional`, `not_assigned` and
  `manager_not_active` that applies. So a withdrawal for someone who's neither provisional nor assigned
  is `not_provisional`. The first 100 in order of id are reported.
- If there are none of those, each entry whose person would be in a loop gets `loop`, even a withdrawal.
  Someone who'd only be below a loop doesn't.
- Ids are compared exactly, and aren't trimmed. One that's empty or too long is just not active.
- A request with no entries or over 50,000, or an entry that lacks a field, gets 400. So a `manager_id`
  that's left out never withdraws anything.
- A committed file ends an assignment for the first of these reasons that applies:
  1. `left`: the person isn't in it. A rehire doesn't bring the assignment back.
  2. `listed`: it gives them a manager who's in it, or makes them the top.
  3. `listing_changed`: it names a missing manager whom the last file didn't. A blank doesn't end it,
     but naming the same missing manager again after a blank does.
  4. `manager_left`: the assigned manager isn't in it.
  5. `loop`: the assigned manager would now be below them.
- The file's own lines are placed first, then the assignments in order of id, and then the repairs. So a
  repair gives way to an assignment, and never the reverse. After reasons 3 to 5, the person is repaired.
- `assigned` reports each assignment that's new or has a new manager, and `unassigned` each that ends,
  with the name and manager that it had before. Both are in order of id.

**Moves**
- Everyone who goes from the same manager to the same new one is in one move, along with all those
  below them who keep their manager, even if they end up in different departments.
- A change of department alone is a move whose two managers are the same. Their reports who also change
  department, to any other, are part of it, and so on down. So a manager in the middle of the team who
  was already in the new department makes it two moves.
- A repair or an assignment that changes someone's manager is a move too. Hires and rehires are never
  in one.

**A person's page**
- A pending snapshot, held or ready, has a preview in `pending` if the person would leave, or if any other
  field of their page would differ. Coming along in a manager's move, in the same department, isn't that.
- Someone who has left gets 410, and an unknown id 404, even if a pending snapshot would bring them in.

**The baseline**
- It's who was active, and in which department, just after the latest commit that had a second approval,
  whether or not it was held, and even if it was a snapshot of assignments. That approval has to count
  at the time of the commit.
- Until there is such a commit, the first commit sets it. Nothing else changes it, and it never expires.
- For data from before there were baselines, it's the directory as it stood at the upgrade. Snapshots
  that were pending then get the same holds as any other.

**Holds and approvals**
- A threshold is a percentage, and is 20 until it's set. Exactly at the threshold isn't above it. So in a
  department of four or fewer, any departure waits.
- `top_changed`: the snapshot's top person isn't the directory's, whether the old one leaves or stays.
  This hold comes first. An upload to an empty directory doesn't get it.
- `company_departures`: more than 20 people would leave, and they're more than 5% of all active people.
  No threshold changes either number. It comes next, and the departments' holds follow as usual.
- `department_vanished`: a department that has people would have none. A renamed one has vanished, even
  if nobody leaves.
- `departures_above_threshold`: those who'd leave a department are above its threshold, as a share of
  its active people.
- `departures_add_up`: a department's baseline people who aren't in the list are above its threshold, as
  a share of its baseline headcount, and at least one of them is active now. They count wherever they've
  been transferred since, but not if they left and are back on the list. The hold shows those two numbers.
- A department shows one hold at most, which is the first of its three that applies. One second
  approval clears all of a snapshot's holds.
- A transfer to another department isn't a departure, and hires don't offset departures.
- An update never waits for a second administrator, even if it puts another name on the top person's id.
- Holds follow the thresholds as they are at the commit, and are only shown while a snapshot is pending.
- An approval is for one upload. It, or a request for a raise, doesn't count while whoever made it is
  no longer an administrator.
- Any request for a threshold replaces that department's pending raise. A department that has no
  people and no threshold gets 404.
- Any administrator may commit or discard any snapshot. A commit supersedes all other pending ones.
- At most 10 snapshots may be pending. Only pending and committed ones keep their list of changes.
- Committed changes and people who've left are kept for good. An id is never taken to be someone new.
