# Notes

## Open questions
- **What is a threshold?** The spec gives no unit or value. Here it's a percentage of a department's
  active people, and is 20 until it's set. So in a department of four or fewer, any departure waits.
- **Do departures add up over several snapshots?** Here each snapshot is judged by itself. That stops
  a damaged file, but not an administrator who sets out to remove a few people with each upload.
  Alone, one can take 100 people down to 4 in 17 uploads, or remove all 100 in two, by first adding
  400 made-up hires. The alternative is to count departures over a period, against the department as
  it was when that began. The owner would have to choose the period.
- **Has a renamed department vanished?** Here it has, even if nobody leaves, so the snapshot waits.
- **Can there be several people at the top?** Here there's exactly one.
- **Should a new top wait for a second administrator?** Here it doesn't, and shows as a move or a hire.
  A file that has lost the top person's row, and has one stray blank manager, can look just like a
  succession. It's only refused in the case under "The file" below.
- **Does a team move intact if its people end up in different departments, or one is already in the new
  one?** Here the first is one move. The second is two, if that person has reports who change too.

## Rules that must always hold
1. After every commit, each active person has exactly one chain of managers, which leads to the top.
2. After a commit, the active people are exactly those in the file. Until then, nothing changes.
3. Someone who's left without a manager is attached to the nearest remaining one above them, and is
   marked as provisional.
4. A team that moves intact is reported as one move, and nobody is in two moves.
5. Departures above a department's threshold, or a department's vanishing, are never applied on the
   uploader's approval alone. Nor can one administrator raise a threshold to get around that.
6. What's committed is what was reviewed: a snapshot is applied whole, at most once, and only to the
   directory that it was compared with. Its changes, counts and holds describe its own chart, and
   neither its chart nor its changes or counts are ever rewritten.
7. Whoever leaves is kept as they last were, and nobody is both active and former. Following a former
   employee's managers always ends.
8. A reader learns nothing of a snapshot until it's committed.

## Other rules
**The file**
- Cells and column names are trimmed. Column names ignore case, but ids and departments are compared
  exactly. Only a column that's ignored may be repeated.
- An id has at most 64 bytes, a name or a department 200, and a title or an email 254.
- An id or a department has to fit in a route's path. So it has no control character, such as a tab or a
  line break, and no part that's just `.` or `..` when it's split at `/`, `\` and `;`.
- A file with no title or email column clears those for everyone, which shows as updates.
- One bad row, a second header, a repeated id or a loop of managers refuses the whole file. Up to 100
  rows are reported, but none after a row that isn't valid CSV, such as one with a stray quote.
- A file that's cut exactly between two rows is only noticed by the departures that it causes.
- If several people have a blank manager, the current top stays there and the rest are repaired. If the
  current top isn't one of them, or nobody has a blank manager, the file is refused.
- It's also refused if its only blank is an orphan's that was blank last time too, and one of the
  managers above them remains and isn't listed below them. The top person's row has probably been lost.

**Repairs**
- The search goes up the tree as it was before the snapshot. It starts at the manager whom the file
  names, even one who left long ago. If that's blank or unknown, or is the same as in the last file, it
  starts at the person's current manager.
- A former superior who'd now be below the person is passed over. If two repairs would make a loop
  together, the person whose id sorts first gets their nearest manager.
- If nobody is found, as for a new hire with an unknown manager, the person goes under the top.
- A line stays provisional until a file names a manager who's in that file.

**Moves**
- Everyone who goes from the same manager to the same new one is in one move, along with all those
  below them who keep their manager, even if their departments change too.
- A change of department alone is a move whose two managers are the same. Their reports who also change
  department, to any other, are part of it, and so on down.
- A repair that changes someone's manager is a move too. Hires and rehires are never in one.

**Holds and approvals**
- A transfer to another department isn't a departure, and hires don't offset departures.
- Holds follow the thresholds as they are at the commit, and are only shown while a snapshot is pending.
- An approval is for one upload. It, or a request for a raise, doesn't count while whoever made it is
  no longer an administrator.
- Any request for a threshold replaces that department's pending raise. A department that has no
  people and no threshold gets 404.
- Any administrator may commit or discard any snapshot. A commit supersedes all other pending ones.
- At most 10 snapshots may be pending. Only pending and committed ones keep their list of changes.
- Committed changes and people who've left are kept for good. An id is never taken to be someone new.
