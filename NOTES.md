# Notes

## Open questions
- **What is a threshold?** The spec gives no unit or value. Here it's a percentage of a department's
  active people, and is 20 until it's set. So in a department of four or fewer, any departure waits.
- **Do departures add up over several snapshots?** Here each snapshot is judged by itself. That stops
  a damaged file, but not an administrator who sets out to remove a few people with each upload.
- **Has a renamed department vanished?** Here it has, even if nobody leaves, so the snapshot waits.
- **Can there be several people at the top?** Here there's exactly one.

## Rules that must always hold
1. After every commit, each active person has exactly one chain of managers, which leads to the top.
2. After a commit, the active people are exactly those in the file. Until then, nothing changes.
3. Someone who's left without a manager is attached to the nearest remaining one above them, and is
   marked as provisional.
4. A team that moves intact is reported as one move, and nobody is in two moves.
5. Departures above a department's threshold, or a department's vanishing, are never applied on the
   uploader's approval alone. Nor can one administrator raise a threshold to get around that.
6. What's committed is what was reviewed: a snapshot is applied whole, at most once, and only to the
   directory that it was compared with.
