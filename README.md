# Staff directory snapshot sync

This HTTP service keeps a company directory up to date from full staff lists. Each week an administrator
uploads the list, and the service compares it with the directory. The result is a *snapshot*, whose *report*
describes the hires, rehires, departures and team moves. Nothing changes until the snapshot is committed.

Someone who has lost their manager gets a *provisional* one, until a list names a manager who is there or
an administrator assigns one. If a list looks truncated, its snapshot is *held* for a second administrator.

## Running it

    stet build
    ADMIN_TOKENS=ann:[REDACTED],bo:[REDACTED] tmp/main

Then run this in another shell:

    ann() { curl -s -H 'Authorization: Bearer [REDACTED]' "127.0.0.1:8080$@"; echo; }
    bo() { curl -s -H 'Authorization: Bearer [REDACTED]' "127.0.0.1:8080$@"; echo; }
    upload() { ann /snapshots -H 'Content-Type: text/csv' --data-binary @- | cut -d '"' -f 4; }

    id=$(printf '%s\n' id,name,department,manager_id 1,Cleo,Board, 2,Dan,Sales,1 3,Eve,Sales,2 | upload)
    ann /snapshots/$id/commit -X POST

    # A week later Dan has left, and the list still names him as Eve's manager.
    id=$(printf '%s\n' id,name,department,manager_id 1,Cleo,Board, 3,Eve,Sales,2 | upload)
    ann /snapshots/$id/changes
    ann /snapshots/$id/commit -X POST    # This gets 409, since half of Sales would leave.
    bo /snapshots/$id/approve -X POST
    ann /snapshots/$id/commit -X POST
    ann /people/3                        # Eve now reports provisionally to Cleo.

    # Ann records that Cleo really is Eve's manager.
    id=$(ann /assignments -H 'Content-Type: application/json' \
      -d '{"assignments":[{"id":"3","manager_id":"1"}]}' | cut -d '"' -f 4)
    ann /snapshots/$id/commit -X POST

`ADMIN_TOKENS` lists the administrators as `name:token` pairs. Give each a random token of 16 bytes or more.
`READER_TOKENS` may list people who can only read the directory. `HOST`, `PORT` and `DATA` say where the
service listens and keeps its data, and default to 127.0.0.1, 8080 and data/.

## Routes

| For administrators | What it does |
|-|-|
| `POST /snapshots` | Makes a snapshot from a staff list |
| `POST /assignments` | Makes a snapshot that only assigns managers |
| `GET /snapshots`, `GET /snapshots/:id` | Shows a snapshot's `kind` (`list` or `assignments`), `counts`, `holds`, `approvals` and `status` (`ready`, `held`, `committed`, `discarded` or `superseded`) |
| `GET /snapshots/:id/changes` | Shows its report: `hires`, `rehires`, `departures`, `moves`, `updates`, `provisional`, `assigned` and `unassigned` |
| `POST /snapshots/:id/approve` | Gives the second approval, or 403 to the uploader |
| `POST /snapshots/:id/commit` | Applies it and supersedes the other pending ones, or gives 409 if it's held or no longer pending |
| `POST /snapshots/:id/discard` | Drops it |
| `GET /thresholds`, `GET /thresholds/:department` | Shows the thresholds that have been set, or one department's |
| `PUT /thresholds/:department` | Takes `{"percent": 30}`. A lower one applies at once. A higher one gets 202, and applies when another administrator sends the same number |

| For readers too | What it does |
|-|-|
| `GET /directory` | Shows its `version`, its size and who is at the top |
| `GET /people` | Lists the active people, filtered by any of `department`, `manager_id`, `listed_manager_id`, `provisional` and `assigned`. An empty filter or an unknown parameter gets 400 |
| `GET /people/:id` | Shows one person's page, or gives 410 if they've left |
| `GET /people/:id/chain` | Lists their managers, up to the top |

A listing has `items` and `next`. Pass `next` as `from` to get the following page, and set its size with
`limit`. An error has an `error` code and a `message`. A write that's sent again within a day with the same
`Idempotency-Key` header isn't done twice. `GET /healthz` needs no token.

### The staff list

A list is CSV in UTF-8, with up to 50,000 people and 16 MiB. Its header names the columns `id`, `name`,
`department` and `manager_id`, and may add `title` and `email`. Other columns are ignored. The top person's
`manager_id` is blank, and the last line has to end with a line break. A bad file gets 422, with its `problems`.

### Holds

| `reason`, in the order shown | The snapshot is held if it |
|-|-|
| `top_changed` | Has a different top person |
| `company_departures` | Removes more than 20 people, who are also more than 5% of the company, whatever the thresholds are |
| `department_vanished` | Leaves a department with nobody, even by renaming it |
| `departures_above_threshold` | Removes a larger share of a department's active people than its threshold, which is 20% until it's set |
| `departures_add_up` | Removes one of a department's baseline people, and lacks a larger share of them in all than its threshold |

A department shows only the first of its three holds that applies, and one second approval clears them all.

The *baseline* is who was active, and in which department, just after the latest commit that had a second
approval, or else the first commit. So ordinary turnover is held sooner or later. Committing any approved
snapshot starts the count again, even if it wasn't held or only assigns managers.

### Assignments

`POST /assignments` takes 1 to 50,000 entries in up to 16 MiB. Each entry's person has to be provisional or
already assigned, and its manager active. A `manager_id` of `null` withdraws an assignment, which leaves the
person where they are, provisional again. One bad entry refuses them all, with 422 and the `problems`.

An assignment lasts until it's replaced or `withdrawn`, or a list ends it for the first of these reasons
that applies. After the last three, the person gets a provisional manager.

| `reason` in `unassigned` | When it applies |
|-|-|
| `left` | The person isn't in the list. A rehire doesn't bring the assignment back |
| `listed` | The list gives them a manager who's in it, or makes them the top |
| `listing_changed` | The list names a missing manager whom the last one didn't. A blank doesn't count |
| `manager_left` | The assigned manager isn't in the list |
| `loop` | The assigned manager would now be below them |

Committing an assignment supersedes any pending upload, so look at the person's page first. Its `pending`
has a *preview* for each pending snapshot that would change the page, newest first. A preview has the
`snapshot_id`, its `kind`, and the `person` as they'd be after that commit, or `null` if they'd leave. For a
reader, `pending` is always `[]`.

## Limits and warnings

- **The holds can't catch every file that's cut short.** One that's cut between two rows shows only as
  departures, and the company's hold lets 20 people or 5% go, which is 2,500 of 50,000. It looks at one
  snapshot at a time, so smaller losses add up only within departments.
- **People who joined after the baseline are protected only within a single snapshot.** One administrator
  can remove them a few at a time, or after padding their department with made-up hires.
- **A person is only an id, and an administrator only a name.** Updates are never held, so one administrator
  can put someone else's name on any id, even the top person's. An administrator who's renamed can approve
  their own upload, so never change a name.
- **Replacing a token doesn't cancel its approvals.** If a token was stolen, discard the pending snapshots
  that it approved, and look for raises that it asked for.
- **A raised threshold keeps no record of who agreed to it.** A snapshot that it lets through shows no
  approval, as if the uploader had acted alone.
- **A renamed department loses its threshold.** The new name starts at 20%, and can't be given another
  until the renaming is committed. So set it again straight after that commit.
- **A wrong `from` gives the first page,** with no error. That includes a `next` from a listing that has
  another filter.
- **Pages that are read across a commit can disagree,** and may even show a loop of managers. To copy the
  directory, compare its `version` before and after, and start again if it changed.
- **Not every stray quote is caught.** Two of them can make one cell swallow a row, so a file is refused if any
  cell has both a line break and as many commas as separate a row's cells, even if that cell is honest. That misses
  quotes that stay within one row, that swallow a row which was already short, or that have a cell such as
  `","` between them.
- **Ids that look the same can still be a departure and a hire.** A file is refused if an `id` or a
  `manager_id` holds U+00AD, U+200B to U+200F, U+202A to U+202E, U+2060 or U+FEFF. That misses other
  invisible characters, and letters such as a Latin and a Cyrillic `a`.
- **Committed reports take memory for good,** even over a restart. A commit that changes nearly every field
  of 50,000 people keeps about 110 MB. Once memory is full, uploads fail until the server is given more.
- **Each new snapshot reads everyone who has ever left,** which adds over a second for each million. With long
  ids and names, a full list no longer fits in a request's memory once 1.1 to 1.4 million have left.
- **Other writes wait for a commit.** When 50,000 people all change, an upload takes about 2 seconds and a
  commit about 3. Filtering them by `listed_manager_id`, which has no index, takes 20 ms.
- **Take a backup before an upgrade.** Older data opens as it is, but an earlier version may refuse data
  that this one has opened.

## What's proved and what's tested

**The three rules of SPEC.md are proved** of every route, including any that's added later.

1. After every commit, each active person has exactly one chain of managers, which leads to one top person.
2. A team that goes intact to a new manager is reported as one move. So is a team that only changes
   department, if all of it changes. A manager in the middle who was there already makes it two moves.
3. Departures above a department's threshold are never applied on the uploader's approval alone. Another
   current administrator has to approve first, and the same goes for the other four holds.

**These are also proved of every route** (src/promises.stet):
- Without a second approval, the share of a department's baseline people who have left never rises above its
  threshold, or any further if it's above already. The baseline moves only as described above.
- A threshold only rises to what another current administrator has asked for. Nobody acts in another's name,
  and no approval is erased.
- The directory changes only by committing a pending snapshot, whole and at most once, to the version that it
  was compared with. A pending or committed snapshot's report is never rewritten.
- Whoever leaves is kept as they last were, and following anyone's managers comes to an end.
- Everyone whose listed manager is there reports to that manager. A list puts the others, apart from the top
  person and those who stay assigned, under the nearest remaining manager above them who isn't now below
  them, or else under the top person.
- A list makes no assignment, and ends one just for the five reasons. A snapshot of assignments changes only
  the managers and assignments of people who were provisional or assigned.
- A report has each hire, rehire, departure, move, update, provisional line and change of assignment once, and no
  others, and its counts match. It doesn't show a hire's or a rehire's title or email.

**These are proved of the functions that the routes call,** but the calls themselves are only tested:
- A snapshot has just the people who were read from its file, or makes just the assignments that were asked for.
- A pending snapshot is `held` exactly when its commit would be refused.
- An approval is refused only if the snapshot isn't pending or is the approver's own. A lower threshold, or a
  seconded raise, applies at once.
- Every active person has a page. An administrator's previews show exactly what each commit would do to it, and
  a reader gets none.
- A long report, which is saved in slices, is read back whole and in order.

The proofs take the store library's word for its tables, and say nothing of a request that panics or runs
out of time, which saves nothing. Most start from a new store, and don't vouch for rows that another version
saved. A new snapshot's repairs, report and counts are proved right on older data too.

**Two things are checked for every new snapshot,** and the proofs rest on them: that nobody was left out, and
that the directory hasn't changed since the comparison. Separate code in src/rules.stet also checks most of
the rules again at every write, so that a bug would fail the request and save nothing.

**The rest is only tested.**
- Tests cover reading the file. Slow models check who is at the top, which lists and assignments are refused,
  and who goes first when two repairs or assignments would make a loop.
- Tests check that a file which only loses rows never puts anyone under a person who was below them, and that
  colleagues who transfer to different departments are separate moves.
- Tests of the whole server check its replies, including the filters and the order of holds and previews. They
  check who may call each route, and that a reader learns nothing of a snapshot before it's committed.
- They also try older data, races, repeated writes, crashes and disk failures.
- Scripts check that a good list or request for assignments is accepted however much it changes.
  slow/largest_reports.stet tries reports of up to about 400 MB, and has to be run by hand.

The figures for time and memory were measured by hand. To run the proofs and the tests, use
`stet prove --thorough` and `stet test --thorough --scripts`. NOTES.md has the finer rules.
