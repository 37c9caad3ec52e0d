# Staff directory snapshot sync

An HTTP service that keeps a company directory up to date from full staff lists. An administrator
uploads a list, reviews it as hires, rehires, departures and team moves, and commits it. People
who've lost their manager get a provisional one, until a list corrects that or an administrator assigns
the right one. If the top person changes, a department vanishes, or a department or the whole company
loses too many people, the commit waits for a second administrator.

## Running it

    stet build
    ADMIN_TOKENS=ann:[REDACTED],bo:[REDACTED] tmp/main

| Setting | Meaning |
|-|-|
| `ADMIN_TOKENS` | The administrators, as `name:token` pairs. Give each person a random token of 16 bytes or more, and one name that never changes: under a new name they could approve their own upload |
| `READER_TOKENS` | Optional, in the same form: those who may only read the directory |
| `HOST`, `PORT`, `DATA` | Where it listens, and the folder for its data: 127.0.0.1, 8080 and data/ by default |

In another shell:

    ann() { curl -s -H 'Authorization: Bearer [REDACTED]' "127.0.0.1:8080$@"; echo; }
    bo() { curl -s -H 'Authorization: Bearer [REDACTED]' "127.0.0.1:8080$@"; echo; }
    upload() { ann /snapshots -H 'Content-Type: text/csv' --data-binary @- | cut -d '"' -f 4; }

    id=$(printf '%s\n' id,name,department,manager_id 1,Cleo,Board, 2,Dan,Sales,1 3,Eve,Sales,2 | upload)
    ann /snapshots/$id/commit -X POST

    # A week later Dan has left, and the list still names him as Eve's manager.
    id=$(printf '%s\n' id,name,department,manager_id 1,Cleo,Board, 3,Eve,Sales,2 | upload)
    ann /snapshots/$id/changes
    ann /snapshots/$id/commit -X POST    # 409, since half of Sales would leave
    bo /snapshots/$id/approve -X POST
    ann /snapshots/$id/commit -X POST
    ann /people/3                        # Eve reports provisionally to Cleo

    # Ann records that Cleo really is Eve's manager.
    id=$(ann /assignments -H 'Content-Type: application/json' \
      -d '{"assignments":[{"id":"3","manager_id":"1"}]}' | cut -d '"' -f 4)
    ann /snapshots/$id/commit -X POST

## The staff list

A list is CSV in UTF-8, with up to 50,000 people and 16 MiB. Its header names the columns `id`,
`name`, `department` and `manager_id`, and may add `title` and `email`. Other columns are ignored.
The top person's `manager_id` is blank. The last line has to end with a line break, or the file is
taken to be truncated. A bad file gets 422, with a list of `problems`.

**Stray quotes.** Two of them, such as ditto marks, can make one cell swallow a row. So a file is refused
if any cell, even in the header or an ignored column, has both a line break and at least as many commas as
the header has columns, less one. That refuses an honest cell of that shape too. It doesn't catch quotes
that stay within one row, that swallow a row which was already short of cells, or that have a cell such as
`","` between them, whose own quotes split the swallowed text in two.

**Invisible characters.** A file is refused if an `id` or a `manager_id` holds U+00AD, U+200B to U+200F,
U+202A to U+202E, U+2060 or U+FEFF. Other columns may hold them, and a file may begin with a byte-order mark.
That doesn't catch other invisible characters, or letters that look alike, such as a Latin and a Cyrillic
`a`. An id with one of those is still a departure and a hire.

## Assignments

`POST /assignments` takes 1 to 50,000 entries in up to 16 MiB, each with an `id` and a `manager_id`. The
person has to be provisional or already assigned, and the manager active. A `manager_id` of `null`
withdraws an assignment: the person stays where they are, provisional again. The reply is a pending
snapshot, which is reviewed and committed like an uploaded one.

One bad entry refuses them all, with 422 `bad_assignments`. Its `problems` are the first 100 bad ids,
each with a `reason`: `repeated`, `not_active`, `not_provisional`, `not_assigned`, `manager_not_active`
or, if there are none of those, `loop`.

An assignment lasts through later lists until one ends it, which its snapshot reports in `unassigned`:

| `reason` | The first that applies |
|-|-|
| `left` | The person isn't in the list. A rehire doesn't bring the assignment back |
| `listed` | The list gives them a manager who's in it, or makes them the top |
| `listing_changed` | The list names a missing manager whom the last one didn't. A blank doesn't end it |
| `manager_left` | The assigned manager isn't in the list |
| `loop` | The assigned manager would now be below them |

After the last three, the person gets a provisional manager. A withdrawal's reason is `withdrawn`.

## What's pending for a person

Committing an assignment supersedes any pending upload, so first see whether one already deals with that
person. In `GET /people/:id`, `pending` has a preview for each pending snapshot that would change them,
held or ready, newest first. A preview has the `snapshot_id`, its `kind`, and `person`: the other fields of
their page as they'd be after that commit, or `null` if they'd leave. Someone who only comes along in
their manager's move, in the same department, has no preview.

**Only administrators get previews.** For a reader `pending` is always `[]`, whatever is pending, since a
reader learns nothing of a snapshot until it's committed.

## Holds

| `reason` | The snapshot | Other fields |
|-|-|-|
| `top_changed` | Has a different top person. This hold comes first | `from_id`, `to_id` |
| `company_departures` | Removes more than 20 people, who are also more than 5% of all active people. This hold comes next | The company's `headcount` and `departures`, and a `threshold_percent` of 5 |
| `department_vanished` | Leaves a department with nobody | `department`, `headcount`, `departures`, `threshold_percent` |
| `departures_above_threshold` | Removes more of a department's active people than its threshold | The same |
| `departures_add_up` | Removes one of a department's baseline people, and lacks more of them in all than its threshold | The same, counted from the baseline |

No threshold changes the company's two numbers, and hires don't offset departures. **That hold can't catch
every file that's cut short.** It lets 20 people or 5% go, which is 2,500 of 50,000. It also looks at one
snapshot at a time, so smaller losses add up only against the departments' thresholds.

The *baseline* is who was active, and in which department, just after the latest commit that had a
second approval, or else the first commit. So ordinary turnover is held sooner or later, and approving
that snapshot starts the count again. So does approving one that isn't held, even a snapshot of
assignments, if it's then committed.

**People who joined after the baseline are protected only by the rules for a single snapshot.** One
administrator can remove them a few at a time, or after padding their department with made-up hires,
until a commit with a second approval puts them in the baseline.

Older data opens as it is, with nobody assigned. If it's from before there were baselines, its directory
is its baseline. Its pending snapshots get the same holds as new ones, and its ids may have invisible
characters. An earlier version may refuse data that this one has opened, so take a backup first.

## Routes

| Administrators | |
|-|-|
| `POST /snapshots` | Uploads a list, and compares it with the directory. Nobody is changed yet |
| `POST /assignments` | Makes a snapshot of the directory with just those lines changed |
| `GET /snapshots`, `GET /snapshots/:id` | Its `kind` (`list` or `assignments`), `counts`, `holds`, `approvals` and `status`: `ready`, `held`, `committed`, `discarded` or `superseded` |
| `GET /snapshots/:id/changes` | Its `hires`, `rehires`, `departures`, `moves`, `updates` and `provisional` lines, and who is newly `assigned` or `unassigned`. In a move, `people` are those who lead it, and `team` are those below them who come along. A missing manager is `null`, except in an update, where a blank is `""` |
| `POST /snapshots/:id/approve` | Gives the second approval. The uploader gets 403 |
| `POST /snapshots/:id/commit` | Applies it. It gets 409 if it's held, or no longer pending |
| `POST /snapshots/:id/discard` | Drops it |
| `GET /thresholds`, `GET /thresholds/:department` | The thresholds that have been set, or any one department's |
| `PUT /thresholds/:department` | Takes `{"percent": 30}`. A lower one applies at once. A higher one gets 202, and applies when another administrator sends the same number |

| Readers too | |
|-|-|
| `GET /directory` | Its version, its size and who is at the top |
| `GET /people` | The active people. Filter them by any of `department`, `manager_id`, `listed_manager_id`, `provisional` and `assigned`. An empty filter gets 400, and so does any other parameter but `from` and `limit` |
| `GET /people/:id` | One person as they are now, with `pending`, or 410 if they've left |
| `GET /people/:id/chain` | Their managers, up to the top |

A list's reply has `items` and `next`. Pass `next` as `from` to get the following page, and set its
size with `limit`. An error has an `error` code and a `message`. A write that's sent again with the
same `Idempotency-Key` header within a day isn't done twice. It gets its first reply, or 409
`already_done` if that was too large to keep, as with thousands of holds. `GET /healthz` needs no token.

## Warnings

- **Committed reports take memory for good.** No route drops one, and a restart doesn't free it. A commit
  that changes nearly every field of 50,000 people keeps about 110 MB. Once memory is full, uploads fail
  until the server is given more.
- **A renamed department loses its threshold.** The new name starts at 20%, and can't be given another
  until the renaming is committed. So set it again straight after that commit.
- **Replacing a token doesn't cancel its approvals,** which go by the administrator's name. If a token was
  stolen, discard the pending snapshots that it approved, and look for raises that it asked for.
- **Pages that are read across a commit can disagree,** and may even show a loop of managers. To copy the
  directory, compare the `version` in `GET /directory` before and after, and start again if it changed.

## What's proved and what's tested

The proofs take the store library's word for its tables, and say nothing of a request that panics or
runs out of time, which saves nothing. They start from a new store, so they don't vouch for rows that
another version saved.

They know a person only by their id, and an administrator only by their name. So they don't stop one
administrator from putting someone else's name on an id, even the top person's.

Below, a snapshot's *chart* is the directory as its commit would leave it, and its *report* is what
`GET /snapshots/:id/changes` shows. A person's *line* is whom they report to, and whether that's assigned.

**Proved of every route,** including any that's added later (src/promises.stet):
- Each active person has exactly one chain of active managers to one top person.
- Whoever leaves is kept as they last were, and nobody is both active and former. Following anyone's
  managers, even a former employee's, meets only known people and comes to an end.
- The directory changes only by committing a pending snapshot to the version that it was compared
  with. The active people are then exactly those in its chart, and it's never committed again.
- In the directory and in every pending snapshot, everyone whose listed manager is there reports to that
  manager, and isn't assigned. So an assignment never overrides the file.
- In a list's snapshot, the others are provisional, unless they're assigned or the top person. Each has
  the nearest remaining manager above them who isn't now below them, or else the top person. NOTES.md
  says where that search starts. It only goes up, so a nearer manager who's rehired doesn't get them back.
- A list makes no assignment and changes none. It keeps each one unless one of the five reasons applies,
  and then it ends it. A loop only counts if the list's own lines and the assignments that are kept
  make it, so a repair never ends one.
- A snapshot of assignments has the same people as the directory, with the same details and listed
  managers. It only changes the line of someone who was provisional or assigned.
- A snapshot's report has every hire, rehire, departure, provisional line, new or replaced assignment and
  ended assignment once, and no others. An ended assignment has the first reason that applies.
- For those who stay, it has one update for each changed name, title or email, and for a changed listed
  manager if they still report to the same person. It doesn't show a hire's or a rehire's title or email.
- Everyone who stays and has a new manager or department is in exactly one move. Those who go from the
  same manager to the same new one share a move with the teams that still report to them. So a team
  that goes intact to a new manager is one move.
- A team that only changes department is one move if all of them change. If a manager in the middle
  was already in the new department, those below that manager are a separate move.
- A snapshot's counts match its report. Each department's saved headcount and departures are right,
  both now and since the baseline.
- A pending snapshot's kind, chart, report and counts are never rewritten, before or after an approval.
  Nor is a committed one's report.
- A commit that has any of the five holds needs a second approval: an earlier one, from a current
  administrator other than the uploader.
- Without one, no commit removes more than 20 people who are also more than 5% of the company.
- The first commit sets the baseline, and so does each that has a second approval. Nothing else does.
- Without a second approval, the top person stays at the top, and the share of a department's baseline
  people who have left the company never rises above its threshold. If the threshold has been lowered
  below that share, the share grows no further. This doesn't cover those who joined after the baseline.
- A threshold only rises to what another current administrator has asked for.
- Nobody uploads, approves, commits, discards or asks for a raise in another's name, and no approval is
  ever erased.

**Proved of the functions that today's routes call.** That a route gives them the right input, and saves
or sends their answer, is only tested.
- A list's chart has just the people who were read from the file, with their details.
- A report that's saved in slices is read back whole and in order.
- If a request's assignments are accepted, each person that it names gets that manager, or stays where
  they are with no assignment if it's a withdrawal. Nobody else's line changes.
- An approval is refused only if the snapshot isn't pending or is the approver's own, and a commit
  only if it isn't pending or is held. A lower threshold, or a seconded raise, applies at once.
- A pending snapshot's `status` is `held` exactly when its commit would be refused, and otherwise `ready`.
- Every active person has a page, and nobody else does. For an administrator, its `pending` has one preview
  for each pending snapshot whose commit would change the page or remove the person, and no others. Each
  has its snapshot's kind, and exactly the page that the commit would leave. The highest snapshot id comes
  first. For a reader, `pending` is empty.

**Checked at run time,** so that a bug would fail the request and save nothing:
- Nobody was left out of the chart, and the directory that it was compared with is still the stored
  one. The proofs above rest on these two checks, which are made for every new snapshot.
- Separate code in src/rules.stet checks each change again for one chain of managers, keeping those
  who leave, whole commits, rewritten snapshots, second approvals, the baseline, raises and names.
  It also checks that assignments don't override the file, are reported and change only lines.

**Only tested:**
- Reading the file, and refusing one for stray quotes or invisible characters.
- That a good list or request for assignments can be saved, reviewed and committed however much it
  changes. slow/largest_reports.stet tries reports of up to about 400 MB of JSON, and isn't part of the gate.
- The filters of `GET /people`, and that a wrong one is refused.
- Who is at the top, when a list is refused for having no clear top, and who goes first if two repairs
  or two assignments would make a loop. These and the other repairs are compared with a slow model.
- Which requests for assignments are refused, with what problems, and that the rest are accepted. That's
  compared with a slow model too.
- That a file which only loses rows never puts anyone under a person who was below them.
- That colleagues who keep the same manager and go to different departments are separate moves, unless
  they come along in that manager's move.
- What the routes pass in and send back: the JSON, the reasons, numbers and order of the `holds` that
  are shown, and that the run-time checks let a fair change through. The server's uploads, approvals and
  thresholds are compared with a plain model.
- How a person is written as the fields of a page or a preview, and that a newer snapshot has a higher id.
  Previews are also compared with what their commits then do.
- That data from earlier versions opens, and follows the same rules.
- Who counts as an administrator, who may call each route, and that a reader learns nothing of a
  snapshot before it's committed.
- Races, repeated writes, crashes, disk failures, the speed of repairs and the largest requests. At 50,000
  people who all change, an upload or a request for assignments takes about 2 seconds and a commit
  about 3, during which other writes wait.

**Measured by hand:** each new snapshot reads everyone who has ever left, which adds over a second for
each million of them. With long ids and names, a full list no longer fits in a request's memory once
1.1 to 1.4 million have left. `listed_manager_id` has no index, and searching 50,000 people takes 20 ms.
