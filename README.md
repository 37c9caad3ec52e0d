# Staff directory snapshot sync

An HTTP service that keeps a company directory up to date from full staff lists. An administrator
uploads a list, reviews it as hires, rehires, departures and team moves, and commits it. People
who've lost their manager get a provisional one. If a department vanishes, or loses more people than
its threshold allows, the commit waits for a second administrator.

## Running it

    stet build
    ADMIN_TOKENS=ann:[REDACTED],bo:[REDACTED] tmp/main

| Setting | Meaning |
|-|-|
| `ADMIN_TOKENS` | The administrators, as `name:token` pairs. Give each person one name, and a random token of 16 bytes or more |
| `READER_TOKENS` | Optional, in the same form: those who may only read the directory |
| `HOST`, `PORT`, `DATA` | Where it listens, and the folder for its data: 127.0.0.1, 8080 and data/ by default |

In another shell:

    ann() { curl -s -H 'Authorization: Bearer [REDACTED]' "127.0.0.1:8080$@"; echo; }
    bo() { curl -s -H 'Authorization: Bearer [REDACTED]' "127.0.0.1:8080$@"; echo; }
    upload() { ann /snapshots -H 'Content-Type: text/csv' --data-binary @- | cut -d '"' -f 4; }

    id=$(printf '%s\n' id,name,department,manager_id 1,Cleo,Board, 2,Dan,Sales,1 3,Eve,Sales,2 | upload)
    ann /snapshots/$id/commit -X POST

    # A week later Dan has left, and the list still names him as Eve's manager.
    id=$(printf '%s\n' id,name,department,manager_id 1,Cleo,Board, 3,Eve,Sales,2 | upload)
    ann /snapshots/$id/changes
    ann /snapshots/$id/commit -X POST    # 409, since half of Sales would leave
    bo /snapshots/$id/approve -X POST
    ann /snapshots/$id/commit -X POST
    ann /people/3                        # Eve reports provisionally to Cleo

## The staff list

A list is CSV in UTF-8, with up to 50,000 people and 16 MiB. Its header names the columns `id`,
`name`, `department` and `manager_id`, and may add `title` and `email`. Other columns are ignored.
The top person's `manager_id` is blank. The last line has to end with a line break, or the file is
taken to be truncated. A bad file gets 422, with a list of `problems`.

## Routes

| Administrators | |
|-|-|
| `POST /snapshots` | Uploads a list, and compares it with the directory. Nobody is changed yet |
| `GET /snapshots`, `GET /snapshots/:id` | Its `counts`, `holds`, `approvals` and `status`: `ready`, `held`, `committed`, `discarded` or `superseded` |
| `GET /snapshots/:id/changes` | Its `hires`, `rehires`, `departures`, `moves`, `updates` and `provisional` lines. In a move, `people` are those who lead it, and `team` are those below them who come along |
| `POST /snapshots/:id/approve` | Gives the second approval. The uploader gets 403 |
| `POST /snapshots/:id/commit` | Applies it. It gets 409 if it's held, or no longer pending |
| `POST /snapshots/:id/discard` | Drops it |
| `GET /thresholds`, `GET /thresholds/:department` | The thresholds that have been set, or any one department's |
| `PUT /thresholds/:department` | Takes `{"percent": 30}`. A lower one applies at once. A higher one gets 202, and applies when another administrator sends the same number |

| Readers too | |
|-|-|
| `GET /directory` | Its version, its size and who is at the top |
| `GET /people` | The active people. Filter them by `department`, `manager_id` or `provisional` |
| `GET /people/:id` | One person, or 410 if they've left |
| `GET /people/:id/chain` | Their managers, up to the top |

A list's reply has `items` and `next`. Pass `next` as `from` to get the following page, and set its
size with `limit`. An error has an `error` code and a `message`. A write that's sent again with the
same `Idempotency-Key` header gets its first reply. `GET /healthz` needs no token.

## What's proved and what's tested

**Proved,** taking the store library's word for its tables:
- No route can leave an active person without exactly one chain of active managers to one top person.
- A commit makes the active people exactly those in its snapshot. In a snapshot, everyone whose listed
  manager is on the list reports to that manager.
- A commit that empties a department, or whose departures are above a department's threshold, only
  succeeds if a current administrator other than the uploader is recorded as having approved it.
- When an administrator asks for a higher threshold, it only rises if another had asked for the same.
- Someone who keeps their manager is put in the same move as that manager, if that manager gets a new
  one. So a team that moves intact is in one move. Writing the moves out as a report is only tested.

**Checked at run time,** so that a bug would fail the request and save nothing:
- A snapshot has everyone on its list.
- People change only in a commit, which applies one pending snapshot to the version of the directory
  that it was compared with.
- Nobody uploads, approves or asks for a raise in another's name.
- The rules above about chains, departures and thresholds, again, by separate code in src/rules.stet.

**Only tested:** reading the file; that a provisional manager is the nearest remaining one; hires,
rehires, departures and updates in the report; that an allowed commit succeeds; who may call each
route; races, crashes and disk failures; and the largest lists. At 50,000 people who all change, an
upload takes about 2 seconds and a commit about 3, during which other writes wait.
