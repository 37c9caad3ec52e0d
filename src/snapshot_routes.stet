// The routes by which administrators upload, review and commit snapshots.
import error
import json { Json }
import server/http { Created, Reply, Request, Response, Staff }
import server/verbs { Verbs }
import ./access
import ./assignments { BadAssignments, Entry }
import ./holds { Hold }
import ./paging { Page }
import ./promises
import ./snapshot { Act, Counts, Kind, Plan }
import ./staff_list { BadList }
import ./state { database, State }
import ./workflow

// These routes handle a whole staff list at once.
const large = http.Options { cpu: 20s, memory: 1 << 30 }

pub fn add_routes(edit router: http.Router<Text>) {
  router.with(large, group => {
    group.with(http.Options { max_body: 16 << 20 }, uploads => {
      uploads.write("POST /snapshots", upload)
      uploads.write("POST /assignments", assign)
    })

    group.read("GET /snapshots", list)
    group.read("GET /snapshots/:id", show)
    group.read("GET /snapshots/:id/changes", show_report)
    group.write("POST /snapshots/:id/approve", approve)
    group.write("POST /snapshots/:id/commit", commit)
    group.write("POST /snapshots/:id/discard", discard)
  })
}

type Stage = ready | held | committed | discarded | superseded

data SnapshotView {
  id: Text,
  kind: Kind,
  status: Stage,
  base_version: Int,
  counts: Counts,
  holds: List<Hold>,
  uploaded: Act,
  approvals: List<Act>,
  closed: Act?,
}

SnapshotView is Json { writes_null = true }

// Only a pending snapshot has a chart and impacts, so no other has holds.
fn holds_of(state: State, id: Str) -> List<Hold> {
  claim if promises.is_valid(state) and workflow.is_pending(state, id) {
    result.is_empty() == promises.has_no_hold(state, id)
  }

  proof promises.impacts_decide_department_risk(state, id)
  proof promises.any_map_decides_company_risk(state, id)
  new_top = state.charts.read(id, chart => chart.top) else return []
  state.impacts.read(
    id,
    impacts => holds.find(state.top(), new_top, impacts, state.threshold_percents()),
  ) else panic("a pending snapshot has impacts")
}

fn view(state: State, id: Str, administrators: [Text]) -> SnapshotView {
  // `workflow.commit` claims that this is just when it refuses a pending snapshot.
  claim if promises.is_valid(state) and workflow.is_pending(state, id) {
    succeeds
      and result.status
        == if promises.may_commit(state, id, administrators) { :ready } else { :held }
  }

  snapshot = error.found(state.snapshots.get(id))
  found = holds_of(state, id)
  may_commit = found.is_empty() or snapshot.has_second_approval(administrators)
  (status, closed): (Stage, Act?) = match snapshot.status {
    :pending => (if may_commit { :ready } else { :held }, none)
    :committed(act) => (:committed, act)
    :discarded(act) => (:discarded, act)
    :superseded => (:superseded, none)
  }

  SnapshotView {
    id,
    kind: snapshot.kind,
    status,
    base_version: snapshot.base_version,
    counts: snapshot.counts,
    holds: found,
    uploaded: snapshot.uploaded,
    approvals: snapshot.approvals,
    closed,
  }
}

data Refusal<Problem> { error: Text, message: Text, problems: List<Problem> }
Refusal<Problem: Json> is Json

// The comparison comes before the write, so that other writers don't wait for it.
fn upload(caller: Staff<Text>, request: Request, file: http.Body) -> Response {
  plan = database.read(request, state => {
    Frozen.of(Plan(staff_list.parse(file.bytes), state.directory(), state.version))
  }) catch BadList(bad) {
    message = bad.problems[0].reason
    return refuse(caller, request, Refusal {
      error: "bad_staff_list",
      message,
      problems: bad.problems,
    })
  }

  submit(caller, request, plan)
}

// `manager_id` has to be sent, so that leaving it out can't withdraw an assignment.
data SentEntry { id: Text, manager_id: Text?? }
type SentEntries = List<SentEntry> where 1 <= it.size <= staff_list.max_people
data NewAssignments is Json { assignments: SentEntries }

fn assign(caller: Staff<Text>, request: Request, new: NewAssignments) -> Response {
  entries = new.assignments.map(sent => Entry {
    id: sent.id,
    manager: error.check_field("manager_id", sent.manager_id, "is needed, even if it's null"),
  })

  plan = database.read(request, state => {
    Frozen.of(Plan.of_assignments(entries, state.directory(), state.version))
  }) catch BadAssignments(bad) {
    message = "nobody was assigned, since some entries are bad"
    return refuse(caller, request, Refusal {
      error: "bad_assignments",
      message,
      problems: bad.problems,
    })
  }

  submit(caller, request, plan)
}

// This saves nothing. It's a write so that a repeat of an accepted request gets its first reply.
fn refuse<Problem: Json>(
  caller: Staff<Text>,
  request: Request,
  refusal: Refusal<Problem>,
) -> Response {
  database.write(request, caller, (_, _) => http.json(422, json.encode(refusal)))
}

fn submit(caller: Staff<Text>, request: Request, plan: Frozen<Plan>) -> Response {
  database.write(request, caller, (state, tx) => {
    id = tx.new_id()
    workflow.submit(edit state, id, plan, Act(tx))
    Created(view(state, id, access.administrators())).respond()
  })
}

fn list(_: Staff<Text>, request: Request, wanted: paging.Wanted) -> Page<SnapshotView> {
  database.read(request, state => {
    newest_first = state.snapshots.all().reversed()
    paging.reply(
      newest_first.page(
        wanted.from,
        wanted.limit,
        (id, _) => view(state, id, access.administrators()),
      )
    )
  })
}

fn show(_: Staff<Text>, request: Request, id: Str) -> SnapshotView {
  database.read(request, state => view(state, id, access.administrators()))
}

fn show_report(_: Staff<Text>, request: Request, id: Str) -> Response {
  database.read(request, state => {
    if not state.snapshots.has(id) { fail error.not_found() }
    report = state.report(id)
      else fail error.new(410, "it was never committed, so its changes weren't kept", code: "gone")
    http.json_of(200, report)
  })
}

fn approve(caller: Staff<Text>, request: Request, id: Str) -> Response {
  database.write(request, caller, (state, tx) => {
    workflow.approve(edit state, id, Act(tx))
    http.json_of(200, view(state, id, access.administrators()))
  })
}

fn commit(caller: Staff<Text>, request: Request, id: Str) -> Response {
  database.write(request, caller, (state, tx) => {
    workflow.commit(edit state, id, Act(tx), access.administrators())
    http.json_of(200, view(state, id, access.administrators()))
  })
}

fn discard(caller: Staff<Text>, request: Request, id: Str) -> Response {
  database.write(request, caller, (state, tx) => {
    workflow.discard(edit state, id, Act(tx))
    http.json_of(200, view(state, id, access.administrators()))
  })
}
