// The routes by which administrators see and set each department's threshold.
import error
import json { Json }
import server/http { Request, Response, Staff }
import server/verbs { Verbs }
import ./access
import ./holds { Percent }
import ./paging { Page }
import ./snapshot { Act }
import ./state { database, State }
import ./threshold { Raise, Threshold }

pub fn add_routes(edit router: http.Router<Text>) {
  router.read("GET /thresholds", list)
  router.read("GET /thresholds/:department*", show)
  router.write("PUT /thresholds/:department*", set)
}

data ThresholdView { department: Text, percent: Percent, pending_raise: Raise? }
ThresholdView is Json { writes_null = true }

fn ThresholdView.new(department: Str, threshold: Threshold) -> ThresholdView {
  ThresholdView { department, percent: threshold.percent, pending_raise: threshold.raise }
}

// A misspelled department gets 404, and not a threshold that protects nobody.
fn threshold_of(state: State, department: Str) -> Threshold {
  if state.thresholds.get(department) is some(threshold) { return threshold }
  if state.people.count_by(it => it.department, department) == 0 { fail error.not_found() }
  Threshold {}
}

fn list(_: Staff<Text>, request: Request, wanted: paging.Wanted) -> Page<ThresholdView> {
  database.read(request, state => {
    rows = state.thresholds.all()
    paging.reply(rows.page(wanted.from, wanted.limit, (name, row) => ThresholdView(name, row)))
  })
}

fn show(_: Staff<Text>, request: Request, department: http.WithSlashes) -> ThresholdView {
  name = department.text
  database.read(request, state => ThresholdView(name, threshold_of(state, name)))
}

data NewThreshold is Json { percent: Percent }

fn set(
  caller: Staff<Text>,
  request: Request,
  department: http.WithSlashes,
  new: NewThreshold,
) -> Response {
  name = department.text
  database.write(request, caller, (state, tx) => {
    threshold =
      threshold_of(state, name).after_request(new.percent, Act(tx), access.administrators())
    state.thresholds.put(name, threshold)
    http.json_of(if threshold.raise is none { 200 } else { 202 }, ThresholdView(name, threshold))
  })
}
