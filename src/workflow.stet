// The steps that a snapshot goes through. Each runs inside one change to the store.
import error
import ./chart { Chart }
import ./directory { Directory }
import ./holds
import ./person { Person, PersonId }
import ./promises
import ./snapshot { Act, Kind, Plan, Snapshot }
import ./state { Former, State }

// Each pending snapshot holds a whole chart in memory.
const max_pending = 10

table how_to_retry(kind: Kind) -> Literal {
  :list        => "upload the file again"
  :assignments => "send the assignments again"
}

pub fn submit(edit state: State, id: Str, plan: Plan, uploaded: Act) {
  claim if succeeds and promises.impacts_are_current(old state) {
    promises.impacts_are_current(state)
  }

  // The plan was made outside this change. Its version is only its maker's word, so the people
  // are compared too.
  if plan.base_version != state.version or plan.directory != state.directory() {
    fail error.conflict(
      "the directory has just changed, so {how_to_retry(plan.kind)}",
      code: "stale",
    )
  }

  if state.charts.size() >= max_pending {
    fail error.conflict(
      "{max_pending} snapshots are pending, so discard one first",
      code: "too_many_pending",
    )
  }

  snapshot = Snapshot {
    kind: plan.kind,
    uploaded,
    base_version: plan.base_version,
    counts: plan.counts(),
  }

  state.snapshots.insert(id, snapshot)
  state.charts.insert(id, plan.chart)
  state.impacts.insert(id, plan.impacts)
  state.insert_report(id, plan.report)
  prove state.has_directory(plan.directory)
  prove every directory: Directory {
    if (old state).has_directory(directory) { state.has_directory(directory) }
  }
}

pub spec fn is_pending(state: State, id: Text) -> Bool {
  state.snapshots.row(id)?.status is some(:pending)
}

pub fn approve(edit state: State, id: Str, act: Act) {
  claim succeeds
    == (is_pending(old state, id) and (old state).snapshots.row(id)?.uploaded.by != act.by)
  claim if succeeds { promises.may_commit(state, id, [act.by]) }

  var snapshot = pending(state, id)
  if act.by == snapshot.uploaded.by {
    fail error.forbidden("the uploader can't be the second administrator", code: "own_upload")
  }

  if snapshot.approvals.any(approval => approval.by == act.by) { return }
  snapshot.approvals.push(act)
  state.snapshots.put(id, snapshot)
}

pub fn commit(edit state: State, id: Str, act: Act, administrators: [Text]) {
  // The active people become just those in the snapshot's chart, which is a single tree.
  claim if succeeds {
    (old state).charts.row(id) is some(chart)
      and every person: PersonId { state.people.row(person) == chart.people.get(person) }
  }

  // It's refused only if it isn't pending, or is waiting for a second administrator.
  spec is_allowed = is_pending(old state, id) and promises.may_commit(old state, id, administrators)
  claim if succeeds { is_allowed }
  claim if is_allowed and promises.has_single_chains((old state).people) { succeeds }
  claim if succeeds {
    promises.moves_baseline_only_if_seconded(old state, state, administrators)
  }

  snapshot = pending(state, id)
  chart = state.charts.get(id) else panic("a pending snapshot has a chart")

  // This looks at the people who would really be removed, and not at the impacts saved for display.
  before = state.active()
  baseline = state.baseline.all().to_map()
  proof promises.one_map_decides_department_risk(state, id, before, baseline)
  proof promises.any_map_decides_company_risk(state, id)
  is_seconded = snapshot.has_second_approval(administrators)
  if not is_seconded
      and holds.needs_second_approval(
        state.top(),
        before,
        baseline,
        chart,
        state.threshold_percents(),
      ) {
    fail error.conflict("it's waiting for a second administrator's approval", code: "held")
  }

  prove before.is_empty() == every person: PersonId { state.people.row(person) is none }
  prove baseline.is_empty() == every person: PersonId { state.baseline.row(person) is none }
  if is_seconded or before.is_empty() {
    set_baseline(edit state, chart.people)
  } else if baseline.is_empty() {
    set_baseline(edit state, before)  // The data is from before there were baselines.
  }

  replace_people(edit state, before, chart, act.at)
  state.version += 1
  state.latest_snapshot = id
  close(edit state, id, Snapshot { ..snapshot, status: :committed(act) })
  supersede_pending(edit state)
}

fn set_baseline(edit state: State, people: Map<PersonId, Person>) {
  claim every id: PersonId { state.baseline.row(id) == people.get(id)?.listing.department }

  for id in state.baseline.all().keys() {
    if not people.has(id) { state.baseline.remove(id) }
  }

  for id, person in people {
    department = person.listing.department
    if state.baseline.get(id) != department { state.baseline.put(id, department) }
  }
}

// Writes only the rows that differ, which in a usual week is few of them.
fn replace_people(edit state: State, before: Map<PersonId, Person>, chart: Chart, now: Moment) {
  proved require every id: PersonId { before.get(id) == state.people.row(id) }
  claim every id: PersonId { state.people.row(id) == chart.people.get(id) }
  claim if promises.nobody_is_both(old state) {
    promises.nobody_is_both(state) and promises.keeps_leavers(old state, state)
  }

  for id, person in before {
    invariant every other: PersonId {
      state.people.row(other)
        == if _rest.has(other) or chart.people.has(other) { before.get(other) } else { none }
    }

    if chart.people.has(id) { continue }
    state.people.remove(id)
    state.former.put(id, Former { person, left_at: now })
  }

  for id, person in chart.people {
    // Those who are done have their row from the chart, and the rest still have their old one.
    invariant every other: PersonId {
      state.people.row(other)
        == if _rest.has(other) { before.get(other) } else { chart.people.get(other) }
    }

    if before.get(id) == person { continue }
    state.people.put(id, person)
    state.former.remove(id)
  }
}

spec fn is_superseded(before: State, after: State, id: Text) -> Bool {
  before.snapshots.row(id) is some(was)
    and after.snapshots.row(id) == Snapshot { ..was, status: :superseded }
    and after.charts.row(id) is none
}

spec fn is_untouched(before: State, after: State, id: Text) -> Bool {
  after.snapshots.row(id) == before.snapshots.row(id)
    and identical(after.charts.row(id), before.charts.row(id))
    and promises.keeps_report(before, after, id)
}

fn supersede_pending(edit state: State) {
  claim every id: Text {
    if (old state).charts.row(id) is none {
      is_untouched(old state, state, id)
    } else {
      is_superseded(old state, state, id)
    }
  }

  ids = state.charts.all().keys()
  for done, id in ids {
    invariant every other: Text {
      if ids[..done].has(other) {
        is_superseded(old state, state, other)
      } else {
        is_untouched(old state, state, other)
      }
    }

    snapshot = state.snapshots.get(id) else panic("a chart belongs to a snapshot")
    close(edit state, id, Snapshot { ..snapshot, status: :superseded })
  }
}

pub fn discard(edit state: State, id: Str, act: Act) {
  snapshot = pending(state, id)
  close(edit state, id, Snapshot { ..snapshot, status: :discarded(act) })
}

fn pending(state: State, id: Str) -> Snapshot {
  snapshot = error.found(state.snapshots.get(id))
  match snapshot.status {
    :pending => snapshot
    :committed(_) => fail error.conflict("it's already committed", code: "committed")
    :discarded(_) => fail error.conflict("it has been discarded", code: "discarded")
    :superseded => fail error.conflict(
      "the directory has changed since, so {how_to_retry(snapshot.kind)}",
      code: "superseded",
    )
  }
}

// Saves a snapshot that's no longer pending, and drops its chart and impacts. Its report is only
// kept if it's committed.
fn close(edit state: State, id: Str, take snapshot: Snapshot) {
  state.charts.remove(id)
  state.impacts.remove(id)
  if snapshot.status is not :committed(_) { state.remove_report(id) }
  state.snapshots.put(id, snapshot)
}
