// The steps that a snapshot goes through. Each runs inside one change to the store.
import error
import ./snapshot { Act, Plan, Snapshot }
import ./state { State }

// Each pending snapshot holds a whole chart in memory.
const max_pending = 10

pub fn submit(edit state: State, id: Str, take plan: Plan, uploaded: Act) {
  if plan.base_version != state.version {
    fail error.conflict("the directory has just changed, so upload the file again", code: "stale")
  }

  if state.charts.size() >= max_pending {
    fail error.conflict(
      "{max_pending} snapshots are pending, so discard one first",
      code: "too_many_pending",
    )
  }

  counts = plan.counts()
  Plan { base_version, chart, changes, impacts } = take plan
  state.snapshots.insert(id, Snapshot { uploaded, base_version, counts })
  state.charts.insert(id, chart)
  state.impacts.insert(id, impacts)
  state.changes.insert(id, changes)
}

pub fn discard(edit state: State, id: Str, act: Act) {
  snapshot = pending(state, id)
  close(edit state, id, Snapshot { ..snapshot, status: :discarded(act) })
}

fn pending(state: State, id: Str) -> Snapshot {
  snapshot = error.found(state.snapshots.get(id))
  match snapshot.status {
    :pending => snapshot
    :committed(_) => fail error.conflict("it's already committed", code: "committed")
    :discarded(_) => fail error.conflict("it has been discarded", code: "discarded")
    :superseded => fail error.conflict(
      "the directory has changed since, so upload the file again",
      code: "superseded",
    )
  }
}

// Saves a snapshot that's no longer pending, and drops the parts that it doesn't need now.
fn close(edit state: State, id: Str, take snapshot: Snapshot) {
  state.charts.remove(id)
  state.impacts.remove(id)
  if snapshot.status is not :committed(_) { state.changes.remove(id) }
  state.snapshots.put(id, snapshot)
}
