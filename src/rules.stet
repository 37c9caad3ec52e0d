// The rules that every change to the store has to pass, whichever route makes it. The routes refuse
// bad requests themselves, so these only matter if one has a bug. They're written apart from the
// code that they check, and shouldn't come to share its helpers.
import server/saved_state { Tx }
import ./holds
import ./snapshot { Snapshot }
import ./state { People, State }

pub fn guard(before: State, after: State, administrators: [Text], edit tx: Tx) {
  // A new table won't compile until it's listed here. Give it a rule, or write `name: _`. The last
  // four are checked by `keeps_what_was_reviewed`.
  State {
    version,
    latest_snapshot,
    people,
    former,
    baseline,
    thresholds,
    snapshots,
    charts: _,
    impacts: _,
    changes: _,
    more_changes: _,
  } = after

  if version == before.version {
    tx.guard_rule(
      "people change only in a commit",
      people.all_changes(before.people, (_, _, _) => false)
        and former.all_changes(before.former, (_, _, _) => false),
    )
    tx.guard_rule(
      "the baseline changes only in a commit",
      baseline.all_changes(before.baseline, (_, _, _) => false),
    )
  } else {
    tx.guard_rule("everyone has one chain of managers to the top", is_one_tree(people))
    tx.guard_rule("a commit applies one current snapshot", applies_snapshot(before, after))
    has_approval = is_seconded(before, after, administrators)
    tx.guard_rule(
      "large departures need a second administrator",
      has_approval or departments_lose_few(before, people),
    )
    tx.guard_rule(
      "departures that add up need a second administrator",
      has_approval or departments_lose_few_since_baseline(before, people),
    )
    tx.guard_rule(
      "large departures from the company need a second administrator",
      has_approval or company_loses_few(before.people, people),
    )
    tx.guard_rule(
      "a new top needs a second administrator",
      has_approval or keeps_top(before.people, people),
    )
    tx.guard_rule(
      "just a second approval moves the baseline",
      has_right_baseline(before, after, has_approval),
    )
    tx.guard_rule("an assignment never overrides the file", assigns_only_orphans(people))
    tx.guard_rule("assignments start and end only as reported", reports_assignments(before, after))
    tx.guard_rule("assignments change nothing but lines", assigns_only_lines(before, after))
  }

  tx.guard_rule(
    "the former staff are just those who have left, as they last were",
    keeps_leavers(before, after),
  )

  is_honest =
    snapshots.all_changes(before.snapshots, (_, was, now) => is_honest_edit(was, now, tx.user_id))
  tx.guard_rule("nobody uploads or approves in another's name", is_honest)

  committed = if version == before.version { none } else { latest_snapshot }
  tx.guard_rule(
    "a snapshot is marked as committed only when it's applied",
    snapshots.all_changes(before.snapshots, (id, _, now) => {
      now?.status is not some(:committed(_)) or committed == id
    }),
  )

  tx.guard_rule("what was reviewed is never rewritten", keeps_what_was_reviewed(before, after))

  raises_are_seconded = thresholds.all_changes(before.thresholds, (_, was, now) => {
    percent = now?.percent else holds.default_threshold
    if now?.raise is some(raise) and raise != was?.raise and raise.requested.by != tx.user_id {
      return false
    }

    percent <= (was?.percent else holds.default_threshold)
      or (was?.raise is some(asked)
        and asked.percent == percent
        and asked.requested.by != tx.user_id
        and administrators.has(asked.requested.by))
  })

  tx.guard_rule("raising a threshold takes two administrators", raises_are_seconded)
}

// Levels fall by one with each step up, so every chain ends, and only one person can be its end.
fn is_one_tree(people: People) -> Bool {
  var tops = 0
  for row in people.all() {
    person = row.value()
    if person.manager is some(manager) {
      if people.read(manager, above => above.level) != person.level - 1 { return false }
    } else {
      tops += 1
    }
  }

  tops == 1
}

fn keeps_leavers(before: State, after: State) -> Bool {
  after.people.all_changes(before.people, (id, was, now) => {
    if now is none {
      after.former.read(id, it => was == it.person) == true
    } else {
      not after.former.has(id)
    }
  })
    and after.former.all_changes(before.former, (id, _, now) => {
      if now is none {
        after.people.has(id)
      } else {
        before.people.has(id) and not after.people.has(id)
      }
    })
}

fn applies_snapshot(before: State, after: State) -> Bool {
  id = after.latest_snapshot else return false
  was = before.snapshots.get(id) else return false
  was.status is :pending
    and was.base_version == before.version
    and after.version - 1 == before.version
    and after.snapshots.get(id)?.status is some(:committed(_))
    and before.charts.read(id, chart => chart.people == after.active()) == true
}

// A snapshot's chart, impacts and report are only written with it, and only dropped once they're no
// longer needed.
fn keeps_what_was_reviewed(before: State, after: State) -> Bool {
  after.snapshots.all_changes(before.snapshots, (_, was, now) => {
    was is none
      or (was?.kind == now?.kind
        and was?.counts == now?.counts
        and was?.base_version == now?.base_version)
  })
    and after.charts.all_changes(before.charts, (id, _, now) => {
      if now is none { not is_pending(after, id) } else { not before.snapshots.has(id) }
    })
    and after.impacts.all_changes(before.impacts, (id, _, now) => {
      if now is none { not is_pending(after, id) } else { not before.snapshots.has(id) }
    })
    and after.changes.all_changes(before.changes, (id, _, now) => {
      if now is none { is_dropped(after, id) } else { not before.snapshots.has(id) }
    })
    and after.more_changes.all_changes(before.more_changes, ((id, _), _, now) => {
      if now is none { is_dropped(after, id) } else { not before.snapshots.has(id) }
    })
}

fn is_pending(state: State, id: Str) -> Bool { state.snapshots.get(id)?.status is some(:pending) }

fn is_dropped(state: State, id: Str) -> Bool {
  state.snapshots.get(id)?.status is some(:discarded(_) | :superseded)
}

fn is_seconded(before: State, after: State, administrators: [Text]) -> Bool {
  snapshot = before.snapshots.get(after.latest_snapshot else return false) else return false
  snapshot.approvals.any(
    approval => approval.by != snapshot.uploaded.by and administrators.has(approval.by)
  )
}

fn departments_lose_few(before: State, after: People) -> Bool {
  var departures = Map<Text, Int>()
  keeps_departments = after.all_changes(before.people, (_, was, now) => {
    department = was?.listing.department else return true
    if now is none { departures.increment(department) }
    after.count_by(it => it.department, department) > 0
  })

  keeps_departments and departures.all((department, count) => {
    percent = before.thresholds.get(department)?.percent else holds.default_threshold
    count * 100 <= percent * before.people.count_by(it => it.department, department)
  })
}

// Each department that loses one of its baseline people still has enough of the others.
fn departments_lose_few_since_baseline(before: State, after: People) -> Bool {
  var sizes = Map<Text, Int>(), missing = Map<Text, Int>(), shrinking = Set<Text>()
  for row in before.baseline.all() {
    (id, department) = (row.key(), row.value())
    sizes.increment(department)
    if after.has(id) { continue }
    missing.increment(department)
    if before.people.has(id) { shrinking.add(department) }
  }

  shrinking.all(department => {
    percent = before.thresholds.get(department)?.percent else holds.default_threshold
    missing[department] * 100 <= percent * sizes[department]
  })
}

fn company_loses_few(before: People, after: People) -> Bool {
  var departures = 0
  for row in before.all() {
    if not after.has(row.key()) { departures += 1 }
  }

  departures <= 20 or departures * 20 <= before.size()
}

fn keeps_top(before: People, after: People) -> Bool {
  after.all_changes(before, (_, was, now) => {
    person = was else return true
    person.manager is not none or (now is some(stays) and stays.manager is none)
  })
}

fn has_right_baseline(before: State, after: State, has_approval: Bool) -> Bool {
  if has_approval or before.people.size() == 0 { return is_baseline_of(after, after.people) }
  if before.baseline.size() == 0 { return is_baseline_of(after, before.people) }
  after.baseline.all_changes(before.baseline, (_, _, _) => false)
}

fn is_baseline_of(state: State, people: People) -> Bool {
  for row in people.all() {
    if state.baseline.get(row.key()) != row.value().listing.department { return false }
  }

  state.baseline.size() == people.size()
}

fn assigns_only_orphans(people: People) -> Bool {
  people.all_by(it => it.assigned).values().all(person => {
    person.manager is not none and not (person.listing.manager is some(named) and people.has(named))
  })
}

// The manager of each person who's assigned.
fn assignments_in(people: People) -> Map<Text, Text?> {
  var found = Map<Text, Text?>()
  for row in people.all_by(it => it.assigned) { found[row.key()] = row.value().manager }
  found
}

fn reports_assignments(before: State, after: State) -> Bool {
  var expected = assignments_in(before.people)
  actual = assignments_in(after.people)
  if expected == actual { return true }  // So a usual week doesn't have to read the report.

  report = before.report(after.latest_snapshot else return false) else return false
  for ended in report.unassigned { _ = expected.swap_remove(ended.id) }
  for new in report.assigned { expected[new.id] = new.manager_id }
  expected == actual
}

// Someone who isn't assigned afterwards may only have a new level, or have had theirs withdrawn.
fn assigns_only_lines(before: State, after: State) -> Bool {
  snapshot = before.snapshots.get(after.latest_snapshot else return false) else return false
  snapshot.kind is :list or after.people.all_changes(before.people, (_, was, now) => {
    was?.listing == now?.listing and (was?.manager == now?.manager or now?.is_assigned == true)
  })
}

fn is_honest_edit(before: Snapshot?, after: Snapshot?, user_id: Str) -> Bool {
  now = after else return false
  was = before else return now.uploaded.by == user_id and now.approvals.is_empty()
  was.status is :pending
    and now.uploaded == was.uploaded
    and now.approvals.all(approval => approval.by == user_id or was.approvals.has(approval))
}
