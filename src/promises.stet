// What's proved of every route, including any that's added later. State.rules asks for the proofs.
// None of this runs: rules.stet has the checks that do.
part proofs/promises

import ./changes { Changes }
import ./chart { Chart }
import ./directory { Baseline, Directory, Steps }
import ./holds
import ./person { Person, PersonId }
import ./state { People, State }
import ./threshold { Threshold }

// A new store is valid, and every change keeps it so. The other promises may rely on that.
pub spec fn is_valid(state: State) -> Bool {
  has_single_chains(state.people)
    and nobody_is_both(state)
    and all_chains_end(state)
    and pending_are_current(state)
    and impacts_are_current(state)
    and slices_have_snapshots(state)
}

pub proof fn new_state_is_valid() { claim is_valid(State {}) }

// ## People

// Each person's manager is active and one level higher, apart from one person at level 0.
pub spec fn has_single_chains(people: People) -> Bool {
  every id: PersonId {
    if people.row(id) is some(person) {
      match person.manager {
        some(manager) => people.row(manager) is some(above) and above.level == person.level - 1
        none => person.level == 0 and every other: PersonId {
          if people.row(other) is some(peer) and peer.manager is none { other == id }
        }
      }
    }
  }
}

pub spec fn nobody_is_both(state: State) -> Bool {
  every id: PersonId { state.people.row(id) is none or state.former.row(id) is none }
}

// Someone as they are now, or as they were when they left.
spec fn last_known(state: State, id: PersonId) -> Person? {
  state.people.row(id) else state.former.row(id)?.person
}

// Whoever isn't active after a change is kept as they last were, and nobody is made up.
pub spec fn keeps_leavers(before: State, after: State) -> Bool {
  every id: PersonId {
    if after.people.row(id) is none { after.former.row(id)?.person == last_known(before, id) }
  }
}

// Going up from anyone, active or former, meets only known people, and comes to one who had no
// manager. So a repair's search neither loops nor looks up a stranger.
pub spec fn all_chains_end(state: State) -> Bool {
  every id: PersonId { last_known(state, id) is none or chain_ends(state, id) }
}

spec fn chain_ends(state: State, id: PersonId) -> Bool {
  any steps: Steps { chain_ends_within(state, id, steps.count) }
}

spec fn chain_ends_within(state: State, id: PersonId, steps: Int) -> Bool {
  if steps <= 0 { return false }
  person = last_known(state, id) else return false
  manager = person.manager else return true
  chain_ends_within(state, manager, steps - 1)
}

// ## Snapshots

// Just the pending snapshots have a chart, and each was compared with this version of the
// directory.
pub spec fn pending_are_current(state: State) -> Bool {
  every id: Text {
    if state.snapshots.row(id) is some(snapshot) and snapshot.status is :pending {
      state.charts.row(id) is not none and snapshot.base_version == state.version
    } else {
      state.charts.row(id) is none
    }
  }
}

// The impacts that were saved with a pending snapshot are still true.
pub spec fn impacts_are_current(state: State) -> Bool {
  every id: Text {
    if state.charts.row(id) is some(chart) {
      state.impacts.row(id) is some(impacts) and any directory: Directory {
        state.has_directory(directory)
          and holds.are_impacts(impacts, directory.active, directory.baseline, chart)
      }
    }
  }
}

// So a new snapshot's report can't run on into slices that were there before it.
pub spec fn slices_have_snapshots(state: State) -> Bool {
  every id: Text {
    every number: Int {
      if state.more_changes.row((id, number)) is not none { state.snapshots.row(id) is not none }
    }
  }
}

// Data from before there were slices meets that, whatever else is true of it.
pub proof fn older_data_has_no_stray_slice(state: State) {
  require identical(state.more_changes, State {}.more_changes)
  claim slices_have_snapshots(state)
}

// A new snapshot's report, counts and impacts are those of its own chart, compared with the
// directory as it is, and that chart's managers and assignments are right.
pub spec fn adds_true_snapshot(before: State, after: State, id: Text) -> Bool {
  if before.snapshots.row(id) is not none { return true }
  snapshot = after.snapshots.row(id) else return true
  snapshot.status is :pending
    and after.charts.row(id) is some(chart)
    and after.impacts.row(id) is some(impacts)
    and any report: Changes {
      after.has_report(id, report)
        and snapshot.counts.are_of(chart, report)
        and any directory: Directory {
          after.has_directory(directory)
            and snapshot.kind.allows(chart, directory)
            and report.describe(directory, chart, snapshot.kind)
            and holds.are_impacts(impacts, directory.active, directory.baseline, chart)
        }
    }
}

// Whether this change commits the snapshot `id`, whole, to the version that it was compared with.
pub spec fn commits(before: State, after: State, id: Text) -> Bool {
  before.snapshots.row(id) is some(was)
    and was.status is :pending
    and was.base_version == before.version
    and after.snapshots.row(id)?.status is some(:committed(_))
    and after.version == before.version + 1
    and after.latest_snapshot == id
    and before.charts.row(id) is some(chart)
    and every person: PersonId { after.people.row(person) == chart.people.get(person) }
}

pub spec fn leaves_directory_alone(before: State, after: State) -> Bool {
  after.version == before.version and every id: PersonId {
    after.people.row(id) == before.people.row(id) and after.former.row(id) == before.former.row(id)
  }
}

pub spec fn changes_directory_only_by_commit(before: State, after: State) -> Bool {
  leaves_directory_alone(before, after)
    or (after.latest_snapshot is some(id) and commits(before, after, id))
}

pub spec fn keeps_report(before: State, after: State, id: Text) -> Bool {
  identical(after.changes.row(id), before.changes.row(id)) and every number: Int {
    identical(after.more_changes.row((id, number)), before.more_changes.row((id, number)))
  }
}

// A snapshot's kind, chart, report, counts and impacts stay as they were uploaded, and its report
// outlasts its commit. Once it's closed it stays so, and so it's committed at most once.
pub spec fn keeps_snapshot(before: State, after: State, id: Text) -> Bool {
  was = before.snapshots.row(id) else return true
  now = after.snapshots.row(id) else return false
  if was.status is not :pending { return now == was and keeps_report(before, after, id) }

  now.kind == was.kind
    and now.uploaded == was.uploaded
    and now.base_version == was.base_version
    and now.counts == was.counts
    and match now.status {
      :pending => keeps_report(before, after, id)
        and identical(after.charts.row(id), before.charts.row(id))
        and identical(after.impacts.row(id), before.impacts.row(id))
      :committed(_) => keeps_report(before, after, id) and commits(before, after, id)
      :discarded(_) | :superseded => true
    }
}

// ## Assignments

// Whoever's listed manager is active reports to them, and isn't assigned. Nor is the top person.
spec fn has_listed_line(person: Person, is_active: fn(PersonId) -> Bool) -> Bool {
  if person.listing.manager is some(named) and is_active(named) {
    person.manager == named and not person.is_assigned
  } else {
    person.manager is not none or not person.is_assigned
  }
}

// No assignment overrides the file, in the directory or in any pending chart. That's so in a new
// store, and every change keeps it so.
pub spec fn file_wins(state: State) -> Bool {
  every id: PersonId {
    if state.people.row(id) is some(person) {
      has_listed_line(person, it => state.people.row(it) is not none)
    }
  }
    and every id: Text {
      if state.charts.row(id) is some(chart) { has_listed_lines(chart) }
    }
}

spec fn has_listed_lines(chart: Chart) -> Bool {
  every _, person in chart.people { has_listed_line(person, it => chart.people.has(it)) }
}

pub proof fn file_wins_at_first() { claim file_wins(State {}) }

// ## Second approvals

// Whether a snapshot needs no second approval, or has one from someone who's still an
// administrator.
pub spec fn may_commit(state: State, id: Text, administrators: [Text]) -> Bool {
  is_seconded(state, id, administrators) or has_no_hold(state, id)
}

pub spec fn has_no_hold(state: State, id: Text) -> Bool {
  keeps_top(state, id) and spares_company(state, id) and risks_no_department(state, id)
}

spec fn is_seconded(state: State, id: Text, administrators: [Text]) -> Bool {
  snapshot = state.snapshots.row(id) else return false
  any approval in snapshot.approvals {
    approval.by != snapshot.uploaded.by and administrators.has(approval.by)
  }
}

spec fn keeps_top(state: State, id: Text) -> Bool {
  chart = state.charts.row(id) else return false
  state.is_top(chart.top) or every person: PersonId { not state.is_top(person) }
}

spec fn spares_company(state: State, id: Text) -> Bool {
  chart = state.charts.row(id) else return false
  any people: Map<PersonId, Person> {
    state.has_active(people) and not holds.is_company_at_risk(people, chart)
  }
}

spec fn risks_no_department(state: State, id: Text) -> Bool {
  chart = state.charts.row(id) else return false
  any people: Map<PersonId, Person> {
    any baseline: Baseline {
      state.has_active(people) and state.has_baseline(baseline) and every department: Text {
        not holds.is_department_at_risk(
          people,
          baseline,
          chart,
          department,
          threshold_of(state, department),
        )
      }
    }
  }
}

spec fn threshold_of(state: State, department: Text) -> Int {
  state.thresholds.row(department)?.percent else 20
}

// The approval and the thresholds that count are those from before the change that commits.
pub spec fn commits_only_if_allowed(before: State, after: State, administrators: [Text]) -> Bool {
  leaves_directory_alone(before, after)
    or (after.latest_snapshot is some(id) and may_commit(before, id, administrators))
}

// Whether this change commits a snapshot that already had a second approval.
spec fn is_seconded_commit(before: State, after: State, administrators: [Text]) -> Bool {
  after.version != before.version
    and after.latest_snapshot is some(id)
    and is_seconded(before, id, administrators)
}

spec fn is_baseline_of(state: State, people: People) -> Bool {
  every id: PersonId { state.baseline.row(id) == people.row(id)?.listing.department }
}

// The first commit sets the baseline, and so does each that has a second approval. Any other leaves
// it alone, or writes it out if the data is from before there were baselines.
pub spec fn moves_baseline_only_if_seconded(
  before: State,
  after: State,
  administrators: [Text],
) -> Bool {
  is_commit = after.version != before.version
  is_first = is_commit and every id: PersonId { before.people.row(id) is none }
  if is_first or is_seconded_commit(before, after, administrators) {
    is_baseline_of(after, after.people)
  } else if is_commit and every id: PersonId { before.baseline.row(id) is none } {
    is_baseline_of(after, before.people)
  } else {
    every id: PersonId { after.baseline.row(id) == before.baseline.row(id) }
  }
}

// The harms that the holds are there to prevent, said only of who is active before and after.
pub spec fn does_no_harm_alone(before: State, after: State, administrators: [Text]) -> Bool {
  is_seconded_commit(before, after, administrators)
    or (every id: PersonId {
      if before.is_top(id) { after.is_top(id) }
    }
      and every people: Map<PersonId, Person> {
        if before.has_active(people) { removes_few(people, after) }
      }
      and every baseline: Baseline {
        every department: Text {
          if before.has_baseline(baseline) { keeps_enough(before, after, baseline, department) }
        }
      })
}

// At most 20 of these people have gone, or at least 95% of them are still there.
spec fn removes_few(people: Map<PersonId, Person>, after: State) -> Bool {
  gone = people.count((id, _) => after.people.row(id) is none)
  gone <= 20 or (people.size - gone) * 100 >= people.size * 95
}

// A department may already be down by more than its threshold, if that has been lowered since. It
// then goes no lower.
spec fn keeps_enough(before: State, after: State, baseline: Baseline, department: Text) -> Bool {
  left = still_active(after, baseline, department)
  left >= still_active(before, baseline, department)
    or left * 100
      >= holds.baseline_headcount(baseline, department) * (100 - threshold_of(before, department))
}

spec fn still_active(state: State, baseline: Baseline, department: Text) -> Int {
  baseline.count((id, it) => it == department and state.people.row(id) is not none)
}

// Each step is only recorded in the name of `user`, who is making the change, and no approval is
// ever erased.
pub spec fn forges_nothing(before: State, after: State, id: Text, user: Text) -> Bool {
  now = after.snapshots.row(id) else return true
  was = before.snapshots.row(id) else return now.uploaded.by == user and now.approvals.size == 0
  every approval in now.approvals { approval.by == user or was.approvals.has(approval) }
    and every approval in was.approvals { now.approvals.has(approval) }
    and match now.status {
      :committed(act) | :discarded(act) => now.status == was.status or act.by == user
      :pending | :superseded => true
    }
}

// A threshold only rises to what another administrator has asked for, in their own name.
pub spec fn raises_only_if_seconded(
  before: Threshold?,
  after: Threshold?,
  user: Text,
  administrators: [Text],
) -> Bool {
  percent = after?.percent else 20
  is_honest = if after?.raise is some(raise) {
    raise == before?.raise or raise.requested.by == user
  }

  is_honest
    and if percent > (before?.percent else 20) {
      before?.raise is some(asked)
        and asked.percent == percent
        and asked.requested.by != user
        and administrators.has(asked.requested.by)
    }
}
