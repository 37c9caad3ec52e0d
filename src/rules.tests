// These tests break each rule on purpose. The routes never do, so nothing else would notice if a
// rule were weakened or removed.
import error
import settings
import system { FakeEnv }
import ./access { Callers }
import ./chart { Chart }
import ./person { PersonId }
import ./samples { entries_of, flat, list_of, team }
import ./snapshot { Act, Plan }
import ./state { Former }
import ./threshold { Raise, Threshold }
import ./workflow

fn by(name: Str) -> Act { Act { by: name, at: Moment.epoch() } }

fn submit(edit state: State, id: Str, people: Str) {
  workflow.submit(
    edit state,
    id,
    Plan(list_of(people), state.directory(), state.version),
    by("ann"),
  )
}

const company = "ceo a>ceo b>a c>a d>a s>ceo@Sales"

// A directory of `company`, and Ann's pending snapshot of `people`, whose id is "next".
fn with_pending(people: Str) -> State {
  var state = State {}
  submit(edit state, "first", company)
  workflow.commit(edit state, "first", by("ann"), ["ann"])
  submit(edit state, "next", people)
  state
}

with Env = FakeEnv {
  vars: Map.of_pairs([("ADMIN_TOKENS", "ann:ann-0123456789abcdef,bo:bo-0123456789abcdef")]),
}

// The name of the rule that refuses this edit by Ann, or "" if none does. She and Bo are the
// administrators.
fn broken_by(before: State, make_edit: fn(edit State)) -> Text {
  var after = copy before, tx = saved_state.fake_tx("ann", Moment.epoch())
  make_edit(edit after)
  with settings.Given = settings.give(Callers.from_settings()) {
    saved_state.run_rules(before, after, edit tx)
  }

  tx.broken_rule?.text() else ""
}

fn commit_next(edit state: State) { workflow.commit(edit state, "next", by("ann"), ["ann"]) }

// Commits as if Bo had approved, whether or not he had before this change.
fn force_commit(edit state: State, id: Str = "next") {
  workflow.approve(edit state, id, by("bo"))
  workflow.commit(edit state, id, by("ann"), ["ann", "bo"])
}

test "people change only in a commit, to what its snapshot says" {
  state = with_pending(company)
  expect broken_by(state, it => it.people.remove("d")) == "people change only in a commit"
  expect broken_by(state, it => it.version += 1) == "a commit applies one current snapshot"
  expect broken_by(state, it => commit_next(edit it)) == ""
  expect broken_by(state, it => {
    commit_next(edit it)
    it.people.remove("d")
  }) == "a commit applies one current snapshot"
}

test "a commit can't leave a loop, a second top or a missing manager" {
  manager: PersonId? = each(some("b"), none, some("nobody"))
  expect broken_by(with_pending(company), it => {
    commit_next(edit it)
    expect it.people.update("a", person => { person.manager = manager })
  }) == "everyone has one chain of managers to the top"
}

test "whoever leaves is kept as they were, until they come back" {
  rule = "the former staff are just those who have left, as they last were"
  var state = with_pending(company.replace(" d>a", ""))
  ghost = Former { person: state.active()["b"], left_at: Moment.epoch() }
  expect broken_by(state, it => commit_next(edit it)) == ""
  expect broken_by(state, it => {
    commit_next(edit it)
    match each(0..4) {
      0 => it.former.remove("d")
      1 => it.former.put("d", ghost)         // not as they were
      2 => it.former.put("b", ghost)         // still active
      else => it.former.put("ghost", ghost)  // never here
    }
  }) == rule

  commit_next(edit state)
  expect broken_by(state, it => it.former.remove("d")) == "people change only in a commit"

  // Now d is rehired.
  submit(edit state, "back", company)
  expect broken_by(state, it => workflow.commit(edit it, "back", by("ann"), ["ann"])) == ""
  expect broken_by(state, it => {
    workflow.commit(edit it, "back", by("ann"), ["ann"])
    it.former.put("d", ghost)
  }) == rule
}

test "a commit can't pass a threshold or empty a department without an earlier approval" {
  var state = with_pending(each("ceo a>ceo b>a s>ceo@Sales", company.replace("@Sales", "")))
  expect broken_by(state, it => force_commit(edit it))
    == "large departures need a second administrator"
  workflow.approve(edit state, "next", by("bo"))
  expect broken_by(state, it => force_commit(edit it)) == ""
}

test "departures can't add up past a threshold without an earlier approval" {
  // Hires make Staff so large that today's departure is within its threshold, as the first was.
  hires = " e>a f>a g>a"
  var state = with_pending(company.replace(" d>a", hires))
  commit_next(edit state)
  submit(edit state, "more", company.replace(" c>a d>a", hires))
  expect broken_by(state, it => force_commit(edit it, "more"))
    == "departures that add up need a second administrator"
  workflow.approve(edit state, "more", by("bo"))
  expect broken_by(state, it => force_commit(edit it, "more")) == ""
}

test "a commit can't remove over 20 people and over 5% of all without an earlier approval" {
  rule = "large departures from the company need a second administrator"
  (size, lost, broken) = each((200, 20, ""), (200, 21, rule), (420, 21, ""), (419, 21, rule))
  var state = State {}
  submit(edit state, "first", flat("Board", size - 1))  // With T, the company is one department.
  workflow.commit(edit state, "first", by("ann"), ["ann"])
  submit(edit state, "next", flat("Board", size - 1 - lost) + " hire>T@Board")
  if broken.is_empty() {
    expect broken_by(state, it => commit_next(edit it)) == ""
  } else {
    expect broken_by(state, it => force_commit(edit it)) == broken
    workflow.approve(edit state, "next", by("bo"))
    expect broken_by(state, it => force_commit(edit it)) == ""
  }
}

test "a commit can't replace the top person without an earlier approval" {
  // The old top stays, or leaves.
  var state = with_pending(company.replace("ceo a>ceo", each("a ceo>a", "a")))
  expect broken_by(state, it => force_commit(edit it)) == "a new top needs a second administrator"
  workflow.approve(edit state, "next", by("bo"))
  expect broken_by(state, it => force_commit(edit it)) == ""
}

// The ids in the baseline once "next" has been committed, which the rules have to allow.
fn baseline_after_commit(state: State, administrators: [Text]) -> Text {
  expect broken_by(state, it => workflow.commit(edit it, "next", by("ann"), administrators)) == ""
  var after = copy state
  workflow.commit(edit after, "next", by("ann"), administrators)
  after.baseline.all().keys().join(" ")
}

test "the first commit sets the baseline, and then only one that has a second approval" {
  var state = State {}
  submit(edit state, "next", "ceo a>ceo")
  expect baseline_after_commit(state, ["ann"]) == "a ceo"

  state = with_pending(company.replace(" d>a", " e>a"))
  expect baseline_after_commit(state, ["ann", "bo"]) == "a b c ceo d s"
  workflow.approve(edit state, "next", by("cy"))  // Cy is no longer an administrator.
  expect baseline_after_commit(state, ["ann", "bo"]) == "a b c ceo d s"
  workflow.approve(edit state, "next", by("bo"))
  expect baseline_after_commit(state, ["ann", "bo"]) == "a b c ceo e s"
}

test "data that has no baseline gets the directory as it was before its next commit" {
  var state = with_pending(company.replace(" d>a", " e>a"))
  state.baseline.clear()
  expect baseline_after_commit(state, ["ann"]) == "a b c ceo d s"
}

test "the baseline can't be edited, with or without a commit" {
  var state = with_pending(company)
  expect broken_by(state, it => it.baseline.remove("d")) == "the baseline changes only in a commit"

  if each(true, false) { workflow.approve(edit state, "next", by("bo")) }
  if each(true, false) { state.baseline.clear() }
  expect broken_by(state, it => {
    workflow.commit(edit it, "next", by("ann"), ["ann", "bo"])
    match each(0..3) {
      0 => it.baseline.remove("d")
      1 => it.baseline.put("d", "Sales")
      else => it.baseline.put("ghost", "Sales")
    }
  }) == "just a second approval moves the baseline"
}

test "an approval doesn't count if it's the uploader's, or from a former administrator" {
  var state = with_pending("ceo")
  name = each("ann", "cy")
  expect state.snapshots.update("next", snapshot => { snapshot.approvals.push(by(name)) })
  expect broken_by(state, it => force_commit(edit it))
    == "large departures need a second administrator"
}

test "what was reviewed can't be rewritten or dropped, even after an approval" {
  var state = with_pending("ceo a>ceo")
  if each(true, false) { workflow.approve(edit state, "next", by("bo")) }
  other = Plan(list_of("ceo"), state.directory(), state.version)
  expect broken_by(state, it => match each(0..11) {
    0 => it.charts.put("next", other.chart)
    1 => it.changes.put("next", other.report)
    2 => it.impacts.put("next", other.impacts)
    3 => expect it.snapshots.update("next", snapshot => { snapshot.counts.departures = 0 })
    4 => expect it.snapshots.update("next", snapshot => { snapshot.base_version += 1 })
    5 => it.charts.remove("next")
    6 => it.changes.remove("next")
    7 => it.impacts.remove("next")
    8 => it.changes.put("first", other.report)  // This one has been committed.
    9 => expect it.snapshots.update("next", snapshot => { snapshot.kind = :assignments })
    else => it.changes.remove("first")
  }) == "what was reviewed is never rewritten"

  expect broken_by(state, it => workflow.discard(edit it, "next", by("ann"))) == ""
  expect broken_by(state, it => submit(edit it, "third", company)) == ""
}

test "the later slices of a long report can't be rewritten or dropped, unless it's discarded" {
  state = with_pending("ceo" + team("p", 1, 2_499, "Staff", "ceo"))
  expect state.report("next")?.hires.size == 2_499 and state.more_changes.size() == 2
  slice = state.changes.get("next") else panic("it was just submitted")
  expect broken_by(state, it => match each(0..4) {
    0 => it.more_changes.put(("next", 1), slice)
    1 => it.more_changes.put(("next", 3), slice)
    2 => it.more_changes.put(("first", 1), slice)
    else => it.more_changes.remove(("next", 2))
  }) == "what was reviewed is never rewritten"

  expect broken_by(state, it => {
    workflow.discard(edit it, "next", by("ann"))
    expect it.more_changes.size() == 0
  }) == ""
}

fn submit_assignments(edit state: State, id: Str, lines: Str) {
  plan = Plan.of_assignments(entries_of(lines), state.directory(), state.version)
  workflow.submit(edit state, id, plan, by("ann"))
}

const with_orphans = company + " x>gone y>gone"

// A directory in which x is assigned to a, and y is provisional.
fn with_assignment() -> State {
  var state = with_pending(with_orphans)
  commit_next(edit state)
  submit_assignments(edit state, "assigned", "x>a")
  workflow.commit(edit state, "assigned", by("ann"), ["ann"])
  state
}

// The rule that refuses the commit of "last", once its chart has been swapped for one that has
// these people, these other lines and just these assignments.
fn broken_by_chart(
  before: State,
  people: Str,
  lines: [(PersonId, PersonId)],
  assigned: [PersonId],
) -> Text {
  list = list_of(people)
  var managers = Map<PersonId, PersonId>()
  for id, listing in list {
    if listing.manager is some(named) { managers[id] = named }
  }

  for (id, manager) in lines { managers[id] = manager }
  var state = copy before
  state.charts.put("last", Chart.from_top("ceo", list, managers, Set.of(assigned)))
  broken_by(state, it => workflow.commit(edit it, "last", by("ann"), ["ann"]))
}

test "an assignment can't override the file, or start, change or end unreported" {
  var state = with_assignment()
  submit(edit state, "last", with_orphans)
  lines: List<(PersonId, PersonId)> = [("x", "a"), ("y", "ceo")]
  expect broken_by_chart(state, with_orphans, lines, ["x"]) == ""
  expect broken_by_chart(state, with_orphans.replace("x>gone", "x>b"), lines, ["x"])
    == "an assignment never overrides the file"

  rule = "assignments start and end only as reported"
  expect broken_by_chart(state, with_orphans, lines, []) == rule
  expect broken_by_chart(state, with_orphans, lines, ["x", "y"]) == rule
  expect broken_by_chart(state, with_orphans, [("x", "b"), ("y", "ceo")], ["x"]) == rule
}

test "a snapshot of assignments can't change anything else" {
  var state = with_assignment()
  submit_assignments(edit state, "last", "x>b")
  lines: List<(PersonId, PersonId)> = [("x", "b"), ("y", "ceo")]
  expect broken_by_chart(state, with_orphans, lines, ["x"]) == ""

  rule = "assignments change nothing but lines"
  expect broken_by_chart(state, with_orphans, [("x", "b"), ("y", "b")], ["x"]) == rule
  for (from, to) in [(" d>a", ""), (" d>a", " d>a e>a"), (" d>a", " d>a@Sales")] {
    expect broken_by_chart(state, with_orphans.replace(from, to), lines, ["x"]) == rule
  }
}

test "a plan is only saved beside the directory that it was compared with" {
  var state = with_pending(company.replace(" d>a", ""))
  stale = Plan(list_of(company), state.directory(), state.version)
  commit_next(edit state)
  expect workflow.submit(edit state, "stale", stale, by("ann")) fails error.Error {
    status: 409,
    ..,
  }

  // These claim the right version, but lack its active or its former staff.
  var directory = state.directory()
  if each(true, false) { directory.active.clear() } else { directory.former.clear() }
  wrong = Plan(list_of(company), directory, state.version)
  expect workflow.submit(edit state, "wrong", wrong, by("ann")) fails error.Error {
    status: 409,
    ..,
  }
}

test "a snapshot can't be marked as committed without being applied" {
  var state = with_pending(company)
  submit(edit state, "rival", company)
  expect broken_by(state, it => {
    rival = it.snapshots.get("rival") else panic("it was just submitted")
    if each(true, false) { commit_next(edit it) }
    it.snapshots.put("rival", Snapshot { ..rival, status: :committed(by("ann")) })
  }) == "a snapshot is marked as committed only when it's applied"
}

test "nobody uploads or approves in another's name" {
  expect broken_by(with_pending(company), it => {
    if each(true, false) {
      workflow.approve(edit it, "next", by("bo"))
    } else {
      expect it.snapshots.update("next", snapshot => { snapshot.uploaded = by("bo") })
    }
  }) == "nobody uploads or approves in another's name"
}

test "a threshold rises only to what another administrator has asked for" {
  rule = "raising a threshold takes two administrators"
  var state = State {}
  for (department, name) in [("Own", "ann"), ("Other", "bo"), ("Removed", "cy")] {
    state.thresholds.put(department, Threshold {
      percent: 5,
      raise: Raise { percent: 50, requested: by(name) },
    })
  }

  expect broken_by(state, it => it.thresholds.put("Other", Threshold { percent: 50 })) == ""
  expect broken_by(state, it => it.thresholds.put("Other", Threshold { percent: 51 })) == rule
  expect broken_by(state, it => it.thresholds.put("Own", Threshold { percent: 50 })) == rule
  expect broken_by(state, it => it.thresholds.put("Removed", Threshold { percent: 50 })) == rule
  expect broken_by(state, it => it.thresholds.remove("Own")) == rule

  forged = Threshold { raise: Raise { percent: 50, requested: by("bo") } }
  expect broken_by(state, it => it.thresholds.put("New", forged)) == rule
}
