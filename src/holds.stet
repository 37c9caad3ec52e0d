// Decides whether a snapshot has to wait for a second administrator.
import json { Json }
import ./chart { Chart }
import ./directory { Baseline }
import ./person { Person, PersonId }

// The share of a department that may leave without a second approval.
pub type Percent = Int where 0 <= it <= 100

pub const default_threshold: Percent = 20

// What a snapshot does to a department. Those who transfer out of it aren't among its `departures`.
pub data Impact {
  headcount: Size,
  departures: Size,
  has_vanished: Bool,
  since_baseline: Loss = Loss {},
}

// How many people a department has in the baseline, and how many of them a snapshot lacks, wherever
// they've been transferred since. `is_growing` is whether any of the latter is still active.
pub data Loss { headcount: Size = 0, departures: Size = 0, is_growing: Bool = false }

pub type Reason = top_changed | department_vanished | departures_above_threshold | departures_add_up

// A change of top has just the two ids, and a department's hold has all the other fields.
pub data Hold is Json {
  department: Text? = none,
  reason: Reason,
  headcount: Int? = none,
  departures: Int? = none,
  threshold_percent: Percent? = none,
  from_id: Text? = none,
  to_id: Text? = none,
}

spec fn headcount_of(people: Map<PersonId, Person>, department: Text) -> Int {
  people.count((_, person) => person.listing.department == department)
}

spec fn departures_from(before: Map<PersonId, Person>, after: Chart, department: Text) -> Int {
  before.count((id, person) => person.listing.department == department and not after.people.has(id))
}

spec fn has_anyone_in(chart: Chart, department: Text) -> Bool {
  any _, person in chart.people { person.listing.department == department }
}

// Whether a department that has people would vanish, or lose more of them than `percent` allows.
pub spec fn is_at_risk(
  before: Map<PersonId, Person>,
  after: Chart,
  department: Text,
  percent: Int,
) -> Bool {
  size = headcount_of(before, department)
  size > 0
    and (not has_anyone_in(after, department)
      or departures_from(before, after, department) * 100 > size * percent)
}

pub proof fn order_is_ignored(
  a: Map<PersonId, Person>,
  b: Map<PersonId, Person>,
  after: Chart,
  department: Text,
) {
  require every id: PersonId { a.get(id) == b.get(id) }
  claim every percent: Int {
    is_at_risk(a, after, department, percent) == is_at_risk(b, after, department, percent)
  }

  permutation_of_equal_maps(a, b)
}

pub fn needs_second_approval(
  before: Map<PersonId, Person>,
  baseline: Baseline,
  after: Chart,
  thresholds: Map<Text, Percent>,
) -> Bool {
  claim result == any department: Text {
    is_at_risk(before, after, department, thresholds.get(department) else 20)
  }

  not find(impacts(before, baseline, after), thresholds).is_empty()
}

pub spec fn are_impacts(
  found: Map<Text, Impact>,
  before: Map<PersonId, Person>,
  after: Chart,
) -> Bool {
  every department: Text {
    if found.get(department) is some(impact) {
      impact.headcount == headcount_of(before, department)
        and impact.headcount > 0
        and impact.departures == departures_from(before, after, department)
        and impact.has_vanished == not has_anyone_in(after, department)
    } else {
      headcount_of(before, department) == 0
    }
  }
}

// Returns the impact on each department that has people now, or in the baseline.
pub fn impacts(
  before: Map<PersonId, Person>,
  baseline: Baseline,
  after: Chart,
) -> Map<Text, Impact> {
  claim are_impacts(result, before, after)

  remaining = departments_in(after)
  var found = Map<Text, Impact>()
  for id, person in before {
    invariant every name: Text {
      (found.get(name)?.headcount else 0)
            + _rest.entry_list().count(it => it.value.listing.department == name)
          == headcount_of(before, name)
        and (found.get(name)?.departures else 0) + _rest.entry_list()
            .count(it => it.value.listing.department == name and not after.people.has(it.key))
          == departures_from(before, after, name)
    }

    invariant every name, it in found {
      it.headcount > 0 and it.has_vanished == not remaining.has(name)
    }

    department = person.listing.department
    empty = Impact { headcount: 0, departures: 0, has_vanished: not remaining.has(department) }
    edit impact = found.get_or_insert(department, empty)
    impact.headcount += 1
    if not after.people.has(id) { impact.departures += 1 }
  }

  for department, loss in losses(before, baseline, after) {
    empty = Impact { headcount: 0, departures: 0, has_vanished: false }
    found.get_or_insert(department, empty).since_baseline = loss
  }

  found
}

fn losses(before: Map<PersonId, Person>, baseline: Baseline, after: Chart) -> Map<Text, Loss> {
  var found = Map<Text, Loss>()
  for id, department in baseline {
    edit loss = found.get_or_insert(department, Loss {})
    loss.headcount += 1
    if after.people.has(id) { continue }
    loss.departures += 1
    if before.has(id) { loss.is_growing = true }
  }

  found
}

fn departments_in(chart: Chart) -> Set<Text> {
  claim every department: Text { result.has(department) == has_anyone_in(chart, department) }

  Set.of(chart.people.map((_, person) => Text(person.listing.department)))
}

// `top` is the directory's top person. An empty one has none.
pub fn for_top(top: PersonId?, after: Chart) -> Hold? {
  from_id = try top
  if from_id == after.top { none } else { Hold { reason: :top_changed, from_id, to_id: after.top } }
}

// `thresholds` has the departments whose threshold has been set.
pub fn find(departments: Map<Text, Impact>, thresholds: Map<Text, Percent>) -> List<Hold> {
  claim result.is_empty() == every department, impact in departments {
    impact.reason_to_hold(thresholds.get(department) else default_threshold) is none
  }

  var holds = List<Hold>()
  for department, impact in departments {
    threshold_percent = thresholds.get(department) else default_threshold
    reason = impact.reason_to_hold(threshold_percent) else continue
    (headcount, departures) = if reason is :departures_add_up {
      (impact.since_baseline.headcount, impact.since_baseline.departures)
    } else {
      (impact.headcount, impact.departures)
    }

    holds.push(Hold { department, reason, headcount, departures, threshold_percent })
  }

  holds
}

fn Impact.reason_to_hold(self, threshold: Percent) -> Reason? {
  if @has_vanished { return :department_vanished }
  if @departures * 100 > @headcount * threshold { return :departures_above_threshold }
  Loss { headcount, departures, is_growing } = @since_baseline
  if is_growing and departures * 100 > headcount * threshold { :departures_add_up } else { none }
}
