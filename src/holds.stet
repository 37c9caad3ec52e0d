// Decides whether a snapshot has to wait for a second administrator.
import json { Json }
import ./chart { Chart }
import ./directory { Baseline }
import ./person { Person, PersonId }

// The share of a department that may leave without a second approval.
pub type Percent = Int where 0 <= it <= 100

pub const default_threshold: Percent = 20

// Departures from the whole company are held if they're above both of these, which nobody can set.
const company_allowance = 20
const company_threshold: Percent = 5

// What a snapshot does to a department. Those who transfer out of it aren't among its `departures`.
pub data Impact {
  headcount: Size,
  departures: Size,
  has_vanished: Bool,
  since_baseline: Loss = Loss {},
}

// How many people a department has in the baseline, and how many of them a snapshot lacks, wherever
// they've been transferred since. `is_growing` is whether any of the latter is still active.
pub data Loss { headcount: Size = 0, departures: Size = 0, is_growing: Bool = false }

pub type Reason =
  | top_changed
  | company_departures
  | department_vanished
  | departures_above_threshold
  | departures_add_up

// A change of top has just the two ids, and a department's hold has all the other fields. The
// company's hold is like that, without the department.
pub data Hold is Json {
  department: Text? = none,
  reason: Reason,
  headcount: Int? = none,
  departures: Int? = none,
  threshold_percent: Percent? = none,
  from_id: Text? = none,
  to_id: Text? = none,
}

// All of a snapshot's holds, in the order that they're shown: a new top, the company's departures,
// and then each department's. An empty directory has no `top`. `thresholds` has the departments
// whose threshold has been set.
pub fn find(
  top: PersonId?,
  new_top: PersonId,
  departments: Map<Text, Impact>,
  thresholds: Map<Text, Percent>,
) -> List<Hold> {
  claim every before: Map<PersonId, Person> {
    every baseline: Baseline {
      every after: Chart {
        if are_impacts(departments, before, baseline, after) {
          result.is_empty() != is_held(top, new_top, before, baseline, after, thresholds)
        }
      }
    }
  }

  var holds = List<Hold>()
  if for_top(top, new_top) is some(hold) { holds.push(hold) }
  if for_company(departments) is some(hold) { holds.push(hold) }
  holds.append(for_departments(departments, thresholds))
  holds
}

// Whether `find` has any hold for this chart, going by the people themselves.
pub fn needs_second_approval(
  top: PersonId?,
  before: Map<PersonId, Person>,
  baseline: Baseline,
  after: Chart,
  thresholds: Map<Text, Percent>,
) -> Bool {
  claim result == is_held(top, after.top, before, baseline, after, thresholds)

  if for_top(top, after.top) is not none { return true }  // This saves working out the impacts.
  not find(top, after.top, impacts(before, baseline, after), thresholds).is_empty()
}

fn for_top(top: PersonId?, new_top: PersonId) -> Hold? {
  from_id = try top
  if from_id == new_top { none } else { Hold { reason: :top_changed, from_id, to_id: new_top } }
}

// Each active person is in one department, so the departments' numbers add up to the company's.
fn for_company(departments: Map<Text, Impact>) -> Hold? {
  claim every before: Map<PersonId, Person> {
    every after: Chart {
      if add_up_to(departments, before, after) {
        (result is not none) == is_company_at_risk(before, after)
      }
    }
  }

  all = departments.values()
  headcount: Int = all.sum(it => it.headcount)
  departures: Int = all.sum(it => it.departures)
  if departures <= company_allowance or departures * 100 <= headcount * company_threshold {
    return none
  }

  Hold { reason: :company_departures, headcount, departures, threshold_percent: company_threshold }
}

fn for_departments(departments: Map<Text, Impact>, thresholds: Map<Text, Percent>) -> List<Hold> {
  claim result.is_empty() == every department, impact in departments {
    impact.reason_to_hold(thresholds.get(department) else default_threshold) is none
  }

  claim every before: Map<PersonId, Person> {
    every baseline: Baseline {
      every after: Chart {
        if are_impacts(departments, before, baseline, after) {
          result.is_empty() == every department: Text {
            not is_department_at_risk(
              before,
              baseline,
              after,
              department,
              thresholds.get(department) else 20,
            )
          }
        }
      }
    }
  }

  var holds = List<Hold>()
  for department, impact in departments {
    threshold_percent = thresholds.get(department) else default_threshold
    reason = impact.reason_to_hold(threshold_percent) else continue
    (headcount, departures) = if reason is :departures_add_up {
      (impact.since_baseline.headcount, impact.since_baseline.departures)
    } else {
      (impact.headcount, impact.departures)
    }

    holds.push(Hold { department, reason, headcount, departures, threshold_percent })
  }

  holds
}

// A department has just the first of its three holds that applies.
fn Impact.reason_to_hold(self, threshold: Percent) -> Reason? {
  if @has_vanished { return :department_vanished }
  if @departures * 100 > @headcount * threshold { return :departures_above_threshold }
  Loss { headcount, departures, is_growing } = @since_baseline
  if is_growing and departures * 100 > headcount * threshold { :departures_add_up } else { none }
}

// ## What the claims compare the holds with

spec fn is_held(
  top: PersonId?,
  new_top: PersonId,
  before: Map<PersonId, Person>,
  baseline: Baseline,
  after: Chart,
  thresholds: Map<Text, Percent>,
) -> Bool {
  (top is not none and top != new_top)
    or is_company_at_risk(before, after)
    or any department: Text {
      is_department_at_risk(before, baseline, after, department, thresholds.get(department) else 20)
    }
}

spec fn headcount_of(people: Map<PersonId, Person>, department: Text) -> Int {
  people.count((_, person) => person.listing.department == department)
}

spec fn departures_from(before: Map<PersonId, Person>, after: Chart, department: Text) -> Int {
  before.count((id, person) => person.listing.department == department and not after.people.has(id))
}

pub spec fn all_departures(before: Map<PersonId, Person>, after: Chart) -> Int {
  before.count((id, _) => not after.people.has(id))
}

// Whether more than 20 people would leave, who are also more than 5% of the company.
pub spec fn is_company_at_risk(before: Map<PersonId, Person>, after: Chart) -> Bool {
  all_departures(before, after) > 20 and all_departures(before, after) * 100 > before.size * 5
}

spec fn has_anyone_in(chart: Chart, department: Text) -> Bool {
  any _, person in chart.people { person.listing.department == department }
}

pub spec fn baseline_headcount(baseline: Baseline, department: Text) -> Int {
  baseline.count((_, it) => it == department)
}

pub spec fn missing_from(baseline: Baseline, after: Chart, department: Text) -> Int {
  baseline.count((id, it) => it == department and not after.people.has(id))
}

// Whether one of a department's baseline people is active now, and would leave.
pub spec fn loses_another(
  before: Map<PersonId, Person>,
  baseline: Baseline,
  after: Chart,
  department: Text,
) -> Bool {
  any id, it in baseline {
    it == department and before.has(id) and not after.people.has(id)
  }
}

// Whether a department that has people would vanish, or lose more of them than `percent` allows,
// either at once or since the baseline.
pub spec fn is_department_at_risk(
  before: Map<PersonId, Person>,
  baseline: Baseline,
  after: Chart,
  department: Text,
  percent: Int,
) -> Bool {
  size = headcount_of(before, department)
  is_sudden = size > 0
    and (not has_anyone_in(after, department)
      or departures_from(before, after, department) * 100 > size * percent)
  adds_up = loses_another(before, baseline, after, department)
    and missing_from(baseline, after, department) * 100
      > baseline_headcount(baseline, department) * percent
  is_sudden or adds_up
}

pub proof fn department_risk_ignores_order(
  a: Map<PersonId, Person>,
  a_baseline: Baseline,
  b: Map<PersonId, Person>,
  b_baseline: Baseline,
  after: Chart,
  department: Text,
) {
  require every id: PersonId {
    a.get(id) == b.get(id) and a_baseline.get(id) == b_baseline.get(id)
  }

  claim every percent: Int {
    is_department_at_risk(a, a_baseline, after, department, percent)
      == is_department_at_risk(b, b_baseline, after, department, percent)
  }

  permutation_of_equal_maps(a, b)
  permutation_of_equal_maps(a_baseline, b_baseline)
}

// ## The impact on each department

spec fn is_sudden_impact(
  impact: Impact,
  before: Map<PersonId, Person>,
  after: Chart,
  department: Text,
) -> Bool {
  impact.headcount == headcount_of(before, department)
    and impact.departures == departures_from(before, after, department)
    and impact.has_vanished == (impact.headcount > 0 and not has_anyone_in(after, department))
}

spec fn is_loss(
  loss: Loss,
  before: Map<PersonId, Person>,
  baseline: Baseline,
  after: Chart,
  department: Text,
) -> Bool {
  loss.headcount == baseline_headcount(baseline, department)
    and loss.departures == missing_from(baseline, after, department)
    and loss.is_growing == loses_another(before, baseline, after, department)
}

spec fn add_up_to(found: Map<Text, Impact>, before: Map<PersonId, Person>, after: Chart) -> Bool {
  found.values().sum(it => it.headcount) == before.size
    and found.values().sum(it => it.departures) == all_departures(before, after)
}

pub spec fn are_impacts(
  found: Map<Text, Impact>,
  before: Map<PersonId, Person>,
  baseline: Baseline,
  after: Chart,
) -> Bool {
  add_up_to(found, before, after) and every department: Text {
    if found.get(department) is some(impact) {
      is_sudden_impact(impact, before, after, department)
        and (impact.headcount > 0 or impact.since_baseline.headcount > 0)
        and is_loss(impact.since_baseline, before, baseline, after, department)
    } else {
      headcount_of(before, department) == 0 and baseline_headcount(baseline, department) == 0
    }
  }
}

// Returns the impact on each department that has people now, or in the baseline.
pub fn impacts(
  before: Map<PersonId, Person>,
  baseline: Baseline,
  after: Chart,
) -> Map<Text, Impact> {
  claim are_impacts(result, before, baseline, after)

  remaining = departments_in(after)
  var found = Map<Text, Impact>()
  for id, person in before {
    invariant every name: Text {
      (found.get(name)?.headcount else 0)
            + _rest.entry_list().count(it => it.value.listing.department == name)
          == headcount_of(before, name)
        and (found.get(name)?.departures else 0) + _rest.entry_list()
            .count(it => it.value.listing.department == name and not after.people.has(it.key))
          == departures_from(before, after, name)
    }

    invariant found.values().sum(it => it.headcount) + _rest.entry_list().size == before.size
    invariant found.values().sum(it => it.departures)
        + _rest.entry_list().count(it => not after.people.has(it.key))
      == all_departures(before, after)

    invariant every name, it in found {
      it.headcount > 0
        and it.has_vanished == not remaining.has(name)
        and it.since_baseline == Loss {}
    }

    department = person.listing.department
    empty = Impact { headcount: 0, departures: 0, has_vanished: not remaining.has(department) }
    edit impact = found.get_or_insert(department, empty)
    impact.headcount += 1
    if not after.people.has(id) { impact.departures += 1 }
  }

  since_baseline = losses(before, baseline, after)
  for department, loss in since_baseline {
    invariant add_up_to(found, before, after)
    invariant every name: Text {
      is_done = since_baseline.has(name) and not _rest.has(name)
      if found.get(name) is some(it) {
        is_sudden_impact(it, before, after, name)
          and if is_done {
            since_baseline.get(name) == it.since_baseline
          } else {
            it.headcount > 0 and it.since_baseline == Loss {}
          }
      } else {
        headcount_of(before, name) == 0 and not is_done
      }
    }

    empty = Impact { headcount: 0, departures: 0, has_vanished: false }
    found.get_or_insert(department, empty).since_baseline = loss
  }

  found
}

fn losses(before: Map<PersonId, Person>, baseline: Baseline, after: Chart) -> Map<Text, Loss> {
  claim every name: Text {
    is_loss(result.get(name) else Loss {}, before, baseline, after, name)
  }

  claim every _, loss in result { loss.headcount > 0 }

  var found = Map<Text, Loss>()
  for id, department in baseline {
    invariant every name: Text {
      (found.get(name)?.headcount else 0) + _rest.entry_list().count(it => it.value == name)
          == baseline_headcount(baseline, name)
        and (found.get(name)?.departures else 0)
            + _rest.entry_list().count(it => it.value == name and not after.people.has(it.key))
          == missing_from(baseline, after, name)
    }

    invariant every name: Text {
      (found.get(name)?.is_growing else false) == any other, it in baseline {
        not _rest.has(other) and it == name and before.has(other) and not after.people.has(other)
      }
    }

    edit loss = found.get_or_insert(department, Loss {})
    loss.headcount += 1
    if after.people.has(id) { continue }
    loss.departures += 1
    if before.has(id) { loss.is_growing = true }
  }

  found
}

fn departments_in(chart: Chart) -> Set<Text> {
  claim every department: Text { result.has(department) == has_anyone_in(chart, department) }

  Set.of(chart.people.map((_, person) => Text(person.listing.department)))
}
