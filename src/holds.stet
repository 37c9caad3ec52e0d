// Decides whether a snapshot has to wait for a second administrator.
import json { Json }
import ./chart { Chart }
import ./person { Person, PersonId }

// The share of a department that may leave in one snapshot without a second approval.
pub type Percent = Int where 0 <= it <= 100

pub const default_threshold: Percent = 20

// What a snapshot does to a department. Those who transfer out of it aren't among its `departures`.
pub data Impact { headcount: Size, departures: Size, has_vanished: Bool }

pub type Reason = department_vanished | departures_above_threshold

pub data Hold is Json {
  department: Text,
  reason: Reason,
  headcount: Int,
  departures: Int,
  threshold_percent: Percent,
}

// Returns the impact on each department that has people now.
pub fn impacts(before: Map<PersonId, Person>, after: Chart) -> Map<Text, Impact> {
  var remaining = Set<Text>()
  for _, person in after.people { remaining.add(person.listing.department) }

  var found = Map<Text, Impact>()
  for id, person in before {
    department = person.listing.department
    empty = Impact { headcount: 0, departures: 0, has_vanished: not remaining.has(department) }
    edit impact = found.get_or_insert(department, empty)
    impact.headcount += 1
    if not after.people.has(id) { impact.departures += 1 }
  }

  found
}

// `thresholds` has the departments whose threshold has been set.
pub fn find(departments: Map<Text, Impact>, thresholds: Map<Text, Percent>) -> List<Hold> {
  var holds = List<Hold>()
  for department, impact in departments {
    threshold_percent = thresholds.get(department) else default_threshold
    reason = impact.reason_to_hold(threshold_percent) else continue
    Impact { headcount, departures, .. } = impact
    holds.push(Hold { department, reason, headcount, departures, threshold_percent })
  }

  holds
}

fn Impact.reason_to_hold(self, threshold: Percent) -> Reason? {
  if @has_vanished { return :department_vanished }
  if @departures * 100 > @headcount * threshold { :departures_above_threshold } else { none }
}
