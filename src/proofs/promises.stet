// The lemmas that the promises need.
part of promises

// Any maps of the active people and the baseline give the same answer, whatever order they're in.
pub proof fn one_map_decides_department_risk(
  state: State,
  id: Text,
  people: Map<PersonId, Person>,
  baseline: Baseline,
) {
  require state.has_active(people), state.has_baseline(baseline)
  claim if risks_no_department(state, id) and state.charts.row(id) is some(chart) {
    every department: Text {
      not holds.is_department_at_risk(
        people,
        baseline,
        chart,
        department,
        threshold_of(state, department),
      )
    }
  }

  if state.charts.row(id) is some(chart) {
    prove every other: Map<PersonId, Person> {
      every other_baseline: Baseline {
        every department: Text {
          if state.has_active(other) and state.has_baseline(other_baseline) {
            holds.is_department_at_risk(
              other,
              other_baseline,
              chart,
              department,
              threshold_of(state, department),
            )
              == holds.is_department_at_risk(
                people,
                baseline,
                chart,
                department,
                threshold_of(state, department),
              )
          }
        }
      }
    } by {
      holds.department_risk_ignores_order(
        other, other_baseline, people, baseline, chart, department,
      )
    }
  }
}

pub proof fn impacts_decide_department_risk(state: State, id: Text) {
  claim every directory: Directory {
    if state.has_directory(directory) and state.charts.row(id) is some(chart) {
      risks_no_department(state, id) == every department: Text {
        not holds.is_department_at_risk(
          directory.active,
          directory.baseline,
          chart,
          department,
          threshold_of(state, department),
        )
      }
    }
  } by {
    if state.has_directory(directory) {
      one_map_decides_department_risk(state, id, directory.active, directory.baseline)
    }
  }
}

pub proof fn any_map_decides_company_risk(state: State, id: Text) {
  claim every people: Map<PersonId, Person> {
    if state.has_active(people) and state.charts.row(id) is some(chart) {
      spares_company(state, id) != holds.is_company_at_risk(people, chart)
    }
  } by {
    if state.has_active(people) and state.charts.row(id) is some(chart) {
      prove every other: Map<PersonId, Person> {
        if state.has_active(other) {
          holds.is_company_at_risk(other, chart) == holds.is_company_at_risk(people, chart)
        }
      } by {
        if state.has_active(other) { permutation_of_equal_maps(other, people) }
      }
    }
  }
}

pub proof fn holds_prevent_harm(before: State, after: State, administrators: [Text]) {
  spec follows_rules = has_single_chains(before.people)
    and changes_directory_only_by_commit(before, after)
    and commits_only_if_allowed(before, after, administrators)
  claim if follows_rules { does_no_harm_alone(before, after, administrators) }

  if follows_rules and not is_seconded_commit(before, after, administrators) {
    prove every people: Map<PersonId, Person> {
      if before.has_active(people) { removes_few(people, after) }
    } by {
      if not leaves_directory_alone(before, after) and after.latest_snapshot is some(id) {
        any_map_decides_company_risk(before, id)
      }
    }

    prove every baseline: Baseline {
      every department: Text {
        if before.has_baseline(baseline) { keeps_enough(before, after, baseline, department) }
      }
    } by {
      if not leaves_directory_alone(before, after) and after.latest_snapshot is some(id) {
        safe_commit_keeps_enough(before, after, id, baseline, department)
      }
    }
  }
}

proof fn safe_commit_keeps_enough(
  before: State,
  after: State,
  id: Text,
  baseline: Baseline,
  department: Text,
) {
  require commits(before, after, id), risks_no_department(before, id)
  claim if before.has_baseline(baseline) { keeps_enough(before, after, baseline, department) }

  if before.has_baseline(baseline) and before.charts.row(id) is some(chart) {
    prove still_active(after, baseline, department)
        + holds.missing_from(baseline, chart, department)
      == holds.baseline_headcount(baseline, department)
    prove every people: Map<PersonId, Person> {
      if before.has_active(people) { keeps_enough(before, after, baseline, department) }
    } by {
      if before.has_active(people) {
        one_map_decides_department_risk(before, id, people, baseline)
      }
    }
  }
}

// A commit copies a pending chart. A new chart is either a file's, or differs from the directory
// only for those whose listed manager isn't active.
pub proof fn file_still_wins(before: State, after: State) {
  claim if file_wins(before)
      and pending_are_current(before)
      and pending_are_current(after)
      and changes_directory_only_by_commit(before, after)
      and every id: Text { keeps_snapshot(before, after, id) }
      and every id: Text { adds_true_snapshot(before, after, id) } {
    file_wins(after)
  }
}

// A former person's chain is the same as before a change until it meets someone who's active, and
// from there it follows the tree.
pub proof fn chains_still_end(before: State, after: State) {
  claim if all_chains_end(before)
      and keeps_leavers(before, after)
      and has_single_chains(after.people) {
    all_chains_end(after)
  }

  if all_chains_end(before) and keeps_leavers(before, after) and has_single_chains(after.people) {
    prove every id: PersonId {
      if after.people.row(id) is not none { chain_ends(after, id) }
    } by {
      active_chain_ends(after, id)
    }

    prove every id: PersonId {
      every steps: Steps {
        if chain_ends_within(before, id, steps.count) { chain_ends(after, id) }
      }
    } by {
      chain_still_ends(before, after, id, steps.count)
    }
  }
}

proof fn active_chain_ends(state: State, id: PersonId) {
  require has_single_chains(state.people), state.people.row(id) is not none
  claim chain_ends(state, id)
  decreases state.people.row(id)?.level else 0

  if state.people.row(id)?.manager is some(manager) { active_chain_ends(state, manager) }
  ends_after_manager(state, id)
}

proof fn chain_still_ends(before: State, after: State, id: PersonId, steps: Int) {
  require keeps_leavers(before, after), has_single_chains(after.people)
  require chain_ends_within(before, id, steps)
  claim chain_ends(after, id)
  decreases max(steps, 0)

  if after.people.row(id) is not none {
    active_chain_ends(after, id)
  } else {
    if last_known(before, id)?.manager is some(manager) {
      chain_still_ends(before, after, manager, steps - 1)
    }

    // They're kept with the manager that they had, whose chain ends.
    ends_after_manager(after, id)
  }
}

proof fn ends_after_manager(state: State, id: PersonId) {
  require last_known(state, id) is some(person)
    and if person.manager is some(manager) { chain_ends(state, manager) }
  claim chain_ends(state, id)

  if last_known(state, id)?.manager is some(manager) {
    prove every steps: Steps {
      if chain_ends_within(state, manager, steps.count) { chain_ends(state, id) }
    } by {
      ends_in(state, id, Steps { count: steps.count + 1 })
    }
  } else {
    ends_in(state, id, Steps { count: 1 })
  }
}

proof fn ends_in(state: State, id: PersonId, steps: Steps) {
  require chain_ends_within(state, id, steps.count)
  claim chain_ends(state, id)
}
