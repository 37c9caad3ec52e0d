// Why each orphan gets the nearest remaining manager. The chart isn't built until they all have
// one, so what's known along the way is said of every chart that could still come of it.
part of repair

spec fn has_lines(chart: Chart, managers: Map<PersonId, PersonId>) -> Bool {
  every id, manager in managers { chart.people.get(id)?.manager == manager }
}

spec fn is_within(chart: Chart, list: StaffList) -> Bool {
  every id, _ in chart.people { list.has(id) }
}

spec fn is_outcome(
  chart: Chart,
  top: PersonId,
  list: StaffList,
  managers: Map<PersonId, PersonId>,
) -> Bool {
  chart.top == top and is_within(chart, list) and has_lines(chart, managers)
}

spec fn is_repaired(
  id: PersonId,
  manager: PersonId,
  top: PersonId,
  list: StaffList,
  directory: Directory,
  managers: Map<PersonId, PersonId>,
) -> Bool {
  every chart: Chart {
    if is_outcome(chart, top, list, managers) {
      is_nearest(directory, chart, id, list.get(id)?.manager, manager)
    }
  }
}

// ## Assignments

// Someone's assigned manager, unless the list ends that for a reason other than a loop.
spec fn lasting_manager(
  id: PersonId,
  top: PersonId,
  list: StaffList,
  directory: Directory,
) -> PersonId? {
  was = try directory.active.get(id)
  row = try list.get(id)
  manager = try was.manager
  lasts = was.is_assigned
    and id != top
    and listed_manager(list, id) is none
    and (row.manager is none or row.manager == was.listing.manager)
    and list.has(manager)
  if lasts { manager } else { none }
}

// Whether `managers` has just the list's own lines, and the assignments of those who are `kept`.
spec fn adds_assignments(
  managers: Map<PersonId, PersonId>,
  kept: Set<PersonId>,
  top: PersonId,
  list: StaffList,
  directory: Directory,
) -> Bool {
  every id: PersonId {
    if kept.has(id) {
      managers.has(id) and managers.get(id) == lasting_manager(id, top, list, directory)
    } else {
      managers.get(id) == listed_manager(list, id)
    }
  }
}

// An assignment that could last is kept, unless it would make a loop.
spec fn is_settled(
  id: PersonId,
  managers: Map<PersonId, PersonId>,
  kept: Set<PersonId>,
  top: PersonId,
  list: StaffList,
  directory: Directory,
) -> Bool {
  manager = lasting_manager(id, top, list, directory) else return true
  kept.has(id) or ends_up_below(managers, manager, id)
}

// ## The search for a loop

spec fn ends_up_below(managers: Map<PersonId, PersonId>, id: PersonId, other: PersonId) -> Bool {
  every chart: Chart {
    if has_lines(chart, managers) { chart.is_at_or_below(id, other) }
  }
}

proof fn below_carries_up(chart: Chart, low: PersonId, middle: PersonId, high: PersonId) {
  claim if chart.is_at_or_below(low, middle) and chart.is_at_or_below(middle, high) {
    chart.is_at_or_below(low, high)
  }

  decreases chart.people.get(low)?.level else 0

  if chart.people.get(low)?.manager is some(manager) {
    below_carries_up(chart, manager, middle, high)
  }
}

proof fn ending_below_carries_up(
  managers: Map<PersonId, PersonId>,
  low: PersonId,
  middle: PersonId,
  high: PersonId,
) {
  about ends_up_below(managers, low, middle), ends_up_below(managers, middle, high)
  claim if ends_up_below(managers, low, middle) and ends_up_below(managers, middle, high) {
    ends_up_below(managers, low, high)
  }

  prove every chart: Chart {
    if chart.is_at_or_below(low, middle) and chart.is_at_or_below(middle, high) {
      chart.is_at_or_below(low, high)
    }
  } by {
    below_carries_up(chart, low, middle, high)
  }
}

// ## The search up the old tree

proof fn climbs_one(directory: Directory, chart: Chart, orphan: PersonId, id: PersonId) {
  require not chart.people.has(id) or chart.is_at_or_below(id, orphan)
  claim climbs(directory, chart, orphan, id, directory.person(id)?.manager)

  climbs_in(directory, chart, orphan, id, directory.person(id)?.manager, Steps { count: 1 })
}

proof fn climbs_in(
  directory: Directory,
  chart: Chart,
  orphan: PersonId,
  from: PersonId?,
  to: PersonId?,
  steps: Steps,
) {
  require climbs_within(directory, chart, orphan, from, to, steps.count)
  claim climbs(directory, chart, orphan, from, to)
}

proof fn climbs_on(
  directory: Directory,
  chart: Chart,
  orphan: PersonId,
  from: PersonId?,
  middle: PersonId?,
  to: PersonId?,
) {
  require climbs(directory, chart, orphan, from, middle),
    climbs(directory, chart, orphan, middle, to)
  claim climbs(directory, chart, orphan, from, to)

  prove every steps: Steps {
    if climbs_within(directory, chart, orphan, from, middle, steps.count) {
      climbs(directory, chart, orphan, from, to)
    }
  } by {
    climbs_on_after(directory, chart, orphan, from, middle, to, steps.count)
  }
}

proof fn climbs_on_after(
  directory: Directory,
  chart: Chart,
  orphan: PersonId,
  from: PersonId?,
  middle: PersonId?,
  to: PersonId?,
  count: Int,
) {
  require climbs_within(directory, chart, orphan, from, middle, count)
  require climbs(directory, chart, orphan, middle, to)
  claim climbs(directory, chart, orphan, from, to)
  decreases max(count, 0)

  if from != middle and from is some(id) {
    next = directory.person(id)?.manager
    climbs_on_after(directory, chart, orphan, next, middle, to, count - 1)
    prove every steps: Steps {
      if climbs_within(directory, chart, orphan, next, to, steps.count) {
        climbs(directory, chart, orphan, from, to)
      }
    } by {
      climbs_in(directory, chart, orphan, from, to, Steps { count: max(steps.count, 0) + 1 })
    }
  }
}

spec fn passes_only_leavers(
  list: StaffList,
  directory: Directory,
  from: PersonId?,
  to: PersonId?,
) -> Bool {
  every chart: Chart {
    every orphan: PersonId {
      if is_within(chart, list) { climbs(directory, chart, orphan, from, to) }
    }
  }
}

spec fn Leavers.is_right(self, list: StaffList, directory: Directory) -> Bool {
  every id, nearest in @nearest { passes_only_leavers(list, directory, id, nearest) }
}

proof fn passes_one_leaver(list: StaffList, directory: Directory, id: PersonId) {
  require not list.has(id)
  claim passes_only_leavers(list, directory, id, directory.person(id)?.manager)

  prove every chart: Chart {
    every orphan: PersonId {
      if is_within(chart, list) {
        climbs(directory, chart, orphan, id, directory.person(id)?.manager)
      }
    }
  } by {
    climbs_one(directory, chart, orphan, id)
  }
}

proof fn passes_more_leavers(
  list: StaffList,
  directory: Directory,
  from: PersonId?,
  middle: PersonId?,
  to: PersonId?,
) {
  about passes_only_leavers(list, directory, from, middle),
    passes_only_leavers(list, directory, middle, to)
  claim if passes_only_leavers(list, directory, from, middle)
      and passes_only_leavers(list, directory, middle, to) {
    passes_only_leavers(list, directory, from, to)
  }

  prove every chart: Chart {
    every orphan: PersonId {
      if climbs(directory, chart, orphan, from, middle)
          and climbs(directory, chart, orphan, middle, to) {
        climbs(directory, chart, orphan, from, to)
      }
    }
  } by {
    climbs_on(directory, chart, orphan, from, middle, to)
  }
}

// ## Passing over those who are now below the orphan

spec fn passes_over(
  list: StaffList,
  directory: Directory,
  managers: Map<PersonId, PersonId>,
  orphan: PersonId,
  from: PersonId?,
  to: PersonId?,
) -> Bool {
  every chart: Chart {
    if is_within(chart, list) and has_lines(chart, managers) {
      climbs(directory, chart, orphan, from, to)
    }
  }
}

spec fn are_right(
  detours: Map<PersonId, Detour>,
  list: StaffList,
  directory: Directory,
  managers: Map<PersonId, PersonId>,
) -> Bool {
  every id, it in detours {
    passes_over(list, directory, managers, it.orphan, id, it.found)
  }
}

proof fn passes_one_report(
  list: StaffList,
  directory: Directory,
  managers: Map<PersonId, PersonId>,
  orphan: PersonId,
  id: PersonId,
) {
  require ends_up_below(managers, id, orphan)
  claim passes_over(list, directory, managers, orphan, id, directory.person(id)?.manager)

  prove every chart: Chart {
    if has_lines(chart, managers) {
      climbs(directory, chart, orphan, id, directory.person(id)?.manager)
    }
  } by {
    climbs_one(directory, chart, orphan, id)
  }
}

proof fn passes_over_more(
  list: StaffList,
  directory: Directory,
  managers: Map<PersonId, PersonId>,
  orphan: PersonId,
  from: PersonId?,
  middle: PersonId?,
  to: PersonId?,
) {
  about passes_over(list, directory, managers, orphan, from, middle),
    passes_over(list, directory, managers, orphan, middle, to)
  claim if passes_over(list, directory, managers, orphan, from, middle)
      and passes_over(list, directory, managers, orphan, middle, to) {
    passes_over(list, directory, managers, orphan, from, to)
  }

  prove every chart: Chart {
    if climbs(directory, chart, orphan, from, middle)
        and climbs(directory, chart, orphan, middle, to) {
      climbs(directory, chart, orphan, from, to)
    }
  } by {
    climbs_on(directory, chart, orphan, from, middle, to)
  }
}

proof fn follows_detour(
  list: StaffList,
  directory: Directory,
  managers: Map<PersonId, PersonId>,
  orphan: PersonId,
  id: PersonId,
  detour: Detour,
) {
  require passes_over(list, directory, managers, detour.orphan, id, detour.found)
  require ends_up_below(managers, detour.orphan, orphan)
  claim passes_over(list, directory, managers, orphan, id, detour.found)

  prove every chart: Chart {
    every steps: Steps {
      if chart.is_at_or_below(detour.orphan, orphan)
          and climbs_within(directory, chart, detour.orphan, id, detour.found, steps.count) {
        climbs_within(directory, chart, orphan, id, detour.found, steps.count)
      }
    }
  } by {
    climbs_for_superior(directory, chart, detour.orphan, orphan, id, detour.found, steps.count)
  }
}

proof fn climbs_for_superior(
  directory: Directory,
  chart: Chart,
  low: PersonId,
  high: PersonId,
  from: PersonId?,
  to: PersonId?,
  count: Int,
) {
  require chart.is_at_or_below(low, high), climbs_within(directory, chart, low, from, to, count)
  claim climbs_within(directory, chart, high, from, to, count)
  decreases max(count, 0)

  if from != to and from is some(id) {
    below_carries_up(chart, id, low, high)
    climbs_for_superior(directory, chart, low, high, directory.person(id)?.manager, to, count - 1)
  }
}
