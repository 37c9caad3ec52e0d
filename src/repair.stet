// Turns a staff list into a chart, by finding a manager for each orphan: someone other than the top
// person whose manager is blank, or isn't on the list. That's their assigned one if the assignment
// lasts, and otherwise a provisional one.
part proofs/repair

import ./chart { Chart }
import ./directory { Directory, Steps }
import ./ending
import ./person { Listing, PersonId }
import ./staff_list { BadList, StaffList }

// The manager that the list gives someone, unless they're an orphan or the top.
spec fn listed_manager(list: StaffList, id: PersonId) -> PersonId? {
  manager = try list.get(id)?.manager
  if list.has(manager) { manager } else { none }
}

// Where an orphan's search begins, if the list gives `named` as their manager.
spec fn start_of_search(directory: Directory, id: PersonId, named: PersonId?) -> PersonId? {
  known = if named is some(it) and directory.person(it) is not none { named } else { none }
  was = directory.active.get(id) else return known
  if known is none or named == was.listing.manager { was.manager } else { named }
}

// Whether going up the old tree from `from` comes to `to`, and passes over only those who have left
// or are now below the orphan. Above the old top is none.
spec fn climbs_within(
  directory: Directory,
  chart: Chart,
  orphan: PersonId,
  from: PersonId?,
  to: PersonId?,
  steps: Int,
) -> Bool {
  if from == to { return true }
  if steps <= 0 { return false }
  from is some(passed)
    and (not chart.people.has(passed) or chart.is_at_or_below(passed, orphan))
    and climbs_within(directory, chart, orphan, directory.person(passed)?.manager, to, steps - 1)
}

spec fn climbs(
  directory: Directory,
  chart: Chart,
  orphan: PersonId,
  from: PersonId?,
  to: PersonId?,
) -> Bool {
  any steps: Steps {
    climbs_within(directory, chart, orphan, from, to, steps.count)
  }
}

// Whether `manager` is the nearest remaining one above an orphan, or the top if there's nobody.
spec fn is_nearest(
  directory: Directory,
  chart: Chart,
  orphan: PersonId,
  named: PersonId?,
  manager: PersonId,
) -> Bool {
  start = start_of_search(directory, orphan, named)
  climbs(directory, chart, orphan, start, manager)
    or (manager == chart.top and climbs(directory, chart, orphan, start, none))
}

// Everyone whose listed manager is in the chart reports to them. Apart from the top person, the
// others are orphans. Unless they're assigned, they have a provisional manager, who is the nearest
// remaining one.
pub spec fn has_right_managers(chart: Chart, directory: Directory) -> Bool {
  every id, person in chart.people {
    if person.listing.manager is some(named) and chart.people.has(named) {
      person.manager == named and not person.is_assigned
    } else if not person.is_assigned {
      person.is_provisional() == (id != chart.top)
        and if person.manager is some(manager) {
          is_nearest(directory, chart, id, person.listing.manager, manager)
        }
    }
  }
}

// Whether the file's lines and the assignments put `low` below `high`, whatever the repairs are.
spec fn is_firmly_below(chart: Chart, low: PersonId, high: PersonId) -> Bool {
  every other: Chart {
    if differs_only_in_repairs(other, chart) { other.is_at_or_below(low, high) }
  }
}

spec fn differs_only_in_repairs(other: Chart, chart: Chart) -> Bool {
  every id, person in chart.people {
    person.is_provisional() or other.people.get(id)?.manager == person.manager
  }
}

// A file makes no assignment, and keeps each one unless one of the five reasons applies.
pub spec fn has_right_assignments(chart: Chart, directory: Directory) -> Bool {
  every id, person in chart.people {
    if directory.active.get(id) is some(was)
        and was.is_assigned
        and ending.first_reason(id, was, chart) is none
        and was.manager is some(manager) {
      if person.is_assigned {
        person.manager == manager
      } else {
        is_firmly_below(chart, manager, id)
      }
    } else {
      not person.is_assigned
    }
  }
}

pub fn chart_for(list: StaffList, directory: Directory) -> Chart {
  claim if succeeds {
    every id: PersonId { result.people.get(id)?.listing == list.get(id) }
  }

  claim if succeeds { has_right_managers(result, directory) }
  claim if succeeds { has_right_assignments(result, directory) }

  top = find_top(list, directory)
  var forest = listed_lines(list)
  if is_still_an_orphan(edit forest, top, list, directory) {
    fail BadList.because(
      "the top person seems to be missing: only {top} has a blank manager_id, "
        + "and it was blank before, when they weren't at the top"
    )
  }

  assigned = keep_assignments(edit forest, top, list, directory)
  spec firm = forest.managers
  attach_orphans(edit forest, top, list, directory)
  chart = Chart.from_top(top, list, forest.managers, assigned)
  if not list.all((id, _) => chart.people.has(id)) { panic("everyone was attached") }
  prove is_outcome(chart, top, list, forest.managers)
  prove every id, manager in firm {
    chart.people.get(id) is some(person)
      and person.manager == manager
      and not person.is_provisional()
  }

  prove every other: Chart {
    if differs_only_in_repairs(other, chart) { has_lines(other, firm) }
  }

  chart
}

fn listed_lines(list: StaffList) -> Forest {
  claim if succeeds {
    every id: PersonId { result.managers.get(id) == listed_manager(list, id) }
  }

  var forest = Forest {}
  for id, listing in list {
    invariant every other: PersonId {
      forest.managers.get(other)
        == if _rest.has(other) { none } else { listed_manager(list, other) }
    }

    if listing.manager is some(manager) and list.has(manager) and not forest.attach(id, manager) {
      fail BadList.because("the managers above {id} lead back to {id}")
    }
  }

  forest
}

// Attaches those whose assignments last, and returns them.
fn keep_assignments(
  edit forest: Forest,
  top: PersonId,
  list: StaffList,
  directory: Directory,
) -> Set<PersonId> {
  proved require every id: PersonId { forest.managers.get(id) == listed_manager(list, id) }
  claim adds_assignments(forest.managers, result, top, list, directory)
  claim every id: PersonId {
    is_settled(id, forest.managers, result, top, list, directory)
  }

  var kept = Set<PersonId>()
  ids = directory.active.keys().filter(id => directory.active[id].is_assigned).sorted()
  for done, id in ids {
    invariant adds_assignments(forest.managers, kept, top, list, directory)
    invariant every other in ids[done..] { not kept.has(other) }
    invariant every other in ids[..done] {
      is_settled(other, forest.managers, kept, top, list, directory)
    }

    spec earlier = forest.managers
    was = directory.active[id]
    if ending.by_file(was, list.get(id), id == top, it => list.has(it)) is not none { continue }
    if was.manager is some(manager) and forest.attach(id, manager) { kept.add(id) }
    prove every chart: Chart {
      if has_lines(chart, forest.managers) { has_lines(chart, earlier) }
    }
  }

  kept
}

fn attach_orphans(edit forest: Forest, top: PersonId, list: StaffList, directory: Directory) {
  claim every id, manager in (old forest).managers { forest.managers.get(id) == manager }
  claim every id, manager in forest.managers {
    (old forest).managers.has(id)
      or (list.has(id) and is_repaired(id, manager, top, list, directory, forest.managers))
  }

  // One orphan's new manager can rule out another's, so the file's order mustn't decide who's
  // first.
  orphans = list.keys().filter(id => id != top and not forest.managers.has(id)).sorted()
  var leavers = Leavers {}, detours = Map<PersonId, Detour>()
  for done, id in orphans {
    invariant leavers.is_right(list, directory)
    invariant are_right(detours, list, directory, forest.managers)
    invariant every other in orphans[done..] { not forest.managers.has(other) }
    invariant every other, manager in (old forest).managers {
      forest.managers.get(other) == manager
    }

    invariant every other, manager in forest.managers {
      (old forest).managers.has(other)
        or (list.has(other) and is_repaired(other, manager, top, list, directory, forest.managers))
    }

    spec earlier = forest.managers
    nearest = find_nearest(edit forest, edit leavers, edit detours, id, list, directory)
    if not forest.attach(id, nearest else top) { panic("that manager isn't below the orphan") }
    prove every chart: Chart {
      if has_lines(chart, forest.managers) { has_lines(chart, earlier) }
    }
  }
}

// The latest search to pass over someone: whose it was, and whom it found.
data Detour { orphan: PersonId, found: PersonId? }

// Returns the nearest remaining manager above an orphan who isn't now below them.
fn find_nearest(
  edit forest: Forest,
  edit leavers: Leavers,
  edit detours: Map<PersonId, Detour>,
  orphan: PersonId,
  list: StaffList,
  directory: Directory,
) -> PersonId? {
  proved require leavers.is_right(list, directory)
  proved require are_right(detours, list, directory, forest.managers)
  claim identical(forest.managers, (old forest).managers)
  claim leavers.is_right(list, directory) and are_right(detours, list, directory, forest.managers)
  claim passes_over(
    list,
    directory,
    forest.managers,
    orphan,
    start_of_search(directory, orphan, list.get(orphan)?.manager),
    result,
  )

  start = first_candidate(orphan, list[orphan], directory)
  prove start == start_of_search(directory, orphan, list[orphan].manager)
  var candidate = leavers.skip(start, list, directory), passed = List<PersonId>()
  spec lines = forest.managers
  while candidate is some(id) and forest.root_above(id) == orphan {
    invariant identical(forest.managers, lines)
    invariant passes_over(list, directory, lines, orphan, start, candidate)
    invariant every lower in passed {
      passes_over(list, directory, lines, orphan, lower, candidate)
    }

    passed.push(id)

    // Whoever was below an earlier orphan is below this one too, if that orphan is.
    if detours.get(id) is some(detour) and forest.root_above(detour.orphan) == orphan {
      proof follows_detour(list, directory, lines, orphan, id, detour)
      candidate = detour.found
    } else {
      proof passes_one_report(list, directory, lines, orphan, id)
      above = directory.last_manager(id)
      candidate = leavers.skip(above, list, directory)
      prove passes_over(list, directory, lines, orphan, above, candidate)
    }
  }

  for id in passed { detours[id] = Detour { orphan, found: candidate } }

  candidate
}

// The top is the one person without a manager. If there are several, the current top stays.
fn find_top(list: StaffList, directory: Directory) -> PersonId {
  unmanaged = list.keys().filter(id => list[id].manager is none)
  if unmanaged is [only] { return only }
  if unmanaged.is_empty() {
    fail BadList.because("nobody is at the top: one person must have a blank manager_id")
  }

  unmanaged.first_where(id => directory.active.get(id) is some(person) and person.manager is none)
    else fail BadList.because(
      "it's unclear who is at the top: {unmanaged.size} people have a blank manager_id, "
        + "such as {unmanaged[0]} and {unmanaged[1]}"
    )
}

// A blank that was repaired last time doesn't make someone the top, so long as one of their
// managers remains, and the list doesn't put that manager below them.
fn is_still_an_orphan(
  edit forest: Forest,
  id: PersonId,
  list: StaffList,
  directory: Directory,
) -> Bool {
  claim identical(forest.managers, (old forest).managers)

  was = directory.active.get(id) else return false
  var leavers = Leavers {}, detours = Map<PersonId, Detour>()
  was.listing.manager is none
    and find_nearest(edit forest, edit leavers, edit detours, id, list, directory) is not none
}

// Where the search up the old tree begins. That's at the manager whom the list names, if that's
// news and we know where they stood, and otherwise at the orphan's current manager. So a list
// that's sent again leaves each orphan where they are.
fn first_candidate(id: PersonId, listing: Listing, directory: Directory) -> PersonId? {
  current = directory.active.get(id)
  is_news = current?.listing.manager != listing.manager
  if is_news and listing.manager is some(named) and directory.knows(named) { return named }
  current?.manager
}

// The reporting lines so far. `shortcuts` leads from each of the same people to someone higher up
// in their tree, and keeps the search for a loop fast however deep that is.
type Forest {
  managers: Map<PersonId, PersonId> = Map(),
  shortcuts: Map<PersonId, PersonId> = Map(),
}
  claim every id, higher in @shortcuts { ends_up_below(@managers, id, higher) }

// Gives a manager to someone who has none yet. Returns false if that would make a loop.
fn Forest.attach(edit self, id: PersonId, manager: PersonId) -> Bool {
  proved require not @managers.has(id)
  claim if result {
    every other: PersonId {
      @managers.get(other) == if other == id { some(manager) } else { (old @managers).get(other) }
    }
  } else {
    identical(@managers, old @managers) and ends_up_below(@managers, manager, id)
  }

  root = @root_above(manager)
  if root == id { return false }
  @managers[id] = manager
  prove every chart: Chart {
    if has_lines(chart, @managers) { has_lines(chart, old @managers) }
  }

  @shortcuts[id] = root
  true
}

fn Forest.root_above(edit self, id: PersonId) -> PersonId {
  claim identical(@managers, old @managers) and ends_up_below(@managers, id, result)

  var at = id, passed = List<PersonId>()
  while @shortcuts.get(at) is some(higher) {
    invariant every lower in passed { ends_up_below(@managers, lower, at) }

    passed.push(replace(edit at, higher))
  }

  for each_id in passed { @shortcuts[each_id] = at }

  at
}

// For each person who's missing from the list, the nearest one above them who's on it, once found.
type Leavers { nearest: Map<PersonId, PersonId?> = Map() }

// Returns the first person who's on the list, going up the old tree from `start` itself.
fn Leavers.skip(edit self, start: PersonId?, list: StaffList, directory: Directory) -> PersonId? {
  proved require @is_right(list, directory)
  claim @is_right(list, directory) and passes_only_leavers(list, directory, start, result)

  var at = start, passed = List<PersonId>()
  while at is some(id) and not list.has(id) {
    invariant passes_only_leavers(list, directory, start, at)
    invariant every lower in passed { passes_only_leavers(list, directory, lower, at) }

    passed.push(id)
    proof passes_one_leaver(list, directory, id)
    at = @nearest.get(id) else directory.last_manager(id)
  }

  for id in passed { @nearest[id] = at }

  at
}
