// Turns a staff list into a chart, by finding a provisional manager for each orphan: someone other
// than the top person whose manager is blank, or isn't on the list.
import ./chart { Chart }
import ./directory { Directory }
import ./person { Listing, PersonId }
import ./staff_list { BadList, StaffList }

// The manager that the list gives someone, unless they're an orphan or the top.
spec fn listed_manager(list: StaffList, id: PersonId) -> PersonId? {
  manager = try list.get(id)?.manager
  if list.has(manager) { manager } else { none }
}

spec fn follows_list(forest: Forest, list: StaffList, id: PersonId) -> Bool {
  listed_manager(list, id) is none or forest.managers.get(id) == listed_manager(list, id)
}

pub fn chart_for(list: StaffList, directory: Directory) -> Chart {
  claim if succeeds {
    every id: PersonId { result.people.get(id)?.listing == list.get(id) }
  }

  claim if succeeds {
    every _, person in result.people {
      if person.listing.manager is some(manager) and list.has(manager) { person.manager == manager }
    }
  }

  top = find_top(list, directory)
  var forest = Forest {}, orphans = List<PersonId>()
  for id, listing in list {
    invariant every other, _ in list { _rest.has(other) or follows_list(forest, list, other) }
    invariant every other in orphans { listed_manager(list, other) is none }

    if listing.manager is some(manager) and list.has(manager) {
      if not forest.attach(id, manager) {
        fail BadList.because("the managers above {id} lead back to {id}")
      }
    } else if id != top {
      orphans.push(id)
    }
  }

  // One orphan's new manager can rule out another's, so the file's order mustn't decide who's
  // first.
  var leavers = Leavers {}
  for id in orphans.sorted() {
    invariant every other, _ in list { follows_list(forest, list, other) }

    var candidate = leavers.skip(first_candidate(id, list[id], directory), list, directory)
    while candidate is some(manager) and not forest.attach(id, manager) {
      invariant every other, _ in list { follows_list(forest, list, other) }

      candidate = leavers.skip(directory.last_manager(manager), list, directory)
    }

    if candidate is none and not forest.attach(id, top) { panic("the top is below nobody") }
  }

  chart = Chart.from_top(top, list, forest.managers)
  if not list.all((id, _) => chart.people.has(id)) { panic("everyone was attached") }
  chart
}

// The top is the one person without a manager. If there are several, the current top stays.
fn find_top(list: StaffList, directory: Directory) -> PersonId {
  unmanaged = list.keys().filter(id => list[id].manager is none)
  if unmanaged is [only] { return only }
  if unmanaged.is_empty() {
    fail BadList.because("nobody is at the top: one person must have a blank manager_id")
  }

  unmanaged.first_where(id => directory.active.get(id) is some(person) and person.manager is none)
    else fail BadList.because(
      "it's unclear who is at the top: {unmanaged.size} people have a blank manager_id, "
        + "such as {unmanaged[0]} and {unmanaged[1]}"
    )
}

// Where the search up the old tree begins. That's at the manager whom the list names, if that's
// news and we know where they stood, and otherwise at the orphan's current manager. So a list
// that's sent again leaves each orphan where they are.
fn first_candidate(id: PersonId, listing: Listing, directory: Directory) -> PersonId? {
  current = directory.active.get(id)
  is_news = current?.listing.manager != listing.manager
  if is_news and listing.manager is some(named) and directory.knows(named) { return named }
  current?.manager
}

// The reporting lines so far. `shortcuts` leads from each of the same people to someone higher up
// in their tree, and keeps the search for a loop fast however deep that is.
type Forest {
  managers: Map<PersonId, PersonId> = Map(),
  shortcuts: Map<PersonId, PersonId> = Map(),
}

// Gives a manager to someone who has none yet. Returns false if that would make a loop.
fn Forest.attach(edit self, id: PersonId, manager: PersonId) -> Bool {
  root = @root_above(manager)
  if root == id { return false }
  @managers[id] = manager
  @shortcuts[id] = root
  true
}

fn Forest.root_above(edit self, id: PersonId) -> PersonId {
  var at = id, passed = List<PersonId>()
  while @shortcuts.get(at) is some(higher) { passed.push(replace(edit at, higher)) }

  for each_id in passed { @shortcuts[each_id] = at }
  at
}

// For each person who's missing from the list, the nearest one above them who's on it, once found.
type Leavers { nearest: Map<PersonId, PersonId?> = Map() }

// Returns the first person who's on the list, going up the old tree from `start` itself.
fn Leavers.skip(edit self, start: PersonId?, list: StaffList, directory: Directory) -> PersonId? {
  var at = start, passed = List<PersonId>()
  while at is some(id) and not list.has(id) {
    passed.push(id)
    at = @nearest.get(id) else directory.last_manager(id)
  }

  for id in passed { @nearest[id] = at }
  at
}
