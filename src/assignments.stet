// Turns an administrator's assignments into a chart: the directory, with just those lines changed.
import json { Json }
import ./chart { Chart }
import ./directory { Directory }
import ./person { Listing, Person, PersonId }

const max_problems = 100

// An entry with no manager is a withdrawal. The ids are as they were sent, and may be nobody's.
pub data Entry { id: Text, manager: Text? }

pub type Reason = repeated | not_active | not_provisional | not_assigned | manager_not_active | loop
pub data Problem is Json { id: Text, reason: Reason }
pub data BadAssignments { problems: List<Problem> }

fn BadAssignments.new(reasons: Map<Text, Reason>) -> BadAssignments {
  ids = reasons.keys().sorted()
  BadAssignments {
    problems: ids.first_items(max_problems).map(id => Problem { id, reason: reasons[id] }),
  }
}

spec fn has_same_line(was: Person, now: Person) -> Bool {
  now.manager == was.manager and now.is_assigned == was.is_assigned
}

// The chart has the same people, with the same details. A line only changes for someone who was
// provisional or assigned, and they're then assigned, or else stay where they were.
pub spec fn changes_only_lines(chart: Chart, directory: Directory) -> Bool {
  every id: PersonId {
    chart.people.get(id)?.listing == directory.active.get(id)?.listing
  }
    and every id, now in chart.people {
      directory.active.get(id) is some(was)
        and (has_same_line(was, now)
          or ((was.is_assigned or was.manager != was.listing.manager)
            and if now.is_assigned { now.manager is not none } else { now.manager == was.manager }))
    }
}

// Each entry has its way, and nobody else's line changes.
pub spec fn follows_entries(chart: Chart, directory: Directory, entries: [Entry]) -> Bool {
  every entry in entries {
    directory.active.get(entry.id) is some(was)
      and chart.people.get(entry.id) is some(now)
      and match entry.manager {
        some(manager) => now.is_assigned and now.manager == manager
        none => not now.is_assigned and now.manager == was.manager
      }
  }
    and every id, now in chart.people {
      (directory.active.get(id) is some(was) and has_same_line(was, now))
        or any entry in entries { entry.id == id }
    }
}

pub fn chart_for(entries: [Entry], directory: Directory) -> Chart {
  claim if succeeds { changes_only_lines(result, directory) }
  claim if succeeds { follows_entries(result, directory, entries) }

  wanted = checked(entries, directory.active)
  var listings = Map<PersonId, Listing>(), managers = Map<PersonId, PersonId>()
  var assigned = Set<PersonId>()
  for id, person in directory.active {
    invariant every other: PersonId {
      if directory.active.get(other) is some(was) and not _rest.has(other) {
        listings.get(other) == was.listing and match wanted.get(other) {
          some(some(manager)) => managers.get(other) == manager and assigned.has(other)
          some(none) => managers.get(other) == was.manager and not assigned.has(other)
          none => managers.get(other) == was.manager and assigned.has(other) == was.is_assigned
        }
      } else {
        not listings.has(other) and not managers.has(other) and not assigned.has(other)
      }
    }

    listings[id] = person.listing
    if wanted.get(id) is some(some(manager)) {
      managers[id] = manager
      assigned.add(id)
    } else {
      if person.manager is some(manager) { managers[id] = manager }
      if person.is_assigned and not wanted.has(id) { assigned.add(id) }
    }
  }

  // The directory is a tree, so every loop has someone with an entry.
  looped = people_in_loops(managers).filter(id => wanted.has(id))
  if not looped.is_empty() {
    fail BadAssignments(Map.of(looped, id => (Text(id), Reason.loop)))
  }

  top = listings.keys().first_where(id => not managers.has(id)) else panic("there is a top person")
  chart = Chart.from_top(top, listings, managers, assigned)
  if not listings.all((id, _) => chart.people.has(id)) { panic("everyone leads to the top") }
  chart
}

spec fn are_wanted(
  entries: [Entry],
  wanted: Map<Text, PersonId?>,
  people: Map<PersonId, Person>,
) -> Bool {
  every entry in entries {
    wanted.get(entry.id) is some(manager) and manager == entry.manager
  }
    and every id, _ in wanted {
      people.get(id) is some(was)
        and (was.is_assigned or was.manager != was.listing.manager)
        and any entry in entries { entry.id == id }
    }
}

// Returns the manager that each entry asks for, by its person's id.
fn checked(entries: [Entry], people: Map<PersonId, Person>) -> Map<Text, PersonId?> {
  claim if succeeds { are_wanted(entries, result, people) }

  var wanted = Map<Text, PersonId?>(), reasons = Map<Text, Reason>()
  for done, entry in entries {
    invariant if reasons.is_empty() { are_wanted(entries[..done], wanted, people) }

    if wanted.has(entry.id) or reasons.has(entry.id) {
      reasons[entry.id] = :repeated
    } else if reason_to_refuse(entry, people) is some(reason) {
      reasons[entry.id] = reason
    } else {
      wanted[entry.id] = entry.manager.map(id => PersonId(id))
    }
  }

  if not reasons.is_empty() { fail BadAssignments(reasons) }
  wanted
}

fn reason_to_refuse(entry: Entry, people: Map<PersonId, Person>) -> Reason? {
  person = people.get(entry.id) else return :not_active
  if not person.is_provisional() and not person.is_assigned { return :not_provisional }
  match entry.manager {
    none => if person.is_assigned { none } else { :not_assigned }
    some(manager) => if people.has(manager) { none } else { :manager_not_active }
  }
}

// Those whose managers lead back to them. Each walk up the chain stops where any has been before.
fn people_in_loops(managers: Map<PersonId, PersonId>) -> List<PersonId> {
  var visited = Set<PersonId>(), looped = List<PersonId>()
  for start, _ in managers {
    var at = start, walk = List<PersonId>()
    while not visited.has(at) and managers.get(at) is some(manager) {
      visited.add(at)
      walk.push(replace(edit at, manager))
    }

    if walk.find(at) is some(first) { looped.extend(walk[first..]) }
  }

  looped
}
