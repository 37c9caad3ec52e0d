// A snapshot's report, which tells those who review it how its chart differs from the directory.
part proofs/changes

import json { Json }
import ./chart { Chart }
import ./directory { Directory }
import ./ending { Ending }
import ./moves { Move }
import ./person { Person, PersonId }
import ./snapshot { Kind }

// A report. "Changes" is the name that it's saved under and has in its route, and it's a report
// everywhere else.
pub data Changes {
  hires: List<Position> = [],
  rehires: List<Position> = [],
  departures: List<Position> = [],
  moves: List<TeamMove> = [],
  updates: List<Update> = [],
  provisional: List<ProvisionalLine> = [],  // All that there would be, and not just the new ones.
  assigned: List<Assignment> = [],          // Just those that are new, or have a new manager.
  unassigned: List<EndedAssignment> = [],
}

pub Changes is Json

pub data Position { id: Text, name: Text, department: Text, manager_id: Text? }

// `people` report directly to the managers named here. `team` are those below them who come along.
pub data TeamMove {
  from_manager_id: Text?,
  to_manager_id: Text?,
  people: List<Mover> = [],
  team: List<Mover> = [],
}

pub data Mover { id: Text, name: Text, from_department: Text, to_department: Text }
pub data Update { id: Text, field: Text, from: Text, to: Text }
pub data ProvisionalLine { id: Text, name: Text, listed_manager_id: Text?, manager_id: Text? }
pub data Assignment { id: Text, name: Text, manager_id: Text }
pub data EndedAssignment { id: Text, name: Text, manager_id: Text, reason: Ending }

// The option only covers a record's own fields, so each one that may lack a manager needs it.
pub Position is Json { writes_null = true }
pub TeamMove is Json { writes_null = true }
pub ProvisionalLine is Json { writes_null = true }

spec fn lists(movers: [Mover], id: Text) -> Bool {
  any mover in movers { mover.id == id }
}

spec fn TeamMove.has(self, id: Text) -> Bool { lists(@people, id) or lists(@team, id) }
spec fn TeamMove.is_transfer(self) -> Bool { @from_manager_id == @to_manager_id }

spec fn TeamMove.has_nobody_twice(self) -> Bool {
  every id: Text {
    @people.count(it => it.id == id) + @team.count(it => it.id == id) <= 1
  }
}

spec fn changes_department(was: Person, now: Person) -> Bool {
  was.listing.department != now.listing.department
}

// Each person's details are right, and they either make the move themselves, or keep a manager
// who's in it too.
spec fn TeamMove.is_true(self, before: Map<PersonId, Person>, after: Chart) -> Bool {
  @people.size > 0
    and @has_nobody_twice()
    and every mover in @people {
      before.get(mover.id) is some(was)
        and after.people.get(mover.id) is some(now)
        and mover.shows(was, now)
        and was.manager == @from_manager_id
        and now.manager == @to_manager_id
        and (not @is_transfer() or changes_department(was, now))
    }
    and every mover in @team {
      before.get(mover.id) is some(was)
        and after.people.get(mover.id) is some(now)
        and mover.shows(was, now)
        and was.manager == now.manager
        and now.manager is some(manager)
        and @has(manager)
        and (not @is_transfer() or changes_department(was, now))
    }
}

spec fn Mover.shows(self, was: Person, now: Person) -> Bool {
  @name == now.listing.name
    and @from_department == was.listing.department
    and @to_department == now.listing.department
}

// Whoever keeps their manager comes along in that manager's move. For a transfer, that's only if
// they change department too.
spec fn TeamMove.is_whole(self, before: Map<PersonId, Person>, after: Chart) -> Bool {
  every id, now in after.people {
    if before.get(id) is some(was)
        and was.manager == now.manager
        and now.manager is some(manager)
        and @has(manager)
        and (not @is_transfer() or changes_department(was, now)) {
      lists(@team, id)
    }
  }
}

// Whether two moves have nobody in common, and go different ways.
spec fn TeamMove.is_apart_from(self, other: TeamMove) -> Bool {
  every id: Text { not (@has(id) and other.has(id)) }
    and (@from_manager_id != other.from_manager_id
      or @to_manager_id != other.to_manager_id
      or (@is_transfer() and every mine in @people {
        every theirs in other.people { mine.to_department != theirs.to_department }
      }))
}

// Everyone who has a new manager or department is in a move, and each move is true, whole and apart
// from the others.
pub spec fn are_the_moves(report: [TeamMove], before: Map<PersonId, Person>, after: Chart) -> Bool {
  every move in report { move.is_true(before, after) and move.is_whole(before, after) }
    and every j in 0..report.size {
      every i in 0..j { report[i].is_apart_from(report[j]) }
    }
    and every id, now in after.people {
      if before.get(id) is some(was)
          and (was.manager != now.manager or changes_department(was, now)) {
        any move in report { move.has(id) }
      }
    }
}

// The spec's own example. If one person gets a new manager, and nothing changes outside the team
// below them, the report has just one move, and that has just that team.
pub proof fn intact_team_is_one_move(directory: Directory, chart: Chart, lead: PersonId) {
  require moves_intact(lead, directory.active, chart)
  claim between(directory, chart, :list).moves is [move]
    and every id, _ in chart.people { move.has(id) == chart.is_at_or_below(id, lead) }

  one_move(between(directory, chart, :list).moves, lead, directory.active, chart)
}

spec fn moves_intact(lead: PersonId, before: Map<PersonId, Person>, after: Chart) -> Bool {
  after.people.has(lead) and every id, now in after.people {
    before.get(id) is some(was)
      and (was.manager != now.manager) == (id == lead)
      and (after.is_at_or_below(id, lead) or not changes_department(was, now))
  }
}

// Whether `report` has just those of `people` that are `wanted`, each once and with their details.
spec fn are_positions_of(
  report: [Position],
  people: Map<PersonId, Person>,
  wanted: fn(PersonId) -> Bool,
) -> Bool {
  every id: PersonId {
    report.count(it => it.id == id) == Int(people.has(id) and wanted(id))
  }
    and every it in report {
      people.get(it.id) is some(person)
        and it.name == person.listing.name
        and it.department == person.listing.department
        and it.manager_id == person.manager
    }
}

spec fn are_lines_of(
  report: [ProvisionalLine],
  people: Map<PersonId, Person>,
  wanted: fn(PersonId) -> Bool,
) -> Bool {
  every id: PersonId {
    report.count(it => it.id == id) == Int(people.has(id) and wanted(id))
  }
    and every it in report {
      people.get(it.id) is some(person)
        and it.name == person.listing.name
        and it.listed_manager_id == person.listing.manager
        and it.manager_id == person.manager
    }
}

spec fn is_provisional(chart: Chart, id: PersonId) -> Bool {
  chart.people.get(id) is some(person)
    and not person.is_assigned
    and person.manager != person.listing.manager
}

spec fn has_left(directory: Directory, id: PersonId) -> Bool {
  directory.former.has(id) and not directory.active.has(id)
}

// The value of a field that an Update can name.
spec fn value_of(person: Person, field: Text) -> Text? {
  match field {
    "name" => person.listing.name
    "title" => person.listing.title
    "email" => person.listing.email
    "listed_manager_id" => person.listing.manager else ""
    else => none
  }
}

spec fn is_updated(was: Person, now: Person, field: Text) -> Bool {
  value_of(was, field) != value_of(now, field)
    and (field != "listed_manager_id" or was.manager == now.manager)
}

spec fn Update.shows(self, was: Person, now: Person) -> Bool {
  is_updated(was, now, @field) and value_of(was, @field) == @from and value_of(now, @field) == @to
}

spec fn has_updates_of(report: [Update], id: Text, was: Person, now: Person) -> Bool {
  every field: Text {
    if is_updated(was, now, field) {
      any it in report { it.id == id and it.field == field }
    }
  }
}

spec fn has_no_update_twice(report: [Update]) -> Bool {
  every j in 0..report.size {
    every i in 0..j {
      report[i].id != report[j].id or report[i].field != report[j].field
    }
  }
}

// Whether `report` has just the updates of those who are `wanted`, each once.
spec fn are_updates_of(
  report: [Update],
  before: Map<PersonId, Person>,
  after: Chart,
  wanted: fn(PersonId) -> Bool,
) -> Bool {
  every it in report {
    before.get(it.id) is some(was)
      and wanted(it.id)
      and after.people.get(it.id) is some(now)
      and it.shows(was, now)
  }
    and has_no_update_twice(report)
    and every id, now in after.people {
      if wanted(id) and before.get(id) is some(was) { has_updates_of(report, id, was, now) }
    }
}

spec fn is_assigned_to(people: Map<PersonId, Person>, id: Text, manager: PersonId?) -> Bool {
  people.get(id) is some(person)
    and person.is_assigned
    and manager is not none
    and person.manager == manager
}

spec fn is_newly_assigned(before: Map<PersonId, Person>, after: Chart, id: PersonId) -> Bool {
  manager = after.people.get(id)?.manager
  before.has(id)
    and is_assigned_to(after.people, id, manager)
    and not is_assigned_to(before, id, manager)
}

// Whether `report` has just the new assignments of those who are `wanted`, each once.
spec fn are_assignments_of(
  report: [Assignment],
  before: Map<PersonId, Person>,
  after: Chart,
  wanted: fn(PersonId) -> Bool,
) -> Bool {
  every id: PersonId {
    report.count(it => it.id == id) == Int(wanted(id) and is_newly_assigned(before, after, id))
  }
    and every it in report {
      after.people.get(it.id) is some(now)
        and it.name == now.listing.name
        and now.manager == it.manager_id
    }
}

spec fn is_unassigned(before: Map<PersonId, Person>, after: Chart, id: PersonId) -> Bool {
  is_assigned_to(before, id, before.get(id)?.manager) and after.people.get(id)?.is_assigned != true
}

// The same for those that end, each with its reason.
spec fn are_endings_of(
  report: [EndedAssignment],
  before: Map<PersonId, Person>,
  after: Chart,
  kind: Kind,
  wanted: fn(PersonId) -> Bool,
) -> Bool {
  every id: PersonId {
    report.count(it => it.id == id) == Int(wanted(id) and is_unassigned(before, after, id))
  }
    and every it in report {
      before.get(it.id) is some(was)
        and it.name == was.listing.name
        and was.manager == it.manager_id
        and match kind {
          :list => it.reason == (ending.first_reason(it.id, was, after) else :loop)
          :assignments => it.reason is :withdrawn
        }
    }
}

pub spec fn Changes.describe(self, directory: Directory, chart: Chart, kind: Kind) -> Bool {
  are_positions_of(@hires, chart.people, id => directory.person(id) is none)
    and are_positions_of(@rehires, chart.people, id => has_left(directory, id))
    and are_positions_of(@departures, directory.active, id => not chart.people.has(id))
    and are_the_moves(@moves, directory.active, chart)
    and are_updates_of(@updates, directory.active, chart, _ => true)
    and are_lines_of(@provisional, chart.people, id => is_provisional(chart, id))
    and are_assignments_of(@assigned, directory.active, chart, _ => true)
    and are_endings_of(@unassigned, directory.active, chart, kind, _ => true)
}

pub fn between(directory: Directory, chart: Chart, kind: Kind) -> Changes {
  claim result.describe(directory, chart, kind)

  var report = Changes { moves: team_moves(directory.active, chart) }
  for id, person in chart.people {
    invariant are_positions_of(
      report.hires,
      chart.people,
      it => not _rest.has(it) and directory.person(it) is none,
    )
    invariant are_positions_of(
      report.rehires,
      chart.people,
      it => not _rest.has(it) and has_left(directory, it),
    )
    invariant are_lines_of(
      report.provisional,
      chart.people,
      it => not _rest.has(it) and is_provisional(chart, it),
    )

    invariant are_updates_of(report.updates, directory.active, chart, it => not _rest.has(it))

    if directory.active.get(id) is some(was) {
      report.updates.append(updates(id, was, person))
    } else if directory.former.has(id) {
      report.rehires.push(Position(id, person))
    } else {
      report.hires.push(Position(id, person))
    }

    if person.is_provisional() { report.provisional.push(ProvisionalLine(id, person)) }
  }

  for id, person in directory.active {
    invariant are_positions_of(
      report.departures,
      directory.active,
      it => not _rest.has(it) and not chart.people.has(it),
    )

    if not chart.people.has(id) { report.departures.push(Position(id, person)) }
  }

  report.assigned = new_assignments(directory.active, chart)
  report.unassigned = ended_assignments(directory.active, chart, kind)
  report
}

fn new_assignments(before: Map<PersonId, Person>, after: Chart) -> List<Assignment> {
  claim are_assignments_of(result, before, after, _ => true)

  var found = List<Assignment>()
  for id, was in before {
    invariant are_assignments_of(found, before, after, it => not _rest.has(it))

    now = after.people.get(id) else continue
    if now.assigned_manager() is some(manager_id) and was.assigned_manager() != manager_id {
      found.push(Assignment { id, name: now.listing.name, manager_id })
    }
  }

  found
}

fn ended_assignments(
  before: Map<PersonId, Person>,
  after: Chart,
  kind: Kind,
) -> List<EndedAssignment> {
  claim are_endings_of(result, before, after, kind, _ => true)

  var found = List<EndedAssignment>()
  for id, was in before {
    invariant are_endings_of(found, before, after, kind, it => not _rest.has(it))

    manager_id = was.assigned_manager() else continue
    now = after.people.get(id)
    if now?.is_assigned == true { continue }
    reason: Ending = match kind {
      :list =>
        ending.by_file(was, now?.listing, id == after.top, it => after.people.has(it)) else :loop
      :assignments => :withdrawn
    }

    found.push(EndedAssignment { id, name: was.listing.name, manager_id, reason })
  }

  found
}

fn Position.new(id: Str, person: Person) -> Position {
  listing = person.listing
  Position { id, name: listing.name, department: listing.department, manager_id: person.manager }
}

fn ProvisionalLine.new(id: Str, person: Person) -> ProvisionalLine {
  listing = person.listing
  ProvisionalLine {
    id,
    name: listing.name,
    listed_manager_id: listing.manager,
    manager_id: person.manager,
  }
}

fn team_moves(before: Map<PersonId, Person>, after: Chart) -> List<TeamMove> {
  claim are_the_moves(result, before, after)

  found = moves.find(before, after)
  grouped = group(found, before, after)
  proof groups_are_the_moves(grouped, found, before, after)
  grouped.values()
}

fn group(
  found: Map<PersonId, Move>,
  before: Map<PersonId, Person>,
  after: Chart,
) -> Map<Move, TeamMove> {
  claim every move, entry in result { is_group(entry, move, found, before, after) }
  claim every id, move in found { result.get(move) is some(entry) and entry.has(id) }

  var grouped = Map<Move, TeamMove>()
  for id, move in found {
    invariant every key, entry in grouped { is_group(entry, key, found, before, after) }
    invariant every other, key in found {
      _rest.has(other) or (grouped.get(key) is some(entry) and entry.has(other))
    }

    invariant every _, entry in grouped {
      every other: PersonId { not (_rest.has(other) and entry.has(other)) }
    }

    was = before[id]
    person = after.people[id]
    mover = Mover {
      id,
      name: person.listing.name,
      from_department: was.listing.department,
      to_department: person.listing.department,
    }

    edit entry = grouped.get_or_insert(move, TeamMove(move))
    if person.manager == entry.to_manager_id {
      entry.people.push(mover)
    } else {
      entry.team.push(mover)
    }
  }

  grouped
}

fn TeamMove.new(move: Move) -> TeamMove {
  match move {
    :new_manager(from, to) => TeamMove { from_manager_id: from, to_manager_id: to }
    :transfer(manager, _) => TeamMove { from_manager_id: manager, to_manager_id: manager }
  }
}

fn updates(id: Str, before: Person, after: Person) -> List<Update> {
  claim every it in result { it.id == id and it.shows(before, after) }
  claim has_updates_of(result, id, before, after) and has_no_update_twice(result)

  var found = List<Update>()
  compare = [
    ("name", before.listing.name[..], after.listing.name[..]),
    ("title", before.listing.title[..], after.listing.title[..]),
    ("email", before.listing.email[..], after.listing.email[..]),
  ]

  for (field, from, to) in compare {
    if from != to { found.push(Update { id, field, from, to }) }
  }

  // A new listed manager is no move if the person's real one is the same, as when a provisional
  // line is confirmed.
  if before.manager == after.manager and before.listing.manager != after.listing.manager {
    (from, to) = (before.listing.manager else "", after.listing.manager else "")
    found.push(Update { id, field: "listed_manager_id", from, to })
  }

  found
}
