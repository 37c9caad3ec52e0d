// Describes how a new chart differs from the directory, for the people who review it.
import json { Json }
import ./chart { Chart }
import ./directory { Directory }
import ./moves { Move }
import ./person { Person, PersonId }

pub data Changes {
  hires: List<Position> = [],
  rehires: List<Position> = [],
  departures: List<Position> = [],
  moves: List<TeamMove> = [],
  updates: List<Update> = [],
  provisional: List<ProvisionalLine> = [],  // All that there would be, and not just the new ones.
}

pub Changes is Json

pub data Position { id: Text, name: Text, department: Text, manager_id: Text? }

// `people` report directly to the managers named here. `team` are those below them who come along.
pub data TeamMove {
  from_manager_id: Text?,
  to_manager_id: Text?,
  people: List<Mover> = [],
  team: List<Mover> = [],
}

pub data Mover { id: Text, name: Text, from_department: Text, to_department: Text }
pub data Update { id: Text, field: Text, from: Text, to: Text }
pub data ProvisionalLine { id: Text, name: Text, listed_manager_id: Text?, manager_id: Text? }

// The option only covers a record's own fields, so each one that may lack a manager needs it.
pub Position is Json { writes_null = true }
pub TeamMove is Json { writes_null = true }
pub ProvisionalLine is Json { writes_null = true }

pub fn between(directory: Directory, chart: Chart) -> Changes {
  var changes = Changes { moves: team_moves(directory.active, chart) }
  for id, person in chart.people {
    if directory.active.get(id) is some(was) {
      changes.updates.append(updates(id, was, person))
    } else if directory.former.has(id) {
      changes.rehires.push(Position(id, person))
    } else {
      changes.hires.push(Position(id, person))
    }

    if person.is_provisional() { changes.provisional.push(ProvisionalLine(id, person)) }
  }

  for id, person in directory.active {
    if not chart.people.has(id) { changes.departures.push(Position(id, person)) }
  }

  changes
}

fn Position.new(id: Str, person: Person) -> Position {
  listing = person.listing
  Position { id, name: listing.name, department: listing.department, manager_id: person.manager }
}

fn ProvisionalLine.new(id: Str, person: Person) -> ProvisionalLine {
  listing = person.listing
  ProvisionalLine {
    id,
    name: listing.name,
    listed_manager_id: listing.manager,
    manager_id: person.manager,
  }
}

fn team_moves(before: Map<PersonId, Person>, after: Chart) -> List<TeamMove> {
  found = moves.find(before, after)
  var grouped = Map<Move, TeamMove>()
  for id, move in found {
    was = before[id]
    person = after.people[id]
    mover = Mover {
      id,
      name: person.listing.name,
      from_department: was.listing.department,
      to_department: person.listing.department,
    }

    edit group = grouped.get_or_insert(move, TeamMove(move))
    if person.manager == group.to_manager_id {
      group.people.push(mover)
    } else {
      group.team.push(mover)
    }
  }

  grouped.values()
}

fn TeamMove.new(move: Move) -> TeamMove {
  match move {
    :new_manager(from, to) => TeamMove { from_manager_id: from, to_manager_id: to }
    :transfer(manager, _) => TeamMove { from_manager_id: manager, to_manager_id: manager }
  }
}

fn updates(id: Str, before: Person, after: Person) -> List<Update> {
  var found = List<Update>()
  compare = [
    ("name", before.listing.name[..], after.listing.name[..]),
    ("title", before.listing.title[..], after.listing.title[..]),
    ("email", before.listing.email[..], after.listing.email[..]),
  ]

  for (field, from, to) in compare {
    if from != to { found.push(Update { id, field, from, to }) }
  }

  // A new listed manager is no move if the person's real one is the same, as when a provisional
  // line is confirmed.
  if before.manager == after.manager and before.listing.manager != after.listing.manager {
    (from, to) = (before.listing.manager else "", after.listing.manager else "")
    found.push(Update { id, field: "listed_manager_id", from, to })
  }

  found
}
