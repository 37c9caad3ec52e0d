// Why grouping people by their Move gives the report that `are_the_moves` describes.
part of changes

spec fn from_of(move: Move) -> PersonId? {
  match move {
    :new_manager(from, _) => from
    :transfer(manager, _) => manager
  }
}

spec fn to_of(move: Move) -> PersonId? {
  match move {
    :new_manager(_, to) => to
    :transfer(manager, _) => manager
  }
}

// What `moves.find` claims.
spec fn is_found(found: Map<PersonId, Move>, before: Map<PersonId, Person>, after: Chart) -> Bool {
  every id, person in after.people {
    moves.is_reported(before.get(id), person, found.get(id), found)
  } and every id, _ in found { after.people.has(id) }
}

spec fn belongs(
  mover: Mover,
  leads: Bool,
  move: Move,
  found: Map<PersonId, Move>,
  before: Map<PersonId, Person>,
  after: Chart,
) -> Bool {
  found.get(mover.id) == move
    and before.get(mover.id) is some(was)
    and after.people.get(mover.id) is some(now)
    and mover.shows(was, now)
    and leads == (now.manager == to_of(move))
}

spec fn is_group(
  entry: TeamMove,
  move: Move,
  found: Map<PersonId, Move>,
  before: Map<PersonId, Person>,
  after: Chart,
) -> Bool {
  entry.from_manager_id == from_of(move)
    and entry.to_manager_id == to_of(move)
    and entry.people.size + entry.team.size > 0
    and entry.has_nobody_twice()
    and every mover in entry.people { belongs(mover, true, move, found, before, after) }
    and every mover in entry.team { belongs(mover, false, move, found, before, after) }
}

// Goes up from someone who's in a move to the person who leads them.
spec fn leader(id: PersonId, found: Map<PersonId, Move>, after: Chart) -> PersonId {
  decreases after.people.get(id)?.level else 0

  manager = after.people.get(id)?.manager else return id
  if found.get(manager) == found.get(id) { leader(manager, found, after) } else { id }
}

proof fn has_a_leader(
  id: PersonId,
  move: Move,
  found: Map<PersonId, Move>,
  before: Map<PersonId, Person>,
  after: Chart,
) {
  require is_found(found, before, after), found.get(id) == move
  claim found.get(leader(id, found, after)) == move
  claim after.people.get(leader(id, found, after)) is some(now)
    and before.get(leader(id, found, after)) is some(was)
    and now.level <= after.people[id].level
    and now.manager == to_of(move)
    and was.manager == from_of(move)
    and match move {
      :new_manager(from, to) => from != to
      :transfer(_, to) => now.listing.department == to
    }

  decreases after.people[id].level

  if after.people[id].manager is some(manager) and found.get(manager) == move {
    has_a_leader(manager, move, found, before, after)
  }
}

// Someone leads their move just if their manager isn't in it.
spec fn has_place(
  id: PersonId,
  move: Move,
  found: Map<PersonId, Move>,
  before: Map<PersonId, Person>,
  after: Chart,
) -> Bool {
  before.get(id) is some(was)
    and after.people.get(id) is some(now)
    and (move is :transfer(_, _)) == (from_of(move) == to_of(move))
    and (move is :new_manager(_, _) or changes_department(was, now))
    and if now.manager == to_of(move) {
      was.manager == from_of(move)
        and (now.manager is none or (now.manager is some(manager) and found.get(manager) != move))
        and if move is :transfer(_, to) { now.listing.department == to }
    } else {
      was.manager == now.manager and now.manager is some(manager) and found.get(manager) == move
    }
}

proof fn finds_place(
  id: PersonId,
  move: Move,
  found: Map<PersonId, Move>,
  before: Map<PersonId, Person>,
  after: Chart,
) {
  require is_found(found, before, after), found.get(id) == move
  claim has_place(id, move, found, before, after)

  // Everyone in a move is at or below a leader, and so the leaders' own manager can't be in it.
  has_a_leader(id, move, found, before, after)
  if after.people[id].manager is some(manager) and found.get(manager) == move {
    has_a_leader(manager, move, found, before, after)
  }
}

proof fn group_is_right(
  entry: TeamMove,
  move: Move,
  found: Map<PersonId, Move>,
  before: Map<PersonId, Person>,
  after: Chart,
) {
  require is_found(found, before, after), is_group(entry, move, found, before, after)
  require every id, key in found { key != move or entry.has(id) }
  claim entry.is_true(before, after)
  claim entry.is_whole(before, after)
  claim (move is :transfer(_, _)) == entry.is_transfer()
  claim if move is :transfer(_, to) {
    every mover in entry.people { mover.to_department == to }
  }

  prove every id, key in found { has_place(id, key, found, before, after) } by {
    finds_place(id, key, found, before, after)
  }

  if entry.people.size == 0 { has_a_leader(entry.team[0].id, move, found, before, after) }
  prove entry.people.size > 0
  prove found.get(entry.people[0].id) == move
}

proof fn groups_are_the_moves(
  grouped: Map<Move, TeamMove>,
  found: Map<PersonId, Move>,
  before: Map<PersonId, Person>,
  after: Chart,
) {
  require is_found(found, before, after)
  require every move, entry in grouped { is_group(entry, move, found, before, after) }
  require every id, move in found { grouped.get(move) is some(entry) and entry.has(id) }
  claim are_the_moves(grouped.entry_list().map(it => it.value), before, after)

  prove every move, entry in grouped {
    entry.is_true(before, after)
      and entry.is_whole(before, after)
      and (move is :transfer(_, _)) == entry.is_transfer()
      and if move is :transfer(_, to) {
        every mover in entry.people { mover.to_department == to }
      }
  } by {
    group_is_right(entry, move, found, before, after)
  }

  prove every move, entry in grouped {
    every key, other in grouped { key == move or entry.is_apart_from(other) }
  }
}

// ## One team

proof fn comes_along(
  move: TeamMove,
  id: PersonId,
  lead: PersonId,
  before: Map<PersonId, Person>,
  after: Chart,
) {
  require moves_intact(lead, before, after), after.people.has(id)
  require move.is_true(before, after), move.is_whole(before, after)
  require move.has(lead), not move.is_transfer()
  claim move.has(id) == after.is_at_or_below(id, lead)
  decreases after.people[id].level

  if after.people[id].manager is some(manager) { comes_along(move, manager, lead, before, after) }
}

proof fn one_move(report: [TeamMove], lead: PersonId, before: Map<PersonId, Person>, after: Chart) {
  require moves_intact(lead, before, after), are_the_moves(report, before, after)
  claim report is [move]
    and every id, _ in after.people { move.has(id) == after.is_at_or_below(id, lead) }

  prove any move in report { move.has(lead) }

  if report.find_where(move => move.has(lead)) is some(at) {
    move = report[at]
    prove not move.is_transfer()
    prove every id, _ in after.people { move.has(id) == after.is_at_or_below(id, lead) } by {
      comes_along(move, id, lead, before, after)
    }

    prove every i in 0..report.size { i == at } by {
      prove report[i].is_true(before, after)
      prove report[i].has(report[i].people[0].id) and move.has(report[i].people[0].id)
    }
  }
}
