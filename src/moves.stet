// Decides who has moved, and who moved together.
import ./chart { Chart }
import ./person { Department, Person, PersonId }

// Everyone with the same Move is reported together. In a transfer, people keep their manager and
// change their department.
pub type Move =
  | new_manager(from: PersonId?, to: PersonId?)
  | transfer(manager: PersonId?, to: Department)

// Whether `move` is the right one for a person, given everyone else's.
pub spec fn is_reported(
  before: Person?,
  after: Person,
  move: Move?,
  moves: Map<PersonId, Move>,
) -> Bool {
  was = before else return move is none
  if was.manager != after.manager {
    return move is some(:new_manager(from, to)) and from == was.manager and to == after.manager
  }

  // Someone who stays with their manager goes wherever that manager does, in the same move.
  is_transferred = was.listing.department != after.listing.department
  if after.manager is some(manager)
      and moves.get(manager) is some(theirs)
      and (theirs is :new_manager(_, _) or is_transferred) {
    return move == theirs
  }

  if is_transferred {
    move is some(:transfer(manager, to))
      and manager == after.manager
      and to == after.listing.department
  } else {
    move is none
  }
}

// Returns the move that each person who has moved is part of.
pub fn find(before: Map<PersonId, Person>, after: Chart) -> Map<PersonId, Move> {
  claim every id, person in after.people {
    is_reported(before.get(id), person, result.get(id), result)
  }

  claim every id, _ in result { after.people.has(id) }

  var moves = Map<PersonId, Move>()
  top_down = after.people.keys().sorted_by(id => after.people[id].level)
  for done, id in top_down {
    invariant every other, _ in moves { top_down[..done].has(other) }
    invariant every other in top_down[..done] {
      is_reported(before.get(other), after.people[other], moves.get(other), moves)
    }

    prove not top_down[..done].has(id)
    prove every other in top_down[..done] { after.people[other].level <= after.people[id].level }
    prove every other in top_down[..done] { after.people[other].manager != id }
    if move_of(before.get(id), after.people[id], moves) is some(move) { moves[id] = move }
  }

  moves
}

// `moves` has to have the move of the person's manager, if they've made one.
fn move_of(before: Person?, after: Person, moves: Map<PersonId, Move>) -> Move? {
  was = try before
  if was.manager != after.manager { return :new_manager(from: was.manager, to: after.manager) }

  managers_move: Move? = if after.manager is some(manager) { moves.get(manager) } else { none }
  if managers_move is some(:new_manager(_, _)) { return managers_move }
  if was.listing.department == after.listing.department { return none }
  managers_move else :transfer(manager: after.manager, to: after.listing.department)
}
