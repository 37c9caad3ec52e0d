// Decides who has moved, and who moved together.
import ./chart { Chart }
import ./person { Department, Person, PersonId }

// Everyone with the same Move is reported together. In a transfer, people keep their manager and
// change their department.
pub type Move =
  | new_manager(from: PersonId?, to: PersonId?)
  | transfer(manager: PersonId?, to: Department)

// Returns the move that each person who has moved is part of.
pub fn find(before: Map<PersonId, Person>, after: Chart) -> Map<PersonId, Move> {
  var moves = Map<PersonId, Move>()
  top_down = after.people.keys().sorted_by(id => after.people[id].level)
  for id in top_down {
    if move_of(before.get(id), after.people[id], moves) is some(move) { moves[id] = move }
  }

  moves
}

// `moves` has to have the move of the person's manager, if they've made one.
fn move_of(before: Person?, after: Person, moves: Map<PersonId, Move>) -> Move? {
  was = try before
  if was.manager != after.manager { return :new_manager(from: was.manager, to: after.manager) }

  managers_move: Move? = if after.manager is some(manager) { moves.get(manager) } else { none }
  if managers_move is some(:new_manager(_, _)) { return managers_move }
  if was.listing.department == after.listing.department { return none }
  managers_move else :transfer(manager: after.manager, to: after.listing.department)
}
