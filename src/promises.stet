// What's proved of every route, including any that's added later. State.rules asks for the proofs.
// None of this runs: rules.stet has the checks that do.
part proofs/promises

import ./directory { Steps }
import ./person { Person, PersonId }
import ./state { People, State }

// A new store is valid, and every change keeps it so. The other promises may rely on that.
pub spec fn is_valid(state: State) -> Bool {
  has_single_chains(state.people) and nobody_is_both(state) and all_chains_end(state)
}

pub proof fn new_state_is_valid() { claim is_valid(State {}) }

// ## People

// Each person's manager is active and one level higher, apart from one person at level 0.
pub spec fn has_single_chains(people: People) -> Bool {
  every id: PersonId {
    if people.row(id) is some(person) {
      match person.manager {
        some(manager) => people.row(manager) is some(above) and above.level == person.level - 1
        none => person.level == 0 and every other: PersonId {
          if people.row(other) is some(peer) and peer.manager is none { other == id }
        }
      }
    }
  }
}

pub spec fn nobody_is_both(state: State) -> Bool {
  every id: PersonId { state.people.row(id) is none or state.former.row(id) is none }
}

// Someone as they are now, or as they were when they left.
spec fn last_known(state: State, id: PersonId) -> Person? {
  state.people.row(id) else state.former.row(id)?.person
}

// Whoever isn't active after a change is kept as they last were, and nobody is made up.
pub spec fn keeps_leavers(before: State, after: State) -> Bool {
  every id: PersonId {
    if after.people.row(id) is none { after.former.row(id)?.person == last_known(before, id) }
  }
}

// Going up from anyone, active or former, meets only known people, and comes to one who had no
// manager. So a repair's search neither loops nor looks up a stranger.
pub spec fn all_chains_end(state: State) -> Bool {
  every id: PersonId { last_known(state, id) is none or chain_ends(state, id) }
}

spec fn chain_ends(state: State, id: PersonId) -> Bool {
  any steps: Steps { chain_ends_within(state, id, steps.count) }
}

spec fn chain_ends_within(state: State, id: PersonId, steps: Int) -> Bool {
  if steps <= 0 { return false }
  person = last_known(state, id) else return false
  manager = person.manager else return true
  chain_ends_within(state, manager, steps - 1)
}
