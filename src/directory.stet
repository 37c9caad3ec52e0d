// The directory as a plain value, which a new staff list is compared with.
import ./person { Department, Person, PersonId }

// The people whom departures are counted against, with the department that each was in then.
pub type Baseline = Map<PersonId, Department>

// Someone who has left is kept as they last were, so their `manager` may have left since.
pub data Directory {
  active: Map<PersonId, Person> = Map(),
  former: Map<PersonId, Person> = Map(),
  baseline: Baseline = Map(),
}

pub spec fn Directory.person(self, id: PersonId) -> Person? { @active.get(id) else @former.get(id) }

// A number of steps up a chain of managers. Unlike an Int, it has no limit.
pub spec data Steps { count: Int }

pub fn Directory.knows(self, id: Str) -> Bool { @active.has(id) or @former.has(id) }

// The manager that a known person has, or had when they left. Following these always ends, since a
// manager is either active or left no earlier than their report did.
pub fn Directory.last_manager(self, id: Str) -> PersonId? {
  if @active.get(id) is some(person) { person.manager } else { @former[id].manager }
}
