// How a person is shown, wherever a reply has one.
import error
import json { Json }
import ./person { Person, PersonId }
import ./state { State }

pub data PersonView {
  id: Text,
  name: Text,
  department: Text,
  title: Text,
  email: Text,
  manager_id: Text?,
  provisional: Bool,
  assigned: Bool,
  listed_manager_id: Text?,
}

pub PersonView is Json { writes_null = true }

pub fn PersonView.new(id: Str, person: Person) -> PersonView {
  PersonView {
    id,
    name: person.listing.name,
    department: person.listing.department,
    title: person.listing.title,
    email: person.listing.email,
    manager_id: person.manager,
    provisional: person.is_provisional(),
    assigned: person.is_assigned,
    listed_manager_id: person.listing.manager,
  }
}

// Someone who has left gets 410.
pub fn active_person(state: State, id: Str) -> Person {
  key = error.found(PersonId.of(id))
  if state.former.get(key) is some(former) {
    fail error.new(410, "their departure was committed at {former.left_at}", code: "departed")
  }

  error.found(state.people.get(key))
}
