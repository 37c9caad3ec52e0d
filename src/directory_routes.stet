// The routes that read the directory, which anyone who's signed in may call.
import error
import json { Json }
import server/http { Request, SignedIn }
import server/verbs { Verbs }
import ./person { Person, PersonId }
import ./state { database }

pub fn add_routes(edit router: http.Router<Text>) { router.read("GET /people/:id*", show_person) }

data PersonView {
  id: Text,
  name: Text,
  department: Text,
  title: Text,
  email: Text,
  manager_id: Text?,
  provisional: Bool,
  listed_manager_id: Text?,
}

PersonView is Json { writes_null = true }

fn PersonView.new(id: Str, person: Person) -> PersonView {
  PersonView {
    id,
    name: person.listing.name,
    department: person.listing.department,
    title: person.listing.title,
    email: person.listing.email,
    manager_id: person.manager,
    provisional: person.is_provisional(),
    listed_manager_id: person.listing.manager,
  }
}

fn show_person(_: SignedIn<Text>, request: Request, id: http.WithSlashes) -> PersonView {
  key = error.found(PersonId.of(id.text))
  database.read(request, state => PersonView(key, error.found(state.people.get(key))))
}
