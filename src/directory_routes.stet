// The routes that read the directory, which anyone who's signed in may call.
import json { Json }
import server/http { MaybeStaff, Request, SignedIn }
import server/verbs { Verbs }
import ./paging { Page }
import ./people_filter { Filter }
import ./person_view { PersonView, active_person }
import ./previews { PersonPage, person_page }
import ./state { database }

pub fn add_routes(edit router: http.Router<Text>) {
  router.read("GET /directory", show_directory)
  router.read("GET /people", list_people)
  router.read("GET /people/:id*", show_person)

  // A chain may be as long as the whole staff list.
  router.with(http.Options { cpu: 5s }, group => group.read("GET /people/:id*/chain", show_chain))
}

data DirectoryView { version: Int, people: Int, provisional: Int, top_id: Text? }
DirectoryView is Json { writes_null = true }

fn show_directory(_: SignedIn<Text>, request: Request) -> DirectoryView {
  database.read(request, state => DirectoryView {
    version: state.version,
    people: state.people.size(),
    provisional: state.people.all_by(it => it.provisional).count(),
    top_id: state.top(),
  })
}

fn list_people(_: SignedIn<Text>, request: Request, filter: Filter) -> Page<PersonView> {
  people_filter.refuse_unknown_names(request)
  database.read(request, state => filter.search(state.people))
}

fn show_person(caller: MaybeStaff<Text>, request: Request, id: http.WithSlashes) -> PersonPage {
  database.read(request, state => person_page(state, id.text, caller.staff is not none))
}

data Chain is Json { managers: List<PersonView> }

// A person's managers, from their own up to the top.
fn show_chain(_: SignedIn<Text>, request: Request, id: http.WithSlashes) -> Chain {
  database.read(request, state => {
    var managers = List<PersonView>(), next = active_person(state, id.text).manager
    while next is some(manager_id) {
      manager = state.people.get(manager_id) else panic("every manager is active")
      managers.push(PersonView(manager_id, manager))
      next = manager.manager
    }

    Chain { managers }
  })
}
