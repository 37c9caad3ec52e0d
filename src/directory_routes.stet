// The routes that read the directory, which anyone who's signed in may call.
import error
import format
import json { Json }
import url
import server/http { MaybeStaff, Request, SignedIn }
import server/verbs { Verbs }
import ./paging { Page }
import ./person { Person }
import ./person_view { PersonView, active_person }
import ./previews { PersonPage, person_page }
import ./state { database }

pub fn add_routes(edit router: http.Router<Text>) {
  router.read("GET /directory", show_directory)
  router.read("GET /people", list_people)
  router.read("GET /people/:id*", show_person)

  // A chain may be as long as the whole staff list.
  router.with(http.Options { cpu: 5s }, group => group.read("GET /people/:id*/chain", show_chain))
}

data DirectoryView { version: Int, people: Int, provisional: Int, top_id: Text? }
DirectoryView is Json { writes_null = true }

fn show_directory(_: SignedIn<Text>, request: Request) -> DirectoryView {
  database.read(request, state => DirectoryView {
    version: state.version,
    people: state.people.size(),
    provisional: state.people.all_by(it => it.provisional).count(),
    top_id: state.top(),
  })
}

fn show_person(caller: MaybeStaff<Text>, request: Request, id: http.WithSlashes) -> PersonPage {
  database.read(request, state => person_page(state, id.text, caller.staff is not none))
}

data Chain is Json { managers: List<PersonView> }

// A person's managers, from their own up to the top.
fn show_chain(_: SignedIn<Text>, request: Request, id: http.WithSlashes) -> Chain {
  database.read(request, state => {
    var managers = List<PersonView>(), next = active_person(state, id.text).manager
    while next is some(manager_id) {
      manager = state.people.get(manager_id) else panic("every manager is active")
      managers.push(PersonView(manager_id, manager))
      next = manager.manager
    }

    Chain { managers }
  })
}

type Sought = Text where not it.is_empty(), "can't be empty"

data Filter {
  department: Sought? = none,
  manager_id: Sought? = none,
  listed_manager_id: Sought? = none,
  provisional: Bool? = none,
  assigned: Bool? = none,
  from: Text = "",
  limit: paging.PageSize = paging.default_size,
}

// Otherwise an empty filter would be read as none, and give everyone.
Filter is http.Query { null_is_none = false }

const filter_names = format.names_of<Filter, http.InQuery>()

// The server skips a name that Filter doesn't have, so a misspelled filter would give everyone.
fn refuse_unknown_names(request: Request) {
  query = request.target().cut('?').1 else return
  for param in url.parse_query(query) {
    if not filter_names.has(param.name) {
      fail error.with_field(error.bad_request("there's no such parameter"), param.name)
    }
  }
}

fn Filter.view_if_wanted(self, id: Str, person: Person) -> PersonView? {
  if @department is some(department) and person.listing.department != department { return none }
  if @manager_id is some(manager) and person.manager != manager { return none }
  if @listed_manager_id is some(named) and person.listing.manager != named { return none }
  if @provisional is some(wanted) and person.is_provisional() != wanted { return none }
  if @assigned is some(wanted) and person.is_assigned != wanted { return none }
  PersonView(id, person)
}

// This walks the index that's likely to have the fewest people, and tests the other filters on
// each.
fn list_people(_: SignedIn<Text>, request: Request, filter: Filter) -> Page<PersonView> {
  refuse_unknown_names(request)
  database.read(request, state => {
    people = state.people
    rows = if filter.manager_id is some(manager) {
      people.all_with_key(it => it.manager, manager)
    } else if filter.provisional == true {
      people.all_by(it => it.provisional)
    } else if filter.assigned == true {
      people.all_by(it => it.assigned)
    } else if filter.department is some(department) {
      people.all_with_key(it => it.department, department)
    } else {
      return paging.reply(
        people.all()
          .page(filter.from, filter.limit, (id, person) => filter.view_if_wanted(id, person))
      )
    }

    paging.reply(
      rows.page(filter.from, filter.limit, (id, person) => filter.view_if_wanted(id, person))
    )
  })
}
