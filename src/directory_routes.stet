// The routes that read the directory, which anyone who's signed in may call.
import error
import format { Flat }
import json { Json }
import server/http { MaybeStaff, Request, SignedIn }
import server/verbs { Verbs }
import ./person { Person, PersonId }
import ./snapshot { Kind }
import ./state { State, database }
import ./paging { Page }

pub fn add_routes(edit router: http.Router<Text>) {
  router.read("GET /directory", show_directory)
  router.read("GET /people", list_people)
  router.read("GET /people/:id*", show_person)

  // A chain may be as long as the whole staff list.
  router.with(http.Options { cpu: 5s }, group => group.read("GET /people/:id*/chain", show_chain))
}

data PersonView {
  id: Text,
  name: Text,
  department: Text,
  title: Text,
  email: Text,
  manager_id: Text?,
  provisional: Bool,
  assigned: Bool,
  listed_manager_id: Text?,
}

PersonView is Json { writes_null = true }

fn PersonView.new(id: Str, person: Person) -> PersonView {
  PersonView {
    id,
    name: person.listing.name,
    department: person.listing.department,
    title: person.listing.title,
    email: person.listing.email,
    manager_id: person.manager,
    provisional: person.is_provisional(),
    assigned: person.is_assigned,
    listed_manager_id: person.listing.manager,
  }
}

// Someone who has left gets 410.
fn active_person(state: State, id: Str) -> Person {
  key = error.found(PersonId.of(id))
  if state.former.get(key) is some(former) {
    fail error.new(410, "their departure was committed at {former.left_at}", code: "departed")
  }

  error.found(state.people.get(key))
}

data DirectoryView { version: Int, people: Int, provisional: Int, top_id: Text? }
DirectoryView is Json { writes_null = true }

fn show_directory(_: SignedIn<Text>, request: Request) -> DirectoryView {
  database.read(request, state => DirectoryView {
    version: state.version,
    people: state.people.size(),
    provisional: state.people.all_by(it => it.provisional).count(),
    top_id: state.top(),
  })
}

// What committing a pending snapshot would make of someone. `person` is none if they'd leave.
data Preview { snapshot_id: Text, kind: Kind, person: PersonView? }
Preview is Json { writes_null = true }

// A preview for each pending snapshot that would change this person's page, newest first. Just the
// pending ones have a chart, and later ids sort after earlier ones.
fn previews(state: State, id: Str, current: PersonView) -> List<Preview> {
  var found = List<Preview>()
  for snapshot_id in state.charts.all().reversed().keys() {
    person = state.charts.read(
      snapshot_id,
      chart => chart.people.get(id).map(it => PersonView(id, it)),
    ) else panic("this chart was just listed")
    if person == current { continue }
    snapshot = state.snapshots.get(snapshot_id) else panic("a chart belongs to a snapshot")
    found.push(Preview { snapshot_id, kind: snapshot.kind, person })
  }

  found
}

data PersonPage { current: Flat<PersonView>, pending: List<Preview> }
PersonPage is Json { writes_null = true }

// A reader may learn nothing of a snapshot until it's committed, so their `pending` is always
// empty.
fn person_page(state: State, id: Str, is_administrator: Bool) -> PersonPage {
  current = PersonView(id, active_person(state, id))
  pending = if is_administrator { previews(state, id, current) } else { [] }
  PersonPage { current: Flat(current), pending }
}

fn show_person(caller: MaybeStaff<Text>, request: Request, id: http.WithSlashes) -> PersonPage {
  database.read(request, state => person_page(state, id.text, caller.staff is not none))
}

data Chain is Json { managers: List<PersonView> }

// A person's managers, from their own up to the top.
fn show_chain(_: SignedIn<Text>, request: Request, id: http.WithSlashes) -> Chain {
  database.read(request, state => {
    var managers = List<PersonView>(), next = active_person(state, id.text).manager
    while next is some(manager_id) {
      manager = state.people.get(manager_id) else panic("every manager is active")
      managers.push(PersonView(manager_id, manager))
      next = manager.manager
    }

    Chain { managers }
  })
}

data Filter is http.Query {
  department: Text? = none,
  manager_id: Text? = none,
  listed_manager_id: Text? = none,
  provisional: Bool? = none,
  assigned: Bool? = none,
  from: Text = "",
  limit: paging.PageSize = paging.default_size,
}

fn Filter.view_if_wanted(self, id: Str, person: Person) -> PersonView? {
  if @department is some(department) and person.listing.department != department { return none }
  if @manager_id is some(manager) and person.manager != manager { return none }
  if @listed_manager_id is some(named) and person.listing.manager != named { return none }
  if @provisional is some(wanted) and person.is_provisional() != wanted { return none }
  if @assigned is some(wanted) and person.is_assigned != wanted { return none }
  PersonView(id, person)
}

// This walks the index that's likely to have the fewest people, and tests the other filters on
// each.
fn list_people(_: SignedIn<Text>, request: Request, filter: Filter) -> Page<PersonView> {
  database.read(request, state => {
    people = state.people
    rows = if filter.manager_id is some(manager) {
      people.all_with_key(it => it.manager, manager)
    } else if filter.provisional == true {
      people.all_by(it => it.provisional)
    } else if filter.assigned == true {
      people.all_by(it => it.assigned)
    } else if filter.department is some(department) {
      people.all_with_key(it => it.department, department)
    } else {
      return paging.reply(
        people.all()
          .page(filter.from, filter.limit, (id, person) => filter.view_if_wanted(id, person))
      )
    }

    paging.reply(
      rows.page(filter.from, filter.limit, (id, person) => filter.view_if_wanted(id, person))
    )
  })
}
