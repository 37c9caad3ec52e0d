// The routes that read the directory, which anyone who's signed in may call.
import error
import format { Flat }
import json { Json }
import url
import server/http { MaybeStaff, Request, SignedIn }
import server/verbs { Verbs }
import ./person { Person, PersonId }
import ./promises
import ./snapshot { Kind }
import ./state { State, database }
import ./paging { Page }
import ./workflow

pub fn add_routes(edit router: http.Router<Text>) {
  router.read("GET /directory", show_directory)
  router.read("GET /people", list_people)
  router.read("GET /people/:id*", show_person)

  // A chain may be as long as the whole staff list.
  router.with(http.Options { cpu: 5s }, group => group.read("GET /people/:id*/chain", show_chain))
}

data PersonView {
  id: Text,
  name: Text,
  department: Text,
  title: Text,
  email: Text,
  manager_id: Text?,
  provisional: Bool,
  assigned: Bool,
  listed_manager_id: Text?,
}

PersonView is Json { writes_null = true }

fn PersonView.new(id: Str, person: Person) -> PersonView {
  PersonView {
    id,
    name: person.listing.name,
    department: person.listing.department,
    title: person.listing.title,
    email: person.listing.email,
    manager_id: person.manager,
    provisional: person.is_provisional(),
    assigned: person.is_assigned,
    listed_manager_id: person.listing.manager,
  }
}

// Someone who has left gets 410.
fn active_person(state: State, id: Str) -> Person {
  key = error.found(PersonId.of(id))
  if state.former.get(key) is some(former) {
    fail error.new(410, "their departure was committed at {former.left_at}", code: "departed")
  }

  error.found(state.people.get(key))
}

data DirectoryView { version: Int, people: Int, provisional: Int, top_id: Text? }
DirectoryView is Json { writes_null = true }

fn show_directory(_: SignedIn<Text>, request: Request) -> DirectoryView {
  database.read(request, state => DirectoryView {
    version: state.version,
    people: state.people.size(),
    provisional: state.people.all_by(it => it.provisional).count(),
    top_id: state.top(),
  })
}

// What committing a pending snapshot would make of someone. `person` is none if they'd leave.
data Preview { snapshot_id: Text, kind: Kind, person: PersonView? }
Preview is Json { writes_null = true }

// Whether `view` has the fields of this person's page, or is none for someone who isn't there.
spec fn shows(view: PersonView?, id: Text, person: Person?) -> Bool {
  if person is some(it) { view == PersonView(id, it) } else { view is none }
}

// Whether a preview shows the person as its snapshot's chart has them, and differs from `current`.
spec fn Preview.is_true(self, state: State, id: Text, current: PersonView) -> Bool {
  state.charts.row(@snapshot_id) is some(chart)
    and state.snapshots.row(@snapshot_id)?.kind == @kind
    and shows(@person, id, chart.people.get(id))
    and @person != current
}

spec fn would_change(state: State, snapshot_id: Text, id: Text, current: PersonView) -> Bool {
  state.charts.row(snapshot_id) is some(chart) and not shows(current, id, chart.people.get(id))
}

spec fn are_previews(found: [Preview], state: State, id: Text, current: PersonView) -> Bool {
  every preview in found { preview.is_true(state, id, current) } and every snapshot_id: Text {
    if would_change(state, snapshot_id, id, current) {
      any preview in found { preview.snapshot_id == snapshot_id }
    }
  }
}

// Later ids sort after earlier ones.
spec fn is_newest_first(found: [Preview]) -> Bool {
  every i in 1..found.size { found[i - 1].snapshot_id > found[i].snapshot_id }
}

// A preview for each pending snapshot that would change this person's page. Just the pending ones
// have a chart.
fn previews(state: State, id: Str, current: PersonView) -> List<Preview> {
  claim are_previews(result, state, id, current)
  claim is_newest_first(result)

  var found = List<Preview>()
  for snapshot_id in state.charts.all().reversed().keys() {
    person = state.charts.read(
      snapshot_id,
      chart => chart.people.get(id).map(it => PersonView(id, it)),
    ) else panic("this chart was just listed")
    if person == current { continue }
    snapshot = state.snapshots.get(snapshot_id) else panic("a chart belongs to a snapshot")
    found.push(Preview { snapshot_id, kind: snapshot.kind, person })
  }

  found
}

data PersonPage { current: Flat<PersonView>, pending: List<Preview> }
PersonPage is Json { writes_null = true }

// A reader may learn nothing of a snapshot until it's committed, so their `pending` is always
// empty.
fn person_page(state: State, id: Str, is_administrator: Bool) -> PersonPage {
  claim if promises.is_valid(state) and PersonId.of(id) is some(key) {
    succeeds == (state.people.row(key) is not none)
  }

  claim if succeeds {
    PersonId.of(id) is some(key) and shows(result.current.value, id, state.people.row(key))
  }

  claim if succeeds and is_administrator {
    are_previews(result.pending, state, id, result.current.value)
      and is_newest_first(result.pending)
  }

  claim if succeeds and not is_administrator { result.pending.is_empty() }

  current = PersonView(id, active_person(state, id))
  pending = if is_administrator { previews(state, id, current) } else { [] }
  PersonPage { current: Flat(current), pending }
}

// The claims above are about charts. This is the rule about the commit itself: afterwards, the page
// is what that snapshot's entry showed, or is as it was if there was no entry.
pub proof fn previews_come_true(
  found: [Preview],
  before: State,
  after: State,
  snapshot_id: Text,
  id: PersonId,
  current: PersonView,
) {
  require are_previews(found, before, id, current), promises.commits(before, after, snapshot_id)
  claim every preview in found {
    if preview.snapshot_id == snapshot_id { shows(preview.person, id, after.people.row(id)) }
  }

  claim shows(current, id, after.people.row(id))
    != any preview in found { preview.snapshot_id == snapshot_id }
}

// An entry goes as soon as its snapshot is committed, discarded or superseded.
pub proof fn previews_are_pending(preview: Preview, state: State, id: Text, current: PersonView) {
  require promises.is_valid(state), preview.is_true(state, id, current)
  claim workflow.is_pending(state, preview.snapshot_id)
}

fn show_person(caller: MaybeStaff<Text>, request: Request, id: http.WithSlashes) -> PersonPage {
  database.read(request, state => person_page(state, id.text, caller.staff is not none))
}

data Chain is Json { managers: List<PersonView> }

// A person's managers, from their own up to the top.
fn show_chain(_: SignedIn<Text>, request: Request, id: http.WithSlashes) -> Chain {
  database.read(request, state => {
    var managers = List<PersonView>(), next = active_person(state, id.text).manager
    while next is some(manager_id) {
      manager = state.people.get(manager_id) else panic("every manager is active")
      managers.push(PersonView(manager_id, manager))
      next = manager.manager
    }

    Chain { managers }
  })
}

type Sought = Text where not it.is_empty(), "can't be empty"

data Filter {
  department: Sought? = none,
  manager_id: Sought? = none,
  listed_manager_id: Sought? = none,
  provisional: Bool? = none,
  assigned: Bool? = none,
  from: Text = "",
  limit: paging.PageSize = paging.default_size,
}

// Otherwise an empty filter would be read as none, and give everyone.
Filter is http.Query { null_is_none = false }

const filter_names = format.names_of<Filter, http.InQuery>()

// The server skips a name that Filter doesn't have, so a misspelled filter would give everyone.
fn refuse_unknown_names(request: Request) {
  query = request.target().cut('?').1 else return
  for param in url.parse_query(query) {
    if not filter_names.has(param.name) {
      fail error.with_field(error.bad_request("there's no such parameter"), param.name)
    }
  }
}

fn Filter.view_if_wanted(self, id: Str, person: Person) -> PersonView? {
  if @department is some(department) and person.listing.department != department { return none }
  if @manager_id is some(manager) and person.manager != manager { return none }
  if @listed_manager_id is some(named) and person.listing.manager != named { return none }
  if @provisional is some(wanted) and person.is_provisional() != wanted { return none }
  if @assigned is some(wanted) and person.is_assigned != wanted { return none }
  PersonView(id, person)
}

// This walks the index that's likely to have the fewest people, and tests the other filters on
// each.
fn list_people(_: SignedIn<Text>, request: Request, filter: Filter) -> Page<PersonView> {
  refuse_unknown_names(request)
  database.read(request, state => {
    people = state.people
    rows = if filter.manager_id is some(manager) {
      people.all_with_key(it => it.manager, manager)
    } else if filter.provisional == true {
      people.all_by(it => it.provisional)
    } else if filter.assigned == true {
      people.all_by(it => it.assigned)
    } else if filter.department is some(department) {
      people.all_with_key(it => it.department, department)
    } else {
      return paging.reply(
        people.all()
          .page(filter.from, filter.limit, (id, person) => filter.view_if_wanted(id, person))
      )
    }

    paging.reply(
      rows.page(filter.from, filter.limit, (id, person) => filter.view_if_wanted(id, person))
    )
  })
}
