// The filters of GET /people, and the search for those who pass them.
import error
import format { Flat }
import url
import server/http { Request }
import server/store
import ./paging { Page, Wanted }
import ./person { Person, PersonId }
import ./person_view { PersonView }
import ./state { People }

type Sought = Text where not it.is_empty(), "can't be empty"

pub data Filter {
  department: Sought? = none,
  manager_id: Sought? = none,
  listed_manager_id: Sought? = none,
  provisional: Bool? = none,
  assigned: Bool? = none,
  paging: Flat<Wanted>,
}

// Otherwise an empty filter would be read as none, and give everyone.
pub Filter is http.Query { null_is_none = false }

const filter_names = format.names_of<Filter, http.InQuery>()

// The server skips a name that Filter doesn't have, so a misspelled filter would give everyone.
pub fn refuse_unknown_names(request: Request) {
  query = request.target().cut('?').1 else return
  for param in url.parse_query(query) {
    if not filter_names.has(param.name) {
      fail error.with_field(error.bad_request("there's no such parameter"), param.name)
    }
  }
}

// This walks the index that's likely to have the fewest people, and tests the other filters on
// each.
pub fn Filter.search(self, people: People) -> Page<PersonView> {
  if @manager_id is some(manager) {
    @page_of(people.all_with_key(it => it.manager, manager))
  } else if @provisional == true {
    @page_of(people.all_by(it => it.provisional))
  } else if @assigned == true {
    @page_of(people.all_by(it => it.assigned))
  } else if @department is some(department) {
    @page_of(people.all_with_key(it => it.department, department))
  } else {
    @page_of(people.all())
  }
}

// This is generic because a walk over an index isn't of the same type as one over the whole table.
fn Filter.page_of<O: store.Order<PersonId, Person, store.InMemory>>(
  self,
  take rows: store.Iter<PersonId, Person, store.InMemory, O>,
) -> Page<PersonView> {
  wanted = @paging.value
  paging.reply(rows.page(wanted.from, wanted.limit, (id, person) => @view_if_wanted(id, person)))
}

fn Filter.view_if_wanted(self, id: Str, person: Person) -> PersonView? {
  if @department is some(department) and person.listing.department != department { return none }
  if @manager_id is some(manager) and person.manager != manager { return none }
  if @listed_manager_id is some(named) and person.listing.manager != named { return none }
  if @provisional is some(wanted) and person.is_provisional() != wanted { return none }
  if @assigned is some(wanted) and person.is_assigned != wanted { return none }
  PersonView(id, person)
}
