// A whole reporting tree. A Chart can't have a loop, a second top or a manager who isn't in it.
import server/store
import ./person { Listing, Person, PersonId }

pub type Chart { pub readonly top: PersonId, pub readonly people: Map<PersonId, Person> }
  claim @people.get(@top) is some(person) and person.manager is none
  claim every id, person in @people {
    match person.manager {
      none => id == @top and person.level == 0
      some(manager) => @people.get(manager) is some(above) and above.level == person.level - 1
    }
  }

pub Chart is store.Row

// Who is reached by going up `steps` managers from `id`, or none if the chain ends sooner.
spec fn Chart.above(self, id: PersonId, steps: Int) -> PersonId? {
  if steps <= 0 { return id }
  @above(try @people.get(id)?.manager, steps - 1)
}

// Chart's claims are about one step. This is the spec's rule, about the whole chain.
pub proof fn chain_leads_to_top(chart: Chart, id: PersonId) {
  require chart.people.has(id)
  claim chart.above(id, chart.people[id].level) == chart.top
  claim chart.people[chart.top].manager is none
  decreases chart.people[id].level

  if chart.people[id].manager is some(manager) { chain_leads_to_top(chart, manager) }
}

// Whether `other` is `id`, or one of the managers above them.
pub spec fn Chart.is_at_or_below(self, id: PersonId, other: PersonId) -> Bool {
  decreases @people.get(id)?.level else 0

  id == other or (@people.get(id)?.manager is some(manager) and @is_at_or_below(manager, other))
}

// A chart of one person.
pub fn Chart.new(top: PersonId, listing: Listing) -> Chart {
  var people = Map<PersonId, Person>()
  people[top] = Person { listing, manager: none, level: 0, is_assigned: false }
  Chart { top, people }
}

// Adds someone new, below someone who's already here.
pub fn Chart.add(
  edit self,
  id: PersonId,
  listing: Listing,
  manager: PersonId,
  is_assigned: Bool = false,
) {
  require not @people.has(id) and @people.has(manager)

  @people[id] = Person { listing, manager, level: @people[manager].level + 1, is_assigned }
}

spec fn Chart.follows(
  self,
  listings: Map<PersonId, Listing>,
  managers: Map<PersonId, PersonId>,
  assigned: Set<PersonId>,
) -> Bool {
  every id, person in @people {
    listings.get(id) == person.listing
      and managers.get(id) == person.manager
      and person.is_assigned == assigned.has(id)
  }
}

// Builds the chart in which each listed person reports to their entry in `managers`, a level at a
// time. It leaves out anyone whose managers don't lead to `top`.
pub fn Chart.from_top(
  top: PersonId,
  listings: Map<PersonId, Listing>,
  managers: Map<PersonId, PersonId>,
  assigned: Set<PersonId> = Set(),
) -> Chart {
  require listings.has(top) and not managers.has(top) and not assigned.has(top)
  claim result.follows(listings, managers, assigned)

  var reports = Map<PersonId, List<PersonId>>()
  for id, manager in managers { reports.get_or_insert(manager, []).push(id) }

  var chart = Chart(top, listings[top]), waiting = Deque<PersonId>()
  waiting.push_back(top)
  while waiting.pop_front() is some(manager) {
    team = reports.get(manager) else continue
    for id in team.sorted() {
      invariant chart.follows(listings, managers, assigned)

      chart.add(id, listings[id], managers[id], assigned.has(id))
      waiting.push_back(id)
    }
  }

  chart
}
