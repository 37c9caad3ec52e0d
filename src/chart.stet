// A whole reporting tree. A Chart can't have a loop, a second top or a manager who isn't in it.
import server/store
import ./person { Listing, Person, PersonId }

pub type Chart { pub readonly top: PersonId, pub readonly people: Map<PersonId, Person> }
  claim @people.has(@top)
  claim every id, person in @people {
    match person.manager {
      none => id == @top and person.level == 0
      some(manager) => @people.get(manager) is some(above) and above.level == person.level - 1
    }
  }

pub Chart is store.Row

// A chart of one person.
pub fn Chart.new(top: PersonId, listing: Listing) -> Chart {
  var people = Map<PersonId, Person>()
  people[top] = Person { listing, manager: none, level: 0 }
  Chart { top, people }
}

// Adds someone new, below someone who's already here.
pub fn Chart.add(edit self, id: PersonId, listing: Listing, manager: PersonId) {
  require not @people.has(id) and @people.has(manager)

  @people[id] = Person { listing, manager, level: @people[manager].level + 1 }
}

// Builds the chart in which each listed person reports to their entry in `managers`, a level at a
// time. It leaves out anyone whose managers don't lead to `top`.
pub fn Chart.from_top(
  top: PersonId,
  listings: Map<PersonId, Listing>,
  managers: Map<PersonId, PersonId>,
) -> Chart {
  require listings.has(top) and not managers.has(top)

  var reports = Map<PersonId, List<PersonId>>()
  for id, manager in managers { reports.get_or_insert(manager, []).push(id) }

  var chart = Chart(top, listings[top]), waiting = Deque<PersonId>()
  waiting.push_back(top)
  while waiting.pop_front() is some(manager) {
    team = reports.get(manager) else continue
    for id in team.sorted() {
      chart.add(id, listings[id], manager)
      waiting.push_back(id)
    }
  }

  chart
}
