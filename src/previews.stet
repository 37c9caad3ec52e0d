// A person's page, with a preview of what each pending snapshot would make of them.
import format { Flat }
import json { Json }
import ./person { Person, PersonId }
import ./person_view { PersonView, active_person }
import ./promises
import ./snapshot { Kind }
import ./state { State }
import ./workflow

// What committing a pending snapshot would make of someone. `person` is none if they'd leave.
pub data Preview { snapshot_id: Text, kind: Kind, person: PersonView? }
pub Preview is Json { writes_null = true }

// Whether `view` has the fields of this person's page, or is none for someone who isn't there.
spec fn shows(view: PersonView?, id: Text, person: Person?) -> Bool {
  if person is some(it) { view == PersonView(id, it) } else { view is none }
}

// Whether a preview shows the person as its snapshot's chart has them, and differs from `current`.
spec fn Preview.is_true(self, state: State, id: Text, current: PersonView) -> Bool {
  state.charts.row(@snapshot_id) is some(chart)
    and state.snapshots.row(@snapshot_id)?.kind == @kind
    and shows(@person, id, chart.people.get(id))
    and @person != current
}

spec fn would_change(state: State, snapshot_id: Text, id: Text, current: PersonView) -> Bool {
  state.charts.row(snapshot_id) is some(chart) and not shows(current, id, chart.people.get(id))
}

spec fn are_previews(found: [Preview], state: State, id: Text, current: PersonView) -> Bool {
  every preview in found { preview.is_true(state, id, current) } and every snapshot_id: Text {
    if would_change(state, snapshot_id, id, current) {
      any preview in found { preview.snapshot_id == snapshot_id }
    }
  }
}

// Later ids sort after earlier ones.
spec fn is_newest_first(found: [Preview]) -> Bool {
  every i in 1..found.size { found[i - 1].snapshot_id > found[i].snapshot_id }
}

// A preview for each pending snapshot that would change this person's page. Just the pending ones
// have a chart.
fn previews(state: State, id: Str, current: PersonView) -> List<Preview> {
  claim are_previews(result, state, id, current)
  claim is_newest_first(result)

  var found = List<Preview>()
  for snapshot_id in state.charts.all().reversed().keys() {
    person = state.charts.read(
      snapshot_id,
      chart => chart.people.get(id).map(it => PersonView(id, it)),
    ) else panic("this chart was just listed")
    if person == current { continue }
    snapshot = state.snapshots.get(snapshot_id) else panic("a chart belongs to a snapshot")
    found.push(Preview { snapshot_id, kind: snapshot.kind, person })
  }

  found
}

pub data PersonPage { current: Flat<PersonView>, pending: List<Preview> }
pub PersonPage is Json { writes_null = true }

// A reader may learn nothing of a snapshot until it's committed, so their `pending` is always
// empty.
pub fn person_page(state: State, id: Str, is_administrator: Bool) -> PersonPage {
  claim if promises.is_valid(state) and PersonId.of(id) is some(key) {
    succeeds == (state.people.row(key) is not none)
  }

  claim if succeeds {
    PersonId.of(id) is some(key) and shows(result.current.value, id, state.people.row(key))
  }

  claim if succeeds and is_administrator {
    are_previews(result.pending, state, id, result.current.value)
      and is_newest_first(result.pending)
  }

  claim if succeeds and not is_administrator { result.pending.is_empty() }

  current = PersonView(id, active_person(state, id))
  pending = if is_administrator { previews(state, id, current) } else { [] }
  PersonPage { current: Flat(current), pending }
}

// The claims above are about charts. This is the rule about the commit itself: afterwards, the page
// is what that snapshot's preview showed, or is as it was if there was no preview.
pub proof fn previews_come_true(
  found: [Preview],
  before: State,
  after: State,
  snapshot_id: Text,
  id: PersonId,
  current: PersonView,
) {
  require are_previews(found, before, id, current), promises.commits(before, after, snapshot_id)
  claim every preview in found {
    if preview.snapshot_id == snapshot_id { shows(preview.person, id, after.people.row(id)) }
  }

  claim shows(current, id, after.people.row(id))
    != any preview in found { preview.snapshot_id == snapshot_id }
}

// A preview goes as soon as its snapshot is committed, discarded or superseded.
pub proof fn previews_are_pending(preview: Preview, state: State, id: Text, current: PersonView) {
  require promises.is_valid(state), preview.is_true(state, id, current)
  claim workflow.is_pending(state, preview.snapshot_id)
}
