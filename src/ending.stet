// Why an assignment ends.
import ./chart { Chart }
import ./person { Listing, Person, PersonId }

pub type Ending = left | listed | listing_changed | manager_left | loop | withdrawn

// The first of the four reasons before `loop` that applies, once a file has become this chart.
pub spec fn first_reason(id: PersonId, was: Person, chart: Chart) -> Ending? {
  now = chart.people.get(id) else return :left
  if id == chart.top or (now.listing.manager is some(named) and chart.people.has(named)) {
    :listed
  } else if now.listing.manager is not none and now.listing.manager != was.listing.manager {
    :listing_changed
  } else if not (was.manager is some(manager) and chart.people.has(manager)) {
    :manager_left
  } else {
    none
  }
}

// The first reason for which a file ends the assignment of someone who `was` assigned, and whose
// row is now `listing`. If there's none, it can still end in a loop, which only shows as it's
// placed.
pub fn by_file(
  was: Person,
  listing: Listing?,
  is_top: Bool,
  is_in_file: fn(PersonId) -> Bool,
) -> Ending? {
  row = listing else return :left
  if is_top { return :listed }
  if row.manager is some(named) {
    if is_in_file(named) { return :listed }
    if was.listing.manager != named { return :listing_changed }
  }

  if was.manager is some(manager) and is_in_file(manager) { none } else { :manager_left }
}
