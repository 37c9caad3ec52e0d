// What's known about one member of staff.

// The personnel office's number for a person, which is how they're recognized from week to week.
pub type PersonId = Text where 1 <= it.size <= 64
pub type Department = Text where 1 <= it.size <= 200
pub type Name = Text where 1 <= it.size <= 200
pub type Detail = Text where it.size <= 254

// What a staff list says about a person. The manager that it names may not be on the list.
pub data Listing {
  name: Name,
  department: Department,
  title: Detail = "",
  email: Detail = "",
  manager: PersonId? = none,
}

// A listing with its place in the reporting tree. `level` is the number of managers above them.
// `is_assigned` is whether an administrator chose their manager.
pub data Person { listing: Listing, manager: PersonId?, level: Size, is_assigned: Bool = false }

// Whether they report to a stand-in, since the list gave them no manager who's still here, and
// nobody has assigned them one.
pub fn Person.is_provisional(self) -> Bool { not @is_assigned and @manager != @listing.manager }

pub fn Person.assigned_manager(self) -> PersonId? {
  if @is_assigned { @manager } else { none }
}
