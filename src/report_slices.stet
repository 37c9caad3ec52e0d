// Cuts a snapshot's report into slices, since one row of the store holds at most 64 MiB.
import ./changes { Changes }

// A slice has up to this many items of each list. A move may have any number of people, but nobody
// is in two, so even the longest names keep a slice under 60 MB.
const slice_size = 1_000

spec fn in_slices<T>(items: [T], first: Int, end: Int) -> [T] {
  items[
    (first * slice_size).clamp(0, items.size)..(max(first, end) * slice_size).clamp(0, items.size)
  ]
}

// Whether `found` has just what's in the slices of `whole` from `first` to just before `end`.
pub spec fn are_slices(found: Changes, whole: Changes, first: Int, end: Int) -> Bool {
  found.hires == in_slices(whole.hires, first, end)
    and found.rehires == in_slices(whole.rehires, first, end)
    and found.departures == in_slices(whole.departures, first, end)
    and found.moves == in_slices(whole.moves, first, end)
    and found.updates == in_slices(whole.updates, first, end)
    and found.provisional == in_slices(whole.provisional, first, end)
    and found.assigned == in_slices(whole.assigned, first, end)
    and found.unassigned == in_slices(whole.unassigned, first, end)
}

pub spec fn fits_in(whole: Changes, slices: Int) -> Bool { are_slices(whole, whole, 0, slices) }

// There's always a slice 0, even if it's empty.
pub fn count(whole: Changes) -> Size {
  claim result >= 1 and fits_in(whole, result)

  sizes = [
    whole.hires.size,
    whole.rehires.size,
    whole.departures.size,
    whole.moves.size,
    whole.updates.size,
    whole.provisional.size,
    whole.assigned.size,
    whole.unassigned.size,
  ]

  (sizes.max() else panic("there are eight")) / slice_size + 1
}

pub fn cut(whole: Changes, number: Size) -> Changes {
  claim are_slices(result, whole, number, number + 1)

  Changes {
    hires: items_in(whole.hires, number),
    rehires: items_in(whole.rehires, number),
    departures: items_in(whole.departures, number),
    moves: items_in(whole.moves, number),
    updates: items_in(whole.updates, number),
    provisional: items_in(whole.provisional, number),
    assigned: items_in(whole.assigned, number),
    unassigned: items_in(whole.unassigned, number),
  }
}

fn items_in<T>(items: [T], number: Size) -> [T] {
  items[min(number * slice_size, items.size)..min((number + 1) * slice_size, items.size)]
}

pub fn append(edit found: Changes, take next: Changes) {
  claim every whole: Changes {
    every number: Size {
      if are_slices(old found, whole, 0, number)
          and are_slices(old next, whole, number, number + 1) {
        are_slices(found, whole, 0, number + 1)
      }
    }
  }

  found.hires.append(take next.hires)
  found.rehires.append(take next.rehires)
  found.departures.append(take next.departures)
  found.moves.append(take next.moves)
  found.updates.append(take next.updates)
  found.provisional.append(take next.provisional)
  found.assigned.append(take next.assigned)
  found.unassigned.append(take next.unassigned)
}
