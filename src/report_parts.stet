// Cuts a snapshot's changes into parts, since one row of the store holds at most 64 MiB.
import ./changes { Changes }

// A part has up to this many items of each list. A move may have any number of people, but nobody
// is in two, so even the longest names keep a part under 60 MB.
const part_size = 1_000

spec fn in_parts<T>(items: [T], first: Int, end: Int) -> [T] {
  items[
    (first * part_size).clamp(0, items.size)..(max(first, end) * part_size).clamp(0, items.size)
  ]
}

// Whether `found` has just what's in the parts of `whole` from `first` to just before `end`.
pub spec fn are_parts(found: Changes, whole: Changes, first: Int, end: Int) -> Bool {
  found.hires == in_parts(whole.hires, first, end)
    and found.rehires == in_parts(whole.rehires, first, end)
    and found.departures == in_parts(whole.departures, first, end)
    and found.moves == in_parts(whole.moves, first, end)
    and found.updates == in_parts(whole.updates, first, end)
    and found.provisional == in_parts(whole.provisional, first, end)
    and found.assigned == in_parts(whole.assigned, first, end)
    and found.unassigned == in_parts(whole.unassigned, first, end)
}

pub spec fn fits_in(whole: Changes, parts: Int) -> Bool { are_parts(whole, whole, 0, parts) }

// There's always a part 0, even if it's empty.
pub fn count(whole: Changes) -> Size {
  claim result >= 1 and fits_in(whole, result)

  sizes = [
    whole.hires.size,
    whole.rehires.size,
    whole.departures.size,
    whole.moves.size,
    whole.updates.size,
    whole.provisional.size,
    whole.assigned.size,
    whole.unassigned.size,
  ]

  (sizes.max() else panic("there are eight")) / part_size + 1
}

pub fn cut(whole: Changes, number: Size) -> Changes {
  claim are_parts(result, whole, number, number + 1)

  Changes {
    hires: items_in(whole.hires, number),
    rehires: items_in(whole.rehires, number),
    departures: items_in(whole.departures, number),
    moves: items_in(whole.moves, number),
    updates: items_in(whole.updates, number),
    provisional: items_in(whole.provisional, number),
    assigned: items_in(whole.assigned, number),
    unassigned: items_in(whole.unassigned, number),
  }
}

fn items_in<T>(items: [T], number: Size) -> [T] {
  items[min(number * part_size, items.size)..min((number + 1) * part_size, items.size)]
}

pub fn append(edit found: Changes, take next: Changes) {
  claim every whole: Changes {
    every number: Size {
      if are_parts(old found, whole, 0, number) and are_parts(old next, whole, number, number + 1) {
        are_parts(found, whole, 0, number + 1)
      }
    }
  }

  found.hires.append(take next.hires)
  found.rehires.append(take next.rehires)
  found.departures.append(take next.departures)
  found.moves.append(take next.moves)
  found.updates.append(take next.updates)
  found.provisional.append(take next.provisional)
  found.assigned.append(take next.assigned)
  found.unassigned.append(take next.unassigned)
}
