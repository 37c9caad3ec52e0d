import ./changes { Assignment, EndedAssignment, Position, ProvisionalLine, TeamMove, Update }

fn sizes_of(it: Changes) -> [Int; 8] {
  [
    it.hires.size,
    it.rehires.size,
    it.departures.size,
    it.moves.size,
    it.updates.size,
    it.provisional.size,
    it.assigned.size,
    it.unassigned.size,
  ]
}

// A report whose lists have these sizes.
fn report_of(sizes: [Int; 8]) -> Changes {
  position = Position { id: "a", name: "A", department: "Ops", manager_id: none }
  line = ProvisionalLine { id: "a", name: "A", listed_manager_id: none, manager_id: "b" }
  ended = EndedAssignment { id: "a", name: "A", manager_id: "b", reason: :left }
  Changes {
    hires: List.filled(sizes[0], position),
    rehires: List.filled(sizes[1], position),
    departures: List.filled(sizes[2], position),
    moves: List.filled(sizes[3], TeamMove { from_manager_id: "a", to_manager_id: "b" }),
    updates: List.filled(sizes[4], Update { id: "a", field: "name", from: "A", to: "B" }),
    provisional: List.filled(sizes[5], line),
    assigned: List.filled(sizes[6], Assignment { id: "a", name: "A", manager_id: "b" }),
    unassigned: List.filled(sizes[7], ended),
  }
}

test "whichever list is long, no slice has over 1,000 of it, and the slices make up the report" {
  var sizes = [3; 8]
  sizes[each(0..8)] = each(0, 999, 1_000, 1_001, 2_500)
  whole = report_of(sizes)
  var found = Changes {}
  for number in 0..count(whole) {
    slice = cut(whole, number)
    expect sizes_of(slice).all(size => size <= 1_000)
    append(edit found, slice)
  }

  expect found == whole
}
