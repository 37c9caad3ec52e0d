fn built(top: PersonId, lines: [(PersonId, PersonId)]) -> Chart {
  listing = Listing { name: "Someone", department: "Sales" }
  var listings = Map<PersonId, Listing>(), managers = Map<PersonId, PersonId>()
  listings[top] = listing
  for (id, manager) in lines {
    listings[id] = listing
    managers[id] = manager
  }

  Chart.from_top(top, listings, managers)
}

test "people are added a level at a time, whatever order they came in" {
  chart = built("ceo", [("dev", "cto"), ("cto", "ceo"), ("cfo", "ceo")])
  expect chart.people.map((id, person) => "{id} {person.level}").join(", ")
    == "ceo 0, cfo 1, cto 1, dev 2"
  expect chart.people["dev"].manager == "cto" and chart.people["ceo"].manager is none
}

test "those whose managers don't lead to the top are left out" {
  lines: List<(PersonId, PersonId)> = [
    ("a", "b"),
    ("b", "a"),
    ("c", "a"),
    ("self", "self"),
    ("lost", "nobody"),
    ("cto", "ceo"),
  ]
  expect built("ceo", lines).people.keys() == ["ceo", "cto"]
}
