import ./assignments
import ./repair
import ./samples { SampleList, applied, assigned, directory_after, entries_of, list_of }

fn report_of(weeks: [Str], people: Str) -> Changes {
  directory = directory_after(weeks)
  between(directory, repair.chart_for(list_of(people), directory), :list)
}

// Each move, as "FROM>TO: PEOPLE + TEAM".
fn moves_of(before: Str, after: Str) -> List<Text> {
  report_of([before], after).moves.map(move => {
    (people, team) = (move.people.map(it => it.id).join(" "), move.team.map(it => " + {it.id}"))
    "{move.from_manager_id else ""}>{move.to_manager_id else ""}: {people}{team.join("")}"
  })
}

test "hires, rehires and departures are told apart" {
  report = report_of(["ceo al>ceo bo>ceo", "ceo bo>ceo"], "ceo al>ceo cy>al@Sales")
  expect report == Changes {
    hires: [Position { id: "cy", name: "CY", department: "Sales", manager_id: "al" }],
    rehires: [Position { id: "al", name: "AL", department: "Staff", manager_id: "ceo" }],
    departures: [Position { id: "bo", name: "BO", department: "Staff", manager_id: "ceo" }],
  }
}

const company = "ceo x>ceo y>ceo lead>x a>lead b>lead c>b"

test "a team that moves intact is one move" {
  expect moves_of(company, "ceo x>ceo y>ceo lead>y a>lead b>lead c>b") == ["x>y: lead + a + b + c"]
  expect moves_of(company, "ceo x>ceo y>ceo lead>y@New a>lead@New b>lead c>b@Other")
    == ["x>y: lead + a + b + c"]
}

test "a team that changes only its department is one move" {
  expect moves_of(company, "ceo x>ceo y>ceo lead>x@New a>lead@New b>lead@New c>b@New")
    == ["x>x: lead + a + b + c"]
  expect moves_of(company, "ceo x>ceo y>ceo lead>x@New a>lead b>lead c>b") == ["x>x: lead"]
  expect moves_of(company, "ceo x>ceo y>ceo lead>x a>lead@New b>lead@Other c>b")
    == ["lead>lead: a", "lead>lead: b"]
}

test "a team whose manager is replaced or leaves is one move" {
  expect moves_of(company, "ceo x>ceo y>ceo new>x a>new b>new c>b") == ["lead>new: a b + c"]
  expect moves_of(company, "ceo x>ceo y>ceo a>lead b>lead c>b") == ["lead>x: a b + c"]
}

test "someone who stays behind has a move of their own, and a hire has none" {
  expect moves_of(company, "ceo x>ceo y>ceo lead>y a>x b>lead c>b new>lead")
    == ["lead>x: a", "x>y: lead + b + c"]
}

test "a change at the top is a move" {
  expect moves_of("ceo a>ceo b>a", "a ceo>a b>a") == ["ceo>: a + b", ">a: ceo"]
}

test "provisional lines are listed, and confirming one is an update" {
  gap = "ceo a>lead"
  expect report_of(["ceo lead>ceo a>lead"], gap).provisional
    == [ProvisionalLine { id: "a", name: "A", listed_manager_id: "lead", manager_id: "ceo" }]
  expect report_of([gap], "ceo a>ceo") == Changes {
    updates: [Update { id: "a", field: "listed_manager_id", from: "lead", to: "ceo" }],
  }
}

test "a listed manager that becomes blank, or stops being blank, is an update" {
  (named, blank) = ("ceo a>ceo", "ceo a")
  expect report_of([named], blank).updates
    == [Update { id: "a", field: "listed_manager_id", from: "ceo", to: "" }]
  expect report_of([named, blank], named).updates
    == [Update { id: "a", field: "listed_manager_id", from: "", to: "ceo" }]
}

test "a new name, title or email is an update" {
  directory = directory_after(["ceo"])
  var list = list_of("ceo")
  list["ceo"].name = "Jo"
  list["ceo"].title = "Chief"
  list["ceo"].email = "jo@example.com"
  report = between(directory, repair.chart_for(list, directory), :list)
  expect report.updates.map(it => "{it.field}:{it.from}>{it.to}")
    == ["name:CEO>Jo", "title:>Chief", "email:>jo@example.com"]
}

// The list names a missing manager for both a and b, and a is assigned to x.
fn with_assignment() -> Directory {
  assigned(directory_after(["ceo x>ceo y>ceo a>gone b>gone"]), "a>x")
}

fn report_by(lines: Str) -> Changes {
  directory = with_assignment()
  between(directory, assignments.chart_for(entries_of(lines), directory), :assignments)
}

test "an assignment is reported if it's new, has a new manager or is withdrawn" {
  expect report_by("b>ceo a>x")
    == Changes { assigned: [Assignment { id: "b", name: "B", manager_id: "ceo" }] }

  replaced = report_by("a>y")
  expect replaced.assigned == [Assignment { id: "a", name: "A", manager_id: "y" }]
  expect replaced.unassigned.is_empty() and replaced.moves.size == 1

  withdrawn = report_by("a")
  expect withdrawn.unassigned
    == [EndedAssignment { id: "a", name: "A", manager_id: "x", reason: :withdrawn }]
  expect withdrawn.assigned.is_empty() and withdrawn.moves.is_empty()
}

test "a file reports the first reason that ends an assignment, with the fields that it had" {
  (people, reason) = each<(Str, Ending?)>(
    ("ceo x>ceo a>gone", none),
    ("ceo x>ceo a", none),
    ("ceo", :left),
    ("ceo x>ceo a>x", :listed),
    ("ceo a>ceo", :listed),
    ("ceo gone>ceo x>ceo a>gone", :listed),
    ("a x>a", :listed),
    ("ceo a>typo", :listing_changed),
    ("ceo x>a a>typo", :listing_changed),
    ("ceo a>gone", :manager_left),
    ("ceo a", :manager_left),
    ("ceo x>a a>gone", :loop),
  )

  var list = list_of(people)
  if edit list.get("a") is some(listing) { listing.name = "Renamed" }
  directory = with_assignment()
  report = between(directory, repair.chart_for(list, directory), :list)
  expect report.assigned.is_empty()
  expect report.unassigned == match reason {
    some(it) => [EndedAssignment { id: "a", name: "A", manager_id: "x", reason: it }]
    none => []
  }
}

// Each person's manager and department.
fn places(people: Map<PersonId, Person>) -> Map<Text, (Text?, Text)> {
  var found = Map<Text, (Text?, Text)>()
  for id, person in people { found[id] = (person.manager, person.listing.department) }
  found
}

test "the report is enough to rebuild the new tree from the old" (weeks: List<SampleList>) {
  var directory = Directory {}
  for week in weeks {
    chart = repair.chart_for(list_of(week.text()), directory)
    report = between(directory, chart, :list)
    var rebuilt = places(directory.active), moved = Set<Text>()
    for gone in report.departures { expect rebuilt.swap_remove(gone.id) is not none }
    for move in report.moves {
      expect not move.people.is_empty()
      for mover in move.people {
        expect rebuilt[mover.id] != (move.to_manager_id, mover.to_department)
        expect rebuilt[mover.id].0 == move.from_manager_id
        rebuilt[mover.id].0 = move.to_manager_id
      }

      together = move.people + move.team
      for mover in move.team {
        expect together.any(other => rebuilt[mover.id].0 == other.id)
      }

      for mover in together {
        expect not moved.has(mover.id) and rebuilt[mover.id].1 == mover.from_department
        moved.add(mover.id)
        rebuilt[mover.id].1 = mover.to_department
      }
    }

    for new in report.hires + report.rehires {
      expect not rebuilt.has(new.id)
      rebuilt[new.id] = (new.manager_id, new.department)
    }

    expect rebuilt == places(chart.people)
    directory = applied(directory, chart)
  }
}
