import ./samples { SampleList, applied, directory_after, list_of }

// The provisional lines that the last list gets, after the others have been committed.
fn repairs(weeks: [Str]) -> Text {
  people = directory_after(weeks).active
  orphans = people.keys().filter(id => people[id].is_provisional())
  orphans.sorted().map(id => "{id}>{people[id].manager else ""}").join(" ")
}

fn refusal(weeks: [Str]) -> Text {
  _ = directory_after(weeks) catch e { return e.problems[0].reason }
  ""
}

const ladder = "ceo vp>ceo head>vp lead>head dev>lead"

test "an orphan goes to the nearest remaining manager above them" {
  expect repairs([ladder]) == ""
  expect repairs([ladder, "ceo vp>ceo head>vp dev>lead"]) == "dev>head"
  expect repairs([ladder, "ceo vp>ceo dev>lead"]) == "dev>vp"
  expect repairs([ladder, "ceo head>vp dev>lead"]) == "dev>head head>ceo"
}

test "a blank or unknown manager is repaired from where the person is now" {
  expect repairs([ladder, "dev ceo vp>ceo head>vp"]) == "dev>head"
  expect repairs([ladder, "ceo vp>ceo head>vp lead>head dev>typo"]) == "dev>lead"
}

test "someone who's sent to a manager who has left goes above that manager" {
  expect repairs([ladder + " al>ceo", "ceo vp>ceo al>head new>lead"]) == "al>vp new>vp"
  expect repairs([ladder, "ceo vp>ceo head>vp", "ceo vp>ceo new>lead"]) == "new>vp"
}

test "with nobody left above them, an orphan goes to the top" {
  expect repairs(["ceo al>typo"]) == "al>ceo"
  expect repairs([ladder, "boss vp>ceo head>vp"]) == "vp>boss"
}

test "a former superior who's now below the orphan is passed over" {
  expect repairs([ladder, "ceo vp>ceo dev>lead head>dev"]) == "dev>vp"
  expect repairs([ladder, "ceo vp>ceo head>lead"]) == "head>vp"

  // Either of these would be fine alone, but together they'd make a loop.
  before = "ceo a>ceo x>a p>x b>ceo y>b q>y"
  expect repairs([before, "ceo p>x q>y a>q b>p"]) == "p>a q>ceo"
  expect repairs([before, "ceo q>y p>x a>q b>p"]) == "p>a q>ceo"
}

test "a line is provisional until the list names a manager who's on it" {
  gap = "ceo vp>ceo head>vp dev>lead"
  expect repairs([ladder, gap, gap]) == "dev>head"
  expect repairs([ladder, gap, "ceo vp>ceo dev>lead"]) == "dev>vp"
  expect repairs([ladder, gap, "ceo vp>ceo head>vp dev>head"]) == ""
  expect repairs([ladder, gap, ladder]) == ""
}

test "a list with a loop or no clear top is refused" {
  expect refusal(["ceo a>b b>a"]) == "the managers above b lead back to b"
  expect refusal(["ceo a>a"]) == "the managers above a lead back to a"
  expect refusal([ladder, "vp>ceo head>vp"]).starts_with("nobody is at the top")
  expect refusal(["a b"]).starts_with("it's unclear who is at the top")
  expect refusal([ladder, "vp head"]).starts_with("it's unclear who is at the top")
}

// A person and everyone above them, found the slow way.
fn chain(manager_of: fn(Str) -> PersonId?, start: PersonId?) -> List<PersonId> {
  var ids = List<PersonId>(), at = start
  while at is some(id) {
    expect not ids.has(id)
    ids.push(id)
    at = manager_of(id)
  }

  ids
}

test "any run of lists gives trees that follow them" (weeks: List<SampleList>) {
  var directory = Directory {}
  for week in weeks {
    list = list_of(week.text())
    chart = chart_for(list, directory)
    expect chart.people.size == list.size
    for id, listing in list {
      person = chart.people[id]
      expect person.listing == listing
      expect chain(it => chart.people[it].manager, id).last() == "p{week.top}"
      named = listing.manager else continue
      if list.has(named) {
        expect person.manager == named
      } else if directory.active.get(id)?.manager == named {
        // Their manager has just left. Only those who are now below them may be passed over.
        nearest = chain(it => directory.active[it].manager, named).first_where(
          above => list.has(above) and not chain(it => chart.people[it].manager, above).has(id)
        )

        expect person.manager == (nearest else chart.top)
      }
    }

    directory = applied(directory, chart)
    expect chart_for(list, directory).people == chart.people
  }
}
