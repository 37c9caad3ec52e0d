import random
import tasks
import ./assignments { Entry }
import ./samples { SampleList, applied, assigned, directory_after, lines_of, list_of }

// The provisional lines that the last list gets, after the others have been committed.
fn repairs(weeks: [Str]) -> Text {
  people = directory_after(weeks).active
  orphans = people.keys().filter(id => people[id].is_provisional())
  orphans.sorted().map(id => "{id}>{people[id].manager else ""}").join(" ")
}

fn refusal(weeks: [Str]) -> Text {
  _ = directory_after(weeks) catch e { return e.problems[0].reason }
  ""
}

const ladder = "ceo vp>ceo head>vp lead>head dev>lead"

test "an orphan goes to the nearest remaining manager above them" {
  expect repairs([ladder]) == ""
  expect repairs([ladder, "ceo vp>ceo head>vp dev>lead"]) == "dev>head"
  expect repairs([ladder, "ceo vp>ceo dev>lead"]) == "dev>vp"
  expect repairs([ladder, "ceo head>vp dev>lead"]) == "dev>head head>ceo"
}

test "a blank or unknown manager is repaired from where the person is now" {
  expect repairs([ladder, "dev ceo vp>ceo head>vp"]) == "dev>head"
  expect repairs([ladder, "ceo vp>ceo head>vp lead>head dev>typo"]) == "dev>lead"
}

test "someone who's sent to a manager who has left goes above that manager" {
  expect repairs([ladder + " al>ceo", "ceo vp>ceo al>head new>lead"]) == "al>vp new>vp"
  expect repairs([ladder, "ceo vp>ceo head>vp", "ceo vp>ceo new>lead"]) == "new>vp"
}

test "with nobody left above them, an orphan goes to the top" {
  expect repairs(["ceo al>typo"]) == "al>ceo"
  expect repairs([ladder, "boss vp>ceo head>vp"]) == "vp>boss"
}

test "a former superior who's now below the orphan is passed over" {
  expect repairs([ladder, "ceo vp>ceo dev>lead head>dev"]) == "dev>vp"
  expect repairs([ladder, "ceo vp>ceo head>lead"]) == "head>vp"

  // Either of these would be fine alone, but together they'd make a loop.
  before = "ceo a>ceo x>a p>x b>ceo y>b q>y"
  expect repairs([before, "ceo p>x q>y a>q b>p"]) == "p>a q>ceo"
  expect repairs([before, "ceo q>y p>x a>q b>p"]) == "p>a q>ceo"
}

test "a line is provisional until the list names a manager who's on it" {
  gap = "ceo vp>ceo head>vp dev>lead"
  expect repairs([ladder, gap, gap]) == "dev>head"
  expect repairs([ladder, gap, "ceo vp>ceo dev>lead"]) == "dev>vp"
  expect repairs([ladder, gap, "ceo vp>ceo head>vp dev>head"]) == ""
  expect repairs([ladder, gap, ladder]) == ""
}

test "a list with a loop or no clear top is refused" {
  expect refusal(["ceo a>b b>a"]) == "the managers above b lead back to b"
  expect refusal(["ceo a>a"]) == "the managers above a lead back to a"
  expect refusal([ladder, "vp>ceo head>vp"]).starts_with("nobody is at the top")
  expect refusal(["a b"]).starts_with("it's unclear who is at the top")
  expect refusal([ladder, "vp head"]).starts_with("it's unclear who is at the top")
}

test "a successor whose manager was blank already can still take over" {
  expect repairs([ladder, ladder + " new", "new vp>ceo head>vp"]) == "vp>new"

  overlap = "ceo vp>ceo head lead>head"
  expect repairs([ladder, overlap, "head vp>head lead>head"]) == ""
  expect refusal([ladder, overlap, "head vp>ceo lead>head"])
    .starts_with("the top person seems to be missing")
}

fn after_list(directory: Directory, people: Str) -> Directory {
  applied(directory, chart_for(list_of(people), directory))
}

test "an assignment lasts while the file names the same missing manager, or nobody" {
  gap = "ceo vp>ceo head>vp dev>lead"
  directory = assigned(directory_after([ladder, gap]), "dev>vp")
  expect lines_of(after_list(directory, gap)) == "dev=vp"
  expect lines_of(after_list(directory, ladder)) == ""
  expect lines_of(after_list(directory, "ceo vp>ceo dev>head")) == "dev>vp"
  expect lines_of(after_list(directory, "ceo head>ceo dev>lead")) == "dev>ceo"
  expect lines_of(after_list(directory, "dev vp>dev")) == ""

  blank = after_list(directory, "ceo vp>ceo head>vp dev")
  expect lines_of(blank) == "dev=vp"
  expect lines_of(after_list(blank, gap)) == "dev>head"  // The search starts at lead again.
}

test "of two assignments that would make a loop, the one whose id sorts first lasts" {
  directory = assigned(directory_after(["ceo p>gone q>gone a>ceo b>ceo"]), "p>a q>b")
  expect lines_of(
    after_list(directory, each("ceo p>gone q>gone a>q b>p", "ceo q>gone p>gone a>q b>p"))
  ) == "p=a q>ceo"
}

// A person and everyone above them, found the slow way.
fn chain(manager_of: fn(Str) -> PersonId?, start: PersonId?) -> List<PersonId> {
  var ids = List<PersonId>(), at = start
  while at is some(id) {
    expect not ids.has(id)
    ids.push(id)
    at = manager_of(id)
  }

  ids
}

test "any run of lists gives trees that follow them" (weeks: List<SampleList>) {
  var directory = Directory {}
  for week in weeks {
    list = list_of(week.text())
    chart = chart_for(list, directory)
    expect chart.people.size == list.size
    for id, listing in list {
      person = chart.people[id]
      expect person.listing == listing
      expect chain(it => chart.people[it].manager, id).last() == "p{week.top}"
      named = listing.manager else continue
      if list.has(named) {
        expect person.manager == named
      } else if directory.active.get(id)?.manager == named {
        // Their manager has just left. Only those who are now below them may be passed over.
        nearest = chain(it => directory.active[it].manager, named).first_where(
          above => list.has(above) and not chain(it => chart.people[it].manager, above).has(id)
        )

        expect person.manager == (nearest else chart.top)
      }
    }

    directory = applied(directory, chart)
    expect chart_for(list, directory).people == chart.people
  }
}

// This states a harm, and not the rule for choosing the top, which the model below restates.
test "losing rows never puts anyone under a person who was below them" (seed: u64) {
  var rng = random.new(seed), list = list_of("p0")
  for i in 1..8 { list["p{i}"] = listing_under(PersonId("p{rng.below(i)}")) }
  var directory = applied(Directory {}, chart_for(list, Directory {}))
  for _ in 0..3 {
    list["p{1 + rng.below(7)}"].manager = if rng.below(2) == 0 { none } else { "typo" }
  }

  before = chart_for(list, directory)
  directory = applied(directory, before)
  for _ in 0..3 { _ = list.swap_remove("p{rng.below(8)}") }
  after = chart_for(list, directory) catch _ {
    expect not list.has("p0")
    return
  }

  for id, person in after.people {
    for above in chain(it => after.people[it].manager, person.manager) {
      expect not chain(it => before.people[it].manager, above).has(id)
    }
  }
}

// ## A slow model, written from README.md and NOTES.md. It shares no code with `chart_for`.

data Outcome { managers: Map<PersonId, PersonId?>, assigned: Set<PersonId> }

// Each person's manager once the list is repaired, or none if the list has to be refused.
fn model(list: StaffList, directory: Directory) -> Outcome? {
  blank = list.keys().filter(id => list[id].manager is none)
  top = try blank.first_where(id => blank.size == 1 or directory.active.get(id)?.level == 0)

  var managers = Map<PersonId, PersonId?>()
  for id, listing in list {
    managers[id] = if listing.manager is some(named) and list.has(named) { named } else { none }
  }

  if managers.any((id, manager) => manager is some(it) and is_under(managers, it, id)) {
    return none
  }

  if directory.active.get(top) is some(was)
      and was.listing.manager is none
      and superiors(top, none, directory)
        .any(it => list.has(it) and not is_under(managers, it, top)) {
    return none
  }

  var lasting = Set<PersonId>()
  for id in list.keys().sorted() {
    was = directory.active.get(id) else continue
    if not was.is_assigned or id == top or managers[id] is not none { continue }
    if list[id].manager is not none and list[id].manager != was.listing.manager { continue }
    if was.manager is some(it) and list.has(it) and not is_under(managers, it, id) {
      managers[id] = it
      lasting.add(id)
    }
  }

  for id in list.keys().sorted() {
    if id == top or managers[id] is not none { continue }
    managers[id] = superiors(id, list[id].manager, directory)
        .first_where(it => list.has(it) and not is_under(managers, it, id))
      else top
  }

  Outcome { managers, assigned: lasting }
}

// Whether going up from `id` meets `other`. This allows for a loop.
fn is_under(managers: Map<PersonId, PersonId?>, id: PersonId, other: PersonId) -> Bool {
  var at = id
  for _ in 0..managers.size {
    if at == other { return true }
    at = managers[at] else return false
  }

  false
}

// Those who may stand in as an orphan's manager, nearest first.
fn superiors(id: PersonId, named: PersonId?, directory: Directory) -> List<PersonId> {
  var everyone = copy directory.former
  for other, person in directory.active { everyone[other] = person }

  var start = named
  if named is some(it) and not everyone.has(it) { start = none }
  if directory.active.get(id) is some(was) and (start is none or was.listing.manager == named) {
    start = was.manager
  }

  chain(it => everyone[it].manager, start)
}

// Returns the directory once the list is committed, which is the same one if it's refused.
fn checked_against_model(list: StaffList, directory: Directory) -> Directory {
  chart = chart_for(list, directory) catch _ {
    expect model(list, directory) is none
    return directory
  }

  var managers = Map<PersonId, PersonId?>(), lasting = Set<PersonId>()
  for id, person in chart.people {
    managers[id] = person.manager
    if person.is_assigned { lasting.add(id) }
    is_named = list[id].manager is some(named) and list.has(named)
    expect person.is_provisional() == (id != chart.top and not is_named and not person.is_assigned)
  }

  expect model(list, directory) == Outcome { managers, assigned: lasting }
  applied(directory, chart)
}

fn listing_under(manager: PersonId?) -> Listing {
  Listing { name: "Someone", department: "Staff", manager }
}

test "every list of up to four people is repaired as the model says" {
  set_time_limit(120s)
  directory = directory_after(
    each<List<Str>>(
      [],
      ["a b>a c>b d>c"],
      ["a b>a c>a d>c"],
      ["a b>a x>b c>x d>c", "a b>a c>x d>c"],  // c's line is provisional already.
      ["a b>a c>b x>c d>x", "a b>a c>a d"],    // So is d's, and x's manager has moved since x left.
      // x left, and then so did their manager.
      ["a b>a c>b x>c d>a", "a b>a c>b d>a", "a b>a d>b"],
      ["x a>x b>a c>b d>x", "d a>d b>d"],  // The top has left.
    )
  )

  check_every_list(directory)
}

test "every list of up to four people keeps or ends assignments as the model says" {
  set_time_limit(120s)
  orphans = directory_after(["a x>a b>x c>x d>x", "a b>x c>x d"])
  check_every_list(assigned(orphans, each("b>c", "b>a c>b d>c", "b>c c>d d>a", "b>d c>d", "d>b")))
}

fn check_every_list(directory: Directory) {
  // Each person is left out, or has one of these managers. Nobody has heard of "typo".
  ids: List<PersonId> = ["a", "b", "c", "d"]
  managers: List<PersonId?> = [none, "a", "b", "c", "d", "x", "typo"]
  choices = managers.size + 1
  for number in 0..choices.pow(ids.size) {
    var list = StaffList()
    for i, id in ids {
      manager = managers.get(number / choices.pow(i) % choices) else continue
      list[id] = listing_under(manager)
    }

    _ = checked_against_model(list, directory)
  }
}

test "a year of lists, with people coming and going, is repaired as the model says" (seed: u64) {
  var rng = random.new(seed), directory = Directory {}
  var order = List.filled_by(12, i => PersonId("p{i}"))
  has_assignments = each(false, true)
  for _ in 0..52 {
    // A manager comes shortly before their report in `order`, so chains are long and have no loop.
    if rng.below(4) == 0 { order.swap(rng.below(order.size), rng.below(order.size)) }
    var list = StaffList()
    list[order[0]] = listing_under(none)
    for i in 1..order.size {
      list[order[i]] = match rng.below(12) {
        0..=3 => continue
        4 => listing_under(none)
        5 => listing_under("typo")
        6..=8 => directory.active.get(order[i])?.listing else continue
        else => listing_under(order[max(i - 1 - rng.below(2), 0)])
      }
    }

    directory = checked_against_model(list, directory)
    if not has_assignments { continue }
    for _ in 0..6 {
      entry = Entry { id: "p{rng.below(12)}", manager: "p{rng.below(12)}" }
      chart = assignments.chart_for([entry], directory) catch _ { continue }
      directory = applied(directory, chart)
    }
  }
}

// ## Speed

type Order = rising | falling | shuffled
type Leaving = lowest | lower_half | every_other
type Named = same | blank | lowest | anyone_above

// A test counts CPU time in steps. The limit is too low to take one for each pair of people.
test "a long chain is repaired quickly, whoever leaves and whoever is named" {
  set_time_limit(120s)
  size = 5_000

  // Each of these reports to the next. Their order decides who's repaired first.
  var rng = random.new(1), ids = List.filled_by(size, i => PersonId(i.zero_pad(5)))
  match each(Order.all) {
    :rising => {}
    :falling => ids.reverse()
    :shuffled => rng.shuffle(edit ids)
  }

  var before = Chart(ids[size - 1], listing_under(none)), list = StaffList()
  list[before.top] = listing_under(none)
  (leaving, named) = (each(Leaving.all), each(Named.all))
  for i in reverse 0..size - 1 {
    before.add(ids[i], listing_under(ids[i + 1]), ids[i + 1])
    leaves = match leaving {
      :lowest => i == 0
      :lower_half => i < size / 2
      :every_other => i % 2 == 0
    }

    if leaves { continue }
    list[ids[i]] = match named {
      :same => listing_under(ids[i + 1])
      :blank => listing_under(none)
      :lowest => listing_under(ids[0])
      :anyone_above => listing_under(ids[i + 1 + rng.below(size - i - 1)])
    }
  }

  directory = Directory { active: before.people }
  chart = tasks.isolated(limits: tasks.Limits { cpu: :total(1s) }, () => chart_for(list, directory))
  expect chart.people.size == list.size
}
