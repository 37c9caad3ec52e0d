import random
import tasks
import ./samples { applied, assigned, directory_after, entries_of, lines_of }

// An office in which a1 and a2 are provisional under T.
fn office() -> Directory {
  directory_after(["T A>T B>T a1>A a2>A c>a1 b1>B", "T B>T a1>A a2>A c>a1 b1>B"])
}

fn problems_of(entries: [Entry], directory: Directory) -> List<Text> {
  _ = chart_for(entries, directory) catch e {
    return e.problems.map(problem => "{problem.id} {problem.reason.name}")
  }

  []
}

fn problems(lines: Str, directory: Directory = office()) -> Text {
  problems_of(entries_of(lines), directory).join(", ")
}

test "someone who's provisional can be assigned, reassigned and withdrawn" {
  expect lines_of(assigned(office(), "a1>T")) == "a1=T a2>T"
  directory = assigned(office(), "a1>b1")
  expect lines_of(directory) == "a1=b1 a2>T"
  expect directory.active["a1"].listing.manager == "A" and directory.active["c"].level == 4
  expect lines_of(assigned(directory, "a1>B a2>c")) == "a1=B a2=c"
  expect lines_of(assigned(directory, "a1")) == "a1>b1 a2>T"
}

test "each bad id gets the first reason that applies, in order of id" {
  expect problems("b1>T A>B a1>A a2")
    == "A not_active, a1 manager_not_active, a2 not_assigned, b1 not_provisional"
  expect problems("a1>B a1>B A>B A b1>A T a2>a2")
    == "A repeated, T not_provisional, a1 repeated, b1 not_provisional"
  expect problems("a1>B", Directory {}) == "a1 not_active"

  long = "x".repeat(65)
  expect problems(">B {long}>B a1> a2>{long}")
    == " not_active, a1 manager_not_active, a2 manager_not_active, {long} not_active"
}

test "entries are judged together, and just those in a loop are refused for it" {
  expect problems("a1>a1") == "a1 loop"
  expect problems("a1>c a2>a1") == "a1 loop"
  expect problems("a2>a1 a1>a2") == "a1 loop, a2 loop"

  directory = assigned(office(), "a2>a1")
  expect problems("a1>a2", directory) == "a1 loop"
  expect problems("a1>a2 a2", directory) == "a1 loop, a2 loop"
  expect lines_of(assigned(directory, each("a1>a2 a2>B", "a2>B a1>a2"))) == "a1=a2 a2=B"
}

fn numbered(size: Int, word: fn(Int) -> Text) -> Text { List.filled_by(size, word).join(" ") }

test "the first hundred problems are reported, and a long loop is found quickly" {
  size = 5_000
  directory = directory_after(["T " + numbered(size, i => "{i.zero_pad(4)}>gone")])
  (manager_of_first, reason) = each(("4999", "loop"), ("gone", "manager_not_active"))
  entries = entries_of(numbered(size, i => {
    manager = if i == 0 or reason != "loop" { manager_of_first } else { (i - 1).zero_pad(4) }
    "{i.zero_pad(4)}>{manager}"
  })).reversed()

  limits = tasks.Limits { cpu: :total(1s) }
  expect tasks.isolated(limits: limits, () => problems_of(entries, directory))
    == List.filled_by(100, i => "{i.zero_pad(4)} {reason}")
}

// ## A slow model, written from README.md and NOTES.md

fn model_problems(entries: [Entry], people: Map<PersonId, Person>) -> List<Text> {
  ids = Set.of(entries.map(entry => entry.id)).keys().sorted()
  found = ids.filter_map(id => {
    own = entries.filter(entry => entry.id == id)
    if own.size > 1 { return "{id} repeated" }
    person = people.get(id) else return "{id} not_active"
    if person.manager == person.listing.manager { return "{id} not_provisional" }
    if own[0].manager is none and not person.is_assigned { return "{id} not_assigned" }
    if own[0].manager is some(it) and not people.has(it) { return "{id} manager_not_active" }
    none
  })

  if not found.is_empty() { return found }
  ids.filter_map(id => {
    var at = id
    for _ in 0..people.size {
      at = try model_manager(entries, people, at)
      if at == id { return "{id} loop" }
    }

    none
  })
}

fn model_manager(entries: [Entry], people: Map<PersonId, Person>, id: Str) -> Text? {
  entries.first_where(entry => entry.id == id)?.manager else people[id].manager
}

test "any run of requests is judged and applied as the model says" (seed: u64) {
  var rng = random.new(seed)
  var directory = directory_after(["p0", "p0 p1>gone p2>gone p3 p4>gone p5>gone p6>p1 p7>p4"])
  for _ in 0..40 {
    // Most entries are for the five orphans, and nobody is p8.
    entries = List.filled_by(1 + rng.below(3), _ => Entry {
      id: "p{if rng.below(8) == 0 { rng.below(9) } else { 1 + rng.below(5) }}",
      manager: if rng.below(5) == 0 { none } else { "p{rng.below(9)}" },
    })

    expected = model_problems(entries, directory.active)
    expect problems_of(entries, directory) == expected
    if not expected.is_empty() { continue }

    chart = chart_for(entries, directory)
    expect chart.people.size == directory.active.size
    for id, was in directory.active {
      now = chart.people[id]
      entry = entries.first_where(it => it.id == id)
      expect now.listing == was.listing
      expect now.manager == model_manager(entries, directory.active, id)
      expect now.is_assigned == (entry.map(it => it.manager is not none) else was.is_assigned)
    }

    directory = applied(directory, chart)
  }
}
