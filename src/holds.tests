import ./repair
import ./samples { directory_after, list_of }

fn holds_of(before: Str, after: Str, thresholds: [(Text, Percent)] = []) -> List<Text> {
  directory = directory_after([before])
  chart = repair.chart_for(list_of(after), directory)
  find(impacts(directory.active, directory.baseline, chart), Map.of_pairs(thresholds))
    .map(hold => summary(hold) else panic("a department's hold has its numbers"))
}

fn summary(hold: Hold) -> Text? {
  "{try hold.department} {hold.reason.name} {try hold.departures}/{try hold.headcount}"
}

// The top person, and the first `size` people of Sales.
fn sales(size: Int) -> Text {
  "ceo " + List.filled_by(size, i => "s{i}>ceo@Sales").join(" ")
}

test "departures are held above the threshold, and not at it" {
  expect holds_of(sales(10), sales(8)).is_empty()
  expect holds_of(sales(10), sales(7)) == ["Sales departures_above_threshold 3/10"]
  expect holds_of(sales(99), sales(79)) == ["Sales departures_above_threshold 20/99"]
}

test "each department has its own threshold" {
  expect holds_of(sales(10), sales(5), [("Sales", 50)]).is_empty()
  expect holds_of(sales(10), sales(5), [("Staff", 50)]).size == 1
  expect holds_of(sales(10), sales(9), [("Sales", 0)]).size == 1
  expect holds_of(sales(10), sales(10), [("Sales", 0)]).is_empty()
}

test "hires don't make up for departures, and transfers aren't departures" {
  expect holds_of(sales(2), sales(1) + " new>ceo@Sales") == ["Sales departures_above_threshold 1/2"]
  expect holds_of(sales(2), sales(1) + " s1>ceo@Support").is_empty()
}

test "a department that vanishes is held whatever its threshold, even if nobody leaves" {
  expect holds_of(sales(3), "ceo", [("Sales", 100)]) == ["Sales department_vanished 3/3"]
  expect holds_of(sales(3), sales(3).replace("Sales", "sales")) == ["Sales department_vanished 0/3"]
}
