import ./repair
import ./samples { directory_after, flat, list_of }

fn department_holds(before: Str, after: Str, thresholds: [(Text, Percent)] = []) -> List<Text> {
  directory = directory_after([before])
  chart = repair.chart_for(list_of(after), directory)
  departments = impacts(directory.active, directory.baseline, chart)
  for_departments(departments, Map.of_pairs(thresholds))
    .map(hold => summary(hold) else panic("a department's hold has its numbers"))
}

fn summary(hold: Hold) -> Text? {
  "{try hold.department} {hold.reason.name} {try hold.departures}/{try hold.headcount}"
}

test "departures are held above the threshold, and not at it" {
  expect department_holds(flat("Sales", 10), flat("Sales", 8)).is_empty()
  expect department_holds(flat("Sales", 10), flat("Sales", 7))
    == ["Sales departures_above_threshold 3/10"]
  expect department_holds(flat("Sales", 99), flat("Sales", 79))
    == ["Sales departures_above_threshold 20/99"]
}

test "each department has its own threshold" {
  expect department_holds(flat("Sales", 10), flat("Sales", 5), [("Sales", 50)]).is_empty()
  expect department_holds(flat("Sales", 10), flat("Sales", 5), [("Board", 50)]).size == 1
  expect department_holds(flat("Sales", 10), flat("Sales", 9), [("Sales", 0)]).size == 1
  expect department_holds(flat("Sales", 10), flat("Sales", 10), [("Sales", 0)]).is_empty()
}

test "hires don't make up for departures, and transfers aren't departures" {
  expect department_holds(flat("Sales", 2), flat("Sales", 1) + " new>T@Sales")
    == ["Sales departures_above_threshold 1/2"]
  expect department_holds(flat("Sales", 2), flat("Sales", 1) + " s2>T@Support").is_empty()
}

test "a department that vanishes is held whatever its threshold, even if nobody leaves" {
  expect department_holds(flat("Sales", 3), "T@Board", [("Sales", 100)])
    == ["Sales department_vanished 3/3"]
  expect department_holds(flat("Sales", 3), flat("Sales", 3).replace("Sales", "sales"))
    == ["Sales department_vanished 0/3"]
}
