// Staff lists for tests.
import ./assignments { Entry }
import ./chart { Chart }
import ./directory { Directory }
import ./repair
import ./staff_list { StaffList }

// Writes the CSV for a list such as "ceo al>ceo@Sales", in which al reports to ceo and works in
// Sales. Those with no department are in Staff.
pub fn file_of(people: Str) -> Text {
  var file = "id,name,department,manager_id\n"
  for word in people.words() {
    (line, department) = word.cut('@')
    (id, manager) = line.cut('>')
    file.add("{id},{id.upper_ascii()},{department else "Staff"},{manager else ""}\n")
  }

  file
}

// The people from `prefix` and `first` to `prefix` and `last`, who all report to `manager`. It
// begins with a space, so that it can be added to a list.
pub fn team(prefix: Str, first: Int, last: Int, department: Str, manager: Str = "T") -> Text {
  List.filled_by(last - first + 1, i => " {prefix}{first + i}>{manager}@{department}").join("")
}

// T in Board, and a team of this size whose ids have their department's initial, as in s1 to s10.
pub fn flat(department: Str, size: Int) -> Text {
  "T@Board" + team(department[..1].lower_ascii(), 1, size, department)
}

pub fn list_of(people: Str) -> StaffList { staff_list.parse(file_of(people)) }

// The directory once `chart` has been committed.
pub fn applied(directory: Directory, chart: Chart) -> Directory {
  var former = copy directory.former
  for id, person in directory.active { former[id] = person }
  former.retain((id, _) => not chart.people.has(id))
  Directory { active: chart.people, former }
}

// The directory after each of these lists has been committed in turn.
pub fn directory_after(weeks: [Str]) -> Directory {
  var directory = Directory {}
  for week in weeks {
    directory = applied(directory, repair.chart_for(list_of(week), directory))
  }

  directory
}

// Reads entries such as "al>ceo bo", which assigns al to ceo and withdraws bo's assignment.
pub fn entries_of(lines: Str) -> List<Entry> {
  lines.words().map(word => {
    (id, manager) = word.cut('>')
    Entry { id, manager }
  })
}

// The directory once these entries have been committed.
pub fn assigned(directory: Directory, lines: Str) -> Directory {
  applied(directory, assignments.chart_for(entries_of(lines), directory))
}

// The lines that aren't from the list: "al=ceo" is assigned, and "bo>ceo" is provisional.
pub fn lines_of(directory: Directory) -> Text {
  directory.active.keys()
    .sorted()
    .filter_map(id => {
      person = directory.active[id]
      if person.is_assigned { return "{id}={try person.manager}" }
      if person.is_provisional() { "{id}>{try person.manager}" } else { none }
    })
    .join(" ")
}

type Few = Int where 0 <= it <= 7

// A generated row. There are few ids, so that lists overlap.
pub data SampleRow { id: Few, manager: Few?, is_in_sales: Bool }

// A generated list. Each row's manager is an earlier row or isn't listed, so it has no loop.
pub data SampleList { top: Few, rows: List<SampleRow> }

pub fn SampleList.text(self) -> Text {
  var ids = [@top].map(id => Int(id)), text = "p{@top}"
  for row in @rows {
    if ids.has(row.id) { continue }
    text.add(" p{row.id}>")
    is_listed_later =
      row.manager is some(id) and @rows.any(other => other.id == id) and not ids.has(id)
    text.add(
      if row.manager is some(id) and not is_listed_later { "p{id}" } else { "p{ids[ids.size - 1]}" }
    )
    if row.is_in_sales { text.add("@Sales") }
    ids.push(row.id)
  }

  text
}
