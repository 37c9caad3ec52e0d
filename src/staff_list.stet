// Reads an uploaded staff list, which is CSV in UTF-8 with a header row.
import csv
import json { Json }
import unicode
import ./person { Department, Detail, Listing, Name, PersonId }

pub const max_people = 50_000
const max_columns = 1_000
const max_problems = 100
const required_columns: List<Text> = ["id", "name", "department", "manager_id"]

pub type StaffList = Map<PersonId, Listing>

// Something that the personnel office has to correct. `line` is none if it isn't about one line.
pub data Problem is Json { line: Int? = none, reason: Text }

// The whole file is refused, since a row that was skipped would look like a departure.
pub data BadList { problems: List<Problem> }

pub fn BadList.because(reason: Str, line: Int? = none) -> BadList {
  BadList { problems: [Problem { line, reason }] }
}

pub fn parse(file: [u8]) -> StaffList {
  // A file that's cut inside its last cell is valid CSV, and may name a manager E12 as E1.
  if not file.ends_with("\n") {
    fail BadList.because("the file looks truncated, since it doesn't end with a line break")
  }

  text = file.utf8() else fail BadList.because("the file isn't UTF-8 text")
  list = read_rows(text) catch csv.ParseError(e) {
    fail BadList.because("{e.kind.message()}", e.line)
  }

  if list.is_empty() {
    fail BadList.because("the file looks truncated, since it lists nobody")
  }

  list
}

fn read_rows(text: Str) -> StaffList {
  var reader = csv.named_reader(text, ',', max_columns)
  reader.rename_columns(name => name.trim().lower_ascii())
  for column in required_columns {
    if not reader.names.has(column) { fail BadList.because("there's no {column} column", 1) }
  }

  var list = Map<PersonId, Listing>(), problems = List<Problem>()
  while problems.size < max_problems and reader.next() {
    // A spreadsheet writes an empty row as a line of commas.
    if reader.row.all(text_of_cell => text_of_cell.is_blank()) { continue }

    (id, listing) = read_row(reader) catch e {
      problems.append(e.problems)
      continue
    }

    if list.has(id) {
      problems.push(Problem { line: reader.line, reason: "{id} is listed more than once" })
    } else if list.size == max_people {
      fail BadList.because("the file lists more than {max_people} people", reader.line)
    } else {
      list[id] = listing
    }
  }

  if not problems.is_empty() { fail BadList { problems } }
  list
}

fn read_row(row: csv.Reader) -> (PersonId, Listing) {
  id = PersonId.of(cell(row, "id")) else fail bad_size(row, "id", "1 to 64")
  listing = Listing {
    name: Name.of(cell(row, "name")) else fail bad_size(row, "name", "1 to 200"),
    department: Department.of(cell(row, "department"))
      else fail bad_size(row, "department", "1 to 200"),
    title: Detail.of(cell(row, "title")) else fail bad_size(row, "title", "at most 254"),
    email: Detail.of(cell(row, "email")) else fail bad_size(row, "email", "at most 254"),
    manager: read_manager(row),
  }

  (id, listing)
}

fn read_manager(row: csv.Reader) -> PersonId? {
  text = cell(row, "manager_id")
  if text.is_empty() { return none }
  manager = PersonId.of(text) else fail bad_size(row, "manager_id", "at most 64")
  manager
}

// An optional column that the file doesn't have is blank.
fn cell(row: csv.Reader, column: Str) -> Text { unicode.trim(row.get(column) else "") }

fn bad_size(row: csv.Reader, column: Str, sizes: Str) -> BadList {
  BadList.because("{column} must have {sizes} bytes", row.line)
}
