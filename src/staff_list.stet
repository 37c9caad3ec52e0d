// Reads an uploaded staff list, which is CSV in UTF-8 with a header row.
import csv
import json { Json }
import unicode
import ./person { Department, Detail, Listing, Name, PersonId }

pub const max_people = 50_000
const max_columns = 1_000
const max_problems = 100
const path_separators = ascii_set("/\\;")
const line_breaks = ascii_set("\r\n")

const swallowed_row =
  "a quote may have swallowed a row, since a cell has a line break and a row's commas"

const required_columns: List<Text> = ["id", "name", "department", "manager_id"]
const optional_columns: List<Text> = ["title", "email"]

pub type StaffList = Map<PersonId, Listing>

// Something that the personnel office has to correct. `line` is none if it isn't about one line.
pub data Problem is Json { line: Int? = none, reason: Text }

fn Problem.new(e: csv.ParseError) -> Problem {
  Problem { line: e.line, reason: "{e.kind.message()}" }
}

// The whole file is refused, since a row that was skipped would look like a departure.
pub data BadList { problems: List<Problem> }

pub fn BadList.because(reason: Str, line: Int? = none) -> BadList {
  BadList { problems: [Problem { line, reason }] }
}

pub fn parse(file: [u8]) -> StaffList {
  // A file that's cut inside its last cell is valid CSV, and may name a manager E12 as E1.
  if not file.ends_with("\n") {
    fail BadList.because("the file looks truncated, since it doesn't end with a line break")
  }

  text = file.utf8() else fail BadList.because("the file isn't UTF-8 text")
  list = read_rows(text)
  if list.is_empty() {
    fail BadList.because("the file looks truncated, since it lists nobody")
  }

  list
}

// The file's current row, and where to find each column that's read.
type Sheet { reader: csv.Reader, width: Int, columns: Map<Text, Int> }

// Reads the header. `csv.named_reader` would refuse a repeated name, even an ignored one.
fn Sheet.new(text: Str) -> Sheet {
  var reader = csv.reader(text, ','), columns = Map<Text, Int>()
  reader.max_cells = max_columns
  if not reader.next() { fail BadList.because("the file has no header") }
  if may_hide_a_row(reader.row, reader.row.size) {
    fail BadList.because(swallowed_row, reader.line)
  }

  for at, heading in reader.row {
    name = column_name(heading)
    if not required_columns.has(name) and not optional_columns.has(name) { continue }
    if columns.has(name) {
      fail BadList.because("there are two {name} columns", reader.line)
    }

    columns[name] = at
  }

  for name in required_columns {
    if not columns.has(name) {
      fail BadList.because("there's no {name} column", reader.line)
    }
  }

  Sheet { width: reader.row.size, reader, columns }
}

// Where two exports are joined, the second header may have a byte-order mark of its own.
fn column_name(heading: Str) -> Text { unicode.trim(heading.trim_prefix("\u{feff}")).lower_ascii() }

fn is_header(row: [Text]) -> Bool {
  required_columns.all(name => row.any(cell => column_name(cell) == name))
}

// Two stray quotes in one column are valid CSV. They make a single cell of all that's between them,
// which includes a line break and as many commas as a row has.
fn may_hide_a_row(row: [Text], width: Int) -> Bool {
  row.any(cell => cell.find_in(line_breaks) is not none and cell.count(",") >= width - 1)
}

// An optional column that the file doesn't have is blank.
fn Sheet.cell(self, column: Str) -> Text {
  unicode.trim(@reader.row[@columns.get(column) else return ""])
}

fn read_rows(text: Str) -> StaffList {
  var sheet = Sheet(text) catch csv.ParseError(e) { fail BadList { problems: [Problem(e)] } }
  var list = Map<PersonId, Listing>(), problems = List<Problem>()
  while problems.size < max_problems {
    // After a misplaced quote, it's unclear where the next row begins.
    has_row = sheet.reader.next() catch e {
      problems.push(Problem(e))
      break
    }

    if not has_row { break }
    person = read_row(sheet, list) catch BadRow(bad) {
      problems.push(Problem { line: sheet.reader.line, reason: bad.reason })
      continue
    }

    (id, listing) = person else continue
    if list.size == max_people {
      fail BadList.because("the file lists more than {max_people} people", sheet.reader.line)
    }

    list[id] = listing
  }

  if not problems.is_empty() { fail BadList { problems } }
  list
}

data BadRow { reason: Text }

fn BadRow.new(reason: Str) -> BadRow { BadRow { reason } }
fn bad_size(column: Str, sizes: Str) -> BadRow { BadRow("{column} must have {sizes} bytes") }

// Returns the person in the current row, or none if it's empty. All of a row's checks are here, and
// a bad row's one problem is the first that it fails.
fn read_row(sheet: Sheet, earlier: StaffList) -> (PersonId, Listing)? {
  row = sheet.reader.row
  if may_hide_a_row(row, sheet.width) { fail BadRow(swallowed_row) }
  if row.size != sheet.width {
    fail BadRow("a row has a different number of cells than the header")
  }

  // A spreadsheet writes an empty row as a line of commas.
  if row.all(cell => cell.is_blank()) { return none }
  if is_header(row) { fail BadRow("this row is another header") }

  for column in ["id", "manager_id"] {
    if sheet.cell(column).chars.first_where(c => is_invisible(c)) is some(c) {
      fail BadRow("{column} has the invisible character U+{Int(c).hex(4).upper_ascii()}")
    }
  }

  id = PersonId.of(sheet.cell("id")) else fail bad_size("id", "1 to 64")
  name = Name.of(sheet.cell("name")) else fail bad_size("name", "1 to 200")
  department = Department.of(sheet.cell("department")) else fail bad_size("department", "1 to 200")
  title = Detail.of(sheet.cell("title")) else fail bad_size("title", "at most 254")
  email = Detail.of(sheet.cell("email")) else fail bad_size("email", "at most 254")
  named = sheet.cell("manager_id")
  manager: PersonId? = if named.is_empty() {
    none
  } else {
    PersonId.of(named) else fail bad_size("manager_id", "at most 64")
  }

  for (column, text) in [("id", id[..]), ("department", department[..])] {
    if not fits_in_a_path(text) {
      fail BadRow("{column} can't have a control character, or a part that's just . or ..")
    }
  }

  if earlier.has(id) { fail BadRow("{id} is listed more than once") }
  (id, Listing { name, department, title, email, manager })
}

// One of these would make two ids that look the same. This isn't a rule of PersonId, since people
// who were saved with one still have to be read.
fn is_invisible(c: Char) -> Bool {
  c is '\u{ad}' | '\u{200b}'..='\u{200f}' | '\u{202a}'..='\u{202e}' | '\u{2060}' | '\u{feff}'
}

// Whether the server lets a route's path have this text, even percent-encoded. This isn't a rule of
// PersonId or Department, since people who were saved without it still have to be read.
fn fits_in_a_path(text: Str) -> Bool {
  text.bytes.all(byte => byte >= ' ' and byte != 0x7f)
    and text.split_in(path_separators).all(part => part is not ("." | ".."))
}
