import random

const header = "id,name,department,manager_id\n"

fn problems_in(file: [u8]) -> List<Text> {
  _ = parse(file) catch e {
    return e.problems.map(it => if it.line is some(n) { "{n}: {it.reason}" } else { it.reason })
  }

  []
}

test "a spreadsheet's export is read, whatever its columns' order and case" {
  list = parse(
    "\u{feff}Name, ID ,Salary,Manager_ID,Department,Title\r\n"
      + "\"Ng, Zoë\", e1 ,9,,Board,Chief\r\n,,,,,\r\nBo,e2,8,e1,Sales,\r\n"
  )

  expect list.keys() == ["e1", "e2"]
  expect list["e1"] == Listing { name: "Ng, Zoë", department: "Board", title: "Chief" }
  expect list["e2"] == Listing { name: "Bo", department: "Sales", manager: "e1" }
}

test "a heading is trimmed as a cell is" {
  expect parse("id,name,department,manager_id,Title\u{a0}\na,Al,Sales,,Chief\n")["a"].title
    == "Chief"
}

test "other columns are ignored even if their names repeat" {
  expect problems_in("id,name,department,manager_id,Phone,Phone\na,Al,Sales,,1,2\n") == []
}

// A column's name as someone might type it.
fn typed(name: Str, edit rng: random.Rng) -> Text {
  spaces = ["", " ", "\t", "\u{a0}", "\u{3000}"]
  cased = if rng.below(2) == 0 { name.upper_ascii() } else { Text(name) }
  "{spaces[rng.below(spaces.size)]}{cased}{spaces[rng.below(spaces.size)]}"
}

const all_columns: List<Text> = ["id", "name", "department", "manager_id", "title", "email"]

test "each column is found among any others, and only its own repeat is refused" (seed: u64) {
  var rng = random.new(seed), names = copy all_columns
  for _ in 0..rng.below(5) { names.push(["phone", "note", ""][rng.below(3)]) }
  is_repeated = rng.below(4) == 0
  if is_repeated { names.push(all_columns[rng.below(all_columns.size)]) }
  rng.shuffle(edit names)

  row = names.map(name => "my {name}").join(",")
  file = "{names.map(name => typed(name, edit rng)).join(",")}\n{row}\n"
  if is_repeated {
    expect parse(file) fails BadList { problems: [Problem { line: some(1), .. }] }
  } else {
    expect parse(file)["my id"] == Listing {
      name: "my name",
      department: "my department",
      title: "my title",
      email: "my email",
      manager: "my manager_id",
    }
  }
}

test "a second header isn't hired as a person" {
  expect problems_in("{header}a,Al,Sales,\n{header}b,Bo,Sales,a\n")
    == ["3: this row is another header"]
}

test "whatever would be read as a header is refused as a row" (seed: u64) {
  var rng = random.new(seed), names = copy all_columns
  rng.shuffle(edit names)
  second = "{each("", "\u{feff}")}{names.map(name => typed(name, edit rng)).join(",")}\n"
  expect problems_in("{second}b,b,b,b,b,b\n") == []
  expect problems_in("{all_columns.join(",")}\na,Al,Sales,,,\n{second}").size == 1
}

test "a file that's cut anywhere but between two people is refused" {
  first = header + "e12,\"Zoë\nNg\",Board,\n"
  file = first + "e2,Bo,Sales,e12\n"
  for size in 0..file.size {
    expect problems_in(file.bytes[..size]).is_empty() == (size == first.size)
  }
}

test "each bad row is reported with its line" {
  long = "x".repeat(65)
  file = header + "a,Al,Sales,\n,Bo,Sales,a\nc, ,Sales,a\nd,Di,,a\na,Al,Sales,\ne,Ed,Sales,{long}\n"
  expect problems_in(file) == [
    "3: id must have 1 to 64 bytes",
    "4: name must have 1 to 200 bytes",
    "5: department must have 1 to 200 bytes",
    "6: a is listed more than once",
    "7: manager_id must have at most 64 bytes",
  ]

  expect problems_in(header + ",Bo,Sales,\n".repeat(500)).size == 100
}

test "a bad row gets just the first of its problems" {
  long = "x".repeat(255)
  var row = "\u{ad}{long},,,\u{2060}{long},t{long},e{long},\"\n,,,,,\""

  // Each step mends the problem that it names, which brings out the next.
  for (problem, from, to) in [
    (swallowed[..], "\"\n,,,,,\"", "extra"),
    ("a row has a different number of cells than the header", ",extra", ""),
    ("id has the invisible character U+00AD", "\u{ad}", "i"),
    ("manager_id has the invisible character U+2060", "\u{2060}", "m"),
    ("id must have 1 to 64 bytes", "i{long},", "..,"),
    ("name must have 1 to 200 bytes", "..,,", "..,Al,"),
    ("department must have 1 to 200 bytes", "Al,,", "Al,Ops/.,"),
    ("title must have at most 254 bytes", "t{long}", ""),
    ("email must have at most 254 bytes", "e{long}", ""),
    ("manager_id must have at most 64 bytes", "m{long}", ""),
    ("id can't have a control character, or a part that's just . or ..", "..,", "a,"),
    ("department can't have a control character, or a part that's just . or ..", "/.", ""),
    ("a is listed more than once", "a,", "b,"),
  ] {
    expect problems_in("{all_columns.join(",")}\na,Al,Ops,,,\n{row}\n") == ["3: {problem}"]
    row = row.replace(from, to)
  }

  expect row == "b,Al,Ops,,,"
}

test "a short row doesn't hide the other bad rows" {
  expect problems_in(header + "a,Al,Sales,\n,Bo,Sales,a\nc,Cy\nd,Di,,a\n") == [
    "3: id must have 1 to 64 bytes",
    "4: a row has a different number of cells than the header",
    "5: department must have 1 to 200 bytes",
  ]
}

// What follows a row's id.
table Row     | rest: Str {
  good        | ",Al,Sales,"
  nameless    | ",,Sales,"
  short       | ",Al"
  long        | ",Ng, Al,Sales,"
  stray_quote | ",Al \"Jo\" Ng,Sales,"
}

test "every bad row is reported, up to a quote that makes the rest unreadable" (rows: List<Row>) {
  var file = header + "top,Al,Sales,\n", expected = List<Int?>(), is_readable = true
  for i, row in rows {
    file.add("p{i}{row.rest}\n")
    if is_readable and row is not :good and expected.size < 100 { expected.push(i + 3) }
    if row is :stray_quote { is_readable = false }
  }

  expect problems_in(file).map(problem => problem.cut(':').0.to_int()) == expected
}

const swallowed =
  "a quote may have swallowed a row, since a cell has a line break and a row's commas"

const dittos = """
  id,name,department,manager_id,notes
  T,Tia,Ops,,
  A,A,Ops,T,part time
  B,B,Ops,T,"
  C,C,Ops,T,"
  D,D,Ops,T,

  """

test "two stray quotes that swallow a row are refused, on the line of the first" {
  file = each(
    Text(dittos),
    dittos.replace("notes", "title"),
    dittos.replace("\n", "\r\n"),
    dittos.replace("\"", "").replace("B,B", "B,\"B").replace("C,C", "C,C\""),
  )

  expect problems_in(file) == ["4: {swallowed}"]
  expect parse(file.replace("\"", "")).size == 5
}

test "a cell needs both a line break and a row's commas to be refused" {
  file = dittos.replace("\"", "")
  for note in ["a,b\n,c,", "a,b,c,d,e,f,g"] {
    expect parse(file.replace("part time", "\"{note}\"")).size == 5
  }

  // Trimming would remove these line breaks.
  for note in ["\na,b,c,d,", "a,b,c,d,e\r\n", ",,,,\r"] {
    expect problems_in(file.replace("part time", "\"{note}\"")) == ["3: {swallowed}"]
  }
}

test "a quote in the header can't swallow the first row" {
  file = dittos.replace("\"", "").replace("notes", "\"notes").replace("Ops,,", "Ops,,\"")
  expect problems_in(file) == ["1: {swallowed}"]
}

// The rows of a good file of three people. Its columns are in any order, and some cells are quoted.
fn drawn_rows(edit rng: random.Rng) -> List<Text> {
  var columns = required_columns + List.filled(rng.below(3), Text("note"))
  rng.shuffle(edit columns)
  notes = ["", "", "x", "\"a, b\"", "\"a\nb\"", "\"\""]
  [columns.join(",")] + List.filled_by(3, row => {
    cells = columns.map(column => match column {
      "id" => "{row}"
      "note" | "manager_id" => Text(notes[rng.below(notes.size)])
      else => Text("N")
    })

    cells.join(",")
  })
}

test "wherever two stray quotes are, a file that's accepted has all its people" (seed: u64) {
  set_time_limit(120s)
  var rng = random.new(seed)
  ending = ["\n", "\r\n"][rng.below(2)]
  file = drawn_rows(edit rng).join(ending) + ending
  expect parse(file).size == 3
  for second in 0..file.size {
    for first in 0..=second {
      list = parse("{file[..first]}\"{file[first..second]}\"{file[second..]}") catch _ { continue }
      expect list.size == 3
    }
  }
}

const invisible = "\u{ad}\u{200b}\u{200c}\u{200d}\u{200e}\u{200f}"
  + "\u{202a}\u{202b}\u{202c}\u{202d}\u{202e}\u{2060}\u{feff}"

// A file of one person, with `text` in this column.
fn file_with(column: Str, text: Str) -> Text {
  columns = all_columns + [Text("note")]
  row = columns.map(name => if name == column { text } else { "x" })
  "{columns.join(",")}\n{row.join(",")}\n"
}

test "just the invisible characters are refused, anywhere in an id or a manager's and nowhere else" {
  column = each("id", "name", "department", "manager_id", "title", "email", "note")
  for (first, last) in [(0xa0, 0xff), (0x2000, 0x206f), (0xfef0, 0xff0f), (0x1200b, 0x1200b)] {
    for code in first..=last {
      mark = Char.of(u32(code)) else panic("these are all characters")
      is_refused = column is "id" | "manager_id" and invisible.char_list().has(mark)
      reason = "2: {column} has the invisible character U+{code.hex(4).upper_ascii()}"
      for text in ["{mark}ab", "a{mark}b", "ab{mark}", " {mark} ab"] {
        expect problems_in(file_with(column, text)) == if is_refused { [reason] } else { [] }
      }
    }
  }
}

test "the first invisible character is named, even if it makes the id too long" {
  column = each("id", "manager_id")
  expect problems_in(file_with(column, "x".repeat(64) + "\u{2060}\u{ad}"))
    == ["2: {column} has the invisible character U+2060"]
}

test "a title or an email has at most 254 bytes" {
  column = each("title", "email")
  start = "id,name,department,manager_id,{column}\na,Al,Sales,,"
  expect problems_in(start + "x".repeat(254) + "\n").is_empty()
  expect problems_in(start + "x".repeat(255) + "\n") == ["2: {column} must have at most 254 bytes"]
}

test "a file that isn't a staff list is refused" {
  expect problems_in("id,name,department\na,Al,Sales\n") == ["1: there's no manager_id column"]
  expect problems_in(header) == ["the file looks truncated, since it lists nobody"]
  expect problems_in([0xff, '\n']) == ["the file isn't UTF-8 text"]
  expect parse(header + "a,Al\n") fails BadList { problems: [Problem { line: some(2), .. }] }
}

test "a list has at most 50,000 people" {
  var file = copy header
  for i in 0..50_000 { file.add("{i},A,B,\n") }
  expect parse(file).size == 50_000
  expect problems_in(file + "x,A,B,\n") == ["50002: the file lists more than 50000 people"]
}

test "no rows cause a panic" (rows: List<u8>) { _ = problems_in(concat([header, rows, "\n"])) }
