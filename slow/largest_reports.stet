// Takes the largest reports that the limits allow through the built server, in about a minute. From
// the project's top:
//
//     stet build
//     DATA=$(mktemp -d) PROGRAM=tmp/main PORT=8099 URL=http://127.0.0.1:8099 stet run slow/largest_reports.stet
import ../test/harness { id_of, size, start, stop }
import ../test/requests { assign, assignments, sync }

// A file of nearly 16 MiB, whose names and titles are mostly `filler`. Every detail changes with
// the week, and all but the top person name a missing manager. Their numbers come after `base`.
fn filled_file(week: Str, filler: Str, base: Int) -> Text {
  (name, title) = ("{week}{filler.repeat(198)}{week}", "{week}{filler.repeat(56)}{week}")
  var file = "id,name,department,manager_id,title,email\n"
  for row in 0..size {
    (number, manager) = if row == 0 { (0, "") } else { (base + row, week) }
    file.add("{id_of(number)},\"{name}\",{week},{manager},\"{title}\",{week}\n")
  }

  file
}

// Assigns the people of a filled file in one chain.
fn assign_everyone(base: Int) {
  numbers = List.filled_by(size - 1, i => base + i + 1)
  chain = assignments(numbers, number => if number == base + 1 { 0 } else { number - 1 })
  assign(chain, size - 1)
}

// Fills every list of a report, and as many at once as a snapshot can. A line break takes two bytes
// in the store, and U+0001 takes six in JSON, which is the most that any character does.
fn main() {
  server = start()
  others = size - 1
  _ = sync(filled_file("c", "\n", 0), "ready", [("hires", size)])
  for (week, filler) in [("d", "\n"), ("e", "\u{1}"), ("f", "\u{1}")] {
    assign_everyone(0)
    _ = sync(filled_file(week, filler, 0), "held", [
      ("updates", 4 * size - 1),
      ("provisional", others),
      ("unassigned", others),
    ])
  }

  _ = sync(filled_file("g", "\n", size), "held", [("hires", others), ("departures", others)])
  assign_everyone(size)
  _ = sync(filled_file("h", "\n", 0), "held", [
    ("rehires", others),
    ("departures", others),
    ("provisional", others),
    ("unassigned", others),
  ])

  stop(server)
}
