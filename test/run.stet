// Runs the built server on real sockets and files, with the largest requests that it accepts.
import web
import ./harness { ann_token, client, id_of, restart, size, start, stop }
import ./requests { assign, assignments, commit, sync, upload }

// A file of nearly 16 MiB. Everyone's name and department change with the week, and `line_of` gives
// each row's number and its manager's.
fn file_for(week: Int, line_of: fn(Int) -> (Int, Int?)) -> Text {
  var file = "id,name,department,manager_id\n"
  for row in 0..size {
    (number, manager) = line_of(row)
    text = "{week}-{number}".pad_end(100, 'x')
    file.add("{id_of(number)},{text},{text},{if manager is some(it) { id_of(it) } else { "" }}\n")
  }

  file
}

// A file of departments of ten people. Those among the first `cut` rows keep just their first
// `staff`.
fn file_of_departments(staff: Int, cut: Int = size) -> Text {
  var file = "id,name,department,manager_id\n"
  for row in 0..size {
    if row < cut and row % 10 >= staff { continue }
    department = (row / 10).zero_pad(190)
    file.add("{id_of(row)},N,{department},{if row == 0 { "" } else { id_of(0) }}\n")
  }

  file
}

// Ann alone can take a fifth of every department, in steps of under 5% of the company, and no more.
fn shrink_departments() {
  _ = sync(file_of_departments(10), "held", [("people", size)])
  for step in 1..=5 {
    commit(upload(file_of_departments(8, cut: size * step / 5)).at("id").text())
  }

  reply = upload(file_of_departments(7))
  reasons = reply.at("holds").items().map(hold => hold.at("reason").text())
  expected = [Text("company_departures")] + List.filled(size / 10, Text("departures_add_up"))
  if reasons != expected { panic("the holds are wrong") }
}

fn expect_refusal(body: Str, status: Int, problems: Int) {
  request = web.Request { method: "POST", body: :bytes("application/json", body) }
  :response(reply) = client(ann_token).send("/assignments", request) else panic("there's no reply")
  if reply.status != status { panic("the refusal's status is wrong") }
  if status == 422 and reply.json().at("problems").items().count() != problems {
    panic("the problems are wrong")
  }
}

// `file` has been committed. It has the numbers from 1 to `size`, who are all provisional but
// `top`.
fn assign_everyone(file: Str, top: Int) {
  orphans = List.filled_by(size, i => i + 1).filter(number => number != top)
  expect_refusal(assignments(orphans + [top, 0], _ => top), 400, 0)
  expect_refusal(assignments(orphans + [top], _ => top), 422, 1)

  // One loop of them all, and then one chain.
  expect_refusal(assignments(orphans, it => previous(it, top, size)), 422, 100)
  chain = assignments(orphans, it => previous(it, top, top))
  assign(chain, orphans.size)
  if chain_size(size) != orphans.size { panic("the assigned chain is wrong") }

  // The same file keeps them all, and one that names another missing manager ends them all.
  _ = sync(file, "ready", [("moves", 0), ("provisional", 0), ("unassigned", 0)])
  _ = sync(file.replace(",{id_of(0)}\n", ",gone\n"), "ready", [("unassigned", orphans.size)])
}

// The orphan before this one, or `before_first` for the first.
fn previous(number: Int, top: Int, before_first: Int) -> Int {
  if number == 1 { before_first } else if number - 1 == top { number - 2 } else { number - 1 }
}

fn chain_size(number: Int) -> Int {
  reply =
    client(ann_token).request("/people/{id_of(number)}/chain", web.Request { max_body: 256 << 20 })
  reply.json().at("managers").items().count()
}

fn main() {
  var server = start()

  // One chain of everybody, and then the same chain upside down.
  last = size - 1
  _ = sync(file_for(1, i => (i, if i == 0 { none } else { i - 1 })), "ready", [("hires", size)])
  _ = sync(file_for(2, i => (i, if i == last { none } else { i + 1 })), "held", [("moves", size)])
  if chain_size(0) != last { panic("the chain is wrong") }

  // All but the top are replaced, by people whose listed managers are those who leave.
  _ = sync(file_for(3, i => if i == last { (i, none) } else { (size + i, i) }), "held", [
    ("departures", last),
    ("provisional", last),
  ])

  // The commit is really on the disk.
  restart(edit server)
  if chain_size(size) != 1 { panic("the last commit is lost") }
  _ = sync(file_for(4, i => (i, if i == 0 { none } else { i / 8 })), "held", [("rehires", last)])

  // The last person in one long chain leaves, and is named as everyone's manager. Each orphan's
  // search then starts below all those who were repaired before.
  _ = sync(file_for(5, i => (i, if i == last { none } else { i + 1 })), "held", [("people", size)])
  orphaned = file_for(5, i => (i + 1, if i + 1 == last { none } else { 0 }))
  _ = sync(orphaned, "held", [("provisional", last)])
  if chain_size(1) != last - 1 { panic("the repaired chain is wrong") }

  assign_everyone(orphaned, last)
  shrink_departments()
  stop(server)
}
