// Runs the built server on real sockets and files, with the largest requests that it accepts.
import exec
import json
import web
import ./harness { ann_token, bo_token, client, id_of, size, start }

// A file of nearly 16 MiB. Everyone's name and department change with the week, and `line_of` gives
// each row's number and its manager's.
fn file_for(week: Int, line_of: fn(Int) -> (Int, Int?)) -> Text {
  var file = "id,name,department,manager_id\n"
  for row in 0..size {
    (number, manager) = line_of(row)
    text = "{week}-{number}".pad_end(100, 'x')
    file.add("{id_of(number)},{text},{text},{if manager is some(it) { id_of(it) } else { "" }}\n")
  }

  file
}

// Uploads, reviews, approves and commits a file, and checks some of its counts.
fn sync(file: Str, counts: [(Str, Int)]) { apply("/snapshots", :bytes("text/csv", file), counts) }

fn apply(path: Url, body: web.Body, counts: [(Str, Int)]) {
  (ann, bo) = (client(ann_token), client(bo_token))
  began = Clock.monotonic()
  reply = ann.post(path, body).json()
  for (name, count) in counts {
    if reply.at("counts").at(name).int() != count { panic("the count of {name} is wrong") }
  }

  id = reply.at("id").text()
  uploaded = Clock.monotonic()
  _ = bo.request("/snapshots/{id}/changes", web.Request { max_body: 256 << 20 })
  _ = bo.post("/snapshots/{id}/approve", :empty)
  approved = Clock.monotonic()
  _ = ann.post("/snapshots/{id}/commit", :empty)
  Log.line(
    "upload {uploaded - began}, review {approved - uploaded}, commit {Clock.monotonic() - approved}"
  )
}

// A file of departments of ten people. Those among the first `cut` rows keep just their first
// `staff`.
fn file_of_departments(staff: Int, cut: Int = size) -> Text {
  var file = "id,name,department,manager_id\n"
  for row in 0..size {
    if row < cut and row % 10 >= staff { continue }
    department = (row / 10).zero_pad(190)
    file.add("{id_of(row)},N,{department},{if row == 0 { "" } else { id_of(0) }}\n")
  }

  file
}

// Ann alone can take a fifth of every department, in steps of under 5% of the company, and no more.
fn shrink_departments() {
  ann = client(ann_token)
  sync(file_of_departments(10), [("people", size)])
  for step in 1..=5 {
    file = file_of_departments(8, cut: size * step / 5)
    id = ann.post("/snapshots", :bytes("text/csv", file)).json().at("id").text()
    _ = ann.post("/snapshots/{id}/commit", :empty)
  }

  reply = ann.post("/snapshots", :bytes("text/csv", file_of_departments(7))).json()
  reasons = reply.at("holds").items().map(hold => hold.at("reason").text())
  expected = [Text("company_departures")] + List.filled(size / 10, Text("departures_add_up"))
  if reasons != expected { panic("the holds are wrong") }
}

// A request of just 16 MiB, which assigns each of these numbers to the one that `manager_of` gives.
fn assignments(numbers: [Int], manager_of: fn(Int) -> Int) -> Text {
  entries = numbers.map(number => {
    json.object().put("id", id_of(number)).put("manager_id", id_of(manager_of(number))).finish()
  })

  "\{\"assignments\":[{entries.join(",")}]}".pad_end(16 << 20)
}

fn expect_refusal(body: Str, status: Int, problems: Int) {
  request = web.Request { method: "POST", body: :bytes("application/json", body) }
  :response(reply) = client(ann_token).send("/assignments", request) else panic("there's no reply")
  if reply.status != status { panic("the refusal's status is wrong") }
  if status == 422 and reply.json().at("problems").items().count() != problems {
    panic("the problems are wrong")
  }
}

// `file` has been committed. It has the numbers from 1 to `size`, who are all provisional but
// `top`.
fn assign_everyone(file: Str, top: Int) {
  orphans = List.filled_by(size, i => i + 1).filter(number => number != top)
  expect_refusal(assignments(orphans + [top, 0], _ => top), 400, 0)
  expect_refusal(assignments(orphans + [top], _ => top), 422, 1)

  // One loop of them all, and then one chain.
  expect_refusal(assignments(orphans, it => previous(it, top, size)), 422, 100)
  chain = assignments(orphans, it => previous(it, top, top))
  apply("/assignments", :bytes("application/json", chain), [("assigned", orphans.size)])
  if chain_size(size) != orphans.size { panic("the assigned chain is wrong") }

  // The same file keeps them all, and one that names another missing manager ends them all.
  sync(file, [("moves", 0), ("provisional", 0), ("unassigned", 0)])
  sync(file.replace(",{id_of(0)}\n", ",gone\n"), [("unassigned", orphans.size)])
}

// The orphan before this one, or `before_first` for the first.
fn previous(number: Int, top: Int, before_first: Int) -> Int {
  if number == 1 { before_first } else if number - 1 == top { number - 2 } else { number - 1 }
}

fn chain_size(number: Int) -> Int {
  reply =
    client(ann_token).request("/people/{id_of(number)}/chain", web.Request { max_body: 256 << 20 })
  reply.json().at("managers").items().count()
}

fn main() {
  var server = start()

  // One chain of everybody, and then the same chain upside down.
  last = size - 1
  sync(file_for(1, i => (i, if i == 0 { none } else { i - 1 })), [("hires", size)])
  sync(file_for(2, i => (i, if i == last { none } else { i + 1 })), [("moves", size)])
  if chain_size(0) != last { panic("the chain is wrong") }

  // All but the top are replaced, by people whose listed managers are those who leave.
  sync(file_for(3, i => if i == last { (i, none) } else { (size + i, i) }), [
    ("departures", last),
    ("provisional", last),
  ])

  // The commit is really on the disk.
  _ = exec.stop(server, :kill, 0s)
  server = start()
  if chain_size(size) != 1 { panic("the last commit is lost") }
  sync(file_for(4, i => (i, if i == 0 { none } else { i / 8 })), [("rehires", last)])

  // The last person in one long chain leaves, and is named as everyone's manager. Each orphan's
  // search then starts below all those who were repaired before.
  sync(file_for(5, i => (i, if i == last { none } else { i + 1 })), [("people", size)])
  orphaned = file_for(5, i => (i + 1, if i + 1 == last { none } else { 0 }))
  sync(orphaned, [("provisional", last)])
  if chain_size(1) != last - 1 { panic("the repaired chain is wrong") }

  assign_everyone(orphaned, last)
  shrink_departments()
  if exec.stop(server, :term, 30s) is not :exited(0) { panic("the server didn't stop cleanly") }
}
