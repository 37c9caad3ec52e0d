// Takes lists that change as much as the limits allow through the built server.
import exec
import web
import ./harness { ann_token, bo_token, client, id_of, size, start }

fn report_of(id: Str) -> web.Response {
  client(bo_token).request("/snapshots/{id}/changes", web.Request { max_body: 1 << 30 })
}

// Uploads, reviews, approves and commits a file. The snapshot's counts and its report have to have
// these numbers. Returns the snapshot's id.
fn sync(file: Str, status: Str, counts: [(Str, Int)]) -> Text {
  reply = client(ann_token).post("/snapshots", :bytes("text/csv", file)).json()
  if reply.at("status").text() != status { panic("the status is wrong") }

  id = reply.at("id").text()
  report = report_of(id).json()
  for (name, count) in counts {
    if reply.at("counts").at(name).int() != count { panic("the count of {name} is wrong") }
    if report.at(name).items().count() != count { panic("the report's {name} are wrong") }
  }

  _ = client(bo_token).post("/snapshots/{id}/approve", :empty)
  _ = client(ann_token).post("/snapshots/{id}/commit", :empty)
  id
}

// A file of 16,399,979 bytes, in which everyone has the same details.
fn uniform_file(letter: Str, manager: Str) -> Text {
  var file = "id,name,department,manager_id,title,email\r\n"
  for row in 0..size {
    file.add("{id_of(row)},{letter.repeat(190)},{letter.upper_ascii()},")
    file.add("{if row == 0 { "" } else { manager }},{letter},{letter}\r\n")
  }

  file
}

fn main() {
  var server = start()
  _ = sync(uniform_file("a", id_of(0)), "ready", [("hires", size)])
  id = sync(uniform_file("b", "x".repeat(64)), "held", [
    ("moves", 1),
    ("updates", 199_999),
    ("provisional", 49_999),
  ])

  report = report_of(id).body
  _ = exec.stop(server, :kill, 0s)
  server = start()
  if report_of(id).body != report { panic("the report has changed") }
  if exec.stop(server, :term, 30s) is not :exited(0) { panic("the server didn't stop cleanly") }
}
