// Uploads the first rows of the largest company's list to the built server.
import web
import ./harness { ann_token, client, restart, size, start, stop }
import ./requests { approve, commit, upload }

const hold =
  `[{"reason":"company_departures","headcount":50000,"departures":10000,"threshold_percent":5}]`

// Uploads the first `rows` people, who are spread evenly over 20 departments. Returns the
// snapshot's id.
fn upload_first(rows: Int, status: Str) -> Text {
  var file = "id,name,department,manager_id\n"
  for row in 0..rows {
    file.add("{row.zero_pad(5)},N,D{row % 20},{if row == 0 { "" } else { "00000" }}\n")
  }

  reply = upload(file)
  if reply.at("status").text() != status { panic("the status of {rows} rows is wrong") }
  reply.at("id").text()
}

fn expect_held(id: Str) {
  ann = client(ann_token)
  if ann.get("/snapshots/{id}").json().at("holds").json() != hold { panic("the holds are wrong") }
  :response(reply) = ann.send("/snapshots/{id}/commit", web.Request { method: "POST" })
    else panic("there's no reply")
  if reply.status != 409 { panic("the commit wasn't refused") }
}

fn main() {
  var server = start()
  commit(upload_first(size, "ready"))
  _ = upload_first(47_500, "ready")
  _ = upload_first(47_499, "held")
  id = upload_first(40_000, "held")
  expect_held(id)

  restart(edit server)
  expect_held(id)
  approve(id)
  commit(id)
  stop(server)
}
