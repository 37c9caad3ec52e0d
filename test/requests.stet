// The requests that the scripts share. Ann uploads and commits, and Bo reviews and approves.
import json
import web
import ./harness { ann_token, bo_token, client, id_of }

pub fn upload(file: Str) -> json.Doc {
  client(ann_token).post("/snapshots", :bytes("text/csv", file)).json()
}

pub fn approve(id: Str) { _ = client(bo_token).post("/snapshots/{id}/approve", :empty) }
pub fn commit(id: Str) { _ = client(ann_token).post("/snapshots/{id}/commit", :empty) }

pub fn report_of(id: Str) -> web.Response {
  client(bo_token).request("/snapshots/{id}/changes", web.Request { max_body: 1 << 30 })
}

pub fn chain_size(number: Int) -> Int {
  reply =
    client(ann_token).request("/people/{id_of(number)}/chain", web.Request { max_body: 256 << 20 })
  reply.json().at("managers").items().count()
}

// A request of just 16 MiB, which assigns each of these numbers to the one that `manager_of` gives.
pub fn assignments(numbers: [Int], manager_of: fn(Int) -> Int) -> Text {
  entries = numbers.map(number => {
    json.object().put("id", id_of(number)).put("manager_id", id_of(manager_of(number))).finish()
  })

  "\{\"assignments\":[{entries.join(",")}]}".pad_end(16 << 20)
}

pub fn sync(file: Str, status: Str, counts: [(Str, Int)]) -> Text {
  apply("/snapshots", :bytes("text/csv", file), status, counts)
}

pub fn assign(request: Str, count: Int) {
  _ = apply("/assignments", :bytes("application/json", request), "ready", [("assigned", count)])
}

// Makes, reviews, approves and commits a snapshot, whose counts and report have to have these
// numbers. Returns its id.
fn apply(path: Url, body: web.Body, status: Str, counts: [(Str, Int)]) -> Text {
  began = Clock.monotonic()
  reply = client(ann_token).post(path, body).json()
  uploaded = Clock.monotonic()
  if reply.at("status").text() != status { panic("the status is wrong") }

  id = reply.at("id").text()
  report = report_of(id).json()
  for (name, count) in counts {
    if reply.at("counts").at(name).int() != count { panic("the count of {name} is wrong") }

    // Each other count is the length of a list in the report.
    if name != "people" and report.at(name).items().count() != count {
      panic("the report's {name} are wrong")
    }
  }

  approve(id)
  approved = Clock.monotonic()
  commit(id)
  Log.line(
    "upload {uploaded - began}, review {approved - uploaded}, commit {Clock.monotonic() - approved}"
  )

  id
}
