// Takes a snapshot through the built server, and checks its report on the way.
import web
import ./harness { ann_token, bo_token, client }

pub fn report_of(id: Str) -> web.Response {
  client(bo_token).request("/snapshots/{id}/changes", web.Request { max_body: 1 << 30 })
}

pub fn sync(file: Str, status: Str, counts: [(Str, Int)]) -> Text {
  apply("/snapshots", :bytes("text/csv", file), status, counts)
}

// Makes, reviews, approves and commits a snapshot, whose counts and report have to have these
// numbers. Returns its id.
pub fn apply(path: Url, body: web.Body, status: Str, counts: [(Str, Int)]) -> Text {
  reply = client(ann_token).post(path, body).json()
  if reply.at("status").text() != status { panic("the status is wrong") }

  id = reply.at("id").text()
  report = report_of(id).json()
  for (name, count) in counts {
    if reply.at("counts").at(name).int() != count { panic("the count of {name} is wrong") }
    if report.at(name).items().count() != count { panic("the report's {name} are wrong") }
  }

  _ = client(bo_token).post("/snapshots/{id}/approve", :empty)
  _ = client(ann_token).post("/snapshots/{id}/commit", :empty)
  id
}
