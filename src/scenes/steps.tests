// The steps that the scenes in this folder share. Ann makes each call, unless another is named.
import json
import server/scenarios { Reply, TestClient, as_user }
import ../main { token, with_server }
import ../samples { entries_of, file_of }

pub fn client(name: Str) -> TestClient {
  as_user(name).with_header("authorization", "Bearer {token(name)}")
}

pub fn with_key(name: Str, key: Str) -> TestClient {
  client(name).with_header("idempotency-key", key)
}

// ## Offices to start from

pub const company = "ceo vp>ceo lead>vp@Sales a>lead@Sales b>lead@Sales c>lead@Sales d>lead@Sales"

// A's row has gone from this list, so a1 and a2 are provisional under T.
pub const the_list = "T B>T a1>A a2>A c>a1 b1>B"

pub fn with_orphans(scene: fn()) {
  with_server(() => {
    for people in ["{the_list} A>T", the_list] { commit(upload_ops(people)) }
    scene()
  })
}

// ## Making snapshots

pub fn upload(people: Str, name: Str = "ann") -> Reply { upload_file(file_of(people), name) }

pub fn upload_file(file: Str, name: Str = "ann") -> Reply {
  client(name).post("/snapshots", file, :text)
}

pub fn upload_ops(people: Str) -> Reply {
  upload(people.words().map(word => "{word}@Ops").join(" "))
}

// Writes the request for entries such as "al>ceo bo", in which bo's assignment is withdrawn.
pub fn body_of(lines: Str) -> Text {
  entries = entries_of(lines).map(entry => {
    manager = entry.manager.map(id => json.quote(id)) else "null"
    "\{\"id\":{json.quote(entry.id)},\"manager_id\":{manager}}"
  })

  "\{\"assignments\":[{entries.join(",")}]}"
}

pub fn send_assignments(lines: Str, name: Str = "ann") -> Reply {
  client(name).post("/assignments", body_of(lines))
}

// ## Reviewing and committing them

// A snapshot is passed around as any reply that shows it. `field` is where that has its id.
pub fn path_of(snapshot: Reply, field: Str = "id") -> Text {
  "/snapshots/{snapshot.text_at(field)}"
}

pub fn reread(snapshot: Reply, name: Str = "ann") -> Reply { client(name).get(path_of(snapshot)) }

pub fn report_of(snapshot: Reply, name: Str = "ann") -> Reply {
  client(name).get("{path_of(snapshot)}/changes")
}

pub fn act(name: Str, snapshot: Reply, step: Str) -> Reply {
  client(name).post("{path_of(snapshot)}/{step}", "")
}

// Bo approves one of Ann's snapshots. Returns it as it then is.
pub fn approve(snapshot: Reply) -> Reply {
  approved = act("bo", snapshot, "approve")
  expect approved.status() == 200 and approved.text_at("status") == "ready"
  approved
}

// Ann commits a snapshot, which has to have no holds unless it comes from `approve`.
pub fn commit(snapshot: Reply) {
  expect snapshot.text_at("status") == "ready"
  expect snapshot.json_at("holds") == "[]" or snapshot.int_at("approvals.size") > 0
  reply = act("ann", snapshot, "commit")
  expect reply.status() == 200 and reply.text_at("status") == "committed"
}

// Uploads a list that has to wait, with just these holds, and returns its snapshot.
pub fn held(people: Str, holds: [Str]) -> Reply {
  reply = upload(people)
  expect reply.text_at("status") == "held" and reply.json_at("holds") == "[{holds.join(",")}]"
  expect error_of(act("ann", reply, "commit")) == "409 held"
  reply
}

pub fn sales_hold(reason: Str, headcount: Int, departures: Int, percent: Int = 20) -> Text {
  json.object()
    .put("department", "Sales")
    .put("reason", reason)
    .put("headcount", headcount)
    .put("departures", departures)
    .put("threshold_percent", percent)
    .finish()
}

pub fn company_hold(headcount: Int, departures: Int) -> Text {
  json.object()
    .put("reason", "company_departures")
    .put("headcount", headcount)
    .put("departures", departures)
    .put("threshold_percent", 5)
    .finish()
}

pub fn set_threshold(name: Str, percent: Int) -> Reply {
  client(name).put("/thresholds/Sales", json.object().put("percent", percent).finish())
}

// ## Reading replies and the directory

pub fn error_of(reply: Reply) -> Text { "{reply.status()} {reply.text_at("error")}" }

pub fn ids_in(reply: Reply, list: Str) -> Text {
  List.filled_by(reply.int_at("{list}.size"), i => reply.text_at("{list}.{i}.id")).join(" ")
}

// The `id` and the `reason` of each item in a list.
pub fn reasons_in(reply: Reply, list: Str) -> Text {
  List
    .filled_by(reply.int_at("{list}.size"), i => {
      "{reply.text_at("{list}.{i}.id")} {reply.text_at("{list}.{i}.reason")}"
    })
    .join(", ")
}

// The ids in a list that Rae reads.
pub fn ids_at(path: Str, list: Str = "items") -> Text { ids_in(client("rae").get(path), list) }

pub fn is_active(id: Str) -> Bool { client("rae").get("/people/{id}").status() == 200 }

pub fn top_id() -> Text { client("rae").get("/directory").text_at("top_id") }

// Someone's manager, and how they came by them.
pub fn line_of(id: Str) -> Text {
  person = client("rae").get("/people/{id}")
  marks = ["provisional", "assigned"].filter(mark => person.json_at(mark) == "true")
  "{person.text_at("manager_id")} {marks.join(" ")}".trim()
}

pub fn page_of(id: Str) -> Reply { client("ann").get("/people/{id}") }

pub fn has_no_preview(id: Str) -> Bool { page_of(id).json_at("pending") == "[]" }
