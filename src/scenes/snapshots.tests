// A snapshot's report, and how it's committed, discarded or superseded.
import json
import server/scenarios { power_loss, start }
import ../main { with_server }
import ./steps {
  act, client, commit, company, error_of, ids_in, is_active, report_of, send_assignments, upload,
  upload_file,
}

with scenarios

test "ten snapshots may be pending, and discarding one makes room" {
  with_server(() => {
    ann = client("ann")
    snapshots = List.filled_by(10, _ => upload(company))
    expect error_of(upload(company)) == "409 too_many_pending"
    expect act("ann", snapshots[0], "discard").text_at("status") == "discarded"
    expect error_of(act("ann", snapshots[0], "discard")) == "409 discarded"
    expect error_of(report_of(snapshots[0])) == "410 gone"

    newest = upload(company)
    page = ann.get("/snapshots?limit=10")
    expect page.text_at("items.0.id") == newest.text_at("id")
    expect ann.get("/snapshots?from={page.text_at("next")}").text_at("items.0.status")
      == "discarded"
  })
}

test "a commit applies departures, repairs, rehires and moves" {
  with_server(() => {
    commit(upload(company))
    commit(upload(company.replace(" lead>vp@Sales", "")))
    expect not is_active("lead")
    a = client("rae").get("/people/a")
    expect a.text_at("manager_id") == "vp" and a.text_at("listed_manager_id") == "lead"
    expect a.json_at("provisional") == "true"

    snapshot = upload(company)
    commit(snapshot)
    report = report_of(snapshot, "bo")
    expect report.text_at("rehires.0.id") == "lead" and report.int_at("moves.size") == 1
    expect is_active("lead") and client("rae").get("/people/a").json_at("provisional") == "false"
  })
}

test "a missing manager is written as null in every list of the report" {
  with_server(() => {
    first = upload("ceo a>ceo b>ceo")
    commit(first)
    expect report_of(first, "bo").json_at("hires.0")
      == `{"id":"ceo","name":"CEO","department":"Staff","manager_id":null}`

    swapped = report_of(upload("a ceo>a b>ceo"), "bo")
    expect swapped.json_at("moves.0.to_manager_id") == "null"
    expect swapped.json_at("moves.1.from_manager_id") == "null"

    expect report_of(upload("ceo a>ceo b"), "bo").json_at("provisional")
      == `[{"id":"b","name":"B","listed_manager_id":null,"manager_id":"ceo"}]`
    expect report_of(upload("a b>a"), "bo").json_at("departures")
      == `[{"id":"ceo","name":"CEO","department":"Staff","manager_id":null}]`
  })
}

test "a list with no title or email column clears both, as updates" {
  with_server(() => {
    commit(upload_file("id,name,department,manager_id,title,email\nT,T,Ops,,Chief,t@example.com\n"))
    snapshot = upload("T@Ops")
    expect snapshot.text_at("status") == "ready"
    expect report_of(snapshot).json_at("updates")
      == `[{"id":"T","field":"title","from":"Chief","to":""},{"id":"T","field":"email","from":"t@example.com","to":""}]`
  })
}

test "a team's transfer is two moves if its middle manager was already there" {
  with_server(() => {
    commit(upload("T@Ops A>T@Ops m>A@Sales c>m@Ops"))
    snapshot = upload("T@Ops A>T@Sales m>A@Sales c>m@Sales")
    report = report_of(snapshot)
    expect snapshot.text_at("status") == "ready" and report.int_at("moves.size") == 2
    for (move, manager, id) in [("moves.0", "T", "A"), ("moves.1", "m", "c")] {
      expect report.text_at("{move}.from_manager_id") == manager
      expect report.text_at("{move}.to_manager_id") == manager
      expect ids_in(report, "{move}.people") == id and report.json_at("{move}.team") == "[]"
    }
  })
}

test "a report that's saved in slices is shown whole and in order, and so are its assignments" {
  set_time_limit(120s)
  with_server(() => {
    ids = List.filled_by(1_200, i => "p{i.zero_pad(4)}")
    commit(upload("T " + ids.map(id => "{id}>gone").join(" ")))
    reply = send_assignments(ids.map(id => "{id}>T").join(" "))
    entries = ids.map(id => {
      json.object().put("id", id).put("name", id.upper_ascii()).put("manager_id", "T").finish()
    })

    commit(reply)
    report = report_of(reply)
    expect report.json_at("assigned") == "[{entries.join(",")}]"
    power_loss()
    start([])
    expect report_of(reply).body == report.body
  })
}

test "a commit happens once, and supersedes the other pending snapshots" {
  with_server(() => {
    other = upload("boss")
    snapshot = upload(company)
    commit(snapshot)
    expect error_of(act("ann", snapshot, "commit")) == "409 committed"
    expect error_of(act("ann", snapshot, "discard")) == "409 committed"
    expect error_of(act("ann", other, "commit")) == "409 superseded"
    expect error_of(act("bo", other, "approve")) == "409 superseded"
    expect client("ann").post("/snapshots/nothing/commit", "").status() == 404
  })
}
