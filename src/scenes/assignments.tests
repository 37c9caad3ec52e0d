// Making assignments, and how later lists keep or end them.
import server/scenarios { Reply, kill, start }
import ../main { with_server }
import ./steps {
  act, approve, client, commit, error_of, ids_at, ids_in, line_of, reasons_in, report_of, reread,
  send_assignments, the_list, upload_ops, with_orphans,
}

with scenarios

test "a team is assigned in one move, and next week's file doesn't undo that" {
  with_orphans(() => {
    expect ids_at("/people?listed_manager_id=A") == "a1 a2"
    reply = send_assignments("a1>B a2>B")
    expect reply.status() == 201 and reply.text_at("kind") == "assignments"
    expect reply.text_at("status") == "ready" and reply.int_at("counts.assigned") == 2

    report = report_of(reply)
    expect report.int_at("moves.size") == 1 and report.json_at("provisional") == "[]"
    expect report.text_at("moves.0.from_manager_id") == "T"
    expect report.text_at("moves.0.to_manager_id") == "B"
    expect ids_in(report, "moves.0.people") == "a1 a2" and ids_in(report, "moves.0.team") == "c"
    expect report.json_at("assigned")
      == `[{"id":"a1","name":"A1","manager_id":"B"},{"id":"a2","name":"A2","manager_id":"B"}]`
    expect line_of("a1") == "T provisional"

    commit(reply)
    rae = client("rae")
    expect rae.get("/directory").body == `{"version":3,"people":6,"provisional":0,"top_id":"T"}`
    expect rae.get("/people/a1").body
      == `{"id":"a1","name":"A1","department":"Ops","title":"","email":"","manager_id":"B","provisional":false,"assigned":true,"listed_manager_id":"A","pending":[]}`

    kill()
    start([])
    again = upload_ops(the_list)
    expect again.text_at("kind") == "list"
    expect again.json_at("counts")
      == `{"people":6,"hires":0,"rehires":0,"departures":0,"moves":0,"updates":0,"provisional":0,"assigned":0,"unassigned":0}`
  })
}

test "an assignment can keep a manager, be replaced and be withdrawn" {
  with_orphans(() => {
    for (lines, moves) in [("a1>T", 0), ("a1>B", 1)] {
      snapshot = send_assignments(lines)
      commit(snapshot)
      report = report_of(snapshot)
      expect report.int_at("moves.size") == moves and ids_in(report, "assigned") == "a1"
      expect report.json_at("unassigned") == "[]"
    }

    reply = send_assignments("a1")
    expect reply.int_at("counts.moves") == 0 and reply.int_at("counts.unassigned") == 1
    commit(reply)
    expect report_of(reply).json_at("unassigned")
      == `[{"id":"a1","name":"A1","manager_id":"B","reason":"withdrawn"}]`
    expect line_of("a1") == "B provisional" and ids_at("/people?assigned=true") == ""
  })
}

test "one bad entry refuses them all, and they're judged together" {
  with_orphans(() => {
    for (lines, problems) in [
      (
        "b1>T A>B a1>A a2",
        "A not_active, a1 manager_not_active, a2 not_assigned, b1 not_provisional",
      ),
      ("a1>c", "a1 loop"),
      ("a1>a2 a2>a1", "a1 loop, a2 loop"),
      ("a1>B a2>B a2>B", "a2 repeated"),
    ] {
      reply = send_assignments(lines)
      expect error_of(reply) == "422 bad_assignments" and reasons_in(reply, "problems") == problems
    }

    expect client("ann").get("/snapshots").int_at("items.size") == 2
    commit(send_assignments("a2>a1"))
    expect send_assignments("a1>a2 a2>B").status() == 201
  })
}

test "a returning manager doesn't get an orphan back, and an entry's ids are compared exactly" {
  with_server(() => {
    commit(upload_ops("T M>T A>M a>A"))
    commit(approve(upload_ops("T a>A")))
    commit(upload_ops("T M>T a>A n>A"))
    expect line_of("a") == "T provisional" and line_of("n") == "M provisional"

    body = `{"assignments":[{"id":" a","manager_id":"M"},{"id":"n","manager_id":"m"}]}`
    reply = client("ann").post("/assignments", body)
    expect error_of(reply) == "422 bad_assignments"
    expect reasons_in(reply, "problems") == " a not_active, n manager_not_active"
  })
}

test "a request needs an entry, and each entry needs both fields" {
  with_orphans(() => {
    commit(send_assignments("a1>B"))
    for entries in ["", `{"id":"a1"}`, `{"manager_id":"B"}`, `{"id":null,"manager_id":"B"}`] {
      expect client("ann").post("/assignments", "\{\"assignments\":[{entries}]}").status() == 400
    }

    expect client("ann").post("/assignments", `{}`).status() == 400
    expect send_assignments("a1>T", "rae").status() == 403
  })
}

test "assignments follow the rules for an uploaded snapshot" {
  with_orphans(() => {
    before = client("rae").get("/people").body
    snapshots = List.filled_by(10, _ => send_assignments("a1>B"))
    expect client("rae").get("/people").body == before and ids_at("/people?assigned=true") == ""
    expect error_of(send_assignments("a1>B")) == "409 too_many_pending"
    expect error_of(act("ann", snapshots[0], "approve")) == "403 own_upload"
    expect act("bo", snapshots[0], "discard").text_at("kind") == "assignments"

    commit(upload_ops(the_list))
    reply = act("ann", snapshots[1], "commit")
    expect error_of(reply) == "409 superseded" and reply.contains("send the assignments again")
  })
}

fn endings(snapshot: Reply) -> Text { reasons_in(report_of(snapshot), "unassigned") }

test "a file's own manager wins, and so does a new missing one, once the file is committed" {
  with_orphans(() => {
    commit(send_assignments("a1>B a2>B"))
    file = "T B>T a1>b1 a2>zz c>a1 b1>B"
    reply = upload_ops(file)
    expect endings(reply) == "a1 listed, a2 listing_changed"
    expect act("ann", reply, "discard").status() == 200
    expect ids_at("/people?assigned=true") == "a1 a2"

    commit(upload_ops(file))
    expect line_of("a1") == "b1" and line_of("a2") == "B provisional"
  })
}

test "an assignment ends when either person leaves, and a rehire doesn't bring it back" {
  with_orphans(() => {
    commit(send_assignments("a1>b1 a2>b1"))
    leaving = upload_ops("T B>T a1>A c>a1")
    commit(approve(leaving))
    expect endings(leaving) == "a1 manager_left, a2 left"
    expect line_of("a1") == "B provisional"

    returning = upload_ops(the_list)
    commit(returning)
    expect ids_in(report_of(returning), "rehires") == "a2 b1"
    expect line_of("a1") == "B provisional" and line_of("a2") == "T provisional"
    expect ids_at("/people?assigned=true") == ""
  })
}

test "an assignment ends if the file puts its manager below the person" {
  with_orphans(() => {
    commit(send_assignments("a1>B a2>B"))
    snapshot = upload_ops(the_list.replace("B>T", "B>c"))
    commit(snapshot)
    expect endings(snapshot) == "a1 loop"
    expect line_of("a1") == "T provisional" and line_of("a2") == "B assigned"
    expect ids_at("/people/a2/chain", "managers") == "B c a1 T"
  })
}

test "a repair gives way to an assignment" {
  with_orphans(() => {
    for lines in ["a1>B a2>a1", "a1"] { commit(send_assignments(lines)) }
    snapshot = upload_ops(the_list.replace("B>T", "B>a2"))
    commit(snapshot)
    expect endings(snapshot) == ""
    expect line_of("a2") == "a1 assigned" and line_of("a1") == "T provisional"
  })
}

test "an assignment outlasts a blank manager, and that blank doesn't become the top" {
  with_orphans(() => {
    pending = upload_ops(the_list)
    commit(send_assignments("a1>B"))
    expect reread(pending).text_at("status") == "superseded"

    file = the_list.replace("a1>A", "a1")
    snapshot = upload_ops(file)
    commit(snapshot)
    expect report_of(snapshot).int_at("updates.size") == 1 and endings(snapshot) == ""
    expect line_of("a1") == "B assigned"
    expect error_of(upload_ops(file.trim_prefix("T "))) == "422 bad_staff_list"
  })
}
