// Calls that overlap or are repeated, and a server that crashes.
import json
import tasks
import server/scenarios { power_loss, start }
import ../main { with_server }
import ../samples { SampleList, file_of }
import ./steps {
  act, approve, body_of, client, commit, company, error_of, ids_at, is_active, path_of, reread,
  send_assignments, upload, with_key, with_orphans,
}

with scenarios

// ## Races

// `simulate(only: [], …)` has no faults, and tries the server's tasks in many orders.
test "of two snapshots that are committed at once, just one is applied" {
  with_server(() => {
    commit(upload(company))
    names = ["ann", "bo"]
    snapshots = names.map(name => upload("{company} by_{name}>vp"))
    replies =
      simulate(only: [], () => tasks.map_index(2, i => act(names[i], snapshots[i], "commit")))
    expect replies.map(reply => Int(reply.status())).sorted() == [200, 409]
    for i in 0..2 {
      expect is_active("by_{names[i]}") == (replies[i].status() == 200)
    }
  })
}

test "an upload that overlaps a commit is never left pending against the old directory" {
  with_server(() => {
    snapshot = upload(company)
    replies = simulate(only: [], () => tasks.map_index(2, i => {
      if i == 0 { upload("ceo", "bo") } else { act("ann", snapshot, "commit") }
    }))

    expect replies[1].status() == 200
    if replies[0].status() == 201 {
      expected = if replies[0].int_at("base_version") == 0 { "409 superseded" } else { "409 held" }
      expect error_of(act("bo", replies[0], "commit")) == expected
    } else {
      expect error_of(replies[0]) == "409 stale"
    }
  })
}

// Either assignment would be fine alone, but together they'd make a loop.
test "of two administrators who assign and commit at once, just one succeeds" {
  with_orphans(() => {
    (names, lines) = (["ann", "bo"], ["a1>a2", "a2>a1"])
    replies = simulate(only: [], () => tasks.map_index(2, i => {
      reply = send_assignments(lines[i], names[i])
      if reply.status() == 201 { act(names[i], reply, "commit") } else { reply }
    }))

    expect replies.count(reply => reply.status() == 200) == 1
    winner = if replies[0].status() == 200 { 0 } else { 1 }
    expect error_of(replies[1 - winner]) is "409 stale" | "409 superseded" | "422 bad_assignments"
    expect ids_at("/people?assigned=true") == ["a1", "a2"][winner]
  })
}

// ## Crashes

// This runs many times, with a crash, a power loss, a full disk or a failed sync at each step.
test "whatever fails, a commit is whole or absent, and a retry applies it once" {
  with_server(() => {
    commit(upload(company))
    snapshot = upload(company.replace("lead>vp@Sales", "new>vp@Sales"))
    ann = client("ann").with_header("idempotency-key", "week-2")
    reply = simulate(() => ann.post("{path_of(snapshot)}/commit", ""))

    is_applied = reread(snapshot).text_at("status") == "committed"
    if reply.end is :status(200) { expect is_applied }
    expect is_active("new") == is_applied and is_active("lead") != is_applied
    expect ids_at("/people/a/chain", "managers")
      == if is_applied { "vp ceo" } else { "lead vp ceo" }

    expect ann.post("{path_of(snapshot)}/commit", "").status() == 200
    expect client("rae").get("/directory").int_at("version") == 2
  })
}

test "a held snapshot and its approval outlast a power loss" {
  with_server(() => {
    commit(upload(company))
    snapshot = upload("ceo")
    _ = approve(snapshot)
    power_loss()
    start([])
    commit(reread(snapshot))
    expect ids_at("/people") == "ceo"
  })
}

// ## Repeated writes

test "a repeated upload gets its first reply, even if its list would now be refused" {
  with_server(() => {
    commit(upload("ceo a>ceo b>ceo"))
    ann = with_key("ann", "week-2")
    first = ann.post("/snapshots", file_of("ceo a>ceo b"), :text)
    commit(approve(upload("a ceo>a b>ceo")))
    expect ann.post("/snapshots", file_of("ceo a>ceo b"), :text).body == first.body
    expect error_of(upload("ceo a>ceo b")) == "422 bad_staff_list"
  })
}

test "a repeated withdrawal gets its first reply, though it would now be refused" {
  with_orphans(() => {
    commit(send_assignments("a1>B"))
    ann = with_key("ann", "withdraw")
    first = ann.post("/assignments", body_of("a1"))
    commit(first)
    expect ann.post("/assignments", body_of("a1")).body == first.body
    expect error_of(send_assignments("a1")) == "422 bad_assignments"
  })
}

// Sends every kind of write, each under its own key, and returns the replies to those that succeed.
fn keyed_writes(weeks: [SampleList]) -> Map<Text, Text> {
  var replies = Map<Text, Text>()
  for week, list in weeks {
    // With a second blank manager, whether the list is accepted depends on the directory.
    file = file_of(list.text() + if week == 1 { " blank" } else { "" })
    reply = with_key("ann", "{week}").post("/snapshots", file, :text)
    if reply.status() != 201 { continue }
    replies["{week}"] = reply.body
    for step in ["approve", if week == 3 { "discard" } else { "commit" }, "threshold"] {
      bo = with_key("bo", "{week}-{step}")
      next = if step == "threshold" {
        bo.put("/thresholds/Staff", json.object().put("percent", 15 * week).finish())
      } else {
        bo.post("{path_of(reply)}/{step}", "")
      }

      expect next.status() is 200 | 202
      replies["{week}-{step}"] = next.body
    }
  }

  replies
}

test "every write that succeeded gets its first reply, whatever came after it" (
  weeks: [SampleList; 4],
) {
  with_server(() => {
    first = keyed_writes(weeks)
    again = keyed_writes(weeks)
    for key, body in first { expect again.get(key) == body }
  })
}
