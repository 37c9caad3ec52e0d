// Departures that add up over several commits.
import server/scenarios { kill, start }
import ../main { token, with_server }
import ../samples { file_of, flat, team }
import ./steps {
  act, approve, commit, error_of, held, reread, sales_hold, send_assignments, set_threshold, upload,
  upload_file,
}

with scenarios

test "departures add up until a second approval, even over a restart" {
  with_server(() => {
    commit(upload(flat("Sales", 10)))
    commit(upload(flat("Sales", 8)))
    kill()
    start([])
    snapshot = held(flat("Sales", 7), [
      `{"department":"Sales","reason":"departures_add_up","headcount":10,"departures":3,"threshold_percent":20}`,
    ])

    commit(approve(snapshot))
    commit(upload(flat("Sales", 6)))
    _ = held(flat("Sales", 5), [sales_hold("departures_add_up", 7, 2)])
  })
}

test "made-up hires don't hide departures, and a discarded approval changes nothing" {
  with_server(() => {
    commit(upload(flat("Sales", 10)))
    hires = team("x", 1, 40, "Sales")
    commit(upload(flat("Sales", 10) + hires))
    snapshot = held(flat("Sales", 0) + hires, [sales_hold("departures_add_up", 10, 10)])
    _ = approve(snapshot)
    expect act("ann", snapshot, "discard").status() == 200
    _ = held(flat("Sales", 0) + hires, [sales_hold("departures_add_up", 10, 10)])
  })
}

test "people who are transferred and then removed count against their first department" {
  with_server(() => {
    ops = team("o", 1, 50, "Ops")
    commit(upload(flat("Sales", 10) + ops))
    commit(upload(flat("Sales", 1) + team("s", 2, 10, "Ops") + ops))
    _ = held(flat("Sales", 1) + ops, [sales_hold("departures_add_up", 10, 9)])
  })
}

test "someone who left and is back isn't counted" {
  with_server(() => {
    for size in [10, 8, 9] { commit(upload(flat("Sales", size))) }
    commit(upload("T@Board" + team("s", 2, 9, "Sales")))
  })
}

test "a department shows one hold, and none for those who have already left" {
  with_server(() => {
    for size in [10, 8] { commit(upload(flat("Sales", size))) }
    _ = held(flat("Sales", 5), [sales_hold("departures_above_threshold", 8, 3)])
    _ = held(flat("Sales", 0), [sales_hold("department_vanished", 8, 8)])
    expect set_threshold("ann", 10).status() == 200

    file = file_of(flat("Sales", 8)).replace("\n", ",\n").replace("manager_id,", "manager_id,title")
    reply = upload_file(file.replace("S1,Sales,T,", "S1,Sales,T,Lead"))
    expect reply.text_at("status") == "ready" and reply.int_at("counts.updates") == 1
    commit(reply)
  })
}

test "a second approval moves the baseline even if it wasn't needed" {
  with_server(() => {
    commit(upload(flat("Sales", 10)))
    snapshot = upload(flat("Sales", 8))
    expect reread(snapshot).text_at("status") == "ready"
    commit(approve(snapshot))
    commit(upload(flat("Sales", 7)))
  })
}

test "an approval doesn't move the baseline if its administrator was removed before the commit" {
  with_server(() => {
    commit(upload(flat("Sales", 10)))
    snapshot = upload(flat("Sales", 8))
    _ = approve(snapshot)
    kill()
    start(["ADMIN_TOKENS=ann:{token("ann")}"])
    commit(reread(snapshot))
    _ = held(flat("Sales", 7), [sales_hold("departures_add_up", 10, 3)])
  })
}

test "departures add up against the threshold as it is at the commit" {
  with_server(() => {
    for size in [10, 8] { commit(upload(flat("Sales", size))) }
    snapshot = held(flat("Sales", 7), [sales_hold("departures_add_up", 10, 3)])
    for name in ["ann", "bo"] { _ = set_threshold(name, 30) }
    expect reread(snapshot).text_at("status") == "ready"

    expect set_threshold("ann", 29).status() == 200
    expect reread(snapshot).json_at("holds.0") == sales_hold("departures_add_up", 10, 3, 29)
    expect error_of(act("ann", snapshot, "commit")) == "409 held"
  })
}

test "assignments move the baseline just if they have a second approval" {
  with_server(() => {
    for size in [10, 8] { commit(upload(flat("Sales", size) + " x>gone@Board")) }
    reply = send_assignments("x>s1")
    is_approved = each(true, false)
    commit(if is_approved { approve(reply) } else { reply })
    expect upload(flat("Sales", 7) + " x>gone@Board").text_at("status")
      == if is_approved { "ready" } else { "held" }
  })
}
