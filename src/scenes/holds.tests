// What waits for a second administrator, and whose approval counts.
import server/scenarios { kill, start }
import ../main { token, with_server }
import ../samples { flat, team }
import ./steps {
  act, approve, client, commit, company, company_hold, error_of, held, is_active, reread,
  sales_hold, top_id, upload,
}

with scenarios

test "a list that has lost a department waits for a second administrator" {
  with_server(() => {
    commit(upload(company))
    snapshot = upload("ceo vp>ceo")
    expect reread(snapshot).text_at("status") == "held"
    expect reread(snapshot).text_at("holds.0.reason") == "department_vanished"
    expect error_of(act("ann", snapshot, "approve")) == "403 own_upload"
    expect act("rae", snapshot, "approve").status() == 403
    for name in ["ann", "bo"] { expect error_of(act(name, snapshot, "commit")) == "409 held" }
    expect is_active("a")

    for _ in 0..2 {
      expect act("bo", snapshot, "approve").int_at("approvals.size") == 1
    }

    expect reread(snapshot).text_at("status") == "ready" and is_active("a")

    // The approval is for that upload, and not for another of the same file.
    expect error_of(act("ann", upload("ceo vp>ceo"), "commit")) == "409 held"
    expect act("ann", snapshot, "commit").text_at("closed.by") == "ann"
    expect not is_active("a")
  })
}

test "an approval ends when its administrator is removed" {
  with_server(() => {
    commit(upload(company))
    snapshot = upload("ceo vp>ceo")
    _ = approve(snapshot)
    kill()
    reader = each("rae", "bo")  // Bo may be left as a reader.
    start(["ADMIN_TOKENS=ann:{token("ann")}", "READER_TOKENS={reader}:{token(reader)}"])
    expect reread(snapshot).text_at("status") == "held"
    expect error_of(act("ann", snapshot, "commit")) == "409 held"
  })
}

test "an approval counts again once its administrator is back, even with a new token" {
  with_server(() => {
    commit(upload(flat("Sales", 10)))
    snapshot = approve(held(flat("Sales", 7), [sales_hold("departures_above_threshold", 10, 3)]))
    kill()
    start(["ADMIN_TOKENS=ann:{token("ann")}"])
    expect error_of(act("ann", snapshot, "commit")) == "409 held"
    kill()
    start(["ADMIN_TOKENS=ann:{token("ann")},bo:{token("new")}"])
    commit(reread(snapshot))
  })
}

test "a lost top row and a stray blank manager wait for a second administrator" {
  with_server(() => {
    commit(upload("1@Ops 2>1@Ops 3>1@Ops 4>2@Ops 5>2@Ops 6>3@Ops"))
    snapshot = held("2>1@Ops 3>1@Ops 4@Ops 5>2@Ops 6>3@Ops", [
      `{"reason":"top_changed","from_id":"1","to_id":"4"}`,
    ])

    expect top_id() == "1"
    _ = approve(snapshot)
    expect act("ann", snapshot, "commit").json_at("holds") == "[]"
    expect top_id() == "4"
  })
}

test "a new top waits even if nobody leaves" {
  with_server(() => {
    commit(upload(flat("Sales", 10)))
    _ = held("s1@Sales T>s1@Board" + team("s", 2, 10, "Sales"), [
      `{"reason":"top_changed","from_id":"T","to_id":"s1"}`,
    ])
  })
}

test "a new top is the first hold, and one approval clears them all" {
  with_server(() => {
    commit(upload(flat("Sales", 10)))
    snapshot = held("new@Sales" + team("s", 1, 10, "Sales"), [
      `{"reason":"top_changed","from_id":"T","to_id":"new"}`,
      `{"department":"Board","reason":"department_vanished","headcount":1,"departures":1,"threshold_percent":20}`,
    ])

    commit(approve(snapshot))
  })
}

test "the company can lose 20 people without a second approval, but not 21, whoever it hires" {
  with_server(() => {
    commit(upload(flat("Ops", 200)))
    expect upload(flat("Ops", 180)).text_at("status") == "ready"
    snapshot = held(flat("Ops", 179) + team("x", 1, each(0, 30), "Ops"), [company_hold(201, 21)])
    commit(approve(snapshot))
  })
}

test "the company's hold comes after a new top, and before the departments' holds" {
  with_server(() => {
    commit(upload(flat("Ops", 200)))
    _ = held(flat("Ops", 179).replace("T@", "N@"), [
      `{"reason":"top_changed","from_id":"T","to_id":"N"}`,
      company_hold(201, 22),
      `{"department":"Board","reason":"departures_above_threshold","headcount":1,"departures":1,"threshold_percent":20}`,
    ])
  })
}

test "no department's threshold lifts the company's hold" {
  with_server(() => {
    commit(upload(flat("Ops", 200)))
    snapshot = held(flat("Ops", 140), [
      company_hold(201, 60),
      `{"department":"Ops","reason":"departures_above_threshold","headcount":200,"departures":60,"threshold_percent":20}`,
    ])

    for name in ["ann", "bo"] { _ = client(name).put("/thresholds/Ops", `{"percent":100}`) }
    expect reread(snapshot).json_at("holds") == "[{company_hold(201, 60)}]"
    expect error_of(act("ann", snapshot, "commit")) == "409 held"
  })
}
