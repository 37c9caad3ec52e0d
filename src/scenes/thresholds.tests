// Setting a department's threshold.
import server/scenarios { kill, start }
import ../main { token, with_server }
import ../samples { flat, team }
import ./steps {
  act, approve, client, commit, company, error_of, held, reread, set_threshold, upload,
}

with scenarios

test "a threshold needs a real department and a percentage" {
  with_server(() => {
    expect set_threshold("ann", 10).status() == 404
    commit(upload(company + " e>vp@R/D"))
    expect client("ann").get("/thresholds/R%2FD").int_at("percent") == 20
    for percent in [-1, 101] { expect set_threshold("ann", percent).status() == 400 }
  })
}

test "one administrator can't raise a threshold to get departures through" {
  with_server(() => {
    commit(upload(company))
    snapshot = upload("ceo vp>ceo lead>vp@Sales a>lead@Sales b>lead@Sales")
    for _ in 0..2 { expect set_threshold("ann", 40).status() == 202 }
    expect client("bo").get("/thresholds/Sales").int_at("pending_raise.percent") == 40
    expect error_of(act("ann", snapshot, "commit")) == "409 held"

    // The two have to ask for the same number.
    expect set_threshold("bo", 50).int_at("percent") == 20
    expect set_threshold("ann", 40).int_at("percent") == 20
    expect set_threshold("bo", 40).status() == 200
    expect client("ann").get("/thresholds").json_at("items")
      == `[{"department":"Sales","percent":40,"pending_raise":null}]`
    commit(reread(snapshot))
  })
}

test "a lower threshold applies at once, even to a snapshot that was ready" {
  with_server(() => {
    commit(upload(company))
    snapshot = upload(company.replace(" d>lead@Sales", ""))
    expect reread(snapshot).text_at("status") == "ready"
    expect set_threshold("bo", 10).status() == 200
    expect reread(snapshot).int_at("holds.0.threshold_percent") == 10
    expect error_of(act("ann", snapshot, "commit")) == "409 held"
  })
}

test "a request for a raise ends when its administrator is removed" {
  with_server(() => {
    commit(upload(company))
    expect set_threshold("bo", 90).status() == 202
    kill()
    start(["ADMIN_TOKENS=ann:{token("ann")}"])
    expect set_threshold("ann", 90).int_at("percent") == 20
  })
}

test "a renamed department has vanished, and leaves its threshold behind" {
  with_server(() => {
    ann = client("ann")
    commit(upload(flat("Security", 10)))
    expect ann.put("/thresholds/Security", `{"percent":0}`).status() == 200
    renaming = held("T@Board" + team("s", 1, 10, "InfoSec"), [
      `{"department":"Security","reason":"department_vanished","headcount":10,"departures":0,"threshold_percent":0}`,
    ])

    expect ann.put("/thresholds/InfoSec", `{"percent":0}`).status() == 404
    commit(approve(renaming))
    expect ann.get("/thresholds/InfoSec").int_at("percent") == 20
    expect ann.get("/thresholds/Security").int_at("percent") == 0
    expect upload("T@Board" + team("s", 1, 8, "InfoSec")).text_at("status") == "ready"
  })
}
