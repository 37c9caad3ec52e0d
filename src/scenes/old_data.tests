// Data that earlier versions saved still opens, and follows the same rules.
import server/scenarios { kill, start }
import ../main { with_files }
import ../samples { flat }
import ./steps {
  act, approve, client, commit, company_hold, error_of, has_no_preview, held, ids_at, line_of,
  path_of, report_of, sales_hold, send_assignments, upload,
}

with scenarios

// The last build without baselines saved these. Ann had committed a flat Sales of 12 and then of
// 10, and had left three lists pending: a Sales of 8, one of 7, and one of 10 with s1 at the top.
const data_before_baselines = embed "../../test/before_baselines/"

test "old data's baseline is its directory, and its pending snapshots follow the new rules" {
  with_files(data_before_baselines, () => {
    newest_first = client("ann").get("/snapshots")
    snapshots = List.filled_by(3, i => client("ann").get(path_of(newest_first, "items.{i}.id")))
    expect newest_first.json_at("items.0.holds")
      == `[{"reason":"top_changed","from_id":"T","to_id":"s1"}]`
    expect newest_first.json_at("items.1.holds")
      == "[{sales_hold("departures_above_threshold", 10, 3)}]"
    for i in 0..2 {
      expect newest_first.text_at("items.{i}.status") == "held"
      expect error_of(act("ann", snapshots[i], "commit")) == "409 held"
    }

    // The first commit after the upgrade doesn't move the baseline, whenever it was uploaded.
    expect newest_first.text_at("items.2.status") == "ready"
    commit(if each(true, false) { snapshots[2] } else { upload(flat("Sales", 8)) })
    kill()
    start([])
    _ = held(flat("Sales", 7), [sales_hold("departures_add_up", 10, 3)])
  })
}

// The last build without assignments saved these. Ann had made the commits of `with_orphans`, and
// had left a list pending, which hires someone under A.
const data_before_assignments = embed "../../test/before_assignments/"

test "old data has nobody assigned, and its snapshots are lists" {
  with_files(data_before_assignments, () => {
    expect ids_at("/people?provisional=true") == "a1 a2" and ids_at("/people?assigned=true") == ""
    newest_first = client("ann").get("/snapshots")
    snapshots = List.filled_by(3, i => client("ann").get(path_of(newest_first, "items.{i}.id")))
    for snapshot in snapshots {
      report = report_of(snapshot)
      expect snapshot.text_at("kind") == "list"
      for list in ["assigned", "unassigned"] {
        expect snapshot.int_at("counts.{list}") == 0 and report.json_at(list) == "[]"
      }
    }

    expect has_no_preview("a1")  // The old chart's people don't differ for lacking a field.
    commit(snapshots[0])
    commit(send_assignments("a1>B new>a1"))
    kill()
    start([])
    expect ids_at("/people?assigned=true") == "a1 new" and line_of("a2") == "T provisional"
  })
}

// The last build without the company's hold saved these. Ann had committed a flat Ops of 200, and
// had left one of 179 pending, which was ready.
const data_before_company_holds = embed "../../test/before_company_holds/"

test "a snapshot that was pending before the company's hold gets it too" {
  with_files(data_before_company_holds, () => {
    newest_first = client("ann").get("/snapshots")
    expect newest_first.text_at("items.0.status") == "held"
    expect newest_first.json_at("items.0.holds") == "[{company_hold(201, 21)}]"

    snapshot = client("ann").get(path_of(newest_first, "items.0.id"))
    expect error_of(act("ann", snapshot, "commit")) == "409 held"
    commit(approve(snapshot))
  })
}

// The last build that took any character in an id saved these. Ann had committed T, a and b as one
// chain, with U+200B after a's id.
const data_before_visible_ids = embed "../../test/before_visible_ids/"

test "old data with an invisible character in an id opens, and a list can replace that person" {
  with_files(data_before_visible_ids, () => {
    expect ids_at("/people/b/chain", "managers") == "a\u{200b} T"
    commit(approve(upload("T@Ops a>T@Ops b>a@Ops")))
    kill()
    start([])
    expect ids_at("/people/b/chain", "managers") == "a T"
    expect error_of(client("rae").get("/people/a%E2%80%8B")) == "410 departed"
  })
}
