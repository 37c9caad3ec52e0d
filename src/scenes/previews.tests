// What a person's page shows of the pending snapshots.
import tasks
import server/scenarios { Reply, kill, start }
import ../main { with_server }
import ../samples { SampleList }
import ./steps {
  act, approve, client, commit, error_of, has_no_preview, ids_at, page_of, send_assignments,
  the_list, upload, upload_file, upload_ops, with_orphans,
}

with scenarios

// The page of someone who has these fields, and these previews in `pending`.
fn page_with(fields: Str, previews: [Text]) -> Text {
  "{fields.trim_suffix("}")},\"pending\":[{previews.join(",")}]}"
}

fn preview_for(snapshot: Reply, kind: Str, person: Str) -> Text {
  "\{\"snapshot_id\":{snapshot.json_at("id")},\"kind\":\"{kind}\",\"person\":{person}}"
}

const a1_as_orphan = `{"id":"a1","name":"A1","department":"Ops","title":"","email":"","manager_id":"T","provisional":true,"assigned":false,"listed_manager_id":"A"}`

test "a page has no preview if nothing is pending, or the pending list changes nothing" {
  with_orphans(() => {
    expect page_of("a1").body == page_with(a1_as_orphan, [])
    expect upload_ops(the_list).status() == 201
    expect page_of("a1").body == page_with(a1_as_orphan, [])
  })
}

test "a page shows a pending move, but not for those who only come along" {
  with_orphans(() => {
    reply = upload_ops(the_list.replace("a1>A", "a1>B"))
    moved = `{"id":"a1","name":"A1","department":"Ops","title":"","email":"","manager_id":"B","provisional":false,"assigned":false,"listed_manager_id":"B"}`
    expect page_of("a1").body == page_with(a1_as_orphan, [preview_for(reply, "list", moved)])
    for id in ["c", "a2", "B"] { expect has_no_preview(id) }

    commit(reply)
    expect page_of("a1").body == page_with(moved, [])
  })
}

test "a held snapshot's departures and repairs show until it's discarded" {
  with_orphans(() => {
    reply = upload_ops("T a1>A c>a1 b1>B")
    expect reply.text_at("status") == "held"
    repaired = `{"id":"b1","name":"B1","department":"Ops","title":"","email":"","manager_id":"T","provisional":true,"assigned":false,"listed_manager_id":"B"}`
    for (id, person) in [("B", "null"), ("a2", "null"), ("b1", repaired)] {
      expect page_of(id).json_at("pending") == "[{preview_for(reply, "list", person)}]"
    }

    expect act("ann", reply, "discard").status() == 200
    for id in ["B", "a2", "b1"] { expect has_no_preview(id) }
  })
}

test "previews come newest first, outlast a restart and go when they're superseded" {
  with_orphans(() => {
    file = """
      id,name,department,manager_id,title
      T,T,Ops,,
      B,B,Ops,T,
      a1,A1,Ops,A,Lead
      a2,A2,Ops,A,
      c,C,Ops,a1,
      b1,B1,Ops,B,

      """
    list = upload_file(file)
    assignment = send_assignments("a1>T")
    as_lead = a1_as_orphan.replace(`"title":""`, `"title":"Lead"`)
    as_assigned = a1_as_orphan.replace(`true,"assigned":false`, `false,"assigned":true`)
    expected = page_with(a1_as_orphan, [
      preview_for(assignment, "assignments", as_assigned),
      preview_for(list, "list", as_lead),
    ])

    expect page_of("a1").body == expected
    kill()
    start([])
    expect page_of("a1").body == expected

    commit(assignment)
    expect page_of("a1").body == page_with(as_assigned, [])
  })
}

test "a pending hire or rehire has no page, and only a page has previews" {
  with_orphans(() => {
    _ = upload_ops("{the_list} A>T n>T")
    expect error_of(page_of("A")) == "410 departed" and page_of("n").status() == 404
    a2 = page_of("a2")
    expect a2.int_at("pending.size") == 1 and a2.text_at("pending.0.person.manager_id") == "A"
    expect a2.json_at("pending.0.person.provisional") == "false"
    for path in ["/people", "/people/c/chain"] {
      reply = client("ann").get(path)
      expect reply.body.contains(a1_as_orphan) and not reply.body.contains("pending")
    }
  })
}

test "every administrator sees a person's previews, and a reader sees none" {
  with_orphans(() => {
    reply = upload_ops("T B>T a2>A b1>B")
    expect client("bo").get("/people/a1").body
      == page_with(a1_as_orphan, [preview_for(reply, "list", "null")])
    expect client("rae").get("/people/a1").body == page_with(a1_as_orphan, [])
  })
}

test "a page that's read during a commit is wholly from before it or after it" {
  with_orphans(() => {
    _ = upload_ops("T B>T a2>A b1>B")
    snapshot = send_assignments("a1>B")
    before = page_of("a1")
    replies = simulate(only: [], () => tasks.map_index(2, i => {
      if i == 0 { page_of("a1") } else { act("bo", snapshot, "commit") }
    }))

    expect replies[1].status() == 200 and before.int_at("pending.size") == 2
    after = page_with(before.json_at("pending.0.person"), [])
    expect replies[0].body == before.body or replies[0].body == after
  })
}

type Pick = Int where 0 <= it <= 7

// `assign` picks from those who may be assigned, and its manager from everyone. None withdraws.
type Proposal = list(SampleList) | assign(Pick, manager: Pick?)

// Some snapshots that are pending together, and which of them is committed.
data Round { proposals: [Proposal; 3], chosen: Pick }

fn picked(ids: Str, pick: Pick) -> Text? {
  choices = ids.words().list()
  if choices.is_empty() { none } else { choices[pick % choices.size] }
}

// Returns the new snapshot, or none if it's refused.
fn propose(proposal: Proposal) -> Reply? {
  reply = match proposal {
    :list(list) => upload(list.text())
    :assign(person, manager) => {
      orphans = "{ids_at("/people?provisional=true")} {ids_at("/people?assigned=true")}"
      id = try picked(orphans, person)
      send_assignments(
        if manager is some(pick) { "{id}>{try picked(ids_at("/people"), pick)}" } else { id }
      )
    }
  }

  if reply.status() == 422 { none } else { reply }
}

// Each active person's fields, as JSON.
fn fields_by_id() -> Map<Text, Text> {
  reply = client("rae").get("/people")
  Map.of_pairs(List.filled_by(reply.int_at("items.size"), i => {
    (reply.text_at("items.{i}.id"), reply.json_at("items.{i}"))
  }))
}

// The commit itself says what's right here, so this needs no model of repairs or assignments.
test "a snapshot's previews are just the changes that its commit then makes" (rounds: [Round; 3]) {
  set_time_limit(120s)
  with_server(() => {
    commit(upload("p0 p1>p0 p2>p7 p3>p7 p4>p2 p5>p4@Sales"))
    for round in rounds {
      snapshots = round.proposals.filter_map(proposal => propose(proposal))
      if snapshots.is_empty() { continue }
      chosen = snapshots[round.chosen % snapshots.size]
      before = fields_by_id()
      pages = Map.of(before.keys(), id => (id, page_of(id)))
      for id, fields in before {
        expect client("rae").get("/people/{id}").body == page_with(fields, [])
      }

      commit(if chosen.text_at("status") == "held" { approve(chosen) } else { chosen })
      after = fields_by_id()
      for id, page in pages {
        previews = List.filled_by(page.int_at("pending.size"), i => page.json_at("pending.{i}"))
        expect page.body == page_with(before[id], previews)

        shown = previews.filter(preview => preview.contains(chosen.text_at("id")))
        if after.get(id) == before[id] {
          expect shown.is_empty()
        } else {
          expect shown == [preview_for(chosen, chosen.text_at("kind"), after.get(id) else "null")]
        }
      }

      for id, fields in after { expect page_of(id).body == page_with(fields, []) }
    }
  })
}
