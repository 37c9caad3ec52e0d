// Reading and filtering the directory.
import server/scenarios
import ../main { with_server }
import ./steps {
  act, client, commit, company, error_of, ids_at, ids_in, reread, send_assignments, upload,
  with_orphans,
}

with scenarios

test "a reader can browse the tree" {
  with_server(() => {
    rae = client("rae")
    expect rae.get("/directory").body == `{"version":0,"people":0,"provisional":0,"top_id":null}`
    commit(upload(company + " x/1>gone@Sales"))
    expect rae.get("/directory").body == `{"version":1,"people":8,"provisional":1,"top_id":"ceo"}`
    expect ids_at("/people/a/chain", "managers") == "lead vp ceo"
    expect ids_at("/people/x%2F1/chain", "managers") == "ceo"
    expect ids_at("/people/ceo/chain", "managers") == ""

    expect ids_at("/people?department=Staff") == "ceo vp"
    expect ids_at("/people?manager_id=ceo") == "vp x/1"
    expect ids_at("/people?manager_id=ceo&department=Sales") == "x/1"
    expect ids_at("/people?manager_id=ceo&provisional=false") == "vp"
    expect ids_at("/people?provisional=true") == "x/1"
    expect ids_at("/people?listed_manager_id=gone") == "x/1"
    expect ids_at("/people?listed_manager_id=ceo") == "vp"
    expect ids_at("/people?listed_manager_id=gone&manager_id=ceo") == "x/1"
    expect ids_at("/people?listed_manager_id=gone&department=Staff") == ""
    expect ids_at("/people?limit=5") == "a b c ceo d"
    expect ids_at("/people?from={rae.get("/people?limit=5").text_at("next")}") == "lead vp x/1"

    commit(upload(company))
    expect error_of(rae.get("/people/x%2F1")) == "410 departed"
    expect ids_at("/people?provisional=true") == ""
  })
}

test "the filter for assigned people combines with the others" {
  with_orphans(() => {
    commit(send_assignments("a1>B"))
    for (query, ids) in [
      ("assigned=true", "a1"),
      ("assigned=false", "B T a2 b1 c"),
      ("assigned=true&manager_id=B", "a1"),
      ("assigned=false&manager_id=B", "b1"),
      ("assigned=false&listed_manager_id=A", "a2"),
      ("assigned=true&listed_manager_id=B", ""),
      ("assigned=true&provisional=true", ""),
      ("assigned=true&department=Sales", ""),
    ] {
      expect ids_at("/people?{query}") == ids
    }
  })
}

test "a misspelled or empty filter is refused, and doesn't give everyone" {
  with_server(() => {
    commit(upload("T@Ops M>T@Ops a>M@Ops"))
    caller = client(each("ann", "rae"))
    for query in ["manager=M", "manager_id=", "provisional=", "department=Ops&departmnet=Sales"] {
      expect error_of(caller.get("/people?{query}")) == "400 bad_request"
    }

    for (query, ids) in [
      ("?manager_id=M", "a"),
      ("?manager_id=nobody", ""),
      ("", "M T a"),
      ("?from=&limit=10", "M T a"),
    ] {
      expect ids_in(caller.get("/people{query}"), "items") == ids
    }
  })
}

// Each of these leaves someone out.
const filters: List<(Text, Text)> = [
  ("department", "Sales"),
  ("manager_id", "lead"),
  ("listed_manager_id", "lead"),
  ("provisional", "true"),
  ("assigned", "true"),
]

// Ways to get a filter wrong, which include dropping or doubling each letter of its name.
fn slips(name: Str, value: Str) -> List<Text> {
  var found: List<Text> = [
    name,
    "{name}=",
    "={value}",
    "{name}%3D{value}",
    "{name}={value}&{name}=",
  ]
  for wrong in [name.upper_ascii(), "?{name}", "{name}[]", "{name}+", "{name}%ff", "{name}%zz"] {
    found.push("{wrong}={value}")
  }

  for at in 0..name.size {
    found.push("{name[..at]}{name[at + 1..]}={value}")
    found.push("{name[..at + 1]}{name[at..]}={value}")
  }

  found
}

test "no filter is ever ignored: it narrows the list or is refused" {
  with_server(() => {
    commit(upload(company))
    everyone = ids_at("/people")
    (before, after) = each(("", ""), ("limit=50&", ""), ("&", "&from="))
    for (name, value) in filters {
      for spelling in [Text(name), name.replace("e", "%65")] {
        expect ids_at("/people?{before}{spelling}={value}{after}") != everyone
      }

      for slip in slips(name, value) {
        expect error_of(client("rae").get("/people?{before}{slip}{after}")) == "400 bad_request"
      }
    }
  })
}

// All that Rae is told about everyone, including a hire, a former employee and a stranger.
fn readers_view() -> List<Text> {
  var paths: List<Text> = ["/directory", "/people", "/people?provisional=true", "/snapshots"]
  for id in ["ceo", "lead", "a", "d", "hire", "nobody"] {
    paths.append(["/people/{id}", "/people/{id}/chain", "/people?manager_id={id}"])
  }

  for department in ["Sales", "New"] {
    paths.append(["/people?department={department}", "/thresholds/{department}"])
  }

  paths.map(path => {
    reply = client("rae").get(path)
    "{path} {reply.status()} {reply.body}"
  })
}

test "a reader learns nothing of a snapshot until it's committed" {
  with_server(() => {
    commit(upload(company))
    commit(upload(company.replace(" d>lead@Sales", "")))
    before = readers_view()
    snapshot = upload("ceo vp>ceo a>lead@New d>vp hire>a@New")
    expect readers_view() == before
    for step in ["approve", "discard"] {
      expect act("bo", snapshot, step).status() == 200
      expect readers_view() == before
      expect reread(snapshot, "rae").body == client("rae").get("/snapshots/nothing").body
    }
  })
}
