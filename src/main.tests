// Runs the real server on a simulated network, disk and clock. The tests here are about every
// route at once. Each subject has a file in scenes/, and scenes/steps.tests has what those share.
import server/access_test { Customer }
import server/request_search
import server/scenarios { anonymous }
import ./scenes/steps {
  act, approve, client, commit, company, report_of, send_assignments, set_threshold, upload,
}

with scenarios

// Ann and Bo are administrators, and Rae is a reader.
pub fn with_server(scene: fn()) { with_files([], scene) }

pub fn with_files(files: [(Str, [u8])], scene: fn()) {
  admins = "ADMIN_TOKENS=ann:{token("ann")},bo:{token("bo")}"
  scenarios.run(main, settings: [admins, "READER_TOKENS=rae:{token("rae")}"], files: files, scene)
}

pub fn token(name: Str) -> Text { "{name}-0123456789abcdef" }

test "the directory is only for those who have a token" {
  with_server(() => {
    expect anonymous().get("/people/ceo").status() == 401
    expect client("eve").get("/people/ceo").status() == 401
    expect client("rae").get("/people/ceo").status() == 404
    expect client("ann").get("/people/ceo").status() == 404
  })
}

// Passes through each state of a snapshot, so that the two tests below find a request for every
// route, including any that's added later.
fn set_up_office(name: Str) -> Customer {
  for people in ["{company} {name}>vp@{name}", "{company} {name}>gone"] {
    commit(approve(upload(people)))
  }

  assignment = send_assignments("{name}>lead")
  commit(assignment)
  _ = report_of(assignment)
  _ = send_assignments(name)
  _ = act("ann", upload("ceo"), "discard")
  _ = upload("ceo {name}>ceo")
  _ = set_threshold("ann", 30)
  for path in ["/people/{name}", "/people/{name}/chain", "/thresholds/Sales"] {
    _ = client("ann").get(path)
  }

  Customer {
    people: [client("ann"), client("bo"), client("rae")],
    refused: [(client("rae"), "/* except /directory /people/* /healthz")],
  }
}

test "a reader can only read the directory, and a stranger can't even do that" {
  set_time_limit(5m)
  access_test.run(with_server, set_up_office, [:shared("/*")])
}

// This sends thousands of generated requests, and fails if one breaks a rule in rules.stet, causes
// a panic or gets a 500.
test "no sequence of requests breaks a rule" (seed: request_search.Seed) {
  request_search.run(with_server, seed, set_up_office)
}
