// Compares the server with a plain model of snapshots, approvals and thresholds. The model is
// written from the documents, and shares no code with the server.
import server/scenarios { Reply, kill, start }
import ../main { token, with_server }
import ../samples { SampleList, team }
import ./steps {
  act, client, error_of, ids_at, is_active, report_of, reread, set_threshold, top_id, upload,
}

with scenarios

type Administrator = ann | bo
type Share = Int where it is 0 | 20 | 50 | 100

// A snapshot is the newest one, or else the one before that.
type Action =
  | upload(Administrator, SampleList)
  | approve(Administrator, is_newest: Bool)
  | commit(Administrator, is_newest: Bool)
  | discard(Administrator, is_newest: Bool)
  | set_sales_threshold(Administrator, Share)
  | restart(keeps_bo: Bool)

type Actions = List<Action> where it.size <= 24

data Upload {
  reply: Reply,
  by: Text,
  top: Text,
  departments: Map<Text, Text>,  // By person.
  report: Text,                  // As it was first shown.
  approvers: Set<Text> = Set(),
  ending: Text? = none,
}

data Office {
  top: Text? = none,
  departments: Map<Text, Text> = Map(),
  baseline: Map<Text, Text>? = none,
  ever_active: Set<Text> = Set(),
  uploads: List<Upload> = [],
  sales_threshold: Int? = none,
  raise: (Text, Int)? = none,
  has_bo: Bool = true,
}

fn Office.is_administrator(self, name: Str) -> Bool { name == "ann" or @has_bo }

fn Office.is_seconded(self, snapshot: Upload) -> Bool {
  snapshot.approvers.any(name => @is_administrator(name))
}

fn Office.threshold(self, department: Str) -> Int {
  if department == "Sales" { @sales_threshold else 20 } else { 20 }
}

fn people_in(departments: Map<Text, Text>, department: Str) -> List<Text> {
  departments.keys().filter(id => departments[id] == department)
}

// A department's hold, as its reason, departures and headcount.
fn Office.hold(self, snapshot: Upload, department: Str) -> Text? {
  staff = people_in(@departments, department)
  leavers = staff.count(id => not snapshot.departments.has(id))
  if staff.size > 0 and not snapshot.departments.values().has(department) {
    return "department_vanished {leavers}/{staff.size}"
  }

  if leavers * 100 > staff.size * @threshold(department) {
    return "departures_above_threshold {leavers}/{staff.size}"
  }

  first_staff = people_in(try @baseline, department)
  missing = first_staff.filter(id => not snapshot.departments.has(id))
  if missing.size * 100 > first_staff.size * @threshold(department)
      and missing.any(id => @departments.has(id)) {
    return "departures_add_up {missing.size}/{first_staff.size}"
  }

  none
}

fn Office.holds(self, snapshot: Upload) -> Set<Text> {
  var found = Set<Text>()
  if snapshot.ending is not none { return found }
  if @top is some(top) and top != snapshot.top { found.add("{top} to {snapshot.top}") }

  leavers = @departments.count((id, _) => not snapshot.departments.has(id))
  if leavers > 20 and leavers * 20 > @departments.size {
    found.add("company_departures {leavers}/{@departments.size}")
  }

  for department in ["Sales", "Staff"] {
    if @hold(snapshot, department) is some(hold) { found.add("{department} {hold}") }
  }

  found
}

// The holds in a reply, written as the model's are.
fn holds_in(reply: Reply) -> List<Text> {
  List.filled_by(reply.int_at("holds.size"), i => {
    reason = reply.text_at("holds.{i}.reason")
    if reason == "top_changed" {
      return "{reply.text_at("holds.{i}.from_id")} to {reply.text_at("holds.{i}.to_id")}"
    }

    share = "{reply.int_at("holds.{i}.departures")}/{reply.int_at("holds.{i}.headcount")}"
    if reason == "company_departures" { return "{reason} {share}" }
    "{reply.text_at("holds.{i}.department")} {reason} {share}"
  })
}

fn Office.status(self, snapshot: Upload) -> Text {
  if snapshot.ending is some(ending) { return ending }
  if @holds(snapshot).is_empty() or @is_seconded(snapshot) { "ready" } else { "held" }
}

fn Office.upload(edit self, name: Str, people: Str) {
  reply = upload(people, name)
  if @uploads.count(it => it.ending is none) == 10 {
    expect reply.status() == 409
    return
  }

  var departments = Map<Text, Text>()
  for word in people.words() {
    (line, department) = word.cut('@')
    departments[line.cut('>').0] = department else "Staff"
  }

  arrivals = departments.keys().filter(id => not @departments.has(id))
  expect reply.int_at("counts.hires") == arrivals.count(id => not @ever_active.has(id))
  expect reply.int_at("counts.rehires") == arrivals.count(id => @ever_active.has(id))
  expect reply.int_at("counts.departures") == @departments.count((id, _) => not departments.has(id))

  report = report_of(reply, name).body
  @uploads.push(Upload { reply, by: name, top: departments.keys()[0], departments, report })
}

fn Office.act_on(edit self, name: Str, step: Str, is_newest: Bool) {
  at = @uploads.size - if is_newest { 1 } else { 2 }
  snapshot = @uploads.get(at) else return
  reply = act(name, snapshot.reply, step)
  if snapshot.ending is some(ending) {
    expect error_of(reply) == "409 {ending}"
    return
  }

  if step == "approve" and name == snapshot.by {
    expect reply.status() == 403
    return
  }

  if step == "commit" and @status(snapshot) == "held" {
    expect error_of(reply) == "409 held"
    return
  }

  expect reply.status() == 200
  match step {
    "approve" => _ = @uploads[at].approvers.add(name)
    "discard" => @uploads[at].ending = "discarded"
    else => {
      if @baseline is none or @is_seconded(snapshot) { @baseline = snapshot.departments }
      @top = snapshot.top
      @departments = snapshot.departments
      @ever_active.extend(@departments.keys())
      @uploads[at].ending = "committed"
      for edit other in @uploads { other.ending = other.ending else "superseded" }
    }
  }
}

fn Office.set_sales_threshold(edit self, name: Str, percent: Int) {
  reply = set_threshold(name, percent)
  if @sales_threshold is none and not @departments.values().has("Sales") {
    expect reply.status() == 404
    return
  }

  current = @sales_threshold else 20
  is_seconded =
    @raise is some((by, asked)) and by != name and @is_administrator(by) and asked == percent
  applies = percent <= current or is_seconded
  @sales_threshold = if applies { percent } else { current }
  @raise = if applies { none } else { (name, percent) }
  expect reply.int_at("percent") == @sales_threshold
}

fn Office.take_action(edit self, action: Action) {
  match action {
    :restart(keeps_bo) => {
      @has_bo = keeps_bo
      kill()
      start(["ADMIN_TOKENS=ann:{token("ann")}" + if keeps_bo { ",bo:{token("bo")}" } else { "" }])
    }
    :upload(:bo, _)
        | :approve(:bo, _)
        | :commit(:bo, _)
        | :discard(:bo, _)
        | :set_sales_threshold(:bo, _) if not @has_bo =>
          expect client("bo").get("/snapshots").status() == 401
    :upload(by, list) => @upload(by.name, list.text())
    :approve(by, is_newest) => @act_on(by.name, "approve", is_newest)
    :commit(by, is_newest) => @act_on(by.name, "commit", is_newest)
    :discard(by, is_newest) => @act_on(by.name, "discard", is_newest)
    :set_sales_threshold(by, percent) => @set_sales_threshold(by.name, percent)
  }
}

fn Office.compare_holds(self, snapshot: Upload) {
  reply = reread(snapshot.reply)
  expect reply.text_at("status") == @status(snapshot)
  expect holds_in(reply).sorted() == @holds(snapshot).keys().sorted()
}

fn Office.compare_with_server(self) {
  expect ids_at("/people") == @departments.keys().sorted().join(" ")
  for id in @ever_active {
    expect client("rae").get("/people/{id}").status()
      == if @departments.has(id) { 200 } else { 410 }
  }

  for snapshot in @uploads.last_items(3) {
    status = @status(snapshot)
    @compare_holds(snapshot)
    report = report_of(snapshot.reply)
    if status is "discarded" | "superseded" {
      expect report.status() == 410
    } else {
      expect report.body == snapshot.report
    }
  }
}

test "the server agrees with a plain model of the office" (actions: Actions) {
  set_time_limit(120s)
  with_server(() => {
    var office = Office {}
    office.upload("ann", "p0" + team("p", 1, 5, "Sales", "p0"))
    office.act_on("ann", "commit", true)

    // One step now changes an answer: a lower threshold holds the first, and a raise frees the
    // second.
    for size in [4, 3] {
      office.upload("ann", "p0" + team("p", 1, size, "Sales", "p0"))
    }

    office.set_sales_threshold("bo", 50)
    for action in actions {
      office.take_action(action)
      office.compare_with_server()
    }
  })
}

// ## Runs of small changes, which is how departures add up

type Number = Int where 1 <= it <= 20

// `place` is a transfer, a rehire or no change. `pad` adds five made-up hires to Sales.
type Edit = remove(Number) | place(Number, is_in_sales: Bool) | pad | promote(Number)
type Edits = List<Edit> where it.size <= 4

// One week in five has a second approval.
data Week { edits: Edits, approval: Number }

// The directory as a list, with these edits and one more departure from Sales.
fn Office.edited(self, edits: [Edit]) -> Text {
  var departments = copy @departments, top = @top else panic("there has been a commit")
  if people_in(departments, "Sales").first() is some(id) { _ = departments.swap_remove(id) }
  for change in edits {
    match change {
      :remove(number) => _ = departments.swap_remove("p{number}")
      :place(number, is_in_sales) => departments["p{number}"] = if is_in_sales {
        "Sales"
      } else {
        "Staff"
      }
      :pad => for i in 0..5 { departments["x{@uploads.size}-{i}"] = "Sales" }
      :promote(number) => if number <= 5 { top = "p{number}" }
    }
  }

  top_department = departments.swap_remove(top) else "Staff"
  "{top}@{top_department} " + departments.map((id, name) => "{id}>{top}@{name}").join(" ")
}

test "no run of uploads lets one administrator shrink a department or replace the top" (
  weeks: [Week; 8],
) {
  set_time_limit(120s)
  with_server(() => {
    var office = Office {}
    office.upload("ann", "p0" + team("p", 1, 10, "Sales", "p0") + team("p", 11, 20, "Staff", "p0"))
    office.act_on("ann", "commit", true)
    var agreed = copy office.departments, agreed_top = top_id()
    for week in weeks {
      office.upload("ann", office.edited(week.edits))
      office.compare_holds(office.uploads[office.uploads.size - 1])
      is_approved = week.approval > 16
      if is_approved { office.act_on("bo", "approve", true) }
      office.act_on("ann", "commit", true)
      if is_approved { (agreed, agreed_top) = (office.departments, top_id()) }

      // This is the harm itself, and doesn't rest on the model's holds.
      active = ids_at("/people?limit=1000")
      expect top_id() == agreed_top
      for department in ["Sales", "Staff"] {
        staff = people_in(agreed, department)
        expect staff.count(id => active.words().has(id)) * 100 >= staff.size * 80
      }
    }
  })
}

// ## Losses that are spread over the whole company

// 20 people are 5% of 400, so these sizes are on both sides of where the two limits meet.
type Headcount = Int where 100 <= it <= 700
type Turnover = Int where 0 <= it <= 45

test "a list that's cut short is committed alone just if the company loses few people" (
  size: Headcount,
  lost: Turnover,
  hires: Turnover,
) {
  set_time_limit(120s)
  with_server(() => {
    var office = Office {}

    // The people are spread evenly over two departments, and so are those who are lost.
    office.upload(
      "ann",
      "T" + team("s", 1, size.ceil_div(2), "Sales") + team("p", 1, size / 2, "Staff"),
    )
    office.act_on("ann", "commit", true)
    left = size - lost
    kept = "T" + team("s", 1, left.ceil_div(2), "Sales") + team("p", 1, left / 2, "Staff")
    office.upload("ann", kept + team("x", 1, hires, "Sales"))
    office.compare_holds(office.uploads[1])
    office.act_on("ann", "commit", true)

    // This is the harm itself, and doesn't rest on the model's holds.
    if lost > 20 and lost * 100 > (size + 1) * 5 { expect is_active("p{size / 2}") }
  })
}
