// Which files are accepted, and what an upload is told.
import json
import server/scenarios
import ../main { with_server }
import ../samples { file_of, team }
import ./steps { client, commit, company, error_of, report_of, reread, upload, upload_file }

with scenarios

test "an upload is described, and changes nobody" {
  with_server(() => {
    reply = upload(company)
    expect reply.status() == 201 and reply.text_at("status") == "ready"
    expect reply.int_at("counts.hires") == 7 and reply.text_at("uploaded.by") == "ann"
    expect reply.text_at("kind") == "list"

    expect reread(reply, "bo").body == reply.body
    expect report_of(reply, "bo").json_at("hires.1")
      == `{"id":"vp","name":"VP","department":"Staff","manager_id":"ceo"}`
    expect client("rae").get("/people/ceo").status() == 404
  })
}

test "a bad file is refused with its problems, and isn't kept" {
  with_server(() => {
    reply = upload("ceo a>ceo a>ceo")
    expect error_of(reply) == "422 bad_staff_list"
    expect reply.json_at("problems") == `[{"line":4,"reason":"a is listed more than once"}]`
    expect error_of(upload("ceo a>b b>a")) == "422 bad_staff_list"
    expect error_of(upload_file("")) == "422 bad_staff_list"
    expect client("ann").get("/snapshots").int_at("items.size") == 0
  })
}

test "two ditto marks don't make a listed person leave" {
  with_server(() => {
    commit(upload("T@Ops A>T@Ops B>T@Ops C>T@Ops D>T@Ops"))
    file = """
      id,name,department,manager_id,notes
      T,Tia,Ops,,
      A,A,Ops,T,part time
      B,B,Ops,T,"
      C,C,Ops,T,"
      D,D,Ops,T,

      """
    reply = upload_file(file)
    expect error_of(reply) == "422 bad_staff_list"
    expect reply.int_at("problems.size") == 1 and reply.int_at("problems.0.line") == 4
    expect client("ann").get("/snapshots").int_at("items.size") == 1
  })
}

test "each bad row gets just its first problem, on the line where it begins" {
  with_server(() => {
    file = """
      id,name,department,manager_id
      T,T,Ops,
      a\u{200b},A,Ops,T\u{2060}
      b\u{200b},"B,Ops,T
      c,C",Ops,T
      d,,Ops,T

      """
    problems = [
      `{"line":3,"reason":"id has the invisible character U+200B"}`,
      `{"line":4,"reason":"a quote may have swallowed a row, since a cell has a line break and a row's commas"}`,
      `{"line":6,"reason":"name must have 1 to 200 bytes"}`,
    ]

    reply = upload_file(file)
    expect error_of(reply) == "422 bad_staff_list"
    expect reply.json_at("problems") == "[{problems.join(",")}]"
  })
}

test "a list that has lost the top person's row doesn't put an orphan in their place" {
  with_server(() => {
    staff = "{company} e>vp f>vp g>vp"
    commit(upload("{staff} intern>a"))
    commit(upload("{staff} intern"))
    expect client("rae").get("/people/intern").text_at("manager_id") == "a"
    expect upload("{staff.trim_prefix("ceo ")} intern").status() == 422
  })
}

test "a department that no route could name is refused" {
  with_server(() => {
    expect client("ann").get("/thresholds/Field%0ASales").status() == 400
    file = file_of("ceo") + "a,Al,\"Field\nSales\",ceo\n"
    expect upload_file(file).status() == 422
  })
}

test "an id or a department is accepted just if the routes can name it" {
  set_time_limit(120s)
  pieces = ["", "a", ".", "..", "/", "\\", ";", "%2e", "?#", "é", "a b", "a\tb", "\u{0}", "\u{7f}"]
  first = pieces[each(1..pieces.size)]
  with_server(() => {
    ann = client("ann")
    var file = file_of("ceo"), accepted = Set<Text>()
    for text in pieces.flat_map(second => pieces.map(third => "{first}{second}{third}")) {
      if ann.get("/people/{text.percent_encode()}").status() == 404 {
        accepted.add(text)
        continue
      }

      for row in ["{text},Al,Sales,ceo\n", "al,Al,{text},ceo\n"] {
        expect upload_file(file + row).status() == 422
      }
    }

    for text in accepted { file.add("{text},Al,{text},ceo\n") }
    snapshot = upload_file(file)
    commit(reread(snapshot))
    for text in accepted {
      expect ann.get("/people/{text.percent_encode()}").text_at("id") == text
      expect ann.get("/thresholds/{text.percent_encode()}").text_at("department") == text
    }
  })
}

test "an invisible character in an id doesn't make a departure and a hire" {
  with_server(() => {
    people = "T@Ops" + team("p", 0, 9, "Ops")
    commit(upload(people))
    file = file_of(people)
    for (from, to, line, reason) in [
      ("p9,", "p9\u{200b},", 12, "id has the invisible character U+200B"),
      ("p9,", "\u{feff}p9,", 12, "id has the invisible character U+FEFF"),
      ("P0,Ops,T", "P0,Ops,T\u{2060}", 3, "manager_id has the invisible character U+2060"),
    ] {
      reply = upload_file(file.replace(from, to))
      expect error_of(reply) == "422 bad_staff_list"
      expect reply.json_at("problems")
        == "[{json.object().put("line", line).put("reason", reason).finish()}]"
    }

    expect client("ann").get("/snapshots").int_at("items.size") == 1
    reply = upload_file("\u{feff}" + file.replace("P9", "P\u{200c}9"))
    expect reply.int_at("counts.updates") == 1 and reply.int_at("counts.departures") == 0
  })
}
