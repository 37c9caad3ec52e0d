// On the built server, Ann alone can take a fifth of each of 5,000 departments, in steps of under
// 5% of the company, and no more.
import ./files { rising_chain }
import ./harness { id_of, size, start, stop }
import ./requests { commit, sync, upload }

// A file of departments of ten people. Those among the first `cut` rows keep just their first
// `staff`.
fn file_of_departments(staff: Int, cut: Int = size) -> Text {
  var file = "id,name,department,manager_id\n"
  for row in 0..size {
    if row < cut and row % 10 >= staff { continue }
    department = (row / 10).zero_pad(190)
    file.add("{id_of(row)},N,{department},{if row == 0 { "" } else { id_of(0) }}\n")
  }

  file
}

fn main() {
  server = start()

  // Bo's approval of the second list replaces the whole baseline.
  _ = sync(rising_chain(1), "ready", [("hires", size)])
  _ = sync(file_of_departments(10), "held", [("people", size)])
  for step in 1..=5 {
    commit(upload(file_of_departments(8, cut: size * step / 5)).at("id").text())
  }

  reply = upload(file_of_departments(7))
  reasons = reply.at("holds").items().map(hold => hold.at("reason").text())
  expected = [Text("company_departures")] + List.filled(size / 10, Text("departures_add_up"))
  if reasons != expected { panic("the holds are wrong") }
  stop(server)
}
