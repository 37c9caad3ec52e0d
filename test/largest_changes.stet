// Takes a list that changes every field of 50,000 people through the built server.
import ./harness { id_of, restart, size, start, stop }
import ./requests { report_of, sync }

// A file of 16,399,979 bytes, in which everyone has the same details.
fn uniform_file(letter: Str, manager: Str) -> Text {
  var file = "id,name,department,manager_id,title,email\r\n"
  for row in 0..size {
    file.add("{id_of(row)},{letter.repeat(190)},{letter.upper_ascii()},")
    file.add("{if row == 0 { "" } else { manager }},{letter},{letter}\r\n")
  }

  file
}

fn main() {
  var server = start()
  _ = sync(uniform_file("a", id_of(0)), "ready", [("hires", size)])
  id = sync(uniform_file("b", "x".repeat(64)), "held", [
    ("moves", 1),
    ("updates", 199_999),
    ("provisional", 49_999),
  ])

  report = report_of(id).body
  restart(edit server)
  if report_of(id).body != report { panic("the report has changed") }
  stop(server)
}
