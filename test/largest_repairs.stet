// Has the built server repair everyone's line at once, in the ways that make for the longest
// searches.
import ./files { all_orphaned, file_for, last, rising_chain }
import ./harness { restart, size, start, stop }
import ./requests { chain_size, sync }

fn main() {
  var server = start()
  _ = sync(rising_chain(1), "ready", [("hires", size)])

  // All but the top are replaced, by people whose listed managers are those who leave.
  _ = sync(file_for(2, i => if i == last { (i, none) } else { (size + i, i) }), "held", [
    ("departures", last),
    ("provisional", last),
  ])

  // The commit is really on the disk, and so are those who left.
  restart(edit server)
  if chain_size(size) != 1 { panic("the last commit is lost") }
  _ = sync(file_for(3, i => (i, if i == 0 { none } else { i / 8 })), "held", [("rehires", last)])

  // Each orphan's search starts below all those who were repaired before.
  _ = sync(rising_chain(4), "held", [("people", size)])
  _ = sync(all_orphaned(4), "held", [("provisional", last)])
  if chain_size(1) != last - 1 { panic("the repaired chain is wrong") }
  stop(server)
}
