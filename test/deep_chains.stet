// Commits one chain of 50,000 people to the built server, and then the same chain upside down.
import ./files { file_for, last, rising_chain }
import ./harness { size, start, stop }
import ./requests { chain_size, sync }

fn main() {
  server = start()
  _ = sync(file_for(1, i => (i, if i == 0 { none } else { i - 1 })), "ready", [("hires", size)])
  _ = sync(rising_chain(2), "held", [("moves", size)])
  if chain_size(0) != last { panic("the chain is wrong") }
  stop(server)
}
