// Sends the built server the largest requests for assignments, good and bad, and then ends them
// all.
import web
import ./files { all_orphaned, last, rising_chain }
import ./harness { ann_token, client, id_of, size, start, stop }
import ./requests { assign, assignments, chain_size, sync }

const top = last

fn expect_refusal(body: Str, status: Int, problems: Int) {
  request = web.Request { method: "POST", body: :bytes("application/json", body) }
  :response(reply) = client(ann_token).send("/assignments", request) else panic("there's no reply")
  if reply.status != status { panic("the refusal's status is wrong") }
  if status == 422 and reply.json().at("problems").items().count() != problems {
    panic("the problems are wrong")
  }
}

// The orphan before this one, or `before_first` for the first.
fn previous(number: Int, before_first: Int) -> Int {
  if number == 1 { before_first } else if number - 1 == top { number - 2 } else { number - 1 }
}

fn main() {
  server = start()
  file = all_orphaned(1)
  _ = sync(rising_chain(1), "ready", [("hires", size)])
  _ = sync(file, "held", [("provisional", last)])

  orphans = List.filled_by(size, i => i + 1).filter(number => number != top)
  expect_refusal(assignments(orphans + [top, 0], _ => top), 400, 0)
  expect_refusal(assignments(orphans + [top], _ => top), 422, 1)

  // One loop of them all, and then one chain.
  expect_refusal(assignments(orphans, it => previous(it, size)), 422, 100)
  assign(assignments(orphans, it => previous(it, top)), orphans.size)
  if chain_size(size) != orphans.size { panic("the assigned chain is wrong") }

  // The same file keeps them all, and one that names another missing manager ends them all.
  _ = sync(file, "ready", [("moves", 0), ("provisional", 0), ("unassigned", 0)])
  _ = sync(file.replace(",{id_of(0)}\n", ",gone\n"), "ready", [("unassigned", orphans.size)])
  stop(server)
}
