// Reads people's pages from the built server, with the most and largest snapshots pending.
import ./harness { ann_token, client, id_of, size, start, stop }
import ./requests { commit, upload }

const promoted = 31_416

// Uploads a file of nearly 16 MiB, in which just one person has a title. Returns its snapshot's id.
fn upload_title(title: Str) -> Text {
  var file = "id,name,department,manager_id,title\n"
  for row in 0..size {
    text = "{row}".pad_end(100, 'x')
    manager = if row == 0 { "" } else { id_of(row / 8) }
    file.add("{id_of(row)},{text},{text},{manager},{if row == promoted { title } else { "" }}\n")
  }

  upload(file).at("id").text()
}

// The snapshot and the title in each of a person's previews.
fn pending_titles(number: Int) -> List<(Text, Text)> {
  began = Clock.monotonic()
  page = client(ann_token).get("/people/{id_of(number)}").json()
  Log.line("page {Clock.monotonic() - began}")
  page.at("pending").items().map(preview => {
    (preview.at("snapshot_id").text(), preview.at("person").at("title").text())
  })
}

fn main() {
  server = start()
  commit(upload_title(""))

  var uploads = List<(Text, Text)>()
  for week in 0..10 {
    title = "Title {week}"
    uploads.push((upload_title(title), title))
  }

  if pending_titles(promoted) != uploads.reversed() { panic("the previews are wrong") }
  if not pending_titles(promoted + 1).is_empty() { panic("someone unchanged has a preview") }
  stop(server)
}
