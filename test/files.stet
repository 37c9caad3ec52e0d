// The largest staff lists, which several scripts upload.
import ./harness { id_of, size }

pub const last = size - 1

// A file of nearly 16 MiB. Everyone's name and department change with the week, and `line_of` gives
// each row's number and its manager's.
pub fn file_for(week: Int, line_of: fn(Int) -> (Int, Int?)) -> Text {
  var file = "id,name,department,manager_id\n"
  for row in 0..size {
    (number, manager) = line_of(row)
    text = "{week}-{number}".pad_end(100, 'x')
    file.add("{id_of(number)},{text},{text},{if manager is some(it) { id_of(it) } else { "" }}\n")
  }

  file
}

// One chain of everybody, from 0 at the bottom to `last` at the top.
pub fn rising_chain(week: Int) -> Text {
  file_for(week, i => (i, if i == last { none } else { i + 1 }))
}

// The list after a rising chain, when 0 has left and is named as everyone's manager. It has the
// numbers from 1 to `size`, who are all orphans but `last`.
pub fn all_orphaned(week: Int) -> Text {
  file_for(week, i => (i + 1, if i + 1 == last { none } else { 0 }))
}
