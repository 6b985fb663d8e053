// Tries marks on arbitrary copies.

import transcriptions { Field, Transcription, compare }
import ./jobs { Job, columns }

// The copies have different lengths, so that what's in their cells doesn't decide their order.
fn Job.uneven_copies(self) -> List<Transcription> {
  var copies = @copies()
  for at, edit each in copies { each.rows.grow_to(4 + 2 * at, ["y", "y", "{at}"]) }
  copies
}

test "in aligning, a marked key counts as a blank one does" (job: Job, is_key: [Bool; 3]) {
  // Every field has the mark, but it's only typed in the keys.
  fields = List.filled_by(4, at => {
    Field { name: columns[at], is_key: is_key.get(at) == true, marks: ["?"] }
  })

  var marked = job.uneven_copies(), blanked = job.uneven_copies()
  for number, each in job.uneven_copies() {
    for index, cells in each.rows {
      for at, cell in cells {
        if is_key.get(at) != true or cell.lower_ascii() != "x" { continue }
        marked[number].rows[index][at] = "?"
        blanked[number].rows[index][at] = ""
      }
    }
  }

  (first, second) = (compare(fields, marked), compare(fields, blanked))
  for id in job.ids() { expect first.aligned_with(id) == second.aligned_with(id) }
}
