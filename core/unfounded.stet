// Says which dittos are unfounded: those that a skipped, discarded or outvoted row has given a
// value that the kept record above doesn't have. They don't help to settle their fields.

import ./above { Records }
import ./agreement { leading_value }

// Returns the fields in which a row's ditto is unfounded.
pub fn unfounded_in(records: Records, row: Size) -> List<Size> {
  dittos = records.entries.rows[row].dittos
  fields = dittos.filter_map(ditto => if ditto.value is none { none } else { ditto.field })
  if fields.is_empty() { return fields }

  above = records.above_on_paper(row)
  if above.groups.is_empty() or above.has_more { return fields }
  fields.filter(field => not above.groups.all(group => has_value(records, group, row, field)))
}

// Whether a record has the value of a row's ditto. Limits and queries play no part, since they
// mustn't change what else is asked. Nor does whether another copy's dittos are unfounded, since
// copies in different orders could then each depend on the other.
fn has_value(records: Records, group: Size, row: Size, field: Size) -> Bool {
  entries = records.entries
  if records.docket.drafts.get(group) is some(draft) and draft.decided.value(field) is some(ruled) {
    rules = entries.fields[field]
    cell = entries.rows[row].cells[field]
    return cell == ruled or rules.meaning(cell) == rules.meaning(ruled)
  }

  (rows, value) = (records.groups.members[group], entries.values(row)[field])
  if repeats_unfounded(records, row, field) {
    writers = rows.filter(each => {
      entries.values(each)[field] == value and not entries.rows[each].repeats_above(field)
    })

    if not entries.has_enough_typists(writers) { return false }
  }

  if rows.all(each => entries.values(each)[field] == value) { return true }

  // While the vote is open, a typist's own row hasn't been outvoted.
  if leading_value(entries, rows, field) is some(leader) {
    leader == value
  } else {
    records.above_in_copy(row) == group
  }
}

fn repeats_unfounded(records: Records, row: Size, field: Size) -> Bool {
  records.kept_row_above(row) is some(above)
    and records.entries.rows[above].is_unfounded(field)
    and records.entries.values(above)[field] == records.entries.values(row)[field]
}
