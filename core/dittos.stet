// Keeps the rows' dittos up to date: what each stands for, and whether it's unfounded.
//
// `Records` only lends its parts for reading, so this module, which edits the entries, takes the
// three apart.

import ./above { Records }
import ./docket { Docket }
import ./entries { Entries }
import ./grouping { Grouping }
import ./unfounded { unfounded_in }

// Each of the row's cells is as it was typed, or else is what's ruled or read in the row above.
pub spec fn is_current(entries: Entries, groups: Grouping, docket: Docket, row: Int) -> Bool {
  every field: Int {
    entries.follows(row, field, ruled_in(groups, docket, row - 1, field))
  }
}

pub spec fn ruled_in(groups: Grouping, docket: Docket, row: Int, field: Int) -> Text? {
  (try docket.drafts.get(try groups.group_of.get(row))).decided.value(field)
}

pub spec fn has_row_above(entries: Entries, row: Int) -> Bool {
  entries.rows.get(row) is some(typed) and typed.index > 0
}

pub spec fn is_current_except_below(
  entries: Entries,
  groups: Grouping,
  docket: Docket,
  group: Int,
) -> Bool {
  every row: Int {
    is_current(entries, groups, docket, row)
      or (has_row_above(entries, row) and groups.group_of.get(row - 1) == group)
  }
}

// Has the dittos below a group's rows follow what's now ruled about it, and returns the groups
// whose rows changed.
pub fn follow_rulings(
  edit entries: Entries,
  groups: Grouping,
  docket: Docket,
  group: Size,
) -> List<Size> {
  claim entries.has_copies_of(old entries)
  claim every row, each in groups.group_of {
    result.has(each) or identical(entries.rows.get(row), (old entries).rows.get(row))
  }

  spec was_current = is_current_except_below(old entries, groups, docket, group)
  claim if was_current {
    every row: Int { is_current(entries, groups, docket, row) }
  }

  var changed = Set<Size>()
  rows = groups.members[group]
  for at, row in rows {
    invariant not was_current or every number: Int {
      is_current(entries, groups, docket, number)
        or (has_row_above(entries, number)
          and any later in at..rows.size { rows[later] == number - 1 })
    }

    invariant entries.has_copies_of(old entries)
    invariant every number, each in groups.group_of {
      changed.has(each) or identical(entries.rows.get(number), (old entries).rows.get(number))
    }

    var above = row
    loop {
      invariant not was_current or every number: Int {
        is_current(entries, groups, docket, number)
          or (has_row_above(entries, number)
            and (number == above + 1
              or any later in at + 1..rows.size { rows[later] == number - 1 }))
      }

      invariant entries.has_copies_of(old entries)
      invariant every number, each in groups.group_of {
        changed.has(each) or identical(entries.rows.get(number), (old entries).rows.get(number))
      }

      decided = docket.drafts[groups.group_of[above]].decided
      ruled = List.filled_by(entries.fields.size, field => decided.value(field))
      if not entries.reread(above + 1, ruled) { break }
      above += 1
      changed.add(groups.group_of[above])
    }
  }

  changed.keys()
}

// Notes which dittos are unfounded in these rows, which are in order, and in those below that
// repeat them. Returns the groups whose rows changed.
pub fn review_unfounded(
  edit entries: Entries,
  groups: Grouping,
  docket: Docket,
  rows: [Size],
) -> List<Size> {
  claim entries.has_copies_of(old entries) and entries.has_cells_of(old entries)
  claim every row, each in groups.group_of {
    result.has(each) or identical(entries.rows.get(row), (old entries).rows.get(row))
  }

  var changed = Set<Size>()
  for first in rows {
    invariant every number, each in groups.group_of {
      changed.has(each) or identical(entries.rows.get(number), (old entries).rows.get(number))
    }

    var row = first
    while entries.note_unfounded(row, unfounded_in(Records { entries, groups, docket }, row)) {
      changed.add(groups.group_of[row])
      row = Records { entries, groups, docket }.kept_row_below(row) else break
    }
  }

  changed.keys()
}
