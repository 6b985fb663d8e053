// Links a record to the one above its dittos, which brings down both disagreements and rulings.

import ./above { Records }
import ./agreement { leading_value }
import ./codebook { Code }
import ./docket { Docket }
import ./entries { Entries }
import ./grouping { Grouping }
import ./questions { Question }

// Each of the row's cells is as it was typed, or else is what's ruled or read in the row above.
pub spec fn is_current(entries: Entries, groups: Grouping, docket: Docket, row: Int) -> Bool {
  every field: Int {
    entries.follows(row, field, ruled_in(groups, docket, row - 1, field))
  }
}

pub spec fn ruled_in(groups: Grouping, docket: Docket, row: Int, field: Int) -> Text? {
  (try docket.drafts.get(try groups.group_of.get(row))).decided.value(field)
}

pub spec fn has_row_above(entries: Entries, row: Int) -> Bool {
  entries.rows.get(row) is some(typed) and typed.index > 0
}

pub spec fn is_current_except_below(
  entries: Entries,
  groups: Grouping,
  docket: Docket,
  group: Int,
) -> Bool {
  every row: Int {
    is_current(entries, groups, docket, row)
      or (has_row_above(entries, row) and groups.group_of.get(row - 1) == group)
  }
}

// Has the dittos below a group's rows follow what's now ruled about it, and returns the groups
// whose rows changed.
pub fn follow_rulings(
  edit entries: Entries,
  groups: Grouping,
  docket: Docket,
  group: Size,
) -> List<Size> {
  claim entries.has_copies_of(old entries)
  claim every row, each in groups.group_of {
    result.has(each) or identical(entries.rows.get(row), (old entries).rows.get(row))
  }

  spec was_current = is_current_except_below(old entries, groups, docket, group)
  claim if was_current {
    every row: Int { is_current(entries, groups, docket, row) }
  }

  var changed = Set<Size>()
  rows = groups.members[group]
  for at, row in rows {
    invariant not was_current or every number: Int {
      is_current(entries, groups, docket, number)
        or (has_row_above(entries, number)
          and any later in at..rows.size { rows[later] == number - 1 })
    }

    invariant entries.has_copies_of(old entries)
    invariant every number, each in groups.group_of {
      changed.has(each) or identical(entries.rows.get(number), (old entries).rows.get(number))
    }

    var above = row
    loop {
      invariant not was_current or every number: Int {
        is_current(entries, groups, docket, number)
          or (has_row_above(entries, number)
            and (number == above + 1
              or any later in at + 1..rows.size { rows[later] == number - 1 }))
      }

      invariant entries.has_copies_of(old entries)
      invariant every number, each in groups.group_of {
        changed.has(each) or identical(entries.rows.get(number), (old entries).rows.get(number))
      }

      decided = docket.drafts[groups.group_of[above]].decided
      ruled = List.filled_by(entries.fields.size, field => decided.value(field))
      if not entries.reread(above + 1, ruled) { break }
      above += 1
      changed.add(groups.group_of[above])
    }
  }

  changed.keys()
}

// Leaves out the questions that only repeat a disagreement in the record above. They wait, since
// the ruling up there may settle them too.
pub fn without_echoes(
  entries: Entries,
  groups: Grouping,
  docket: Docket,
  take questions: List<Question>,
) -> List<Question> {
  claim result.is_empty() == (old questions).is_empty()

  // If the copies are in different orders, two questions can each be waiting for the other.
  if questions.any(
    each => not each.reason.is_doubt() and not is_echo(entries, groups, docket, each)
  ) {
    questions.retain(each => not is_echo(entries, groups, docket, each))
  }

  questions
}

fn is_echo(entries: Entries, groups: Grouping, docket: Docket, question: Question) -> Bool {
  if question.reason.is_doubt() or question.reason == :too_few_copies { return false }

  asked = docket.asked[question.id]
  var has_echo = false
  for field in asked.fields {
    values = asked.rows.map(row => entries.values(row)[field])
    above = disputed_above(entries, groups, docket, asked.rows, field)
    if values.all(value => above.has(value))
        or awaits_record_above(entries, groups, docket, asked.rows, field) {
      has_echo = true
    } else if values.any(value => value != values[0]) {
      return false
    }
  }

  has_echo
}

// Returns the values that are in dispute in the records above these rows' dittos.
fn disputed_above(
  entries: Entries,
  groups: Grouping,
  docket: Docket,
  rows: [Size],
  field: Int,
) -> List<Code> {
  var values = List<Code>()
  for row in rows {
    if not entries.rows[row].has_ditto(field) { continue }

    group = Records { entries, groups, docket }.above_in_copy(row) else continue
    if group != groups.group_of[row] and is_disputed(entries, docket, group, field) {
      values.append(groups.members[group].map(each => entries.values(each)[field]))
    }
  }

  values
}

// Whether the votes would settle a field but for an unfounded ditto, which a ruling above may mend.
// Under a skipped or discarded row, a ditto doesn't follow that ruling, so it only waits for a
// record that has no value to go by.
fn awaits_record_above(
  entries: Entries,
  groups: Grouping,
  docket: Docket,
  rows: [Size],
  field: Int,
) -> Bool {
  leading_value(entries, rows, field) is not none and rows.any(row => {
    if not entries.rows[row].is_unfounded(field) { return false }

    records = Records { entries, groups, docket }
    records.above_on_paper(row).groups.any(group => {
      group != groups.group_of[row]
        and is_disputed(entries, docket, group, field)
        and (records.above_in_copy(row) == group
          or leading_value(entries, groups.members[group], field) is none)
    })
  })
}

fn is_disputed(entries: Entries, docket: Docket, group: Size, field: Int) -> Bool {
  docket.drafts[group].questions.any(each => {
    not each.reason.is_doubt() and each.fields.has(entries.fields[field].name)
  })
}
