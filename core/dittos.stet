// Links a record to the one above its dittos, which brings down both disagreements and rulings.

import ./codebook { Code }
import ./docket { Docket }
import ./entries { Entries }
import ./grouping { Grouping }
import ./questions { Question }

// Has the dittos below a group's rows follow what's now ruled about it, and returns the groups
// whose rows changed.
pub fn follow_rulings(
  edit entries: Entries,
  groups: Grouping,
  docket: Docket,
  group: Size,
) -> List<Size> {
  claim entries.has_copies_of(old entries)
  claim every row, each in groups.group_of {
    result.has(each) or identical(entries.rows.get(row), (old entries).rows.get(row))
  }

  var changed = Set<Size>()
  for row in groups.members[group] {
    invariant entries.has_copies_of(old entries)
    invariant every number, each in groups.group_of {
      changed.has(each) or identical(entries.rows.get(number), (old entries).rows.get(number))
    }

    var above = row
    loop {
      invariant entries.has_copies_of(old entries)
      invariant every number, each in groups.group_of {
        changed.has(each) or identical(entries.rows.get(number), (old entries).rows.get(number))
      }

      decided = docket.drafts[groups.group_of[above]].decided
      ruled = List.filled_by(entries.fields.size, field => decided.value(field))
      if not entries.reread(above + 1, ruled) { break }
      above += 1
      changed.add(groups.group_of[above])
    }
  }

  changed.keys()
}

// Leaves out the questions that only repeat a disagreement in the record above. They wait, since
// the ruling up there may settle them too.
pub fn without_echoes(
  entries: Entries,
  groups: Grouping,
  docket: Docket,
  take questions: List<Question>,
) -> List<Question> {
  claim result.is_empty() == (old questions).is_empty()

  // If the copies are in different orders, two questions can each be waiting for the other.
  if questions.any(
    each => not each.reason.is_doubt() and not is_echo(entries, groups, docket, each)
  ) {
    questions.retain(each => not is_echo(entries, groups, docket, each))
  }

  questions
}

fn is_echo(entries: Entries, groups: Grouping, docket: Docket, question: Question) -> Bool {
  if question.reason.is_doubt() or question.reason == :too_few_copies { return false }

  asked = docket.asked[question.id]
  var has_echo = false
  for field in asked.fields {
    values = asked.rows.map(row => entries.values(row)[field])
    above = disputed_above(entries, groups, docket, asked.rows, field)
    if values.all(value => above.has(value)) {
      has_echo = true
    } else if values.any(value => value != values[0]) {
      return false
    }
  }

  has_echo
}

// Returns the values that are in dispute in the records above these rows' dittos.
fn disputed_above(
  entries: Entries,
  groups: Grouping,
  docket: Docket,
  rows: [Size],
  field: Int,
) -> List<Code> {
  var values = List<Code>()
  for row in rows {
    if not entries.rows[row].has_ditto(field) or rows.has(Size(row - 1)) { continue }

    is_disputed = docket.drafts[groups.group_of[row - 1]].questions.any(each => {
      not each.reason.is_doubt() and each.fields.has(entries.fields[field].name)
    })

    if is_disputed {
      values.append(groups.with_row(row - 1).map(each => entries.values(each)[field]))
    }
  }

  values
}
