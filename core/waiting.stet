// Holds back the questions that a ruling on the record above may settle, so that one slip above
// dittos is asked once.

import ./above { Records }
import ./agreement { leading_value }
import ./codebook { Code }
import ./questions { Question }

pub fn without_waiting(records: Records, take questions: List<Question>) -> List<Question> {
  claim result.is_empty() == (old questions).is_empty()

  // If the copies are in different orders, two questions can each be waiting for the other.
  if questions.any(each => not each.reason.is_doubt() and not must_wait(records, each)) {
    questions.retain(each => not must_wait(records, each))
  }

  questions
}

// A question waits if some of its fields depend on the record above, and its rows agree in the
// rest.
fn must_wait(records: Records, question: Question) -> Bool {
  if question.reason.is_doubt() or question.reason == :too_few_copies { return false }

  asked = records.docket.asked[question.id]
  var depends_on_above = false
  for field in asked.fields {
    values = asked.rows.map(row => records.entries.values(row)[field])
    disputed = disputed_above(records, asked.rows, field)
    is_echo = values.all(value => disputed.has(value))
    if is_echo or awaits_record_above(records, asked.rows, field) {
      depends_on_above = true
    } else if values.any(value => value != values[0]) {
      return false
    }
  }

  depends_on_above
}

// Returns the values that are in dispute in the records above these rows' dittos.
fn disputed_above(records: Records, rows: [Size], field: Int) -> List<Code> {
  var values = List<Code>()
  for row in rows {
    if not records.entries.rows[row].repeats_above(field) { continue }

    group = records.above_in_copy(row) else continue
    if group != records.groups.group_of[row] and is_disputed(records, group, field) {
      values.append(records.groups.members[group].map(each => records.entries.values(each)[field]))
    }
  }

  values
}

// Whether the votes would settle a field but for an unfounded ditto, which a ruling above may mend.
// Under a skipped or discarded row, a ditto doesn't follow that ruling, so it only waits for a
// record that has no value to go by.
fn awaits_record_above(records: Records, rows: [Size], field: Int) -> Bool {
  leading_value(records.entries, rows, field) is not none and rows.any(row => {
    if not records.entries.rows[row].is_unfounded(field) { return false }

    records.above_on_paper(row).groups.any(group => {
      group != records.groups.group_of[row]
        and is_disputed(records, group, field)
        and (records.above_in_copy(row) == group
          or leading_value(records.entries, records.groups.members[group], field) is none)
    })
  })
}

fn is_disputed(records: Records, group: Size, field: Int) -> Bool {
  records.docket.drafts[group].questions.any(each => {
    not each.reason.is_doubt() and each.fields.has(records.entries.fields[field].name)
  })
}
