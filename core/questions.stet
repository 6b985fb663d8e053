// Words a dispute as a question for the referee.

import xxh
import ./agreement { Reason, usual_spelling }
import ./entries { Entries, RowId }

pub data Question {
  // This is made from what's asked and the rows that it's about. So it's the same in another run,
  // and a saved ruling can't reach a question whose rows have changed since.
  id: Text,
  reason: Reason,
  // The names of the fields that are in question, in the form's order.
  fields: List<Text>,
  // What the copies have in those fields, in alphabetical order.
  choices: List<Choice>,
  // The whole record as far as it's settled, to help find it on paper.
  record: List<Text?>,
  // For a record that too few copies have, the nearest equal row that's in the same copy and in
  // another record. This one may be a double of it.
  repeats: RowId?,
}

// A value for each of a question's fields, and the rows that have those values.
pub data Choice { values: List<Text>, rows: List<RowId> }

pub Question is Shown {
  fn text(self) -> Text {
    fields = @fields.join(", ")
    asked = match @reason {
      :disagreement if not @divides_a_copy() => "What is {fields}?"
      :disagreement | :different_keys => "Are these one record, and if so, what is {fields}?"
      :shifted_run => "One copy is a field out of step. What are {fields}?"
      :too_few_copies => match @repeats {
        some(row) => "Too few copies have this record. Is it a double of {row}?"
        none => "Too few copies have this record. Is it on paper?"
      }
      :illegible => "The copies agree that it can't be read. What is {fields}?"
      :not_allowed => "The copies agree on a value that isn't allowed. What is {fields}?"
      :queried => "The copies agree on a value that was queried. What is {fields}?"
    }

    choices = @choices.map(choice => {
      values = choice.values.map(value => "\"{value}\"").join(", ")
      "{values} ({choice.rows.map(row => "{row}").join(", ")})"
    })

    "{asked} {choices.join(" or ")}"
  }
}

// Whether one copy has rows in two of the choices.
fn Question.divides_a_copy(self) -> Bool {
  names = @choices.flat_map(choice => Set.of(choice.rows.map(row => row.copy_name)).keys())
  Set.of(names).size < names.size
}

// Makes the question about some fields of the record that these rows are typings of.
pub fn question_about(
  entries: Entries,
  rows: [Size],
  reason: Reason,
  fields: [Int],
  record: [Text?],
) -> Question {
  var choices = List<Choice>()
  for _, agreeing in rows.group_by(row => fields.map(field => entries.values(row)[field])) {
    values = fields.map(field => usual_spelling(entries, agreeing, field))
    choices.push(Choice { values, rows: entries.ids(agreeing) })
  }

  choices.sort_by(choice => choice.values[..])
  names = fields.map(field => entries.fields[field].name)
  equal = if reason == :too_few_copies { entries.nearest_equal(rows) } else { none }
  Question {
    id: fingerprint(entries, names, choices),
    reason,
    fields: names,
    choices,
    record,
    repeats: equal.map(row => entries.id(row)),
  }
}

fn fingerprint(entries: Entries, fields: [Text], choices: [Choice]) -> Text {
  var bytes = List<u8>()
  put_texts(edit bytes, fields)
  for choice in choices {
    put_texts(edit bytes, choice.values)
    for id in choice.rows {
      row = entries.find(id) else panic("a choice's rows were entered")
      put_texts(edit bytes, ["{id}"])
      put_texts(edit bytes, entries.rows[row].cells_before_rulings())
    }
  }

  // The letter keeps a spreadsheet from reading an id such as 1234e567 as a number.
  "q{xxh.xxh64(bytes).hex(16)}"
}

fn put_texts(edit bytes: List<u8>, texts: [Text]) {
  bytes.put_le64(u64(texts.size))
  for text in texts {
    bytes.put_le64(u64(text.size))
    bytes.extend(text)
  }
}
