// A simulated referee, who answers a question by looking at the paper.

import transcriptions { Field, Question, RowId, Ruling }

// `record_of` says which of the paper's records a row was typed from, if any. `look_for` takes that
// record and the question's rows, and returns the rows of the record that the referee can find.
pub fn ruling_from(
  paper: [List<Text>],
  fields: [Field],
  question: Question,
  record_of: fn(RowId) -> Int?,
  look_for: fn(Int, [RowId]) -> List<RowId>,
) -> Ruling {
  rows = question.choices.flat_map(choice => choice.rows)
  strangers = rows.filter(row => record_of(row) != record_of(rows[0]))
  if not strangers.is_empty() { return :separate(strangers) }

  record = record_of(rows[0]) else return :discard
  found = look_for(record, rows)
  if found.first_where(row => not rows.has(row)) is some(row) { return :same_as(row) }

  :enter(question.fields.map(name => {
    paper[record][fields.find_where(field => field.name == name) else panic("it's on the form")]
  }))
}
