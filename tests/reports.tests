// Short ways for tests to read a comparison, and to answer its questions.

import transcriptions { Comparison, Question, Record, RowId }
import ../core/samples { cells }

pub fn id_at(comparison: Comparison, at: Int) -> Text { comparison.questions()[at].id }

pub fn rows_of(question: Question) -> List<RowId> {
  question.choices.flat_map(choice => choice.rows)
}

// Chooses the first question's choice that has these values, such as "Ames,m".
pub fn choose(edit comparison: Comparison, values: Str) {
  question = comparison.questions()[0]
  choice =
    question.choices.find_where(each => each.values == cells(values)) else panic("nobody has it")
  comparison.apply(question.id, :choose(choice))
}

// Returns the questions as the referee sees them.
pub fn wordings(comparison: Comparison) -> List<Text> {
  comparison.questions().map(question => "{question}")
}

// Shows each question's reason and fields, as in "shifted_run(name,age)".
pub fn asked_fields(comparison: Comparison) -> Text {
  comparison.questions().map(each => "{each.reason.name}({each.fields.join(",")})").join(" ")
}

// Shows each question's reason and choices, as in "disagreement(Ames|Bell)".
pub fn asked_choices(comparison: Comparison) -> Text {
  comparison.questions()
    .map(each => "{each.reason.name}({each.choices.map(one => one.values.join(",")).join("|")})")
    .join(" ")
}

pub fn agreed(comparison: Comparison) -> Text { as_rows(comparison.agreed_records()) }

pub fn final(comparison: Comparison) -> Text { as_rows(comparison.final_records()) }

fn as_rows(records: [Record]) -> Text { records.map(record => record.values.join(",")).join(" ") }

// Returns the rows and the values of each record that's agreed or in a question.
pub fn records_shown(comparison: Comparison) -> List<(List<RowId>, List<Text?>)> {
  var shown = comparison.agreed_records().map(each => (each.rows, each.values.map(v => some(v))))
  for question in comparison.questions() { shown.push((rows_of(question), question.record)) }
  shown
}

// Returns the rows of this row's record, which mustn't have been discarded.
pub fn record_with(comparison: Comparison, id: RowId) -> List<RowId> {
  records = records_shown(comparison).map(((rows, _)) => rows)
  records.first_where(rows => rows.has(id)) else panic("{id} is missing")
}

// Shows each mistake, as in "ann:typo(name) bo:skipped_row()".
pub fn charged(comparison: Comparison) -> Text {
  comparison.mistakes()
    .map(each => "{each.copy_name}:{each.kind.name}({each.fields.join(",")})")
    .join(" ")
}

// Shows the tallies, as in "ann: 2 typo, bo: 1 skipped_row".
pub fn tallied(comparison: Comparison) -> Text {
  comparison.tallies()
    .flat_map(tally => tally.counts.map((kind, count) => "{tally.copy_name}: {count} {kind.name}"))
    .join(", ")
}
