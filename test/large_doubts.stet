// Compares 100,000 census records on a form with limits and marks, queries some of them, and checks
// that exactly the doubtful values reach the referee.

import transcriptions { Range, RowId, Transcription }
import ../tests/office { Office }

fn main() -> u8 {
  office = Office.new(1, :census, 100_000, 2)
  var fields = office.fields
  for at, edit field in fields {
    field.marks = ["?", "[illegible]"]
    field.needs_answer = true
    if at > 4 { field.allows = ["yes", "no"] }
  }

  fields[0].range = Range { from: "1", to: "999999" }
  fields[3].range = Range { from: "1820", to: "1900" }
  fields[4].allows = Set.of(office.paper.map(record => record[4])).keys()

  // In each hundred rows there's a marked key, a marked surname, and a year that's out of range.
  var rows = office.paper
  for start in 0..rows.size by 100 {
    rows[start][0] = "?"
    rows[start + 1][1] = "[illegible]"
    rows[start + 2][3] = "1990"
  }

  copies = [Transcription { name: "ann", rows }, Transcription { name: "bo", rows }]
  start = Clock.monotonic()
  var comparison = transcriptions.compare(fields, copies)
  Console.print("compared in {Clock.monotonic() - start}")

  for index in 3..rows.size by 100 { comparison.query(RowId { copy_name: "bo", index }, "name") }
  questions = comparison.questions()
  for question in questions { comparison.apply(question.id, :choose(0)) }
  doubtful = comparison.doubtful_values()
  Console.print("queried, ruled and reported by {Clock.monotonic() - start}")

  is_right = questions.size == 4000
    and doubtful.size == 3000
    and comparison.final_records().map(record => record.values) == rows
    and comparison.mistakes().is_empty()
  if not is_right {
    Log.line("{questions.size} questions, and {doubtful.size} doubtful values")
  }

  if is_right { 0 } else { 1 }
}
