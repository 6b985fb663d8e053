// Compares 100,000 census records with dittos and without, follows one ruling down a column of
// dittos that's as long as the paper, and discards a long stretch of rows one at a time.

import transcriptions { Field, Transcription, compare }
import ../tests/office { Office }

fn main() -> u8 {
  office = Office.with_dittos(1, 100_000, 2)
  is_right = is_recovered(office)
    and agrees_written_out(office)
    and is_asked_once(office)
    and drops_doubles(office)
  if is_right { 0 } else { 1 }
}

fn is_recovered(office: Office) -> Bool {
  start = Clock.monotonic()
  var comparison = compare(office.fields, office.copies)
  questions = office.referee(edit comparison)
  mistakes = comparison.mistakes().size
  Console.print("{office.slips.size} slips: {questions} questions and {mistakes} mistakes")
  Console.print("compared, refereed and charged in {Clock.monotonic() - start}")
  office.is_paper(comparison) and questions <= office.slips.size + count_dittoed_doubles(office)
}

// Each of these costs a question, unlike a double whose key is written out.
fn count_dittoed_doubles(office: Office) -> Int {
  office.copies.sum(each => {
    each.rows
      .chunks_by(cells => cells)
      .count(rows => { rows.size > 1 and office.fields[0].is_ditto(rows[0][0]) })
  })
}

fn both_have(rows: [List<Text>]) -> List<Transcription> {
  [Transcription { name: "ann", rows }, Transcription { name: "bo", rows }]
}

fn agrees_written_out(office: Office) -> Bool {
  dittoed = List.filled_by(office.paper.size, record => office.as_copied_by(0, record))
  without = office.fields.map(field => Field { ..field, dittos: [] })
  gives_paper(office, "written out", without, both_have(office.paper))
    and gives_paper(office, "with dittos", office.fields, both_have(dittoed))
}

fn gives_paper(office: Office, label: Str, fields: [Field], copies: [Transcription]) -> Bool {
  start = Clock.monotonic()
  comparison = compare(fields, copies)
  Console.print("{label}: compared in {Clock.monotonic() - start}")
  comparison.final_records().map(record => record.values) == office.paper
}

fn is_asked_once(office: Office) -> Bool {
  town = 5
  var rows = office.paper
  for edit cells in rows { cells[town] = "do" }

  var copies = both_have(rows)
  copies[0].rows[0][town] = "York"
  copies[1].rows[0][town] = "Yrok"

  start = Clock.monotonic()
  var comparison = compare(office.fields, copies)
  [question] = comparison.questions() else return false
  Console.print("one typo above them all: asked in {Clock.monotonic() - start}")
  comparison.apply(question.id, :enter(["York"]))
  Console.print("ruled by {Clock.monotonic() - start}")
  comparison.final_records().all(record => record.values[town] == "York")
    and comparison.mistakes().size == 1
}

// Each discard has the dittos below it look for the kept record above, past all the earlier ones.
fn drops_doubles(office: Office) -> Bool {
  rows = List.filled_by(50_000, record => office.as_copied_by(0, record))
  var copies = both_have(rows)
  for cells in rows.filter(cells => cells[0] == "do") { copies[0].rows.push(cells) }

  start = Clock.monotonic()
  var comparison = compare(office.fields, copies)
  questions = comparison.questions()
  for question in questions { comparison.apply(question.id, :discard) }
  Console.print("{questions.size} rows typed again: discarded in {Clock.monotonic() - start}")
  comparison.final_records().map(record => record.values) == office.paper[..rows.size]
}
