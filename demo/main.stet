// Compares two typists' copies of a census page, and has a referee settle the rest from the paper.

import csv
import transcriptions { Field, Question, Ruling, Transcription }

const typed_by_ann: Str = embed "ann.csv"
const typed_by_bo: Str = embed "bo.csv"

// This stands in for a person who looks at the paper.
fn ask_referee(question: Question) -> Ruling {
  match question.reason {
    :disagreement => :enter(["51"])
    :different_keys => :choose(0)
    :shifted_run => :choose(1)
    :too_few_copies => :choose(0)
    :illegible | :not_allowed | :queried => :choose(0)
  }
}

fn main() {
  fields = [
    Field { name: "id", is_key: true },
    Field { name: "surname", ignores: [:letter_case, :spacing] },
    Field { name: "name", ignores: [:letter_case, :spacing] },
    Field { name: "age", ignores: [:number_format] },
    Field { name: "job" },
    Field { name: "town" },
  ]

  var comparison = transcriptions.compare(fields, [
    Transcription { name: "ann", rows: csv.rows(typed_by_ann, ',') },
    Transcription { name: "bo", rows: csv.rows(typed_by_bo, ',') },
  ])

  Console.print("Agreed records: {comparison.agreed_records().size}")
  Console.print("Unmatched rows: {comparison.unmatched_rows().map(row => "{row}").join(", ")}")

  // A ruling can raise new questions, and withdraw others, so ask until there are none.
  Console.print("\nQuestions")
  while not comparison.questions().is_empty() {
    for question in comparison.questions() {
      Console.print("  {question}")
      comparison.apply(question.id, ask_referee(question)) catch :withdrawn_question {}
    }
  }

  Console.print("\nFinal records")
  for record in comparison.final_records() { Console.print("  {record.values.join(", ")}") }

  Console.print("\nMistakes")
  for tally in comparison.tallies() {
    counts = tally.counts.map((kind, count) => "{count} {kind.name}")
    Console.print("  {tally.copy_name}: {counts.join(", ")}")
  }
}
