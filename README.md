# transcriptions
A Stet package for records that were typed twice or more. It aligns the copies despite skipped rows, doubled rows and mistyped keys, settles what they agree on, and turns each real disagreement into one question. Then it applies a referee's rulings, and tallies each copy's kinds of error.

Add it to your project with `stet add PATH_TO_THIS_FOLDER records/transcriptions`.

```stet
import records/transcriptions { Field, Ruling, Transcription }

fn main() {
  fields = [
    Field { name: "id", is_key: true },
    Field { name: "name", ignores: [:letter_case, :spacing] },
    Field { name: "age", ignores: [:number_format] },
  ]

  var comparison = transcriptions.compare(fields, [
    Transcription { name: "ann", rows: [["1", "Ada Ames", "07"], ["2", "Tom Bell", "15"]] },
    Transcription { name: "bo", rows: [["1", "ADA AMES", "7"], ["2", "Tom Bell", "51"]] },
  ])

  // A ruling that joins or separates rows can raise new questions, so ask until none is left.
  while not comparison.questions().is_empty() {
    for question in comparison.questions() {
      Console.print("{question}")  // What is age? "15" (ann row 2) or "51" (bo row 2)
      ruling: Ruling = :enter(["51"])  // This is what the referee reads on the paper.
      comparison.apply(question.id, ruling) catch :withdrawn_question {}
    }
  }

  for record in comparison.final_records() { Console.print(record.values.join(", ")) }
  for tally in comparison.tallies() { Console.print("{tally.copy_name}: {tally.counts}") }
}
```

demo/main.stet is a longer example, with CSV files and each kind of question. Build it with `stet build demo/main.stet -o tmp/demo`.

## Fields and copies
| In a `Field` | What it does |
|-|-|
| `is_key` | The key fields together identify a record, so equal rows with the same key are one record. Without a key, rows are aligned by their order and contents. |
| `ignores` | Any of `:letter_case`, `:spacing`, `:accents`, `:punctuation` and `:number_format`. By default, every difference matters. |
| `synonyms` | Lists of spellings that mean the same, such as `[["y", "yes"], ["n", "no"]]`. |
| `normalize` | A function of your own from text to text, as for dates. It's applied first. |

A `Transcription` has a `name` and `rows`, with no heading row. If one person typed several copies, give those the same `typist`, and they count as one.

`compare(fields, copies, required: 2)` settles a value when `required` different typists typed it and no other value has that many. So two copies outvote a third. It fails with a `SetupError` if, for example, there are too few typists.

## What a comparison tells you
| Call | What it returns |
|-|-|
| `questions()` | The open questions, each with an `id`, a `reason`, its `fields`, the copies' `choices` and the rest of the `record` so far. |
| `agreed_records()` | The records that have no open question. |
| `final_records()` | All the records. It fails while a question is open. |
| `unmatched_rows()` | The rows that no other copy has. |
| `aligned_with(row)` | The other copies' rows for the same record. |
| `mistakes()`, `tallies()` | Each mistake in the finished records, and each copy's count of each kind: skipped, doubled and stray rows, late and early runs, mistyped keys, answers left or filled blank, transpositions, typos and wrong values. |

A question's reason is `:disagreement` for one field, `:different_keys` for a key field, `:shifted_run` for a run of answers that's a field out of step, or `:too_few_copies` for a whole record. A `RowId` counts from 0, and prints from 1.

## Rulings
`apply(question.id, ruling)` takes one of these, or fails with a `RulingError`.

| Ruling | What the referee found |
|-|-|
| `:choose(n)` | The paper has `question.choices[n]`. This also keeps an unmatched row. |
| `:enter(values)` | The paper has these values, one for each of the question's fields. |
| `:discard` | The record isn't on paper. |
| `:same_as(row)` | It's the same record as that row. |
| `:separate(rows)` | Those rows are a different record. Its other questions are then withdrawn, and fail with `:withdrawn_question`. |

A ruling that contradicts an earlier one is refused, until you call `reopen(row)` on its record. To resume later, save the ids and rulings, compare again, and apply them in the same order. An id stays the same as long as the form, its own rows and their positions do.

## How sure it is
**Proved,** for calls that return:
- A vote settles a value exactly when the required number of typists typed it without contradicting themselves, and no other value has that many. It never wins a tie. Reordering the votes or repeating one can't change the result.
- When a record's values are worked out, each is either the referee's or has the required number of typists among that record's rows, and the referee's always prevails. Deciding which spellings agree and who typed each row, and passing rulings and values to and from that step, are only tested.
- As many rows are held as were entered, and each is in exactly one record's group, whatever aligning and rulings do. The reports that are made from those groups are only tested.
- A ruling that's refused changes nothing.

**Only tested:** that the whole result is the same for any order of the copies, the field rules, aligning, finding runs, the questions and the tallies. The tests try arbitrary small copies and rulings, and simulated typists whose paper is known.

Aligning weighs evidence, and can be wrong. When in doubt it leaves rows unmatched, which costs a question. A mistake that the required number of typists all make can't be seen. Two copies of 100,000 records with 20 fields take about two seconds, and the time grows with the number of pairs of copies.
