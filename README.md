# transcriptions
A Stet package for records that were typed twice or more. It aligns the copies despite skipped rows, doubled rows and mistyped keys, settles what they agree on, and turns each real disagreement into one question. It also asks about doubtful values that the typists agree on. Then it applies a referee's rulings, and tallies each copy's kinds of error.

Add it to your project with `stet add PATH_TO_THIS_FOLDER records/transcriptions`.

```stet
import records/transcriptions { Field, Ruling, Transcription }

fn main() {
  fields = [
    Field { name: "id", is_key: true },
    Field { name: "name", ignores: [:letter_case, :spacing] },
    Field { name: "age", ignores: [:number_format] },
  ]

  var comparison = transcriptions.compare(fields, [
    Transcription { name: "ann", rows: [["1", "Ada Ames", "07"], ["2", "Tom Bell", "15"]] },
    Transcription { name: "bo", rows: [["1", "ADA AMES", "7"], ["2", "Tom Bell", "51"]] },
  ])

  // A ruling that moves rows, or has dittos below it, can raise new questions, so ask again.
  while not comparison.questions().is_empty() {
    for question in comparison.questions() {
      Console.print("{question}")  // What is age? "15" (ann row 2) or "51" (bo row 2)
      ruling: Ruling = :enter(["51"])  // This is what the referee reads on the paper.
      comparison.apply(question.id, ruling) catch :withdrawn_question {}
    }
  }

  for record in comparison.final_records() { Console.print(record.values.join(", ")) }
  for tally in comparison.tallies() { Console.print("{tally.copy_name}: {tally.counts}") }
}
```

demo/main.stet is a longer example, with CSV files and each kind of question. Build it with `stet build demo/main.stet -o tmp/demo`.

## Fields and copies
| In a `Field` | What it does |
|-|-|
| `is_key` | The key fields together identify a record, so equal rows with the same key are one record, unless the key has a ditto. Without a key, rows are aligned by their order and contents. |
| `ignores` | Any of `:letter_case`, `:spacing`, `:accents`, `:punctuation` and `:number_format`. By default, every difference matters. The point in `1.5` always does. So does a minus that begins a value with a digit in it, as in `-5` or `-R$5`, or that follows the last digit with only spaces and currency symbols before and after it, as in `5.00-` or `5,00- €`. But ignoring punctuation, `USD-5` is still `USD5`. |
| `synonyms` | Lists of spellings that mean the same, such as `[["y", "yes"], ["n", "no"]]`. |
| `normalize` | A function of your own from text to text, as for dates. It's applied first. It has to accept any text, since it's also given a blank and, to find runs, the next field's answers. |
| `allows`, `range`, `needs_answer`, `marks` | Which values are asked even if the typists agree. See "Doubtful values" below. |
| `dittos` | Cells that mean "the same as in the row above". See "Dittos" below. |

A `Transcription` has a `name` and `rows`, with no heading row. If one person typed several copies, give those the same `typist`, and they count as one.

`compare(fields, copies, required: 2)` settles a value when `required` different typists typed it and no other value has that many. So two copies outvote a third. It fails with a `SetupError` if, for example, there are too few typists.

But where one copy has several rows in a record, and they differ in a field, that field is asked however many typists agree: "Are these one record, and if so, what is given?" They may be a double with a typo, or twins who share a key. Twins who are equal in every field, with a key that's written out, are still taken for a double, and come out as one record with no question.

## Pages
Typists can hand in a file for each page. Two copies are different pages if under half of the shorter one's rows would align with the other's. Records on different pages that each have the required typists stay apart, unless they have a key and are equal in every field. The rows can't always show whether files overlap, so that rule has limits:

- Keyless pages that overlap by under half give the shared records twice. So do pages with a key, if they settle a shared record differently.
- Pages whose rows mostly align are taken for the same page. That can happen to very short pages, on a narrow form, or where the key starts again on each page.
- A record that too few typists have on its own page can still be taken for a like one on another.

## Dittos
Any field can list its dittos, even a key. A ditto has the value of the row above it in its own copy, even if that's a blank or another ditto's value, so it agrees with that value written out.

```stet
import records/transcriptions { Field, Transcription }

fn main() {
  fields = [
    Field { name: "house", is_key: true, dittos: ["do"] },
    Field { name: "line", is_key: true },
    Field { name: "name", dittos: ["do", "\""] },
  ]

  comparison = transcriptions.compare(fields, [
    Transcription { name: "ann", rows: [["1", "1", "Ames"], ["do", "2", "\""]] },
    Transcription { name: "bo", rows: [["1", "1", "Ames"], ["1", "2", "Ames"]] },
  ])

  Console.print(comparison.final_records()[1].values.join(", "))  // 1, 2, Ames
}
```

- **Reading.** A ditto is a whole cell, apart from spaces at its ends, and is recognized before the field's rules. Records and choices show its value, limits judge that, and keys are aligned by it. With nothing above it, it counts as a mark. `compare` refuses a ditto that's blank, or is one of its field's marks.
- **Rulings.** One that would give a field its own ditto fails with `:value_is_ditto`, and changes nothing, so write the value out. Dittos follow a value that's ruled for the row above, until its record is reopened. That can settle or change the records below, or raise a question where another typist wrote the old value out.
- **Under a slip.** Where a skipped, discarded or outvoted row above gives a ditto a value that the kept record above doesn't have, that ditto doesn't help to settle its field, before rulings or after. Unless other typists settle the field, it's asked once, even if it has just one choice, and the dittos below follow the ruling. Copies that only differ in order cost no question.
- **Aligning.** Rows at the same place in their copies that differ only through their dittos are one record, whatever slip above gave the dittos their values. The place is counted from the nearest aligned row above or below, or from the copies' ends.
- **Doubles.** A row with a ditto in its key, like a keyless row, is a double only if the referee rules so. Under a skipped row, it can equal a record of the family before.
- **One slip is asked and charged once.** Where dittos only repeat a disagreement, it's asked in its first record. The records below wait, and are in neither `questions()` nor `agreed_records()` for it. A ditto that's true of the paper isn't charged for a slip above it.

If a typist skips a family's first row, that copy's next dittos repeat the family before. So the next record is asked about too, unless other typists settle it. The same goes for the record under a heading that's discarded.

Rows under a slip can still be left unmatched in each copy, and then come out twice if both are kept, so join them. That happens if the copies have them in different orders, or if a second slip is in them or cuts them off from the aligned rows. It also happens where other copies could outvote them, and the rows above differ by more than one slip, since they may be another family's.

## Doubtful values
Typists who agree can both be wrong. Limits, marks and queries each bring such a value to the referee.

```stet
import records/transcriptions { Field, Range, RowId, Transcription }

fn main() {
  fields = [
    Field { name: "id", is_key: true },
    Field { name: "name", needs_answer: true, marks: ["?", "[illegible]"] },
    Field { name: "age", range: Range { from: "0", to: "110" }, allows: ["infant"] },
  ]

  var comparison = transcriptions.compare(fields, [
    Transcription { name: "ann", rows: [["1", "?", "340"], ["2", "Bell", "43"]] },
    Transcription { name: "bo", rows: [["1", "[illegible]", "340"], ["2", "Bell", "43"]] },
  ])

  comparison.query(RowId { copy_name: "ann", index: 1 }, "age")

  // Their reasons are :illegible, :not_allowed and :queried.
  [name, age, queried] = comparison.questions() else panic("there are three")
  comparison.apply(name.id, :enter(["Ames"]))
  comparison.apply(age.id, :enter(["340"]))  // The paper really says so.
  comparison.apply(queried.id, :enter(["34"]))

  for each in comparison.doubtful_values() {
    Console.print("{each.field} is {each.value}: {each.flaw}")  // age is 340: not_allowed
  }
}
```

- **Limits.** A value has to be in the field's `allows` or its `range`, if it has either, after its rules and synonyms. A range includes its ends, and takes only plain decimal numbers, compared exactly. A blank is allowed unless the field `needs_answer`. `compare` refuses a range that runs backwards, or has an end that isn't such a number.
- **Marks** mean "I can't read this". A mark is a whole cell, apart from spaces at its ends, and is recognized before the field's rules. It agrees with the field's other marks and with nothing else. In aligning, a marked key counts as a blank one does. `compare` refuses a blank mark.
- **Queries.** `query(row, field_name)` has that field of the row's record asked. The query stays with the row through joins, separations and reopening, so only a ruling closes it. It fails, and changes nothing, with `:no_such_row`, `:no_such_field`, `:record_discarded` or `:already_ruled`. For the last two, `reopen` the record first.

Votes are counted as usual, so a limit never chooses between the typists' values, and an outvoted value isn't asked. Where the votes would settle a doubtful value, its field is asked instead, with all the copies' values as its choices. The reason is the first that fits of `:illegible`, `:not_allowed` and `:queried`. A field that's in question anyway gets no second question.

Any ruling works on these questions, and any value that the referee gives stands, even a mark or one that isn't allowed. A typist's mark outside a run is charged as `:unread`. But where the referee rules a mark, nobody is charged for that field.

## What a comparison tells you
| Call | What it returns |
|-|-|
| `questions()` | The open questions, each with an `id`, a `reason`, its `fields`, the copies' `choices` and the rest of the `record` so far. |
| `agreed_records()` | The records that have no open question, and aren't waiting on one above their dittos. |
| `final_records()` | All the records. It fails while a question is open. |
| `doubtful_values()` | The values in agreed records that are marks or aren't allowed, in order of records and then fields. Each has its record's `rows`, its `field`, its `value`, and a `flaw` of `:mark` or else `:not_allowed`. |
| `unmatched_rows()` | The rows that no other copy has. |
| `aligned_with(row)` | The other copies' rows for the same record. |
| `mistakes()`, `tallies()` | Each mistake in the finished records, and each copy's count of each kind: skipped, doubled and stray rows, late and early runs, mistyped keys, answers left or filled blank, transpositions, typos, wrong values and unread ones. |

A question's reason is `:disagreement` for one field, `:different_keys` for a key field, `:shifted_run` for a run of answers that's a field out of step, or `:too_few_copies` for a whole record, unless it's about a doubtful value. A `RowId` counts from 0, and prints from 1.

If too few copies have a record, and one of its rows equals another record's row anywhere in the same copy, the question asks whether it's a double, and `repeats` names that row: the nearest, and the earlier on a tie. Nothing is discarded unasked, since on a narrow form the equal row may be chance. The named row may itself be in question, or discarded. So two equal rows that the other copies lack each name the other, and if the paper has that record, the referee has to keep one.

## Rulings
`apply(question.id, ruling)` takes one of these, or fails with a `RulingError`.

| Ruling | What the referee found |
|-|-|
| `:choose(n)` | The paper has `question.choices[n]`. This also keeps an unmatched row. |
| `:enter(values)` | The paper has these values, one for each of the question's fields. |
| `:discard` | The record isn't on paper. |
| `:same_as(row)` | It's the same record as that row. |
| `:same_as_seen(snapshot)` | The same, for a join that you save. It takes `comparison.snapshot(row)`. |
| `:separate(rows)` | Those rows are a different record. Its other questions are then withdrawn, and fail with `:withdrawn_question`. |

A ruling that contradicts an earlier one is refused, until you call `reopen(row)` on its record. That includes separating rows that were joined, and joining rows that were separated.

## Saving and replaying
To resume later, save the ids, rulings, queries and reopenings, compare again, and apply them in the same order. An id stays the same as long as the form, its own rows, their positions and their dittos' values do. You can add limits, though: they change no alignment and no id, so saved rulings still replay. Adding marks or dittos can change both.

`:same_as` joins whichever row is at that position now, so rule a join that you'll save with `:same_as_seen`. Its `Snapshot` has the row's cells too, and can be saved as one line of JSON.

```stet
import json
import records/transcriptions { Comparison, RowId, Snapshot }

fn saved_join(comparison: Comparison, question_id: Str, row: RowId) -> Text {
  json.encode((question_id, comparison.snapshot(row)))
}

// Call this when the referee rules, and again after each later `compare`.
fn replay(edit comparison: Comparison, line: Str) {
  (question_id, seen) = json.decode<(Text, Snapshot)>(line)
  comparison.apply(question_id, :same_as_seen(seen))
}
```

It fails with `:row_changed`, and changes nothing, unless the row at that position has the very cells that it had. Even a difference that the field ignores counts, and so does a ditto that now has another value above it in its copy. Otherwise other rows may be edited, so long as neither that row nor the question's rows move. Like any ruling, it fails with `:unknown_question` if the question is no longer asked, as when another typist has since supplied the missing row.

A query has to be replayed before the ruling that answers it, or that fails with `:unknown_question`. So keep them all in one list. Save a query with its row's snapshot too, so that it can't reach another row after a copy is edited.

```stet
import json { Json }
import records/transcriptions { Comparison, RowId, Ruling, RulingError, Snapshot }

// Save each as a line, such as `json.encode(Step.query(comparison.snapshot(row), "age"))`.
type Step =
  | query(seen: Snapshot, field: Text)
  | rule(question_id: Text, ruling: Ruling)
  | reopen(RowId)

Step is Json

// Call this when the referee acts, and again for each line, in order, after each later `compare`.
fn take_step(edit comparison: Comparison, line: Str) {
  match json.decode<Step>(line) {
    :query(seen, field) => {
      if comparison.snapshot(seen.row) != seen { fail RulingError.row_changed(seen.row) }
      comparison.query(seen.row, field)
    }
    :rule(question_id, ruling) => comparison.apply(question_id, ruling)
    :reopen(row) => comparison.reopen(row)
  }
}
```

## How sure it is
**Proved,** for calls that return, and after any series of rulings, queries and reopenings:

| Rule | What's proved | Where the proof stops |
|-|-|-|
| Values | Each value in `agreed_records()` and `final_records()` is the referee's, if one was ruled. Otherwise one of that record's rows has that very text, at least `required` different typists have one there that agrees with it, and no copy has two rows there that differ in that field. The rows, typists, field rules and `required` are the ones that you gave `compare`. A ditto counts as its typist's typing of the value that it's read as. | It takes the field rules' word for which spellings agree, and `unicode.name_key`'s for which names are one typist. It doesn't cover the partial `record` in a question. |
| Dittos | No record in `agreed_records()` or `final_records()` has a ditto in a field that lists it. Every other cell is read as it was typed. If a ditto is given a value, it's that of the row above in its own copy: the referee's if one was ruled, or else the typist's. | The row above in a copy may not be the one above on paper: see the warning below. It takes the field's word for what's a ditto, and leaves out a last field with extra cells after it, and the dittos below that. That every ditto with a row above it is given a value is only tested. So are runs with dittos, and that listing none changes nothing. |
| Doubtful values | A value in `agreed_records()` or `final_records()` that the referee didn't rule isn't a mark, is allowed, and hasn't been queried in any of that record's rows. | It takes the field's word for what's a mark and what's allowed, which are only tested. So is that limits change no alignment, vote or id. A query covers only its own record, so dittos below it can still be agreed with the queried value. |
| Queries | `query` is accepted exactly when the row and the field exist, the record isn't discarded and the value isn't ruled. The record then has an open or waiting question, and no ruling or alignment has changed. No later call takes the query from its row. One that's refused changes nothing. | The question's reason and choices are only tested. |
| Votes | A value wins the vote exactly when the required number of typists typed it without contradicting themselves, and no other value has that many. It never wins a tie. | This is about counting one field's votes. That every row gets its vote, and that the winner reaches its record, are only tested. So it isn't proved that every tie is asked, or that nothing is asked needlessly. |
| Rows | Each row that you entered either has rows in `aligned_with` or is in `unmatched_rows()` once, and never both. It's in exactly one of `final_records()`, or in none if it was discarded. These calls list no other rows. | This is about rows, and not the paper's records. That the right rows were aligned, so that no record is hidden in another or comes out twice, is only tested. |
| Open questions | `final_records()` fails exactly when `questions()` isn't empty. `agreed_records()` leaves out only the records that are discarded or have a question, which may be waiting. | What the questions ask, and which of them wait, is only tested. |
| Order | Any order of the copies gives the very same comparison, and so the same reports and rulings. Copies that are refused in one order are accepted in none. | That renaming the copies decides nothing is only tested. |
| Rulings | A ruling's values go to its question's record, and `:discard` drops just its question's rows. `:same_as` and `:same_as_seen` put the question's rows with the row that they name, and `:separate` parts the rows that it names from the question's others. No later ruling undoes any of that, and `reopen` takes back only what was ruled about its own record. A ruling that's refused changes nothing. | It goes by the rows, fields and choices that are stored under the question's id. That those are the ones that the question showed, which rulings are accepted, and where joining or separating leaves any other rows, are only tested. |
| Saved joins | A snapshot has the very cells that you gave `compare` for its row, and reads back the same from JSON. `:same_as_seen` fails with `:row_changed` exactly when that position in that copy has no row, or one whose snapshot is different now. | That a snapshot has its dittos' values, and so that an edit above them is noticed, is only tested. So is that the join is accepted after an edit to another row. A row with the very same cells and values that has moved into that position passes for it. |

The proofs cover fields with no `normalize` of your own, and a field with one is only tested. The claims are on the functions in transcriptions.stet and in proved.stet, and proofs/terms.stet defines their words.

**Only tested,** besides those: that valid copies are accepted, the field rules, keeping pages apart, finding runs, which row `repeats` names, the order of the records, aligning marked keys, `doubtful_values()`, and the mistakes and tallies. The tests try arbitrary small copies, random rulings, queries and reopenings against a plain model, and simulated typists whose paper is known, with up to 100,000 records. On shorter papers, they also share the work, hand it in by the page, skip and repeat pages, and slip above dittos on a narrow form.

**Checked at run time:** many indexes and sums. It isn't proved that no call panics.

Aligning weighs evidence, and can be wrong. When in doubt it leaves rows unmatched, which costs a question. But with three or more copies, a record that only one of them has can be taken for another that's much like it, and outvoted. To rule that out, require as many typists as there are. A mistake that the required number of typists all make can't be seen, unless it's a doubtful value.

**With dittos, one slip reaches the rows below it,** and the proofs don't rule out the harm. That such dittos settle no wrong value, that their rows are aligned, and that none passes for a double are only tested. If every typist skips a row, nothing shows that their dittos are wrong. A row that its dittos make look like another record, such as one that its copy also skipped, can be taken for that one. A ruling can also change agreed records below it, so wait for `final_records()` before you export.

Two copies of 100,000 records with 20 fields take about two seconds, and the time grows with the number of pairs of copies. Three fields that are mostly dittos add about 15%.
