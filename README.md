# transcriptions
Important paper records are often typed twice, so that mistakes can be caught. This Stet package compares the typed copies. It lines up their rows despite skipped rows, doubled rows and mistyped keys, and settles the values that the typists agree on. Each real disagreement becomes one question for a referee, who is a person that can look at the paper. Once the questions are answered, you get the final records and a tally of each copy's mistakes.

## A first comparison
Add the package to your project with `stet add PATH_TO_THIS_FOLDER records/transcriptions`. Then save this program as src/main.stet, and run it with `stet run`.

```stet
import records/transcriptions { Field, Question, Ruling, Transcription }

// This stands in for a person who looks at the paper.
fn ask_referee(question: Question) -> Ruling {
  match question.reason {
    :too_few_copies => :choose(0)  // The record is on the paper, as it was typed.
    else => :enter(["51"])  // The paper says 51.
  }
}

fn main() {
  fields = [
    Field { name: "id", is_key: true },
    Field { name: "name", ignores: [:letter_case] },
    Field { name: "age", ignores: [:number_format] },
  ]

  var comparison = transcriptions.compare(fields, [
    Transcription {
      name: "ann",
      rows: [["1", "Ada", "07"], ["2", "Tom", "15"], ["3", "Eve", "30"]],
    },
    Transcription { name: "bo", rows: [["1", "ADA", "7"], ["2", "Tom", "51"]] },
  ])

  // A ruling can raise new questions, and withdraw others, so ask until there are none.
  while not comparison.questions().is_empty() {
    for question in comparison.questions() {
      Console.print("{question}")
      comparison.apply(question.id, ask_referee(question)) catch :withdrawn_question {}
    }
  }

  for record in comparison.final_records() { Console.print(record.values.join(", ")) }
  for tally in comparison.tallies() {
    for kind, count in tally.counts { Console.print("{tally.copy_name}: {count} {kind.name}") }
  }
}
```

It prints two questions, three records and two mistakes. Nobody is asked about "ADA" or "07", since the fields ignore those differences.

```text
What is age? "15" (ann row 2) or "51" (bo row 2)
Too few copies have this record. Is it on paper? "3", "Eve", "30" (ann row 3)
1, Ada, 7
2, Tom, 51
3, Eve, 30
ann: 1 transposed
bo: 1 skipped_row
```

There's a longer example, which reads CSV files. Run it from this folder with `stet run demo/main.stet`.

## Fields and copies
The form is a list of `Field`s. A copy is a `Transcription`, which has a `name` and `rows`, with no heading row. A record is one entry on the paper, and a row is one typing of it. If one person typed several copies, give those the same `typist`, and they count as one.

`compare(fields, copies, required: 2)` settles a value when `required` different typists typed it and no other value has that many. So two copies outvote a third, but three against two is asked. It fails with a `SetupError` if, for example, there are too few typists.

| In a `Field` | What it does |
|-|-|
| `is_key` | The key fields together identify a record, so equal rows with the same key are one record, unless the key has a ditto. Without a key, rows are aligned by their order and contents. |
| `ignores` | It lists any of `:letter_case`, `:spacing`, `:accents`, `:punctuation` and `:number_format`. By default, every difference matters. |
| `synonyms` | It lists spellings that mean the same, such as `[["y", "yes"], ["n", "no"]]`. |
| `normalize` | This is a function of your own from text to text, as for dates, and is applied first. It has to accept any text, since it's also given a blank and the neighboring fields' answers. |
| `allows`, `range`, `needs_answer`, `marks` | These say which values are asked even if the typists agree. See "Doubtful values" below. |
| `dittos` | It lists the cells that mean "the same as in the row above". See "Dittos" below. |

Even where punctuation is ignored, the point in `1.5` matters. So does a minus that begins a value with a digit in it, as in `-5` or `-R$5`. So does one that follows the last digit with only spaces and currency symbols before and after it, as in `5.00-` or `5,00- €`. But `USD-5` agrees with `USD5`.

## Questions
A question is about one record. It has an `id`, a `reason`, the `fields` in question, the copies' `choices` for those fields, and the rest of the `record` so far. It names rows by `RowId`, which counts from 0 and prints from 1.

| Reason | Why it's asked |
|-|-|
| `:disagreement` | The typists don't settle one field. |
| `:different_keys` | They don't settle a key field, so these may be two records. |
| `:shifted_run` | One copy has a run of answers a field out of step. The whole run is one question. |
| `:too_few_copies` | Too few typists have the record at all, so every field is in question. |
| `:illegible`, `:not_allowed`, `:queried` | The typists agree on a doubtful value. |

Where one copy has several rows in a record, and they differ in a field, that field is asked however many typists agree: "Are these one record, and if so, what is given?" They may be a double with a typo, or twins who share a key.

If too few copies have a record, and one of its rows equals another record's row anywhere in the same copy, the question asks whether it's a double, and `repeats` names that row: the nearest, and the earlier on a tie. Nothing is discarded unasked, since on a narrow form the equal row may be chance. The named row may itself be in question, or discarded. So two equal rows that the other copies lack each name the other, and if the paper has that record, the referee has to keep one.

## Rulings
A ruling is the referee's answer to a question. `apply(question.id, ruling)` takes one of these, or fails with a `RulingError`.

| Ruling | What the referee found |
|-|-|
| `:choose(n)` | The paper has `question.choices[n]`. This also keeps an unmatched row. |
| `:enter(values)` | The paper has these values, one for each of the question's fields. |
| `:discard` | The record isn't on paper. |
| `:same_as(row)` | It's the same record as that row. |
| `:same_as_seen(snapshot)` | The same, for a join that you save. It takes `comparison.snapshot(row)`. |
| `:separate(rows)` | Those rows are a different record. Its other questions are then withdrawn, and fail with `:withdrawn_question`. |

A ruling that contradicts an earlier one is refused, until you call `reopen(row)` on its record. That includes separating rows that were joined, and joining rows that were separated.

## What a comparison tells you
| Call | What it returns |
|-|-|
| `questions()` | The open questions, in order of their records and then their fields. |
| `agreed_records()` | The records that have no open question, and aren't waiting on one above their dittos. |
| `final_records()` | All the records. It fails while a question is open. |
| `doubtful_values()` | The values in agreed records that are marks or aren't allowed, in order of records and then fields. Each has its record's `rows`, its `field`, its `value`, and a `flaw` of `:mark` or else `:not_allowed`. |
| `unmatched_rows()` | The rows that no other copy has. |
| `aligned_with(row)` | The other copies' rows for the same record. |
| `mistakes()`, `tallies()` | Each mistake in the finished records, and each copy's count of each kind: skipped, doubled and stray rows, late and early runs, mistyped keys, answers left or filled blank, transpositions, typos, wrong values and unread ones. |

## Doubtful values
Typists who agree can both be wrong. A field's limits, its marks and the referee's queries each bring such a value to the referee.

```stet
import records/transcriptions { Field, Range, RowId, Transcription }

fn main() {
  fields = [
    Field { name: "id", is_key: true },
    Field { name: "name", needs_answer: true, marks: ["?", "[illegible]"] },
    Field { name: "age", range: Range { from: "0", to: "110" }, allows: ["infant"] },
  ]

  var comparison = transcriptions.compare(fields, [
    Transcription { name: "ann", rows: [["1", "?", "340"], ["2", "Bell", "43"]] },
    Transcription { name: "bo", rows: [["1", "[illegible]", "340"], ["2", "Bell", "43"]] },
  ])

  comparison.query(RowId { copy_name: "ann", index: 1 }, "age")

  // Their reasons are :illegible, :not_allowed and :queried.
  [name, age, queried] = comparison.questions() else panic("there are three")
  comparison.apply(name.id, :enter(["Ames"]))
  comparison.apply(age.id, :enter(["340"]))  // The paper really says so.
  comparison.apply(queried.id, :enter(["34"]))

  for each in comparison.doubtful_values() {
    Console.print("{each.field} is {each.value}: {each.flaw}")  // age is 340: not_allowed
  }
}
```

- **Limits.** A value has to be in the field's `allows` or its `range`, if it has either, after its rules and synonyms. A range includes its ends, and takes only plain decimal numbers, compared exactly. A blank is allowed unless the field `needs_answer`. `compare` refuses a range that runs backwards, or has an end that isn't such a number.
- **Marks** mean "I can't read this". A mark is a whole cell, apart from spaces at its ends, and is recognized before the field's rules. It agrees with the field's other marks and with nothing else. In aligning, a marked key counts as a blank one does. `compare` refuses a blank mark.
- **Queries.** `query(row, field_name)` has that field of the row's record asked. The query stays with the row through joins, separations and reopening, so only a ruling closes it. It fails, and changes nothing, with `:no_such_row`, `:no_such_field`, `:record_discarded` or `:already_ruled`. For the last two, `reopen` the record first.

Votes are counted as usual, so a limit never chooses between the typists' values, and an outvoted value isn't asked. Where the votes would settle a doubtful value, its field is asked instead, with all the copies' values as its choices. The reason is the first that fits of `:illegible`, `:not_allowed` and `:queried`. A field that's in question anyway gets no second question.

Any ruling works on these questions, and any value that the referee gives stands, even a mark or one that isn't allowed. A typist's mark outside a run is charged as `:unread`. But where the referee rules a mark, nobody is charged for that field.

## Dittos
Any field can list its dittos, even a key. A ditto has the value of the row above it in its own copy, even if that's a blank or another ditto's value, so it agrees with that value written out.

```stet
import records/transcriptions { Field, Transcription }

fn main() {
  fields = [
    Field { name: "house", is_key: true, dittos: ["do"] },
    Field { name: "line", is_key: true },
    Field { name: "name", dittos: ["do", "\""] },
  ]

  comparison = transcriptions.compare(fields, [
    Transcription { name: "ann", rows: [["1", "1", "Ames"], ["do", "2", "\""]] },
    Transcription { name: "bo", rows: [["1", "1", "Ames"], ["1", "2", "Ames"]] },
  ])

  Console.print(comparison.final_records()[1].values.join(", "))  // 1, 2, Ames
}
```

- **Reading.** A ditto is a whole cell, apart from spaces at its ends, and is recognized before the field's rules. Records and choices show its value, limits judge that, and keys are aligned by it. With nothing above it, it counts as a mark. `compare` refuses a ditto that's blank, or is one of its field's marks.
- **Rulings.** One that would give a field its own ditto fails with `:value_is_ditto`, and changes nothing, so write the value out. Dittos follow a value that's ruled for the row above, until its record is reopened. That can settle or change the records below, or raise a question where another typist wrote the old value out.
- **Under a slip.** Where a skipped, discarded or outvoted row above gives a ditto a value that the kept record above doesn't have, that ditto doesn't help to settle its field, before rulings or after. Unless other typists settle the field, it's asked once, even if it has just one choice, and the dittos below follow the ruling. Copies that only differ in order cost no question.
- **Aligning.** Rows at the same place in their copies that differ only through their dittos are one record, whatever slip above gave the dittos their values. The place is counted from the nearest aligned row above or below, or from the copies' ends.
- **Doubles.** A row with a ditto in its key, like a keyless row, is a double only if the referee rules so. Under a skipped row, it can equal a record of the family before.
- **One slip is asked and charged once.** Where dittos only repeat a disagreement, it's asked in its first record. The records below wait, and are in neither `questions()` nor `agreed_records()` for it. A ditto that's true of the paper isn't charged for a slip above it.

If a typist skips a family's first row, that copy's next dittos repeat the family before. So the next record is asked about too, unless other typists settle it. The same goes for the record under a heading that's discarded.

## Pages
Typists can hand in a file for each page, as copies with the same `typist`. Two copies are different pages if under half of the shorter one's rows would align with the other's. Records on different pages that each have the required typists stay apart, unless they have a key and are equal in every field.

## Saving and replaying
To resume later, save the ids, rulings, queries and reopenings, compare again, and apply them in the same order. An id stays the same as long as the form, its own rows, their positions and their dittos' values do. You can add limits, though: they change no alignment and no id, so saved rulings still replay. Adding marks or dittos can change both.

`:same_as` joins whichever row is at that position now, so rule a join that you'll save with `:same_as_seen`. Its `Snapshot` has the row's cells too, and can be saved as one line of JSON.

```stet
import json
import records/transcriptions { Comparison, RowId, Snapshot }

fn saved_join(comparison: Comparison, question_id: Str, row: RowId) -> Text {
  json.encode((question_id, comparison.snapshot(row)))
}

// Call this when the referee rules, and again after each later `compare`.
fn replay(edit comparison: Comparison, line: Str) {
  (question_id, seen) = json.decode<(Text, Snapshot)>(line)
  comparison.apply(question_id, :same_as_seen(seen))
}
```

It fails with `:row_changed`, and changes nothing, unless the row at that position has the very cells that it had. Even a difference that the field ignores counts, and so does a ditto that now has another value above it in its copy. Otherwise other rows may be edited, so long as neither that row nor the question's rows move. Like any ruling, it fails with `:unknown_question` if the question is no longer asked, as when another typist has since supplied the missing row.

A query has to be replayed before the ruling that answers it, or that fails with `:unknown_question`. So keep them all in one list. Save a query with its row's snapshot too, so that it can't reach another row after a copy is edited.

```stet
import json { Json }
import records/transcriptions { Comparison, RowId, Ruling, RulingError, Snapshot }

// Save each as a line, such as `json.encode(Step.query(comparison.snapshot(row), "age"))`.
type Step =
  | query(seen: Snapshot, field: Text)
  | rule(question_id: Text, ruling: Ruling)
  | reopen(RowId)

Step is Json

// Call this when the referee acts, and again for each line, in order, after each later `compare`.
fn take_step(edit comparison: Comparison, line: Str) {
  match json.decode<Step>(line) {
    :query(seen, field) => {
      if comparison.snapshot(seen.row) != seen { fail RulingError.row_changed(seen.row) }
      comparison.query(seen.row, field)
    }
    :rule(question_id, ruling) => comparison.apply(question_id, ruling)
    :reopen(row) => comparison.reopen(row)
  }
}
```

## What is proved, and what is only tested
The compiler proves the rules below for every call that returns, after any series of rulings, queries and reopenings. The proofs cover fields with no `normalize` of your own, and a field with one is only tested. The claims are in transcriptions.stet and proved.stet, and proofs/terms.stet defines their words.

### Proved
**Every agreed value comes from the referee or from enough typists.** A value in `agreed_records()` or `final_records()` is the referee's, if one was ruled. Otherwise one of the record's rows has that very text, at least `required` different typists have one there that agrees with it, and no copy has two rows there that differ in that field. A ditto counts as its typist's typing of the value that it's read as. The proof takes the field rules' word for which spellings agree, and `unicode.name_key`'s for which names are one typist. It doesn't cover the partial `record` in a question.

**No row goes missing.** Each row that you entered either has rows in `aligned_with` or is in `unmatched_rows()` once, and never both. It's in exactly one of `final_records()`, or in none if it was discarded, and these calls list no other rows. That the right rows were aligned, so that no record is hidden in another or comes out twice, is only tested.

**The order of the copies decides nothing.** Any order gives the very same comparison, and copies that are refused in one order are accepted in none. That renaming the copies decides nothing is only tested.

**A tie never wins a vote.** A value wins exactly when the required number of typists typed it without contradicting themselves, and no other value has that many. That every row gets its vote, and that the winner reaches its record, are only tested. So it isn't proved that every tie is asked, or that nothing is asked needlessly.

**The records aren't final while a question is open.** `final_records()` fails exactly when `questions()` isn't empty. `agreed_records()` leaves out only the records that are discarded or have a question, which may be waiting. What the questions ask, and which of them wait, is only tested.

**A ruling does what it says, and stands.** Its values go to its question's record, and `:discard` drops just its question's rows. A join puts the question's rows with the row that it names, and `:separate` parts the rows that it names from the question's others. No later ruling undoes any of that, and `reopen` takes back only what was ruled about its own record. A ruling that's refused changes nothing. It's only tested that the rows, fields and choices that are stored under a question's id are the ones that it showed. So is which rulings are accepted, and where joining or separating leaves any other rows.

**Only the referee settles a doubtful value.** An agreed value that the referee didn't rule isn't a mark, is allowed, and hasn't been queried in any of its record's rows. What counts as a mark or as allowed is only tested, and so is that a field's limits change no alignment, vote or id.

**A query isn't lost.** `query` is accepted exactly when the row and the field exist, the record isn't discarded and the value isn't ruled. The record then has an open or waiting question, and no ruling or alignment has changed. No later call takes the query from its row, and one that's refused changes nothing. The question's reason and choices are only tested.

**No agreed record has a ditto in a field that lists it.** If a ditto is given a value, it's that of the row above in its own copy, or the referee's if one was ruled there. Every other cell is read as it was typed. The proof takes the field's word for what's a ditto, and leaves out a last field with extra cells after it, and the dittos below that. It's only tested that every ditto with a row above it is given a value.

**A saved join is refused if its row has changed.** A snapshot has the very cells that you gave `compare` for its row, and reads back the same from JSON. `:same_as_seen` fails with `:row_changed` exactly when that position in that copy has no row, or one whose snapshot is different now. It's only tested that a snapshot has its dittos' values, and that the join is accepted after an edit to another row.

### Only tested
Besides what's named above, these are only tested:

- Valid copies are accepted, and the fields' rules say which spellings agree.
- Runs are found, marked keys are aligned, pages are kept apart, and the records come in the right order.
- Dittos under a slip settle no wrong value, their rows are aligned, and none passes for a double. Runs with dittos in them are found, and dittos that nobody types change nothing.
- `repeats`, `doubtful_values()`, the mistakes and the tallies are right.

The tests try arbitrary small copies, and check random rulings, queries and reopenings against a plain model. They also simulate typists whose paper is known, with up to 100,000 records. On shorter papers, those typists share the work, hand it in by the page, skip and repeat pages, and slip above dittos on a narrow form.

Many indexes and sums are checked as the program runs, so it isn't proved that no call panics.

## The package's limits
### Wrong or missing records
- A mistake that the required number of typists all make can't be seen, unless it's a doubtful value.
- Two typists' runs that start in different fields can agree on a wrong tail.
- Aligning weighs evidence, and can be wrong. With three or more copies, a record that only one of them has can be taken for another that's much like it, and outvoted. To rule that out, require as many typists as there are.
- Twins who are equal in every field, with a key that's written out, are taken for a double, and come out as one record with no question. Unreadable rows that share part of a key can pass for a double too, and so can a mistyped key among like answers.
- Where punctuation is ignored, a synonym that's only punctuation makes its whole list mean a blank.
- A saved join can't tell its row from one with the very same cells and values that has moved into its place.

### Extra questions and wrong charges
- When in doubt, aligning leaves a row unmatched, which costs a question. On a narrow form with no key, a long skipped block can leave every later row unmatched.
- A run that's a field early can fall apart into several questions and mistakes, if its typist also differs in a way that's ignored, such as by typing in capitals.
- A field's rules can change which kind of mistake is charged. If a number's format is ignored, `10.05` for `10.50` is a typo and not a transposition.

### With pages
- Each page's file is charged with skipping the other pages' records. So is any copy that covers only some of the records.
- Keyless pages that overlap by under half give the shared records twice. So do pages with a key, if they settle a shared record differently.
- Pages whose rows mostly align are taken for the same page. That can happen to very short pages, on a narrow form, or where the key starts again on each page.
- A record that too few typists have on its own page can still be taken for a like one on another.

### With dittos
- If every typist skips a row, nothing shows that the dittos below it are wrong.
- A row that its dittos make look like another record, such as one that its copy also skipped, can be taken for that one.
- Rows under a slip can be left unmatched in each copy, and then come out twice if both are kept, so join them. That happens if the copies have them in different orders, or if a second slip is in them or cuts them off from the aligned rows. It also happens where other copies could outvote them, and the rows above differ by more than one slip, since they may be another family's.
- Two typists' different slips in one record can have the dittos below it asked as a run.
- A ruling can change agreed records below it, and a query doesn't hold back the dittos below its record. So wait for `final_records()` before you export.

### Speed
- Two copies of 100,000 records with 20 fields take about two seconds, and three fields that are mostly dittos add about 15%.
- The time grows with the number of pairs of copies, so hundreds of files are slow. So are hundreds of lists of synonyms.
- A wrong value that one typist has filled down against another's column of dittos is slow to referee, since each round of questions has just one.
