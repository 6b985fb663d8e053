// Saves joins and queries as text, and replays them after a copy has been edited.

import json { Json }
import random { Rng }
import transcriptions {
  Comparison, Field, RowId, Ruling, RulingError, Snapshot, Transcription, compare,
}
import ../core/samples { cells, form, row, typed }
import ./jobs { Cell, Job, Rows, names }
import ./office { reports_are_equal }
import ./reports { rows_of, wordings }

fn saved_join(comparison: Comparison, question_id: Str, id: RowId) -> Text {
  json.encode((question_id, comparison.snapshot(id)))
}

fn replay(edit comparison: Comparison, line: Str) {
  (question_id, seen) = json.decode<(Text, Snapshot)>(line)
  comparison.apply(question_id, :same_as_seen(seen))
}

const ames = "1,Ames,34,York"
const bell = "2,Bell,51,Hull"
const pell = "92,Pell,15,Hall"
const cole = "3,Cole,7,Bath"

fn with_bos_rows(rows: Str) -> Comparison {
  compare(form("id*,name,age,town"), [
    typed("ann", "{ames} {bell} {cole}"),
    typed("bo", rows),
    typed("cy", "{ames} {cole}"),
  ])
}

// The referee rules that ann's Bell is bo's Pell.
fn bell_is_pell() -> Text {
  comparison = with_bos_rows("{ames} {pell} {cole}")
  question = comparison.questions().first_where(each => "{each}".contains("Bell"))
    else panic("only ann has Bell")
  saved_join(comparison, question.id, row("bo", 2))
}

test "a saved join is refused once its row is deleted" {
  var comparison = with_bos_rows("{ames} {cole}")
  expect replay(edit comparison, bell_is_pell()) fails :row_changed(RowId {
    copy_name: "bo",
    index: 1,
  })

  expect wordings(comparison)
    == [`Too few copies have this record. Is it on paper? "2", "Bell", "51", "Hull" (ann row 2)`]
}

test "a saved join is accepted after an edit to another row" {
  var comparison = with_bos_rows("{ames} {pell} 3,Cole,8,Bath")
  replay(edit comparison, bell_is_pell())
  expect comparison.questions().flat_map(each => each.fields) == ["id", "name", "age", "town"]
  expect "{comparison.questions()[1]}" == `What is name? "Bell" (ann row 2) or "Pell" (bo row 2)`
}

test "a saved join is one line, whatever its row holds" {
  odd = Transcription { name: "bo \"2\"", rows: [["a,\tb\r\n", "\\ Jose\u{301} ", "", "\u{0}"]] }
  var comparison = compare(form("id*,name,age,town"), [typed("ann", bell), odd])
  question = comparison.questions().first_where(each => "{each}".contains("Bell"))
    else panic("only ann has Bell")
  line = saved_join(comparison, question.id, row(odd.name, 1))
  replay(edit comparison, line)
  expect line.lines().size == 1 and comparison.unmatched_rows().is_empty()
}

test "a join's text stays as programs have saved it" {
  saved = `{"row":{"copy_name":"bo","index":1},"cells":["92","Pell","15","Hall"]}`
  comparison = with_bos_rows("{ames} {pell}")
  expect json.decode<Snapshot>(saved) == comparison.snapshot(row("bo", 2))
  expect json.encode(json.decode<Snapshot>(saved)) == saved
}

fn with_dittos(bos_rows: Str) -> Comparison {
  fields = form("id*,name,age,town").map(field => Field { ..field, dittos: ["do"] })
  compare(fields, [typed("ann", "7,Emms,9,Ely"), typed("bo", bos_rows)])
}

const dittoed = "do,do,2,do"

test "a saved join doesn't reach another family's row of dittos" {
  earlier = with_dittos("{ames} {dittoed} {bell} {dittoed}")
  question = earlier.questions().first_where(each => "{each}".contains("Emms"))
    else panic("only ann has Emms")
  second = row("bo", 2)
  expect earlier.snapshot(second).cells == cells(dittoed)

  line = saved_join(earlier, question.id, second)
  var moved = with_dittos("{bell} {dittoed}"), kept = with_dittos("{ames} {dittoed}")
  expect replay(edit moved, line) fails :row_changed(_)
  expect replay(edit kept, line) succeeds
}

test "nor does a saved ruling reach another family's question" {
  saved = with_dittos("{ames} {dittoed}").questions().map(each => each.id)
  moved = with_dittos("{bell} {dittoed}")
  expect moved.questions().count(each => saved.has(each.id)) == 1  // That's the one about Emms.
}

// Deletes a row, moves one, or changes a cell, which may be past the row's end or the form's.
fn edit_at_random(edit rows: Rows, edit rng: Rng) {
  at = rng.below(rows.size)
  match rng.below(4) {
    0 => _ = rows.remove(at)
    1 => rows.swap(at, rng.below(rows.size))
    else => {
      field = rng.below(5)
      rows[at].grow_to(field + 1, :blank)
      rows[at][field] = Cell.all[rng.below(Cell.all.size)]
    }
  }
}

test "after any edit, a saved join reaches the row that was seen, or is refused" (
  job: Job,
  seed: u16,
) {
  var rng = random.new(seed)
  earlier = job.compare(job.copies())
  for question in earlier.questions() {
    asked = rows_of(question)
    named = rng.choice(job.ids().filter(id => not asked.has(id))) else continue
    line = saved_join(earlier, question.id, named)

    var edited = copy job
    edit_at_random(edit edited.rows[names.find(named.copy_name) else panic("no copy")], edit rng)
    fresh = edited.compare(edited.copies())
    var later = copy fresh
    if not edited.ids().has(named) or edited.cells(named) != job.cells(named) {
      expect replay(edit later, line) fails :row_changed(_)
      expect reports_are_equal(later, fresh)
    } else if fresh.questions().any(each => each.id == question.id) {
      var joined = copy fresh
      joined.apply(question.id, :same_as(named))
      replay(edit later, line)
      expect reports_are_equal(later, joined)
    } else {
      expect replay(edit later, line) fails :unknown_question
    }
  }
}

// `Step` and `take_step` are README.md's.
type Step =
  | query(seen: Snapshot, field: Text)
  | rule(question_id: Text, ruling: Ruling)
  | reopen(RowId)

Step is Json

fn take_step(edit comparison: Comparison, line: Str) {
  match json.decode<Step>(line) {
    :query(seen, field) => {
      if comparison.snapshot(seen.row) != seen { fail RulingError.row_changed(seen.row) }
      comparison.query(seen.row, field)
    }
    :rule(question_id, ruling) => comparison.apply(question_id, ruling)
    :reopen(id) => comparison.reopen(id)
  }
}

fn save(edit comparison: Comparison, edit lines: List<Text>, step: Step) {
  line = json.encode(step)
  take_step(edit comparison, line)
  lines.push(line)
}

test "queries are saved and replayed along with rulings and reopenings" {
  (first, third) = (row("bo", 1), row("bo", 3))
  var comparison = with_bos_rows("{ames} {bell} {cole}"), lines = List<Text>()
  for id in [first, third] {
    save(edit comparison, edit lines, :query(comparison.snapshot(id), "age"))
    save(edit comparison, edit lines, :rule(comparison.questions()[0].id, :enter(["43"])))
  }

  save(edit comparison, edit lines, :reopen(third))

  var later = with_bos_rows("{ames} {bell} {cole}")
  for line in lines { take_step(edit later, line) }
  expect reports_are_equal(later, comparison)
  expect later.agreed_records()[0].values[2] == "43" and later.questions()[0].reason == :queried
}

test "a saved query doesn't reach another row that has moved into its place" {
  seen = with_bos_rows("{ames} {bell} {cole}").snapshot(row("bo", 2))
  var later = with_bos_rows("{ames} {cole}")
  expect take_step(edit later, json.encode(Step.query(seen, "age"))) fails RulingError.row_changed(
    _
  )
}
