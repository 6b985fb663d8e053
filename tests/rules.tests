// Tries the rules of NOTES.md on arbitrary copies, by what a caller can see.

import random
import transcriptions { Comparison, Difference, Field, RowId, Ruling, Transcription, compare }
import ./jobs { Cell, Job, Rows, columns, names, typist_of }
import ./reports { choose, record_with, records_shown, rows_of }

// Counts the typists who have this value, in any case, in one of the rows.
fn Job.support(self, rows: [RowId], field: Int, value: Str) -> Int {
  agreeing = rows.filter(row => {
    typed = @copies().first_where(each => each.name == row.copy_name) else panic("no such copy")
    (typed.rows[row.index].get(field) else "").lower_ascii() == value.lower_ascii()
  })

  Set.of(agreeing.map(row => typist_of(row.copy_name))).size
}

type Action = choose(u8) | enter | discard | same_as(u8) | separate(u8) | reopen(u8)
type Actions = List<(u8, Action)> where it.size <= 10

// What the referee has been told was accepted. A ruling on a value names one of its record's rows.
data Accepted { values: List<(RowId, Int, Text)> = [], discarded: List<RowId> = [] }

// Forgets what was ruled about the record that has these rows.
fn Accepted.forget(edit self, rows: [RowId]) {
  @values.retain(((row, _, _)) => not rows.has(row))
  @discarded.retain(row => not rows.has(row))
}

// Rules at random, on questions old and new, and sometimes reopens their records.
fn Job.rule(self, edit comparison: Comparison, actions: Actions) -> Accepted {
  var accepted = Accepted {}, questions = comparison.questions()
  for (pick, action) in actions {
    question = questions.get(Int(pick) % max(questions.size, 1)) else break
    rows = rows_of(question)
    ruling: Ruling = match action {
      :choose(n) => :choose(Int(n) % question.choices.size)
      :enter => :enter(question.fields.map(_ => "ruled"))
      :discard => :discard
      :same_as(n) => :same_as(@ids()[Int(n) % @ids().size])
      :separate(n) => :separate([rows[Int(n) % rows.size]])
      :reopen(n) => {
        id = rows[Int(n) % rows.size]
        comparison.reopen(id)
        accepted.forget(record_with(comparison, id))
        for new in comparison.questions() { questions.push_unique(new) }
        continue
      }
    }

    comparison.apply(question.id, ruling) catch _ { continue }
    values = match ruling {
      :choose(n) => question.choices[n].values
      :enter(given) => given
      else => []
    }

    for at, value in values {
      accepted.values.push(
        (rows[0], columns.find(question.fields[at]) else panic("no field"), value)
      )
    }

    if ruling is :discard {
      for row in rows { accepted.discarded.push_unique(row) }
    }

    for new in comparison.questions() { questions.push_unique(new) }
  }

  accepted
}

test "a value is the referee's, or else has the required typists" (job: Job, actions: Actions) {
  var comparison = job.compare(job.copies())
  accepted = job.rule(edit comparison, actions)
  for (rows, values) in records_shown(comparison) {
    for field, value in values {
      ruled = accepted.values.filter(((row, at, _)) => rows.has(row) and at == field)
      expect ruled.all(((_, _, text)) => value == text)
      if ruled.is_empty() and value is some(text) {
        expect job.support(rows, field, text) >= job.required()
      }
    }
  }
}

// Whether two of the rows are in one copy, and differ in the field by more than their case.
fn Job.differs_within_a_copy(self, rows: [RowId], field: Int) -> Bool {
  rows.any(row => rows.any(other => {
    row.copy_name == other.copy_name and @values(row)[field] != @values(other)[field]
  }))
}

// Has every copy type the same four rows, and one of them add a row that differs in a cell.
fn Job.with_twin(self, seed: Int) -> Job {
  var rng = random.new(seed)
  paper: Rows = List.filled_by(4, _ => List.filled_by(4, _ => any_cell(edit rng)))
  var job = Job { ..self, rows: [paper, paper, paper, paper] }, twin = paper[rng.below(4)]
  twin[rng.below(4)] = any_cell(edit rng)
  job.rows[rng.below(@count)].insert(rng.below(5), twin)
  job
}

fn any_cell(edit rng: random.Rng) -> Cell { Cell.all[rng.below(Cell.all.size)] }

test "where a copy's rows in a record differ, only the referee settles the field" (
  arbitrary: Job,
  actions: Actions,
  seed: u16,
) {
  for job in [arbitrary, arbitrary.with_twin(seed)] {
    var comparison = job.compare(job.copies())
    accepted = job.rule(edit comparison, actions)
    for (rows, values) in records_shown(comparison) {
      for field, value in values {
        if not job.differs_within_a_copy(rows, field) { continue }
        is_ruled = accepted.values.any(((row, at, _)) => rows.has(row) and at == field)
        expect (value is not none) == is_ruled
      }
    }
  }
}

test "each row is aligned or unmatched, and ends up in one place" (job: Job, actions: Actions) {
  var comparison = job.compare(job.copies())
  accepted = job.rule(edit comparison, actions)
  for id in job.ids() {
    others = comparison.aligned_with(id) else panic("it was entered")
    expect comparison.unmatched_rows().count(row => row == id) == Int(others.is_empty())
    expect others.all(other => (comparison.aligned_with(other) else []).has(id))
  }

  while comparison.questions().first() is some(question) {
    comparison.apply(question.id, :choose(0))
  }

  placed = comparison.final_records().flat_map(record => record.rows) + accepted.discarded
  expect placed.sorted_by(row => (row.copy_name[..], row.index)) == job.ids()
}

test "each unsettled field is in one question, with no choice twice" (job: Job, actions: Actions) {
  var comparison = job.compare(job.copies())
  _ = job.rule(edit comparison, actions)
  questions = comparison.questions()
  expect Set.of(questions.map(question => question.id)).size == questions.size
  for question in questions {
    row = question.choices[0].rows[0]
    same_record = questions.filter(other => other.choices.any(choice => choice.rows.has(row)))
    for field, value in question.record {
      expect same_record.count(other => other.fields.has(columns[field])) == Int(value is none)
    }

    choices = question.choices.map(choice => choice.values.map(value => value.lower_ascii()))
    expect Set.of(choices).size == choices.size
  }
}

test "reopening every record takes back all that was entered or discarded" (
  job: Job,
  actions: Actions,
) {
  var without_moves = actions
  without_moves.retain(((_, action)) => action is not (:same_as(_) | :separate(_)))

  fresh = job.compare(job.copies())
  var comparison = copy fresh
  _ = job.rule(edit comparison, without_moves)
  for id in job.ids() { comparison.reopen(id) }
  expect comparison.questions() == fresh.questions()
  expect comparison.agreed_records() == fresh.agreed_records()
  expect comparison.mistakes() == fresh.mistakes()
}

test "the order of the copies changes nothing" (job: Job, actions: Actions, swaps: [u8; 3]) {
  var reordered = job.copies()
  for at in 1..reordered.size { reordered.swap(at, Int(swaps[at - 1]) % (at + 1)) }

  var first = job.compare(job.copies()), second = job.compare(reordered)
  expect first.questions() == second.questions()
  expect job.rule(edit first, actions) == job.rule(edit second, actions)
  expect first.questions() == second.questions()
  expect first.agreed_records() == second.agreed_records()
  expect first.unmatched_rows() == second.unmatched_rows()
  expect first.mistakes() == second.mistakes() and first.tallies() == second.tallies()
}

test "nor do the copies' names decide anything" (job: Job) {
  renamed = job.copies().map(each => Transcription {
    ..each,
    name: names[3 - (names.find(each.name) else panic("no such copy"))],
  })

  (first, second) = (job.compare(job.copies()), job.compare(renamed))
  expect first.agreed_records().map(each => each.values)
    == second.agreed_records().map(each => each.values)
  expect first.questions().map(each => each.record) == second.questions().map(each => each.record)
}

test "equal copies need no referee" (rows: Rows, has_key: Bool) {
  var fitting = rows
  for edit cells in fitting { cells.truncate(4) }

  job = Job { rows: [fitting, fitting, [], []], count: 2, has_key, needs_three: false }
  comparison = job.compare(job.copies())
  expect comparison.questions().is_empty() and comparison.unmatched_rows().is_empty()
  expect comparison.mistakes().all(mistake => has_key and mistake.kind == :doubled_row)
}

test "a question has rival choices, unless it's about a lone record or a row that's too long" (
  job: Job,
) {
  for question in job.compare(job.copies()).questions() {
    is_too_long = question.choices.any(choice => choice.values.any(value => value.contains(" | ")))
    expect question.choices.size > 1 or question.reason == :too_few_copies or is_too_long
  }
}

// Each list has spellings of one value, which differ only in ways that `lenient_field` ignores.
const spellings: List<List<Text>> = [
  ["", " ", "n/a", "#"],
  ["José O'Neil", " JOSE  ONEIL", "Jose\u{301} O'Neil#"],
  ["7.5", "+07.50", "#7.5 "],
  ["yes", "Y", "y."],
]

fn without_hashes(text: Str) -> Text { text.replace("#", "") }

fn lenient_field(name: Str, is_key: Bool) -> Field {
  synonyms: List<List<Text>> = [["y", "yes"], ["", "n/a"]]
  Field { name, is_key, ignores: Difference.all, synonyms, normalize: without_hashes }
}

test "copies that differ only in what's ignored need no referee" (
  rows: Rows,
  has_key: Bool,
  seed: u16,
) {
  var rng = random.new(seed)
  copies = names.map(name => Transcription {
    name,
    rows: rows.map(cells => cells.first_items(4).map(cell => {
      ways = spellings[Int(cell) % spellings.size]
      ways[rng.below(ways.size)]
    })),
  })

  fields = columns.map(name => lenient_field(name, has_key and name == "f0"))
  comparison = compare(fields, copies, required: 4)
  expect comparison.questions().is_empty() and comparison.unmatched_rows().is_empty()
  expect comparison.mistakes().all(mistake => has_key and mistake.kind == :doubled_row)
}
