// Checks rulings and queries against a plain model of README.md and NOTES.md, which says whether
// one is accepted, and what each record then is. Only the first alignment is taken from the
// package.

import random { Rng }
import transcriptions {
  Comparison, DoubtfulValue, Field, Flaw, Question, Reason, RowId, Ruling, RulingError, Snapshot,
  compare,
}
import ./jobs { Cell, Job, Rows, columns, typist_of }
import ./office { reports_are_equal }
import ./reports { record_with, records_shown, rows_of }

data Record { rows: List<RowId>, ruled: Map<Text, Text> = Map(), is_discarded: Bool = false }

// Each pair of rows is listed both ways round.
data Model {
  records: List<Record>,
  same: List<(RowId, RowId)>,
  apart: List<(RowId, RowId)>,
  queries: List<(RowId, Text)>,
}

fn Model.of(comparison: Comparison, ids: [RowId]) -> Model {
  var records = List<Record>()
  for id in ids {
    records.push_unique(Record { rows: record_with(comparison, id) })
  }

  Model { records, same: [], apart: [], queries: [] }
}

fn Model.position(self, id: RowId) -> Int {
  @records.find_where(record => record.rows.has(id)) else panic("{id} is in no record")
}

fn pairs(rows: [RowId], others: [RowId]) -> List<(RowId, RowId)> {
  rows.flat_map(row => others.flat_map(other => [(row, other), (other, row)]))
}

// Gives the comparison and the model one ruling, which both have to accept, or refuse for the same
// reason. Returns whether they accepted it.
fn Model.apply_to_both(
  edit self,
  edit comparison: Comparison,
  job: Job,
  question: Question,
  ruling: Ruling,
) -> Bool {
  refused = refusal(() => comparison.apply(question.id, ruling))
  expect refused == refusal(() => @apply(job, question, ruling))
  refused is none
}

fn refusal(action: fn() fails RulingError) -> RulingError? {
  action() catch e { return e }
  none
}

fn Model.apply(edit self, job: Job, question: Question, ruling: Ruling) fails RulingError {
  if ruling is :same_as_seen(seen) and job.cells(seen.row) != seen.cells {
    fail :row_changed(seen.row)
  }

  asked = rows_of(question)
  at = @position(asked[0])
  if asked.any(row => @position(row) != at) { fail :withdrawn_question }

  match ruling {
    :choose(n) => @records[at].enter(question.fields, question.choices[n].values)
    :enter(values) => @records[at].enter(question.fields, values)
    :discard => {
      edit record = @records[at]
      has_grown = record.rows.any(row => not asked.has(row))
      if has_grown or not record.ruled.is_empty() { fail :contradicts_earlier_ruling }
      record.is_discarded = true
    }
    :same_as(id) => @join(at, asked, id)
    :same_as_seen(seen) => @join(at, asked, seen.row)
    :separate(ids) => @separate(at, asked, ids)
  }
}

fn Record.enter(edit self, fields: [Text], values: [Text]) fails RulingError {
  if @is_discarded { fail :contradicts_earlier_ruling }
  for at, field in fields {
    if (@ruled.get(field) else values[at]) != values[at] { fail :contradicts_earlier_ruling }
  }

  for at, field in fields { @ruled[field] = values[at] }
}

fn Model.join(edit self, at: Int, asked: [RowId], id: RowId) fails RulingError {
  if asked.has(id) { fail :already_in_record(id) }

  from = @position(id)
  if from != at {
    other = @records[from]
    edit record = @records[at]
    were_separated = pairs(record.rows, other.rows).any(pair => @apart.has(pair))
    if were_separated or record.is_discarded != other.is_discarded {
      fail :contradicts_earlier_ruling
    }

    if not other.is_discarded { record.enter(other.ruled.keys(), other.ruled.values()) }
    record.rows += other.rows
    @records.remove(from)
  }

  @same += pairs(asked, [id])
}

fn Model.separate(edit self, at: Int, asked: [RowId], ids: [RowId]) fails RulingError {
  record = @records[at]
  if ids.any(id => not record.rows.has(id)) or record.rows.all(row => ids.has(row)) {
    fail :not_part_of_record
  }

  if record.is_discarded or not record.ruled.is_empty() { fail :contradicts_earlier_ruling }

  var leaving = record.rows.filter(row => ids.has(row))
  while @same.first_where(((row, other)) => leaving.has(row) and not leaving.has(other))
      is some((_, follower)) {
    if asked.has(follower) or asked.all(row => ids.has(row)) { fail :contradicts_earlier_ruling }
    leaving.push(follower)
  }

  staying = record.rows.filter(row => not leaving.has(row))
  @apart += pairs(leaving, staying)
  @records[at].rows = staying
  @records.push(Record { rows: leaving })
}

fn Model.reopen(edit self, id: RowId) {
  at = @position(id)
  rows = @records[at].rows
  @same.retain(((row, other)) => not rows.has(row) and not rows.has(other))
  @apart.retain(((row, other)) => not rows.has(row) and not rows.has(other))
  @records[at] = Record { rows }
}

fn Model.query(edit self, id: RowId, field: Str) fails RulingError {
  record = @records[@position(id)]
  if record.is_discarded { fail :record_discarded(id) }
  if record.ruled.has(field) { fail :already_ruled(id, field) }
  @queries.push((id, field))
}

// Whether the comparison shows the model's records, each with the values that were ruled for it.
fn Model.matches(self, comparison: Comparison) -> Bool {
  shown = records_shown(comparison)
  kept = @records.filter(record => not record.is_discarded)
  Set.of(shown.map(((rows, _)) => in_order(rows))) == Set.of(kept.map(each => in_order(each.rows)))
    and shown.all(((rows, values)) => {
      @records[@position(rows[0])].ruled.all((field, text) => {
        values[columns.find(field) else panic("it's on the form")] == text
      })
    })
}

fn in_order(rows: [RowId]) -> List<RowId> { rows.sorted_by(row => (row.copy_name[..], row.index)) }

// Most rulings move rows, since a value or a discard blocks those until its record is reopened.
fn any_ruling(job: Job, question: Question, edit rng: Rng) -> Ruling {
  (ids, asked) = (job.ids(), rows_of(question))
  match rng.below(14) {
    0 => :choose(rng.below(question.choices.size))
    1 => :enter(question.fields.map(field => "{field} {rng.below(2)}"))
    2 => :discard
    3..=6 => :same_as(ids[rng.below(ids.size)])
    7 => :separate([ids[rng.below(ids.size)]])
    8 | 9 => {
      row = ids[rng.below(ids.size)]
      was_there = if rng.chance(0.5) { row } else { ids[rng.below(ids.size)] }
      :same_as_seen(Snapshot { row, cells: job.cells(was_there) })
    }
    else => :separate(List.filled_by(1 + rng.below(2), _ => asked[rng.below(asked.size)]))
  }
}

test "rulings and reopenings do what a plain model does" (job: Job, seed: u16) {
  var comparison = job.compare(job.copies()), rng = random.new(seed)
  ids = job.ids()
  var model = Model.of(comparison, ids), questions = comparison.questions()
  for _ in 0..40 {
    question = rng.choice(questions) else break
    if rng.chance(0.2) {
      id = ids[rng.below(ids.size)]
      comparison.reopen(id)
      model.reopen(id)
    } else {
      ruling = any_ruling(job, question, edit rng)
      _ = model.apply_to_both(edit comparison, job, question, ruling)
    }

    expect model.matches(comparison)
    for new in comparison.questions() { questions.push_unique(new) }
  }
}

// What one field asks of its values. Letter case is ignored, except by the mark, which is "X".
data Demands { has_mark: Bool = false, has_list: Bool = false, needs_answer: Bool = false }

fn Demands.flaw(self, value: Str) -> Flaw? {
  if @has_mark and value == "X" { return :mark }
  is_allowed = if value == "" { not @needs_answer } else { not @has_list or "xXy".contains(value) }
  if is_allowed { none } else { :not_allowed }
}

fn Job.compare_with(self, demands: [Demands]) -> Comparison {
  fields = List.filled_by(4, at => Field {
    name: columns[at],
    is_key: @has_key and at == 0,
    ignores: [:letter_case],
    allows: if demands[at].has_list { ["x", "Y"] } else { [] },
    needs_answer: demands[at].needs_answer,
    marks: if demands[at].has_mark { ["X"] } else { [] },
  })

  compare(fields, @copies(), @required())
}

// Arbitrary copies seldom agree, so this has them all type one paper, with a few slips.
fn Job.from_one_paper(self, edit rng: Rng) -> Job {
  paper: Rows = List.filled_by(4, _ => List.filled_by(4, _ => Cell.all[rng.below(5)]))
  var job = Job { ..self, rows: [paper, paper, paper, paper] }
  for _ in 0..rng.below(5) {
    edit rows = job.rows[rng.below(@count)]
    edit cells = rows[rng.below(4)]
    if rng.chance(0.7) {
      cells[rng.below(4)] = Cell.all[rng.below(5)]
    } else {
      cells.pop()
      cells.insert(rng.below(2), :blank)
    }
  }

  job
}

// Returns why a value that the votes would settle has to be asked instead.
fn Model.doubt(self, demands: [Demands], row: RowId, at: Int, value: Str) -> Reason? {
  record = @records[@position(row)]
  if record.ruled.has(columns[at]) { return none }
  if demands[at].flaw(value) == :mark { return :illegible }
  if demands[at].flaw(value) == :not_allowed { return :not_allowed }
  if record.rows.any(each => @queries.has((each, columns[at]))) { :queried } else { none }
}

fn query_at_random(job: Job, edit comparison: Comparison, edit model: Model, edit rng: Rng) {
  id = rng.choice(job.ids()) else return
  field = columns[rng.below(4)]
  expect refusal(() => comparison.query(id, field)) == refusal(() => model.query(id, field))
}

fn expect_doubtful_values(comparison: Comparison, demands: [Demands]) {
  var doubtful = List<DoubtfulValue>()
  for record in comparison.agreed_records() {
    for at, value in record.values {
      flaw = demands[at].flaw(value) else continue
      doubtful.push(DoubtfulValue { rows: record.rows, field: columns[at], value, flaw })
    }
  }

  expect comparison.doubtful_values() == doubtful
  for each in doubtful.filter(each => each.flaw == :mark) {
    charged = comparison.mistakes().filter(mistake => each.rows.has(mistake.row))
    expect not charged.any(mistake => mistake.fields.has(each.field))
  }
}

test "only the referee settles a value that's a mark, isn't allowed or was queried" (
  arbitrary: Job,
  demands: [Demands; 4],
  seed: u16,
) {
  var rng = random.new(seed)
  job = if rng.chance(0.3) { arbitrary } else { arbitrary.from_one_paper(edit rng) }
  var comparison = job.compare_with(demands)
  var model = Model.of(comparison, job.ids()), questions = comparison.questions()
  for _ in 0..25 {
    if rng.chance(0.2) {
      query_at_random(job, edit comparison, edit model, edit rng)
    } else if rng.chance(0.2) and rng.choice(job.ids()) is some(id) {
      comparison.reopen(id)
      model.reopen(id)
    } else if rng.choice(questions) is some(question) {
      ruling = if rng.chance(0.4) { :choose(0) } else { any_ruling(job, question, edit rng) }
      _ = model.apply_to_both(edit comparison, job, question, ruling)
    }

    expect model.matches(comparison)
    for (rows, values) in records_shown(comparison) {
      for at, value in values {
        if value is some(text) { expect model.doubt(demands, rows[0], at, text) is none }
      }
    }

    expect_doubtful_values(comparison, demands)
    for new in comparison.questions() { questions.push_unique(new) }
  }
}

// Expects `strict` to ask all that `plain` does, and then to ask about each doubtful value that
// `plain` settles. Every other value has to be the same in both.
fn Model.expect_only_doubts_added(self, demands: [Demands], plain: Comparison, strict: Comparison) {
  var added = strict.questions()
  for question in plain.questions() {
    at = added.find_where(each => each.id == question.id) else panic("{question} isn't asked")
    expect Question { ..added.remove(at), record: question.record } == question
  }

  var expected = Set<(List<RowId>, List<Text>, Reason)>()
  for (rows, values) in records_shown(plain) {
    (_, kept) = records_shown(strict).first_where(each => in_order(each.0) == in_order(rows))
      else panic("the rows are aligned differently")
    for at, value in values {
      if value is some(text) and @doubt(demands, rows[0], at, text) is some(reason) {
        expected.add((in_order(rows), [columns[at]], reason))
        expect kept[at] is none
      } else {
        expect kept[at] == value
      }
    }
  }

  expect added.size == expected.size
  expect Set.of(added.map(each => (in_order(rows_of(each)), each.fields, each.reason))) == expected
}

test "limits and queries choose no value, and rulings that were saved without them replay" (
  arbitrary: Job,
  demands: [Demands; 4],
  seed: u16,
) {
  var rng = random.new(seed)
  job = if rng.chance(0.3) { arbitrary } else { arbitrary.from_one_paper(edit rng) }
  var plain = job.compare_with(demands.map(each => Demands { has_mark: each.has_mark }))
  var strict = job.compare_with(demands)
  var model = Model.of(plain, job.ids()), questions = plain.questions()
  for _ in 0..15 {
    model.expect_only_doubts_added(demands, plain, strict)
    if rng.chance(0.2) {
      query_at_random(job, edit strict, edit model, edit rng)
    } else if rng.chance(0.2) and rng.choice(job.ids()) is some(id) {
      plain.reopen(id)
      strict.reopen(id)
      model.reopen(id)
    } else if rng.choice(questions) is some(question) {
      ruling = any_ruling(job, question, edit rng)
      plain.apply(question.id, ruling) catch _ { continue }
      strict.apply(question.id, ruling)
      model.apply(job, question, ruling)
    }

    for new in plain.questions() { questions.push_unique(new) }
  }
}

// The ditto is "y". If it's strict, the form also has limits.
fn Job.compare_with_dittos(self, has_ditto: [Bool], is_strict: Bool) -> Comparison {
  fields = List.filled_by(4, at => Field {
    name: columns[at],
    is_key: @has_key and at == 0,
    ignores: [:letter_case],
    needs_answer: is_strict,
    dittos: if has_ditto[at] { ["y"] } else { [] },
  })

  compare(fields, @copies(), @required())
}

// A ditto has the value that's ruled for the row above, or else the one that's in that row.
fn Model.value(self, job: Job, has_ditto: [Bool], id: RowId, at: Int) -> Text {
  var row = id
  while has_ditto[at] and job.values(row)[at] == "y" and row.index > 0 {
    row.index -= 1
    if @records[@position(row)].ruled.get(columns[at]) is some(text) { return text.lower_ascii() }
  }

  job.values(row)[at]
}

// Returns the records that there are once every question is answered, those that waited included.
fn finished(comparison: Comparison) -> List<transcriptions.Record> {
  var ruled = copy comparison
  while ruled.questions().first() is some(question) {
    ruled.apply(question.id, :enter(question.fields.map(_ => "x")))
  }

  ruled.final_records()
}

fn Model.expect_dittos_read(self, job: Job, has_ditto: [Bool], comparison: Comparison) {
  for (rows, values) in records_shown(comparison) {
    record = @records[@position(rows[0])]
    expect in_order(rows) == in_order(record.rows) and not record.is_discarded
    for at, value in values {
      expect not (has_ditto[at] and value == "y")
      if record.ruled.get(columns[at]) is some(text) {
        expect value == text
      } else if value is some(text) {
        backers = rows.filter(row => @value(job, has_ditto, row, at) == text.lower_ascii())
        expect Set.of(backers.map(row => typist_of(row.copy_name))).size >= job.required()
      }
    }
  }

  for question in comparison.questions() {
    fields = question.fields.map(name => columns.find(name) else panic("it's on the form"))
    for choice in question.choices {
      for row in choice.rows {
        expect choice.values.map(value => value.lower_ascii())
          == fields.map(at => @value(job, has_ditto, row, at))
      }
    }
  }
}

test "dittos stand for what a plain model says, after any rulings, and limits hide no question" (
  arbitrary: Job,
  has_ditto: [Bool; 4],
  seed: u16,
) {
  var rng = random.new(seed)
  job = if rng.chance(0.3) { arbitrary } else { arbitrary.from_one_paper(edit rng) }
  fresh = job.compare_with_dittos(has_ditto, false)
  var plain = copy fresh
  var strict = job.compare_with_dittos(has_ditto, true), questions = plain.questions()
  records = finished(plain).map(each => Record { rows: each.rows })
  var model = Model { records, same: [], apart: [], queries: [] }
  for _ in 0..15 {
    model.expect_dittos_read(job, has_ditto, plain)
    expect Set.of(strict.questions().map(each => each.id))
      .has_all(Set.of(plain.questions().map(each => each.id)))

    if rng.chance(0.2) and rng.choice(job.ids()) is some(id) {
      plain.reopen(id)
      strict.reopen(id)
      model.reopen(id)
    } else if rng.choice(questions) is some(question) {
      var ruling = if rng.chance(0.4) { :choose(0) } else { any_ruling(job, question, edit rng) }
      if edit ruling is :same_as_seen(seen) {
        seen.ditto_values = fresh.snapshot(seen.row).ditto_values
      }

      is_ditto = ruling is :choose(n) and columns.any(name => {
        at = question.fields.find(name) else return false
        has_ditto[columns.find(name) else panic("it's one")]
          and question.choices[n].values[at] == "y"
      })

      if is_ditto {
        expect plain.apply(question.id, ruling) fails :value_is_ditto(_) | :withdrawn_question
      } else if model.apply_to_both(edit plain, job, question, ruling) {
        strict.apply(question.id, ruling)
      }
    }

    for new in plain.questions() { questions.push_unique(new) }
  }

  kept = model.records.filter(record => not record.is_discarded)
  expect Set.of(finished(plain).map(each => each.rows))
    == Set.of(kept.map(each => in_order(each.rows)))
  expect plain.mistakes().all(mistake => job.ids().has(mistake.row))
}

// Whether a row's ditto is under a row that was discarded, or a record that its copy skipped.
fn Model.is_cut_off(self, row: RowId, above: [RowId]) -> Bool {
  row.index > 0
    and (@records[@position(RowId { ..row, index: row.index - 1 })].is_discarded
      or (not above.is_empty() and above.all(other => other.copy_name != row.copy_name)))
}

// Has typists skip rows, alone or together.
fn Job.with_skips(self, edit rng: Rng) -> Job {
  var job = self
  for at in reverse 0..4 {
    if rng.chance(0.5) { continue }
    for edit rows in job.rows {
      if rng.chance(0.5) { rows.remove(at) }
    }
  }

  job
}

test "a ditto under a discarded or skipped row settles only what the kept record above has" (
  arbitrary: Job,
  seed: u16,
) {
  var rng = random.new(seed)
  job = arbitrary.from_one_paper(edit rng).with_skips(edit rng)
  has_ditto = [false, true, true, true]
  var comparison = job.compare_with_dittos(has_ditto, false)
  records = finished(comparison).map(each => Record { rows: each.rows })
  var model = Model { records, same: [], apart: [], queries: [] }
  while rng.choice(comparison.questions()) is some(question) {
    ruling: Ruling = if rng.chance(0.3) {
      :discard
    } else {
      :enter(question.fields.map(_ => ["x", "z"][rng.below(2)]))
    }

    comparison.apply(question.id, ruling) catch :contradicts_earlier_ruling { continue }
    model.apply(job, question, ruling)
  }

  // If the copies are in different orders, they don't say which record is above.
  final = comparison.final_records()
  for _, rows in final.flat_map(record => record.rows).group_by(row => row.copy_name) {
    if not rows.map(row => row.index).is_sorted() { return }
  }

  for number, record in final {
    above = final.get(number - 1) else transcriptions.Record { values: [], rows: [] }
    for at in 1..4 {
      value = record.values[at].lower_ascii()
      is_ruled = model.records[model.position(record.rows[0])].ruled.has(columns[at])
      if is_ruled or above.values.get(at)?.lower_ascii() == value { continue }

      backers = record.rows.filter(row => {
        model.value(job, has_ditto, row, at) == value
          and not (job.cells(row)[at] == "y" and model.is_cut_off(row, above.rows))
      })

      expect Set.of(backers.map(row => typist_of(row.copy_name))).size >= job.required()
    }
  }
}

test "until the referee rules, a row with a ditto in its key is its copy's only row in its record" (
  arbitrary: Job,
  has_ditto: [Bool; 3],
  seed: u16,
) {
  // Some rows are typed again, with a ditto for the key or a typo or both.
  var rng = random.new(seed), job = Job { ..arbitrary, has_key: true }.from_one_paper(edit rng)
  for edit rows in job.rows {
    at = rng.below(4)
    var again = copy rows[at]
    if rng.chance(0.7) { again[0] = :y }
    if rng.chance(0.3) { again[1 + rng.below(3)] = :z }
    if rng.chance(0.6) { rows.insert(at + rng.below(2), again) }
  }

  for record in finished(job.compare_with_dittos([true].list() + has_ditto, false)) {
    for row in record.rows.filter(each => job.cells(each)[0] == "y") {
      expect record.rows.filter(other => other.copy_name == row.copy_name) == [row]
    }
  }
}

test "dittos that nobody types change nothing" (job: Job) {
  fields = columns.map(name => {
    Field { name, is_key: job.has_key and name == "f0", ignores: [:letter_case], dittos: ["do"] }
  })

  expect reports_are_equal(compare(fields, job.copies(), job.required()), job.compare(job.copies()))
}
