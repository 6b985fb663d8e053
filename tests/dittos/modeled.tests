// Checks dittos on arbitrary copies, against the plain model.

import random { Rng }
import transcriptions { Comparison, Field, RowId, Ruling, compare }
import ../jobs { Job, columns, typist_of }
import ../model { Model, Record, any_ruling, in_order }
import ../office { reports_are_equal }
import ../reports { records_shown }

// The ditto is "y". If it's strict, the form also has limits.
fn Job.compare_with_dittos(self, has_ditto: [Bool], is_strict: Bool) -> Comparison {
  fields = List.filled_by(4, at => Field {
    name: columns[at],
    is_key: @has_key and at == 0,
    ignores: [:letter_case],
    needs_answer: is_strict,
    dittos: if has_ditto[at] { ["y"] } else { [] },
  })

  compare(fields, @copies(), @required())
}

// A ditto has the value that's ruled for the row above, or else the one that's in that row.
fn Model.value(self, job: Job, has_ditto: [Bool], id: RowId, at: Int) -> Text {
  var row = id
  while has_ditto[at] and job.values(row)[at] == "y" and row.index > 0 {
    row.index -= 1
    if @records[@position(row)].ruled.get(columns[at]) is some(text) { return text.lower_ascii() }
  }

  job.values(row)[at]
}

// Returns the records that there are once every question is answered, those that waited included.
fn finished(comparison: Comparison) -> List<transcriptions.Record> {
  var ruled = copy comparison
  while ruled.questions().first() is some(question) {
    ruled.apply(question.id, :enter(question.fields.map(_ => "x")))
  }

  ruled.final_records()
}

fn Model.expect_dittos_read(self, job: Job, has_ditto: [Bool], comparison: Comparison) {
  for (rows, values) in records_shown(comparison) {
    record = @records[@position(rows[0])]
    expect in_order(rows) == in_order(record.rows) and not record.is_discarded
    for at, value in values {
      expect not (has_ditto[at] and value == "y")
      if record.ruled.get(columns[at]) is some(text) {
        expect value == text
      } else if value is some(text) {
        backers = rows.filter(row => @value(job, has_ditto, row, at) == text.lower_ascii())
        expect Set.of(backers.map(row => typist_of(row.copy_name))).size >= job.required()
      }
    }
  }

  for question in comparison.questions() {
    fields = question.fields.map(name => columns.find(name) else panic("it's on the form"))
    for choice in question.choices {
      for row in choice.rows {
        expect choice.values.map(value => value.lower_ascii())
          == fields.map(at => @value(job, has_ditto, row, at))
      }
    }
  }
}

test "dittos stand for what a plain model says, after any rulings, and limits hide no question" (
  arbitrary: Job,
  has_ditto: [Bool; 4],
  seed: u16,
) {
  var rng = random.new(seed)
  job = if rng.chance(0.3) { arbitrary } else { arbitrary.from_one_paper(edit rng) }
  fresh = job.compare_with_dittos(has_ditto, false)
  var plain = copy fresh
  var strict = job.compare_with_dittos(has_ditto, true), questions = plain.questions()
  records = finished(plain).map(each => Record { rows: each.rows })
  var model = Model { records, same: [], apart: [], queries: [] }
  for _ in 0..15 {
    model.expect_dittos_read(job, has_ditto, plain)
    expect Set.of(strict.questions().map(each => each.id))
      .has_all(Set.of(plain.questions().map(each => each.id)))

    if rng.chance(0.2) and rng.choice(job.ids()) is some(id) {
      plain.reopen(id)
      strict.reopen(id)
      model.reopen(id)
    } else if rng.choice(questions) is some(question) {
      var ruling = if rng.chance(0.4) { :choose(0) } else { any_ruling(job, question, edit rng) }
      if edit ruling is :same_as_seen(seen) {
        seen.ditto_values = fresh.snapshot(seen.row).ditto_values
      }

      is_ditto = ruling is :choose(n) and columns.any(name => {
        at = question.fields.find(name) else return false
        has_ditto[columns.find(name) else panic("it's one")]
          and question.choices[n].values[at] == "y"
      })

      if is_ditto {
        expect plain.apply(question.id, ruling) fails :value_is_ditto(_) | :withdrawn_question
      } else if model.apply_to_both(edit plain, job, question, ruling) {
        strict.apply(question.id, ruling)
      }
    }

    for new in plain.questions() { questions.push_unique(new) }
  }

  kept = model.records.filter(record => not record.is_discarded)
  expect Set.of(finished(plain).map(each => each.rows))
    == Set.of(kept.map(each => in_order(each.rows)))
  expect plain.mistakes().all(mistake => job.ids().has(mistake.row))
}

// Whether a row's ditto is under a row that was discarded, or a record that its copy skipped.
fn Model.is_cut_off(self, row: RowId, above: [RowId]) -> Bool {
  row.index > 0
    and (@records[@position(RowId { ..row, index: row.index - 1 })].is_discarded
      or (not above.is_empty() and above.all(other => other.copy_name != row.copy_name)))
}

// Has typists skip rows, alone or together.
fn Job.with_skips(self, edit rng: Rng) -> Job {
  var job = self
  for at in reverse 0..4 {
    if rng.chance(0.5) { continue }
    for edit rows in job.rows {
      if rng.chance(0.5) { rows.remove(at) }
    }
  }

  job
}

test "a ditto under a discarded or skipped row settles only what the kept record above has" (
  arbitrary: Job,
  seed: u16,
) {
  var rng = random.new(seed)
  job = arbitrary.from_one_paper(edit rng).with_skips(edit rng)
  has_ditto = [false, true, true, true]
  var comparison = job.compare_with_dittos(has_ditto, false)
  records = finished(comparison).map(each => Record { rows: each.rows })
  var model = Model { records, same: [], apart: [], queries: [] }
  while rng.choice(comparison.questions()) is some(question) {
    ruling: Ruling = if rng.chance(0.3) {
      :discard
    } else {
      :enter(question.fields.map(_ => ["x", "z"][rng.below(2)]))
    }

    comparison.apply(question.id, ruling) catch :contradicts_earlier_ruling { continue }
    model.apply(job, question, ruling)
  }

  // If the copies are in different orders, they don't say which record is above.
  final = comparison.final_records()
  for _, rows in final.flat_map(record => record.rows).group_by(row => row.copy_name) {
    if not rows.map(row => row.index).is_sorted() { return }
  }

  for number, record in final {
    above = final.get(number - 1) else transcriptions.Record { values: [], rows: [] }
    for at in 1..4 {
      value = record.values[at].lower_ascii()
      is_ruled = model.records[model.position(record.rows[0])].ruled.has(columns[at])
      if is_ruled or above.values.get(at)?.lower_ascii() == value { continue }

      backers = record.rows.filter(row => {
        model.value(job, has_ditto, row, at) == value
          and not (job.cells(row)[at] == "y" and model.is_cut_off(row, above.rows))
      })

      expect Set.of(backers.map(row => typist_of(row.copy_name))).size >= job.required()
    }
  }
}

test "until the referee rules, a row with a ditto in its key is its copy's only row in its record" (
  arbitrary: Job,
  has_ditto: [Bool; 3],
  seed: u16,
) {
  // Some rows are typed again, with a ditto for the key or a typo or both.
  var rng = random.new(seed), job = Job { ..arbitrary, has_key: true }.from_one_paper(edit rng)
  for edit rows in job.rows {
    at = rng.below(4)
    var again = copy rows[at]
    if rng.chance(0.7) { again[0] = :y }
    if rng.chance(0.3) { again[1 + rng.below(3)] = :z }
    if rng.chance(0.6) { rows.insert(at + rng.below(2), again) }
  }

  for record in finished(job.compare_with_dittos([true].list() + has_ditto, false)) {
    for row in record.rows.filter(each => job.cells(each)[0] == "y") {
      expect record.rows.filter(other => other.copy_name == row.copy_name) == [row]
    }
  }
}

test "dittos that nobody types change nothing" (job: Job) {
  fields = columns.map(name => {
    Field { name, is_key: job.has_key and name == "f0", ignores: [:letter_case], dittos: ["do"] }
  })

  expect reports_are_equal(compare(fields, job.copies(), job.required()), job.compare(job.copies()))
}
