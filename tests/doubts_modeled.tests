// Checks marks, limits and queries on arbitrary copies, against the plain model.

import random { Rng }
import transcriptions { Comparison, DoubtfulValue, Field, Flaw, Question, Reason, RowId, compare }
import ./jobs { Job, columns }
import ./model { Model, any_ruling, in_order, refusal }
import ./reports { records_shown, rows_of }

// What one field asks of its values. Letter case is ignored, except by the mark, which is "X".
data Demands { has_mark: Bool = false, has_list: Bool = false, needs_answer: Bool = false }

fn Demands.flaw(self, value: Str) -> Flaw? {
  if @has_mark and value == "X" { return :mark }
  is_allowed = if value == "" { not @needs_answer } else { not @has_list or "xXy".contains(value) }
  if is_allowed { none } else { :not_allowed }
}

fn Job.compare_with(self, demands: [Demands]) -> Comparison {
  fields = List.filled_by(4, at => Field {
    name: columns[at],
    is_key: @has_key and at == 0,
    ignores: [:letter_case],
    allows: if demands[at].has_list { ["x", "Y"] } else { [] },
    needs_answer: demands[at].needs_answer,
    marks: if demands[at].has_mark { ["X"] } else { [] },
  })

  compare(fields, @copies(), @required())
}

// Returns why a value that the votes would settle has to be asked instead.
fn Model.doubt(self, demands: [Demands], row: RowId, at: Int, value: Str) -> Reason? {
  record = @records[@position(row)]
  if record.ruled.has(columns[at]) { return none }
  if demands[at].flaw(value) == :mark { return :illegible }
  if demands[at].flaw(value) == :not_allowed { return :not_allowed }
  if record.rows.any(each => @queries.has((each, columns[at]))) { :queried } else { none }
}

fn query_at_random(job: Job, edit comparison: Comparison, edit model: Model, edit rng: Rng) {
  id = rng.choice(job.ids()) else return
  field = columns[rng.below(4)]
  expect refusal(() => comparison.query(id, field)) == refusal(() => model.query(id, field))
}

fn expect_doubtful_values(comparison: Comparison, demands: [Demands]) {
  var doubtful = List<DoubtfulValue>()
  for record in comparison.agreed_records() {
    for at, value in record.values {
      flaw = demands[at].flaw(value) else continue
      doubtful.push(DoubtfulValue { rows: record.rows, field: columns[at], value, flaw })
    }
  }

  expect comparison.doubtful_values() == doubtful
  for each in doubtful.filter(each => each.flaw == :mark) {
    charged = comparison.mistakes().filter(mistake => each.rows.has(mistake.row))
    expect not charged.any(mistake => mistake.fields.has(each.field))
  }
}

test "only the referee settles a value that's a mark, isn't allowed or was queried" (
  arbitrary: Job,
  demands: [Demands; 4],
  seed: u16,
) {
  var rng = random.new(seed)
  job = if rng.chance(0.3) { arbitrary } else { arbitrary.from_one_paper(edit rng) }
  var comparison = job.compare_with(demands)
  var model = Model.of(comparison, job.ids()), questions = comparison.questions()
  for _ in 0..25 {
    if rng.chance(0.2) {
      query_at_random(job, edit comparison, edit model, edit rng)
    } else if rng.chance(0.2) and rng.choice(job.ids()) is some(id) {
      comparison.reopen(id)
      model.reopen(id)
    } else if rng.choice(questions) is some(question) {
      ruling = if rng.chance(0.4) { :choose(0) } else { any_ruling(job, question, edit rng) }
      _ = model.apply_to_both(edit comparison, job, question, ruling)
    }

    expect model.matches(comparison)
    for (rows, values) in records_shown(comparison) {
      for at, value in values {
        if value is some(text) { expect model.doubt(demands, rows[0], at, text) is none }
      }
    }

    expect_doubtful_values(comparison, demands)
    for new in comparison.questions() { questions.push_unique(new) }
  }
}

// Expects `strict` to ask all that `plain` does, and then to ask about each doubtful value that
// `plain` settles. Every other value has to be the same in both.
fn Model.expect_only_doubts_added(self, demands: [Demands], plain: Comparison, strict: Comparison) {
  var added = strict.questions()
  for question in plain.questions() {
    at = added.find_where(each => each.id == question.id) else panic("{question} isn't asked")
    expect Question { ..added.remove(at), record: question.record } == question
  }

  var expected = Set<(List<RowId>, List<Text>, Reason)>()
  for (rows, values) in records_shown(plain) {
    (_, kept) = records_shown(strict).first_where(each => in_order(each.0) == in_order(rows))
      else panic("the rows are aligned differently")
    for at, value in values {
      if value is some(text) and @doubt(demands, rows[0], at, text) is some(reason) {
        expected.add((in_order(rows), [columns[at]], reason))
        expect kept[at] is none
      } else {
        expect kept[at] == value
      }
    }
  }

  expect added.size == expected.size
  expect Set.of(added.map(each => (in_order(rows_of(each)), each.fields, each.reason))) == expected
}

test "limits and queries choose no value, and rulings that were saved without them replay" (
  arbitrary: Job,
  demands: [Demands; 4],
  seed: u16,
) {
  var rng = random.new(seed)
  job = if rng.chance(0.3) { arbitrary } else { arbitrary.from_one_paper(edit rng) }
  var plain = job.compare_with(demands.map(each => Demands { has_mark: each.has_mark }))
  var strict = job.compare_with(demands)
  var model = Model.of(plain, job.ids()), questions = plain.questions()
  for _ in 0..15 {
    model.expect_only_doubts_added(demands, plain, strict)
    if rng.chance(0.2) {
      query_at_random(job, edit strict, edit model, edit rng)
    } else if rng.chance(0.2) and rng.choice(job.ids()) is some(id) {
      plain.reopen(id)
      strict.reopen(id)
      model.reopen(id)
    } else if rng.choice(questions) is some(question) {
      ruling = any_ruling(job, question, edit rng)
      plain.apply(question.id, ruling) catch _ { continue }
      strict.apply(question.id, ruling)
      model.apply(job, question, ruling)
    }

    for new in plain.questions() { questions.push_unique(new) }
  }
}
