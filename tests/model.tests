// A plain model of README.md and NOTES.md, which says whether a ruling or a query is accepted, and
// what each record then is. Only the first alignment is taken from the package.

import random { Rng }
import transcriptions { Comparison, Question, RowId, Ruling, RulingError, Snapshot }
import ./jobs { Job, columns }
import ./reports { record_with, records_shown, rows_of }

pub data Record { rows: List<RowId>, ruled: Map<Text, Text> = Map(), is_discarded: Bool = false }

// Each pair of rows is listed both ways round.
pub data Model {
  records: List<Record>,
  same: List<(RowId, RowId)>,
  apart: List<(RowId, RowId)>,
  queries: List<(RowId, Text)>,
}

pub fn Model.of(comparison: Comparison, ids: [RowId]) -> Model {
  var records = List<Record>()
  for id in ids {
    records.push_unique(Record { rows: record_with(comparison, id) })
  }

  Model { records, same: [], apart: [], queries: [] }
}

pub fn Model.position(self, id: RowId) -> Int {
  @records.find_where(record => record.rows.has(id)) else panic("{id} is in no record")
}

fn pairs(rows: [RowId], others: [RowId]) -> List<(RowId, RowId)> {
  rows.flat_map(row => others.flat_map(other => [(row, other), (other, row)]))
}

pub fn Model.apply(edit self, job: Job, question: Question, ruling: Ruling) fails RulingError {
  if ruling is :same_as_seen(seen) and job.cells(seen.row) != seen.cells {
    fail :row_changed(seen.row)
  }

  asked = rows_of(question)
  at = @position(asked[0])
  if asked.any(row => @position(row) != at) { fail :withdrawn_question }

  match ruling {
    :choose(n) => @records[at].enter(question.fields, question.choices[n].values)
    :enter(values) => @records[at].enter(question.fields, values)
    :discard => {
      edit record = @records[at]
      has_grown = record.rows.any(row => not asked.has(row))
      if has_grown or not record.ruled.is_empty() { fail :contradicts_earlier_ruling }
      record.is_discarded = true
    }
    :same_as(id) => @join(at, asked, id)
    :same_as_seen(seen) => @join(at, asked, seen.row)
    :separate(ids) => @separate(at, asked, ids)
  }
}

fn Record.enter(edit self, fields: [Text], values: [Text]) fails RulingError {
  if @is_discarded { fail :contradicts_earlier_ruling }
  for at, field in fields {
    if (@ruled.get(field) else values[at]) != values[at] { fail :contradicts_earlier_ruling }
  }

  for at, field in fields { @ruled[field] = values[at] }
}

fn Model.join(edit self, at: Int, asked: [RowId], id: RowId) fails RulingError {
  if asked.has(id) { fail :already_in_record(id) }

  from = @position(id)
  if from != at {
    other = @records[from]
    edit record = @records[at]
    were_separated = pairs(record.rows, other.rows).any(pair => @apart.has(pair))
    if were_separated or record.is_discarded != other.is_discarded {
      fail :contradicts_earlier_ruling
    }

    if not other.is_discarded { record.enter(other.ruled.keys(), other.ruled.values()) }
    record.rows += other.rows
    @records.remove(from)
  }

  @same += pairs(asked, [id])
}

fn Model.separate(edit self, at: Int, asked: [RowId], ids: [RowId]) fails RulingError {
  record = @records[at]
  if ids.any(id => not record.rows.has(id)) or record.rows.all(row => ids.has(row)) {
    fail :not_part_of_record
  }

  if record.is_discarded or not record.ruled.is_empty() { fail :contradicts_earlier_ruling }

  var leaving = record.rows.filter(row => ids.has(row))
  while @same.first_where(((row, other)) => leaving.has(row) and not leaving.has(other))
      is some((_, follower)) {
    if asked.has(follower) or asked.all(row => ids.has(row)) { fail :contradicts_earlier_ruling }
    leaving.push(follower)
  }

  staying = record.rows.filter(row => not leaving.has(row))
  @apart += pairs(leaving, staying)
  @records[at].rows = staying
  @records.push(Record { rows: leaving })
}

pub fn Model.reopen(edit self, id: RowId) {
  at = @position(id)
  rows = @records[at].rows
  @same.retain(((row, other)) => not rows.has(row) and not rows.has(other))
  @apart.retain(((row, other)) => not rows.has(row) and not rows.has(other))
  @records[at] = Record { rows }
}

pub fn Model.query(edit self, id: RowId, field: Str) fails RulingError {
  record = @records[@position(id)]
  if record.is_discarded { fail :record_discarded(id) }
  if record.ruled.has(field) { fail :already_ruled(id, field) }
  @queries.push((id, field))
}

// Whether the comparison shows the model's records, each with the values that were ruled for it.
pub fn Model.matches(self, comparison: Comparison) -> Bool {
  shown = records_shown(comparison)
  kept = @records.filter(record => not record.is_discarded)
  Set.of(shown.map(((rows, _)) => in_order(rows))) == Set.of(kept.map(each => in_order(each.rows)))
    and shown.all(((rows, values)) => {
      @records[@position(rows[0])].ruled.all((field, text) => {
        values[columns.find(field) else panic("it's on the form")] == text
      })
    })
}

pub fn in_order(rows: [RowId]) -> List<RowId> {
  rows.sorted_by(row => (row.copy_name[..], row.index))
}

// Gives the comparison and the model one ruling, which both have to accept, or refuse for the same
// reason. Returns whether they accepted it.
pub fn Model.apply_to_both(
  edit self,
  edit comparison: Comparison,
  job: Job,
  question: Question,
  ruling: Ruling,
) -> Bool {
  refused = refusal(() => comparison.apply(question.id, ruling))
  expect refused == refusal(() => @apply(job, question, ruling))
  refused is none
}

pub fn refusal(action: fn() fails RulingError) -> RulingError? {
  action() catch e { return e }
  none
}

// Most rulings move rows, since a value or a discard blocks those until its record is reopened.
pub fn any_ruling(job: Job, question: Question, edit rng: Rng) -> Ruling {
  (ids, asked) = (job.ids(), rows_of(question))
  match rng.below(14) {
    0 => :choose(rng.below(question.choices.size))
    1 => :enter(question.fields.map(field => "{field} {rng.below(2)}"))
    2 => :discard
    3..=6 => :same_as(ids[rng.below(ids.size)])
    7 => :separate([ids[rng.below(ids.size)]])
    8 | 9 => {
      row = ids[rng.below(ids.size)]
      was_there = if rng.chance(0.5) { row } else { ids[rng.below(ids.size)] }
      :same_as_seen(Snapshot { row, cells: job.cells(was_there) })
    }
    else => :separate(List.filled_by(1 + rng.below(2), _ => asked[rng.below(asked.size)]))
  }
}
