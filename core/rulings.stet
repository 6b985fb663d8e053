// What a referee can rule, and what has been ruled about one record.

import json { Json }
import ./entries { RowId }
import ./fields { Field }

// A row, and the very cells that it had when the referee saw it.
pub data Snapshot {
  row: RowId,
  cells: List<Text>,
  // What its dittos stood for, if it has any. Rows of dittos look alike from one family to the
  // next.
  ditto_values: List<Text>? = none,
}

pub Snapshot is Json

pub type Ruling =
  // The paper has `question.choices[n]`. If too few copies have the record, this also keeps it.
  | choose(Int)
  // The paper has these values, one for each of the question's fields.
  | enter(List<Text>)
  // The record isn't on paper.
  | discard
  // The record is the same one as that row's. What they differ in is then asked.
  | same_as(RowId)
  // This is `same_as` for a join that's saved. It's refused unless the row still has those cells.
  | same_as_seen(Snapshot)
  // These rows were wrongly aligned, and are another record. Each record is then compared anew.
  | separate(List<RowId>)

pub type RulingError =
  | unknown_question
  | withdrawn_question
  | no_such_choice(Int)
  | wrong_value_count(given: Int, needed: Int)
  | no_such_row(RowId)
  | row_changed(RowId)
  | already_in_record(RowId)
  | not_part_of_record
  | contradicts_earlier_ruling
  | value_is_ditto(field: Text)
  // These three only refuse a query.
  | no_such_field(Text)
  | record_discarded(RowId)
  | already_ruled(row: RowId, field: Text)

pub RulingError is Shown {
  fn text(self) -> Text {
    match self {
      :unknown_question => "no such question was asked, so the copies or the form may have changed"
      :withdrawn_question => "the question was withdrawn when its rows were separated"
      :no_such_choice(choice) => "the question has no choice {choice}"
      :wrong_value_count(given, needed) => "the question needs {needed} values, not {given}"
      :no_such_row(row) => "{row} was never entered"
      :row_changed(row) => "{row} is no longer the row that the referee saw"
      :already_in_record(row) => "{row} is one of the question's own rows"
      :not_part_of_record => "the rows to separate have to be some of the record's, but not all"
      :contradicts_earlier_ruling => "the ruling contradicts an earlier one on the same record"
      :value_is_ditto(field) => "{field} can't be a ditto, so write its value out"
      :no_such_field(field) => "the form has no field named {field}"
      :record_discarded(row) => "{row} has been discarded"
      :already_ruled(row, field) => "{field} in {row} has already been ruled"
    }
  }
}

// What the referee has decided about a record: the values of some fields, or that it doesn't exist.
pub type Decided = values(Map<Int, Text>) | discarded

pub fn Decided.nothing() -> Decided { :values(Map()) }

pub spec fn Decided.is_nothing(self) -> Bool { self is :values(by_field) and by_field.is_empty() }

pub spec fn Decided.has_no_dittos(self, form: [Field]) -> Bool {
  every at, field in form {
    if @value(at) is some(text) { not field.is_ditto(text) }
  }
}

// Takes a value for each of the fields.
pub fn Decided.of(fields: [Int], values: [Text]) -> Decided {
  require values.size == fields.size
  claim result is not :discarded
  claim every field: Int { result.value(field) == value_for(field, fields, values) }

  var by_field = Map<Int, Text>()
  for at, field in fields {
    invariant every done: Int {
      by_field.get(done)
        == if fields[..at].find(done) is some(first) { values.get(first) } else { none }
    }

    if not by_field.has(field) { by_field[field] = values[at] }
  }

  :values(by_field)
}

pub spec fn value_for(field: Int, fields: [Int], values: [Text]) -> Text? {
  values.get(try fields.find(field))
}

pub fn Decided.value(self, field: Int) -> Text? {
  match self {
    :values(by_field) => by_field.get(field)
    :discarded => none
  }
}

pub fn Decided.has_values(self) -> Bool { self is :values(by_field) and not by_field.is_empty() }

// Returns all that the two decide, or none if they contradict each other.
pub fn Decided.combined(self, other: Decided) -> Decided? {
  claim if result is some(both) {
    (both is :discarded) == (self is :discarded) and (both is :discarded) == (other is :discarded)
  }

  claim if result is some(both) {
    every field: Int {
      both.value(field) == (@value(field) else other.value(field))
        and (other.value(field) is none or both.value(field) == other.value(field))
    }
  }

  match (self, other) {
    (:values(mine), :values(theirs)) => {
      var both = mine
      for field, text in theirs {
        if both.get_or_insert(field, text) != text { return none }
      }

      :values(both)
    }
    (:discarded, :discarded) => :discarded
    else => none
  }
}
