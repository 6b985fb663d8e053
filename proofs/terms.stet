// The words that the claims in transcriptions.stet use. Read them as part of those claims.

part of transcriptions

// The copies that were compared, in some order.
pub spec fn Comparison.copies(self) -> [Transcription] { @entered.copies }

pub spec fn Comparison.fields(self) -> [Field] { @entered.fields }

pub spec fn Comparison.required(self) -> Int { @entered.quorum.required }

// Returns the value that the referee gave for a field of this row's record.
pub spec fn Comparison.ruled(self, id: RowId, field: Int) -> Text? {
  @ruled_for(try @group_of(id), field)
}

// Whether the referee has ever queried this field in this very row.
pub spec fn Comparison.is_queried(self, id: RowId, field: Int) -> Bool {
  @entered.number(id) is some(row) and @docket.has_query(row, field)
}

pub spec fn Comparison.has_no_rulings(self) -> Bool {
  every id: RowId {
    not @is_discarded(id) and every field: Int { @ruled(id, field) is none }
  }
}

// The record's rows are all those of one record, and each of its values is the one that was ruled,
// or if none was, has the required typists among those rows, and no copy that contradicts itself.
// Nor is it then a mark, a value that isn't allowed, or one that was queried in any of those rows.
pub spec fn Comparison.is_settled(self, record: Record) -> Bool {
  record.values.size == @fields().size
    and record.rows.first() is some(id)
    and (every other: RowId { record.rows.has(other) == @are_one_record(id, other) })
    and every field, text in record.values {
      match @ruled(id, field) {
        some(ruled) => text == ruled
        none => agreement.has_required_typists(@entered, record.rows, field, text)
          and @each_copy_has_one_value(record.rows, field)
          and agreement.is_flawless(@entered, field, text)
          and every row in record.rows { not @is_queried(row, field) }
      }
    }
}

// A cell that isn't read as it was typed, which has to be a ditto, is read as the value that's
// ruled for the row above it in its copy, or else as that row is read.
pub spec fn Comparison.has_current_dittos(self) -> Bool {
  every row: Int { dittos.is_current(@entered, @groups, @docket, row) }
}

pub spec fn Comparison.has_no_dittos(self, record: Record) -> Bool {
  every at, field in @fields() {
    record.values.get(at) is some(text) and not field.is_ditto(text)
  }
}

// Any two of these rows that are in one copy agree in the field, by the caller's own rules.
pub spec fn Comparison.each_copy_has_one_value(self, ids: [RowId], field: Int) -> Bool {
  opaque
  every id in ids {
    every other in ids {
      id.copy_name != other.copy_name or @meaning(id, field) == @meaning(other, field)
    }
  }
}

// Returns what a row's cell is compared by. Cells past the last field are part of it.
spec fn Comparison.meaning(self, id: RowId, field: Int) -> form.Meaning? {
  row = try @entered.rows.get(try @entered.number(id))
  (try @fields().get(field)).meaning(try row.cells.get(field))
}

// Whether both rows were entered, and are now taken to be typings of one record.
pub spec fn Comparison.are_one_record(self, id: RowId, other: RowId) -> Bool {
  @group_of(id) is some(group) and @group_of(other) == group
}

pub spec fn Comparison.are_aligned(self, id: RowId, other: RowId) -> Bool {
  @are_one_record(id, other) and other.copy_name != id.copy_name
}

pub spec fn Comparison.is_aligned(self, id: RowId) -> Bool {
  any other: RowId { @are_aligned(id, other) }
}

// Whether the referee discarded this row's record.
pub spec fn Comparison.is_discarded(self, id: RowId) -> Bool {
  @draft_of(id) is some(draft) and draft.decided is :discarded
}

// Whether this row's record has an open question.
pub spec fn Comparison.is_in_question(self, id: RowId) -> Bool {
  @draft_of(id) is some(draft) and not draft.questions.is_empty()
}

// Whether the question is about this row.
pub spec fn Comparison.asks_about(self, question_id: Str, id: RowId) -> Bool {
  @docket.asked.get(question_id) is some(asked)
    and @entered.number(id) is some(row)
    and asked.rows.has(row)
}

pub spec fn Comparison.is_discarded_after(
  self,
  question_id: Str,
  ruling: Ruling,
  id: RowId,
) -> Bool {
  @is_discarded(id) or (ruling is :discard and @asks_about(question_id, id))
}

// Returns what `ruled` should, once a ruling has been accepted. Its values go to the question's
// record, and records that it joins pool what was ruled about them.
pub spec fn Comparison.ruled_after(
  self,
  question_id: Str,
  ruling: Ruling,
  id: RowId,
  field: Int,
) -> Text? {
  asked = try @docket.asked.get(question_id)
  group = try @groups.group_of.get(try asked.rows.first())
  own = @ruled(id, field)
  match ruling {
    :choose(choice) if @group_of(id) == group =>
      value_for(field, asked.fields, try asked.choices.get(choice)) else own
    :enter(values) if @group_of(id) == group => value_for(field, asked.fields, values) else own
    :same_as(other) | :same_as_seen(Snapshot { row: other, .. })
      if @group_of(id) == group or @are_one_record(id, other) =>
        @ruled_for(group, field) else @ruled(other, field)
    else => own
  }
}

// Returns whether the referee ruled these rows to be the same record, or different ones.
spec fn Comparison.link(self, id: RowId, other: RowId) -> Link? {
  @links.between(Size(try @entered.number(id)), Size(try @entered.number(other)))
}

pub spec fn Comparison.keeps_values_of(self, earlier: Comparison) -> Bool {
  every id: RowId {
    every field: Int {
      earlier.ruled(id, field) is none or @ruled(id, field) == earlier.ruled(id, field)
    }
  }
}

spec fn Comparison.has_values_of(self, earlier: Comparison) -> Bool {
  every id: RowId {
    every field: Int { @ruled(id, field) == earlier.ruled(id, field) }
  }
}

spec fn Comparison.ruled_for(self, group: Int, field: Int) -> Text? {
  (try @docket.drafts.get(group)).decided.value(field)
}

pub spec fn Comparison.is_agreed(self, id: RowId) -> Bool {
  was_entered(@copies(), id) and not @is_discarded(id) and not @is_in_question(id)
}

spec fn Comparison.draft_of(self, id: RowId) -> Draft? { @docket.drafts.get(try @group_of(id)) }

spec fn Comparison.group_of(self, id: RowId) -> Size? {
  @groups.group_of.get(try @entered.number(id))
}

// Whether the snapshot has its row's very cells, and what any dittos among them were read as.
pub spec fn Comparison.shows(self, seen: Snapshot) -> Bool {
  has_cells(@copies(), seen.row, seen.cells)
    and @entered.number(seen.row) is some(row)
    and @entered.rows[row].ditto_values() == seen.ditto_values
}

// Whether one of the copies has this row, with these very cells.
pub spec fn has_cells(copies: [Transcription], id: RowId, cells: [Text]) -> Bool {
  any each in copies {
    each.name == id.copy_name and each.rows.get(id.index) == cells
  }
}

// Counts the times that the records list this row.
pub spec fn times_listed(records: [Record], id: RowId) -> Int {
  records.sum(record => record.rows.count_of(id))
}
