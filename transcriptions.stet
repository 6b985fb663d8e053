// Compares two or more typed copies of the same records. It aligns their rows, settles the values
// that they agree on, and turns each real disagreement into one question for a referee.
//
//     var comparison = transcriptions.compare(fields, copies)
//     for question in comparison.questions() { Console.print("{question}") }

pub module

import ./core/agreement
import ./core/alignment
import ./core/drafts { Draft }
import ./core/entries { Entries }
import ./core/fields as form
import ./core/grouping { Grouping }
import ./core/questions as asking

pub type Field = form.Field
pub type Difference = form.Difference
pub type Transcription = entries.Transcription
pub type RowId = entries.RowId
pub type SetupError = entries.SetupError
pub type Question = asking.Question
pub type Choice = asking.Choice
pub type Reason = agreement.Reason

// A record whose values are all settled, and the rows that are typings of it.
pub data Record { values: List<Text>, rows: List<RowId> }

// There's a draft for each group that has rows.
pub type Comparison { entered: Entries, groups: Grouping, drafts: Map<Size, Draft> }

// Aligns the copies, and settles each value that `required` different typists agree on. The order
// of `copies` makes no difference.
pub fn compare(fields: [Field], copies: [Transcription], required: Int = 2) -> Comparison
    fails SetupError {
  entered = Entries.new(fields, copies, required)
  groups = alignment.align(entered)
  var drafts = Map<Size, Draft>()
  for group, rows in groups.members {
    if not rows.is_empty() { drafts[group] = Draft.new(entered, rows) }
  }

  Comparison { entered, groups, drafts }
}

// Returns the open questions, in the order of their records and then of their fields.
pub fn Comparison.questions(self) -> List<Question> {
  @in_order().flat_map(group => @drafts[group].questions)
}

// Returns the records that have no open question, in the order that the copies have them.
pub fn Comparison.agreed_records(self) -> List<Record> {
  @in_order().filter_map(group => {
    values = try @drafts[group].finished()
    Record { values, rows: @entered.ids(@groups.members[group]) }
  })
}

// Returns the other copies' rows for the same record, or none if no such row was entered.
pub fn Comparison.aligned_with(self, id: RowId) -> List<RowId>? {
  row = try @entered.find(id)
  @entered.ids(@groups.with_row(row)).filter(other => other.copy_name != id.copy_name)
}

// Returns the rows that no other copy has.
pub fn Comparison.unmatched_rows(self) -> List<RowId> {
  all = List.filled_by(@entered.rows.size, row => Size(row))
  @entered.ids(all.filter(row => not alignment.is_aligned(@entered, @groups, row)))
}

fn Comparison.in_order(self) -> List<Size> { alignment.in_paper_order(@entered, @groups) }
