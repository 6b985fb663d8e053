// Arbitrary small copies. With so few values, rows often tie, repeat, shift and share keys.

import random { Rng }
import transcriptions { Comparison, Field, RowId, Transcription, compare }

pub type Cell = blank | x | upper_x | y | z
pub type Cells = List<Cell> where it.size <= 5
pub type Rows = List<Cells> where it.size <= 5

// The fourth copy is by the first one's typist.
pub data Job { rows: [Rows; 4], count: CopyCount, has_key: Bool, needs_three: Bool }
pub type CopyCount = Int where 2 <= it <= 4

pub const names: List<Text> = ["a", "b", "c", "d"]
pub const columns: List<Text> = ["f0", "f1", "f2", "f3"]

pub fn Job.copies(self) -> List<Transcription> {
  List.filled_by(@count, at => Transcription {
    name: names[at],
    rows: @rows[at].map(cells => cells.map(cell => ["", "x", "X", "y", "z"][Int(cell)])),
    typist: typist_of(names[at]),
  })
}

pub fn typist_of(copy_name: Str) -> Text {
  if copy_name == "d" { "a" } else { copy_name }
}

pub fn Job.required(self) -> Int {
  if @needs_three and @count > 2 { 3 } else { 2 }
}

pub fn Job.compare(self, copies: [Transcription]) -> Comparison {
  fields = columns.map(name => {
    Field { name, is_key: @has_key and name == "f0", ignores: [:letter_case] }
  })

  compare(fields, copies, @required())
}

pub fn Job.ids(self) -> List<RowId> {
  @copies().flat_map(each => {
    List.filled_by(each.rows.size, index => RowId { copy_name: each.name, index })
  })
}

pub fn Job.cells(self, id: RowId) -> List<Text> {
  @copies()[names.find(id.copy_name) else panic("no such copy")].rows[id.index]
}

// Returns a row as the form compares it: in lower case, with any surplus as part of the last field.
pub fn Job.values(self, id: RowId) -> List<Text> {
  var values = @cells(id).map(cell => cell.lower_ascii())
  values.grow_to(5, "")
  surplus = values.remove(4)
  if surplus != "" { values[3].add(" | {surplus}") }
  values
}

// Arbitrary copies seldom agree, so this has them all type one paper, with a few slips.
pub fn Job.from_one_paper(self, edit rng: Rng) -> Job {
  paper: Rows = List.filled_by(4, _ => List.filled_by(4, _ => Cell.all[rng.below(5)]))
  var job = Job { ..self, rows: [paper, paper, paper, paper] }
  for _ in 0..rng.below(5) {
    edit rows = job.rows[rng.below(@count)]
    edit cells = rows[rng.below(4)]
    if rng.chance(0.7) {
      cells[rng.below(4)] = Cell.all[rng.below(5)]
    } else {
      cells.pop()
      cells.insert(rng.below(2), :blank)
    }
  }

  job
}
