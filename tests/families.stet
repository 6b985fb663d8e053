// A simulated page of families on a narrow form, where little but the dittos tells rows apart. The
// test chooses the slips, and the referee only answers what's asked.

import random { Rng }
import transcriptions { Comparison, Field, RowId, Transcription, compare }
import ./paper_referee { ruling_from }

// The fields that are the key.
pub type Keys = house_and_line | house | nothing

pub type Slip =
  | skip
  | double
  | heading
  | wrong_house
  | blank_house
  | wrong_name
  | late_run
  | early_run

// A row, and the record that it was typed from. A heading has none.
data Typed { cells: List<Text>, record: Int?, has_slip: Bool = false }

pub type Page {
  fields: List<Field>,
  pub readonly paper: List<List<Text>>,
  typed: List<List<Typed>>,
}

// The typists copy the dittos, except for any `writer`, who writes them out.
pub fn Page.new(keys: Keys, typists: Size, writer: Int?, edit rng: Rng) -> Page {
  var paper = List<List<Text>>()
  for house in 1..=6 {
    name = ["Ames", "Bell", "Cole", "Dunn", "Ford", "Gray", "Hall", "Ives"][house + rng.below(2)]
    for line in 1..=rng.between(1, 6) {
      paper.push(["{house}", "{line}", name, if rng.chance(0.5) { "m" } else { "f" }])
    }
  }

  fields = [
    Field { name: "house", is_key: keys != :nothing, dittos: ["do"] },
    Field { name: "line", is_key: keys == :house_and_line },
    Field { name: "name", dittos: ["do"] },
    Field { name: "sex", allows: ["m", "f"], dittos: ["do"] },
  ]

  typed = List.filled_by(typists, typist => List.filled_by(paper.size, record => {
    var cells = copy paper[record]
    if writer != typist and cells[1] != "1" {
      for at in [0, 2, 3] {
        if cells[at] == paper[record - 1][at] { cells[at] = "do" }
      }
    }

    Typed { cells, record }
  }))

  Page { fields, paper, typed }
}

// Gives everyone a name of their own, so that several slips can't make two records look like one.
pub fn Page.add_given_names(edit self) {
  @fields.insert(3, Field { name: "given" })
  for record, edit cells in @paper {
    cells.insert(3, "{record}".repeat(3))
    for edit rows in @typed { rows[record].cells.insert(3, cells[3]) }
  }
}

// Returns the first record of each family.
pub fn Page.heads(self) -> List<Int> {
  List.filled_by(@paper.size, record => record).filter(record => @paper[record][1] == "1")
}

// Has a typist slip at a record, unless she has skipped it. A heading goes below it.
pub fn Page.slip(edit self, typist: Int, record: Int, slip: Slip) {
  edit rows = @typed[typist]
  at = rows.find_where(row => row.record == record) else return
  rows[at].has_slip = slip is not (:double | :heading)
  match slip {
    :skip => _ = rows.remove(at)
    :double => rows.insert(at + 1, Typed { ..rows[at], has_slip: true })
    :heading => rows.insert(at + 1, Typed { cells: @fields.map(field => field.name), record: none })
    :wrong_house => rows[at].cells[0] = "9{typist}"
    :blank_house => rows[at].cells[0] = ""
    :wrong_name => rows[at].cells[2] = "Zed{typist}"
    :late_run => rows[at].cells.insert(0, "")
    :early_run => _ = rows[at].cells.remove(0)
  }
}

pub fn Page.compare(self) -> Comparison {
  compare(@fields, List.filled_by(@typed.size, typist => {
    Transcription { name: "{typist}", rows: @typed[typist].map(row => row.cells) }
  }))
}

fn Page.row(self, id: RowId) -> read Typed {
  @typed[id.copy_name.to_int() else panic("copies are named by number")][id.index]
}

// Answers each question from the paper. Unless she `joins_any`, the referee only looks for a
// record's other rows where she sees a slip in one of the two.
pub fn Page.referee(self, edit comparison: Comparison, joins_any: Bool = false) {
  while comparison.questions().first() is some(question) {
    ruling = ruling_from(
      @paper,
      @fields,
      question,
      row => @row(row).record,
      (record, asked) => { @rows_sought(record, asked, joins_any) },
    )

    comparison.apply(question.id, ruling)
  }
}

fn Page.rows_sought(self, record: Int, asked: [RowId], joins_any: Bool) -> List<RowId> {
  seeks_all = joins_any or asked.any(row => @row(row).has_slip)
  var found = List<RowId>()
  for typist, typed in @typed {
    for index, row in typed {
      if row.record == record and (seeks_all or row.has_slip) {
        found.push(RowId { copy_name: "{typist}", index })
      }
    }
  }

  found
}
