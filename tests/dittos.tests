// Cells that mean the same as the one above them.

import transcriptions { Comparison, Field, RowId, Transcription, compare }
import ../core/samples { cells }
import ./office { reports_are_equal }

fn census_form() -> List<Field> {
  [
    Field { name: "house", is_key: true, dittos: ["do"] },
    Field { name: "line", is_key: true },
    Field { name: "name", ignores: [:punctuation], dittos: ["do", "\""], marks: ["?"] },
    Field { name: "sex", allows: ["m", "f"], dittos: ["do"] },
  ]
}

// Reads copies such as "1,1,Ames,m / 1,2,do,f".
fn copies(texts: [Str]) -> List<Transcription> {
  List.filled_by(texts.size, at => Transcription {
    name: ["ann", "bo", "cy"][at],
    rows: texts[at].split_text(" / ").map(row => cells(row)),
  })
}

fn census(texts: [Str]) -> Comparison { compare(census_form(), copies(texts)) }

fn row(copy_name: Str, number: Int) -> RowId { RowId { copy_name, index: number - 1 } }

fn Comparison.id(self, at: Int) -> Text { @questions()[at].id }

// Returns each question's reason and choices.
fn Comparison.asked(self) -> Text {
  @questions()
    .map(each => "{each.reason.name}({each.choices.map(one => one.values.join(",")).join("|")})")
    .join(" ")
}

fn Comparison.final(self) -> Text {
  @final_records().map(record => record.values.join(",")).join(" / ")
}

test "a ditto with nothing above it is a mark, and the referee has to write its value out" {
  var comparison = census(["1,1,do,m", "1,1,do,m"])
  expect comparison.asked() == "illegible(do)" and comparison.questions()[0].fields == ["name"]

  before = copy comparison
  id = comparison.id(0)
  expect comparison.apply(id, :choose(0)) fails :value_is_ditto("name")
  expect comparison.apply(id, :enter([each("\"", " do ")])) fails :value_is_ditto("name")
  expect reports_are_equal(comparison, before)

  comparison.apply(id, :enter(["Ames"]))
  expect comparison.final() == "1,1,Ames,m"
}

test "a ruling on several fields is refused whole, but only for a field's own ditto" {
  var comparison =
    compare(census_form(), copies(["1,1,Ames,m"]) + [Transcription { name: "bo", rows: [] }])
  id = comparison.id(0)
  expect comparison.apply(id, :enter(cells("7,1,Bell,do"))) fails :value_is_ditto("sex")
  expect comparison.questions()[0].record.all(value => value is none)

  comparison.apply(id, :enter(cells("1,do,Do,\"")))
  expect comparison.final() == "1,do,Do,\""
}

test "a ditto that's blank, or is one of its field's marks, is refused" {
  var fields = census_form()
  fields[2].dittos = ["do", each("", " ", "\t\u{a0}")]
  expect compare(fields, copies(["1", "1"])) fails :blank_ditto("name")

  fields[2].dittos = ["do", each("?", " ? ")]
  expect compare(fields, copies(["1", "1"])) fails :ditto_is_mark("name", _)

  fields[2].dittos = ["do"]
  fields[3].dittos = ["?"]
  expect compare(fields, copies(["1", "1"])) succeeds
}
