import ./core/samples { copies, form }

fn census(texts: [Str]) -> Comparison { compare(form("id*,name,age,town"), copies(texts)) }

fn row(copy_name: Str, index: Int) -> RowId { RowId { copy_name, index } }

fn Comparison.agreed(self) -> Text {
  @agreed_records().map(record => record.values.join(",")).join(" ")
}

fn Comparison.asked(self) -> List<Text> { @questions().map(question => "{question}") }

test "copies that agree give their records and no questions" {
  rows = "1,Ames,34,Leeds 2,Bell,51,York"
  comparison = census([rows, rows])
  expect comparison.agreed() == rows and comparison.questions().is_empty()
  expect comparison.agreed_records()[1].rows == [row("a", 1), row("b", 1)]
}

test "a disagreement is one question, and holds back only its own record" {
  comparison = census(["1,Ames,43,Leeds 2,Bell,51,York", "1,Ames,34,Leeds 2,Bell,51,York"])
  expect comparison.agreed() == "2,Bell,51,York"
  expect comparison.asked() == [`What is age? "34" (b row 1) or "43" (a row 1)`]
  expect comparison.questions()[0].record == ["1", "Ames", none, "Leeds"]
}

test "a difference that a field ignores isn't asked" {
  fields = [Field { name: "name", ignores: [:letter_case] }, Field { name: "code" }]
  comparison = compare(fields, copies(["Ames,x", "AMES,X"]))
  expect comparison.questions().map(question => question.fields) == [["code"]]
}

test "a late run is one question" {
  [question] = census(["1,Ames,34,Leeds", "1,,Ames,34"]).questions() else panic("one question")
  expect question.reason == :shifted_run and question.fields == ["name", "age", "town"]
  expect question.choices.map(choice => choice.values.join(",")) == [",Ames,34", "Ames,34,Leeds"]
}

test "a skipped row is reported, and is one question" {
  comparison = census(["1,Ames,34,Leeds 2,Bell,51,York", "2,Bell,51,York"])
  expect comparison.unmatched_rows() == [row("a", 0)]
  expect comparison.aligned_with(row("a", 0)) == []
  expect comparison.aligned_with(row("a", 1)) == [row("b", 0)]
  expect comparison.aligned_with(row("b", 1)) is none
  expect comparison.asked()
    == [`Too few copies have this record. Is it on paper? "1", "Ames", "34", "Leeds" (a row 1)`]
}

test "a doubled row needs no question if there's a key, and needs one if there isn't" {
  texts = ["1,tea 1,tea 2,jam", "1,tea 2,jam"]
  expect compare(form("id*,item"), copies(texts)).questions().is_empty()
  expect compare(form("count,item"), copies(texts)).asked()
    == [`Too few copies have this record. Is it a double of a row 1? "1", "tea" (a row 2)`]
}

test "two copies by one typist settle nothing" {
  var given = copies(["1,x", "1,x", "1,y"])
  given[1].typist = "a"
  expect compare(form("id*,answer"), given).asked()
    == [`What is answer? "x" (a row 1, b row 1) or "y" (c row 1)`]
}

test "more than two copies can be required" {
  given = copies(["1,x 2,x", "1,x 2,x", "1,y"])
  expect compare(form("id*,answer"), given, required: 2).agreed() == "1,x 2,x"

  strict = compare(form("id*,answer"), given, required: 3)
  expect strict.questions().map(question => question.reason) == [:disagreement, :too_few_copies]
  expect strict.unmatched_rows().is_empty()
}

test "a question keeps its id until one of its own rows changes" {
  id = census(["1,Ames,43,Leeds", "1,Ames,34,Leeds"]).questions()[0].id
  expect census(["1,Ames,43,Leeds", "1,Ames,34,Leeds 2,Bell,51,York"]).questions()[0].id == id
  expect census(["1,Amis,43,Leeds", "1,Amis,34,Leeds"]).questions()[0].id != id
}
