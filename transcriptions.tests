// What's agreed and what's asked. tests/ has a file for each of the other subjects.

import random { Rng }
import ./core/samples { copies, form, row }
import ./tests/forms { census }
import ./tests/reports { agreed, wordings }

test "copies that agree give their records and no questions" {
  rows = "1,Ames,34,Leeds 2,Bell,51,York"
  comparison = census([rows, rows])
  expect agreed(comparison) == rows and comparison.questions().is_empty()
  expect comparison.agreed_records()[1].rows == [row("ann", 2), row("bo", 2)]
}

test "a disagreement is one question, and holds back only its own record" {
  comparison = census(["1,Ames,43,Leeds 2,Bell,51,York", "1,Ames,34,Leeds 2,Bell,51,York"])
  expect agreed(comparison) == "2,Bell,51,York"
  expect wordings(comparison) == [`What is age? "34" (bo row 1) or "43" (ann row 1)`]
  expect comparison.questions()[0].record == ["1", "Ames", none, "Leeds"]
}

test "a mistyped key is one question, which warns that there may be two records" {
  expect wordings(census(["12,Ames,34,Leeds", "21,Ames,34,Leeds"]))
    == [`Are these one record, and if so, what is id? "12" (ann row 1) or "21" (bo row 1)`]
}

test "a difference that a field ignores isn't asked" {
  fields = [Field { name: "name", ignores: [:letter_case] }, Field { name: "code" }]
  comparison = compare(fields, copies(["Ames,x", "AMES,X"]))
  expect comparison.questions().map(question => question.fields) == [["code"]]
}

test "a late run is one question" {
  [question] = census(["1,Ames,34,Leeds", "1,,Ames,34"]).questions() else panic("one question")
  expect question.reason == :shifted_run and question.fields == ["name", "age", "town"]
  expect question.choices.map(choice => choice.values.join(",")) == [",Ames,34", "Ames,34,Leeds"]
}

test "a skipped row is reported, and is one question" {
  comparison = census(["1,Ames,34,Leeds 2,Bell,51,York", "2,Bell,51,York"])
  expect comparison.unmatched_rows() == [row("ann", 1)]
  expect comparison.aligned_with(row("ann", 1)) == []
  expect comparison.aligned_with(row("ann", 2)) == [row("bo", 1)]
  expect comparison.aligned_with(row("bo", 2)) is none
  expect wordings(comparison)
    == [`Too few copies have this record. Is it on paper? "1", "Ames", "34", "Leeds" (ann row 1)`]
}

test "two copies by one typist settle nothing" {
  var given = copies(["1,x", "1,x", "1,y"])
  given[1].typist = "ann"
  expect wordings(compare(form("id*,answer"), given))
    == [`What is answer? "x" (ann row 1, bo row 1) or "y" (cy row 1)`]
}

test "more than two copies can be required" {
  given = copies(["1,x 2,x", "1,x 2,x", "1,y"])
  expect agreed(compare(form("id*,answer"), given, required: 2)) == "1,x 2,x"

  strict = compare(form("id*,answer"), given, required: 3)
  expect strict.questions().map(question => question.reason) == [:disagreement, :too_few_copies]
  expect strict.unmatched_rows().is_empty()
}

test "a question keeps its id until one of its own rows changes" {
  id = census(["1,Ames,43,Leeds", "1,Ames,34,Leeds"]).questions()[0].id
  expect census(["1,Ames,43,Leeds", "1,Ames,34,Leeds 2,Bell,51,York"]).questions()[0].id == id
  expect census(["1,Amis,43,Leeds", "1,Amis,34,Leeds"]).questions()[0].id != id
}

test "failures say what's wrong" {
  expect "{SetupError.too_few_typists(1, 2)}" == "2 typists have to agree, but there are 1"
  expect "{RulingError.no_such_row(row("ann", 3))}" == "ann row 3 was never entered"
  expect "{RulingError.row_changed(row("ann", 3))}"
    == "ann row 3 is no longer the row that the referee saw"
  expect "{RulingError.already_ruled(row("ann", 3), "age")}"
    == "age in ann row 3 has already been ruled"
  expect "{Unanswered { questions: 1 }}" == "the referee has 1 question left"
}

// Returns a copy of a paper with few values and many dittos, with some rows skipped or moved.
fn careless_copy(name: Str, paper: [List<Text>], edit rng: Rng) -> Transcription {
  var rows = paper.filter(_ => rng.chance(0.75))
  if rows.size > 1 and rng.chance(0.3) { rows.swap(rng.below(rows.size), rng.below(rows.size)) }
  for edit cells in rows {
    if rng.chance(0.15) { cells[1] = "z" }
  }

  Transcription { name, rows }
}

// This is here, and not with the other tests of dittos, since it looks inside a comparison.
test "after any rulings, the dittos that are unfounded are those that a full review finds" (
  seed: u16,
) {
  var rng = random.new(seed)
  paper: List<List<Text>> =
    List.filled_by(8, id => ["{id}", ["x", "y", "do", "do", "do"][rng.below(5)]])
  given =
    ["a", "b", "c", "d"][..rng.between(2, 4)].map(name => careless_copy(name, paper, edit rng))
  var comparison = compare(form("id*,name").map(field => Field { ..field, dittos: ["do"] }), given)
  rows = List.filled_by(comparison.entered.rows.size, number => Size(number))
  for _ in 0..20 {
    id = comparison.entered.id(rng.choice(rows) else break)
    if rng.chance(0.8) and rng.choice(comparison.questions()) is some(question) {
      rulings: List<Ruling> = [
        :choose(0),
        :discard,
        :same_as(id),
        :separate([question.choices[0].rows[0]]),
      ]
      comparison.apply(question.id, rulings[rng.below(4)]) catch _ { continue }
    } else {
      comparison.reopen(id)
    }

    var entered = copy comparison.entered
    kept = comparison.docket.kept_rows.keys()
    expect dittos.review_unfounded(edit entered, comparison.groups, comparison.docket, kept) == []
  }
}
