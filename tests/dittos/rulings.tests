// How dittos follow a ruling on the row above, and why a ruling can't be a ditto.

import transcriptions { Transcription, compare }
import ../../core/samples { cells, copies, row }
import ../office { reports_are_equal }
import ../reports { asked_choices, choose, final, id_at, tallied }
import ./census { census, census_form, with_dittos, written_out }

test "a ditto with nothing above it is a mark, and the referee has to write its value out" {
  var comparison = census(["1,1,do,m", "1,1,do,m"])
  expect asked_choices(comparison) == "illegible(do)"
    and comparison.questions()[0].fields == ["name"]

  before = copy comparison
  id = id_at(comparison, 0)
  expect comparison.apply(id, :choose(0)) fails :value_is_ditto("name")
  expect comparison.apply(id, :enter([each("\"", " do ")])) fails :value_is_ditto("name")
  expect reports_are_equal(comparison, before)

  comparison.apply(id, :enter(["Ames"]))
  expect final(comparison) == "1,1,Ames,m"
}

test "a ruling on several fields is refused whole, but only for a field's own ditto" {
  var comparison =
    compare(census_form(), copies(["1,1,Ames,m"]) + [Transcription { name: "bo", rows: [] }])
  id = id_at(comparison, 0)
  expect comparison.apply(id, :enter(cells("7,1,Bell,do"))) fails :value_is_ditto("sex")
  expect comparison.questions()[0].record.all(value => value is none)

  comparison.apply(id, :enter(cells("1,do,Do,\"")))
  expect final(comparison) == "1,do,Do,\""
}

test "dittos follow a ruling on the row above, until its record is reopened" {
  var comparison = census([with_dittos, with_dittos])
  comparison.query(row("ann", 1), "name")
  comparison.apply(id_at(comparison, 0), :enter(["Amos"]))
  expect final(comparison) == written_out.replace("Ames", "Amos")
  expect tallied(comparison) == "ann: 1 typo, bo: 1 typo"

  comparison.reopen(row("ann", 1))
  choose(edit comparison, "Ames")
  expect final(comparison) == written_out and tallied(comparison) == ""
}

test "a ruling settles the dittos under a mark, unless it's doubtful itself" {
  rows = "1,1,{each("?", "do")},x 1,2,do,do 1,3,do,do"
  var comparison = census([rows, rows])
  [name, sex, ..] = comparison.questions() else panic("both are asked")
  comparison.apply(name.id, :enter(["Ames"]))
  comparison.apply(sex.id, :enter(["y"]))
  expect asked_choices(comparison) == "not_allowed(y) not_allowed(y)"

  comparison.apply(id_at(comparison, 0), :enter(["f"]))
  expect final(comparison) == "1,1,Ames,y 1,2,Ames,f 1,3,Ames,f"
}

test "a ruling doesn't replace a value that a typist wrote out below it" {
  var comparison = census([with_dittos, written_out])
  comparison.query(row("ann", 1), "name")
  comparison.apply(id_at(comparison, 0), :enter(["Amos"]))
  expect comparison.questions()[0].choices.map(choice => choice.values[0]) == ["Ames", "Amos"]
  expect comparison.agreed_records().size == 1
}

test "nor one that was ruled below it" {
  var comparison = census([with_dittos, with_dittos])
  for number in [2, 1] {
    comparison.query(row("ann", number), "name")
    comparison.apply(id_at(comparison, 0), :enter(["Name{number}"]))
  }

  expect final(comparison) == "1,1,Name1,m 1,2,Name2,f 1,3,Name2,f"
}

test "a ruling above changes no snapshot, and no id of a question about another field" {
  var comparison = census(["1,1,Amse,m 1,2,do,f", "1,1,Ames,m 1,2,do,m"])
  sex = comparison.questions().last() else panic("they differ")
  seen = comparison.snapshot(row("ann", 2))
  choose(edit comparison, "Ames")
  expect comparison.questions().map(each => each.id) == [sex.id]
  expect comparison.snapshot(row("ann", 2)) == seen
}

test "dittos follow a ruling that reaches the row above by a join, but not a discard" {
  var comparison = census(["1,1,Ames,m 7,7,Zed,f 2,1,do,f", "1,1,Ames,m 2,1,do,f"])
  lone = id_at(comparison, 0)
  if each(false, true) {
    comparison.apply(lone, :discard)
    expect asked_choices(comparison) == "disagreement(Ames|Zed)"
  } else {
    comparison.query(row("bo", 1), "name")
    comparison.apply(id_at(comparison, 0), :enter(["Amos"]))
    comparison.apply(lone, :same_as(row("bo", 1)))
    expect comparison.agreed_records().map(record => record.values) == [cells("2,1,Amos,f")]
  }
}

test "a ditto under cells past the last field gets its vote once that field is ruled" {
  rows = "1,1,Ames,m,x 1,2,do,do 1,3,do,do"
  var comparison = census([rows, rows])
  comparison.apply(id_at(comparison, 0), :enter(["m"]))
  expect final(comparison) == "1,1,Ames,m 1,2,Ames,m 1,3,Ames,m"
}
