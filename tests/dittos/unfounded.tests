// Dittos that got their value from a skipped, discarded or outvoted row, and mustn't settle it.

import transcriptions { Comparison }
import ../../core/samples { row }
import ../reports { asked_choices, choose, final, id_at, tallied }
import ./census { census, two_ames, with_dittos, written_out }

const two_families = "1,1,Ames,m 1,2,do,f 2,1,Bell,m 2,2,do,f 2,3,do,m 2,4,do,f"
const bells = "2,1,Bell,m 2,2,Bell,f 2,3,Bell,m 2,4,Bell,f"

// Returns each question's fields, and the house and line of its record.
fn Comparison.places(self) -> Text {
  @questions()
    .map(each => "{each.fields.join(",")} in {each.record[0] else "?"}.{each.record[1] else "?"}")
    .join(", ")
}

test "dittos don't settle the name from before a skipped row that's kept" {
  skipped = two_families.replace("2,1,Bell,m ", "")
  var comparison = census([two_families, skipped, skipped])
  expect asked_choices(comparison) == "too_few_copies(2,1,Bell,m)"

  choose(edit comparison, "2,1,Bell,m")
  expect comparison.places() == "name in 2.2"

  comparison.apply(id_at(comparison, 0), :enter(["Bell"]))
  expect final(comparison) == "1,1,Ames,m 1,2,Ames,f {bells}"
  expect tallied(comparison) == "bo: 1 skipped_row, cy: 1 skipped_row"
}

const with_heading = "1,1,Ames,m house,line,name,sex 1,2,do,f 1,3,do,m"

test "nor the name in a discarded heading" {
  var comparison = census([with_heading, with_heading])
  comparison.apply(id_at(comparison, 0), :discard)
  expect comparison.places() == "name in 1.2"

  comparison.apply(id_at(comparison, 0), :enter(["Ames"]))
  expect final(comparison) == "1,1,Ames,m 1,2,Ames,f 1,3,Ames,m"
  expect tallied(comparison) == "ann: 1 stray_row, bo: 1 stray_row"
}

test "nor a value that's only outvoted once the referee has joined its row" {
  paper = "1,1,Ames,m 2,1,Bell,m 2,2,Bell,f 2,3,Bell,f"
  var comparison = census([
    paper,
    "1,1,Ames,m 2,1,Bell,m ,2,do,f do,3,do,f",
    "1,1,Ames,m ,1,Bell,m do,2,do,f do,3,do,f",
  ])

  comparison.apply(id_at(comparison, 0), :same_as(row("ann", 2)))
  expect comparison.places() == "house in ?.2"

  comparison.apply(id_at(comparison, 0), :enter(["2"]))
  expect final(comparison) == paper
  expect tallied(comparison) == "bo: 1 mistyped_key, cy: 1 mistyped_key"
}

test "two slips that were made rows apart don't add up to outvote the third typist" {
  paper = "1,1,Ames,m 1,2,Ames,f 1,3,Ames,f 1,4,Ames,m 1,5,Ames,f"
  var comparison = census([
    "1,1,Ames,m 1,2,,f 1,3,do,f 1,4,do,m 1,5,do,f",
    "1,1,Ames,m 1,2,do,f 1,3,do,f 1,4,,m 1,5,do,f",
    paper.replace("5,Ames", each("5,Ames", "5,do")),
  ])

  expect asked_choices(comparison) == "disagreement(|Ames)"
    and comparison.agreed_records().size == 3
  choose(edit comparison, "Ames")
  expect final(comparison) == paper
  expect tallied(comparison) == "ann: 1 left_blank, bo: 1 left_blank"
}

test "a ditto whose value was outvoted counts again once that's ruled" {
  var comparison = census(["1,1,Amse,m 1,2,do,f", "1,1,Ames,m 1,2,do,f", "1,1,Ames,m 1,2,Bell,f"])

  expect asked_choices(comparison) == "disagreement(Ames|Amse|Bell)"
  comparison.query(row("ann", 1), "name")
  choose(edit comparison, "Ames")
  expect final(comparison) == "1,1,Ames,m 1,2,Ames,f"
}

test "two dittos under a skipped row still tie with two typists who wrote the value out" {
  (paper, skipped) = ("1,1,Ames,m 2,1,Bell,m 2,2,Bell,f", "1,1,Ames,m 2,2,do,f")
  var comparison = census([paper, paper, skipped, skipped])
  expect comparison.places() == "name in 2.2"
  expect asked_choices(comparison) == "disagreement(Ames|Bell)"

  comparison.apply(id_at(comparison, 0), :enter(["Bell"]))
  expect final(comparison) == paper
  expect tallied(comparison) == "cy: 1 skipped_row, di: 1 skipped_row"
}

test "unfounded dittos wait while the row above is in question, and count again if it's discarded" {
  var comparison = census(["{two_ames} 7,7,Zed,f 1,3,Ames,f", with_dittos, with_dittos])
  expect asked_choices(comparison) == "too_few_copies(7,7,Zed,f)"
    and comparison.agreed_records().size == 2

  comparison.apply(id_at(comparison, 0), :discard)
  expect final(comparison) == written_out

  comparison.reopen(row("ann", 3))
  expect comparison.agreed_records().size == 2
}

test "the dittos under one heading don't wait for those under another" {
  rows = "{with_heading} house,page,name,sex 1,4,do,f"
  var comparison = census([rows, rows])
  for question in comparison.questions() { comparison.apply(question.id, :discard) }
  expect comparison.places() == "name in 1.2, name in 1.4"
}

test "dittos under a discarded first row have no record to go by" {
  rows = "house,line,name,sex 1,1,do,m"
  var comparison = census([rows, rows])
  comparison.apply(id_at(comparison, 0), :discard)
  expect comparison.places() == "name in 1.1"
}

test "a skipped row that has the dittos' values raises no question about them" {
  skipped = "1,1,Ames,m do,3,do,f"
  var comparison = census([written_out, skipped, skipped])
  expect comparison.agreed_records().size == 2

  choose(edit comparison, "1,2,Ames,f")
  expect final(comparison) == written_out
}

test "nor do copies that only differ in order" {
  anns = "1,1,Ames,m 1,2,do,f 2,1,Bell,m"
  comparison = census([anns, "1,1,Ames,m 2,1,Bell,m 1,2,Ames,f", anns][..each(2, 3)])
  expect asked_choices(comparison) == "" and tallied(comparison) == ""
}

test "a skipped row is found even if the copy that has it skipped the next" {
  skipped = two_families.replace("2,1,Bell,m ", "")
  var comparison = census([two_families.replace("2,2,do,f ", ""), skipped, skipped])
  choose(edit comparison, "2,1,Bell,m")
  expect comparison.places() == "name in 2.2"
}

test "a skipped row is found even if the copy that has it moved the row before" {
  skipped = two_families.replace("2,1,Bell,m ", "")
  moved = two_families.replace("1,2,do,f ", "") + " 1,2,Ames,f"
  var comparison = census([moved, skipped, skipped])
  choose(edit comparison, "2,1,Bell,m")

  // By ann's order, the skipped row may be above the moved one too.
  expect comparison.places() == "name in 1.2"
  choose(edit comparison, "Ames")
  expect comparison.places() == "name in 2.2"
}
