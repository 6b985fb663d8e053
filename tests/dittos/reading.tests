// What a ditto stands for before any ruling.

import transcriptions { Field, compare }
import ../../core/samples { cells, copies, form, row }
import ../reports { asked_choices, choose, final, tallied }
import ./census { census, census_form, with_dittos, written_out }

test "a ditto that's blank, or is one of its field's marks, is refused" {
  var fields = census_form()
  fields[2].dittos = ["do", each("", " ", "\t\u{a0}")]
  expect compare(fields, copies(["1", "1"])) fails :blank_ditto("name")

  fields[2].dittos = ["do", each("?", " ? ")]
  expect compare(fields, copies(["1", "1"])) fails :ditto_is_mark("name", _)

  fields[2].dittos = ["do"]
  fields[3].dittos = ["?"]
  expect compare(fields, copies(["1", "1"])) succeeds
}

test "a ditto agrees with its value, and the record shows that" {
  comparison = census([with_dittos, each(written_out, with_dittos)])
  expect asked_choices(comparison) == "" and tallied(comparison) == ""
  expect final(comparison) == written_out
}

test "a ditto that differs from another copy is asked by its value" {
  var comparison = census(["1,1,Ames,m 1,2,do,f", "1,1,Ames,m 1,2,Bell,f"])
  expect asked_choices(comparison) == "disagreement(Ames|Bell)"

  (name, wrong) = each(("Bell", "ann"), ("Ames", "bo"))
  choose(edit comparison, name)
  expect tallied(comparison) == "{wrong}: 1 wrong_value"
}

test "a ditto has a vote" {
  comparison = census(["1,1,Ames,m 1,2,do,f", "1,1,Ames,m 1,2,Bell,f", "1,1,Ames,m 1,2,Ames,f"])
  expect asked_choices(comparison) == "" and tallied(comparison) == "bo: 1 wrong_value"
}

test "a ditto under a blank is a blank" {
  rows = "1,1,,m 1,2,do,f"
  expect final(census([rows, rows])) == "1,1,,m 1,2,,f"
}

test "a ditto doesn't agree with a blank, though punctuation is ignored" {
  expect asked_choices(census(["1,1,Ames,m 1,2,\",f", "1,1,Ames,m 1,2,,f"]))
    == "disagreement(|Ames)"
}

fn second_record(typed: Str) -> Text {
  var given = copies(["1,1,Ames,m", "1,1,Ames,m"])
  for edit each in given { each.rows.push(cells(typed)) }
  compare(census_form(), given).final_records()[1].values.join(",")
}

test second_record {
  "1,2, do ,f"  => "1,2,Ames,f"
  "1,2,Do,f"    => "1,2,Do,f"
  "1,2,do it,f" => "1,2,do it,f"
  "1,2,do.,f"   => "1,2,do.,f"
  "1,do,Bell,f" => "1,do,Bell,f"
  "1,2,do,do,"  => "1,2,Ames,m"
  "do,2,do"     => "1,2,Ames,"
}

fn choices_if_both_have(rows: Str) -> Text { asked_choices(census([rows, rows])) }

test choices_if_both_have {
  "1,1,Ames,x 1,2,do,do"   => "not_allowed(x) not_allowed(x)"
  "1,1,?,m 1,2,do,f"       => "illegible(?) illegible(?)"
  "1,1,do,m 1,2,do,f"      => "illegible(do) illegible(do)"
  "do,1,Ames,m 1,2,Bell,f" => "illegible(do)"
}

test "a ditto doesn't reach into another copy" {
  expect asked_choices(census(["1,1,Ames,m", "1,1,do,m"])) == "disagreement(Ames|do)"
  expect asked_choices(census(["1,1,do,m", "1,1,zed,m"])) == "disagreement(do|zed)"
}

test "a ditto under cells past the last field has no vote on them either" {
  var fields = census_form()
  fields[3].allows = []
  rows = "1,1,Ames,m,x 1,2,do,do"
  expect compare(fields, copies([rows, rows])).agreed_records() == []
}

// Returns what's asked and then charged, if ann's second row is the paper's and bo's has a slip.
fn after_slip(anns: Str, bos: Str) -> Text {
  fields = form("id*,name,given,town,job,age").map(field => {
    Field {
      ..field,
      dittos: if ["name", "town"].has(field.name) {
        ["do"]
      } else if field.name == "job" {
        ["do", "id."]
      } else {
        []
      },
    }
  })

  first = "1,Ames,Tom,York,smith,34"
  var comparison = compare(fields, copies(["{first} {anns}", "{first} {bos}"]))
  [question] = comparison.questions() else panic("asked {asked_choices(comparison)}")
  choice = question.choices.find_where(each => each.rows == [row("ann", 2)]) else panic("no choice")
  comparison.apply(question.id, :choose(choice))
  "{question.reason.name}({question.fields.join(",")}) {tallied(comparison)}"
}

test "a run is one question and one mistake, whichever copies have dittos in it" {
  rows = ["2,do,Ada,do,id.,7", "2,Ames,Ada,York,smith,7", "2,do,Ada,York,do,7"]
  (right, slipped) = (each(rows), cells(each(rows)))
  late = [slipped[0], ""].list() + slipped[1..each(5, 6)]
  expect after_slip(right, late.join(",")) == "shifted_run(name,given,town,job,age) bo: 1 late_run"

  early = slipped[..1] + slipped[2..]
  expect after_slip(right, early.join(","))
    == "shifted_run(name,given,town,job,age) bo: 1 early_run"
}
