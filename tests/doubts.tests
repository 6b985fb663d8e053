// Values that reach the referee although the typists agree on them.

import transcriptions { Comparison, DoubtfulValue, Field, Range, Reason, RowId, compare }
import ../core/samples { cells, copies, form, row }
import ./office { reports_are_equal }
import ./reports { agreed, asked_fields, choose, id_at, tallied, wordings }

fn census_form() -> List<Field> {
  [
    Field { name: "id", is_key: true, marks: ["?"] },
    Field {
      name: "name",
      ignores: [:punctuation],
      needs_answer: true,
      marks: ["?", "[illegible]"],
    },
    Field { name: "sex", ignores: [:letter_case], allows: ["m", "f"] },
    Field { name: "age", range: Range { from: "0", to: "110" }, allows: ["infant"] },
  ]
}

fn census(texts: [Str]) -> Comparison { compare(census_form(), copies(texts)) }

fn without_limits(texts: [Str]) -> Comparison {
  fields =
    census_form().map(field => Field { ..field, allows: [], range: none, needs_answer: false })
  compare(fields, copies(texts))
}

fn Comparison.doubtful(self) -> Text {
  @doubtful_values().map(each => "{each.field}={each.value} {each.flaw.name}").join(", ")
}

test "values that aren't allowed are asked, and the referee may give any value" {
  rows = "1,Ames,F,110 2,Bell,x,340 3,Cole,m,infant 4,Dunn,,07"
  var comparison = census([rows, rows])
  expect asked_fields(comparison) == "not_allowed(sex) not_allowed(age)"
  expect "{comparison.questions()[1]}"
    == `The copies agree on a value that isn't allowed. What is age? "340" (ann row 2, bo row 2)`
  expect agreed(comparison) == "1,Ames,F,110 3,Cole,m,infant 4,Dunn,,07"

  comparison.apply(id_at(comparison, 0), :enter(["m"]))
  choose(edit comparison, "340")
  expect comparison.final_records().size == 4 and agreed(comparison) == rows.replace("x", "m")
  expect tallied(comparison) == "ann: 1 wrong_value, bo: 1 wrong_value"

  bell: List<RowId> = [row("ann", 2), row("bo", 2)]
  expect comparison.doubtful_values()
    == [DoubtfulValue { rows: bell, field: "age", value: "340", flaw: :not_allowed }]
}

fn fields_if_both_have(rows: Str) -> Text { asked_fields(census([rows, rows])) }

test fields_if_both_have {
  "1,Ames,f,0"                       => ""
  "1,Ames,f,+7"                      => ""
  "1,Ames,f,110.0"                   => ""
  "1,Ames,f,"                        => ""
  "1,Ames,f,-1"                      => "not_allowed(age)"
  "1,Ames,f,7a"                      => "not_allowed(age)"
  "1,Ames,f,1e2"                     => "not_allowed(age)"
  "1,Ames,f,110.0000000000000000001" => "not_allowed(age)"
  "1,,f,34"                          => "not_allowed(name)"
  "1"                                => "not_allowed(name)"
}

test "a limit doesn't choose between two typists, or change their question" {
  texts = ["1,Ames,f,34", "1,Ames,f,340"]
  expect asked_fields(census(texts)) == "disagreement(age)"
  expect census(texts).questions() == without_limits(texts).questions()
}

test "an outvoted value isn't asked" {
  comparison = census(["1,Ames,f,34", "1,Ames,f,340", "1,Ames,f,34"])
  expect asked_fields(comparison) == "" and tallied(comparison) == "bo: 1 typo"
}

test "a value that isn't allowed is asked along with those that it would outvote" {
  var comparison = census(["1,Ames,f,34", "1,Ames,f,340", "1,Ames,f,340"])
  expect asked_fields(comparison) == "not_allowed(age)"
  expect comparison.questions()[0].choices.map(choice => choice.values[0]) == ["34", "340"]
  choose(edit comparison, "34")
  expect tallied(comparison) == "bo: 1 typo, cy: 1 typo"
}

test "a run is one question or none, though its values aren't allowed where they landed" {
  (right, late) = ("1,Ames,f,34", "1,,Ames,f")
  expect asked_fields(census([right, late])) == "shifted_run(name,sex,age)"

  outvoted = census([right, late, right])
  expect asked_fields(outvoted) == "" and tallied(outvoted) == "bo: 1 late_run"
}

test "a run that's outvoted doesn't come back when one of the winner's values is asked" {
  expect asked_fields(census(["1,Ames,f,340", "1,,Ames,f", "1,Ames,f,340"])) == "not_allowed(age)"
}

test "a field in a run or a lone record gets no second question" {
  expect asked_fields(census(["1,Ames,x,x", "1,,Ames,x"]))
    == "shifted_run(name,sex) not_allowed(age)"
  expect asked_fields(census(["1,x,x,34", "1,,x,x"])) == "shifted_run(name,sex,age)"
  expect asked_fields(census(["1,,x,340", ""])) == "too_few_copies(id,name,sex,age)"
}

test "a record's questions are in the order of its fields, whatever their reasons" {
  expect asked_fields(census(["1,,f,340", "1,,m,340"]))
    == "not_allowed(name) disagreement(sex) not_allowed(age)"
}

test "a record with a value that isn't allowed can be discarded, joined or separated" {
  rows = "1,Ames,f,34 id,name,f,age"
  var comparison = census([rows, rows])
  id = id_at(comparison, 0)
  match each(0..3) {
    0 => {
      comparison.apply(id, :discard)
      expect tallied(comparison) == "ann: 1 stray_row, bo: 1 stray_row"
    }
    1 => {
      comparison.apply(id, :same_as_seen(comparison.snapshot(row("ann", 1))))
      expect asked_fields(comparison) == "different_keys(id) disagreement(name) disagreement(age)"
    }
    else => {
      comparison.apply(id, :separate([row("bo", 2)]))
      expect comparison.questions().map(each => each.reason) == [Reason.too_few_copies; 2]
    }
  }
}

const two_marks: [Str; 3] = ["1,?,f,34", "1,[illegible],f,34", "1,Ames,f,34"]

test "two marks don't outvote the typist who could read the name" {
  var comparison = census(two_marks)
  expect asked_fields(comparison) == "illegible(name)"
  asked = "The copies agree that it can't be read. What is name?"
  expect "{comparison.questions()[0]}" == asked + ` "?" (ann row 1, bo row 1) or "Ames" (cy row 1)`

  choose(edit comparison, "Ames")
  expect agreed(comparison) == "1,Ames,f,34"
  expect tallied(comparison) == "ann: 1 unread, bo: 1 unread"
}

test "where the referee rules a mark, it stands and nobody is charged" {
  var comparison = census(two_marks)
  comparison.apply(id_at(comparison, 0), :enter(["?"]))
  expect agreed(comparison) == "1,?,f,34" and tallied(comparison) == ""
  expect comparison.doubtful() == "name=? mark"
}

test "a mark can be outvoted" {
  comparison = census(["1,?,f,34", "1,Ames,f,34", "1,Ames,f,34"])
  expect agreed(comparison) == "1,Ames,f,34" and tallied(comparison) == "ann: 1 unread"
}

test "a mark doesn't agree with a blank, though punctuation is ignored" {
  expect asked_fields(census(["1,?,f,34", "1,,f,34"])) == "disagreement(name)"
}

test "a mark is asked as illegible, whether or not it's allowed, and only in its own field" {
  age = Field { name: "age", allows: each(["1"], ["1", "?"]), marks: ["?"] }
  expect asked_fields(compare([age], copies(["?", "?"]))) == "illegible(age)"
  expect fields_if_both_have("?,?,?,34") == "illegible(id) illegible(name) not_allowed(sex)"
}

test "a mark that's a field late is part of its run" {
  expect asked_fields(census(["1,?,f,34", "1,,?,f"])) == "shifted_run(name,sex,age)"
}

test "equal rows whose keys are marks aren't taken for a double" {
  rows = "?,Ames,f,34 ?,Ames,f,34"
  var comparison = census([rows, rows])
  expect asked_fields(comparison) == "illegible(id) illegible(id)"

  for id in ["7", "8"] { comparison.apply(id_at(comparison, 0), :enter([id])) }
  expect comparison.final_records().size == 2 and agreed(comparison) == "7,Ames,f,34 8,Ames,f,34"
  expect tallied(comparison) == "ann: 2 unread, bo: 2 unread"
}

test "a marked key is aligned with a blank one, and doesn't agree with it" {
  expect asked_fields(census(["?,Ames,f,34", ",Ames,f,34"])) == "different_keys(id)"
}

// Returns the mistakes in ann's rows, once the referee has read this on the paper.
fn mistakes_against(paper: Str, rows: Str) -> Text {
  fields = form("id*,a,b,c,d").map(field => {
    Field { ..field, marks: [if field.name == "d" { "#" } else { "?" }] }
  })

  var comparison = compare(fields, copies([rows, ""]))
  comparison.apply(id_at(comparison, 0), :enter(cells(paper)))
  comparison.mistakes()
    .filter(each => each.copy_name == "ann")
    .map(each => "{each.kind.name}({each.fields.join(",")})")
    .join(" ")
}

test mistakes_against {
  "1,p,q,r,s", "?,p,q,r,s"           => "unread(id)"
  "1,p,,r?,s", "1,p,?,?,s"           => "unread(b) unread(c)"
  "1,p,q,r,s", "1,p,q,r,?"           => "wrong_value(d)"
  "1,p,q,r,s", "1,?,q,r,s 1,?,q,r,s" => "unread(a) doubled_row()"
  "1,p,q,r,s", "1,?,p,q,r"           => "late_run(a,b,c,d)"
  "?,?,?,r,s", "1,,q,r,t"            => "wrong_value(d)"
  "1,p,?,r,s", "1,,p,?,r"            => "late_run(a,c,d)"
  "1,p,q,?,#", "1,p,q,,?"            => ""
}

test "doubtful values are listed in order, from agreed records alone, however they were ruled" {
  var comparison = census([
    "1,Ames,f,34 2,Bell,m,51 ?,Cole,x,7 4,Dunn,x,400",
    "1,Ames,f,43 2,Bell,m,51 4,Dunn,x,400",
  ])

  [age, cole, sex, _] = comparison.questions() else panic("four questions")
  comparison.apply(sex.id, :choose(0))
  comparison.apply(cole.id, :choose(0))
  comparison.apply(age.id, :enter(["old"]))
  expect comparison.doubtful() == "age=old not_allowed, id=? mark, sex=x not_allowed"

  comparison.reopen(row("ann", 3))
  comparison.apply(cole.id, :discard)
  expect comparison.doubtful() == "age=old not_allowed"
}

test "a query is asked until it's ruled, and again once its record is reopened" {
  var comparison = census(["1,Ames,f,43", "1,Ames,f,43"])
  comparison.query(row("ann", 1), "age")
  [question] = comparison.questions() else panic("one question")
  expect question.reason == :queried and agreed(comparison) == ""
  expect "{question}"
    == `The copies agree on a value that was queried. What is age? "43" (ann row 1, bo row 1)`

  comparison.query(row("bo", 1), "age")
  expect comparison.questions() == [question]

  comparison.apply(question.id, :enter(["34"]))
  expect agreed(comparison) == "1,Ames,f,34"
  expect tallied(comparison) == "ann: 1 transposed, bo: 1 transposed"
  expect comparison.query(row(each("ann", "bo"), 1), "age") fails :already_ruled(_, "age")

  comparison.reopen(row("ann", 1))
  expect comparison.questions() == [question]
}

test "a query leaves with its row" {
  var comparison = census(["1,Ames,f,34", "1,Ames,f,34", "1,Ames,f,8"])
  expect asked_fields(comparison) == ""
  comparison.query(row("cy", 1), "age")
  expect comparison.questions()[0].choices.size == 2
  comparison.apply(id_at(comparison, 0), :separate([row("cy", 1)]))
  expect agreed(comparison) == "1,Ames,f,34"
  expect wordings(comparison)
    == [`Too few copies have this record. Is it on paper? "1", "Ames", "f", "8" (cy row 1)`]
}

test "a query on a field that's in question waits, and comes with its row to another record" {
  var comparison = census(["1,Ames,f,34", "1,Ames,f,34", "7,Emms,m,81"])
  before = comparison.questions()
  comparison.query(row("cy", 1), "age")
  expect comparison.questions() == before

  comparison.apply(id_at(comparison, 0), :same_as(row("ann", 1)))
  expect asked_fields(comparison) == "queried(age)"
}

test "a query keeps the record's other rulings, and comes after the other two reasons" {
  var comparison = census(["1,?,x,34", "1,?,x,43"])
  comparison.apply(id_at(comparison, 2), :choose(0))
  for field in ["id", "name", "sex"] { comparison.query(row("ann", 1), field) }
  expect asked_fields(comparison) == "queried(id) illegible(name) not_allowed(sex)"
}

test "a query that's refused changes nothing, even once the record is reopened" {
  var comparison = census(["1,Ames,f,34 2,Bell,x,51", "1,Ames,f,34 2,Bell,x,51"])
  comparison.apply(id_at(comparison, 0), :discard)
  var untouched = copy comparison
  expect comparison.query(row(each("ann", "cy"), each(0, 3)), "age") fails :no_such_row(_)
  expect comparison.query(row("ann", 1), "Age") fails :no_such_field("Age")
  expect comparison.query(row("ann", 2), "age") fails :record_discarded(_)

  comparison.reopen(row("ann", 2))
  untouched.reopen(row("ann", 2))
  expect reports_are_equal(comparison, untouched)
}
