// Cells that mean the same as the one above them.

import transcriptions { Comparison, Field, RowId, Transcription, Unanswered, compare }
import ../core/samples { cells, copies, form, row }
import ./office { reports_are_equal }
import ./reports { asked_choices, choose, final, id_at, tallied }

fn census_form() -> List<Field> {
  [
    Field { name: "house", is_key: true, dittos: ["do"] },
    Field { name: "line", is_key: true },
    Field { name: "name", ignores: [:punctuation], dittos: ["do", "\""], marks: ["?"] },
    Field { name: "sex", allows: ["m", "f"], dittos: ["do"] },
  ]
}

fn census(texts: [Str]) -> Comparison { compare(census_form(), copies(texts)) }

test "a ditto with nothing above it is a mark, and the referee has to write its value out" {
  var comparison = census(["1,1,do,m", "1,1,do,m"])
  expect asked_choices(comparison) == "illegible(do)"
    and comparison.questions()[0].fields == ["name"]

  before = copy comparison
  id = id_at(comparison, 0)
  expect comparison.apply(id, :choose(0)) fails :value_is_ditto("name")
  expect comparison.apply(id, :enter([each("\"", " do ")])) fails :value_is_ditto("name")
  expect reports_are_equal(comparison, before)

  comparison.apply(id, :enter(["Ames"]))
  expect final(comparison) == "1,1,Ames,m"
}

test "a ruling on several fields is refused whole, but only for a field's own ditto" {
  var comparison =
    compare(census_form(), copies(["1,1,Ames,m"]) + [Transcription { name: "bo", rows: [] }])
  id = id_at(comparison, 0)
  expect comparison.apply(id, :enter(cells("7,1,Bell,do"))) fails :value_is_ditto("sex")
  expect comparison.questions()[0].record.all(value => value is none)

  comparison.apply(id, :enter(cells("1,do,Do,\"")))
  expect final(comparison) == "1,do,Do,\""
}

test "a ditto that's blank, or is one of its field's marks, is refused" {
  var fields = census_form()
  fields[2].dittos = ["do", each("", " ", "\t\u{a0}")]
  expect compare(fields, copies(["1", "1"])) fails :blank_ditto("name")

  fields[2].dittos = ["do", each("?", " ? ")]
  expect compare(fields, copies(["1", "1"])) fails :ditto_is_mark("name", _)

  fields[2].dittos = ["do"]
  fields[3].dittos = ["?"]
  expect compare(fields, copies(["1", "1"])) succeeds
}

const with_dittos = "1,1,Ames,m do,2,do,f do,3,\",do"
const written_out = "1,1,Ames,m 1,2,Ames,f 1,3,Ames,f"

test "a ditto agrees with its value, and the record shows that" {
  comparison = census([with_dittos, each(written_out, with_dittos)])
  expect asked_choices(comparison) == "" and tallied(comparison) == ""
  expect final(comparison) == written_out
}

test "keys are aligned by their dittos' values" {
  bos = "2,2,Bell,f 2,1,Bell,m 1,2,Ames,f 1,1,Ames,m"
  comparison = census(["1,1,Ames,m do,2,do,f 2,1,Bell,m do,2,do,f", bos])
  expect asked_choices(comparison) == "" and tallied(comparison) == ""
  expect final(comparison).words().list().sorted() == bos.words().list().sorted()
}

test "a ditto that differs from another copy is asked by its value" {
  var comparison = census(["1,1,Ames,m 1,2,do,f", "1,1,Ames,m 1,2,Bell,f"])
  expect asked_choices(comparison) == "disagreement(Ames|Bell)"

  (name, wrong) = each(("Bell", "ann"), ("Ames", "bo"))
  choose(edit comparison, name)
  expect tallied(comparison) == "{wrong}: 1 wrong_value"
}

test "a ditto has a vote" {
  comparison = census(["1,1,Ames,m 1,2,do,f", "1,1,Ames,m 1,2,Bell,f", "1,1,Ames,m 1,2,Ames,f"])
  expect asked_choices(comparison) == "" and tallied(comparison) == "bo: 1 wrong_value"
}

test "a ditto under a blank is a blank" {
  rows = "1,1,,m 1,2,do,f"
  expect final(census([rows, rows])) == "1,1,,m 1,2,,f"
}

test "a ditto doesn't agree with a blank, though punctuation is ignored" {
  expect asked_choices(census(["1,1,Ames,m 1,2,\",f", "1,1,Ames,m 1,2,,f"]))
    == "disagreement(|Ames)"
}

fn second_record(typed: Str) -> Text {
  var given = copies(["1,1,Ames,m", "1,1,Ames,m"])
  for edit each in given { each.rows.push(cells(typed)) }
  compare(census_form(), given).final_records()[1].values.join(",")
}

test second_record {
  "1,2, do ,f"  => "1,2,Ames,f"
  "1,2,Do,f"    => "1,2,Do,f"
  "1,2,do it,f" => "1,2,do it,f"
  "1,2,do.,f"   => "1,2,do.,f"
  "1,do,Bell,f" => "1,do,Bell,f"
  "1,2,do,do,"  => "1,2,Ames,m"
  "do,2,do"     => "1,2,Ames,"
}

fn choices_if_both_have(rows: Str) -> Text { asked_choices(census([rows, rows])) }

test choices_if_both_have {
  "1,1,Ames,x 1,2,do,do"   => "not_allowed(x) not_allowed(x)"
  "1,1,?,m 1,2,do,f"       => "illegible(?) illegible(?)"
  "1,1,do,m 1,2,do,f"      => "illegible(do) illegible(do)"
  "do,1,Ames,m 1,2,Bell,f" => "illegible(do)"
}

test "a ditto doesn't reach into another copy" {
  expect asked_choices(census(["1,1,Ames,m", "1,1,do,m"])) == "disagreement(Ames|do)"
  expect asked_choices(census(["1,1,do,m", "1,1,zed,m"])) == "disagreement(do|zed)"
}

test "a ditto under cells past the last field has no vote on them either" {
  var fields = census_form()
  fields[3].allows = []
  rows = "1,1,Ames,m,x 1,2,do,do"
  expect compare(fields, copies([rows, rows])).agreed_records() == []
}

test "a row that's typed again with dittos is a double, once the referee says so" {
  var comparison = census(["1,1,Ames,m do,1,do,do", "1,1,Ames,m"])
  expect comparison.questions().map(each => each.repeats) == [row("ann", 1)]

  comparison.apply(id_at(comparison, 0), each(:discard, :same_as(row("ann", 1))))
  expect final(comparison) == "1,1,Ames,m" and tallied(comparison) == "ann: 1 doubled_row"
}

// Returns what's asked and then charged, if ann's second row is the paper's and bo's has a slip.
fn after_slip(anns: Str, bos: Str) -> Text {
  fields = form("id*,name,given,town,job,age").map(field => {
    Field {
      ..field,
      dittos: if ["name", "town"].has(field.name) {
        ["do"]
      } else if field.name == "job" {
        ["do", "id."]
      } else {
        []
      },
    }
  })

  first = "1,Ames,Tom,York,smith,34"
  var comparison = compare(fields, copies(["{first} {anns}", "{first} {bos}"]))
  [question] = comparison.questions() else panic("asked {asked_choices(comparison)}")
  choice = question.choices.find_where(each => each.rows == [row("ann", 2)]) else panic("no choice")
  comparison.apply(question.id, :choose(choice))
  "{question.reason.name}({question.fields.join(",")}) {tallied(comparison)}"
}

test "a run is one question and one mistake, whichever copies have dittos in it" {
  rows = ["2,do,Ada,do,id.,7", "2,Ames,Ada,York,smith,7", "2,do,Ada,York,do,7"]
  (right, slipped) = (each(rows), cells(each(rows)))
  late = [slipped[0], ""].list() + slipped[1..each(5, 6)]
  expect after_slip(right, late.join(",")) == "shifted_run(name,given,town,job,age) bo: 1 late_run"

  early = slipped[..1] + slipped[2..]
  expect after_slip(right, early.join(","))
    == "shifted_run(name,given,town,job,age) bo: 1 early_run"
}

test "dittos follow a ruling on the row above, until its record is reopened" {
  var comparison = census([with_dittos, with_dittos])
  comparison.query(row("ann", 1), "name")
  comparison.apply(id_at(comparison, 0), :enter(["Amos"]))
  expect final(comparison) == written_out.replace("Ames", "Amos")
  expect tallied(comparison) == "ann: 1 typo, bo: 1 typo"

  comparison.reopen(row("ann", 1))
  choose(edit comparison, "Ames")
  expect final(comparison) == written_out and tallied(comparison) == ""
}

test "a ruling settles the dittos under a mark, unless it's doubtful itself" {
  rows = "1,1,{each("?", "do")},x 1,2,do,do 1,3,do,do"
  var comparison = census([rows, rows])
  [name, sex, ..] = comparison.questions() else panic("both are asked")
  comparison.apply(name.id, :enter(["Ames"]))
  comparison.apply(sex.id, :enter(["y"]))
  expect asked_choices(comparison) == "not_allowed(y) not_allowed(y)"

  comparison.apply(id_at(comparison, 0), :enter(["f"]))
  expect final(comparison) == "1,1,Ames,y 1,2,Ames,f 1,3,Ames,f"
}

test "a ruling doesn't replace a value that a typist wrote out below it" {
  var comparison = census([with_dittos, written_out])
  comparison.query(row("ann", 1), "name")
  comparison.apply(id_at(comparison, 0), :enter(["Amos"]))
  expect comparison.questions()[0].choices.map(choice => choice.values[0]) == ["Ames", "Amos"]
  expect comparison.agreed_records().size == 1
}

test "nor one that was ruled below it" {
  var comparison = census([with_dittos, with_dittos])
  for number in [2, 1] {
    comparison.query(row("ann", number), "name")
    comparison.apply(id_at(comparison, 0), :enter(["Name{number}"]))
  }

  expect final(comparison) == "1,1,Name1,m 1,2,Name2,f 1,3,Name2,f"
}

test "a ruling above changes no snapshot, and no id of a question about another field" {
  var comparison = census(["1,1,Amse,m 1,2,do,f", "1,1,Ames,m 1,2,do,m"])
  sex = comparison.questions().last() else panic("they differ")
  seen = comparison.snapshot(row("ann", 2))
  choose(edit comparison, "Ames")
  expect comparison.questions().map(each => each.id) == [sex.id]
  expect comparison.snapshot(row("ann", 2)) == seen
}

test "dittos follow a ruling that reaches the row above by a join, but not a discard" {
  var comparison = census(["1,1,Ames,m 7,7,Zed,f 2,1,do,f", "1,1,Ames,m 2,1,do,f"])
  lone = id_at(comparison, 0)
  if each(false, true) {
    comparison.apply(lone, :discard)
    expect asked_choices(comparison) == "disagreement(Ames|Zed)"
  } else {
    comparison.query(row("bo", 1), "name")
    comparison.apply(id_at(comparison, 0), :enter(["Amos"]))
    comparison.apply(lone, :same_as(row("bo", 1)))
    expect comparison.agreed_records().map(record => record.values) == [cells("2,1,Amos,f")]
  }
}

test "a ditto under cells past the last field gets its vote once that field is ruled" {
  rows = "1,1,Ames,m,x 1,2,do,do 1,3,do,do"
  var comparison = census([rows, rows])
  comparison.apply(id_at(comparison, 0), :enter(["m"]))
  expect final(comparison) == "1,1,Ames,m 1,2,Ames,m 1,3,Ames,m"
}

test "a typo above dittos is one question, and its ruling settles them" {
  var comparison = census([with_dittos.replace("Ames", "Amse"), each(with_dittos, written_out)])
  expect asked_choices(comparison) == "disagreement(Ames|Amse)"
  expect comparison.agreed_records() == []
  expect comparison.final_records() fails Unanswered { questions: 1 }

  choose(edit comparison, "Ames")
  expect final(comparison) == written_out and tallied(comparison) == "ann: 1 transposed"

  comparison.reopen(row("bo", 1))
  expect asked_choices(comparison) == "disagreement(Ames|Amse)"
}

test "so is a mistyped key, or a run" {
  (first, asked) =
    each(("7,1,Ames,m", "different_keys(1|7)"), ("1,1,,Ames,m", "shifted_run(,Ames | m|Ames,m)"))

  rest = "do,2,do,do do,3,do,f"
  var comparison = census(["1,1,Ames,m {rest}", "{first} {rest}"])
  expect asked_choices(comparison) == asked

  choose(edit comparison, if first.starts_with("7") { "1" } else { "Ames,m" })
  expect final(comparison) == "1,1,Ames,m 1,2,Ames,m 1,3,Ames,f"
  expect comparison.mistakes().size == 1
}

test "so is a new name that one typist took for a ditto" {
  var comparison = census([with_dittos, "1,1,Ames,m 1,2,Bell,f 1,3,{each("do", "Bell")},f"])
  expect asked_choices(comparison) == "disagreement(Ames|Bell)"
  choose(edit comparison, "Bell")
  expect final(comparison) == "1,1,Ames,m 1,2,Bell,f 1,3,Bell,f"
  expect tallied(comparison) == "ann: 1 wrong_value"
}

test "a question that waited is asked if the ruling above doesn't settle it" {
  var comparison = census([with_dittos, written_out.replace("Ames", "Amos")])
  for _ in 0..3 {
    expect asked_choices(comparison) == "disagreement(Ames|Amos)"
    choose(edit comparison, "Ames")
  }

  expect final(comparison) == written_out and tallied(comparison) == "bo: 3 typo"
}

fn asked_of(anns: Str, bos: Str) -> Text { asked_choices(census([anns, bos])) }

test "a disagreement of its own doesn't wait" {
  head = "disagreement(Ames|Amse)"
  expect asked_of("1,1,Amse,m 1,2,do,f", "1,1,Ames,m 1,2,Bell,f")
    == "{head} disagreement(Amse|Bell)"
  expect asked_of("1,1,Amse,m 1,2,Amse,f", "1,1,Ames,m 1,2,Ames,f") == "{head} {head}"
  expect asked_of("1,1,Amse,m 1,2,do,f", "1,1,Ames,m 1,2,do,m") == "{head} disagreement(f|m)"
}

test "two questions don't wait for each other, even if a limit adds a third" {
  sex = each("m", "x")
  var comparison = census(["1,1,Ames,{sex} 2,2,do,f", "2,2,Amos,f 1,1,do,{sex}"])
  expect comparison.questions().count(each => each.reason == :disagreement) == 2
}

// Returns the charges against ann, once the other two have outvoted her.
fn outvoted(anns: Str, paper: Str) -> Text {
  comparison = census([anns, paper, paper])
  if asked_choices(comparison) != "" { panic("asked {asked_choices(comparison)}") }
  tallied(comparison)
}

test outvoted {
  "1,2,do,f 1,3,do,f", written_out                                   => "ann: 1 skipped_row"
  "1,1,Amse,m do,2,do,f do,3,do,do", written_out                     => "ann: 1 transposed"
  "1,1,?,m do,2,do,f do,3,do,do", written_out                        => "ann: 1 unread"
  "1,1,do,m do,2,do,f do,3,do,do", written_out                       => "ann: 1 unread"
  "1,1,,m do,2,do,f do,3,do,do", written_out                         => "ann: 1 left_blank"
  "7,1,Ames,m do,2,do,f do,3,do,do", written_out                     => "ann: 1 mistyped_key"
  "1,1,,Ames 1,2,do,do", "1,1,Ames,m 1,2,Ames,m"                     => "ann: 1 late_run"
  "1,1,Ames,m 1,2,do,f 1,3,do,f", "1,1,Ames,m 1,2,Bell,f 1,3,Bell,f" => "ann: 1 wrong_value"
  "1,1,Ames,m 1,2,do,f 1,3,do,f", "1,3,Bell,f 1,2,Bell,f 1,1,Ames,m" => "ann: 1 wrong_value"
  "1,1,Ames,m 1,2,do,f 1,3,do,f", "1,1,Ames,m 1,2,Bell,f 1,3,Cole,f" => "ann: 2 wrong_value"
  "1,1,Ames,m 1,3,do,f 1,4,do,f", "1,1,Ames,m 1,2,Bell,f 1,3,do,f 1,4,do,f" => "ann: 1 skipped_row"
}

test "the dittos under a stray row aren't charged as well" {
  var comparison = census(["1,1,Ames,m 7,7,Zed,f 1,2,do,f 1,3,do,f", written_out, written_out])
  comparison.apply(id_at(comparison, 0), :discard)
  expect final(comparison) == written_out and tallied(comparison) == "ann: 1 stray_row"
}

test "a ditto isn't charged while the value above is open, or if nobody can read that" {
  rest = "1,2,Bell,f"
  var comparison = census(["1,1,Ames,m 1,2,do,f", "1,1,Amos,m {rest}", "1,1,?,m {rest}"])
  expect comparison.agreed_records().size == 1 and tallied(comparison) == ""

  (name, counts) = each(("?", ""), ("Ames", "ann: 1 wrong_value, bo: 1 typo, cy: 1 unread"))
  choose(edit comparison, name)
  expect tallied(comparison) == counts
}

test "a run isn't cut in two by a ditto whose value was mistyped above" {
  paper = "1,1,Ames,m 1,2,Ames,f"
  var comparison = census(["1,1,Amse,m 1,2,,do,f", paper, paper])
  comparison.apply(id_at(comparison, 0), :same_as(row("bo", 2)))
  expect tallied(comparison) == "ann: 1 late_run, ann: 1 transposed"
}

test "two slips that were made rows apart don't add up to outvote the third typist" {
  paper = "1,1,Ames,m 1,2,Ames,f 1,3,Ames,f 1,4,Ames,m 1,5,Ames,f"
  var comparison = census([
    "1,1,Ames,m 1,2,,f 1,3,do,f 1,4,do,m 1,5,do,f",
    "1,1,Ames,m 1,2,do,f 1,3,do,f 1,4,,m 1,5,do,f",
    paper.replace("5,Ames", each("5,Ames", "5,do")),
  ])

  expect asked_choices(comparison) == "disagreement(|Ames)"
    and comparison.agreed_records().size == 3
  choose(edit comparison, "Ames")
  expect final(comparison) == paper
  expect tallied(comparison) == "ann: 1 left_blank, bo: 1 left_blank"
}

test "a ditto whose value was outvoted counts again once that's ruled" {
  var comparison = census(["1,1,Amse,m 1,2,do,f", "1,1,Ames,m 1,2,do,f", "1,1,Ames,m 1,2,Bell,f"])

  expect asked_choices(comparison) == "disagreement(Ames|Amse|Bell)"
  comparison.query(row("ann", 1), "name")
  choose(edit comparison, "Ames")
  expect final(comparison) == "1,1,Ames,m 1,2,Ames,f"
}

const two_ames = "1,1,Ames,m do,2,do,f"

test "a record under a skipped row is asked about, though it equals one of the family before" {
  var comparison = census(["{two_ames} do,2,do,f", "{two_ames} 2,1,Bell,m"])
  expect asked_choices(comparison) == "too_few_copies(2,1,Bell,m) too_few_copies(1,2,Ames,f)"

  choose(edit comparison, "2,1,Bell,m")
  comparison.apply(id_at(comparison, 0), :enter(cells("2,2,Bell,f")))
  expect final(comparison) == "1,1,Ames,m 1,2,Ames,f 2,1,Bell,m 2,2,Bell,f"
  expect tallied(comparison) == "ann: 1 skipped_row, bo: 1 skipped_row"
}

test "a double with a ditto in its key is asked about, and charged once it's discarded" {
  var comparison = census(["{two_ames} do,2,do,f", two_ames])
  [question] = comparison.questions() else panic("asked {asked_choices(comparison)}")
  expect question.repeats == row("ann", 2) and question.choices[0].rows == [row("ann", 3)]

  comparison.apply(question.id, :discard)
  expect tallied(comparison) == "ann: 1 doubled_row"
}

test "a double whose key is written out isn't asked" {
  comparison = census(["1,1,Ames,m 1,2,do,f 1,2,do,f", two_ames])
  expect asked_choices(comparison) == "" and tallied(comparison) == "ann: 1 doubled_row"
}

test "the rows under a late run are aligned, though it gave their dittoed keys another value" {
  var comparison = census([",1,1,Ames,m do,2,do,f do,3,do,f", written_out])
  expect comparison.questions().map(each => each.reason) == [:shifted_run]

  comparison.apply(id_at(comparison, 0), :enter(cells("1,1,Ames,m")))
  expect final(comparison) == written_out and tallied(comparison) == "ann: 1 late_run"
}

test "so are the rows under a skipped one" {
  paper = "1,1,Ames,m do,2,do,f do,3,do,do 2,1,Gray,m do,2,do,do do,3,do,f"
  comparison = census([paper.replace("2,1,Gray,m ", ""), paper, paper])
  expect asked_choices(comparison) == "" and tallied(comparison) == "ann: 1 skipped_row"
  expect final(comparison) == "{written_out} 2,1,Gray,m 2,2,Gray,m 2,3,Gray,f"
}

test "a row that a slip above makes equal to a later one doesn't take its place" {
  paper = "{two_ames} do,3,do,f 2,1,Ames,f do,2,do,m do,3,do,f"
  comparison = census([paper.replace("1,1,Ames,m", "2,1,Ames,m"), paper, paper])
  expect asked_choices(comparison) == "" and tallied(comparison) == "ann: 1 mistyped_key"
}

test "dittos under unlike rows are aligned if their differences are asked, but aren't outvoted" {
  (anns, bos) = ("{two_ames} 7,1,Zed,f do,2,do,m", "{two_ames} 2,1,Bell,m do,2,do,m")
  expect census([anns, bos]).aligned_with(row("ann", 4)) == [row("bo", 4)]
  expect census([anns, bos, bos]).unmatched_rows() == [row("ann", 3), row("ann", 4)]
}

test "pages aren't taken for one because their rows of dittos look alike" {
  second = "2,1,Bell,{each("m", "f")} do,2,do,f do,3,do,f"
  var given = copies([with_dittos, with_dittos])
  for page in copies([second, second]) {
    given.push(Transcription { ..page, name: "{page.name} 2", typist: page.name })
  }

  expect compare(census_form(), given).final_records().size == 6
}

const two_families = "1,1,Ames,m 1,2,do,f 2,1,Bell,m 2,2,do,f 2,3,do,m 2,4,do,f"
const bells = "2,1,Bell,m 2,2,Bell,f 2,3,Bell,m 2,4,Bell,f"

// Returns each question's fields, and the house and line of its record.
fn Comparison.places(self) -> Text {
  @questions()
    .map(each => "{each.fields.join(",")} in {each.record[0] else "?"}.{each.record[1] else "?"}")
    .join(", ")
}

test "dittos don't settle the name from before a skipped row that's kept" {
  skipped = two_families.replace("2,1,Bell,m ", "")
  var comparison = census([two_families, skipped, skipped])
  expect asked_choices(comparison) == "too_few_copies(2,1,Bell,m)"

  choose(edit comparison, "2,1,Bell,m")
  expect comparison.places() == "name in 2.2"

  comparison.apply(id_at(comparison, 0), :enter(["Bell"]))
  expect final(comparison) == "1,1,Ames,m 1,2,Ames,f {bells}"
  expect tallied(comparison) == "bo: 1 skipped_row, cy: 1 skipped_row"
}

const with_heading = "1,1,Ames,m house,line,name,sex 1,2,do,f 1,3,do,m"

test "nor the name in a discarded heading" {
  var comparison = census([with_heading, with_heading])
  comparison.apply(id_at(comparison, 0), :discard)
  expect comparison.places() == "name in 1.2"

  comparison.apply(id_at(comparison, 0), :enter(["Ames"]))
  expect final(comparison) == "1,1,Ames,m 1,2,Ames,f 1,3,Ames,m"
  expect tallied(comparison) == "ann: 1 stray_row, bo: 1 stray_row"
}

test "nor a value that's only outvoted once the referee has joined its row" {
  paper = "1,1,Ames,m 2,1,Bell,m 2,2,Bell,f 2,3,Bell,f"
  var comparison = census([
    paper,
    "1,1,Ames,m 2,1,Bell,m ,2,do,f do,3,do,f",
    "1,1,Ames,m ,1,Bell,m do,2,do,f do,3,do,f",
  ])

  comparison.apply(id_at(comparison, 0), :same_as(row("ann", 2)))
  expect comparison.places() == "house in ?.2"

  comparison.apply(id_at(comparison, 0), :enter(["2"]))
  expect final(comparison) == paper
  expect tallied(comparison) == "bo: 1 mistyped_key, cy: 1 mistyped_key"
}

test "such dittos wait while the row above is in question, and count again if it's discarded" {
  var comparison = census(["{two_ames} 7,7,Zed,f 1,3,Ames,f", with_dittos, with_dittos])
  expect asked_choices(comparison) == "too_few_copies(7,7,Zed,f)"
    and comparison.agreed_records().size == 2

  comparison.apply(id_at(comparison, 0), :discard)
  expect final(comparison) == written_out

  comparison.reopen(row("ann", 3))
  expect comparison.agreed_records().size == 2
}

test "a skipped row that has the dittos' values raises no question about them" {
  skipped = "1,1,Ames,m do,3,do,f"
  var comparison = census([written_out, skipped, skipped])
  expect comparison.agreed_records().size == 2

  choose(edit comparison, "1,2,Ames,f")
  expect final(comparison) == written_out
}

test "nor do copies that only differ in order" {
  anns = "1,1,Ames,m 1,2,do,f 2,1,Bell,m"
  comparison = census([anns, "1,1,Ames,m 2,1,Bell,m 1,2,Ames,f", anns][..each(2, 3)])
  expect asked_choices(comparison) == "" and tallied(comparison) == ""
}

test "a skipped row is found even if the copy that has it skipped the next" {
  skipped = two_families.replace("2,1,Bell,m ", "")
  var comparison = census([two_families.replace("2,2,do,f ", ""), skipped, skipped])
  choose(edit comparison, "2,1,Bell,m")
  expect comparison.places() == "name in 2.2"
}

test "dittos under a discarded first row have no record to go by" {
  rows = "house,line,name,sex 1,1,do,m"
  var comparison = census([rows, rows])
  comparison.apply(id_at(comparison, 0), :discard)
  expect comparison.places() == "name in 1.1"
}

test "the dittos under one heading don't wait for those under another" {
  rows = "{with_heading} house,page,name,sex 1,4,do,f"
  var comparison = census([rows, rows])
  for question in comparison.questions() { comparison.apply(question.id, :discard) }
  expect comparison.places() == "name in 1.2, name in 1.4"
}

test "a skipped row is found even if the copy that has it moved the row before" {
  skipped = two_families.replace("2,1,Bell,m ", "")
  moved = two_families.replace("1,2,do,f ", "") + " 1,2,Ames,f"
  var comparison = census([moved, skipped, skipped])
  choose(edit comparison, "2,1,Bell,m")

  // By ann's order, the skipped row may be above the moved one too.
  expect comparison.places() == "name in 1.2"
  choose(edit comparison, "Ames")
  expect comparison.places() == "name in 2.2"
}
