// Rows that were typed twice, and twins, who only look as if they were.

import transcriptions { Comparison, Field, compare }
import ../core/samples { copies, form, row }
import ./forms { census, compared }
import ./reports { agreed, charged, id_at, wordings }

test "a doubled row needs no question if there's a key, and needs one if there isn't" {
  texts = ["1,tea 1,tea 2,jam", "1,tea 2,jam"]
  expect compare(form("id*,item"), copies(texts)).questions().is_empty()
  expect wordings(compare(form("count,item"), copies(texts)))
    == [`Too few copies have this record. Is it a double of ann row 1? "1", "tea" (ann row 2)`]
}

test "a row that was typed again doesn't make two records of one" {
  // ann corrected the age by typing the row again, and cy misread it as ann first did.
  comparison = census(["1,Ames,43,Leeds 1,Ames,34,Leeds", "1,Ames,34,Leeds", "1,Ames,43,Leeds"])
  expect agreed(comparison) == ""
  asked = "Are these one record, and if so, what is age?"
  expect wordings(comparison)
    == [asked + ` "34" (ann row 2, bo row 1) or "43" (ann row 1, cy row 1)`]
}

test "a row that both typists correct by typing it again is two records" {
  rows = "1,Ames,43,Leeds 1,Ames,34,Leeds"
  expect agreed(census([rows, rows])) == rows
}

test "a row that was typed again is one question, even if no other copy has it" {
  [question] = census(["1,Ames,43,Leeds 1,Ames,34,Leeds", ""]).questions() else panic("just one")
  expect question.reason == :too_few_copies and question.choices.size == 2
}

test "thousands of equal rows are quick to compare, however the copies spell them" {
  fields = List.filled_by(20, at => {
    Field { name: "f{at}", is_key: at == 0, ignores: [:letter_case] }
  })

  rows = "{["n/a"; 20].join(",")} ".repeat(4000)
  given = copies([rows, rows.upper_ascii()])
  expect compare(fields, given).agreed_records().size == 1
}

const household = "house*,surname,given,age,sex"
const tom_and_ada = "11,Hall,Tom,40,m 12,Ames,Ada,7,f"

// All three typists have Tom and Ada, and ann has this row too.
fn with_extra_row(extra: Str) -> Comparison {
  compared(household, ["{tom_and_ada} {extra}", tom_and_ada, tom_and_ada])
}

test "a twin whom the other copies skip is asked about, however many they are" {
  twins = "{tom_and_ada} 12,Ames,Ida,7,f"
  asked = "Are these one record, and if so, what is given?"
  expect wordings(compared(household, [twins, tom_and_ada, tom_and_ada]))
    == [asked + ` "Ada" (ann row 2, bo row 2, cy row 2) or "Ida" (ann row 3)`]
  expect wordings(compared(household, [twins, tom_and_ada]))
    == [asked + ` "Ada" (ann row 2, bo row 2) or "Ida" (ann row 3)`]
}

test "a twin's question has the reason and the id that saved rulings know it by" {
  question = compared(household, ["{tom_and_ada} 12,Ames,Ida,7,f", tom_and_ada]).questions()[0]
  expect question.reason == :disagreement
  expect question.id == "q94969aaba159ae0f"
}

test "a twin who is separated and kept is charged to those who skipped her" {
  var comparison = with_extra_row("12,Ames,Ida,7,f")
  comparison.apply(id_at(comparison, 0), :separate([row("ann", 3)]))
  comparison.apply(id_at(comparison, 0), :choose(0))
  expect comparison.final_records().size == 3
  expect charged(comparison) == "bo:skipped_row() cy:skipped_row()"
}

test "a double with a typo is charged as both, once the referee has chosen" {
  var comparison = with_extra_row("12,Ames,Ida,7,f")
  comparison.apply(id_at(comparison, 0), :choose(0))
  expect comparison.final_records().size == 2 and agreed(comparison) == tom_and_ada
  expect charged(comparison) == "ann:doubled_row() ann:typo(given)"
}

test "an exact double isn't asked, and a copy's only row can be outvoted" {
  doubled = with_extra_row("12,Ames,Ada,7,f")
  expect doubled.questions().is_empty() and charged(doubled) == "ann:doubled_row()"

  mistyped = compared(household, [tom_and_ada.replace("Ada", "Ida"), tom_and_ada, tom_and_ada])
  expect mistyped.questions().is_empty() and agreed(mistyped) == tom_and_ada
  expect charged(mistyped) == "ann:typo(given)"
}

test "a run between one copy's rows is one question, though two other typists agree" {
  [question] = with_extra_row("12,Ames,,Ada,7").questions() else panic("one question")
  expect question.reason == :shifted_run and question.fields == ["given", "age", "sex"]
}

test "a row that the referee joins to another of its copy isn't outvoted" {
  var comparison = with_extra_row("31,Cole,Eve,7,f")
  comparison.apply(id_at(comparison, 0), :same_as(row("bo", 2)))
  expect comparison.questions().flat_map(each => each.fields) == ["house", "surname", "given"]
}

test "a keyless double is counted as one, whether it's discarded or joined" {
  var comparison = compare(form("count,item"), copies(["1,tea 1,tea 2,jam", "1,tea 2,jam"]))
  original = comparison.questions()[0].repeats else panic("it's beside an equal row")
  comparison.apply(id_at(comparison, 0), each(:discard, :same_as(original)))
  expect agreed(comparison) == "1,tea 2,jam" and charged(comparison) == "ann:doubled_row()"
}

// Returns the mistakes in three equal rows that only one copy has, of which at most one is kept.
fn mistakes_keeping(kept: Int?) -> Text {
  var comparison = compare(form("count,item"), copies(["1,tea 9,x 9,x 9,x", "1,tea"]))
  for at, question in comparison.questions() {
    comparison.apply(question.id, if kept == at { :choose(0) } else { :discard })
  }

  charged(comparison)
}

test mistakes_keeping {
  none => "ann:stray_row() ann:doubled_row() ann:doubled_row()"
  0    => "bo:skipped_row() ann:doubled_row() ann:doubled_row()"
  1    => "ann:doubled_row() bo:skipped_row() ann:doubled_row()"
  2    => "ann:doubled_row() ann:doubled_row() bo:skipped_row()"
}

test "without a key, a page that was typed again isn't agreed twice" {
  rest = "egg,2 ham,5 rye,3 cod,6"
  given = copies([
    "tee,4 jam,7 tea,4 jam,7 oil,9 {rest}",
    "jam,7 oil,9 {rest}",
    "tea,4 jam,7 oil,90 {rest}",
  ])

  expect agreed(compare(form("item,price"), given)).count("jam") == 1
}

const page = "Ames,34,York Bell,51,Hull Cole,7,Bath"

// There's no key. Both typists have the page and then Dunn, and ann has these rows in between.
fn with_after_page(extra: Str) -> Comparison {
  compared("name,age,town", ["{page} {extra} Dunn,60,Ely", "{page} Dunn,60,Ely"])
}

test "a keyless page that was typed twice is asked about as doubles, and charged as doubles" {
  var comparison = with_after_page(page)
  asked = "Too few copies have this record. Is it a double of"
  expect wordings(comparison) == [
    asked + ` ann row 1? "Ames", "34", "York" (ann row 4)`,
    asked + ` ann row 2? "Bell", "51", "Hull" (ann row 5)`,
    asked + ` ann row 3? "Cole", "7", "Bath" (ann row 6)`,
  ]

  for question in comparison.questions() { comparison.apply(question.id, :discard) }
  expect comparison.final_records().size == 4
  expect charged(comparison) == "ann:doubled_row() ann:doubled_row() ann:doubled_row()"
}

test "a keyless row that equals no other is asked about as itself, and charged as a stray" {
  var comparison = with_after_page("Eden,9,Rye")
  expect wordings(comparison)
    == [`Too few copies have this record. Is it on paper? "Eden", "9", "Rye" (ann row 4)`]
  expect comparison.questions()[0].repeats is none
  comparison.apply(id_at(comparison, 0), :discard)
  expect charged(comparison) == "ann:stray_row()"
}

// For each of these rows, which no other copy has, shows the index of the row that it may repeat.
fn repeats_in(rows: Str) -> Text {
  questions = compared("item", [rows, ""]).questions()
  questions.map(each => if each.repeats is some(id) { "{id.index}" } else { "-" }).join(" ")
}

test repeats_in {
  "x y z x"     => "3 - - 0"
  "x y z x w x" => "3 - - 5 - 3"
  "x y x z x"   => "2 - 0 - 2"
}
