import random { Rng }
import ./core/samples { copies, form, row }
import ./tests/reports { agreed, charged, id_at, wordings }

fn census(texts: [Str]) -> Comparison { compare(form("id*,name,age,town"), copies(texts)) }

test "copies that agree give their records and no questions" {
  rows = "1,Ames,34,Leeds 2,Bell,51,York"
  comparison = census([rows, rows])
  expect agreed(comparison) == rows and comparison.questions().is_empty()
  expect comparison.agreed_records()[1].rows == [row("ann", 2), row("bo", 2)]
}

test "a disagreement is one question, and holds back only its own record" {
  comparison = census(["1,Ames,43,Leeds 2,Bell,51,York", "1,Ames,34,Leeds 2,Bell,51,York"])
  expect agreed(comparison) == "2,Bell,51,York"
  expect wordings(comparison) == [`What is age? "34" (bo row 1) or "43" (ann row 1)`]
  expect comparison.questions()[0].record == ["1", "Ames", none, "Leeds"]
}

test "a mistyped key is one question, which warns that there may be two records" {
  expect wordings(census(["12,Ames,34,Leeds", "21,Ames,34,Leeds"]))
    == [`Are these one record, and if so, what is id? "12" (ann row 1) or "21" (bo row 1)`]
}

test "a difference that a field ignores isn't asked" {
  fields = [Field { name: "name", ignores: [:letter_case] }, Field { name: "code" }]
  comparison = compare(fields, copies(["Ames,x", "AMES,X"]))
  expect comparison.questions().map(question => question.fields) == [["code"]]
}

test "a late run is one question" {
  [question] = census(["1,Ames,34,Leeds", "1,,Ames,34"]).questions() else panic("one question")
  expect question.reason == :shifted_run and question.fields == ["name", "age", "town"]
  expect question.choices.map(choice => choice.values.join(",")) == [",Ames,34", "Ames,34,Leeds"]
}

test "a skipped row is reported, and is one question" {
  comparison = census(["1,Ames,34,Leeds 2,Bell,51,York", "2,Bell,51,York"])
  expect comparison.unmatched_rows() == [row("ann", 1)]
  expect comparison.aligned_with(row("ann", 1)) == []
  expect comparison.aligned_with(row("ann", 2)) == [row("bo", 1)]
  expect comparison.aligned_with(row("bo", 2)) is none
  expect wordings(comparison)
    == [`Too few copies have this record. Is it on paper? "1", "Ames", "34", "Leeds" (ann row 1)`]
}

test "a doubled row needs no question if there's a key, and needs one if there isn't" {
  texts = ["1,tea 1,tea 2,jam", "1,tea 2,jam"]
  expect compare(form("id*,item"), copies(texts)).questions().is_empty()
  expect wordings(compare(form("count,item"), copies(texts)))
    == [`Too few copies have this record. Is it a double of ann row 1? "1", "tea" (ann row 2)`]
}

test "two copies by one typist settle nothing" {
  var given = copies(["1,x", "1,x", "1,y"])
  given[1].typist = "ann"
  expect wordings(compare(form("id*,answer"), given))
    == [`What is answer? "x" (ann row 1, bo row 1) or "y" (cy row 1)`]
}

test "more than two copies can be required" {
  given = copies(["1,x 2,x", "1,x 2,x", "1,y"])
  expect agreed(compare(form("id*,answer"), given, required: 2)) == "1,x 2,x"

  strict = compare(form("id*,answer"), given, required: 3)
  expect strict.questions().map(question => question.reason) == [:disagreement, :too_few_copies]
  expect strict.unmatched_rows().is_empty()
}

test "a question keeps its id until one of its own rows changes" {
  id = census(["1,Ames,43,Leeds", "1,Ames,34,Leeds"]).questions()[0].id
  expect census(["1,Ames,43,Leeds", "1,Ames,34,Leeds 2,Bell,51,York"]).questions()[0].id == id
  expect census(["1,Amis,43,Leeds", "1,Amis,34,Leeds"]).questions()[0].id != id
}

test "a ruling chooses a copy's value or gives another" {
  var comparison = census(["1,Ames,43,Leeds", "1,Amis,34,Leeds"])
  (name, age) = (id_at(comparison, 0), id_at(comparison, 1))
  expect comparison.final_records() fails Unanswered { questions: 2 }
  comparison.apply(age, :choose(0))
  expect id_at(comparison, 0) == name and agreed(comparison) == ""
  comparison.apply(name, :enter(["Amos"]))
  expect comparison.final_records()[0].values == ["1", "Amos", "34", "Leeds"]
}

test "one ruling settles a whole run" {
  var comparison = census(["1,Ames,34,Leeds", "1,,Ames,34"])
  comparison.apply(id_at(comparison, 0), :choose(1))
  expect agreed(comparison) == "1,Ames,34,Leeds"
}

test "an unmatched row is kept or discarded" {
  var comparison = census(["1,Ames,34,Leeds id,name,age,town", ""])
  comparison.apply(id_at(comparison, 1), :discard)
  comparison.apply(id_at(comparison, 0), :choose(0))
  expect comparison.final_records().size == 1 and agreed(comparison) == "1,Ames,34,Leeds"
  expect comparison.unmatched_rows() == [row("ann", 1), row("ann", 2)]
}

test "rows that weren't aligned can be joined, and only their differences are asked" {
  var comparison = census(["1,Ames,34,Leeds", "7,Emms,81,Leeds"])
  (first, second) = (id_at(comparison, 0), id_at(comparison, 1))
  comparison.apply(first, :same_as(row("bo", 1)))
  comparison.apply(second, :same_as(row("ann", 1)))
  expect comparison.unmatched_rows().is_empty()
  expect comparison.questions().flat_map(question => question.fields) == ["id", "name", "age"]
}

test "rows that were wrongly aligned can be separated" {
  var comparison = census(["1,Ames,34,Leeds", "1,Bell,51,Leeds"])
  (name, age) = (id_at(comparison, 0), id_at(comparison, 1))
  comparison.apply(name, :separate([row("bo", 1)]))
  expect comparison.unmatched_rows() == [row("ann", 1), row("bo", 1)]
  expect comparison.questions().map(question => question.record) == [[none; 4], [none; 4]]
  expect comparison.apply(age, :choose(0)) fails :withdrawn_question
}

test "a ruling stands when a joined row would have outvoted it, whichever comes first" {
  var comparison = census(["1,Ames,43,Leeds", "1,Ames,34,Leeds", "7,Emms,43,York"])
  var rulings: List<(Text, Ruling)> = [
    (id_at(comparison, 0), :choose(0)),
    (id_at(comparison, 1), :same_as(row("ann", 1))),
  ]
  if each(false, true) { rulings.reverse() }
  for (id, ruling) in rulings { comparison.apply(id, ruling) }
  expect agreed(comparison) == "1,Ames,34,Leeds"
}

test "a ruling may be repeated, but is only changed by reopening its record" {
  var comparison = census(["1,Ames,43,Leeds", "1,Ames,34,Leeds"])
  age = id_at(comparison, 0)
  comparison.apply(age, :choose(0))
  comparison.apply(age, :enter(["34"]))
  change: Ruling = each(:choose(1), :discard, :separate([row("ann", 1)]))
  expect comparison.apply(age, change) fails :contradicts_earlier_ruling
  expect agreed(comparison) == "1,Ames,34,Leeds"

  comparison.reopen(row("bo", 1))
  expect id_at(comparison, 0) == age
  expect comparison.apply(age, change) succeeds
}

test "rows that were separated aren't joined again until either record is reopened" {
  var comparison = census(["1,Ames,34,Leeds", "1,Bell,51,Leeds"])
  comparison.apply(id_at(comparison, 0), :separate([row("bo", 1)]))
  id = id_at(comparison, 0)
  expect comparison.apply(id, :same_as(row("bo", 1))) fails :contradicts_earlier_ruling

  comparison.reopen(row(each("ann", "bo"), 1))
  expect comparison.apply(id, :same_as(row("bo", 1))) succeeds
}

test "rows that were separated aren't joined again by way of a third" {
  var comparison = census(["1,Ames,34,Leeds", "1,Bell,51,Leeds 7,Emms,81,York"])
  third = id_at(comparison, 2)
  comparison.apply(id_at(comparison, 0), :separate([row("bo", 1)]))
  comparison.apply(third, :same_as(row("ann", 1)))
  expect comparison.apply(third, :same_as(row("bo", 1))) fails :contradicts_earlier_ruling
}

test "rows that were joined aren't separated again until their record is reopened" {
  var comparison = census(["1,Ames,34,Leeds", "7,Emms,81,York"])
  before = id_at(comparison, 0)
  comparison.apply(before, :same_as(row("bo", 1)))
  id = each(before, id_at(comparison, 0))
  undo: Ruling = :separate([row(each("ann", "bo"), 1)])
  expect comparison.apply(id, undo) fails :contradicts_earlier_ruling

  comparison.reopen(row("ann", 1))
  expect comparison.apply(id, undo) succeeds
}

test "a row that was joined to another stays with it when an older question separates that one" {
  var comparison = census(["1,Ames,34,Leeds", "1,Bell,51,Leeds", "7,Emms,81,York"])
  (pair, third) = (id_at(comparison, 0), id_at(comparison, 2))
  comparison.apply(third, :same_as(row("bo", 1)))
  comparison.apply(pair, :separate([row(each("ann", "bo"), 1)]))
  expect comparison.aligned_with(row("cy", 1)) == [row("bo", 1)]
  expect comparison.unmatched_rows() == [row("ann", 1)]
}

test "discarding a row can't take a real record with it" {
  var comparison = census(["1,Ames,43,Leeds 7,Emms,81,York", "1,Ames,34,Leeds"])
  var rulings: List<(Text, Ruling)> = [
    (id_at(comparison, 0), :same_as(row("ann", 2))),
    (id_at(comparison, 1), :discard),
  ]
  if each(false, true) { rulings.reverse() }
  comparison.apply(rulings[0].0, rulings[0].1)
  expect comparison.apply(rulings[1].0, rulings[1].1) fails :contradicts_earlier_ruling
}

test "a ruling that doesn't fit its question is refused" {
  var comparison = census(["1,Ames,43,Leeds 2,Bell,51,York", "1,Ames,34,Leeds 2,Bell,51,York"])
  id = id_at(comparison, 0)
  expect comparison.apply("q0", :discard) fails :unknown_question
  expect comparison.apply(id, :choose(each(-1, 2))) fails :no_such_choice(_)
  expect comparison.apply(id, :enter(["3", "4"])) fails :wrong_value_count(2, 1)
  expect comparison.apply(id, :same_as(row("ann", 3))) fails :no_such_row(_)
  expect comparison.apply(id, :same_as(row("ann", 1))) fails :already_in_record(_)
  expect comparison.apply(id, :separate([row("cy", 1)])) fails :no_such_row(_)
  expect comparison.apply(id, :separate([])) fails :not_part_of_record
  expect comparison.apply(id, :separate([row("ann", 2)])) fails :not_part_of_record
  expect comparison.apply(id, :separate([row("ann", 1), row("bo", 1)])) fails :not_part_of_record
  expect comparison.reopen(row("cy", 1)) fails :no_such_row(_)
  expect comparison.snapshot(row("ann", 3)) fails :no_such_row(_)
}

// Returns the mistakes in a copy that two good ones outvote.
fn mistakes_in(typed: Str) -> Text {
  paper = "12,Ames,34,Leeds 13,Bell,51,"
  charged(census([typed, paper, paper]))
}

test mistakes_in {
  "12,Ames,34,Leeds 13,Bell,51,"                  => ""
  "13,Bell,51,"                                   => "ann:skipped_row()"
  "12,Ames,34,Leeds 12,Ames,34,Leeds 13,Bell,51," => "ann:doubled_row()"
  "21,Ames,34,Leeds 13,Bell,51,"                  => "ann:mistyped_key(id)"
  "12,,Ames,34 13,Bell,51,"                       => "ann:late_run(name,age,town)"
  ",12,Ames,34 13,Bell,51,"                       => "ann:late_run(id,name,age,town)"
  "12,,Ames,34,Leeds 13,Bell,51,"                 => "ann:late_run(name,age,town)"
  "12,34,Leeds 13,Bell,51,"                       => "ann:early_run(name,age,town)"
  "12,Ames,,Leeds 13,Bell,51,York"                => "ann:left_blank(age) ann:filled_blank(town)"
  "12,Amis,43,Hull 13,Bell,51,"                   => "ann:typo(name) ann:transposed(age) ann:wrong_value(town)"
  "12,Amis,34,Leeds 12,Amis,34,Leeds 13,Bell,51," => "ann:typo(name) ann:doubled_row()"
}

test "mistakes are counted once the referee has said who was wrong" {
  var comparison = census(["1,Ames,43,Leeds 2,Bell,51,York x", "1,Amis,34,Leeds"])
  expect comparison.tallies().all(tally => tally.counts.is_empty())

  rulings: List<Ruling> = [:enter(["Amos"]), :choose(0), :choose(0), :discard]
  for ruling in rulings { comparison.apply(id_at(comparison, 0), ruling) }
  [ann, bo] = comparison.tallies() else panic("there are two copies")
  expect ann.copy_name == "ann" and bo.copy_name == "bo"
  expect ann.counts == Map.of_pairs([(MistakeKind.typo, 1), (:transposed, 1), (:stray_row, 1)])
  expect bo.counts == Map.of_pairs([(MistakeKind.typo, 1), (:skipped_row, 1)])
  expect ann.count(:typo) == 1 and ann.count(:skipped_row) == 0
}

test "a keyless double is counted as one, whether it's discarded or joined" {
  var comparison = compare(form("count,item"), copies(["1,tea 1,tea 2,jam", "1,tea 2,jam"]))
  original = comparison.questions()[0].repeats else panic("it's beside an equal row")
  comparison.apply(id_at(comparison, 0), each(:discard, :same_as(original)))
  expect agreed(comparison) == "1,tea 2,jam" and charged(comparison) == "ann:doubled_row()"
}

// Returns the mistakes in three equal rows that only one copy has, of which at most one is kept.
fn mistakes_keeping(kept: Int?) -> Text {
  var comparison = compare(form("count,item"), copies(["1,tea 9,x 9,x 9,x", "1,tea"]))
  for at, question in comparison.questions() {
    comparison.apply(question.id, if kept == at { :choose(0) } else { :discard })
  }

  charged(comparison)
}

test mistakes_keeping {
  none => "ann:stray_row() ann:doubled_row() ann:doubled_row()"
  0    => "bo:skipped_row() ann:doubled_row() ann:doubled_row()"
  1    => "ann:doubled_row() bo:skipped_row() ann:doubled_row()"
  2    => "ann:doubled_row() ann:doubled_row() bo:skipped_row()"
}

test "a difference that a field ignores is nobody's mistake" {
  fields = [Field { name: "name", ignores: [:letter_case] }]
  expect compare(fields, copies(["Ames", "AMES"])).mistakes().is_empty()
}

test "each run in a row is counted once, as late or early" {
  fields = form("id*,a,b,c,d,e,f,g")
  paper = "1,y,n,y,n,5,6,7"
  expect charged(compare(fields, copies(["1,n,y,n,,5,6,7", paper, paper])))
    == "ann:early_run(a,b,c,d)"
  expect charged(compare(fields, copies(["1,,y,y,n,6,7,", paper, paper])))
    == "ann:late_run(a,b) ann:early_run(e,f,g)"
}

test "failures say what's wrong" {
  expect "{SetupError.too_few_typists(1, 2)}" == "2 typists have to agree, but there are 1"
  expect "{RulingError.no_such_row(row("ann", 3))}" == "ann row 3 was never entered"
  expect "{RulingError.row_changed(row("ann", 3))}"
    == "ann row 3 is no longer the row that the referee saw"
  expect "{RulingError.already_ruled(row("ann", 3), "age")}"
    == "age in ann row 3 has already been ruled"
  expect "{Unanswered { questions: 1 }}" == "the referee has 1 question left"
}

test "a record that one copy has isn't outvoted by a like one from another part of the paper" {
  // bo and cy each typed half, and ann typed it all but skipped the jam.
  first = "tea,4 oil,9 ham,5 jam,17 egg,2 rye,3"
  second = "cod,6 fig,8 nut,1 yam,11 gin,20 pie,30"
  whole = "{first.replace("jam,17 ", "")} {second}"
  comparison = compare(form("item,price"), copies([whole, first, second]))
  expect agreed(comparison) == whole
  expect wordings(comparison)
    == [`Too few copies have this record. Is it on paper? "jam", "17" (bo row 4)`]
}

test "a record that one copy has isn't outvoted by another whose key it was given" {
  both = "1,Ames,34,Leeds 2,Bell,51,York"
  comparison = census([both, both, "1,Ames,34,Leeds 2,Cole,27,Bath"])
  expect agreed(comparison) == both and comparison.unmatched_rows() == [row("cy", 2)]
}

test "nor are two such records outvoted together" {
  comparison = census(["1,Ames,34,Leeds", "1,Cole,27,Bath", "1,Bell,51,York", "1,Bell,51,York"])
  expect comparison.agreed_records().map(record => record.rows) == [[row("cy", 1), row("di", 1)]]
}

test "two records with one key are asked about if each has the required typists" {
  (ames, bell) = ("1,Ames,34,Leeds", "1,Bell,51,York")
  expect agreed(census([ames, ames, bell, bell])) == ""
}

test "a mistyped key isn't seconded by the record that really has it" {
  comparison = census(["2,Ames,34,Leeds", "1,Ames,34,Leeds", "2,Bell,51,York"])
  expect agreed(comparison) == "" and comparison.unmatched_rows() == [row("cy", 1)]
}

test "a row that was typed again doesn't make two records of one" {
  // ann corrected the age by typing the row again, and cy misread it as ann first did.
  comparison = census(["1,Ames,43,Leeds 1,Ames,34,Leeds", "1,Ames,34,Leeds", "1,Ames,43,Leeds"])
  expect agreed(comparison) == ""
  asked = "Are these one record, and if so, what is age?"
  expect wordings(comparison)
    == [asked + ` "34" (ann row 2, bo row 1) or "43" (ann row 1, cy row 1)`]
}

test "a row that both typists correct by typing it again is two records" {
  rows = "1,Ames,43,Leeds 1,Ames,34,Leeds"
  expect agreed(census([rows, rows])) == rows
}

test "without a key, a page that was typed again isn't agreed twice" {
  rest = "egg,2 ham,5 rye,3 cod,6"
  given = copies([
    "tee,4 jam,7 tea,4 jam,7 oil,9 {rest}",
    "jam,7 oil,9 {rest}",
    "tea,4 jam,7 oil,90 {rest}",
  ])

  expect agreed(compare(form("item,price"), given)).count("jam") == 1
}

test "a row that was typed again is one question, even if no other copy has it" {
  [question] = census(["1,Ames,43,Leeds 1,Ames,34,Leeds", ""]).questions() else panic("just one")
  expect question.reason == :too_few_copies and question.choices.size == 2
}

test "thousands of equal rows are quick to compare, however the copies spell them" {
  fields = List.filled_by(20, at => {
    Field { name: "f{at}", is_key: at == 0, ignores: [:letter_case] }
  })

  rows = "{["n/a"; 20].join(",")} ".repeat(4000)
  given = copies([rows, rows.upper_ascii()])
  expect compare(fields, given).agreed_records().size == 1
}

fn compared(heading: Str, texts: [Str]) -> Comparison { compare(form(heading), copies(texts)) }

const household = "house*,surname,given,age,sex"
const tom_and_ada = "11,Hall,Tom,40,m 12,Ames,Ada,7,f"

// All three typists have Tom and Ada, and ann has this row too.
fn with_extra_row(extra: Str) -> Comparison {
  compared(household, ["{tom_and_ada} {extra}", tom_and_ada, tom_and_ada])
}

test "a twin whom the other copies skip is asked about, however many they are" {
  twins = "{tom_and_ada} 12,Ames,Ida,7,f"
  asked = "Are these one record, and if so, what is given?"
  expect wordings(compared(household, [twins, tom_and_ada, tom_and_ada]))
    == [asked + ` "Ada" (ann row 2, bo row 2, cy row 2) or "Ida" (ann row 3)`]
  expect wordings(compared(household, [twins, tom_and_ada]))
    == [asked + ` "Ada" (ann row 2, bo row 2) or "Ida" (ann row 3)`]
}

test "a twin's question has the reason and the id that saved rulings know it by" {
  question = compared(household, ["{tom_and_ada} 12,Ames,Ida,7,f", tom_and_ada]).questions()[0]
  expect question.reason == :disagreement
  expect question.id == "q94969aaba159ae0f"
}

test "a twin who is separated and kept is charged to those who skipped her" {
  var comparison = with_extra_row("12,Ames,Ida,7,f")
  comparison.apply(id_at(comparison, 0), :separate([row("ann", 3)]))
  comparison.apply(id_at(comparison, 0), :choose(0))
  expect comparison.final_records().size == 3
  expect charged(comparison) == "bo:skipped_row() cy:skipped_row()"
}

test "a double with a typo is charged as both, once the referee has chosen" {
  var comparison = with_extra_row("12,Ames,Ida,7,f")
  comparison.apply(id_at(comparison, 0), :choose(0))
  expect comparison.final_records().size == 2 and agreed(comparison) == tom_and_ada
  expect charged(comparison) == "ann:doubled_row() ann:typo(given)"
}

test "an exact double isn't asked, and a copy's only row can be outvoted" {
  doubled = with_extra_row("12,Ames,Ada,7,f")
  expect doubled.questions().is_empty() and charged(doubled) == "ann:doubled_row()"

  mistyped = compared(household, [tom_and_ada.replace("Ada", "Ida"), tom_and_ada, tom_and_ada])
  expect mistyped.questions().is_empty() and agreed(mistyped) == tom_and_ada
  expect charged(mistyped) == "ann:typo(given)"
}

test "a run between one copy's rows is one question, though two other typists agree" {
  [question] = with_extra_row("12,Ames,,Ada,7").questions() else panic("one question")
  expect question.reason == :shifted_run and question.fields == ["given", "age", "sex"]
}

test "a row that the referee joins to another of its copy isn't outvoted" {
  var comparison = with_extra_row("31,Cole,Eve,7,f")
  comparison.apply(id_at(comparison, 0), :same_as(row("bo", 2)))
  expect comparison.questions().flat_map(each => each.fields) == ["house", "surname", "given"]
}

const page = "Ames,34,York Bell,51,Hull Cole,7,Bath"

// There's no key. Both typists have the page and then Dunn, and ann has these rows in between.
fn with_after_page(extra: Str) -> Comparison {
  compared("name,age,town", ["{page} {extra} Dunn,60,Ely", "{page} Dunn,60,Ely"])
}

test "a keyless page that was typed twice is asked about as doubles, and charged as doubles" {
  var comparison = with_after_page(page)
  asked = "Too few copies have this record. Is it a double of"
  expect wordings(comparison) == [
    asked + ` ann row 1? "Ames", "34", "York" (ann row 4)`,
    asked + ` ann row 2? "Bell", "51", "Hull" (ann row 5)`,
    asked + ` ann row 3? "Cole", "7", "Bath" (ann row 6)`,
  ]

  for question in comparison.questions() { comparison.apply(question.id, :discard) }
  expect comparison.final_records().size == 4
  expect charged(comparison) == "ann:doubled_row() ann:doubled_row() ann:doubled_row()"
}

test "a keyless row that equals no other is asked about as itself, and charged as a stray" {
  var comparison = with_after_page("Eden,9,Rye")
  expect wordings(comparison)
    == [`Too few copies have this record. Is it on paper? "Eden", "9", "Rye" (ann row 4)`]
  expect comparison.questions()[0].repeats is none
  comparison.apply(id_at(comparison, 0), :discard)
  expect charged(comparison) == "ann:stray_row()"
}

// For each of these rows, which no other copy has, shows the index of the row that it may repeat.
fn repeats_in(rows: Str) -> Text {
  questions = compared("item", [rows, ""]).questions()
  questions.map(each => if each.repeats is some(id) { "{id.index}" } else { "-" }).join(" ")
}

test repeats_in {
  "x y z x"     => "3 - - 0"
  "x y z x w x" => "3 - - 5 - 3"
  "x y x z x"   => "2 - 0 - 2"
}

test "a debit isn't settled as a credit when punctuation is ignored" {
  fields = [Field { name: "id", is_key: true }, Field { name: "sum", ignores: [:punctuation] }]
  expect wordings(compare(fields, copies(["1,5.00-", "1,5.00"])))
    == [`What is sum? "5.00" (bo row 1) or "5.00-" (ann row 1)`]
}

fn is_sum_asked(first: Str, second: Str) -> Bool {
  fields = [
    Field { name: "id", is_key: true },
    Field { name: "sum", ignores: [:punctuation, :spacing] },
  ]
  given = [
    Transcription { name: "a", rows: [["1", first]] },
    Transcription { name: "b", rows: [["1", second]] },
  ]
  not compare(fields, given).questions().is_empty()
}

test is_sum_asked {
  "-R$5.00", "R$5.00" => true
  "-US$5", "US$5"     => true
  "-Rs 5", "Rs 5"     => true
  "5,00- €", "5,00 €" => true
  "5.00 -", "5.00"    => true
  "-Rs. 5", "-Rs 5"   => false
  "-Ames", "Ames"     => false
  "A-12", "A12"       => false
  "12-A", "12A"       => false
  "12/-", "12"        => false
  "USD-5", "USD5"     => false
}

// Returns a copy of a paper with few values and many dittos, with some rows skipped or moved.
fn careless_copy(name: Str, paper: [List<Text>], edit rng: Rng) -> Transcription {
  var rows = paper.filter(_ => rng.chance(0.75))
  if rows.size > 1 and rng.chance(0.3) { rows.swap(rng.below(rows.size), rng.below(rows.size)) }
  for edit cells in rows {
    if rng.chance(0.15) { cells[1] = "z" }
  }

  Transcription { name, rows }
}

test "after any rulings, the dittos that are unfounded are those that a full review finds" (
  seed: u16,
) {
  var rng = random.new(seed)
  paper: List<List<Text>> =
    List.filled_by(8, id => ["{id}", ["x", "y", "do", "do", "do"][rng.below(5)]])
  given =
    ["a", "b", "c", "d"][..rng.between(2, 4)].map(name => careless_copy(name, paper, edit rng))
  var comparison = compare(form("id*,name").map(field => Field { ..field, dittos: ["do"] }), given)
  rows = List.filled_by(comparison.entered.rows.size, number => Size(number))
  for _ in 0..20 {
    id = comparison.entered.id(rng.choice(rows) else break)
    if rng.chance(0.8) and rng.choice(comparison.questions()) is some(question) {
      rulings: List<Ruling> = [
        :choose(0),
        :discard,
        :same_as(id),
        :separate([question.choices[0].rows[0]]),
      ]
      comparison.apply(question.id, rulings[rng.below(4)]) catch _ { continue }
    } else {
      comparison.reopen(id)
    }

    var entered = copy comparison.entered
    kept = comparison.docket.kept_rows.keys()
    expect above.review(edit entered, comparison.groups, comparison.docket, kept) == []
  }
}
