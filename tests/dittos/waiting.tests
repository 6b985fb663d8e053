// Questions that wait, so that one slip above dittos is asked once.

import transcriptions { Unanswered }
import ../../core/samples { row }
import ../reports { asked_choices, choose, final, id_at, rows_of, tallied }
import ./census { census, with_dittos, written_out }

test "a typo above dittos is one question, and its ruling settles them" {
  var comparison = census([with_dittos.replace("Ames", "Amse"), each(with_dittos, written_out)])
  expect asked_choices(comparison) == "disagreement(Ames|Amse)"
  expect comparison.agreed_records() == []
  expect comparison.final_records() fails Unanswered { questions: 1 }

  choose(edit comparison, "Ames")
  expect final(comparison) == written_out and tallied(comparison) == "ann: 1 transposed"

  comparison.reopen(row("bo", 1))
  expect asked_choices(comparison) == "disagreement(Ames|Amse)"
}

test "so is a mistyped key, or a run" {
  (first, asked) =
    each(("7,1,Ames,m", "different_keys(1|7)"), ("1,1,,Ames,m", "shifted_run(,Ames | m|Ames,m)"))

  rest = "do,2,do,do do,3,do,f"
  var comparison = census(["1,1,Ames,m {rest}", "{first} {rest}"])
  expect asked_choices(comparison) == asked

  choose(edit comparison, if first.starts_with("7") { "1" } else { "Ames,m" })
  expect final(comparison) == "1,1,Ames,m 1,2,Ames,m 1,3,Ames,f"
  expect comparison.mistakes().size == 1
}

test "so is a new name that one typist took for a ditto" {
  var comparison = census([with_dittos, "1,1,Ames,m 1,2,Bell,f 1,3,{each("do", "Bell")},f"])
  expect asked_choices(comparison) == "disagreement(Ames|Bell)"
  choose(edit comparison, "Bell")
  expect final(comparison) == "1,1,Ames,m 1,2,Bell,f 1,3,Bell,f"
  expect tallied(comparison) == "ann: 1 wrong_value"
}

test "a question that waited is asked if the ruling above doesn't settle it" {
  var comparison = census([with_dittos, written_out.replace("Ames", "Amos")])
  for _ in 0..3 {
    expect asked_choices(comparison) == "disagreement(Ames|Amos)"
    choose(edit comparison, "Ames")
  }

  expect final(comparison) == written_out and tallied(comparison) == "bo: 3 typo"
}

test "a query on a ditto is asked once the disagreement above it is ruled" {
  var comparison = census(["1,1,Amse,m 1,2,do,f", "1,1,Ames,m 1,2,do,f"])
  comparison.query(row("ann", 2), "name")
  expect asked_choices(comparison) == "disagreement(Ames|Amse)"
  expect rows_of(comparison.questions()[0]) == [row("bo", 1), row("ann", 1)]

  comparison.apply(id_at(comparison, 0), :enter(["Ames"]))
  expect asked_choices(comparison) == "queried(Ames)"
  expect rows_of(comparison.questions()[0]) == [row("ann", 2), row("bo", 2)]

  choose(edit comparison, "Ames")
  expect final(comparison) == "1,1,Ames,m 1,2,Ames,f"
  expect tallied(comparison) == "ann: 1 transposed"
}

fn asked_of(anns: Str, bos: Str) -> Text { asked_choices(census([anns, bos])) }

test "a disagreement of its own doesn't wait" {
  head = "disagreement(Ames|Amse)"
  expect asked_of("1,1,Amse,m 1,2,do,f", "1,1,Ames,m 1,2,Bell,f")
    == "{head} disagreement(Amse|Bell)"
  expect asked_of("1,1,Amse,m 1,2,Amse,f", "1,1,Ames,m 1,2,Ames,f") == "{head} {head}"
  expect asked_of("1,1,Amse,m 1,2,do,f", "1,1,Ames,m 1,2,do,m") == "{head} disagreement(f|m)"
}

test "two questions don't wait for each other, even if a limit adds a third" {
  sex = each("m", "x")
  var comparison = census(["1,1,Ames,{sex} 2,2,do,f", "2,2,Amos,f 1,1,do,{sex}"])
  expect comparison.questions().count(each => each.reason == :disagreement) == 2
}
