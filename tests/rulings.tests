// What each ruling does, and when one is refused.

import transcriptions { Ruling, Unanswered }
import ../core/samples { row }
import ./forms { census }
import ./reports { agreed, id_at }

test "a ruling chooses a copy's value or gives another" {
  var comparison = census(["1,Ames,43,Leeds", "1,Amis,34,Leeds"])
  (name, age) = (id_at(comparison, 0), id_at(comparison, 1))
  expect comparison.final_records() fails Unanswered { questions: 2 }
  comparison.apply(age, :choose(0))
  expect id_at(comparison, 0) == name and agreed(comparison) == ""
  comparison.apply(name, :enter(["Amos"]))
  expect comparison.final_records()[0].values == ["1", "Amos", "34", "Leeds"]
}

test "one ruling settles a whole run" {
  var comparison = census(["1,Ames,34,Leeds", "1,,Ames,34"])
  comparison.apply(id_at(comparison, 0), :choose(1))
  expect agreed(comparison) == "1,Ames,34,Leeds"
}

test "an unmatched row is kept or discarded" {
  var comparison = census(["1,Ames,34,Leeds id,name,age,town", ""])
  comparison.apply(id_at(comparison, 1), :discard)
  comparison.apply(id_at(comparison, 0), :choose(0))
  expect comparison.final_records().size == 1 and agreed(comparison) == "1,Ames,34,Leeds"
  expect comparison.unmatched_rows() == [row("ann", 1), row("ann", 2)]
}

test "rows that weren't aligned can be joined, and only their differences are asked" {
  var comparison = census(["1,Ames,34,Leeds", "7,Emms,81,Leeds"])
  (first, second) = (id_at(comparison, 0), id_at(comparison, 1))
  comparison.apply(first, :same_as(row("bo", 1)))
  comparison.apply(second, :same_as(row("ann", 1)))
  expect comparison.unmatched_rows().is_empty()
  expect comparison.questions().flat_map(question => question.fields) == ["id", "name", "age"]
}

test "rows that were wrongly aligned can be separated" {
  var comparison = census(["1,Ames,34,Leeds", "1,Bell,51,Leeds"])
  (name, age) = (id_at(comparison, 0), id_at(comparison, 1))
  comparison.apply(name, :separate([row("bo", 1)]))
  expect comparison.unmatched_rows() == [row("ann", 1), row("bo", 1)]
  expect comparison.questions().map(question => question.record) == [[none; 4], [none; 4]]
  expect comparison.apply(age, :choose(0)) fails :withdrawn_question
}

test "a ruling stands when a joined row would have outvoted it, whichever comes first" {
  var comparison = census(["1,Ames,43,Leeds", "1,Ames,34,Leeds", "7,Emms,43,York"])
  var rulings: List<(Text, Ruling)> = [
    (id_at(comparison, 0), :choose(0)),
    (id_at(comparison, 1), :same_as(row("ann", 1))),
  ]
  if each(false, true) { rulings.reverse() }
  for (id, ruling) in rulings { comparison.apply(id, ruling) }
  expect agreed(comparison) == "1,Ames,34,Leeds"
}

test "a ruling may be repeated, but is only changed by reopening its record" {
  var comparison = census(["1,Ames,43,Leeds", "1,Ames,34,Leeds"])
  age = id_at(comparison, 0)
  comparison.apply(age, :choose(0))
  comparison.apply(age, :enter(["34"]))
  change: Ruling = each(:choose(1), :discard, :separate([row("ann", 1)]))
  expect comparison.apply(age, change) fails :contradicts_earlier_ruling
  expect agreed(comparison) == "1,Ames,34,Leeds"

  comparison.reopen(row("bo", 1))
  expect id_at(comparison, 0) == age
  expect comparison.apply(age, change) succeeds
}

test "rows that were separated aren't joined again until either record is reopened" {
  var comparison = census(["1,Ames,34,Leeds", "1,Bell,51,Leeds"])
  comparison.apply(id_at(comparison, 0), :separate([row("bo", 1)]))
  id = id_at(comparison, 0)
  expect comparison.apply(id, :same_as(row("bo", 1))) fails :contradicts_earlier_ruling

  comparison.reopen(row(each("ann", "bo"), 1))
  expect comparison.apply(id, :same_as(row("bo", 1))) succeeds
}

test "rows that were separated aren't joined again by way of a third" {
  var comparison = census(["1,Ames,34,Leeds", "1,Bell,51,Leeds 7,Emms,81,York"])
  third = id_at(comparison, 2)
  comparison.apply(id_at(comparison, 0), :separate([row("bo", 1)]))
  comparison.apply(third, :same_as(row("ann", 1)))
  expect comparison.apply(third, :same_as(row("bo", 1))) fails :contradicts_earlier_ruling
}

test "rows that were joined aren't separated again until their record is reopened" {
  var comparison = census(["1,Ames,34,Leeds", "7,Emms,81,York"])
  before = id_at(comparison, 0)
  comparison.apply(before, :same_as(row("bo", 1)))
  id = each(before, id_at(comparison, 0))
  undo: Ruling = :separate([row(each("ann", "bo"), 1)])
  expect comparison.apply(id, undo) fails :contradicts_earlier_ruling

  comparison.reopen(row("ann", 1))
  expect comparison.apply(id, undo) succeeds
}

test "a row that was joined to another stays with it when an older question separates that one" {
  var comparison = census(["1,Ames,34,Leeds", "1,Bell,51,Leeds", "7,Emms,81,York"])
  (pair, third) = (id_at(comparison, 0), id_at(comparison, 2))
  comparison.apply(third, :same_as(row("bo", 1)))
  comparison.apply(pair, :separate([row(each("ann", "bo"), 1)]))
  expect comparison.aligned_with(row("cy", 1)) == [row("bo", 1)]
  expect comparison.unmatched_rows() == [row("ann", 1)]
}

test "discarding a row can't take a real record with it" {
  var comparison = census(["1,Ames,43,Leeds 7,Emms,81,York", "1,Ames,34,Leeds"])
  var rulings: List<(Text, Ruling)> = [
    (id_at(comparison, 0), :same_as(row("ann", 2))),
    (id_at(comparison, 1), :discard),
  ]
  if each(false, true) { rulings.reverse() }
  comparison.apply(rulings[0].0, rulings[0].1)
  expect comparison.apply(rulings[1].0, rulings[1].1) fails :contradicts_earlier_ruling
}

test "a ruling that doesn't fit its question is refused" {
  var comparison = census(["1,Ames,43,Leeds 2,Bell,51,York", "1,Ames,34,Leeds 2,Bell,51,York"])
  id = id_at(comparison, 0)
  expect comparison.apply("q0", :discard) fails :unknown_question
  expect comparison.apply(id, :choose(each(-1, 2))) fails :no_such_choice(_)
  expect comparison.apply(id, :enter(["3", "4"])) fails :wrong_value_count(2, 1)
  expect comparison.apply(id, :same_as(row("ann", 3))) fails :no_such_row(_)
  expect comparison.apply(id, :same_as(row("ann", 1))) fails :already_in_record(_)
  expect comparison.apply(id, :separate([row("cy", 1)])) fails :no_such_row(_)
  expect comparison.apply(id, :separate([])) fails :not_part_of_record
  expect comparison.apply(id, :separate([row("ann", 2)])) fails :not_part_of_record
  expect comparison.apply(id, :separate([row("ann", 1), row("bo", 1)])) fails :not_part_of_record
  expect comparison.reopen(row("cy", 1)) fails :no_such_row(_)
  expect comparison.snapshot(row("ann", 3)) fails :no_such_row(_)
}
