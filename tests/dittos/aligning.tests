// Which record a row of dittos belongs to, and whether it's a double.

import transcriptions { Transcription, compare }
import ../../core/samples { cells, copies, row }
import ../reports { asked_choices, choose, final, id_at, rows_of, tallied }
import ./census { census, census_form, two_ames, with_dittos, written_out }

test "keys are aligned by their dittos' values" {
  bos = "2,2,Bell,f 2,1,Bell,m 1,2,Ames,f 1,1,Ames,m"
  comparison = census(["1,1,Ames,m do,2,do,f 2,1,Bell,m do,2,do,f", bos])
  expect asked_choices(comparison) == "" and tallied(comparison) == ""
  expect final(comparison).words().list().sorted() == bos.words().list().sorted()
}

test "the rows under a late run are aligned, though it gave their dittoed keys another value" {
  var comparison = census([",1,1,Ames,m do,2,do,f do,3,do,f", written_out])
  expect comparison.questions().map(each => each.reason) == [:shifted_run]

  comparison.apply(id_at(comparison, 0), :enter(cells("1,1,Ames,m")))
  expect final(comparison) == written_out and tallied(comparison) == "ann: 1 late_run"
}

test "so are the rows under a skipped one" {
  paper = "1,1,Ames,m do,2,do,f do,3,do,do 2,1,Gray,m do,2,do,do do,3,do,f"
  comparison = census([paper.replace("2,1,Gray,m ", ""), paper, paper])
  expect asked_choices(comparison) == "" and tallied(comparison) == "ann: 1 skipped_row"
  expect final(comparison) == "{written_out} 2,1,Gray,m 2,2,Gray,m 2,3,Gray,f"
}

test "a row that a slip above makes equal to a later one doesn't take its place" {
  paper = "{two_ames} do,3,do,f 2,1,Ames,f do,2,do,m do,3,do,f"
  comparison = census([paper.replace("1,1,Ames,m", "2,1,Ames,m"), paper, paper])
  expect asked_choices(comparison) == "" and tallied(comparison) == "ann: 1 mistyped_key"
}

test "dittos under unlike rows are aligned if their differences are asked, but aren't outvoted" {
  (anns, bos) = ("{two_ames} 7,1,Zed,f do,2,do,m", "{two_ames} 2,1,Bell,m do,2,do,m")
  expect census([anns, bos]).aligned_with(row("ann", 4)) == [row("bo", 4)]
  expect census([anns, bos, bos]).unmatched_rows() == [row("ann", 3), row("ann", 4)]
}

test "pages aren't taken for one because their rows of dittos look alike" {
  second = "2,1,Bell,{each("m", "f")} do,2,do,f do,3,do,f"
  var given = copies([with_dittos, with_dittos])
  for page in copies([second, second]) {
    given.push(Transcription { ..page, name: "{page.name} 2", typist: page.name })
  }

  expect compare(census_form(), given).final_records().size == 6
}

test "a record under a skipped row is asked about, though it equals one of the family before" {
  var comparison = census(["{two_ames} do,2,do,f", "{two_ames} 2,1,Bell,m"])
  expect asked_choices(comparison) == "too_few_copies(2,1,Bell,m) too_few_copies(1,2,Ames,f)"

  choose(edit comparison, "2,1,Bell,m")
  comparison.apply(id_at(comparison, 0), :enter(cells("2,2,Bell,f")))
  expect final(comparison) == "1,1,Ames,m 1,2,Ames,f 2,1,Bell,m 2,2,Bell,f"
  expect tallied(comparison) == "ann: 1 skipped_row, bo: 1 skipped_row"
}

test "a row that's typed again with dittos is a double, once the referee says so" {
  var comparison = census(["1,1,Ames,m do,1,do,do", "1,1,Ames,m"])
  expect comparison.questions().map(each => each.repeats) == [row("ann", 1)]

  comparison.apply(id_at(comparison, 0), each(:discard, :same_as(row("ann", 1))))
  expect final(comparison) == "1,1,Ames,m" and tallied(comparison) == "ann: 1 doubled_row"
}

test "a double with a ditto in its key is asked about, and charged once it's discarded" {
  var comparison = census(["{two_ames} do,2,do,f", two_ames])
  [question] = comparison.questions() else panic("asked {asked_choices(comparison)}")
  expect question.repeats == row("ann", 2) and question.choices[0].rows == [row("ann", 3)]

  comparison.apply(question.id, :discard)
  expect tallied(comparison) == "ann: 1 doubled_row"
}

test "so is one whose ditto has nothing above it" {
  comparison = census(["do,1,Ames,m do,1,Ames,m", "do,1,Ames,m"])
  [house, double] = comparison.questions() else panic("asked {asked_choices(comparison)}")
  expect house.reason == :illegible and house.fields == ["house"]
  expect rows_of(house) == [row("ann", 1), row("bo", 1)]
  expect rows_of(double) == [row("ann", 2)] and double.repeats == row("ann", 1)
}

test "a double whose key is written out isn't asked" {
  comparison = census(["1,1,Ames,m 1,2,do,f 1,2,do,f", two_ames])
  expect asked_choices(comparison) == "" and tallied(comparison) == "ann: 1 doubled_row"
}
