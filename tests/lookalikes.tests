// Records that look alike, and mustn't be taken for one.

import transcriptions { compare }
import ../core/samples { copies, form, row }
import ./forms { census }
import ./reports { agreed, wordings }

test "a record that one copy has isn't outvoted by a like one from another part of the paper" {
  // bo and cy each typed half, and ann typed it all but skipped the jam.
  first = "tea,4 oil,9 ham,5 jam,17 egg,2 rye,3"
  second = "cod,6 fig,8 nut,1 yam,11 gin,20 pie,30"
  whole = "{first.replace("jam,17 ", "")} {second}"
  comparison = compare(form("item,price"), copies([whole, first, second]))
  expect agreed(comparison) == whole
  expect wordings(comparison)
    == [`Too few copies have this record. Is it on paper? "jam", "17" (bo row 4)`]
}

test "a record that one copy has isn't outvoted by another whose key it was given" {
  both = "1,Ames,34,Leeds 2,Bell,51,York"
  comparison = census([both, both, "1,Ames,34,Leeds 2,Cole,27,Bath"])
  expect agreed(comparison) == both and comparison.unmatched_rows() == [row("cy", 2)]
}

test "nor are two such records outvoted together" {
  comparison = census(["1,Ames,34,Leeds", "1,Cole,27,Bath", "1,Bell,51,York", "1,Bell,51,York"])
  expect comparison.agreed_records().map(record => record.rows) == [[row("cy", 1), row("di", 1)]]
}

test "two records with one key are asked about if each has the required typists" {
  (ames, bell) = ("1,Ames,34,Leeds", "1,Bell,51,York")
  expect agreed(census([ames, ames, bell, bell])) == ""
}

test "a mistyped key isn't seconded by the record that really has it" {
  comparison = census(["2,Ames,34,Leeds", "1,Ames,34,Leeds", "2,Bell,51,York"])
  expect agreed(comparison) == "" and comparison.unmatched_rows() == [row("cy", 1)]
}
