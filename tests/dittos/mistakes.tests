// When a ditto is charged, and when only the slip above it is.

import ../../core/samples { row }
import ../reports { asked_choices, choose, final, id_at, rows_of, tallied }
import ./census { census, written_out }

// Returns the charges against ann, once the other two have outvoted her.
fn outvoted(anns: Str, paper: Str) -> Text {
  comparison = census([anns, paper, paper])
  if asked_choices(comparison) != "" { panic("asked {asked_choices(comparison)}") }
  tallied(comparison)
}

test outvoted {
  "1,2,do,f 1,3,do,f", written_out                                   => "ann: 1 skipped_row"
  "1,1,Amse,m do,2,do,f do,3,do,do", written_out                     => "ann: 1 transposed"
  "1,1,?,m do,2,do,f do,3,do,do", written_out                        => "ann: 1 unread"
  "1,1,do,m do,2,do,f do,3,do,do", written_out                       => "ann: 1 unread"
  "1,1,,m do,2,do,f do,3,do,do", written_out                         => "ann: 1 left_blank"
  "7,1,Ames,m do,2,do,f do,3,do,do", written_out                     => "ann: 1 mistyped_key"
  "1,1,,Ames 1,2,do,do", "1,1,Ames,m 1,2,Ames,m"                     => "ann: 1 late_run"
  "1,1,Ames,m 1,2,do,f 1,3,do,f", "1,1,Ames,m 1,2,Bell,f 1,3,Bell,f" => "ann: 1 wrong_value"
  "1,1,Ames,m 1,2,do,f 1,3,do,f", "1,3,Bell,f 1,2,Bell,f 1,1,Ames,m" => "ann: 1 wrong_value"
  "1,1,Ames,m 1,2,do,f 1,3,do,f", "1,1,Ames,m 1,2,Bell,f 1,3,Cole,f" => "ann: 2 wrong_value"
  "1,1,Ames,m 1,3,do,f 1,4,do,f", "1,1,Ames,m 1,2,Bell,f 1,3,do,f 1,4,do,f" => "ann: 1 skipped_row"
}

test "the dittos under a stray row aren't charged as well" {
  var comparison = census(["1,1,Ames,m 7,7,Zed,f 1,2,do,f 1,3,do,f", written_out, written_out])
  comparison.apply(id_at(comparison, 0), :discard)
  expect final(comparison) == written_out and tallied(comparison) == "ann: 1 stray_row"
}

test "but a ditto under a stray row is charged if it isn't true of the paper either" {
  paper = "1,1,Ames,m 1,2,Bell,f"
  var comparison = census(["1,1,Ames,m 7,7,Zed,f 1,2,do,f", paper, paper])
  expect comparison.questions().map(each => rows_of(each)) == [[row("ann", 2)]]

  comparison.apply(id_at(comparison, 0), :discard)
  expect final(comparison) == paper
  expect tallied(comparison) == "ann: 1 stray_row, ann: 1 wrong_value"
}

test "a ditto isn't charged while the value above is open, or if nobody can read that" {
  rest = "1,2,Bell,f"
  var comparison = census(["1,1,Ames,m 1,2,do,f", "1,1,Amos,m {rest}", "1,1,?,m {rest}"])
  expect comparison.agreed_records().size == 1 and tallied(comparison) == ""

  (name, counts) = each(("?", ""), ("Ames", "ann: 1 wrong_value, bo: 1 typo, cy: 1 unread"))
  choose(edit comparison, name)
  expect tallied(comparison) == counts
}

test "a run isn't cut in two by a ditto whose value was mistyped above" {
  paper = "1,1,Ames,m 1,2,Ames,f"
  var comparison = census(["1,1,Amse,m 1,2,,do,f", paper, paper])
  comparison.apply(id_at(comparison, 0), :same_as(row("bo", 2)))
  expect tallied(comparison) == "ann: 1 late_run, ann: 1 transposed"
}
