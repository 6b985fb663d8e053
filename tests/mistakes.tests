// What each copy is charged with.

import transcriptions { Field, MistakeKind, Ruling, compare }
import ../core/samples { copies, form }
import ./forms { census }
import ./reports { charged, id_at }

// Returns the mistakes in a copy that two good ones outvote.
fn mistakes_in(typed: Str) -> Text {
  paper = "12,Ames,34,Leeds 13,Bell,51,"
  charged(census([typed, paper, paper]))
}

test mistakes_in {
  "12,Ames,34,Leeds 13,Bell,51,"                  => ""
  "13,Bell,51,"                                   => "ann:skipped_row()"
  "12,Ames,34,Leeds 12,Ames,34,Leeds 13,Bell,51," => "ann:doubled_row()"
  "21,Ames,34,Leeds 13,Bell,51,"                  => "ann:mistyped_key(id)"
  "12,,Ames,34 13,Bell,51,"                       => "ann:late_run(name,age,town)"
  ",12,Ames,34 13,Bell,51,"                       => "ann:late_run(id,name,age,town)"
  "12,,Ames,34,Leeds 13,Bell,51,"                 => "ann:late_run(name,age,town)"
  "12,34,Leeds 13,Bell,51,"                       => "ann:early_run(name,age,town)"
  "12,Ames,,Leeds 13,Bell,51,York"                => "ann:left_blank(age) ann:filled_blank(town)"
  "12,Amis,43,Hull 13,Bell,51,"                   => "ann:typo(name) ann:transposed(age) ann:wrong_value(town)"
  "12,Amis,34,Leeds 12,Amis,34,Leeds 13,Bell,51," => "ann:typo(name) ann:doubled_row()"
}

test "mistakes are counted once the referee has said who was wrong" {
  var comparison = census(["1,Ames,43,Leeds 2,Bell,51,York x", "1,Amis,34,Leeds"])
  expect comparison.tallies().all(tally => tally.counts.is_empty())

  rulings: List<Ruling> = [:enter(["Amos"]), :choose(0), :choose(0), :discard]
  for ruling in rulings { comparison.apply(id_at(comparison, 0), ruling) }
  [ann, bo] = comparison.tallies() else panic("there are two copies")
  expect ann.copy_name == "ann" and bo.copy_name == "bo"
  expect ann.counts == Map.of_pairs([(MistakeKind.typo, 1), (:transposed, 1), (:stray_row, 1)])
  expect bo.counts == Map.of_pairs([(MistakeKind.typo, 1), (:skipped_row, 1)])
  expect ann.count(:typo) == 1 and ann.count(:skipped_row) == 0
}

test "a difference that a field ignores is nobody's mistake" {
  fields = [Field { name: "name", ignores: [:letter_case] }]
  expect compare(fields, copies(["Ames", "AMES"])).mistakes().is_empty()
}

test "each run in a row is counted once, as late or early" {
  fields = form("id*,a,b,c,d,e,f,g")
  paper = "1,y,n,y,n,5,6,7"
  expect charged(compare(fields, copies(["1,n,y,n,,5,6,7", paper, paper])))
    == "ann:early_run(a,b,c,d)"
  expect charged(compare(fields, copies(["1,,y,y,n,6,7,", paper, paper])))
    == "ann:late_run(a,b) ann:early_run(e,f,g)"
}
