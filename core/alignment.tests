import ./samples { groups }

const census = "id*,name,age"

test "each copy may skip different rows" {
  a = "1,Ames,34 2,Bell,51 4,Dunn,68"
  b = "1,Ames,34 3,Cole,27 4,Dunn,68"
  c = "2,Bell,51 3,Cole,27 5,Egan,40"
  expect groups(census, [a, b, c]) == "a0+b0 a1+c0 b1+c1 a2+b2 c2"
}

test "a doubled row joins its record, even far away or with a typo" {
  b = "1,Ames,34 2,Bell,51"
  expect groups(census, ["1,Ames,34 1,Ames,34 2,Bell,51", b]) == "a0+a1+b0 a2+b1"
  expect groups(census, ["1,Ames,43 2,Bell,51 1,Ames,34", b]) == "a0+a2+b0 a1+b1"
}

test "another record that was given the same key isn't a double" {
  expect groups(census, ["1,Ames,34 1,Bell,51", "1,Ames,34"]) == "a0+b0 a1"
}

test "a pair that two other pairs contradict is dropped" {
  // ann has only Ames, under Bell's key, and bo has only Bell.
  both = "1,Ames,34,Leeds 2,Bell,51,York"
  expect groups("{census},town", ["2,Ames,34,Leeds", "2,Bell,51,York", both]) == "a0+c0 b0+c1"
  expect groups(census, ["2,Ames,34", "2,Bell,51", "1,Ames,34 2,Bell,51"]) == "a0+c0 b0+c1"
}

test "copies may be empty" {
  expect groups(census, ["", ""]) == ""
  expect groups(census, ["", "1,Ames,34"]) == "b0"
}

test "records that share a key stay apart when the other copy skipped them" {
  households = "1,Ames,Ada,34,Leeds 1,Ames,Tom,36,Leeds 2,Bell,Bo,51,York 3,Cole,Di,27,Bath"
  expect groups("house*,surname,name,age,town", [households, ""]) == "a0 a1 a2 a3"
}
