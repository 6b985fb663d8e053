import ./samples { entries }

// Weighs a row against the first of four others.
fn against_ames(row: Str) -> Int {
  census = "1,Ames,f,Leeds,nurse, 2,Bell,f,York,cook, 3,Cole,f,Bath,smith, 4,Dunn,m,Hull,maid,"
  all = entries("id*,name,sex,town,job,note", [census, row])
  evidence = Evidence.new(all)
  expect evidence.between(0, 4) == evidence.between(4, 0)
  evidence.between(0, 4)
}

test "a rare value says more than a common one, and a blank says nothing" {
  expect against_ames("9,Ames,x,x,x,") > against_ames("9,x,f,x,x,")
  expect against_ames("9,x,x,x,x,") == for_different_key + 4 * for_difference
}

test "a typo counts against less than another value does" {
  expect against_ames("1,Amse,f,Leeds,nurse,") > against_ames("1,Bell,f,Leeds,nurse,")
}

test "a row with the wrong key is still like its record, and another record isn't" {
  expect against_ames("2,Ames,f,Leeds,nurse,") > 10 * bit
  expect against_ames("1,Bell,f,York,cook,") < 0
}

test "a row that's late from its first field is still like its record" {
  expect against_ames(",1,Ames,f,Leeds,nurse") > 10 * bit
}
