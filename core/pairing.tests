import ./samples { entries }

// Returns a character for each row of the first copy: the index of its partner, or a dash.
fn partners(heading: Str, first: Str, second: Str) -> Text {
  all = entries(heading, [first, second])
  [left, right] = all.sources.sorted_by(source => source.name[..]).map(source => {
    List.filled_by(source.end - source.start, at => source.start + at)
  }) else panic("there are two copies")

  found = pairs(all, Evidence.new(all), left, right)
  left
    .map(row => {
      pair = found.first_where(each => each.left == row) else return "-"
      "{all.rows[pair.right].index}"
    })
    .join("")
}

const census = "11,Ames,34,Leeds 12,Bell,51,York 13,Cole,27,Bath 14,Dunn,68,Hull"

fn in_census(second: Str) -> Text { partners("id*,name,age,town", census, second) }

test "rows are paired in any order, and a skipped one is left out" {
  expect in_census(census) == "0123"
  expect in_census("14,Dunn,68,Hull 11,Ames,43,Leeds 13,Cole,27,Bath") == "1-20"
  expect in_census("") == "----"
}

test "a row with a mistyped or missing key is paired by the rest of it" {
  expect in_census("31,Cole,27,Bath 99,Ames,34,Leeds ,Bell,51,York") == "120-"
}

test "a mistyped key may be another record's" {
  expect in_census("12,Ames,34,Leeds 11,Bell,51,York") == "01--"
  expect in_census("12,Ames,34,Leeds 12,Bell,15,York") == "01--"
  expect in_census("12,Ames,34,Leeds") == "0---"
}

test "a key is enough when nothing fits better" { expect in_census("12,Wren,90,Kent") == "-0--" }

test "records that share a key are told apart by the rest" {
  household = "7,Ames,34 7,Bell,51 7,Cole,27"
  expect partners("house*,name,age", household, "7,Bell,15 7,Amse,34 7,Dunn,68") == "10-"
}

test "a row that's equally like two records is paired with neither" {
  twins = "1,Ames,Ada,34,Leeds,nurse 2,Bell,Bo,51,York,cook 3,Ames,Ada,34,Leeds,nurse"
  heading = "id*,surname,name,age,town,job"
  others = "2,Bell,Bo,51,York,cook 4,a,a,a,a,a 5,b,b,b,b,b"
  expect partners(heading, "{twins} 4,a,a,a,a,a 5,b,b,b,b,b", "{others} 9,Ames,Ada,34,Leeds,nurse")
    == "-0-12"
}

test "a mistyped key needs less evidence between the same neighbors" {
  answers = "11,y,n 12,n,n 13,y,y 14,n,y"
  expect partners("id*,a,b", answers, "11,y,n 21,n,n 13,y,y 14,n,y") == "0123"
  expect partners("id*,a,b", answers, "11,y,n 13,y,y 14,n,y 21,n,n") == "0-12"
}

test "neighboring records that the copies each skipped aren't taken for one" {
  first = "11,Ames,f,34 12,Bell,f,51 14,Dunn,m,68"
  expect partners("id*,name,sex,age", first, "11,Ames,f,34 13,Cole,f,27 14,Dunn,m,68") == "0-2"
}

test "without a key, rows are paired by their order" {
  expect partners("amount", "10 25 10 70 10", "10 25 99 70 10") == "01234"
  expect partners("amount", "10 25 10 70 10", "10 25 70 10") == "01-23"
  expect partners("answer", "y n y y y", "y y y y y") == "01234"
  expect partners("item,price", "tea,4 jam,7 oil,9 egg,2", "tea,4 oli,9 egg,2") == "0-12"
}

test "without a key, equal rows in different places aren't taken for one" {
  expect partners("amount", "5 11 12 13 14 5 15", "11 12 13 14 5 15 5") == "-012345"
}

test "without a key, copies in different orders are still paired" {
  expect partners("name", "Ames Bell Cole Dunn Egan", "Egan Dunn Cole Bell Ames") == "43210"
}

test "without a key, a late row stays in its place" {
  first = "a,b,c,d e,f,g,h i,j,k,l"
  expect partners("w,x,y,z", first, "a,b,c,d ,e,f,g i,j,k,l") == "012"
}

test "a row that's late from its first field is found anywhere" {
  expect in_census(",14,Dunn,68 11,Ames,34,Leeds 12,Bell,51,York 13,Cole,27,Bath") == "1230"
}

test "without a key, a double doesn't stand in for a skipped row" {
  ledger = "mon,tea,4 mon,jam,7 tue,oil,9 tue,egg,2 wed,ham,5"
  doubled = "mon,tea,4 mon,tea,4 tue,oil,9 tue,egg,2 wed,ham,5"
  expect partners("day,item,price", ledger, doubled) == "0-234"
}

test "without a key, neighbors aren't taken for one record because they share a day" {
  later = List.filled_by(40, day => "d{day},i{day},{day},c{day}").join(" ")
  first = "mon,tea,4,al mon,jam,7,bo mon,egg,2,di {later}"
  second = "mon,tea,4,al mon,oil,9,cy mon,egg,2,di {later}"
  expect partners("day,item,price,clerk", first, second).starts_with("0-23")
}

test "without a key, a few equal rows don't show that the copies are in different orders" {
  expect partners("amount", "1 2 3 4 5 6 7 8", "8 20 30 5 40 50 1 60") == "--------"
}
