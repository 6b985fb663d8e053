import ./samples { entries }

// Returns a character for each row of the first copy: the index of its partner, or a dash.
fn partners(heading: Str, first: Str, second: Str) -> Text {
  all = entries(heading, [first, second])
  [left, right] = all.sources.sorted_by(source => source.name[..]).map(source => {
    List.filled_by(source.end - source.start, at => source.start + at)
  }) else panic("there are two copies")

  found = pairs(all, Evidence.new(all), left, right)
  left
    .map(row => {
      pair = found.first_where(each => each.left == row) else return "-"
      "{all.rows[pair.right].index}"
    })
    .join("")
}

const census = "11,Ames,34,Leeds 12,Bell,51,York 13,Cole,27,Bath 14,Dunn,68,Hull"

fn in_census(second: Str) -> Text { partners("id*,name,age,town", census, second) }

test "rows are paired in any order, and a skipped one is left out" {
  expect in_census(census) == "0123"
  expect in_census("14,Dunn,68,Hull 11,Ames,43,Leeds 13,Cole,27,Bath") == "1-20"
  expect in_census("") == "----"
}

test "a row with a mistyped or missing key is paired by the rest of it" {
  expect in_census("31,Cole,27,Bath 99,Ames,34,Leeds ,Bell,51,York") == "120-"
}

test "a mistyped key may be another record's" {
  expect in_census("12,Ames,34,Leeds 11,Bell,51,York") == "01--"
  expect in_census("12,Ames,34,Leeds 12,Bell,15,York") == "01--"
  expect in_census("12,Ames,34,Leeds") == "0---"
}

test "a key is enough when nothing fits better" { expect in_census("12,Wren,90,Kent") == "-0--" }

test "records that share a key are told apart by the rest" {
  household = "7,Ames,34 7,Bell,51 7,Cole,27"
  expect partners("house*,name,age", household, "7,Bell,15 7,Amse,34 7,Dunn,68") == "10-"
}

test "a row that's equally like two records is paired with neither" {
  twins = "1,Ames,Ada,34,Leeds,nurse 2,Bell,Bo,51,York,cook 3,Ames,Ada,34,Leeds,nurse"
  heading = "id*,surname,name,age,town,job"
  others = "2,Bell,Bo,51,York,cook 4,a,a,a,a,a 5,b,b,b,b,b"
  expect partners(heading, "{twins} 4,a,a,a,a,a 5,b,b,b,b,b", "{others} 9,Ames,Ada,34,Leeds,nurse")
    == "-0-12"
}
