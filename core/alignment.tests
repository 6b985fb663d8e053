import random { Rng }
import ./samples { entries }

// Shows each group as its rows, such as "a0+b1" for ann's first and bo's second.
fn groups(heading: Str, texts: [Str]) -> Text {
  all = entries(heading, texts)
  grouping = align(all)
  in_paper_order(all, grouping)
    .map(group => {
      ids = grouping.members[group].map(row => all.id(row))
      ids.map(id => "{id.copy_name[..1]}{id.index}").sorted().join("+")
    })
    .join(" ")
}

const census = "id*,name,age"

test "each copy may skip different rows" {
  a = "1,Ames,34 2,Bell,51 4,Dunn,68"
  b = "1,Ames,34 3,Cole,27 4,Dunn,68"
  c = "2,Bell,51 3,Cole,27 5,Egan,40"
  expect groups(census, [a, b, c]) == "a0+b0 a1+c0 b1+c1 a2+b2 c2"
}

test "a doubled row joins its record, even far away or with a typo" {
  b = "1,Ames,34 2,Bell,51"
  expect groups(census, ["1,Ames,34 1,Ames,34 2,Bell,51", b]) == "a0+a1+b0 a2+b1"
  expect groups(census, ["1,Ames,43 2,Bell,51 1,Ames,34", b]) == "a0+a2+b0 a1+b1"
}

test "another record that was given the same key isn't a double" {
  expect groups(census, ["1,Ames,34 1,Bell,51", "1,Ames,34"]) == "a0+b0 a1"
}

test "a pair that two other pairs contradict is dropped" {
  // ann has only Ames, under Bell's key, and bo has only Bell.
  both = "1,Ames,34,Leeds 2,Bell,51,York"
  expect groups("{census},town", ["2,Ames,34,Leeds", "2,Bell,51,York", both]) == "a0+c0 b0+c1"
  expect groups(census, ["2,Ames,34", "2,Bell,51", "1,Ames,34 2,Bell,51"]) == "a0+c0 b0+c1"
}

test "copies may be empty" {
  expect groups(census, ["", ""]) == ""
  expect groups(census, ["", "1,Ames,34"]) == "b0"
}

test "records that share a key stay apart when the other copy skipped them" {
  households = "1,Ames,Ada,34,Leeds 1,Ames,Tom,36,Leeds 2,Bell,Bo,51,York 3,Cole,Di,27,Bath"
  expect groups("house*,surname,name,age,town", [households, ""]) == "a0 a1 a2 a3"
}

test "two copies that swap some records don't disturb the order of the rest" {
  late = "3,Cole,27 4,Dunn,68 5,Egan,40 6,Ford,19"
  early = ["1,Ames,34 2,Bell,51 3,Cole,27", "2,Bell,51 1,Ames,34 3,Cole,27"]
  expect groups(census, [late, early[0], early[1]]) == "b0+c1 b1+c0 a0+b2+c2 a1 a2 a3"
}

// Returns a stretch of twelve records, in which each pair of neighbors may have been swapped.
fn stretch(edit rng: Rng) -> Text {
  swaps = List.filled_by(6, _ => rng.chance(0.3))
  ids = List.filled_by(12, at => if swaps[at / 2] { at ^ 1 } else { at })
  ids[rng.below(8)..].first_items(rng.between(3, 8)).map(id => "{id},name{id},{id}").join(" ")
}

test "records keep each copy's order, apart from those that were swapped" {
  var rng = random.new(each(0..100))
  texts = List.filled_by(4, _ => stretch(edit rng))
  all = entries(census, texts.map(text => text[..]))
  grouping = align(all)
  order = in_paper_order(all, grouping)
  for at, source in all.sources {
    for row in source.start..source.end {
      for later in row + 1..source.end {
        (id, later_id) = (all.rows[row].cells[0], all.rows[later].cells[0])
        are_one_pair = id.to_int().map(n => n / 2) == later_id.to_int().map(n => n / 2)
        if at > 0 and are_one_pair { continue }  // The longest copy's order always stands.
        position = order.find(grouping.group_of[row]) else panic("it's listed")
        expect order[position..].has(grouping.group_of[later])
      }
    }
  }
}
