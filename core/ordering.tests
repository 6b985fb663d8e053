import random { Rng }
import ./alignment { align }
import ./samples { entries, groups }

const census = "id*,name,age"

test "two copies that swap some records don't disturb the order of the rest" {
  late = "3,Cole,27 4,Dunn,68 5,Egan,40 6,Ford,19"
  early = ["1,Ames,34 2,Bell,51 3,Cole,27", "2,Bell,51 1,Ames,34 3,Cole,27"]
  expect groups(census, [late, early[0], early[1]]) == "b0+c1 b1+c0 a0+b2+c2 a1 a2 a3"
}

// Returns a stretch of twelve records, in which each pair of neighbors may have been swapped.
fn stretch(edit rng: Rng) -> Text {
  swaps = List.filled_by(6, _ => rng.chance(0.3))
  ids = List.filled_by(12, at => if swaps[at / 2] { at ^ 1 } else { at })
  ids[rng.below(8)..].first_items(rng.between(3, 8)).map(id => "{id},name{id},{id}").join(" ")
}

test "records keep each copy's order, apart from those that were swapped" {
  var rng = random.new(each(0..100))
  texts = List.filled_by(4, _ => stretch(edit rng))
  all = entries(census, texts.map(text => text[..]))
  grouping = align(all)
  order = in_paper_order(all, grouping)
  for at, source in all.sources {
    for row in source.start..source.end {
      for later in row + 1..source.end {
        (id, later_id) = (all.rows[row].cells[0], all.rows[later].cells[0])
        are_one_pair = id.to_int().map(n => n / 2) == later_id.to_int().map(n => n / 2)
        if at > 0 and are_one_pair { continue }  // The longest copy's order always stands.
        position = order.find(grouping.group_of[row]) else panic("it's listed")
        expect order[position..].has(grouping.group_of[later])
      }
    }
  }
}
