import ./codebook { mark }
import ./samples { copies, entries, form, typed }

test "a typist is one person however the name is capitalized" {
  again = Transcription { ..typed("second try", "1"), typist: "Ann " }
  expect Entries.new(form("id"), [typed("ann", "1"), again], 2) fails :too_few_typists(1, 2)
}

test "the order of the copies leaves no trace" {
  given = copies(["1 2", "1 2", "1 2 3", "0 2"])
  forward = Entries.new(form("id"), given, 2)
  expect forward.sources.map(source => source.name) == ["cy", "di", "ann", "bo"]

  backward = Entries.new(form("id"), given.reversed(), 2)
  expect forward.sources == backward.sources and forward.rows == backward.rows
}

test "a row can be found by its id" {
  all = entries("id", ["1 2", "1 2 3"])
  for row in 0..5 { expect all.find(all.id(row)) == row }
  expect all.id(3) == RowId { copy_name: "ann", index: 0 }
  expect all.find(RowId { copy_name: "ann", index: each(-1, 2, Int.max_value()) }) is none
  expect all.find(RowId { copy_name: "z", index: 0 }) is none
}

test "a key is the key fields, unless they're all blank" {
  all = entries("page*,name,line*", ["1,x,2 1,y,2 1,x, ,x,", ""])
  expect all.key(0) == all.key(1) and all.key(0) != all.key(2)
  expect all.key(2) is not none and all.key(3) is none
}

test "a row is aligned without its key's mark, even if that was typed a field late" {
  fields = form("a,id*,b").map(field => Field { ..field, marks: ["?"] })
  all = Entries.new(fields, copies(["x,?,y x,,y x,1,? ?,1,y", ""]), 2)
  expect all.unmarked(0) == all.rows[1].reading and all.key(0) is none
  expect all.unmarked(2).next_values[1] == blank and all.unmarked(2).values[2] == mark
  expect all.unmarked(3) == all.rows[3].reading
}
