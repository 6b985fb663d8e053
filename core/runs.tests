import ./codebook { Codebook }
import ./fields { Field }
import ./samples { cells }

fn runs_in(fields: [Field], late: Str, other: Str) -> List<(Int, Int)> {
  var codebook = Codebook.new(fields)
  runs = late_runs(codebook.read(cells(late)), codebook.read(cells(other)))
  merged(runs).map(run => (Int(run.start), Int(run.end)))
}

fn runs(late: Str, other: Str) -> List<(Int, Int)> {
  runs_in(cells(other).map(name => Field { name }), late, other)
}

test "a run may start with a blank or a stray answer, and end early or at the last field" {
  expect runs("1,,a,b,c", "1,a,b,c,d") == [(1, 5)]
  expect runs("1,x,a,b,d", "1,a,b,c,d") == [(1, 4)]
  expect runs(",1,a,b,c", "1,a,b,c,d") == [(0, 5)]
  expect runs("1,a,b,c,d", "1,,a,b,c") == []
}

test "one answer in the next box is a run only if it left a blank" {
  expect runs("1,,x,9", "1,x,,9") == [(1, 3)]
  expect runs("1,b,a,9", "1,a,b,9") == []
  expect runs("1,x,a,9", "1,a,b,9") == []
}

test "a run includes the fields inside it that agree by chance" {
  expect runs(",y,y,n,n,y", "y,y,n,n,y,y") == [(0, 5)]
}

test "repeated answers and blanks don't make a run out of separate typos" {
  expect runs("y,y,y,y", "y,y,y,y") == []
  expect runs("n,y,y,y", "y,y,y,n") == []
  expect runs("x,,,", ",,,z") == []
}

test "a typo inside a run doesn't split it, but a right answer between two runs does" {
  expect runs(",a,b,X,d,e", "a,b,c,d,e,f") == [(0, 6)]
  expect runs(",a,b,9,,d,e", "a,b,c,9,d,e,f") == [(0, 3), (4, 7)]
}

test "a late answer is read by the rules of the field that it belongs in" {
  fields = [
    Field { name: "age", ignores: [:number_format] },
    Field { name: "town", ignores: [:letter_case] },
    Field { name: "note" },
  ]

  expect runs_in(fields, ",07,LEEDS", "7,Leeds,none") == [(0, 3)]
}
