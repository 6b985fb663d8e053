// Each vote is a typist and a value.
fn winner(required: Int, votes: [(Int, Int)]) -> Int? {
  Quorum { typists: 5, required }.winner(votes.map(((typist, value)) => Vote { typist, value }))
}

test winner {
  2, []                       => none
  2, [(0, 7)]                 => none
  2, [(0, 7), (1, 7)]         => 7
  2, [(0, 7), (1, 8)]         => none
  2, [(0, 8), (1, 7), (2, 7)] => 7
  3, [(0, 8), (1, 7), (2, 7)] => none
}

test "one typist can't settle a value by typing it twice" {
  expect winner(2, [(0, 7), (0, 7)]) is none
  expect winner(2, [(0, 7), (0, 7), (1, 8)]) is none
}

test "a typist who typed two values backs neither" {
  expect winner(2, [(0, 7), (0, 8), (1, 7)]) is none
  expect winner(2, [(0, 7), (0, 8), (1, 7), (2, 7)]) == 7
}

test "two values with enough typists each are left to the referee" {
  expect winner(2, [(0, 7), (1, 7), (2, 8), (3, 8)]) is none
  expect winner(2, [(0, 7), (1, 7), (2, 8), (3, 8), (4, 7)]) is none
}
