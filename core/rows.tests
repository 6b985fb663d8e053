test "a short row ends in blanks, and a long one loses nothing" {
  expect fitted([], 2) == (["", ""], false)
  expect fitted(["1"], 2) == (["1", ""], false)
  expect fitted(["1", "x", "", " "], 2) == (["1", "x"], false)
  expect fitted(["1", "x", "", "y", ""], 2) == (["1", "x |  | y"], true)
}
