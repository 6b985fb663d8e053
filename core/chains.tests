type Count = Int where 0 <= it <= 4

fn best_by_trying_all(gains: [i8], lefts: Int, rights: Int) -> Int {
  if lefts == 0 or rights == 0 { return 0 }

  paired = best_by_trying_all(gains, lefts - 1, rights - 1) + gains[(lefts - 1) * 4 + rights - 1]
  without_left = best_by_trying_all(gains, lefts - 1, rights)
  max(paired, max(without_left, best_by_trying_all(gains, lefts, rights - 1)))
}

test "no other chain gains more" (gains: [i8; 16], lefts: Count, rights: Count) {
  chain = best_chain(lefts, rights, (left, right) => gains[left * 4 + right])
  total = chain.sum(((left, right)) => Int(gains[left * 4 + right]))
  expect total == best_by_trying_all(gains, lefts, rights)
  for at in 1..chain.size {
    expect chain[at - 1].0 < chain[at].0 and chain[at - 1].1 < chain[at].1
  }
}

test "long stretches are followed to the end, whichever is longer" {
  expect best_chain(500, 1000, (left, right) => if right == 2 * left { 1 } else { -1 }).size == 500
  expect best_chain(1000, 500, (left, right) => if left == 2 * right { 1 } else { -1 }).size == 500
  expect best_chain(1, 1000, (_, right) => if right == 999 { 1 } else { -1 }) == [(0, 999)]
  expect best_chain(1000, 1, (left, _) => if left == 999 { 1 } else { -1 }) == [(999, 0)]
}
