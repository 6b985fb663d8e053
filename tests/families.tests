import random

test "wherever one slip is among dittos, the paper is recovered, and it's charged once" (
  keys: Keys,
  slip: Slip,
  seed: u16,
) {
  var rng = random.new(seed)
  var page = Page.new(keys, rng.between(2, 3), rng.below(4), edit rng)
  head = rng.choice(page.heads()) else panic("there are families")
  page.slip(0, if rng.chance(0.6) { head } else { rng.below(page.paper.size) }, slip)

  var comparison = page.compare()
  page.referee(edit comparison)
  expect comparison.final_records().map(record => record.values) == page.paper
  expect comparison.mistakes().map(each => each.copy_name) == ["0"]
}
