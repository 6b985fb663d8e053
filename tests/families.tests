import random

test "wherever one slip is among dittos, the paper is recovered, and it's charged once" (
  keys: Keys,
  slip: Slip,
  seed: u16,
) {
  var rng = random.new(seed)
  var page = Page.new(keys, rng.between(2, 3), rng.below(4), edit rng)
  head = rng.choice(page.heads()) else panic("there are families")
  page.slip(0, if rng.chance(0.6) { head } else { rng.below(page.paper.size) }, slip)

  var comparison = page.compare()
  page.referee(edit comparison)
  expect comparison.final_records().map(record => record.values) == page.paper
  expect comparison.mistakes().map(each => each.copy_name) == ["0"]
}

test "however the others slip, dittos make no wrong value final against a careful typist" (
  seed: u16,
) {
  var rng = random.new(seed)
  typists = rng.between(3, 4)
  var page = Page.new(:house_and_line, typists, rng.below(6), edit rng)
  page.add_given_names()
  var records = page.heads() + page.heads().map(head => head + 1)
  rng.shuffle(edit records)

  // They all make one slip together. With two, their rows could be taken for the ones they skipped.
  together: Slip = if rng.chance(0.6) { :skip } else { :heading }
  for typist in 1..typists { page.slip(typist, records[0], together) }
  for record in Set.of(records[1..3]) {
    slip = rng.choice(Slip.all[..] + [Slip.blank_house]) else panic("there are some")
    page.slip(rng.between(1, 2), record, slip)
  }

  var comparison = page.compare()
  page.referee(edit comparison, joins_any: true)
  expect comparison.final_records().map(record => record.values).sorted() == page.paper.sorted()
  expect comparison.mistakes().all(each => each.copy_name != "0")
}
