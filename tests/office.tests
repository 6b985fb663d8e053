import transcriptions { compare }

test "the paper is recovered, and each slip is charged to its typist" {
  var office = Office.new(each(0..3), each(Paper.all), 120, each(2, 3))
  if each(false, true) { office.shuffle(1) }

  var comparison = compare(office.fields, office.copies)
  _ = office.referee(edit comparison)
  expect office.is_paper(comparison) and office.is_fairly_charged(comparison)
}

test "with two typists each slip but a double is one question, and with three none is" (seed: u16) {
  typists = 2 + Int(seed) % 2
  var office = Office.new(seed, :census, 40, typists)
  if seed % 4 >= 2 { office.shuffle(seed) }

  var comparison = compare(office.fields, office.copies)
  needed = if typists == 2 { office.slips.count(slip => slip.1 != :doubled_row) } else { 0 }
  expect comparison.questions().size == needed and office.referee(edit comparison) == needed
  expect office.is_paper(comparison) and office.is_fairly_charged(comparison)
}

test "however the paper is shared out, each agreed record is just one of the paper's" {
  seed = each(0..40)
  var office = Office.new(seed, each(Paper.all), 90, 3 + seed % 2)
  office.share_out(seed)
  expect office.mixed_up(compare(office.fields, office.copies)) == []
}

test "however pages are skipped and typed again, no record of the paper is agreed twice" {
  seed = each(0..40)
  var office = Office.new(seed, each(Paper.all), 60, 3 + seed % 2)
  office.lose_place(seed)
  expect office.agreed_twice(compare(office.fields, office.copies)) == []
}
