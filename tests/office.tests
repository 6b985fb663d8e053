import transcriptions { Transcription, compare }

test "the paper is recovered, and each slip is charged to its typist" {
  var office = Office.new(each(0..3), each(Paper.all), 120, each(2, 3))
  if each(false, true) { office.shuffle(1) }

  var comparison = compare(office.fields, office.copies)
  _ = office.referee(edit comparison)
  expect office.is_paper(comparison) and office.is_fairly_charged(comparison)
}

test "with two typists each slip but a double is one question, and with three none is" (seed: u16) {
  typists = 2 + Int(seed) % 2
  var office = Office.new(seed, :census, 40, typists)
  if seed % 4 >= 2 { office.shuffle(seed) }

  var comparison = compare(office.fields, office.copies)
  needed = if typists == 2 { office.slips.count(slip => slip.1 != :doubled_row) } else { 0 }
  expect comparison.questions().size == needed and office.referee(edit comparison) == needed
  expect office.is_paper(comparison) and office.is_fairly_charged(comparison)
}

test "however the paper is shared out, each agreed record is just one of the paper's" {
  seed = each(0..40)
  var office = Office.new(seed, each(Paper.all), 90, 3 + seed % 2)
  office.share_out(seed)
  expect office.mixed_up(compare(office.fields, office.copies)) == []
}

test "however pages are skipped and typed again, no record of the paper is agreed twice" {
  seed = each(0..40)
  var office = Office.new(seed, each(Paper.all), 60, 3 + seed % 2)
  office.lose_place(seed)
  expect office.agreed_twice(compare(office.fields, office.copies)) == []
}

// A typo in a ditto is charged as a wrong value, so this goes by the number of mistakes.
test "a census with dittos is recovered, and each slip is charged once" {
  var office = Office.with_dittos(each(0..20), 120, each(2, 3))
  var comparison = compare(office.fields, office.copies)
  expect office.mixed_up(comparison) == []

  _ = office.referee(edit comparison)
  expect office.is_paper(comparison)
  expect comparison.mistakes().map(each => each.copy_name).sorted()
    == office.slips.map(slip => slip.0).sorted()
}

test "2,000 rows with no slip need no referee, whoever copies the dittos" {
  office = Office.with_dittos(1, 2000, 2)
  dittoed = List.filled_by(office.paper.size, record => office.as_copied_by(0, record))
  comparison = compare(office.fields, [
    Transcription { name: "ann", rows: dittoed },
    Transcription { name: "bo", rows: if each(false, true) { dittoed } else { office.paper } },
  ])

  expect comparison.final_records().map(record => record.values) == office.paper
  expect comparison.mistakes() == []
}
