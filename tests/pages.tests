// Work that's handed in as one file for each page.

import random { Rng }
import transcriptions { Comparison, Transcription, compare }
import ../core/samples { form, typed }
import ./reports { final }

// Each file is a typist and some rows, and is named for its position.
fn handed_in(heading: Str, files: [(Str, Str)], required: Int = 2) -> Comparison {
  compare(
    form(heading),
    List.filled_by(files.size, at => {
      Transcription { ..typed("file{at}", files[at].1), typist: files[at].0 }
    }),
    required,
  )
}

// ann and bo type the first page, and either they or cy and di type the second.
fn both_pages(heading: Str, first: Str, second: Str) -> Comparison {
  (third, fourth) = each(("ann", "bo"), ("cy", "di"))
  handed_in(heading, [("ann", first), ("bo", first), (third, second), (fourth, second)])
}

const purchase = "customer,item,price"
const monday = "Ames,bread,5 Bell,milk,3 Cole,tea,9"
const tuesday = "Dunn,soap,4 Bell,milk,3 Ford,rice,7"

test "a purchase that's on both pages is two records" {
  expect final(both_pages(purchase, monday, tuesday)) == "{monday} {tuesday}"
}

test "so it is where three typists are required, and each file skips the other page" {
  files = ["ann", "bo", "cy"].flat_map(typist => [(typist, monday), (typist, tuesday)])
  comparison = handed_in(purchase, files, required: 3)
  expect final(comparison) == "{monday} {tuesday}"
  expect comparison.tallies().map(tally => tally.count(:skipped_row)) == [3; 6]
  expect comparison.mistakes().size == 18
}

const household = "house*,surname,given,age,sex"
const front = "1,Ames,John,40,m 2,Bell,Tom,50,m 2,Bell,Mary,48,f"
const back = "3,Cole,Sue,30,f 4,Dunn,Ann,9,f"
const will = "2,Bell,Will,12,m"
const mary = "2,Bell,Mary,48,f"

test "a household that runs over the page keeps all its people" {
  expect final(both_pages(household, front, "{will} {back}")) == "{front} {will} {back}"
}

test "a record with a key that's on both pages is one record" {
  expect final(both_pages(household, front, "{mary} {back}")) == "{front} {back}"
}

test "even if one typist has a typo in it" {
  second = "{mary} {back}"
  var comparison = handed_in(household, [
    ("ann", front),
    ("bo", front),
    ("ann", second.replace("Mary", "Mray")),
    ("bo", second),
  ])

  comparison.apply(comparison.questions()[0].id, :enter(["Mary"]))
  expect final(comparison) == "{front} {back}"
}

test "but it's two records if the pages settle it differently" {
  second = "{mary.replace("48", "84")} {back}"
  expect final(both_pages(household, front, second)) == "{front} {second}"
}

fn count_records(first: Str, second: Str) -> Int {
  files = [("ann", first), ("bo", first), ("cy", second), ("di", second)]
  handed_in(purchase, files).final_records().size
}

test "copies are one page if half of the shorter one's rows align" {
  shared = "Bell,milk,3 Cole,tea,9"
  first = "Gray,ham,2 Hall,oil,8 Ives,jam,6 Ames,bread,5 {shared}"
  expect count_records(first, "{shared} Dunn,soap,4 Ford,rice,7") == 8
  expect count_records(first, "{shared} Dunn,soap,4 Ford,rice,7 King,figs,1") == 11
}

test "where two typists break their pages differently, their rows still align" {
  comparison = handed_in(purchase, [
    ("ann", monday),
    ("ann", "Dunn,soap,4 Egan,ham,2 Ford,rice,7 Gray,oil,8"),
    ("bo", "{monday} Dunn,soap,4"),
    ("bo", "Egan,ham,2 Ford,rice,7 Gray,oil,8"),
  ])

  expect comparison.final_records().size == 7
}

// Returns three pages of seven people. On each later page, one of them is like someone on the page
// before, apart from the given name. Without a key, the two may be equal.
fn pages_with_lookalikes(has_key: Bool, edit rng: Rng) -> List<List<Text>> {
  var pages = List.filled_by(3, _ => List.filled_by(7, _ => {
    List.filled_by(5, _ => "{rng.below(1_000_000_000)}")
  }))

  for page in 1..3 {
    var cells = copy pages[page - 1][rng.below(7)]
    if has_key or rng.chance(0.5) { cells[2] = "given{page}" }
    pages[page][rng.below(7)] = cells
  }

  pages.map(rows => rows.map(cells => cells.join(",")))
}

test "whoever else typed the paper, each record that two typists have on a page is agreed" (
  has_key: Bool,
  seed: u16,
) {
  var rng = random.new(seed), files = List<(Text, Text)>()
  pages = pages_with_lookalikes(has_key, edit rng)
  for page in pages {
    first = rng.below(4)
    for typist in [first, (first + 1) % 4] { files.push(("t{typist}", page.join(" "))) }
  }

  // A copy of the whole paper that has just one of two lookalikes may be paired with both.
  paper = pages.flat_map(page => page)
  if rng.chance(0.5) {
    files.push(("whole", paper.filter(_ => rng.chance(0.8)).join(" ")))
  }

  heading = if has_key { household } else { household.replace("*", "") }
  comparison = handed_in(heading, files.map(file => (file.0[..], file.1[..])))
  expect comparison.agreed_records().map(each => each.values.join(",")).sorted() == paper.sorted()
  expect files.size > 6 or comparison.questions().is_empty()
}
