// Work that's handed in as one file for each page.

import transcriptions { Comparison, Transcription, compare }
import ../core/samples { form, typed }

// Each file is a typist and some rows, and is named for its position.
fn handed_in(heading: Str, files: [(Str, Str)]) -> Comparison {
  compare(
    form(heading),
    List.filled_by(files.size, at => {
      Transcription { ..typed("file{at}", files[at].1), typist: files[at].0 }
    }),
  )
}

// ann and bo type the first page, and either they or cy and di type the second.
fn both_pages(heading: Str, first: Str, second: Str) -> Comparison {
  (third, fourth) = each(("ann", "bo"), ("cy", "di"))
  handed_in(heading, [("ann", first), ("bo", first), (third, second), (fourth, second)])
}

fn Comparison.final(self) -> Text {
  @final_records().map(record => record.values.join(",")).join(" ")
}

const purchase = "customer,item,price"
const monday = "Ames,bread,5 Bell,milk,3 Cole,tea,9"
const tuesday = "Dunn,soap,4 Bell,milk,3 Ford,rice,7"

test "a purchase that's on both pages is two records" {
  expect both_pages(purchase, monday, tuesday).final() == "{monday} {tuesday}"
}

const household = "house*,surname,given,age,sex"
const front = "1,Ames,John,40,m 2,Bell,Tom,50,m 2,Bell,Mary,48,f"
const back = "3,Cole,Sue,30,f 4,Dunn,Ann,9,f"
const will = "2,Bell,Will,12,m"
const mary = "2,Bell,Mary,48,f"

test "a household that runs over the page keeps all its people" {
  expect both_pages(household, front, "{will} {back}").final() == "{front} {will} {back}"
}

test "a record with a key that's on both pages is one record" {
  expect both_pages(household, front, "{mary} {back}").final() == "{front} {back}"
}
