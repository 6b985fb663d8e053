import ./fields { Field }
import ./samples { copies, form }

// Takes each copy's row for one record. It shows the settled values, and then the disputes.
fn outcome_in(fields: [Field], rows: [Str]) -> Text {
  entries = Entries.new(fields, copies(rows), 2)
  agreement = Agreement.of(entries, List.filled_by(entries.rows.size, row => Size(row)), [])
  values = agreement.values.map(value => value else "?").join(",")
  disputes =
    agreement.disputes.map(each => " {each.reason.name} {each.span.start}..{each.span.end}")
  values + disputes.join("")
}

fn outcome(rows: [Str]) -> Text { outcome_in(form("a,b,c,d,e"), rows) }

test "each field that differs is a dispute of its own" {
  expect outcome(["1,2,3,4,5", "1,2,3,4,5"]) == "1,2,3,4,5"
  expect outcome(["1,2,3,4,5", "1,9,3,,5"]) == "1,?,3,?,5 disagreement 1..2 disagreement 3..4"
}

test "a third copy settles what it can" {
  expect outcome(["1,2,3,4,5", "9,2,3,4,6", "1,2,9,4,7"]) == "1,2,3,4,? disagreement 4..5"
  expect outcome(["1,2,3,4,5", "1,,2,3,4", "1,2,3,4,5"]) == "1,2,3,4,5"
}

test "a record that one typist has is one dispute, even if it's doubled" {
  expect outcome(["1,2,3,4,5 1,2,3,4,5", ""]) == "?,?,?,?,? too_few_copies 0..5"
}

test "a late run is one dispute, and nothing inside it is settled by chance" {
  expect outcome(["1,y,y,n,y", "1,,y,y,n"]) == "1,?,?,?,? shifted_run 1..5"
}

test "a late cell can't second another copy's typo" {
  // The second copy's 2 is in the wrong field, and the third copy's is a typo for 3.
  expect outcome(["1,2,3,4,5", ",1,2,3,4", "1,2,2,4,5"]) == "?,?,?,?,? shifted_run 0..5"
}

test "cells past the last field are never settled" {
  expect outcome(["1,2,3,4,5,6", "1,2,3,4,5,6"]) == "1,2,3,4,? disagreement 4..5"
  expect outcome(["1,2,3,4,5", "1,,2,3,4,5"]) == "1,?,?,?,? shifted_run 1..5"
}

test "the usual spelling is kept" {
  name = [Field { name: "name", ignores: [:letter_case, :punctuation] }]
  expect outcome_in(name, ["AMES", "Ames", "Ames"]) == "Ames"
  expect outcome_in(name, ["ames ames ames", "Ames", "Ames"]) == "Ames"
  expect outcome_in(name, ["Ames.", "Ames"]) == "Ames"
  expect outcome_in(name, ["AMES", "Ames"]) == "Ames"
  expect outcome_in(name, ["ames", "Ames"]) == "Ames"
    and outcome_in(name, ["Ames", "ames"]) == "Ames"
}

test "a spelling is the same one whether its accents are one character or two" {
  name = [Field { name: "name", ignores: [:accents] }]
  (first, second) = (each("Jos\u{e9}", "Jose\u{301}"), each("Jos\u{e9}", "Jose\u{301}"))
  expect unicode.nfc(outcome_in(name, [first, second, "Jose"])) == "Jos\u{e9}"
}
