// Sums of money with a minus, in a field that ignores punctuation.

import transcriptions { Difference, Field, Transcription, compare }
import ../core/samples { copies }
import ./reports { wordings }

test "a debit isn't settled as a credit when punctuation is ignored" {
  fields = [Field { name: "id", is_key: true }, Field { name: "sum", ignores: [:punctuation] }]
  expect wordings(compare(fields, copies(["1,5.00-", "1,5.00"])))
    == [`What is sum? "5.00" (bo row 1) or "5.00-" (ann row 1)`]
}

fn is_asked(ignores: [Difference], first: Str, second: Str) -> Bool {
  fields = [Field { name: "id", is_key: true }, Field { name: "sum", ignores }]
  given = [
    Transcription { name: "a", rows: [["1", first]] },
    Transcription { name: "b", rows: [["1", second]] },
  ]
  not compare(fields, given).questions().is_empty()
}

fn is_sum_asked(first: Str, second: Str) -> Bool {
  is_asked([:punctuation, :spacing], first, second)
}

test is_sum_asked {
  "-R$5.00", "R$5.00" => true
  "-US$5", "US$5"     => true
  "-Rs 5", "Rs 5"     => true
  "5,00- €", "5,00 €" => true
  "5.00 -", "5.00"    => true
  "-Rs. 5", "-Rs 5"   => false
  "-Ames", "Ames"     => false
  "A-12", "A12"       => false
  "12-A", "12A"       => false
  "12/-", "12"        => false
  "USD-5", "USD5"     => false
}

fn is_number_asked(first: Str, second: Str) -> Bool {
  is_asked([:punctuation, :spacing, :number_format], first, second)
}

test is_number_asked {
  "\u{2013}R$5", "-R$5" => false
  "\u{2014}R$5", "R$5"  => false
  "5 -", "5-"           => false
  "5,00- €", "5,00 €-"  => false
  "- R$5", "-R$5"       => false
  "05.0-", "5-"         => false
  "-R$5", "R$5-"        => true
  "-R$5-", "-R$5"       => true
  "-R$5-", "R$5-"       => true
  "-+5", "-5"           => true
}
