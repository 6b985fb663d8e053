fn agree(ignores: [Difference], a: Str, b: Str) -> Bool {
  field = Field { name: "f", ignores }
  field.comparable(a) == field.comparable(b)
}

test agree {
  [], "Smith", "smith"                         => false
  [], "Smith", "Smith "                        => false
  [], "7", "07"                                => false
  [], "Jos\u{e9}", "Jose\u{301}"               => true
  [:letter_case], "Straße", "STRASSE"          => true
  [:letter_case], "José", "JOSE"               => false
  [:spacing], " Mary \t Ann\u{a0}", "Mary Ann" => true
  [:spacing], "1 2", "12"                      => false
  [:accents], "José", "Jose"                   => true
  [:accents], "Søren", "Soren"                 => false
  [:accents], "Łukasz", "Lukasz"               => false
  [:accents], "कुल", "कल"                       => false
  [:punctuation], "O'Neil, Jr.", "ONeil Jr"    => true
  [:punctuation], "A-12", "A12"                => true
  [:punctuation], "1.5", "15"                  => false
  [:punctuation], "-5", "5"                    => false
  [:punctuation], "-$5", "$5"                  => false
  [:punctuation], "1e-5", "1e5"                => false
  [:punctuation], "5.00-", "5.00"              => false
  [:punctuation], "12-A", "12A"                => true
  [:punctuation], "Ames-", "Ames"              => true
  [:punctuation], "5%", "5"                    => true
  [:punctuation], "Total: $5", "Total $5"      => true
  [:punctuation], "No. 5", "No 5"              => true
  [:punctuation], "1/11/20", "11/1/20"         => false
  [:punctuation], "$5", "£5"                   => false
  [:punctuation, :spacing], "Smith - Jones", "Smith Jones" => true
  [:number_format], " +07.50", "7.5"           => true
  [:number_format], "-0.0", "0"                => true
  [:number_format], ".5", "0.5"                => true
  [:number_format], "100", "1"                 => false
  [:number_format], "1.05", "1.5"              => false
  [:number_format], "-1", "1"                  => false
  [:number_format], "", "0"                    => false
  [:number_format], ".", "0"                   => false
  [:number_format], "1,000", "1000"            => false
  [:number_format], "90071992547409930001", "90071992547409930002" => false
}

test "no rule makes two different numbers agree" (ignores: List<Difference>, a: i16, b: i16) {
  expect agree(ignores, "{a}", "{b}") == (a == b)
  expect agree(ignores, "{a}.5", "{b}5") == false
}

test "no rule drops a sign, however the number is written" (ignores: List<Difference>, less: u8) {
  n = Int(less) + 1  // Zero has no sign.
  (before, after) =
    each(("", ""), ("", "$"), ("", " "), ("", " £ "), ("€", ""), ("US$", ""), ("2e", ""))
  (sign, number) = (each("-", "–"), each("{n}", "{n}.5", ".{n}", "½"))
  expect not agree(ignores, "{before}{sign}{after}{number}", "{before}{after}{number}")
}

test "no rule drops a minus that ends a number" (ignores: List<Difference>, less: u8) {
  n = Int(less) + 1
  for number in ["{n}", "{n}.00", "${n}", "Total: 1,00{n}", "{n}½", "-{n}"] {
    for minus in ["-", "‐", "–", "−", "－"] {
      for spaces in ["", " ", " \t\u{a0}"] {
        expect not agree(ignores, "{number}{minus}{spaces}", "{number}{spaces}")
      }
    }
  }
}

// Parts that a sum of money may have on either side of its digits.
type Trimming = space | no_break_space | dollar | euro | letters | stop | bracket
type Trimmings = List<Trimming> where it.size <= 4

fn written(parts: [Trimming]) -> Text {
  parts.map(part => [" ", "\u{a0}", "$", "€", "Rs", ".", "("][Int(part)]).join("")
}

test "no rule drops a minus at the start of a sum, or after it among spaces and currency symbols" (
  ignores: List<Difference>,
  before: Trimmings,
  after: Trimmings,
  less: u8,
) {
  minus = each("-", "–", "−")
  sum = "{written(before)}{Int(less) + 1}"
  expect not agree(ignores, "{minus}{sum}{written(after)}", "{sum}{written(after)}")
  expect not agree(ignores, " {minus}{sum}", " {sum}")

  symbols = after.filter(part => part is :space | :no_break_space | :dollar | :euro)
  for at in 0..=symbols.size {
    debit = "{sum}{written(symbols[..at])}{minus}{written(symbols[at..])}"
    expect not agree(ignores, debit, "{sum}{written(symbols)}")
  }
}

test "two debits agree just when their amounts do" (others: List<Difference>) {
  ignores = others + [:punctuation]
  amounts = ["5", "5.00", "05", " 5", "(5", "50", "5.5"]
  for a in amounts {
    for b in amounts {
      expect agree(ignores, "{a}-", "{b}-") == agree(ignores, a, b)
      expect agree(ignores, "{a}- ", "{b}–") == agree(ignores, "{a} ", b)
    }
  }
}

test "other punctuation after a number is ignored" {
  ending = each(".", "%", " /-", ".-", "--", "-.", "-)", "—")
  expect agree([:punctuation, :spacing], "5{ending}", "5")
}

test "synonyms are read by the field's other rules" {
  field = Field { name: "f", ignores: [:letter_case], synonyms: [["Y", "yes"], ["n/a", ""]] }
  expect field.comparable("YES") == field.comparable("y")
  expect field.comparable("yes") != field.comparable("no")
  expect field.comparable("N/A") == ""
  expect field.ambiguous_synonym() is none
}

test "a synonym can't have two meanings" {
  field = Field { name: "f", ignores: [:letter_case], synonyms: [["m", "male"], ["M", "missing"]] }
  expect field.ambiguous_synonym() == "M"
}

fn with_dashes(date: Str) -> Text { date.replace("/", "-") }

test "a caller can add a rule" {
  field = Field { name: "born", normalize: with_dashes }
  expect field.comparable("1901/02/03") == field.comparable("1901-02-03")
}

fn agree_with_marks(a: Str, b: Str) -> Bool {
  field = Field {
    name: "f",
    ignores: Difference.all,
    synonyms: [["[illegible]", "unknown"]],
    normalize: with_dashes,
    marks: ["?", " [illegible]", "n/r", "effac\u{e9}"],
  }

  field.meaning(a) == field.meaning(b)
}

test agree_with_marks {
  "?", "[illegible]"           => true
  "?", " ?\u{a0}"              => true
  "?", "n/r"                   => true
  "?", "efface\u{301}"         => true
  "?", ""                      => false
  "?", "??"                    => false
  "?", "Ames?"                 => false
  "n/r", "n-r"                 => false
  "[illegible]", "[ILLEGIBLE]" => false
  "[illegible]", "illegible"   => false
  "[illegible]", "unknown"     => false
  "??", ""                     => true
}
