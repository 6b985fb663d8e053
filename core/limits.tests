// Returns those of the values that the field allows.
fn allowed(field: Field, values: [Text]) -> List<Text> {
  values.filter(value => Limits.of(field).allow(field.comparable(value)))
}

const ages = Range { from: "0", to: "110" }

test "a field with no limits allows anything" (value: Text) {
  expect allowed(Field { name: "f" }, [value]) == [value]
}

test "a value may be in the list or in the range" {
  values: List<Text> = ["7", "340", "999", "infant", "Infant"]
  listed: List<Text> = ["infant", "999"]
  expect allowed(Field { name: "f", allows: listed }, values) == ["999", "infant"]
  expect allowed(Field { name: "f", range: ages }, values) == ["7"]
  expect allowed(Field { name: "f", allows: listed, range: ages }, values) == ["7", "999", "infant"]
}

test "values and the list are both read by the field's rules and synonyms" {
  sex = Field { name: "f", ignores: [:letter_case], synonyms: [["m", "male"]], allows: ["Male"] }
  expect allowed(sex, ["M", "MALE", "f"]) == ["M", "MALE"]
  expect allowed(Field { name: "f", ignores: [:punctuation], range: ages }, ["5%", "5-"]) == ["5%"]
}

test "a range doesn't depend on whether a number's format is ignored" {
  age = Field { name: "f", ignores: each([], [:number_format]), range: ages }
  expect allowed(age, ["+7", " 07", "110.0", "110.01", "1e2"]) == ["+7", " 07", "110.0"]
}

test "a range takes the synonyms of a number that's in it" {
  age = Field { name: "f", synonyms: [["-", "0", "nil"], ["340", "old"]], range: ages }
  expect allowed(age, ["-", "0", "nil", "340", "old"]) == ["-", "0", "nil"]
}

test "a blank is allowed unless the field needs an answer" {
  blanks: List<Text> = ["", " ", "n/a", "--"]
  field = Field {
    name: "f",
    ignores: [:punctuation],
    synonyms: [["", "n/a"]],
    allows: each([], ["x"], ["x", ""]),
    range: each(none, some(ages)),
  }

  expect allowed(field, blanks) == blanks
  expect allowed(Field { ..field, needs_answer: true }, blanks) == []
}
