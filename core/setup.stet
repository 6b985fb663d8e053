// The copies that a caller gives `compare`, and the checks that they and the form have to pass.

import ./fields { Field }

// One typed copy of the records.
pub data Transcription {
  name: Text,
  // A row has a cell for each field, in the form's order, and no row is a heading.
  rows: List<List<Text>>,
  // Copies by the same typist aren't independent, and count as one. The default is the copy's name.
  typist: Text? = none,
}

pub type SetupError =
  | no_fields
  | repeated_field_name(Text)
  | ambiguous_synonym(field: Text, spelling: Text)
  | repeated_copy_name(Text)
  | required_below_two(Int)
  | too_few_typists(found: Int, required: Int)
  | invalid_range(field: Text)
  | blank_mark(field: Text)
  | blank_ditto(field: Text)
  | ditto_is_mark(field: Text, ditto: Text)

pub SetupError is Shown {
  fn text(self) -> Text {
    match self {
      :no_fields => "the form has no fields"
      :repeated_field_name(name) => "two fields are named {name}"
      :ambiguous_synonym(field, spelling) => "{spelling} is in two of {field}'s lists of synonyms"
      :repeated_copy_name(name) => "two copies are named {name}"
      :required_below_two(required) => "it takes at least 2 copies to agree, not {required}"
      :too_few_typists(found, required) => "{required} typists have to agree, but there are {found}"
      :invalid_range(field) => "{field}'s range runs backwards, or has an end that isn't a number"
      :blank_mark(field) => "one of {field}'s marks is blank"
      :blank_ditto(field) => "one of {field}'s dittos is blank"
      :ditto_is_mark(field, ditto) => "{ditto} is both a ditto and a mark in {field}"
    }
  }
}

pub fn check_form(fields: [Field]) {
  if fields.is_empty() { fail SetupError.no_fields }
  if repeated(fields.map(field => field.name).sorted()) is some(name) {
    fail SetupError.repeated_field_name(name)
  }

  for field in fields {
    if field.ambiguous_synonym() is some(spelling) {
      fail SetupError.ambiguous_synonym(field.name, spelling)
    }

    if field.range is some(range) and not range.is_valid() {
      fail SetupError.invalid_range(field.name)
    }

    if field.is_mark("") { fail SetupError.blank_mark(field.name) }
    if field.is_ditto("") { fail SetupError.blank_ditto(field.name) }
    if field.dittos.first_where(ditto => field.is_mark(ditto)) is some(ditto) {
      fail SetupError.ditto_is_mark(field.name, ditto)
    }
  }
}

pub fn repeated_name(copies: [Transcription]) -> Text? {
  claim if result is none { copies.all_distinct(each => each.name) }

  repeated(copies.map(each => each.name).sorted())
}

// Takes names that are sorted.
fn repeated(names: [Text]) -> Text? {
  claim if result is none and names.is_sorted() { names.all_distinct(name => name) }

  for at in 1..names.size {
    if names[at] == names[at - 1] { return names[at] }
  }

  none
}
