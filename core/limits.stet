// Says which values a field allows.

import unicode
import ./fields { Field }
import ./numbers { Range }

// A field's limits, with its rules and synonyms already applied to them.
pub type Limits { blank: Text, needs_answer: Bool, listed: Set<Text>, range: Range? }

pub fn Limits.of(field: Field) -> Limits {
  // Synonyms are compared by just one of their spellings, which may not be the number among them.
  numbers = field.synonyms.flat_map(spellings => spellings.filter(spelling => {
    field.range is some(range) and range.has(field.without_ignored(spelling))
  }))

  Limits {
    blank: field.comparable(""),
    needs_answer: field.needs_answer,
    listed: Set.of((field.allows + numbers).map(value => field.comparable(value))),
    range: field.range,
  }
}

// Takes the text by which a value is compared, so values that agree get the same answer.
pub fn Limits.allow(self, text: Str) -> Bool {
  if text == @blank or unicode.trim(text).is_empty() { return not @needs_answer }

  match @range {
    some(range) => @listed.has(text) or range.has(text)
    none => @listed.has(text) or @listed.is_empty()
  }
}
