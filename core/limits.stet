// Says which values a field allows.

import unicode
import ./fields { Field, Meaning }
import ./numbers { Range }

// Why a value is doubtful, however many typists agree on it.
pub type Flaw = mark | not_allowed

// A field's limits, with its rules and synonyms already applied to them.
pub type Limits { blank: Text, needs_answer: Bool, listed: Set<Text>, range: Range? }

pub fn Limits.of(field: Field) -> Limits {
  // Synonyms are compared by just one of their spellings, which may not be the number among them.
  numbers = field.synonyms.flat_map(spellings => spellings.filter(spelling => {
    field.range is some(range) and range.has(field.without_ignored(spelling))
  }))

  Limits {
    blank: field.comparable(""),
    needs_answer: field.needs_answer,
    listed: Set.of((field.allows + numbers).map(value => field.comparable(value))),
    range: field.range,
  }
}

// It goes by a value's meaning, so values that agree get the same answer.
pub fn Limits.flaw(self, meaning: Meaning) -> Flaw? {
  match meaning {
    :illegible => :mark
    :text(text) => if @allow(text) { none } else { :not_allowed }
  }
}

fn Limits.allow(self, text: Str) -> Bool {
  if text == @blank or unicode.trim(text).is_empty() { return not @needs_answer }

  match @range {
    some(range) => @listed.has(text) or range.has(text)
    none => @listed.has(text) or @listed.is_empty()
  }
}

// Says whether a cell is one of the field's marks, or isn't allowed there. It remembers nothing.
pub spec fn flaw_in(field: Field, typed: Str) -> Flaw? {
  Limits.of(field).flaw(field.meaning(typed))
}
