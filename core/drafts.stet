// A record on its way to being final: what its rows and the referee have settled so far.

import ./agreement { Agreement, is_attested, is_flawless }
import ./entries { Entries }
import ./questions { Question, question_about }
import ./rulings { Decided }

pub type Draft {
  pub readonly decided: Decided,
  pub readonly values: List<Text?>,
  pub readonly questions: List<Question>,
}
  // A value that the referee gave stands, whatever the copies say.
  claim every field, value in @values {
    if @decided.value(field) is some(ruled) { value == ruled }
  }
  // The referee is asked for as long as a value is missing, and no longer.
  claim @questions.is_empty() == (@decided is :discarded or not @values.has(none))

// Each value so far is the referee's, or else has the required typists among these rows, and is
// neither a mark nor a value that isn't allowed.
pub spec fn Draft.is_supported(self, entries: Entries, rows: [Size]) -> Bool {
  opaque
  @values.size == entries.fields.size and every field, value in @values {
    if value is some(text) {
      @decided.value(field) == text
        or (is_attested(entries, rows, field, text) and is_flawless(entries, field, text))
    }
  }
}

pub proof fn supported_in_both(draft: Draft, before: Entries, after: Entries, rows: [Size]) {
  require after.has_copies_of(before), draft.is_supported(before, rows)
  require every row in rows { identical(after.rows.get(row), before.rows.get(row)) }

  claim draft.is_supported(after, rows)

  prove every field, value in draft.values {
    if value is some(text) and is_attested(before, rows, field, text) {
      is_attested(after, rows, field, text)
    }
  }
}

// The field is open, or has the referee's value.
pub spec fn Draft.leaves_to_referee(self, field: Int) -> Bool {
  @decided.value(field) is not none or @values.get(field) is not some(some(_))
}

pub fn Draft.new(entries: Entries, rows: [Size], decided: Decided, queried: [Int]) -> Draft {
  claim identical(result.decided, decided) and result.is_supported(entries, rows)
  claim every field in queried { result.leaves_to_referee(field) }

  agreement = Agreement.of(entries, rows, queried)
  values = List.filled_by(agreement.values.size, at => decided.value(at) else agreement.values[at])
  var questions = List<Question>()
  for at, dispute in agreement.disputes {
    invariant questions.is_empty() or (decided is not :discarded and values.has(none))
    invariant not questions.is_empty() or decided is :discarded or every done in 0..at {
      every field, value in values {
        value is not none or not agreement.disputes[done].span.has(field)
      }
    }

    open = dispute.span.fields().filter(field => values[field] is none)
    if decided is :discarded or open.is_empty() { continue }
    questions.push(question_about(entries, rows, dispute.reason, open, values))
  }

  Draft { decided, values, questions }
}

// Returns the record's values once all of them are settled, unless it was discarded.
pub fn Draft.finished(self) -> List<Text>? {
  claim (result is not none) == (@decided is not :discarded and @questions.is_empty())
  claim if result is some(texts) {
    texts.size == @values.size and every field, text in texts { @values[field] == text }
  }

  if @decided is :discarded or @values.has(none) { return none }
  @values.filter_map(value => value)
}
