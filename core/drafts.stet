// A record on its way to being final: what its rows and the referee have settled so far.

import ./agreement { Agreement, is_attested }
import ./entries { Entries }
import ./questions { Question, question_about }
import ./rulings { Decided }

pub type Draft {
  pub readonly decided: Decided,
  pub readonly values: List<Text?>,
  pub readonly questions: List<Question>,
}
  // A value that the referee gave stands, whatever the copies say.
  claim every field, value in @values {
    if @decided.value(field) is some(ruled) { value == ruled }
  }

pub fn Draft.new(entries: Entries, rows: [Size], decided: Decided) -> Draft {
  claim result.values.size == entries.fields.size and identical(result.decided, decided)
  claim every field, value in result.values {
    if value is some(text) {
      decided.value(field) == text or is_attested(entries, rows, field, text)
    }
  }

  agreement = Agreement.of(entries, rows)
  values = List.filled_by(agreement.values.size, at => decided.value(at) else agreement.values[at])
  var questions = List<Question>()
  for dispute in agreement.disputes {
    open = dispute.span.fields().filter(field => values[field] is none)
    if decided is :discarded or open.is_empty() { continue }
    questions.push(question_about(entries, rows, dispute.reason, open, values))
  }

  Draft { decided, values, questions }
}

// Returns the record's values once all of them are settled, unless it was discarded.
pub fn Draft.finished(self) -> List<Text>? {
  if @decided is :discarded or @values.has(none) { return none }
  @values.filter_map(value => value)
}
