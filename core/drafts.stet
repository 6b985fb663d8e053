// A record on its way to being final.

import ./agreement { Agreement, is_attested }
import ./entries { Entries }
import ./questions { Question, question_about }

pub type Draft { pub readonly values: List<Text?>, pub readonly questions: List<Question> }

pub fn Draft.new(entries: Entries, rows: [Size]) -> Draft {
  claim every field, value in result.values {
    if value is some(text) { is_attested(entries, rows, field, text) }
  }

  agreement = Agreement.of(entries, rows)
  questions = agreement.disputes.map(dispute => {
    question_about(entries, rows, dispute.reason, dispute.span.fields(), agreement.values)
  })

  Draft { values: agreement.values, questions }
}

// Returns the record's values, once all of them are settled.
pub fn Draft.finished(self) -> List<Text>? {
  if @values.has(none) { none } else { @values.filter_map(value => value) }
}
