// Recognizes a run of answers that one row has a field later than another.

import ./codebook { Reading, blank }

// The fields from `start` up to `end`.
pub data Span { start: Size, end: Size }

pub fn Span.has(self, field: Int) -> Bool { @start <= field < @end }

pub fn Span.fields(self) -> List<Int> {
  claim every field: Int { result.has(field) == (@start <= field < @end) }

  List.filled_by(@end - @start, at => @start + at)
}

// Returns the spans in which `late` has each of `other`'s answers one field further on. A span
// goes from the first field that the slip made differ to the last, so it may include fields that
// agree by chance. It doesn't say which row is wrong, since `other` may be a field early.
pub fn late_runs(late: Reading, other: Reading) -> List<Span> {
  var runs = List<Span>(), start = 0
  for field, value in other.values {
    if late.next_values.get(field) == value { continue }

    // If it's `other` that's early, a ditto in either row stands for a value of the next field.
    if other.previous_values.get(field + 1) is some(some(early))
        and early == late.values[field + 1] {
      continue
    }

    if run_within(late, other, start, field + 1) is some(run) { runs.push(run) }
    start = field + 1
  }

  runs
}

// Returns the runs between two rows, whichever of them is the late one.
pub fn runs_between(a: Reading, b: Reading) -> List<Span> { late_runs(a, b) + late_runs(b, a) }

// Two differences could as well be two typos, unless one is the blank that a slip leaves.
fn run_within(late: Reading, other: Reading, start: Int, end: Int) -> Span? {
  var first = end, last = start, differences = 0
  for field in start..end {
    if late.values[field] == other.values[field] { continue }
    first = min(first, field)
    last = field
    differences += 1
  }

  if differences < 2 { return none }
  leaves_blank = late.values[first] == blank or other.values[last] == blank
  if differences > 2 or leaves_blank { Span { start: first, end: last + 1 } } else { none }
}

// Joins spans that overlap or touch. A typo in the middle of a run leaves two that touch.
pub fn merged(take spans: List<Span>) -> List<Span> {
  spans.sort_by(span => span.start)
  var joined = List<Span>()
  for span in spans {
    if edit joined.last() is some(last) and span.start <= last.end {
      last.end = max(last.end, span.end)
    } else {
      joined.push(span)
    }
  }

  joined
}
