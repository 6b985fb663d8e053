// Weighs how much two rows look like typings of one record, as in Fellegi and Sunter's method of
// record linkage. Evidence is in bits: each one doubles the odds that they're the same record. A
// shared surname is worth many, a shared "yes" about one, and a difference counts against.

import ./codebook { Code, Reading, blank }
import ./entries { Entries }
import ./runs { Span, late_runs }

// Evidence is kept in whole sixteenths of a bit, so that ties are exact.
pub const bit = 16

const for_typo = -1 * bit
const for_difference = -5 * bit
const for_late_run = -5 * bit

// Keys are often one or two digits, which any slip makes wholly different.
const for_different_key = -3 * bit

// `agreement[field][code]` is the evidence that two rows give by sharing that value.
pub type Evidence { entries: read Entries, agreement: List<List<Int>> }

pub fn Evidence.new(entries: Entries) -> Evidence {
  Evidence { entries, agreement: List.filled_by(entries.fields.size, at => weights(entries, at)) }
}

// A value's weight depends on how often it occurs in the copy that has the most of it.
fn weights(entries: Entries, field: Int) -> List<Int> {
  codes = entries.codebook.size(field)
  var most = List.filled(codes, 1), longest = 1
  for source in entries.sources {
    var counts = List.filled(codes, 0)
    for row in source.start..source.end {
      code = entries.unmarked(row).values[field]
      counts[code] += 1
      most[code] = max(most[code], counts[code])
    }

    longest = max(longest, source.end - source.start)
  }

  // The row itself is all but left out of the count, so that in a handful of rows, a unique value
  // is still worth something and a constant one isn't.
  var by_code = most.map(count => bits(F64(longest) / (F64(count) - 0.875)))
  by_code[blank] = 0
  by_code
}

// Returns the evidence that it takes to overcome odds of this many to one.
pub fn bits(odds: F64) -> Int {
  (odds.log2() * F64(bit)).to_int() else panic("odds are positive")
}

// Returns the evidence that it takes to single out one way of choosing so many of these rows.
pub fn bits_to_choose(chosen: Int, rows: Int) -> Int {
  var total = 0
  for at in 0..min(chosen, rows - chosen) { total += bits(F64(rows - at) / F64(at + 1)) }
  total
}

// Returns the evidence that two rows are the same record, allowing for a late run in either.
pub fn Evidence.between(self, row: Int, other: Int) -> Int {
  require 0 <= row < @entries.rows.size, 0 <= other < @entries.rows.size

  a = @entries.unmarked(row)
  b = @entries.unmarked(other)
  whole = Span { start: 0, end: a.values.size }
  @in_span(a, b, whole) + max(@gain_if_late(a, b), @gain_if_late(b, a))
}

// Returns the evidence for two rows that are known to be from the same part of the paper. A value
// that the row's neighbors have too, such as the day in a ledger, then says little however rare it
// is.
pub fn Evidence.between_neighbors(self, row: Int, other: Int) -> Int {
  neighbors = @entries.neighbors(row)
  var total = @between(row, other)
  for field, value in @entries.unmarked(row).values {
    is_local = neighbors.any(neighbor => @entries.unmarked(neighbor).values[field] == value)
    if is_local and @entries.unmarked(other).values[field] == value {
      total -= max(@agreement[field][value] - bit, 0)
    }
  }

  total
}

// Returns the evidence from the fields that aren't keys.
pub fn Evidence.apart_from_keys(self, row: Int, other: Int) -> Int {
  var total = @between(row, other)
  for at, field in @entries.fields {
    if field.is_key {
      total -= @in_field(at, @entries.unmarked(row).values[at], @entries.unmarked(other).values[at])
    }
  }

  total
}

fn Evidence.gain_if_late(self, late: Reading, other: Reading) -> Int {
  late_runs(late, other).sum(run => {
    var moved = for_late_run
    for field in run.start..run.end - 1 { moved += @agreement[field][other.values[field]] }
    max(moved - @in_span(late, other, run), 0)
  })
}

fn Evidence.in_span(self, a: Reading, b: Reading, span: Span) -> Int {
  var total = 0
  for field in span.start..span.end { total += @in_field(field, a.values[field], b.values[field]) }
  total
}

fn Evidence.in_field(self, field: Int, a: Code, b: Code) -> Int {
  if a == b { return @agreement[field][a] }

  if @entries.codebook.typo(field, a, b) is not none { return for_typo }
  if @entries.fields[field].is_key { for_different_key } else { for_difference }
}
