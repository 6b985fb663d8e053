// Says what each copy got wrong, by comparing its rows with a finished record.

import ./codebook { Codebook, Reading, blank, mark }
import ./entries { Entries, RowId }
import ./runs { Span, late_runs, merged }

pub type MistakeKind =
  | skipped_row
  | doubled_row
  // A row that the referee discarded.
  | stray_row
  // A run of answers that's a field late, or a field early, counts once however long it is.
  | late_run
  | early_run
  | mistyped_key
  // An answer that was left out, and one that was typed where the paper has none.
  | left_blank
  | filled_blank
  // Two neighboring characters that were swapped.
  | transposed
  // One character that was added, left out or replaced.
  | typo
  | wrong_value
  // A mark, where the paper can be read.
  | unread

pub data Mistake {
  copy_name: Text,
  kind: MistakeKind,
  // For a skipped row, this is the record's row in another copy.
  row: RowId,
  // This is empty if the mistake is a whole row.
  fields: List<Text> = [],
}

// How many mistakes of each kind a copy has. Kinds that it has none of are left out.
pub data Tally { copy_name: Text, counts: Map<MistakeKind, Int> }

pub fn Tally.count(self, kind: MistakeKind) -> Int { @counts.get(kind) else 0 }

// Returns a tally for every copy, in order of their names.
pub fn tally(entries: Entries, mistakes: [Mistake]) -> List<Tally> {
  entries.sources.map(source => source.name).sorted().map(copy_name => {
    var counts = Map<MistakeKind, Int>()
    for kind in MistakeKind.all {
      count = mistakes.count(mistake => mistake.kind == kind and mistake.copy_name == copy_name)
      if count > 0 { counts[kind] = count }
    }

    Tally { copy_name, counts }
  })
}

// Returns the mistakes in the rows of a record that was discarded.
pub fn in_discarded(entries: Entries, rows: [Size], is_kept: fn(Int) -> Bool) -> List<Mistake> {
  rows.sorted().map(row => {
    row_mistake(
      entries,
      row,
      if has_original(entries, row, is_kept) { :doubled_row } else { :stray_row },
    )
  })
}

// Of a copy's equal rows, one is the original: one that was kept, or else the first.
fn has_original(entries: Entries, discarded: Int, is_kept: fn(Int) -> Bool) -> Bool {
  if entries.equal_rows[discarded].previous is not none { return true }

  var row = discarded
  while entries.equal_rows[row].next is some(next) {
    if is_kept(next) { return true }
    row = next
  }

  false
}

// Returns the mistakes in the rows of a finished record. The codebook is a copy of the entries'
// own, since a ruling may have brought in a value that nobody typed. `values_above` takes a row and
// a field, and returns what's settled there in each record that a ditto may have referred to.
pub fn in_finished(
  entries: Entries,
  edit codebook: Codebook,
  rows: [Size],
  values: [Text],
  values_above: fn(Int, Int) -> List<Text?>,
) -> List<Mistake> {
  correct = codebook.read(values)
  var found = List<Mistake>()
  for at, source in entries.sources {
    own = rows.filter(row => entries.rows[row].source == at).sorted()
    if own.is_empty() {
      found.push(Mistake { copy_name: source.name, kind: :skipped_row, row: entries.ids(rows)[0] })
    }

    // A slip that was doubled along with its row is still one slip.
    var seen = Set<(MistakeKind, Span, List<Size>)>()
    for row in own {
      if row != own[0] { found.push(row_mistake(entries, row, :doubled_row)) }
      reading = as_meant(entries, edit codebook, row, values, correct, values_above)
      for (kind, span) in slips(entries, codebook, reading, correct) {
        // If the referee can't read a field either, nothing that was typed in it is wrong.
        legible = span.fields().filter(field => correct.values[field] != mark)
        typed = legible.map(field => reading.values[field])
        if typed == legible.map(field => correct.values[field]) { continue }
        if not seen.add((kind, span, typed)) { continue }

        fields = legible.map(field => entries.fields[field].name)
        found.push(Mistake { ..row_mistake(entries, row, kind), fields })
      }
    }
  }

  found
}

// Reads a row with the right value for each ditto that may be true of the paper. If such a ditto
// had another value, the fault is further up, as a typo or a skipped row, and is charged there.
fn as_meant(
  entries: Entries,
  edit codebook: Codebook,
  row: Int,
  values: [Text],
  correct: Reading,
  values_above: fn(Int, Int) -> List<Text?>,
) -> Reading {
  typed = entries.rows[row]
  if typed.reading.values == correct.values { return typed.reading }

  var above = typed.cells
  for field, right in correct.values {
    if entries.fields[field].dittos.is_empty() { continue }
    may_be_true = values_above(row, field).any(value => {
      text = value else return true
      [right, mark].has(codebook.code(field, text))
    })

    if may_be_true { above[field] = values[field] }
  }

  entries.reading_under(row, above, edit codebook)
}

fn row_mistake(entries: Entries, row: Int, kind: MistakeKind) -> Mistake {
  id = entries.id(row)
  Mistake { copy_name: id.copy_name, kind, row: id }
}

fn slips(
  entries: Entries,
  codebook: Codebook,
  typed: Reading,
  correct: Reading,
) -> List<(MistakeKind, Span)> {
  var found = shifted_runs(typed, correct)
  for field, value in typed.values {
    right = correct.values[field]
    if value == right or found.any(((_, span)) => span.has(field)) { continue }

    kind: MistakeKind = if value == mark {
      :unread
    } else if entries.fields[field].is_key {
      :mistyped_key
    } else if value == blank {
      :left_blank
    } else if right == blank {
      :filled_blank
    } else {
      match codebook.typo(field, value, right) {
        some(:transposed) => :transposed
        some(:one_character) => :typo
        none => :wrong_value
      }
    }

    found.push((kind, Span { start: field, end: field + 1 }))
  }

  found.sorted_by(((_, span)) => span.start)
}

// Answers that alternate can look both late and early. The one that explains more fields wins.
fn shifted_runs(typed: Reading, correct: Reading) -> List<(MistakeKind, Span)> {
  (late, early) = (late_runs(typed, correct), late_runs(correct, typed))
  merged(late + early).map(span => {
    is_late = fields_within(late, span) >= fields_within(early, span)
    (if is_late { MistakeKind.late_run } else { :early_run }, span)
  })
}

fn fields_within(runs: [Span], span: Span) -> Int {
  runs.sum(run => if span.has(run.start) { run.end - run.start } else { 0 })
}
