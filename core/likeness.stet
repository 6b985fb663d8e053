// Compares rows field by field for aligning, which reads a mark in a key as a blank.

import ./entries { Entries }
import ./runs { runs_between }

// Returns the fields in which two rows differ.
pub fn differences(entries: Entries, row: Int, other: Int) -> List<Int> {
  var found = List<Int>()
  for field, value in entries.unmarked(row).values {
    if value != entries.unmarked(other).values[field] { found.push(field) }
  }

  found
}

// Whether two rows differ in at most one field, or else by a run.
pub fn are_one_slip_apart(entries: Entries, row: Int, other: Int) -> Bool {
  differences(entries, row, other).size <= 1
    or not runs_between(entries.unmarked(row), entries.unmarked(other)).is_empty()
}

// Whether two rows differ, but only in fields where at least one of them has a ditto.
pub fn differ_only_through_dittos(entries: Entries, row: Int, other: Int) -> Bool {
  fields = differences(entries, row, other)
  not fields.is_empty()
    and fields.all(
      field => entries.rows[row].has_ditto(field) or entries.rows[other].has_ditto(field)
    )
}

// A slip above such a row can make it equal to another record's.
pub fn has_ditto_in_key(entries: Entries, row: Int) -> Bool {
  entries.rows[row].dittos.any(ditto => entries.fields[ditto.field].is_key)
}
