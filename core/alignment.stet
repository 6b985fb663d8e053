// Groups the rows of all the copies into records.

import ./codebook { Code }
import ./entries { Entries, Source }
import ./evidence { Evidence }
import ./grouping { Grouping }
import ./joining { surest_first }
import ./likeness { differences, has_ditto_in_key }
import ./pages { Pages }
import ./pairing { Pair, pairs }

pub fn align(entries: Entries) -> Grouping {
  claim result.group_of.size == entries.rows.size

  evidence = Evidence.new(entries)
  var grouping = Grouping.new(entries.rows.size), originals = List<List<Int>>()
  for source in entries.sources {
    originals.push(join_exact_doubles(edit grouping, entries, source))
  }

  // Every copy is compared with every other, so that no copy is the standard for the rest.
  var found = List<Pair>(), pages = Pages.new(entries)
  for longer, left in originals {
    for shorter in longer + 1..originals.size {
      between = pairs(entries, evidence, left, originals[shorter])
      pages.compare(longer, shorter, between, grouping)
      found.append(between)
    }
  }

  pages.join_records(edit grouping, evidence, surest_first(entries, evidence, found))
  for rows in originals { join_near_doubles(edit grouping, entries, evidence, rows) }
  grouping
}

// Without a key, equal rows may well be two records. So may those with a ditto in the key, since
// under a skipped row it repeats another record's.
fn can_show_a_double(entries: Entries, row: Int) -> Bool {
  entries.key(row) is not none and not has_ditto_in_key(entries, row)
}

// Joins each row to an earlier one with the same key and values, and returns the other rows.
fn join_exact_doubles(edit grouping: Grouping, entries: Entries, source: Source) -> List<Int> {
  var first_with = Map<List<Code>, Int>(), originals = List<Int>()
  for row in source.start..source.end {
    values = entries.unmarked(row).values
    first = if can_show_a_double(entries, row) {
      first_with.get_or_insert(values, row)
    } else {
      row
    }

    if first == row { originals.push(row) } else { grouping.join(row, first) }
  }

  originals
}

// A row that's typed again may have a typo the second time. So one that no other copy has is joined
// to a row of its own copy that has the same key and much the same contents.
fn join_near_doubles(edit grouping: Grouping, entries: Entries, evidence: Evidence, rows: [Int]) {
  var aligned = Map<List<Code>, List<Int>>(), unmatched = Map<List<Code>, List<Int>>()
  for row in rows {
    key = entries.key(row) else continue
    edit by_key = if is_aligned(entries, grouping, row) { aligned } else { unmatched }
    by_key.get_or_insert(key, []).push(row)
  }

  for key, lone in unmatched {
    if aligned.get(key) is some(originals) {
      // If the key is on several records, it doesn't identify one, and can't show a double.
      [original] = originals else continue
      for row in lone {
        join_if_alike(edit grouping, entries, evidence, row, original)
      }
    } else if lone is [original, row] and differences(entries, row, original).size == 1 {
      // No other copy shows whether the key identifies a record, so these have to be all but equal.
      join_if_alike(edit grouping, entries, evidence, row, original)
    }
  }
}

fn join_if_alike(
  edit grouping: Grouping,
  entries: Entries,
  evidence: Evidence,
  row: Int,
  original: Int,
) {
  if not can_show_a_double(entries, row) or not can_show_a_double(entries, original) { return }
  if evidence.apart_from_keys(row, original) >= 0 { grouping.join(row, original) }
}

// Whether another copy has a row in this row's group.
pub fn is_aligned(entries: Entries, grouping: Grouping, row: Int) -> Bool {
  claim result == has_partner(entries, grouping, row)

  grouping.with_row(row).any(other => entries.rows[other].source != entries.rows[row].source)
}

pub spec fn has_partner(entries: Entries, grouping: Grouping, row: Int) -> Bool {
  entries.rows.get(row) is some(typed) and any other, partner in entries.rows {
    partner.source != typed.source and grouping.group_of.get(other) == grouping.group_of.get(row)
  }
}
