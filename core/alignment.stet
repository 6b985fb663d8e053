// Groups the rows of all the copies into records.

import graph { UnionFind }
import ./codebook { Code }
import ./entries { Entries, Source }
import ./evidence { Evidence, bit }
import ./grouping { Grouping }
import ./likeness { differences, has_ditto_in_key }
import ./pages { Pages }
import ./pairing { Pair, pairs }

// Rows that have less evidence than this apart from their keys may be two records with one key.
const least_likeness = -8 * bit

pub fn align(entries: Entries) -> Grouping {
  claim result.group_of.size == entries.rows.size

  evidence = Evidence.new(entries)
  var grouping = Grouping.new(entries.rows.size), originals = List<List<Int>>()
  for source in entries.sources {
    originals.push(join_exact_doubles(edit grouping, entries, source))
  }

  // Every copy is compared with every other, so that no copy is the standard for the rest.
  var found = List<Pair>(), pages = Pages.new(entries)
  for longer, left in originals {
    for shorter in longer + 1..originals.size {
      between = pairs(entries, evidence, left, originals[shorter])
      pages.compare(longer, shorter, between, grouping)
      found.append(between)
    }
  }

  // Pairs can contradict each other by way of a third copy, and then the earlier ones stand.
  found = surest_first(entries, evidence, found)
  by_page = records_by_page(entries, evidence, pages, found, grouping)
  for pair in found {
    if by_page is some(records) and joins_pages(pages, records, grouping, pair) { continue }
    if may_join(entries, evidence, grouping, pair) { grouping.join(pair.right, pair.left) }
  }

  for rows in originals { join_near_doubles(edit grouping, entries, evidence, rows) }
  grouping
}

// Returns the records that there would be if no two pages shared one, or none if pages can't
// matter. These are found first, since a record that's still gathering its rows has too few
// typists.
fn records_by_page(
  entries: Entries,
  evidence: Evidence,
  pages: Pages,
  found: [Pair],
  doubles: Grouping,
) -> Grouping? {
  if not pages.may_keep_apart() { return none }

  var records = copy doubles
  for pair in found {
    is_one_page =
      pages.elsewhere(records.with_row(pair.left), records.with_row(pair.right)).is_empty()
    if is_one_page and may_join(entries, evidence, records, pair) {
      records.join(pair.right, pair.left)
    }
  }

  records
}

// Whether a pair would bring together two of those records that have to stay apart. It may do so by
// way of a copy that covers both pages.
fn joins_pages(pages: Pages, records: Grouping, grouping: Grouping, pair: Pair) -> Bool {
  grouping.with_row(pair.left).any(row => grouping.with_row(pair.right).any(other => {
    records.group_of[row] != records.group_of[other]
      and pages.keep_apart(records.with_row(row), records.with_row(other))
  }))
}

// Stronger pairs come first, except that those of a row that was typed again have to wait. One copy
// may be paired with its first typing and another with its second. If both of those pairs stood,
// each would have two typists, and the record would be agreed twice.
fn surest_first(entries: Entries, evidence: Evidence, found: [Pair]) -> List<Pair> {
  var alike = List<Pair>(), others = List<Pair>()
  for pair in found {
    if are_alike(entries, evidence, pair) { alike.push(pair) } else { others.push(pair) }
  }

  typings = count_typings(entries, alike)
  alike.sort_by_int(pair => -pair.evidence)
  alike.sort_by_int(pair => max(typings[pair.left], typings[pair.right]))
  others.sort_by_int(pair => -pair.evidence)
  alike + others
}

fn are_alike(entries: Entries, evidence: Evidence, pair: Pair) -> Bool {
  match (entries.key(pair.left), entries.key(pair.right)) {
    (some(key), some(other)) =>
      key == other and share_more_than_keys(evidence, pair.left, pair.right)
    else => pair.evidence > 0
  }
}

fn share_more_than_keys(evidence: Evidence, row: Int, other: Int) -> Bool {
  evidence.apart_from_keys(row, other) >= least_likeness
}

// For each row, counts the rows of its own copy that these pairs lead to, including itself.
fn count_typings(entries: Entries, found: [Pair]) -> List<Int> {
  var connected = UnionFind.new()
  for pair in found { _ = connected.union(Size(pair.left), Size(pair.right)) }

  labels = connected.labels(entries.rows.size)
  var typings = List<Int>()
  for source in entries.sources {
    own = labels[source.start..source.end]
    var counts = Map<Size, Int>()
    for label in own { counts.increment(label) }
    for label in own { typings.push(counts[label]) }
  }

  typings
}

// Rows that share nothing but a key or a place are joined only if their differences will be asked.
// If one of them could be outvoted, and is really another record, nobody would ever see that
// record.
fn may_join(entries: Entries, evidence: Evidence, grouping: Grouping, pair: Pair) -> Bool {
  (rows, others) = (grouping.with_row(pair.left), grouping.with_row(pair.right))
  if share_a_copy(entries, rows, others) { return false }
  if is_convincing(evidence, pair) { return true }

  entries.has_enough_typists(rows) == entries.has_enough_typists(others)
    and rows.all(row => share_more_than_keys(evidence, row, pair.left))
    and others.all(row => share_more_than_keys(evidence, row, pair.right))
}

fn is_convincing(evidence: Evidence, pair: Pair) -> Bool {
  match pair.basis {
    :evidence => share_more_than_keys(evidence, pair.left, pair.right)
    :slip_above => true
    :place_alone => false
  }
}

// Without a key, equal rows may well be two records. So may those with a ditto in the key, since
// under a skipped row it repeats another record's.
fn can_show_a_double(entries: Entries, row: Int) -> Bool {
  entries.key(row) is not none and not has_ditto_in_key(entries, row)
}

// Joins each row to an earlier one with the same key and values, and returns the other rows.
fn join_exact_doubles(edit grouping: Grouping, entries: Entries, source: Source) -> List<Int> {
  var first_with = Map<List<Code>, Int>(), originals = List<Int>()
  for row in source.start..source.end {
    values = entries.unmarked(row).values
    first = if can_show_a_double(entries, row) {
      first_with.get_or_insert(values, row)
    } else {
      row
    }

    if first == row { originals.push(row) } else { grouping.join(row, first) }
  }

  originals
}

// A row that's typed again may have a typo the second time. So one that no other copy has is joined
// to a row of its own copy that has the same key and much the same contents.
fn join_near_doubles(edit grouping: Grouping, entries: Entries, evidence: Evidence, rows: [Int]) {
  var aligned = Map<List<Code>, List<Int>>(), unmatched = Map<List<Code>, List<Int>>()
  for row in rows {
    key = entries.key(row) else continue
    edit by_key = if is_aligned(entries, grouping, row) { aligned } else { unmatched }
    by_key.get_or_insert(key, []).push(row)
  }

  for key, lone in unmatched {
    if aligned.get(key) is some(originals) {
      // If the key is on several records, it doesn't identify one, and can't show a double.
      [original] = originals else continue
      for row in lone {
        join_if_alike(edit grouping, entries, evidence, row, original)
      }
    } else if lone is [original, row] and differences(entries, row, original).size == 1 {
      // No other copy shows whether the key identifies a record, so these have to be all but equal.
      join_if_alike(edit grouping, entries, evidence, row, original)
    }
  }
}

fn join_if_alike(
  edit grouping: Grouping,
  entries: Entries,
  evidence: Evidence,
  row: Int,
  original: Int,
) {
  if not can_show_a_double(entries, row) or not can_show_a_double(entries, original) { return }
  if evidence.apart_from_keys(row, original) >= 0 { grouping.join(row, original) }
}

fn share_a_copy(entries: Entries, rows: [Size], others: [Size]) -> Bool {
  rows.any(row => others.any(other => entries.rows[row].source == entries.rows[other].source))
}

// Whether another copy has a row in this row's group.
pub fn is_aligned(entries: Entries, grouping: Grouping, row: Int) -> Bool {
  claim result == has_partner(entries, grouping, row)

  grouping.with_row(row).any(other => entries.rows[other].source != entries.rows[row].source)
}

pub spec fn has_partner(entries: Entries, grouping: Grouping, row: Int) -> Bool {
  entries.rows.get(row) is some(typed) and any other, partner in entries.rows {
    partner.source != typed.source and grouping.group_of.get(other) == grouping.group_of.get(row)
  }
}
