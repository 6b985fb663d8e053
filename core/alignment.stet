// Groups the rows of all the copies into records.

import ./codebook { Code }
import ./entries { Entries, Source }
import ./evidence { Evidence }
import ./grouping { Grouping }
import ./pairing { Pair, pairs }

pub fn align(entries: Entries) -> Grouping {
  claim result.group_of.size == entries.rows.size

  evidence = Evidence.new(entries)
  var grouping = Grouping.new(entries.rows.size), originals = List<List<Int>>()
  for source in entries.sources {
    originals.push(join_exact_doubles(edit grouping, entries, source))
  }

  // Every copy is compared with every other, so that no copy is the standard for the rest.
  var found = List<Pair>()
  for at, left in originals {
    for right in originals[at + 1..] { found.append(pairs(entries, evidence, left, right)) }
  }

  // Pairs can contradict each other by way of a third copy, and then the stronger ones stand.
  found.sort_by_int(pair => -pair.evidence)
  for pair in found {
    if not share_a_copy(entries, grouping.with_row(pair.left), grouping.with_row(pair.right)) {
      grouping.join(pair.right, pair.left)
    }
  }

  for rows in originals { join_near_doubles(edit grouping, entries, evidence, rows) }
  grouping
}

// Joins each row to an earlier one with the same key and values, and returns the other rows.
// Without a key, equal rows may well be two records, so they're left apart.
fn join_exact_doubles(edit grouping: Grouping, entries: Entries, source: Source) -> List<Int> {
  var first_with = Map<List<Code>, Int>(), originals = List<Int>()
  for row in source.start..source.end {
    has_key = entries.key(row) is not none
    first = if has_key { first_with.get_or_insert(entries.values(row), row) } else { row }
    if first == row { originals.push(row) } else { grouping.join(row, first) }
  }

  originals
}

// A row that's typed again may have a typo the second time. So one that no other copy has is joined
// to a row of its own copy that has the same key and much the same contents.
fn join_near_doubles(edit grouping: Grouping, entries: Entries, evidence: Evidence, rows: [Int]) {
  var aligned = Map<List<Code>, List<Int>>(), unmatched = List<(Int, List<Code>)>()
  for row in rows {
    key = entries.key(row) else continue
    if is_aligned(entries, grouping, row) {
      aligned.get_or_insert(key, []).push(row)
    } else {
      unmatched.push((row, key))
    }
  }

  for (row, key) in unmatched {
    // If the key is on several records, it doesn't identify one, and can't show a double.
    if aligned.get(key) is some([original]) and evidence.apart_from_keys(row, original) >= 0 {
      grouping.join(row, original)
    }
  }
}

fn share_a_copy(entries: Entries, rows: [Size], others: [Size]) -> Bool {
  rows.any(row => others.any(other => entries.rows[row].source == entries.rows[other].source))
}

// Whether another copy has a row in this row's group.
pub fn is_aligned(entries: Entries, grouping: Grouping, row: Int) -> Bool {
  claim result == has_partner(entries, grouping, row)

  grouping.with_row(row).any(other => entries.rows[other].source != entries.rows[row].source)
}

pub spec fn has_partner(entries: Entries, grouping: Grouping, row: Int) -> Bool {
  entries.rows.get(row) is some(typed) and any other, partner in entries.rows {
    partner.source != typed.source and grouping.group_of.get(other) == grouping.group_of.get(row)
  }
}

// Returns the groups that have rows, in an order that suits every copy. Where the copies disagree
// about the order, the first one prevails.
pub fn in_paper_order(entries: Entries, grouping: Grouping) -> List<Size> {
  var order = List<Size>(), is_listed = List.filled(grouping.members.size, false)
  var next_rows = entries.sources.map(source => Int(source.start))
  loop {
    // This has each copy's first group that isn't listed yet.
    var heads = List<Size?>()
    for at, source in entries.sources {
      edit row = next_rows[at]
      while row < source.end and is_listed[grouping.group_of[row]] { row += 1 }
      heads.push(if row < source.end { grouping.group_of[row] } else { none })
    }

    waiting = heads.filter_map(head => head)
    ready = waiting.first_where(group => {
      grouping.members[group].all(row => heads[entries.rows[row].source] == group)
    })

    group = ready else waiting.first() else return order
    order.push(group)
    is_listed[group] = true
  }
}
