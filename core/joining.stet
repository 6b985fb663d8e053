// Turns the pairs between each two copies into groups of all the copies' rows.

import graph { UnionFind }
import ./entries { Entries }
import ./evidence { Evidence, bit }
import ./grouping { Grouping }
import ./pairing { Pair }

// Rows that have less evidence than this apart from their keys may be two records with one key.
const least_likeness = -8 * bit

// Pairs can contradict each other by way of a third copy, and then the earlier ones stand.
// `is_barred` can also keep a pair's two groups apart, going by their rows so far.
pub fn join_pairs(
  edit grouping: Grouping,
  entries: Entries,
  evidence: Evidence,
  found: [Pair],
  is_barred: fn([Size], [Size]) -> Bool,
) {
  claim grouping.group_of.size == old grouping.group_of.size

  for pair in found {
    if is_barred(grouping.with_row(pair.left), grouping.with_row(pair.right)) { continue }
    if may_join(entries, evidence, grouping, pair) { grouping.join(pair.right, pair.left) }
  }
}

// Stronger pairs come first, except that those of a row that was typed again have to wait. One copy
// may be paired with its first typing and another with its second. If both of those pairs stood,
// each would have two typists, and the record would be agreed twice.
pub fn surest_first(entries: Entries, evidence: Evidence, found: [Pair]) -> List<Pair> {
  var alike = List<Pair>(), others = List<Pair>()
  for pair in found {
    if are_alike(entries, evidence, pair) { alike.push(pair) } else { others.push(pair) }
  }

  typings = count_typings(entries, alike)
  alike.sort_by_int(pair => -pair.evidence)
  alike.sort_by_int(pair => max(typings[pair.left], typings[pair.right]))
  others.sort_by_int(pair => -pair.evidence)
  alike + others
}

fn are_alike(entries: Entries, evidence: Evidence, pair: Pair) -> Bool {
  match (entries.key(pair.left), entries.key(pair.right)) {
    (some(key), some(other)) =>
      key == other and share_more_than_keys(evidence, pair.left, pair.right)
    else => pair.evidence > 0
  }
}

fn share_more_than_keys(evidence: Evidence, row: Int, other: Int) -> Bool {
  evidence.apart_from_keys(row, other) >= least_likeness
}

// For each row, counts the rows of its own copy that these pairs lead to, including itself.
fn count_typings(entries: Entries, found: [Pair]) -> List<Int> {
  var connected = UnionFind.new()
  for pair in found { _ = connected.union(Size(pair.left), Size(pair.right)) }

  labels = connected.labels(entries.rows.size)
  var typings = List<Int>()
  for source in entries.sources {
    own = labels[source.start..source.end]
    var counts = Map<Size, Int>()
    for label in own { counts.increment(label) }
    for label in own { typings.push(counts[label]) }
  }

  typings
}

// Rows that share nothing but a key or a place are joined only if their differences will be asked.
// If one of them could be outvoted, and is really another record, nobody would ever see that
// record.
fn may_join(entries: Entries, evidence: Evidence, grouping: Grouping, pair: Pair) -> Bool {
  (rows, others) = (grouping.with_row(pair.left), grouping.with_row(pair.right))
  if share_a_copy(entries, rows, others) { return false }
  if is_convincing(evidence, pair) { return true }

  entries.has_enough_typists(rows) == entries.has_enough_typists(others)
    and rows.all(row => share_more_than_keys(evidence, row, pair.left))
    and others.all(row => share_more_than_keys(evidence, row, pair.right))
}

fn is_convincing(evidence: Evidence, pair: Pair) -> Bool {
  match pair.basis {
    :evidence => share_more_than_keys(evidence, pair.left, pair.right)
    :slip_above => true
    :place_alone => false
  }
}

fn share_a_copy(entries: Entries, rows: [Size], others: [Size]) -> Bool {
  rows.any(row => others.any(other => entries.rows[row].source == entries.rows[other].source))
}
