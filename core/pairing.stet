// Pairs the rows of two copies, from the surest matches down to the least sure. A row stays
// unpaired when in doubt, since that costs the referee a question, and a wrong pair hides a record.

import diff
import ./chains { best_chain }
import ./codebook { Code, blank }
import ./entries { Entries, EqualRows }
import ./evidence { Evidence, bit, bits, bits_to_choose }
import ./likeness { differ_only_through_dittos, differences, has_ditto_in_key }
import ./runs { runs_between }

// Two rows that seem to be the same record.
pub data Pair { left: Int, right: Int, evidence: Int, basis: Basis = :evidence }

pub type Basis =
  | evidence
  // They're at the same place, and differ only through dittos, which one slip above would explain.
  | slip_above
  // The same, but the rows above are unlike. Rows of dittos look alike from one family to the next,
  // so these may be two records.
  | place_alone

// How much evidence has to be left after allowing for all the rows that might match by chance.
const margin = 6 * bit

// Rows between the same neighbors are probably the same record, so unless their keys say otherwise,
// they're paired until the evidence against it is this strong.
const doubt_in_place = 8 * bit

// So few rows leave little room for any to match by chance.
const few_rows = 3

// How many rows of the other copy are weighed against each row that has no exact match. Those that
// share its rarest values go first. Weighing them all would take quadratic time.
const candidates_per_row = 24

// In this module, a row is known by its position in `rows`.
type Side { rows: [Int], partners: List<Int?> }

type Pairing {
  entries: read Entries,
  evidence: read Evidence,
  left: Side,
  right: Side,
  // The basis of each left row that was paired through its dittos.
  bases: Map<Int, Basis> = Map(),
}

// Takes the numbers of two copies' rows, and returns pairs of them in which no row occurs twice.
pub fn pairs(entries: Entries, evidence: Evidence, left: [Int], right: [Int]) -> List<Pair> {
  var pairing = Pairing { entries, evidence, left: Side.new(left), right: Side.new(right) }
  if entries.fields.any(field => field.is_key) {
    pairing.pair_identical_with_keys()
  } else {
    pairing.pair_identical_stretches()
  }

  pairing.pair_through_dittos([:slip_above])
  pairing.pair_by_content()
  pairing.pair_by_place()

  // Fewer rows are left to match by chance now, so less evidence will do.
  pairing.pair_by_content()
  pairing.pair_by_key_alone()
  pairing.pair_through_dittos([:slip_above, :place_alone])

  var found = List<Pair>()
  for at, partner in pairing.left.partners {
    other = partner else continue
    basis = pairing.bases.get(at) else :evidence
    found.push(Pair {
      left: left[at],
      right: right[other],
      evidence: pairing.weigh(at, other),
      basis,
    })
  }

  found
}

fn Side.new(rows: [Int]) -> Side { Side { rows, partners: List<Int?>.filled(rows.size, none) } }

fn Side.is_free(self, at: Int) -> Bool { @partners[at] is none }

fn Side.free(self) -> List<Int> {
  List.filled_by(@rows.size, at => at).filter(at => @is_free(at))
}

fn Pairing.are_free(self, left: Int, right: Int) -> Bool {
  @left.is_free(left) and @right.is_free(right)
}

fn Pairing.link(edit self, left: Int, right: Int) {
  require @are_free(left, right)

  @left.partners[left] = right
  @right.partners[right] = left
}

fn Pairing.link_all(edit self, positions: [(Int, Int)]) {
  for (left, right) in positions { @link(left, right) }
}

fn Pairing.weigh(self, left: Int, right: Int) -> Int {
  @evidence.between(@left.rows[left], @right.rows[right])
}

fn Pairing.has_same_key_and_fits(self, left: Int, right: Int) -> Bool {
  (row, other) = (@left.rows[left], @right.rows[right])
  key = @entries.key(row) else return false
  @entries.key(other) == key and @evidence.apart_from_keys(row, other) >= 0
}

fn Pairing.has_different_keys(self, left: Int, right: Int) -> Bool {
  key = @entries.key(@left.rows[left]) else return false
  @entries.key(@right.rows[right]) is some(other) and other != key
}

// Returns pairs of equal rows wherever they are, among the free rows that pass a test.
fn Pairing.identical_rows(self, is_wanted: fn(Int) -> Bool) -> List<(Int, Int)> {
  var waiting = Map<List<Code>, List<Int>>(), found = List<(Int, Int)>()
  for right, row in reverse @right.rows {
    if @right.is_free(right) and is_wanted(row) {
      waiting.get_or_insert(@entries.unmarked(row).values, []).push(right)
    }
  }

  for left, row in @left.rows {
    if not @left.is_free(left) or not is_wanted(row) { continue }
    edit equal_rows = waiting.get(@entries.unmarked(row).values) else continue
    if equal_rows.pop() is some(right) { found.push((left, right)) }
  }

  found
}

// A slip above a dittoed key can make a row equal to another record's. So of a copy's equal rows,
// the one that's in the right place goes first.
fn Pairing.pair_identical_with_keys(edit self) {
  @link_all(@identical_rows(row => @entries.key(row) is not none and not @has_rival(row)))
  for left in 1..@left.rows.size {
    right = (@left.partners[left - 1] else continue) + 1
    if @are_equal(left, right)
        and @are_free(left, right)
        and @entries.key(@left.rows[left]) is not none {
      @link(left, right)
    }
  }

  @link_all(@identical_rows(row => @entries.key(row) is not none))
}

fn Pairing.has_rival(self, row: Int) -> Bool {
  @entries.equal_rows[row] != EqualRows {} and has_ditto_in_key(@entries, row)
}

// Without a key, two equal rows can be different records, so their order has to speak for them too.
// The exception is copies that were evidently typed in different orders: most of the shorter one's
// rows are in the other, but few of them in order.
fn Pairing.pair_identical_stretches(edit self) {
  left_values = @left.rows.map(row => @entries.unmarked(row).values.list())
  right_values = @right.rows.map(row => @entries.unmarked(row).values.list())
  in_order = diff.items(left_values, right_values).filter_map(change => {
    if change is :same(left, right) { (Int(left), Int(right)) } else { none }
  })

  anywhere = @identical_rows(_ => true)
  are_mostly_shared = 2 * anywhere.size >= min(@left.rows.size, @right.rows.size)
  if are_mostly_shared and 2 * in_order.size < anywhere.size { return @link_all(anywhere) }

  // A diff also finds short stretches by chance. Those are left for pair_by_place.
  var start = 0
  for at, (left, right) in in_order {
    if in_order.get(at + 1) == (left + 1, right + 1) { continue }
    stretch = in_order[start..at + 1]
    evidence = stretch.sum(pair => @weigh(pair.0, pair.1))
    if evidence >= bits(F64(@left.rows.size)) + margin { @link_all(stretch) }
    start = at + 1
  }
}

// A slip spoils the dittos below it, down to the next value that's written out. So this works up
// from each pair and from the copies' ends, and then down from each pair and from their starts.
fn Pairing.pair_through_dittos(edit self, wanted: [Basis]) {
  for left in reverse 0..@left.rows.size {
    below = if left + 1 < @left.rows.size { @left.partners[left + 1] } else { @right.rows.size }
    right = (below else continue) - 1
    count = @count_spoiled(left, right, -1)
    @link_spoiled(left + 1 - count, right + 1 - count, count, wanted)
  }

  for left in 0..@left.rows.size {
    above = if left > 0 { @left.partners[left - 1] } else { -1 }
    right = (above else continue) + 1
    @link_spoiled(left, right, @count_spoiled(left, right, 1), wanted)
  }
}

// Counts the free rows that differ only through their dittos, going up or down from these two.
fn Pairing.count_spoiled(self, left: Int, right: Int, step: Int) -> Int {
  var count = 0
  while @left.rows.get(left + count * step) is some(row)
      and @right.rows.get(right + count * step) is some(other)
      and @are_free(left + count * step, right + count * step)
      and differ_only_through_dittos(@entries, row, other) {
    count += 1
  }

  count
}

fn Pairing.link_spoiled(edit self, left: Int, right: Int, count: Int, wanted: [Basis]) {
  if count == 0 { return }

  basis: Basis = if @are_one_slip_apart(left - 1, right - 1) { :slip_above } else { :place_alone }
  if not wanted.has(basis) { return }

  for at in 0..count {
    @link(left + at, right + at)
    @bases[left + at] = basis
  }
}

fn Pairing.are_one_slip_apart(self, left: Int, right: Int) -> Bool {
  if @is_out_of_step(left, right) { return true }

  (row, other) = (@left.rows[left], @right.rows[right])
  differences(@entries, row, other).size <= 1
    or not runs_between(@entries.unmarked(row), @entries.unmarked(other)).is_empty()
}

// Whether one copy has a row here that the other lacks.
fn Pairing.is_out_of_step(self, left: Int, right: Int) -> Bool {
  if left < 0 or right < 0 { return true }
  if @are_free(left, right) {
    return @are_equal(left - 1, right) or @are_equal(left, right - 1)
  }

  @left.partners[left] != right
}

fn Pairing.are_equal(self, left: Int, right: Int) -> Bool {
  @left.rows.get(left) is some(row)
    and @right.rows.get(right) is some(other)
    and @entries.unmarked(row).values == @entries.unmarked(other).values
}

// Pairs rows that are alike, wherever they are. A shared key lowers the evidence that's needed, but
// doesn't jump the queue, since a mistyped key is often another record's.
fn Pairing.pair_by_content(edit self) {
  (left_free, right_free) = (@left.free(), @right.free())
  if left_free.is_empty() or right_free.is_empty() { return }

  var index = Map<Clue, List<Int>>()
  for right in right_free {
    for clue in clues(@entries, @right.rows[right]) { index.get_or_insert(clue, []).push(right) }
  }

  needed = bits(F64(left_free.size) * F64(right_free.size)) + margin
  var candidates = List<Pair>()
  for left in left_free {
    for right in rows_with_rarest(clues(@entries, @left.rows[left]), index) {
      evidence = @weigh(left, right)
      if evidence >= needed or @has_same_key_and_fits(left, right) {
        candidates.push(Pair { left, right, evidence })
      }
    }
  }

  @link_best_first(candidates)
}

// Something that two typings of a record are likely to share.
type Clue = key(List<Code>) | all_but_key(List<Code>) | value(field: Int, code: Code)

fn clues(entries: Entries, row: Int) -> List<Clue> {
  var found = List<Clue>(), others = List<Code>()
  if entries.key(row) is some(key) { found.push(:key(key)) }
  for field, code in entries.unmarked(row).values {
    if code != blank { found.push(:value(field, code)) }
    if not entries.fields[field].is_key { others.push(code) }
  }

  // A row that's late from its first field shares nothing with its record except these.
  for field, code in entries.unmarked(row).next_values {
    if code != blank and code != entries.unmarked(row).values[field] {
      found.push(:value(field, code))
    }
  }

  found.push(:all_but_key(others))
  found
}

fn rows_with_rarest(row_clues: [Clue], index: Map<Clue, List<Int>>) -> List<Int> {
  var positions = row_clues.filter_map(clue => index.position(clue)), rows = List<Int>()
  positions.sort_by(at => index.value_at(at).size)
  for at in positions {
    if rows.size + index.value_at(at).size > candidates_per_row { break }
    for row in index.value_at(at) { rows.push_unique(row) }
  }

  rows
}

// A row that's equally like two others is paired with neither, nor with anything less like it.
fn Pairing.link_best_first(edit self, take candidates: List<Pair>) {
  candidates.sort_by_int(pair => -pair.evidence)
  var left_offers = Map<Int, Int>(), right_offers = Map<Int, Int>()
  for equals in candidates.chunks_by(pair => pair.evidence) {
    possible = equals.filter(pair => @are_free(pair.left, pair.right))
    for pair in possible {
      left_offers.increment(pair.left)
      right_offers.increment(pair.right)
    }

    for pair in possible {
      if left_offers[pair.left] == 1 and right_offers[pair.right] == 1 {
        @link(pair.left, pair.right)
      }
    }
  }
}

// Pairs rows in each gap that lies between the same two pairs in both copies, or at an end of both.
fn Pairing.pair_by_place(edit self) {
  var left_start = 0, right_start = 0
  while left_start < @left.rows.size {
    left_end = @left.end_of_gap(left_start)
    after = if left_end < @left.rows.size { @left.partners[left_end] } else { @right.rows.size }
    right_end = after else panic("a gap ends at a paired row")
    if left_start < left_end and @right.end_of_gap(right_start) == right_end {
      @pair_in_gap(left_start, left_end - left_start, right_start, right_end - right_start)
    }

    left_start = left_end + 1
    right_start = right_end + 1
  }
}

fn Pairing.pair_in_gap(edit self, left_start: Int, lefts: Int, right_start: Int, rights: Int) {
  within_gap = best_chain(lefts, rights, (left, right) => {
    @gain_in_place(left_start + left, right_start + right)
  })

  chain = within_gap.map(((left, right)) => (left_start + left, right_start + right))
  if max(lefts, rights) <= few_rows or @is_beyond_chance(chain, lefts, rights) { @link_all(chain) }
}

// A long gap may hold different records in each copy, as when they cover different parts of the
// paper. Some of those are alike by chance, so a chain has to outweigh all the ways to pick one.
// Its place only speaks for it if it accounts for nearly the whole gap.
fn Pairing.is_beyond_chance(self, chain: [(Int, Int)], lefts: Int, rights: Int) -> Bool {
  evidence = chain.sum(((left, right)) => @weigh_in_place(left, right))
  chance = bits_to_choose(chain.size, lefts) + bits_to_choose(chain.size, rights)
  left_over = lefts + rights - 2 * chain.size
  evidence >= chance + if left_over <= few_rows { -doubt_in_place } else { margin }
}

fn Side.end_of_gap(self, start: Int) -> Int {
  var end = start
  while end < @rows.size and @is_free(end) { end += 1 }
  end
}

fn Pairing.weigh_in_place(self, left: Int, right: Int) -> Int {
  @evidence.between_neighbors(@left.rows[left], @right.rows[right])
}

fn Pairing.gain_in_place(self, left: Int, right: Int) -> Int {
  evidence = @weigh_in_place(left, right)
  is_suspect = @has_different_keys(left, right)
    or (evidence < 0 and (@looks_doubled(@left.rows[left]) or @looks_doubled(@right.rows[right])))

  if is_suspect { evidence } else { evidence + doubt_in_place }
}

// Whether a row equals its neighbor, and has values too rare for that to be chance.
fn Pairing.looks_doubled(self, row: Int) -> Bool {
  values = @entries.unmarked(row).values
  @entries.neighbors(row).first_where(other => @entries.unmarked(other).values == values)
      is some(equal)
    and @evidence.between(row, equal) >= margin
}

// A key that each copy has just once is believed in the end, however much else differs.
fn Pairing.pair_by_key_alone(edit self) {
  right_keys = @right.by_key(@entries)
  for key, lefts in @left.by_key(@entries) {
    if lefts is [left] and right_keys.get(key) is some([right]) and @are_free(left, right) {
      @link(left, right)
    }
  }
}

fn Side.by_key(self, entries: Entries) -> Map<List<Code>, List<Int>> {
  var positions = Map<List<Code>, List<Int>>()
  for at, row in @rows {
    if entries.key(row) is some(key) { positions.get_or_insert(key, []).push(at) }
  }

  positions
}
