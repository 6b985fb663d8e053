// Pairs the rows of two copies, from the surest matches down to the least sure. A row stays
// unpaired when in doubt, since that costs the referee a question, and a wrong pair hides a record.

import diff
import ./chains { best_chain }
import ./codebook { Code, blank }
import ./entries { Entries, EqualRows }
import ./evidence { Evidence, bit, bits, bits_to_choose }
import ./likeness { are_one_slip_apart, differ_only_through_dittos, has_ditto_in_key }

// The numbers of two rows that seem to be the same record.
pub data Pair { left: Int, right: Int, evidence: Int, basis: Basis }

// Why two rows were paired, from the surest reason to the least sure.
pub type Basis =
  | evidence
  // They're at the same place, and differ only through dittos, which one slip above would explain.
  | slip_above
  // The same, but the rows above are unlike. Rows of dittos look alike from one family to the next,
  // so these may be two records.
  | place_alone

// How much evidence has to be left after allowing for all the rows that might match by chance.
const margin = 6 * bit

// Rows between the same neighbors are probably the same record, so unless their keys say otherwise,
// they're paired until the evidence against it is this strong.
const doubt_in_place = 8 * bit

// So few rows leave little room for any to match by chance.
const few_rows = 3

// How many rows of the other copy are weighed against each row that has no exact match. Those that
// share its rarest values go first. Weighing them all would take quadratic time.
const candidates_per_row = 24

// In this module, `left` and `right` are positions in a side's `rows`, except in a `Pair`.
type Side { rows: [Int], partners: List<Partner?> }

type Partner { at: Int, basis: Basis }

// The positions of two rows that may be paired.
type Candidate { left: Int, right: Int, evidence: Int }

// Rows that follow one another in both copies, starting at these positions.
type Stretch { left: Int, right: Int, size: Int }

type Pairing { entries: read Entries, evidence: read Evidence, left: Side, right: Side }

// Takes the numbers of two copies' rows, and returns pairs of them in which no row occurs twice.
pub fn pairs(entries: Entries, evidence: Evidence, left: [Int], right: [Int]) -> List<Pair> {
  var pairing = Pairing { entries, evidence, left: Side.new(left), right: Side.new(right) }
  if entries.fields.any(field => field.is_key) {
    pairing.pair_identical_with_keys()
  } else {
    pairing.pair_identical_stretches()
  }

  pairing.pair_through_dittos(least_sure: :slip_above)
  pairing.pair_by_content()
  pairing.pair_by_place()

  // Fewer rows are left to match by chance now, so less evidence will do.
  pairing.pair_by_content()
  pairing.pair_by_key_alone()
  pairing.pair_through_dittos(least_sure: :place_alone)

  var found = List<Pair>()
  for at, partner in pairing.left.partners {
    Partner { at: other, basis } = partner else continue
    found.push(Pair {
      left: left[at],
      right: right[other],
      evidence: pairing.weigh(at, other),
      basis,
    })
  }

  found
}

fn Side.new(rows: [Int]) -> Side {
  Side { rows, partners: List<Partner?>.filled(rows.size, none) }
}

fn Side.is_free(self, at: Int) -> Bool { @partners[at] is none }

fn Side.partner(self, at: Int) -> Int? { @partners[at]?.at }

fn Side.free(self) -> List<Int> {
  List.filled_by(@rows.size, at => at).filter(at => @is_free(at))
}

fn Pairing.are_free(self, left: Int, right: Int) -> Bool {
  @left.is_free(left) and @right.is_free(right)
}

fn Pairing.link(edit self, left: Int, right: Int, basis: Basis = :evidence) {
  require @are_free(left, right)

  @left.partners[left] = Partner { at: right, basis }
  @right.partners[right] = Partner { at: left, basis }
}

// Returns the right position that's level with a left one, if that's paired or is the copy's end.
fn Pairing.level_with(self, left: Int) -> Int? {
  if left == @left.rows.size { @right.rows.size } else { @left.partner(left) }
}

// The same, if the row before it is paired or it's the copy's start.
fn Pairing.level_from_above(self, left: Int) -> Int? {
  if left == 0 { 0 } else { (try @left.partner(left - 1)) + 1 }
}

fn Pairing.link_all(edit self, positions: [(Int, Int)]) {
  for (left, right) in positions { @link(left, right) }
}

fn Pairing.weigh(self, left: Int, right: Int) -> Int {
  @evidence.between(@left.rows[left], @right.rows[right])
}

fn Pairing.has_same_key_and_fits(self, left: Int, right: Int) -> Bool {
  (row, other) = (@left.rows[left], @right.rows[right])
  key = @entries.key(row) else return false
  @entries.key(other) == key and @evidence.apart_from_keys(row, other) >= 0
}

fn Pairing.has_different_keys(self, left: Int, right: Int) -> Bool {
  key = @entries.key(@left.rows[left]) else return false
  @entries.key(@right.rows[right]) is some(other) and other != key
}

// Returns pairs of equal rows wherever they are, among the free rows that pass a test.
fn Pairing.identical_rows(self, is_wanted: fn(Int) -> Bool) -> List<(Int, Int)> {
  var waiting = Map<List<Code>, List<Int>>(), found = List<(Int, Int)>()
  for right, row in reverse @right.rows {
    if @right.is_free(right) and is_wanted(row) {
      waiting.get_or_insert(@entries.unmarked(row).values, []).push(right)
    }
  }

  for left, row in @left.rows {
    if not @left.is_free(left) or not is_wanted(row) { continue }
    edit equal_rows = waiting.get(@entries.unmarked(row).values) else continue
    if equal_rows.pop() is some(right) { found.push((left, right)) }
  }

  found
}

// A slip above a dittoed key can make a row equal to another record's. So of a copy's equal rows,
// the one that's in the right place goes first.
fn Pairing.pair_identical_with_keys(edit self) {
  @link_all(@identical_rows(row => @entries.key(row) is not none and not @has_rival(row)))
  for left in 1..@left.rows.size {
    right = @level_from_above(left) else continue
    if right < @right.rows.size
        and @are_equal(left, right)
        and @are_free(left, right)
        and @entries.key(@left.rows[left]) is not none {
      @link(left, right)
    }
  }

  @link_all(@identical_rows(row => @entries.key(row) is not none))
}

fn Pairing.has_rival(self, row: Int) -> Bool {
  @entries.equal_rows[row] != EqualRows {} and has_ditto_in_key(@entries, row)
}

// Without a key, two equal rows can be different records, so their order has to speak for them too.
// The exception is copies that were evidently typed in different orders: most of the shorter one's
// rows are in the other, but few of them in order.
fn Pairing.pair_identical_stretches(edit self) {
  left_values = @left.rows.map(row => @entries.unmarked(row).values.list())
  right_values = @right.rows.map(row => @entries.unmarked(row).values.list())
  in_order = diff.items(left_values, right_values).filter_map(change => {
    if change is :same(left, right) { (Int(left), Int(right)) } else { none }
  })

  anywhere = @identical_rows(_ => true)
  are_mostly_shared = 2 * anywhere.size >= min(@left.rows.size, @right.rows.size)
  if are_mostly_shared and 2 * in_order.size < anywhere.size { return @link_all(anywhere) }

  // A diff also finds short stretches by chance. Those are left for pair_by_place.
  var start = 0
  for at, (left, right) in in_order {
    if in_order.get(at + 1) == (left + 1, right + 1) { continue }
    stretch = in_order[start..at + 1]
    evidence = stretch.sum(pair => @weigh(pair.0, pair.1))
    if evidence >= bits(F64(@left.rows.size)) + margin { @link_all(stretch) }
    start = at + 1
  }
}

// A slip spoils the dittos below it, down to the next value that's written out. So this works up
// from each pair and from the copies' ends, and then down from each pair and from their starts.
fn Pairing.pair_through_dittos(edit self, least_sure: Basis) {
  for left in reverse 1..=@left.rows.size {
    right = @level_with(left) else continue
    if @spoiled_before(left, right) is some(stretch) { @link_spoiled(stretch, least_sure) }
  }

  for left in 0..@left.rows.size {
    right = @level_from_above(left) else continue
    if @spoiled_from(left, right) is some(stretch) { @link_spoiled(stretch, least_sure) }
  }
}

fn Pairing.spoiled_before(self, left: Int, right: Int) -> Stretch? {
  var size = 0
  while size < min(left, right) and @are_spoiled(left - size - 1, right - size - 1) { size += 1 }
  if size == 0 { none } else { Stretch { left: left - size, right: right - size, size } }
}

fn Pairing.spoiled_from(self, left: Int, right: Int) -> Stretch? {
  room = min(@left.rows.size - left, @right.rows.size - right)
  var size = 0
  while size < room and @are_spoiled(left + size, right + size) { size += 1 }
  if size == 0 { none } else { Stretch { left, right, size } }
}

fn Pairing.are_spoiled(self, left: Int, right: Int) -> Bool {
  @are_free(left, right)
    and differ_only_through_dittos(@entries, @left.rows[left], @right.rows[right])
}

fn Pairing.link_spoiled(edit self, stretch: Stretch, least_sure: Basis) {
  basis: Basis = if @is_under_one_slip(stretch) { :slip_above } else { :place_alone }
  if Int(basis) > Int(least_sure) { return }

  for at in 0..stretch.size { @link(stretch.left + at, stretch.right + at, basis) }
}

fn Pairing.is_under_one_slip(self, stretch: Stretch) -> Bool {
  // A copy that starts here has skipped the row that its dittos repeat.
  if stretch.left == 0 or stretch.right == 0 { return true }

  (left, right) = (stretch.left - 1, stretch.right - 1)
  @is_out_of_step(left, right) or are_one_slip_apart(@entries, @left.rows[left], @right.rows[right])
}

// Whether one copy has a row here that the other lacks.
fn Pairing.is_out_of_step(self, left: Int, right: Int) -> Bool {
  if not @are_free(left, right) { return @left.partner(left) != right }

  (left > 0 and @are_equal(left - 1, right)) or (right > 0 and @are_equal(left, right - 1))
}

fn Pairing.are_equal(self, left: Int, right: Int) -> Bool {
  @entries.unmarked(@left.rows[left]).values == @entries.unmarked(@right.rows[right]).values
}

// Pairs rows that are alike, wherever they are. A shared key lowers the evidence that's needed, but
// doesn't jump the queue, since a mistyped key is often another record's.
fn Pairing.pair_by_content(edit self) {
  (left_free, right_free) = (@left.free(), @right.free())
  if left_free.is_empty() or right_free.is_empty() { return }

  var index = Map<Clue, List<Int>>()
  for right in right_free {
    for clue in clues(@entries, @right.rows[right]) { index.get_or_insert(clue, []).push(right) }
  }

  needed = bits(F64(left_free.size) * F64(right_free.size)) + margin
  var candidates = List<Candidate>()
  for left in left_free {
    for right in rows_with_rarest(clues(@entries, @left.rows[left]), index) {
      evidence = @weigh(left, right)
      if evidence >= needed or @has_same_key_and_fits(left, right) {
        candidates.push(Candidate { left, right, evidence })
      }
    }
  }

  @link_best_first(candidates)
}

// Something that two typings of a record are likely to share.
type Clue = key(List<Code>) | all_but_key(List<Code>) | value(field: Int, code: Code)

fn clues(entries: Entries, row: Int) -> List<Clue> {
  var found = List<Clue>(), others = List<Code>()
  if entries.key(row) is some(key) { found.push(:key(key)) }
  for field, code in entries.unmarked(row).values {
    if code != blank { found.push(:value(field, code)) }
    if not entries.fields[field].is_key { others.push(code) }
  }

  // A row that's late from its first field shares nothing with its record except these.
  for field, code in entries.unmarked(row).next_values {
    if code != blank and code != entries.unmarked(row).values[field] {
      found.push(:value(field, code))
    }
  }

  found.push(:all_but_key(others))
  found
}

fn rows_with_rarest(row_clues: [Clue], index: Map<Clue, List<Int>>) -> List<Int> {
  var positions = row_clues.filter_map(clue => index.position(clue)), rows = List<Int>()
  positions.sort_by(at => index.value_at(at).size)
  for at in positions {
    if rows.size + index.value_at(at).size > candidates_per_row { break }
    for row in index.value_at(at) { rows.push_unique(row) }
  }

  rows
}

// A row that's equally like two others is paired with neither, nor with anything less like it.
fn Pairing.link_best_first(edit self, take candidates: List<Candidate>) {
  candidates.sort_by_int(pair => -pair.evidence)
  var left_offers = Map<Int, Int>(), right_offers = Map<Int, Int>()
  for equals in candidates.chunks_by(pair => pair.evidence) {
    possible = equals.filter(pair => @are_free(pair.left, pair.right))
    for pair in possible {
      left_offers.increment(pair.left)
      right_offers.increment(pair.right)
    }

    for pair in possible {
      if left_offers[pair.left] == 1 and right_offers[pair.right] == 1 {
        @link(pair.left, pair.right)
      }
    }
  }
}

// Pairs rows in each gap that lies between the same two pairs in both copies, or at an end of both.
fn Pairing.pair_by_place(edit self) {
  var left_start = 0, right_start = 0
  while left_start < @left.rows.size {
    left_end = @left.end_of_gap(left_start)
    right_end = @level_with(left_end) else panic("a gap ends at a paired row")
    if left_start < left_end and @right.end_of_gap(right_start) == right_end {
      @pair_in_gap(left_start, left_end - left_start, right_start, right_end - right_start)
    }

    left_start = left_end + 1
    right_start = right_end + 1
  }
}

fn Pairing.pair_in_gap(edit self, left_start: Int, lefts: Int, right_start: Int, rights: Int) {
  within_gap = best_chain(lefts, rights, (left, right) => {
    @gain_in_place(left_start + left, right_start + right)
  })

  chain = within_gap.map(((left, right)) => (left_start + left, right_start + right))
  if max(lefts, rights) <= few_rows or @is_beyond_chance(chain, lefts, rights) { @link_all(chain) }
}

// A long gap may hold different records in each copy, as when they cover different parts of the
// paper. Some of those are alike by chance, so a chain has to outweigh all the ways to pick one.
// Its place only speaks for it if it accounts for nearly the whole gap.
fn Pairing.is_beyond_chance(self, chain: [(Int, Int)], lefts: Int, rights: Int) -> Bool {
  evidence = chain.sum(((left, right)) => @weigh_in_place(left, right))
  chance = bits_to_choose(chain.size, lefts) + bits_to_choose(chain.size, rights)
  left_over = lefts + rights - 2 * chain.size
  evidence >= chance + if left_over <= few_rows { -doubt_in_place } else { margin }
}

fn Side.end_of_gap(self, start: Int) -> Int {
  var end = start
  while end < @rows.size and @is_free(end) { end += 1 }
  end
}

fn Pairing.weigh_in_place(self, left: Int, right: Int) -> Int {
  @evidence.between_neighbors(@left.rows[left], @right.rows[right])
}

fn Pairing.gain_in_place(self, left: Int, right: Int) -> Int {
  evidence = @weigh_in_place(left, right)
  is_suspect = @has_different_keys(left, right)
    or (evidence < 0 and (@looks_doubled(@left.rows[left]) or @looks_doubled(@right.rows[right])))

  if is_suspect { evidence } else { evidence + doubt_in_place }
}

// Whether a row equals its neighbor, and has values too rare for that to be chance.
fn Pairing.looks_doubled(self, row: Int) -> Bool {
  values = @entries.unmarked(row).values
  @entries.neighbors(row).first_where(other => @entries.unmarked(other).values == values)
      is some(equal)
    and @evidence.between(row, equal) >= margin
}

// A key that each copy has just once is believed in the end, however much else differs.
fn Pairing.pair_by_key_alone(edit self) {
  right_keys = @right.by_key(@entries)
  for key, lefts in @left.by_key(@entries) {
    if lefts is [left] and right_keys.get(key) is some([right]) and @are_free(left, right) {
      @link(left, right)
    }
  }
}

fn Side.by_key(self, entries: Entries) -> Map<List<Code>, List<Int>> {
  var positions = Map<List<Code>, List<Int>>()
  for at, row in @rows {
    if entries.key(row) is some(key) { positions.get_or_insert(key, []).push(at) }
  }

  positions
}
