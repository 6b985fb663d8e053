// Tells apart copies that are different pages of the paper, and keeps their records apart, since
// those may be alike by chance.

import ./agreement { leading_value }
import ./codebook { Code }
import ./entries { Entries }
import ./evidence { Evidence }
import ./grouping { Grouping }
import ./joining { join_pairs }
import ./pairing { Pair }

// The positions of each two copies that are different pages, both ways round.
pub type Pages { entries: read Entries, different: Set<(Size, Size)> }

pub fn Pages.new(entries: Entries) -> Pages { Pages { entries, different: Set() } }

// Takes two copies, the pairs between them, and a grouping that has only joined their doubles.
pub fn Pages.compare(edit self, longer: Size, shorter: Size, found: [Pair], doubles: Grouping) {
  // Any two pages may end in rows of dittos that look alike.
  telling = found.filter(pair => pair.basis != :place_alone)
  aligned = telling.sum(pair => doubles.with_row(pair.right).size)
  if 2 * aligned < @entries.sources[shorter].end - @entries.sources[shorter].start {
    @different.extend([(longer, shorter), (shorter, longer)])
  }
}

// Joins the pairs, in their order, except those that would mix up records on different pages.
pub fn Pages.join_records(self, edit grouping: Grouping, evidence: Evidence, found: [Pair]) {
  claim grouping.group_of.size == old grouping.group_of.size

  if not @may_keep_apart() {
    return join_pairs(edit grouping, @entries, evidence, found, (_, _) => false)
  }

  // Each page's own records are found first, since one that's still gathering its rows has too few
  // typists.
  var by_page = copy grouping
  join_pairs(
    edit by_page,
    @entries,
    evidence,
    found,
    (rows, others) => not @elsewhere(rows, others).is_empty(),
  )
  join_pairs(
    edit grouping,
    @entries,
    evidence,
    found,
    (rows, others) => @would_mix(by_page, rows, others),
  )
}

// Whether two records could be on different pages, and each have the required typists.
fn Pages.may_keep_apart(self) -> Bool {
  not @different.is_empty() and @entries.sources.size >= 2 * @entries.quorum.required
}

// Whether joining two groups would bring together two of the pages' own records that have to stay
// apart. It may do so by way of a copy that covers both pages.
fn Pages.would_mix(self, by_page: Grouping, rows: [Size], others: [Size]) -> Bool {
  rows.any(row => others.any(other => {
    by_page.group_of[row] != by_page.group_of[other]
      and @keep_apart(by_page.with_row(row), by_page.with_row(other))
  }))
}

// Returns the rows that are on a different page from any of the others.
fn Pages.elsewhere(self, rows: [Size], others: [Size]) -> List<Size> {
  rows.filter(row => others.any(other => {
    @different.has((@entries.rows[row].source, @entries.rows[other].source))
  }))
}

// Takes the rows of two records. A copy that covers both pages counts for neither.
fn Pages.keep_apart(self, rows: [Size], others: [Size]) -> Bool {
  @entries.has_enough_typists(@elsewhere(rows, others))
    and @entries.has_enough_typists(@elsewhere(others, rows))
    and not are_equal_with_key(@entries, rows, others)
}

fn are_equal_with_key(entries: Entries, rows: [Size], others: [Size]) -> Bool {
  if rows.all(row => entries.key(row) is none) { return false }

  for field in 0..entries.fields.size {
    values = possible_values(entries, rows, field)
    if not possible_values(entries, others, field).any(value => values.has(value)) { return false }
  }

  true
}

// While a field is in dispute, any typist may be right. So a typo where two pages overlap doesn't
// put its record in twice.
fn possible_values(entries: Entries, rows: [Size], field: Int) -> List<Code> {
  match leading_value(entries, rows, field) {
    some(value) => [value]
    none => rows.map(row => entries.values(row)[field])
  }
}
