// Tells apart copies that are different pages of the paper, whose records may be alike by chance.

import ./agreement { leading_value }
import ./codebook { Code }
import ./entries { Entries }
import ./grouping { Grouping }
import ./pairing { Pair }

// The positions of each two copies that are different pages, both ways round.
pub type Pages { entries: read Entries, different: Set<(Size, Size)> }

pub fn Pages.new(entries: Entries) -> Pages { Pages { entries, different: Set() } }

// Takes two copies, the pairs between them, and a grouping that has only joined their doubles.
pub fn Pages.compare(edit self, longer: Size, shorter: Size, found: [Pair], doubles: Grouping) {
  // Any two pages may end in rows of dittos that look alike.
  telling = found.filter(pair => pair.basis != :place_alone)
  aligned = telling.sum(pair => doubles.with_row(pair.right).size)
  if 2 * aligned < @entries.sources[shorter].end - @entries.sources[shorter].start {
    @different.extend([(longer, shorter), (shorter, longer)])
  }
}

// Whether two records could be on different pages, and each have the required typists.
pub fn Pages.may_keep_apart(self) -> Bool {
  not @different.is_empty() and @entries.sources.size >= 2 * @entries.quorum.required
}

// Returns the rows that are on a different page from any of the others.
pub fn Pages.elsewhere(self, rows: [Size], others: [Size]) -> List<Size> {
  rows.filter(row => others.any(other => {
    @different.has((@entries.rows[row].source, @entries.rows[other].source))
  }))
}

// Takes the rows of two records. A copy that covers both pages counts for neither.
pub fn Pages.keep_apart(self, rows: [Size], others: [Size]) -> Bool {
  @entries.has_enough_typists(@elsewhere(rows, others))
    and @entries.has_enough_typists(@elsewhere(others, rows))
    and not are_equal_with_key(@entries, rows, others)
}

fn are_equal_with_key(entries: Entries, rows: [Size], others: [Size]) -> Bool {
  if rows.all(row => entries.key(row) is none) { return false }

  for field in 0..entries.fields.size {
    values = possible_values(entries, rows, field)
    if not possible_values(entries, others, field).any(value => values.has(value)) { return false }
  }

  true
}

// While a field is in dispute, any typist may be right. So a typo where two pages overlap doesn't
// put its record in twice.
fn possible_values(entries: Entries, rows: [Size], field: Int) -> List<Code> {
  match leading_value(entries, rows, field) {
    some(value) => [value]
    none => rows.map(row => entries.values(row)[field])
  }
}
