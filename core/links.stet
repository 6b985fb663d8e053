// Remembers which rows the referee has ruled to be the same record, and which to be different ones.

pub type Link = same | apart

// A link is kept under both of its rows, and only counts while both have it. So a row's links can
// be forgotten without visiting the other ends.
pub type Links { by_row: Map<Size, Map<Size, Link>> }

pub fn Links.new() -> Links { Links { by_row: Map() } }

// Returns what has been ruled about these two rows.
pub fn Links.between(self, row: Size, other: Size) -> Link? {
  link = try @half(row, other)
  if @half(other, row) == link { link } else { none }
}

fn Links.half(self, row: Size, other: Size) -> Link? { (try @by_row.get(row)).get(other) }

// Whether any of the rows has this link with any of the others.
pub fn Links.has_any(self, link: Link, rows: [Size], others: [Size]) -> Bool {
  rows.any(row => others.any(other => @between(row, other) == link))
}

// Returns the rows, and each candidate that was ruled the same as one, directly or through others.
pub fn Links.with_joined(self, take rows: List<Size>, candidates: [Size]) -> List<Size> {
  claim (old rows).is_prefix_of(result)
    and every row in result { (old rows).has(row) or candidates.has(row) }

  while candidates.first_where(row => not rows.has(row) and @has_any(:same, [row], rows))
      is some(joined) {
    rows.push(joined)
  }

  rows
}

// Links each of the rows with each of the others.
pub fn Links.add_all(edit self, link: Link, rows: [Size], others: [Size]) {
  for row in rows {
    for other in others { @add(link, row, other) }
  }
}

fn Links.add(edit self, link: Link, row: Size, other: Size) {
  @by_row.get_or_insert(row, Map()).put(other, link)
  @by_row.get_or_insert(other, Map()).put(row, link)
}

pub fn Links.forget(edit self, rows: [Size]) {
  for row in rows { @by_row.swap_remove(row) }
}
