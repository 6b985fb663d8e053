// Remembers which rows the referee has ruled to be the same record, and which to be different ones.

pub type Link = same | apart

// A link is kept under both of its rows, and only counts while both have it. So a row's links can
// be forgotten without visiting the other ends.
pub type Links { by_row: Map<Size, Map<Size, Link>> }

pub fn Links.new() -> Links {
  claim every row: Size {
    every other: Size { result.between(row, other) is none }
  }

  Links { by_row: Map() }
}

// Returns what has been ruled about these two rows.
pub fn Links.between(self, row: Size, other: Size) -> Link? {
  link = try @half(row, other)
  if @half(other, row) == link { link } else { none }
}

fn Links.half(self, row: Size, other: Size) -> Link? { (try @by_row.get(row)).get(other) }

// Rows that were ruled the same are in one group, and rows that were ruled apart are in two.
pub spec fn Links.are_kept_by(self, group_of: [Size]) -> Bool {
  opaque
  every row: Size {
    every other: Size {
      if @between(row, other) is some(link) {
        row < group_of.size
          and other < group_of.size
          and (link == :same) == (group_of[row] == group_of[other])
      }
    }
  }
}

pub spec fn Links.includes(self, earlier: Links) -> Bool {
  opaque
  every row: Size {
    every other: Size {
      earlier.between(row, other) is none or @between(row, other) == earlier.between(row, other)
    }
  }
}

// Whether any of the rows has this link with any of the others.
pub fn Links.has_any(self, link: Link, rows: [Size], others: [Size]) -> Bool {
  claim result == any row in rows {
    any other in others { @between(row, other) == link }
  }

  rows.any(row => others.any(other => @between(row, other) == link))
}

// Returns the rows, and each candidate that was ruled the same as one, directly or through others.
pub fn Links.with_joined(self, take rows: List<Size>, candidates: [Size]) -> List<Size> {
  claim (old rows).is_prefix_of(result)
    and every row in result { (old rows).has(row) or candidates.has(row) }

  while candidates.first_where(row => not rows.has(row) and @has_any(:same, [row], rows))
      is some(joined) {
    rows.push(joined)
  }

  rows
}

// Links each of the rows with each of the others.
pub fn Links.add_all(edit self, link: Link, rows: [Size], others: [Size]) {
  claim if not (old self).has_any(if link == :same { :apart } else { :same }, rows, others) {
    @includes(old self)
  }

  claim every a: Size {
    every b: Size {
      @between(a, b) == if connects(rows, others, a, b) { link } else { (old self).between(a, b) }
    }
  }

  for at, row in rows {
    invariant every a: Size {
      every b: Size {
        @between(a, b)
          == if connects(rows[..at], others, a, b) { link } else { (old self).between(a, b) }
      }
    }

    spec before = self
    for done, other in others {
      invariant every a: Size {
        every b: Size {
          @between(a, b)
            == if connects([row], others[..done], a, b) { link } else { before.between(a, b) }
        }
      }

      @add(link, row, other)
    }
  }
}

pub spec fn connects(rows: [Size], others: [Size], a: Size, b: Size) -> Bool {
  (rows.has(a) and others.has(b)) or (rows.has(b) and others.has(a))
}

fn Links.add(edit self, link: Link, row: Size, other: Size) {
  claim every a: Size {
    every b: Size {
      @half(a, b)
        == if (a == row and b == other) or (a == other and b == row) {
          link
        } else {
          (old self).half(a, b)
        }
    }
  }

  @by_row.get_or_insert(row, Map()).put(other, link)
  @by_row.get_or_insert(other, Map()).put(row, link)
}

pub fn Links.forget(edit self, rows: [Size]) {
  claim every a: Size {
    every b: Size {
      @between(a, b) == if rows.has(a) or rows.has(b) { none } else { (old self).between(a, b) }
    }
  }

  for at, row in rows {
    invariant every a: Size {
      identical(@by_row.get(a), if rows[..at].has(a) { none } else { (old @by_row).get(a) })
    }

    @by_row.swap_remove(row)
  }
}
