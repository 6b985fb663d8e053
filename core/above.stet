// Finds the record above a row. After a slip, the one above it in its copy isn't the one above it
// on paper, and the paper's order may be in doubt. So there's an answer for each of three jobs:
//
// - `above_in_copy` is where a ditto's value comes from, even if that record was discarded. So it's
//   the one whose ruling changes the ditto, and whose dispute the ditto repeats.
// - `above_on_paper` decides whether a ditto may help to settle a value. It's needed after each
//   ruling, when ordering the whole paper would take too long, so it goes by the rows' neighbors in
//   each copy. Each record that it finds has to bear the ditto out, or a slip could stand.
// - `above_in_order` decides whether a ditto is charged. That's a report, which has the whole order
//   at hand. Any record that it finds can clear the ditto, since a typist isn't charged on a doubt.

import ./docket { Docket }
import ./entries { Entries }
import ./grouping { Grouping }

// The rows, the records that they're grouped into, and what's settled or asked about each.
pub data Records { entries: read Entries, groups: read Grouping, docket: read Docket }

// The groups that may be just above a row on paper. A record counts as kept until it's discarded.
pub data Candidates {
  groups: List<Size>,
  // Whether there are others, which the copies don't put in order.
  has_more: Bool = false,
}

// Returns the group that has the row just above this one in its own copy.
pub fn Records.above_in_copy(self, row: Int) -> Size? {
  if @entries.rows[row].index > 0 { @groups.group_of[row - 1] } else { none }
}

pub fn Records.above_on_paper(self, row: Size) -> Candidates {
  own = [@kept_row_above(row)].filter_map(above => above)
  if @is_joined_double(row) { return Candidates { groups: @groups_of(own) } }

  skipped = @groups.with_row(row)
    .filter_map(other => @kept_row_above(other))
    .filter(other => @lacks(row, other))
  known = @groups_of(own + skipped)
  last = known.filter(group => not known.any(other => @is_between(other, group, row)))

  // A copy that has a skipped record may have skipped this one in turn.
  unplaced =
    last.flat_map(group => @groups.members[group].filter_map(other => @unplaced_below(other, row)))
  Candidates {
    groups: last + @groups_of(unplaced),
    has_more: unplaced.any(other => @unplaced_below(other, row) is not none),
  }
}

// Returns the kept records that a ditto in this row may have meant: the one above it in its copy,
// and the one `before` its own in the paper's order, unless its copy has those two the other way
// round.
pub fn Records.above_in_order(self, row: Int, before: Size?) -> List<Size> {
  var groups = List<Size>()
  if @above_in_copy(row) is some(group) and @docket.drafts[group].decided is not :discarded {
    groups.push(group)
  }

  if before is some(group) {
    own = @groups.members[group].filter(other => @are_in_one_copy(row, other))
    if own.is_empty() or own.any(other => other < row) { groups.push(group) }
  }

  groups
}

pub fn Records.kept_row_above(self, row: Size) -> Size? {
  above = try @docket.kept_rows.iter().less_than(row).descending().first()
  if @are_in_one_copy(row, above) { above } else { none }
}

pub fn Records.kept_row_below(self, row: Size) -> Size? {
  below = try @docket.kept_rows.iter().greater_than(row).first()
  if @are_in_one_copy(row, below) { below } else { none }
}

fn Records.are_in_one_copy(self, row: Int, other: Int) -> Bool {
  @entries.rows[row].source == @entries.rows[other].source
}

// A double isn't in its record's place, so its copy has skipped nothing there.
fn Records.is_joined_double(self, row: Size) -> Bool {
  @entries.equal_rows[row].previous is some(equal)
    and @groups.group_of[equal] == @groups.group_of[row]
}

// Whether the row's copy has no row in the other's record. If it has, the two only differ in order.
fn Records.lacks(self, row: Size, other: Size) -> Bool {
  not @groups.with_row(other).any(each => @are_in_one_copy(row, each))
}

// Whether any copy has one group somewhere before the other.
fn Records.comes_before(self, group: Size, other: Size) -> Bool {
  @groups.members[group].any(earlier => {
    @groups.members[other].any(later => earlier < later and @are_in_one_copy(earlier, later))
  })
}

// Takes two groups that some copy has above the row's. Another copy may have moved one below it.
fn Records.is_between(self, middle: Size, group: Size, row: Size) -> Bool {
  middle != group
    and @comes_before(group, middle)
    and not @comes_before(@groups.group_of[row], middle)
}

// Returns the kept row below `other`, if the row's copy lacks it and it may come before the row.
fn Records.unplaced_below(self, other: Size, row: Size) -> Size? {
  below = try @kept_row_below(other)
  is_placed =
    not @lacks(row, below) or @comes_before(@groups.group_of[row], @groups.group_of[below])
  if is_placed { none } else { below }
}

fn Records.groups_of(self, rows: [Size]) -> List<Size> {
  Set.of(rows.map(row => @groups.group_of[row])).keys()
}

// Returns the rows whose dittos a change to these groups can affect, in order. `above_on_paper`
// looks up to two rows down from the record above, so this looks as far up.
pub fn Records.rows_near(self, changed: [Size]) -> List<Size> {
  above = @next_to(changed, row => @kept_row_above(row))
  near = Set.of(changed + above + @next_to(above, row => @kept_row_above(row))).keys()
  affected = Set.of(changed + @next_to(near, row => @kept_row_below(row))).keys()
  affected.flat_map(group => @groups.members[group]).sorted()
}

fn Records.next_to(self, groups: [Size], neighbor: fn(Size) -> Size?) -> List<Size> {
  @groups_of(groups.flat_map(group => @groups.members[group].filter_map(row => neighbor(row))))
}
