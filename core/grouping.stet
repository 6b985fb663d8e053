// Says which rows are typings of the same record. Aligning and rulings can only move a row from one
// group to another, so whatever they get wrong, they can't lose a row or count it twice.

// Rows and groups are both numbered from 0. A group may be empty.
pub type Grouping { pub readonly group_of: List<Size>, pub readonly members: List<List<Size>> }
  // Every row is in its own group once, and in no other.
  claim every row, group in @group_of {
    group < @members.size and @members[group].count(member => member == row) == 1
  }
  claim every group, rows in @members {
    every row in rows { row < @group_of.size and @group_of[row] == group }
  }

// Starts with each row in a group by itself.
pub fn Grouping.new(rows: Size) -> Grouping {
  claim result.group_of.size == rows

  Grouping {
    group_of: List.filled_by(rows, row => Size(row)),
    members: List.filled_by(rows, row => List.filled(1, Size(row))),
  }
}

// Returns the rows that are in this row's group, including itself.
pub fn Grouping.with_row(self, row: Int) -> [Size] { @members[@group_of[row]] }

// Moves the whole of one row's group into the other's.
pub fn Grouping.join(edit self, row: Int, into: Int) {
  claim @group_of.size == old @group_of.size

  group = @group_of[into]
  for member in copy @with_row(row) { @move(member, group) }
}

// Moves these rows into a new group.
pub fn Grouping.split_off(edit self, rows: [Size]) {
  claim @group_of.size == old @group_of.size

  group = @members.size
  @members.push([])
  for row in rows { @move(row, group) }
}

fn Grouping.move(edit self, row: Size, group: Size) {
  claim @group_of.size == old @group_of.size

  @members[@group_of[row]].retain(member => member != row)
  @members[group].push(row)
  @group_of[row] = group
}
