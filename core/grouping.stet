// Says which rows are typings of the same record. Aligning and rulings can only move a row from one
// group to another, so whatever they get wrong, they can't lose a row or count it twice.

// Rows and groups are both numbered from 0. A group may be empty.
pub type Grouping { pub readonly group_of: List<Size>, pub readonly members: List<List<Size>> }
  // Every row is in its own group once, and in no other.
  claim every row, group in @group_of {
    group < @members.size and @members[group].count(member => member == row) == 1
  }
  claim every group, rows in @members {
    every row in rows { row < @group_of.size and @group_of[row] == group }
  }

pub spec fn Grouping.has_rows(self, group: Int) -> Bool {
  @members.get(group) is some(rows) and rows.size > 0
}

// Starts with each row in a group by itself.
pub fn Grouping.new(rows: Size) -> Grouping {
  claim result.group_of.size == rows

  Grouping {
    group_of: List.filled_by(rows, row => Size(row)),
    members: List.filled_by(rows, row => List.filled(1, Size(row))),
  }
}

// Returns the rows that are in this row's group, including itself.
pub fn Grouping.with_row(self, row: Int) -> [Size] { @members[@group_of[row]] }

// Moves the whole of one row's group into the other's.
pub fn Grouping.join(edit self, row: Int, into: Int) {
  spec from = (old @group_of)[row]
  spec to = (old @group_of)[into]
  claim @group_of == (old @group_of).map(group => if group == from { to } else { group })
  claim @members.size == old @members.size and (from == to or not @has_rows(from))
  claim every group, rows in old @members {
    group == from or group == to or @members[group] == rows
  }

  group = @group_of[into]
  moving = copy @with_row(row)
  for at, member in moving {
    invariant every each, was in old @group_of {
      @group_of[each] == if moving[..at].has(each) { to } else { was }
    }

    @move(member, group)
  }

  prove if from != to and @members[from].first() is some(left) { @group_of[left] == from }
}

// Moves these rows into a new group.
pub fn Grouping.split_off(edit self, rows: [Size]) {
  claim @group_of.size == old @group_of.size and @members.size == old @members.size + 1
  claim every row, was in old @group_of {
    @group_of[row] == if rows.has(row) { old @members.size } else { was }
  }

  claim every group, members in old @members {
    members.any(member => rows.has(member)) or @members[group] == members
  }

  group = @members.size
  @members.push([])
  for row in rows { @move(row, group) }
}

fn Grouping.move(edit self, row: Size, group: Size) {
  claim @group_of == (old @group_of).with_item_at(row, group)
  claim @members.size == old @members.size
  claim every other, rows in old @members {
    other == group or other == (old @group_of)[row] or @members[other] == rows
  }

  @members[@group_of[row]].retain(member => member != row)
  @members[group].push(row)
  @group_of[row] = group
}
