part of transcriptions

proof fn partner_has_id(comparison: Comparison, id: RowId) {
  spec entered = comparison.entered
  claim if entered.number(id) is some(row) {
    comparison.is_aligned(id) == alignment.has_partner(entered, comparison.groups, row)
  }

  prove every other, typed in entered.rows {
    entered.number(RowId { copy_name: entered.sources[typed.source].name, index: typed.index })
      == other
  }
}

proof fn each_group_has_an_id(comparison: Comparison) {
  spec entered = comparison.entered
  claim every group, rows in comparison.groups.members {
    rows.is_empty() or any id: RowId { comparison.group_of(id) == group }
  }

  prove every row, typed in entered.rows {
    comparison.group_of(RowId { copy_name: entered.sources[typed.source].name, index: typed.index })
      == comparison.groups.group_of[row]
  }
}

proof fn one_code_is_one_value(comparison: Comparison, rows: [Size], ids: [RowId], field: Int) {
  require agreement.each_copy_has_one_code(comparison.entered, rows, field)
  require every id in ids { comparison.entered.number(id) is some(row) and rows.has(row) }

  claim comparison.each_copy_has_one_value(ids, field)
}

// A ruling on one record leaves every ditto current, except those just below its rows.
proof fn current_elsewhere(before: Comparison, after: Comparison, group: Size) {
  require identical(after.entered, before.entered)
  require every id: RowId {
    after.group_of(id) == group
      or every field: Int { after.ruled(id, field) == before.ruled(id, field) }
  }

  spec entered = after.entered
  claim if before.has_current_dittos() {
    dittos.is_current_except_below(entered, after.groups, after.docket, group)
  }

  prove every row, typed in entered.rows {
    entered.number(RowId { copy_name: entered.sources[typed.source].name, index: typed.index })
      == row
  }

  prove every row, _ in entered.rows {
    after.groups.group_of[row] == group or every field: Int {
      dittos.ruled_in(after.groups, after.docket, row, field)
        == dittos.ruled_in(before.groups, before.docket, row, field)
    }
  }
}
