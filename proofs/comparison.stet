part of transcriptions

proof fn partner_has_id(comparison: Comparison, id: RowId) {
  spec entered = comparison.entered
  claim if entered.number(id) is some(row) {
    comparison.is_aligned(id) == alignment.has_partner(entered, comparison.groups, row)
  }

  prove every other, typed in entered.rows {
    entered.number(RowId { copy_name: entered.sources[typed.source].name, index: typed.index })
      == other
  }
}

proof fn each_group_has_an_id(comparison: Comparison) {
  spec entered = comparison.entered
  claim every group, rows in comparison.groups.members {
    rows.is_empty() or any id: RowId { comparison.group_of(id) == group }
  }

  prove every row, typed in entered.rows {
    comparison.group_of(RowId { copy_name: entered.sources[typed.source].name, index: typed.index })
      == comparison.groups.group_of[row]
  }
}
