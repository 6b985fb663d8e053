part of transcriptions

proof fn partner_has_id(comparison: Comparison, id: RowId) {
  spec entered = comparison.entered
  claim if entered.number(id) is some(row) {
    comparison.is_aligned(id) == alignment.has_partner(entered, comparison.groups, row)
  }

  prove every other, typed in entered.rows {
    entered.number(RowId { copy_name: entered.sources[typed.source].name, index: typed.index })
      == other
  }
}
