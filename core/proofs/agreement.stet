part of agreement

pub proof fn attested_by_the_callers_typists(
  entries: Entries,
  rows: [Size],
  ids: [RowId],
  field: Int,
  text: Str,
) {
  require is_attested(entries, rows, field, text)
  require every id: RowId {
    if entries.number(id) is some(row) and rows.has(row) { ids.has(id) }
  }

  claim has_required_typists(entries, ids, field, text)

  if rows.first_where(row => attests(entries, rows, row, field, text)) is some(row) {
    value = entries.rows[row].reading.values[field]
    row_as_typed(entries, row, field)
    enough_vouch(entries, rows, ids, field, value, text, entries.typists.size)
  }
}

proof fn enough_vouch(
  entries: Entries,
  rows: [Size],
  ids: [RowId],
  field: Int,
  value: Int,
  text: Str,
  count: Int,
) {
  require 0 <= count <= entries.typists.size, entries.codebook.stands_for(field, value, text)
  require every id: RowId {
    if entries.number(id) is some(row) and rows.has(row) { ids.has(id) }
  }

  claim range_list(0, count).count(typist => has_typed(entries, rows, typist, field, value))
    <= entries.typists[..count].count(name => vouches_for(entries, ids, name, field, text))

  if count > 0 {
    enough_vouch(entries, rows, ids, field, value, text, count - 1)
    if has_typed(entries, rows, count - 1, field, value) {
      typist_vouches(entries, rows, ids, count - 1, field, value, text)
    }
  }
}

proof fn typist_vouches(
  entries: Entries,
  rows: [Size],
  ids: [RowId],
  typist: Int,
  field: Int,
  value: Int,
  text: Str,
) {
  require has_typed(entries, rows, typist, field, value),
    entries.codebook.stands_for(field, value, text)
  require every id: RowId {
    if entries.number(id) is some(row) and rows.has(row) { ids.has(id) }
  }

  claim entries.typists.get(typist) is some(name) and vouches_for(entries, ids, name, field, text)

  prove every row in rows {
    if entries.rows.get(row) is some(typed)
        and typed.reading.values.get(field) is some(code)
        and code == value
        and not typed.overflows(field) {
      ids.has(id_of(entries, row))
        and vouches_for(entries, ids, typist_of(entries.copies[typed.source]), field, text)
    }
  }
}

proof fn row_as_typed(entries: Entries, row: Int, field: Int) {
  require 0 <= row < entries.rows.size,
    0 <= field < entries.fields.size,
    not entries.rows[row].overflows(field)

  spec typed = entries.rows[row]
  spec id = id_of(entries, row)
  claim entries.number(id) == row
  claim copy_named(entries, id.copy_name) == entries.copies[typed.source]
  claim cell_at(entries, id, field) == typed.cells[field]
  claim entries.codebook.stands_for(field, typed.reading.values[field], typed.cells[field])
}

spec fn id_of(entries: Entries, row: Int) -> RowId {
  require 0 <= row < entries.rows.size

  RowId {
    copy_name: entries.sources[entries.rows[row].source].name,
    index: entries.rows[row].index,
  }
}
