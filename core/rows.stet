// Reads one row of a copy: fits its cells to the form, and writes out its dittos.

part proofs/rows

import ./codebook { Codebook, Reading, blank, mark }
import ./fields { Field }

pub data Row {
  // The position of its copy in `Entries.sources`, and its own position in that copy.
  source: Size,
  index: Size,
  // What was typed in each field, with its dittos written out. Any cells past the last field are
  // shown as part of it.
  cells: List<Text>,
  has_surplus: Bool,
  dittos: List<Ditto>,
  // The caller gave the first `intact` of those cells, apart from the dittos, and then `tail`,
  // which is usually empty.
  intact: Size,
  tail: List<Text>,
  reading: Reading = Reading {},
  // The same with a blank for each mark in a key, or none if there's no such mark.
  unmarked: Reading? = none,
}

// A cell that was typed as a ditto.
pub data Ditto {
  field: Size,
  typed: Text,
  // What its copy has above it. Ids and snapshots go by this, so a ruling on the row above changes
  // the row's cell, but not this. It's none in a copy's first row, or if the cell runs past the
  // last field, and the cell then stays as it was typed.
  value: Text?,
  // unfounded.stet says which dittos are.
  is_unfounded: Bool = false,
}

// What a row's dittos stand for. A copy's first row has nothing above it, and so no cells here.
pub data RowAbove { cells: [Text] = [], has_surplus: Bool = false }

pub fn Row.read(
  source: Size,
  index: Size,
  typed: [Text],
  above: RowAbove,
  fields: [Field],
  edit codebook: Codebook,
) -> Row {
  claim result.source == source and result.index == index
  claim codebook.extends(old codebook) and result.is_read_from(typed, codebook)
  claim result.is_typed_or_from(typed, above.cells)

  width = fields.size
  (cells, has_surplus) = fitted(typed, width)
  var dittos = List<Ditto>()
  for field, cell in cells {
    invariant every ditto in dittos {
      ditto.value is none
        or (typed.get(ditto.field) == ditto.typed
          and is_ditto_at(codebook.fields(), typed, ditto.field))
    }

    if fields[field].dittos.is_empty() or not codebook.is_ditto(field, cell) { continue }
    value = if has_surplus and field == width - 1 { none } else { above.cells.get(field) }
    dittos.push(Ditto { field, typed: typed[field], value })
  }

  intact = if typed.size > width { width - 1 } else { typed.size }
  var row = Row { source, index, cells, has_surplus, dittos, intact, tail: typed[intact..] }
  row.read_under(above, typed, fields, edit codebook)
  row
}

// Writes out the row's dittos from the row above, and reads its cells by the form's rules. `typed`
// is the row as it was given.
pub fn Row.read_under(
  edit self,
  above: RowAbove,
  typed: [Text],
  fields: [Field],
  edit codebook: Codebook,
) {
  proved require @is_fitted_from(typed, codebook.fields())
  claim @source == old @source and @index == old @index
  claim codebook.extends(old codebook) and @is_read_from(typed, codebook)
  claim @is_typed_or_from(typed, above.cells)

  for at, ditto in @dittos {
    invariant @is_fitted_from(typed, codebook.fields())
    invariant every done in 0..at {
      @dittos[done].value is none
        or above.cells.get(@dittos[done].field) == @cells.get(@dittos[done].field)
    }

    if ditto.value is none { continue }
    @cells[ditto.field] = above.cells[ditto.field]
    if ditto.field == @cells.size - 1 { @has_surplus = above.has_surplus }
  }

  @reading = codebook.read_under(above.cells, @cells, typed)
  @unmarked = without_marked_keys(fields, @reading)
}

// Returns one cell for each field, and whether anything was typed past the last.
fn fitted(typed: [Text], width: Size) -> (List<Text>, Bool) {
  claim result.0.size == width
  claim every field, cell in result.0 {
    (result.1 and field == width - 1) or cell == (typed.get(field) else "")
  }

  used = if typed.find_last_where(cell => not cell.is_blank()) is some(last) { last + 1 } else { 0 }
  var cells = typed.first_items(width).list()
  cells.grow_to(width, "")
  if used > width { cells[width - 1] = typed[width - 1..used].join(" | ") }
  (cells, used > width)
}

fn without_marked_keys(fields: [Field], reading: Reading) -> Reading? {
  if not reading.values.has(mark) and not reading.next_values.has(mark) { return none }

  var unmarked = reading
  for at, field in fields {
    if not field.is_key { continue }
    if reading.values[at] == mark {
      unmarked.values[at] = blank
      if at > 0 { unmarked.next_values[at - 1] = blank }
    }

    // The key may have been typed a field late.
    if reading.next_values.get(at) == mark { unmarked.next_values[at] = blank }
  }

  if unmarked == reading { none } else { unmarked }
}

pub fn Row.as_given(self) -> List<Text> {
  claim every typed: List<Text> {
    if @was_given_as(typed) { result == typed }
  }

  var given = @cells[..@intact] + @tail
  for at, ditto in @dittos {
    invariant every typed: List<Text> {
      if @was_given_as(typed) {
        every field, cell in given {
          cell == typed[field] or any later in at..@dittos.size {
            @dittos[later].field == field and @dittos[later].value is not none
          }
        }
      }
    }

    if ditto.value is not none { given[ditto.field] = ditto.typed }
  }

  given
}

pub fn Row.has_ditto(self, field: Int) -> Bool { @dittos.any(ditto => ditto.field == field) }

// Whether the field has a ditto that was given a value from the row above.
pub fn Row.repeats_above(self, field: Int) -> Bool {
  @dittos.any(ditto => ditto.field == field and ditto.value is not none)
}

pub fn Row.is_unfounded(self, field: Int) -> Bool {
  @dittos.any(ditto => ditto.field == field and ditto.is_unfounded)
}

pub fn Row.cells_before_rulings(self) -> List<Text> {
  var cells = @cells
  for ditto in @dittos {
    if ditto.value is some(value) { cells[ditto.field] = value }
  }

  cells
}

pub fn Row.ditto_values(self) -> List<Text>? {
  values = @dittos.filter_map(ditto => ditto.value)
  if values.is_empty() { none } else { values }
}
