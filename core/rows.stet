// Reads one row of a copy: fits its cells to the form, and writes out its dittos.

part proofs/rows

import ./codebook { Codebook, Reading, blank, mark }
import ./fields { Field }

pub data Row {
  // The position of its copy in `Entries.sources`, and its own position in that copy.
  source: Size,
  index: Size,
  // What was typed in each field, with its dittos written out. Any cells past the last field are
  // shown as part of it.
  cells: List<Text>,
  has_surplus: Bool,
  dittos: List<Ditto>,
  // The caller gave the first `intact` of those cells, apart from the dittos, and then `tail`,
  // which is usually empty.
  intact: Size,
  tail: List<Text>,
  reading: Reading,
  // The same with a blank for each mark in a key, or none if there's no such mark.
  unmarked: Reading?,
}

// A field in which a ditto was typed, and the value that its copy has above it. A ruling on the row
// above changes the row's cell, but not this. unfounded.stet says which dittos are unfounded.
pub data Ditto { field: Size, typed: Text, value: Text, is_unfounded: Bool = false }

// What a row's dittos stand for. A copy's first row has nothing above it, and so no cells here.
pub data RowAbove { cells: [Text], has_surplus: Bool }

pub fn Row.read(
  source: Size,
  index: Size,
  typed: [Text],
  above: RowAbove,
  fields: [Field],
  edit codebook: Codebook,
) -> Row {
  claim result.source == source and result.index == index
  claim codebook.extends(old codebook) and result.is_read_from(typed, codebook)
  claim result.is_typed_or_from(typed, above.cells)

  width = fields.size
  (cells, has_surplus) = fitted(typed, width)
  var reading = codebook.read(cells)

  // A late run may be what overflowed, so the last field's own cell is read without the rest.
  if has_surplus and width > 1 {
    reading.next_values[width - 2] = codebook.code(width - 2, typed[width - 1])
  }

  intact = if typed.size > width { width - 1 } else { typed.size }
  var row = Row {
    source,
    index,
    cells,
    has_surplus,
    dittos: [],
    intact,
    tail: typed[intact..],
    reading,
    unmarked: none,
  }

  for at in 0..above.cells.size {
    invariant codebook.extends(old codebook) and row.is_read_from(typed, codebook)
    invariant row.is_typed_or_from(typed, above.cells)

    if not fields[at].dittos.is_empty() { row.write_out(at, typed, above, edit codebook) }
  }

  row.unmarked = without_marked_keys(fields, row.reading)
  row
}

// Returns one cell for each field, and whether anything was typed past the last.
fn fitted(typed: [Text], width: Size) -> (List<Text>, Bool) {
  claim result.0.size == width
  claim every field, cell in result.0 {
    (result.1 and field == width - 1) or cell == (typed.get(field) else "")
  }

  used = if typed.find_last_where(cell => not cell.is_blank()) is some(last) { last + 1 } else { 0 }
  var cells = typed.first_items(width).list()
  cells.grow_to(width, "")
  if used > width { cells[width - 1] = typed[width - 1..used].join(" | ") }
  (cells, used > width)
}

// Gives a field's dittos, which have been read as marks so far, the value that's above them.
fn Row.write_out(edit self, at: Size, typed: [Text], above: RowAbove, edit codebook: Codebook) {
  proved require @is_read_from(typed, codebook)
  claim @source == old @source and @index == old @index
  claim codebook.extends(old codebook) and @is_read_from(typed, codebook)
  claim if (old self).is_typed_or_from(typed, above.cells) { @is_typed_or_from(typed, above.cells) }

  value = above.cells[at]
  code = codebook.code(at, value)
  is_last = at == @cells.size - 1
  if @reading.values[at] == mark
      and not (is_last and @has_surplus)
      and codebook.is_ditto(at, typed[at]) {
    @dittos.push(Ditto { field: at, typed: typed[at], value })
    @cells[at] = value
    @reading.values[at] = code
    if is_last { @has_surplus = above.has_surplus }
  }

  // A ditto may also have been typed a field late, or a field early.
  if @reading.next_values.get(at) == mark and codebook.is_ditto(at, typed[at + 1]) {
    @reading.next_values[at] = code
  }

  if @reading.previous_values[at] == mark and codebook.is_ditto(at, typed[at - 1]) {
    @reading.previous_values[at] = code
  }
}

fn without_marked_keys(fields: [Field], reading: Reading) -> Reading? {
  if not reading.values.has(mark) and not reading.next_values.has(mark) { return none }

  var unmarked = reading
  for at, field in fields {
    if not field.is_key { continue }
    if reading.values[at] == mark {
      unmarked.values[at] = blank
      if at > 0 { unmarked.next_values[at - 1] = blank }
    }

    // The key may have been typed a field late.
    if reading.next_values.get(at) == mark { unmarked.next_values[at] = blank }
  }

  if unmarked == reading { none } else { unmarked }
}

pub fn Row.as_given(self) -> List<Text> {
  claim every typed: List<Text> {
    if @was_given_as(typed) { result == typed }
  }

  var given = @cells[..@intact] + @tail
  for at, ditto in @dittos {
    invariant every typed: List<Text> {
      if @was_given_as(typed) {
        every field, cell in given {
          cell == typed[field] or any later in at..@dittos.size { @dittos[later].field == field }
        }
      }
    }

    given[ditto.field] = ditto.typed
  }

  given
}

pub fn Row.has_ditto(self, field: Int) -> Bool { @dittos.any(ditto => ditto.field == field) }

pub fn Row.is_unfounded(self, field: Int) -> Bool {
  @dittos.any(ditto => ditto.field == field and ditto.is_unfounded)
}

pub fn Row.cells_before_rulings(self) -> List<Text> {
  var cells = @cells
  for ditto in @dittos { cells[ditto.field] = ditto.value }
  cells
}

pub fn Row.ditto_values(self) -> List<Text>? {
  if @dittos.is_empty() { none } else { @dittos.map(ditto => ditto.value) }
}
