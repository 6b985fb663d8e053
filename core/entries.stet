// Lays out the rows of the caller's copies in an order that doesn't depend on the order in which
// the copies came. Everything else works from this, and knows a row by its number here.

part proofs/entries

import json { Json }
import unicode
import ./codebook { Code, Codebook, Reading, blank, mark }
import ./fields { Field }
import ./setup { SetupError, Transcription, check_form, repeated_name }
import ./votes { Quorum }

// Refers to `rows[index]` of the copy that has this name.
pub data RowId { copy_name: Text, index: Int }

pub RowId is Json

pub RowId is Shown {
  fn text(self) -> Text { "{@copy_name} row {i128(@index) + 1}" }
}

pub data Row {
  // The position of its copy in `Entries.sources`, and its own position in that copy.
  source: Size,
  index: Size,
  // What was typed in each field, with its dittos written out. Any cells past the last field are
  // shown as part of it.
  cells: List<Text>,
  has_surplus: Bool,
  dittos: List<Ditto>,
  // The caller gave the first `intact` of those cells, apart from the dittos, and then `tail`,
  // which is usually empty.
  intact: Size,
  tail: List<Text>,
  reading: Reading,
  // The same with a blank for each mark in a key, or none if there's no such mark.
  unmarked: Reading?,
}

pub fn Row.as_given(self) -> List<Text> {
  claim every typed: List<Text> {
    if @was_given_as(typed) { result == typed }
  }

  var given = @cells[..@intact] + @tail
  for at, ditto in @dittos {
    invariant every typed: List<Text> {
      if @was_given_as(typed) {
        every field, cell in given {
          cell == typed[field] or any later in at..@dittos.size { @dittos[later].field == field }
        }
      }
    }

    given[ditto.field] = ditto.typed
  }

  given
}

// A field in which a ditto was typed, and the value that its copy has above it. A ruling on the row
// above changes the row's cell, but not this. unfounded.stet says which dittos are unfounded.
pub data Ditto { field: Size, typed: Text, value: Text, is_unfounded: Bool = false }

pub fn Row.has_ditto(self, field: Int) -> Bool { @dittos.any(ditto => ditto.field == field) }

pub fn Row.is_unfounded(self, field: Int) -> Bool {
  @dittos.any(ditto => ditto.field == field and ditto.is_unfounded)
}

pub fn Row.cells_before_rulings(self) -> List<Text> {
  var cells = @cells
  for ditto in @dittos { cells[ditto.field] = ditto.value }
  cells
}

pub fn Row.ditto_values(self) -> List<Text>? {
  if @dittos.is_empty() { none } else { @dittos.map(ditto => ditto.value) }
}

// What a row's dittos stand for. A copy's first row has nothing above it, and so no cells here.
data RowAbove { cells: [Text], has_surplus: Bool }

// The nearest rows before and after one, in its own copy, that are equal to it.
pub data EqualRows { previous: Size? = none, next: Size? = none }

// A copy, whose rows have the numbers from `start` up to `end`.
pub data Source { name: Text, typist: Size, start: Size, end: Size }

pub type Entries {
  pub readonly fields: List<Field>,
  pub readonly quorum: Quorum,
  pub readonly sources: List<Source>,
  pub readonly rows: List<Row>,
  // There's one for each row.
  pub readonly equal_rows: List<EqualRows>,
  pub readonly codebook: Codebook,
  // The caller's copies, in the order of `sources`.
  pub readonly copies: ProofOnly<List<Transcription>>,
  // The typists' names, by their numbers.
  pub readonly typists: ProofOnly<List<Text>>,
}
  claim are_laid_out(@copies, @sources, @rows) and @copies.all_distinct(each => each.name)
  claim @typists.size == @quorum.typists and @typists.all_distinct(name => name)
  claim every at, source in @sources { @typists.get(source.typist) == typist_of(@copies[at]) }
  claim identical(@codebook.fields(), @fields)
  claim every row in @rows {
    row.is_read_from(@copies[row.source].rows[row.index], @codebook)
  }

pub spec fn typist_of(each: Transcription) -> Text { unicode.name_key(each.typist else each.name) }

// Each cell is what was typed, apart from dittos and the last of a row that's too long, and has its
// own code.
pub spec fn Row.is_read_from(self, typed: [Text], codebook: Codebook) -> Bool {
  @was_given_as(typed)
    and @cells.size == codebook.fields().size
    and codebook.reads_as(@cells, @reading.values)
    and (every ditto in @dittos { is_ditto_at(codebook.fields(), typed, ditto.field) })
    and every field, cell in @cells {
      @overflows(field)
        or cell == (typed.get(field) else "")
        or is_ditto_at(codebook.fields(), typed, field)
    }
}

pub spec fn Row.was_given_as(self, typed: [Text]) -> Bool {
  @intact <= @cells.size
    and @intact <= typed.size
    and @tail == typed[@intact..]
    and (every ditto in @dittos { typed.get(ditto.field) == ditto.typed })
    and every field in 0..@intact {
      @cells[field] == typed[field] or any ditto in @dittos { ditto.field == field }
    }
}

pub spec fn is_ditto_at(fields: [Field], typed: [Text], field: Int) -> Bool {
  fields.get(field) is some(rules) and typed.get(field) is some(cell) and rules.is_ditto(cell)
}

// A cell that isn't as it was typed has the value that's ruled for the row above, or else that
// row's.
pub spec fn Entries.follows(self, number: Int, field: Int, ruled: Text?) -> Bool {
  row = @rows.get(number) else return true
  cell = row.cells.get(field) else return true
  row.overflows(field)
    or cell == (@copies[row.source].rows[row.index].get(field) else "")
    or (row.index > 0 and cell == (ruled else @rows.get(number - 1)?.cells.get(field)))
}

pub spec fn Entries.follows_copies(self) -> Bool {
  every number: Int {
    every field: Int { @follows(number, field, none) }
  }
}

spec fn Row.is_typed_or_from(self, typed: [Text], above: [Text]) -> Bool {
  every field, cell in @cells {
    @overflows(field) or cell == (typed.get(field) else "") or above.get(field) == cell
  }
}

// Whether the two differ at most in how their rows are read.
pub spec fn Entries.has_copies_of(self, other: Entries) -> Bool {
  identical(@copies, other.copies)
    and identical(@fields, other.fields)
    and identical(@quorum, other.quorum)
    and identical(@sources, other.sources)
    and identical(@typists, other.typists)
    and @rows.size == other.rows.size
}

// Whether their rows differ at most in what's noted about their dittos.
pub spec fn Entries.has_cells_of(self, other: Entries) -> Bool {
  @rows.size == other.rows.size and every number, typed in @rows {
    identical(typed, Row { ..other.rows[number], dittos: typed.dittos })
  }
}

pub spec fn Row.overflows(self, field: Int) -> Bool { @has_surplus and field == @cells.size - 1 }

// Each copy has a source, whose range has the copy's rows in their order, and there are no others.
pub spec fn are_laid_out(copies: [Transcription], sources: [Source], rows: [Row]) -> Bool {
  sources.size == copies.size
    and (every at, source in sources {
      source.name == copies[at].name
        and source.end == source.start + copies[at].rows.size
        and source.end <= rows.size
        and every number in source.start..source.end { rows[number].source == at }
    })
    and every number, row in rows {
      row.source < sources.size
        and number == sources[row.source].start + row.index
        and number < sources[row.source].end
    }
}

// Whether one of the copies has this row.
pub spec fn was_entered(copies: [Transcription], id: RowId) -> Bool {
  any each in copies { each.name == id.copy_name and 0 <= id.index < each.rows.size }
}

// Returns the number of the row that has this id.
pub spec fn Entries.number(self, id: RowId) -> Int? {
  claim (result is not none) == was_entered(@copies, id)
  claim if result is some(row) { @has_id(row, id) }
  claim every row in 0..@rows.size {
    if @has_id(row, id) { result == row }
  }

  source = @sources[try @sources.find_where(each => each.name == id.copy_name)]
  if 0 <= id.index < source.end - source.start { source.start + id.index } else { none }
}

pub spec fn Entries.has_id(self, row: Int, id: RowId) -> Bool {
  @rows.get(row) is some(typed)
    and @sources.get(typed.source) is some(source)
    and source.name == id.copy_name
    and typed.index == id.index
}

pub fn Entries.new(fields: [Field], copies: [Transcription], required: Int) -> Entries {
  claim if succeeds { result.rows.size == copies.sum(each => each.rows.size) }
  claim if succeeds { result.quorum.required == required and required >= 2 }
  claim if succeeds { result.follows_copies() }
  claim if succeeds {
    is_permutation(result.copies, copies) and identical(result.fields, fields)
  }

  check_form(fields)
  if required < 2 { fail SetupError.required_below_two(required) }
  if repeated_name(copies) is some(name) { fail SetupError.repeated_copy_name(name) }

  ordered = in_standard_order(copies)
  proof permutation_sum(ordered, copies, each => each.rows.size)
  proof permutation_distinct(ordered, copies, each => each.name)
  laid_out(fields, ordered, required)
}

fn laid_out(fields: [Field], ordered: [Transcription], required: Int) -> Entries {
  proved require ordered.all_distinct(each => each.name)
  claim if succeeds {
    identical(result.copies, ordered) and identical(result.fields, fields)
  }

  claim if succeeds { result.rows.size == ordered.sum(each => each.rows.size) }
  claim if succeeds { result.quorum.required == required }
  claim if succeeds { result.follows_copies() }

  var codebook = Codebook.new(fields), typists = Map<Text, ()>()
  var sources = List<Source>(), rows = List<Row>()
  for source, each in ordered {
    invariant are_laid_out(ordered[..source], sources, rows)

    // This is what `follows_copies` says, of the rows so far.
    invariant every number, row in rows {
      row.is_typed_or_from(
        ordered[row.source].rows[row.index],
        if row.index > 0 and number > 0 { rows[number - 1].cells } else { [] },
      )
    }

    typist = typists.position_or_insert(unicode.name_key(each.typist else each.name), ())
    start = rows.size
    spec earlier = rows
    for index, typed in each.rows {
      invariant rows.size == start + index
      invariant every number in 0..start { identical(rows[number], earlier[number]) }

      invariant every row in rows {
        row.is_read_from(ordered[row.source].rows[row.index], codebook)
      }

      above = if index == 0 {
        RowAbove { cells: [], has_surplus: false }
      } else {
        RowAbove { cells: rows[rows.size - 1].cells, has_surplus: rows[rows.size - 1].has_surplus }
      }

      row = Row.read(source, index, typed, above, fields, edit codebook)
      rows.push(row)
    }

    sources.push(Source { name: each.name, typist, start, end: rows.size })
  }

  if typists.size < required { fail SetupError.too_few_typists(typists.size, required) }

  Entries {
    fields,
    quorum: Quorum { typists: typists.size, required },
    equal_rows: find_equal_rows(sources, rows),
    sources,
    rows,
    codebook,
    copies: proof_only(ordered),
    typists: proof_only(typists.keys()),
  }
}

fn find_equal_rows(sources: [Source], rows: [Row]) -> List<EqualRows> {
  var found = List.filled(rows.size, EqualRows {})
  for source in sources {
    var latest = Map<[Code], Size>()
    for row in source.start..source.end {
      previous = replace(edit latest.get_or_insert(rows[row].reading.values, row), row)
      if previous == row { continue }
      found[row].previous = previous
      found[previous].next = row
    }
  }

  found
}

fn Row.read(
  source: Size,
  index: Size,
  typed: [Text],
  above: RowAbove,
  fields: [Field],
  edit codebook: Codebook,
) -> Row {
  claim result.source == source and result.index == index
  claim codebook.extends(old codebook) and result.is_read_from(typed, codebook)
  claim result.is_typed_or_from(typed, above.cells)

  width = fields.size
  (cells, has_surplus) = fitted(typed, width)
  var reading = codebook.read(cells)

  // A late run may be what overflowed, so the last field's own cell is read without the rest.
  if has_surplus and width > 1 {
    reading.next_values[width - 2] = codebook.code(width - 2, typed[width - 1])
  }

  intact = if typed.size > width { width - 1 } else { typed.size }
  var row = Row {
    source,
    index,
    cells,
    has_surplus,
    dittos: [],
    intact,
    tail: typed[intact..],
    reading,
    unmarked: none,
  }

  for at in 0..above.cells.size {
    invariant codebook.extends(old codebook) and row.is_read_from(typed, codebook)
    invariant row.is_typed_or_from(typed, above.cells)

    if not fields[at].dittos.is_empty() { row.write_out(at, typed, above, edit codebook) }
  }

  row.unmarked = without_marked_keys(fields, row.reading)
  row
}

// Gives a field's dittos, which have been read as marks so far, the value that's above them.
fn Row.write_out(edit self, at: Size, typed: [Text], above: RowAbove, edit codebook: Codebook) {
  proved require @is_read_from(typed, codebook)
  claim @source == old @source and @index == old @index
  claim codebook.extends(old codebook) and @is_read_from(typed, codebook)
  claim if (old self).is_typed_or_from(typed, above.cells) { @is_typed_or_from(typed, above.cells) }

  value = above.cells[at]
  code = codebook.code(at, value)
  is_last = at == @cells.size - 1
  if @reading.values[at] == mark
      and not (is_last and @has_surplus)
      and codebook.is_ditto(at, typed[at]) {
    @dittos.push(Ditto { field: at, typed: typed[at], value })
    @cells[at] = value
    @reading.values[at] = code
    if is_last { @has_surplus = above.has_surplus }
  }

  // A ditto may also have been typed a field late, or a field early.
  if @reading.next_values.get(at) == mark and codebook.is_ditto(at, typed[at + 1]) {
    @reading.next_values[at] = code
  }

  if @reading.previous_values[at] == mark and codebook.is_ditto(at, typed[at - 1]) {
    @reading.previous_values[at] = code
  }
}

// Returns how a row would be read if these cells were above it.
pub fn Entries.reading_under(self, row: Int, cells: [Text], edit codebook: Codebook) -> Reading {
  typed = @rows[row]
  above = RowAbove { cells, has_surplus: false }
  Row.read(typed.source, typed.index, typed.as_given(), above, @fields, edit codebook).reading
}

// Reads a row's dittos again, and returns whether that changed it. `ruled` has any value that the
// referee gave for each field of the row above, which takes the place of what was typed there.
pub fn Entries.reread(edit self, row: Size, ruled: [Text?]) -> Bool {
  claim @has_copies_of(old self)
  claim if @rows.get(row) is some(typed) and typed.index > 0 {
    every field, value in ruled { @follows(row, field, value) }
  }

  claim every number, typed in @rows {
    (result and number == row) or identical(typed, (old @rows)[number])
  }

  before = @rows.get(row) else return false
  if before.index == 0 { return false }

  previous = @rows[row - 1]
  cells = List.filled_by(@fields.size, field => ruled[field] else previous.cells[field])
  above = RowAbove { cells, has_surplus: previous.has_surplus and ruled[@fields.size - 1] is none }
  var after =
    Row.read(before.source, before.index, before.as_given(), above, @fields, edit @codebook)
  after.dittos = List.filled_by(after.dittos.size, at => {
    Ditto { ..before.dittos[at], field: after.dittos[at].field, typed: after.dittos[at].typed }
  })

  if after == before { return false }

  @rows[row] = after
  true
}

// Notes that a row's dittos are unfounded in just these fields, and returns whether that changed
// it.
pub fn Entries.note_unfounded(edit self, row: Size, fields: [Size]) -> Bool {
  claim @has_copies_of(old self) and @has_cells_of(old self)
  claim every number, typed in @rows {
    (result and number == row) or identical(typed, (old @rows)[number])
  }

  before = @rows[row].dittos
  if before.all(ditto => ditto.is_unfounded == fields.has(ditto.field)) { return false }

  @rows[row].dittos = before.map(ditto => Ditto { ..ditto, is_unfounded: fields.has(ditto.field) })
  true
}

fn without_marked_keys(fields: [Field], reading: Reading) -> Reading? {
  if not reading.values.has(mark) and not reading.next_values.has(mark) { return none }

  var unmarked = reading
  for at, field in fields {
    if not field.is_key { continue }
    if reading.values[at] == mark {
      unmarked.values[at] = blank
      if at > 0 { unmarked.next_values[at - 1] = blank }
    }

    // The key may have been typed a field late.
    if reading.next_values.get(at) == mark { unmarked.next_values[at] = blank }
  }

  if unmarked == reading { none } else { unmarked }
}

// The longest copy comes first, since it has the most to say about the order of the records. Names
// only separate copies that have the same rows, so renaming a copy doesn't break a tie either.
fn in_standard_order(copies: [Transcription]) -> List<Transcription> {
  by_name(copies).sorted_by(each => (-each.rows.size, each.rows[..]))
}

fn by_name(copies: [Transcription]) -> List<Transcription> {
  copies.sorted_by(each => each.name[..])
}

// Returns one cell for each field, and whether anything was typed past the last.
fn fitted(typed: [Text], width: Size) -> (List<Text>, Bool) {
  claim result.0.size == width
  claim every field, cell in result.0 {
    (result.1 and field == width - 1) or cell == (typed.get(field) else "")
  }

  used = if typed.find_last_where(cell => not cell.is_blank()) is some(last) { last + 1 } else { 0 }
  var cells = typed.first_items(width).list()
  cells.grow_to(width, "")
  if used > width { cells[width - 1] = typed[width - 1..used].join(" | ") }
  (cells, used > width)
}

pub fn Entries.id(self, row: Int) -> RowId {
  claim @has_id(row, result)

  RowId { copy_name: @sources[@rows[row].source].name, index: @rows[row].index }
}

pub fn Entries.find(self, id: RowId) -> Int? {
  claim result == @number(id)

  source = try @sources.first_where(each => each.name == id.copy_name)
  if 0 <= id.index < source.end - source.start { source.start + id.index } else { none }
}

pub fn Entries.typist(self, row: Int) -> Size { @sources[@rows[row].source].typist }

pub fn Entries.count_typists(self, rows: [Size]) -> Int {
  Set.of(rows.map(row => @typist(row))).size
}

pub fn Entries.has_enough_typists(self, rows: [Size]) -> Bool {
  @count_typists(rows) >= @quorum.required
}

pub fn Entries.values(self, row: Int) -> [Code] { @rows[row].reading.values }

// Returns a row as it's aligned. A mark identifies no record, so in a key it counts as a blank.
pub fn Entries.unmarked(self, row: Int) -> read Reading {
  if @rows[row].unmarked is some(reading) { reading } else { @rows[row].reading }
}

// Returns the values of a row's key fields, or none if each is a blank or a mark.
pub fn Entries.key(self, row: Int) -> List<Code>? {
  var key = List<Code>()
  for field, value in @unmarked(row).values {
    if @fields[field].is_key { key.push(value) }
  }

  if key.all(value => value == blank) { none } else { key }
}

// A ditto with nothing above it is still in its cell, and counts too.
pub fn Entries.is_ditto(self, row: Int, field: Int) -> Bool {
  @rows[row].has_ditto(field) or @fields[field].is_ditto(@rows[row].cells[field])
}

// Returns the rows' ids in order of their copies' names.
pub fn Entries.ids(self, rows: [Size]) -> List<RowId> {
  claim every id: RowId {
    result.count_of(id)
      == if @number(id) is some(row) { rows.count(each => each == row) } else { 0 }
  }

  rows.map(row => @id(row)).sorted_by(id => (id.copy_name[..], id.index))
}

// Returns a row that's equal to one of these and in its copy, but isn't one of them. It's the
// nearest, and the earlier on a tie.
pub fn Entries.nearest_equal(self, rows: [Size]) -> Size? {
  own = Set.of(rows)
  var pairs = List<(Size, Size)>()
  for row in rows {
    for equal in [@equal_rows[row].previous, @equal_rows[row].next] {
      if equal is some(other) and not own.has(other) { pairs.push((row, other)) }
    }
  }

  (try pairs.min_by(((row, other)) => ((other - row).abs(), @rows[other].index, other))).1
}

// Returns the rows just before and after this one in its copy.
pub fn Entries.neighbors(self, row: Int) -> List<Size> {
  source = @sources[@rows[row].source]
  [row - 1, row + 1].filter(other => source.start <= other < source.end).map(other => Size(other))
}
