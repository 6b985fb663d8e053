// Lays out the rows of the caller's copies in an order that doesn't depend on the order in which
// the copies came. Everything else works from this, and knows a row by its number here.

part proofs/entries

import json { Json }
import unicode
import ./codebook { Code, Codebook, Reading, blank }
import ./fields { Field }
import ./rows { Ditto, Row, RowAbove }
import ./setup { SetupError, Transcription, check_form, repeated_name }
import ./votes { Quorum }

// Refers to `rows[index]` of the copy that has this name.
pub data RowId { copy_name: Text, index: Int }

pub RowId is Json

pub RowId is Shown {
  fn text(self) -> Text { "{@copy_name} row {i128(@index) + 1}" }
}

// The nearest rows before and after one, in its own copy, that are equal to it.
pub data EqualRows { previous: Size? = none, next: Size? = none }

// A copy, whose rows have the numbers from `start` up to `end`.
pub data Source { name: Text, typist: Size, start: Size, end: Size }

pub type Entries {
  pub readonly fields: List<Field>,
  pub readonly quorum: Quorum,
  pub readonly sources: List<Source>,
  pub readonly rows: List<Row>,
  // There's one for each row.
  pub readonly equal_rows: List<EqualRows>,
  pub readonly codebook: Codebook,
  // The caller's copies, in the order of `sources`.
  pub readonly copies: ProofOnly<List<Transcription>>,
  // The typists' names, by their numbers.
  pub readonly typists: ProofOnly<List<Text>>,
}
  claim are_laid_out(@copies, @sources, @rows) and @copies.all_distinct(each => each.name)
  claim @typists.size == @quorum.typists and @typists.all_distinct(name => name)
  claim every at, source in @sources { @typists.get(source.typist) == typist_of(@copies[at]) }
  claim identical(@codebook.fields(), @fields)
  claim every row in @rows {
    row.is_read_from(@copies[row.source].rows[row.index], @codebook)
  }

pub fn Entries.new(fields: [Field], copies: [Transcription], required: Int) -> Entries {
  claim if succeeds { result.rows.size == copies.sum(each => each.rows.size) }
  claim if succeeds { result.quorum.required == required and required >= 2 }
  claim if succeeds { result.follows_copies() }
  claim if succeeds {
    is_permutation(result.copies, copies) and identical(result.fields, fields)
  }

  check_form(fields)
  if required < 2 { fail SetupError.required_below_two(required) }
  if repeated_name(copies) is some(name) { fail SetupError.repeated_copy_name(name) }

  ordered = in_standard_order(copies)
  proof permutation_sum(ordered, copies, each => each.rows.size)
  proof permutation_distinct(ordered, copies, each => each.name)
  laid_out(fields, ordered, required)
}

fn laid_out(fields: [Field], ordered: [Transcription], required: Int) -> Entries {
  proved require ordered.all_distinct(each => each.name)
  claim if succeeds {
    identical(result.copies, ordered) and identical(result.fields, fields)
  }

  claim if succeeds { result.rows.size == ordered.sum(each => each.rows.size) }
  claim if succeeds { result.quorum.required == required }
  claim if succeeds { result.follows_copies() }

  var codebook = Codebook.new(fields), typists = Map<Text, ()>()
  var sources = List<Source>(), rows = List<Row>()
  for source, each in ordered {
    // The copies so far are laid out as `Entries` claims.
    invariant are_laid_out(ordered[..source], sources, rows)

    // This is what `follows_copies` says, of the rows so far.
    invariant every number, row in rows {
      row.is_typed_or_from(
        ordered[row.source].rows[row.index],
        if row.index > 0 and number > 0 { rows[number - 1].cells } else { [] },
      )
    }

    typist = typists.position_or_insert(unicode.name_key(each.typist else each.name), ())
    start = rows.size
    spec earlier = rows
    for index, typed in each.rows {
      invariant rows.size == start + index

      // Adding this copy's rows leaves the earlier copies' alone.
      invariant every number in 0..start { identical(rows[number], earlier[number]) }

      invariant every row in rows {
        row.is_read_from(ordered[row.source].rows[row.index], codebook)
      }

      above = if index == 0 {
        RowAbove {}
      } else {
        RowAbove { cells: rows[rows.size - 1].cells, has_surplus: rows[rows.size - 1].has_surplus }
      }

      row = Row.read(source, index, typed, above, fields, edit codebook)
      rows.push(row)
    }

    sources.push(Source { name: each.name, typist, start, end: rows.size })
  }

  if typists.size < required { fail SetupError.too_few_typists(typists.size, required) }

  Entries {
    fields,
    quorum: Quorum { typists: typists.size, required },
    equal_rows: find_equal_rows(sources, rows),
    sources,
    rows,
    codebook,
    copies: proof_only(ordered),
    typists: proof_only(typists.keys()),
  }
}

fn find_equal_rows(sources: [Source], rows: [Row]) -> List<EqualRows> {
  var found = List.filled(rows.size, EqualRows {})
  for source in sources {
    var latest = Map<[Code], Size>()
    for row in source.start..source.end {
      previous = replace(edit latest.get_or_insert(rows[row].reading.values, row), row)
      if previous == row { continue }
      found[row].previous = previous
      found[previous].next = row
    }
  }

  found
}

// Returns how a row would be read if these cells were above it.
pub fn Entries.reading_under(self, row: Int, cells: [Text], edit codebook: Codebook) -> Reading {
  typed = @rows[row]
  above = RowAbove { cells }
  Row.read(typed.source, typed.index, typed.as_given(), above, @fields, edit codebook).reading
}

// Reads a row's dittos again, and returns whether that changed it. `ruled` has any value that the
// referee gave for each field of the row above, which takes the place of what was typed there.
pub fn Entries.reread(edit self, row: Size, ruled: [Text?]) -> Bool {
  claim @has_copies_of(old self)
  claim if @rows.get(row) is some(typed) and typed.index > 0 {
    every field, value in ruled { @follows(row, field, value) }
  }

  claim every number, typed in @rows {
    (result and number == row) or identical(typed, (old @rows)[number])
  }

  before = @rows.get(row) else return false
  if before.index == 0 { return false }

  previous = @rows[row - 1]
  cells = List.filled_by(@fields.size, field => ruled[field] else previous.cells[field])
  above = RowAbove { cells, has_surplus: previous.has_surplus and ruled[@fields.size - 1] is none }
  var after = copy before
  after.read_under(above, before.as_given(), @fields, edit @codebook)
  if after == before { return false }

  @rows[row] = after
  true
}

// Notes that a row's dittos are unfounded in just these fields, and returns whether that changed
// it.
pub fn Entries.note_unfounded(edit self, row: Size, fields: [Size]) -> Bool {
  claim @has_copies_of(old self) and @has_cells_of(old self)
  claim every number, typed in @rows {
    (result and number == row) or identical(typed, (old @rows)[number])
  }

  before = @rows[row].dittos
  if before.all(ditto => ditto.is_unfounded == fields.has(ditto.field)) { return false }

  @rows[row].dittos = before.map(ditto => Ditto { ..ditto, is_unfounded: fields.has(ditto.field) })
  true
}

// The longest copy comes first, since it has the most to say about the order of the records. Names
// only separate copies that have the same rows, so renaming a copy doesn't break a tie either.
fn in_standard_order(copies: [Transcription]) -> List<Transcription> {
  by_name(copies).sorted_by(each => (-each.rows.size, each.rows[..]))
}

fn by_name(copies: [Transcription]) -> List<Transcription> {
  copies.sorted_by(each => each.name[..])
}

pub fn Entries.id(self, row: Int) -> RowId {
  claim @has_id(row, result)

  RowId { copy_name: @sources[@rows[row].source].name, index: @rows[row].index }
}

pub fn Entries.find(self, id: RowId) -> Int? {
  claim result == @number(id)

  source = try @sources.first_where(each => each.name == id.copy_name)
  if 0 <= id.index < source.end - source.start { source.start + id.index } else { none }
}

pub fn Entries.typist(self, row: Int) -> Size { @sources[@rows[row].source].typist }

pub fn Entries.count_typists(self, rows: [Size]) -> Int {
  Set.of(rows.map(row => @typist(row))).size
}

pub fn Entries.has_enough_typists(self, rows: [Size]) -> Bool {
  @count_typists(rows) >= @quorum.required
}

pub fn Entries.values(self, row: Int) -> [Code] { @rows[row].reading.values }

// Returns a row as it's aligned. A mark identifies no record, so in a key it counts as a blank.
pub fn Entries.unmarked(self, row: Int) -> read Reading {
  if @rows[row].unmarked is some(reading) { reading } else { @rows[row].reading }
}

// Returns the values of a row's key fields, or none if each is a blank or a mark.
pub fn Entries.key(self, row: Int) -> List<Code>? {
  var key = List<Code>()
  for field, value in @unmarked(row).values {
    if @fields[field].is_key { key.push(value) }
  }

  if key.all(value => value == blank) { none } else { key }
}

// Returns the rows' ids in order of their copies' names.
pub fn Entries.ids(self, rows: [Size]) -> List<RowId> {
  claim every id: RowId {
    result.count_of(id)
      == if @number(id) is some(row) { rows.count(each => each == row) } else { 0 }
  }

  rows.map(row => @id(row)).sorted_by(id => (id.copy_name[..], id.index))
}

// Returns a row that's equal to one of these and in its copy, but isn't one of them. It's the
// nearest, and the earlier on a tie.
pub fn Entries.nearest_equal(self, rows: [Size]) -> Size? {
  own = Set.of(rows)
  var pairs = List<(Size, Size)>()
  for row in rows {
    for equal in [@equal_rows[row].previous, @equal_rows[row].next] {
      if equal is some(other) and not own.has(other) { pairs.push((row, other)) }
    }
  }

  (try pairs.min_by(((row, other)) => ((other - row).abs(), @rows[other].index, other))).1
}

// Returns the rows just before and after this one in its copy.
pub fn Entries.neighbors(self, row: Int) -> List<Size> {
  source = @sources[@rows[row].source]
  [row - 1, row + 1].filter(other => source.start <= other < source.end).map(other => Size(other))
}
