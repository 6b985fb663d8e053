// Numbers each field's values, so that a value is normalized once however often it's compared.

import ./fields { Field, Meaning }
import ./limits { Flaw, Limits, flaw_in }
import ./typos { Typo, typo_between }

// Within one field, two values agree exactly when they have the same code.
pub type Code = Size

pub const blank: Code = 0

// Every mark has this code. So does a ditto, unless it's read as a value from the row above.
pub const mark: Code = 1

// A row as its form's rules see it.
pub data Reading {
  values: List<Code> = [],
  // For each field but the last, the next cell as it would read in this field.
  next_values: List<Code> = [],
  // The previous cell likewise, up to the last field that has dittos, and only for those that do.
  previous_values: List<Code?> = [],
}

pub type Codebook { columns: List<Column> }

// A value's code is its position in `meanings`, which also has its flaw.
type Column {
  field: Field,
  limits: Limits,
  meanings: Map<Meaning, Flaw?>,
  code_of_typed: Map<Text, Code>,
}
  // A code that's remembered is the one that would be worked out.
  claim every typed, code in @code_of_typed { @meanings.keys().get(code) == @field.meaning(typed) }
  // So is a flaw.
  claim identical(@limits, Limits.of(@field))
  claim every meaning, flaw in @meanings { flaw == @limits.flaw(meaning) }

pub spec fn Codebook.fields(self) -> [Field] { @columns.map(column => column.field) }

// Whether the code stands for this value, and so for just those that agree with it.
pub spec fn Codebook.stands_for(self, field: Int, code: Int, typed: Str) -> Bool {
  @columns.get(field) is some(column)
    and column.meanings.keys().get(code) == column.field.meaning(typed)
}

// Whether all of an earlier codebook's codes still mean the same.
pub spec fn Codebook.extends(self, earlier: Codebook) -> Bool {
  @columns.size == earlier.columns.size and every at, column in earlier.columns {
    identical(column.field, @columns[at].field)
      and column.meanings.keys().is_prefix_of(@columns[at].meanings.keys())
  }
}

pub spec fn Codebook.reads_as(self, cells: [Text], codes: [Code]) -> Bool {
  codes.size == cells.size and every field, cell in cells { @stands_for(field, codes[field], cell) }
}

pub fn Codebook.new(fields: [Field]) -> Codebook {
  claim identical(result.fields(), fields)

  Codebook { columns: fields.map(field => Column.new(field)) }
}

fn Column.new(field: Field) -> Column {
  var column = Column { field, limits: Limits.of(field), meanings: Map(), code_of_typed: Map() }
  _ = column.number(:text(field.comparable("")))
  _ = column.number(:illegible)
  column
}

fn Column.number(edit self, take meaning: Meaning) -> Code {
  flaw = @limits.flaw(meaning)
  @meanings.position_or_insert(meaning, flaw)
}

// Reads a record's values, of which there's one for each field.
pub fn Codebook.read(edit self, values: [Text]) -> Reading {
  require values.size == @columns.size
  claim @extends(old self) and @reads_as(values, result.values)

  @read_under([], values, values)
}

// Takes a row's cells, one for each field and with its dittos written out, and the row as it was
// typed. That's where a run is looked for, since a cell that's a field late or early may be another
// field's ditto, and a late run may be what made a row too long.
pub fn Codebook.read_under(edit self, above: [Text], cells: [Text], typed: [Text]) -> Reading {
  require cells.size == @columns.size
  claim @extends(old self) and @reads_as(cells, result.values)

  var reading = Reading {}
  reading.values.reserve(cells.size)
  reading.next_values.reserve(cells.size)
  for field, cell in cells {
    reading.values.push(@code(field, cell))
    if field > 0 {
      reading.next_values.push(@code_under(above, field - 1, typed.get(field) else ""))
    }

    if not @columns[field].field.dittos.is_empty() {
      reading.previous_values.grow_to(field + 1, none)
      if field > 0 {
        reading.previous_values[field] = @code_under(above, field, typed.get(field - 1) else "")
      }
    }
  }

  reading
}

// Returns a cell's code in a field, or the code of the value above if it's one of that field's
// dittos.
inline fn Codebook.code_under(edit self, above: [Text], field: Int, typed: Str) -> Code {
  claim @extends(old self)

  code = @code(field, typed)
  if @is_coded_ditto(field, typed, code) and above.get(field) is some(value) {
    @code(field, value)
  } else {
    code
  }
}

pub fn Codebook.code(edit self, field: Int, typed: Str) -> Code {
  claim @extends(old self) and @stands_for(field, result, typed)

  edit column = @columns[field]
  if column.code_of_typed.get(typed) is some(known) { return known }

  code = column.number(column.field.meaning(typed))
  column.code_of_typed[typed] = code
  code
}

pub fn Codebook.is_ditto(edit self, field: Int, typed: Str) -> Bool {
  claim @extends(old self)
  claim if result { @fields()[field].is_ditto(typed) }

  code = @code(field, typed)
  @is_coded_ditto(field, typed, code)
}

// Asking the field is slow, so the cell's own code rules out most cells first.
fn Codebook.is_coded_ditto(self, field: Int, typed: Str, code: Code) -> Bool {
  code == mark and @columns[field].field.is_ditto(typed)
}

// Says how two values differ, if they're a slip of the fingers apart. A mark never is.
pub fn Codebook.typo(self, field: Int, code: Code, other: Code) -> Typo? {
  :text(a) = @columns[field].meanings.key_at(code) else return none
  :text(b) = @columns[field].meanings.key_at(other) else return none
  typo_between(a, b)
}

pub fn Codebook.flaw(self, field: Int, code: Code) -> Flaw? {
  claim every typed: Text {
    if @stands_for(field, code, typed) { result == flaw_in(@fields()[field], typed) }
  }

  @columns[field].meanings.value_at(code)
}

// Returns how many codes a field has so far.
pub fn Codebook.size(self, field: Int) -> Size { @columns[field].meanings.size }
