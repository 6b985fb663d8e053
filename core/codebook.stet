// Numbers each field's values, so that a value is normalized once however often it's compared.

import ./fields { Field }
import ./limits { Limits }

// Within one field, two values agree exactly when they have the same code.
pub type Code = Size

pub const blank: Code = 0

// A row as its form's rules see it.
pub data Reading {
  values: List<Code>,
  // For each field but the last, the next cell as it would read in this field.
  next_values: List<Code>,
}

pub type Codebook { columns: List<Column> }

// A value's code is its position in `comparable`, which also says whether the field allows it.
type Column {
  field: Field,
  limits: Limits,
  comparable: Map<Text, Bool>,
  code_of_typed: Map<Text, Code>,
}
  // A code that's remembered is the one that would be worked out.
  claim every typed, code in @code_of_typed {
    @comparable.keys().get(code) == @field.comparable(typed)
  }

pub spec fn Codebook.fields(self) -> [Field] { @columns.map(column => column.field) }

// Whether the code stands for this value, and so for just those that agree with it.
pub spec fn Codebook.stands_for(self, field: Int, code: Int, typed: Str) -> Bool {
  @columns.get(field) is some(column)
    and column.comparable.keys().get(code) == column.field.comparable(typed)
}

// Whether all of an earlier codebook's codes still mean the same.
pub spec fn Codebook.extends(self, earlier: Codebook) -> Bool {
  @columns.size == earlier.columns.size and every at, column in earlier.columns {
    identical(column.field, @columns[at].field)
      and column.comparable.keys().is_prefix_of(@columns[at].comparable.keys())
  }
}

pub spec fn Codebook.reads_as(self, cells: [Text], codes: [Code]) -> Bool {
  codes.size == cells.size and every field, cell in cells { @stands_for(field, codes[field], cell) }
}

pub fn Codebook.new(fields: [Field]) -> Codebook {
  claim identical(result.fields(), fields)

  Codebook { columns: fields.map(field => Column.new(field)) }
}

fn Column.new(field: Field) -> Column {
  var column = Column { field, limits: Limits.of(field), comparable: Map(), code_of_typed: Map() }
  _ = column.number(field.comparable(""))
  column
}

fn Column.number(edit self, take text: Text) -> Code {
  is_allowed = @limits.allow(text)
  @comparable.position_or_insert(text, is_allowed)
}

// Reads a row that has a cell for each field.
pub fn Codebook.read(edit self, cells: [Text]) -> Reading {
  require cells.size == @columns.size
  claim @extends(old self) and @reads_as(cells, result.values)

  var reading = Reading { values: [], next_values: [] }
  for field, cell in cells {
    reading.values.push(@code(field, cell))
    if field > 0 { reading.next_values.push(@code(field - 1, cell)) }
  }

  reading
}

pub fn Codebook.code(edit self, field: Int, typed: Str) -> Code {
  claim @extends(old self) and @stands_for(field, result, typed)

  edit column = @columns[field]
  if column.code_of_typed.get(typed) is some(known) { return known }

  code = column.number(column.field.comparable(typed))
  column.code_of_typed[typed] = code
  code
}

// Returns the text by which a value is compared.
pub fn Codebook.text(self, field: Int, code: Code) -> Str {
  @columns[field].comparable.key_at(code)
}

pub fn Codebook.allows(self, field: Int, code: Code) -> Bool {
  @columns[field].comparable.value_at(code)
}

// Returns how many codes a field has so far.
pub fn Codebook.size(self, field: Int) -> Size { @columns[field].comparable.size }
