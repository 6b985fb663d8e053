// The words that the claims about the entries use, and a lemma.

part of entries

// Each copy has a source, whose range has the copy's rows in their order, and there are no others.
pub spec fn are_laid_out(copies: [Transcription], sources: [Source], rows: [Row]) -> Bool {
  sources.size == copies.size
    and (every at, source in sources {
      source.name == copies[at].name
        and source.end == source.start + copies[at].rows.size
        and source.end <= rows.size
        and every number in source.start..source.end { rows[number].source == at }
    })
    and every number, row in rows {
      row.source < sources.size
        and number == sources[row.source].start + row.index
        and number < sources[row.source].end
    }
}

pub spec fn typist_of(each: Transcription) -> Text { unicode.name_key(each.typist else each.name) }

// Whether one of the copies has this row.
pub spec fn was_entered(copies: [Transcription], id: RowId) -> Bool {
  any each in copies { each.name == id.copy_name and 0 <= id.index < each.rows.size }
}

// Returns the number of the row that has this id.
pub spec fn Entries.number(self, id: RowId) -> Int? {
  claim (result is not none) == was_entered(@copies, id)
  claim if result is some(row) { @has_id(row, id) }
  claim every row in 0..@rows.size {
    if @has_id(row, id) { result == row }
  }

  source = @sources[try @sources.find_where(each => each.name == id.copy_name)]
  if 0 <= id.index < source.end - source.start { source.start + id.index } else { none }
}

pub spec fn Entries.has_id(self, row: Int, id: RowId) -> Bool {
  @rows.get(row) is some(typed)
    and @sources.get(typed.source) is some(source)
    and source.name == id.copy_name
    and typed.index == id.index
}

// A cell that isn't as it was typed has the value that's ruled for the row above, or else that
// row's.
pub spec fn Entries.follows(self, number: Int, field: Int, ruled: Text?) -> Bool {
  row = @rows.get(number) else return true
  cell = row.cells.get(field) else return true
  row.overflows(field)
    or cell == (@copies[row.source].rows[row.index].get(field) else "")
    or (row.index > 0 and cell == (ruled else @rows.get(number - 1)?.cells.get(field)))
}

pub spec fn Entries.follows_copies(self) -> Bool {
  every number: Int {
    every field: Int { @follows(number, field, none) }
  }
}

// Whether the two differ at most in how their rows are read.
pub spec fn Entries.has_copies_of(self, other: Entries) -> Bool {
  identical(@copies, other.copies)
    and identical(@fields, other.fields)
    and identical(@quorum, other.quorum)
    and identical(@sources, other.sources)
    and identical(@typists, other.typists)
    and @rows.size == other.rows.size
}

// Whether their rows differ at most in what's noted about their dittos.
pub spec fn Entries.has_cells_of(self, other: Entries) -> Bool {
  @rows.size == other.rows.size and every number, typed in @rows {
    identical(typed, Row { ..other.rows[number], dittos: typed.dittos })
  }
}

// Copies have different names, so there's just one way to sort them by name.
pub proof fn order_leaves_no_trace(
  fields: [Field],
  copies: [Transcription],
  reordered: [Transcription],
  required: Int,
) {
  require is_permutation(copies, reordered)

  claim if Entries.new(fields, copies, required) returns first
      and Entries.new(fields, reordered, required) returns second {
    identical(first, second)
  }

  claim if Entries.new(fields, copies, required) fails problem {
    Entries.new(fields, reordered, required) fails other and other == problem
  }

  permutation_map(copies, reordered, each => each.name)
  prove identical(copies.map(each => each.name).sorted(), reordered.map(each => each.name).sorted())
  prove if repeated_name(copies) is none { identical(by_name(copies), by_name(reordered)) }
}
