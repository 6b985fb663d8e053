// The words that the claims about a row use.

part of rows

// Each cell is what was typed, apart from dittos and the last of a row that's too long, and has its
// own code.
pub spec fn Row.is_read_from(self, typed: [Text], codebook: Codebook) -> Bool {
  @is_fitted_from(typed, codebook.fields())
    and @cells.size == codebook.fields().size
    and codebook.reads_as(@cells, @reading.values)
}

pub spec fn Row.is_fitted_from(self, typed: [Text], fields: [Field]) -> Bool {
  @was_given_as(typed)
    and (every ditto in @dittos {
      ditto.value is none or is_ditto_at(fields, typed, ditto.field)
    })
    and every field, cell in @cells {
      @overflows(field) or cell == (typed.get(field) else "") or @repeats_above(field)
    }
}

pub spec fn Row.was_given_as(self, typed: [Text]) -> Bool {
  @intact <= @cells.size
    and @intact <= typed.size
    and @tail == typed[@intact..]
    and (every ditto in @dittos { ditto.value is none or typed.get(ditto.field) == ditto.typed })
    and every field in 0..@intact { @cells[field] == typed[field] or @repeats_above(field) }
}

pub spec fn Row.is_typed_or_from(self, typed: [Text], above: [Text]) -> Bool {
  every field, cell in @cells {
    @overflows(field) or cell == (typed.get(field) else "") or above.get(field) == cell
  }
}

pub spec fn Row.overflows(self, field: Int) -> Bool { @has_surplus and field == @cells.size - 1 }

pub spec fn is_ditto_at(fields: [Field], typed: [Text], field: Int) -> Bool {
  fields.get(field) is some(rules) and typed.get(field) is some(cell) and rules.is_ditto(cell)
}
