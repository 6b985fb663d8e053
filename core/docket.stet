// Keeps each record's draft, every question that a draft has raised, the referee's queries, and the
// rows that haven't been discarded.

import sorted { SortedSet }
import ./drafts { Draft }
import ./entries { Entries }
import ./rulings { Decided }

pub type Docket {
  // There's one for each group that has rows.
  pub readonly drafts: Map<Size, Draft>,
  // Every question so far, by its id. A referee may be working from an old list, so a question can
  // still be answered after another ruling has added rows to its record.
  pub readonly asked: Map<Text, Asked>,
  // The fields that have been queried in each row. A ruling answers a query without removing it, so
  // that it's asked again if the record is reopened.
  pub readonly queries: Map<Size, List<Int>>,
  // These are in order, so that the nearest kept row is quick to find past any number of discards.
  pub readonly kept_rows: SortedSet<Size>,
}

pub data Asked { rows: List<Size>, fields: List<Int>, choices: List<List<Text>> }

pub spec fn Docket.supports(self, entries: Entries, group: Int, rows: [Size]) -> Bool {
  @drafts.get(group) is some(draft) and draft.is_supported(entries, rows) and every row in rows {
    every field: Int { not @has_query(row, field) or draft.leaves_to_referee(field) }
  }
}

pub spec fn Docket.has_query(self, row: Int, field: Int) -> Bool {
  @queries.get(row) is some(fields) and fields.has(field)
}

pub fn Docket.new(rows: Size) -> Docket {
  kept_rows = SortedSet.of(List.filled_by(rows, row => Size(row)))
  Docket { drafts: Map(), asked: Map(), queries: Map(), kept_rows }
}

// This is the only place where a draft is stored.
pub fn Docket.redraft(edit self, entries: Entries, group: Size, rows: [Size], decided: Decided) {
  claim @drafts.get(group) is some(draft) and identical(draft.decided, decided)
  claim @supports(entries, group, rows) and identical(@queries, old @queries)
  claim every other: Size {
    other == group or identical(@drafts.get(other), (old @drafts).get(other))
  }

  draft = Draft.new(entries, rows, decided, @queried_in(rows))
  for question in draft.questions {
    fields = question.fields.map(name => {
      entries.fields.find_where(field => field.name == name) else panic("it's one of the form's")
    })

    choices = question.choices.map(choice => choice.values)
    @asked[question.id] = Asked { rows, fields, choices }
  }

  if decided is :discarded {
    for row in rows { _ = @kept_rows.remove(row) }
  } else if @drafts.get(group) is some(earlier) and earlier.decided is :discarded {
    for row in rows { _ = @kept_rows.add(row) }
  }

  @drafts[group] = draft
}

fn Docket.queried_in(self, rows: [Size]) -> List<Int> {
  claim every row in rows {
    every field: Int { not @has_query(row, field) or result.has(field) }
  }

  rows.flat_map(row => @queries.get(row) else [])
}

// The row's record then has to be redrafted.
pub fn Docket.add_query(edit self, row: Size, field: Int) {
  claim identical(@drafts, old @drafts)
  claim every other: Int {
    every at: Int {
      @has_query(other, at) == ((old self).has_query(other, at) or (other == row and at == field))
    }
  }

  @queries.get_or_insert(row, []).push_unique(field)
}

pub fn Docket.remove(edit self, group: Size) {
  claim identical(@queries, old @queries)
  claim every other: Size {
    other == group or identical(@drafts.get(other), (old @drafts).get(other))
  }

  @drafts.swap_remove(group)
}
