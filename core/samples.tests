// Short ways for tests to write forms, copies and rows, and to show how they align.

import ./alignment { align }
import ./entries { Entries, RowId }
import ./fields { Field }
import ./ordering { in_paper_order }
import ./setup { Transcription }

// Reads a heading such as "id*,name", in which a star marks a key.
pub fn form(heading: Str) -> List<Field> {
  heading.split(',').map(name => Field { name: name.trim_suffix("*"), is_key: name.ends_with("*") })
}

// Reads rows such as "1,Ames 2,Bell".
pub fn typed(name: Str, rows: Str) -> Transcription {
  Transcription { name, rows: rows.words().map(each => cells(each)) }
}

pub fn cells(text: Str) -> List<Text> { text.split(',').map(cell => "{cell}") }

pub fn copies(texts: [Str]) -> List<Transcription> {
  List.filled_by(texts.size, at => typed(["ann", "bo", "cy", "di"][at], texts[at]))
}

// It counts from 1, as a question's wording does.
pub fn row(copy_name: Str, number: Int) -> RowId { RowId { copy_name, index: number - 1 } }

pub fn entries(heading: Str, texts: [Str]) -> Entries {
  Entries.new(form(heading), copies(texts), 2)
}

// Aligns copies, and shows each group as its rows, such as "a0+b1" for ann's first and bo's second.
pub fn groups(heading: Str, texts: [Str]) -> Text {
  all = entries(heading, texts)
  grouping = align(all)
  in_paper_order(all, grouping)
    .map(group => {
      ids = grouping.members[group].map(row => all.id(row))
      ids.map(id => "{id.copy_name[..1]}{id.index}").sorted().join("+")
    })
    .join(" ")
}
