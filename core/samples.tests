// Short ways for tests to write forms and copies.

import ./entries { Entries, Transcription }
import ./fields { Field }

// Reads a heading such as "id*,name", in which a star marks a key.
pub fn form(heading: Str) -> List<Field> {
  heading.split(',').map(name => Field { name: name.trim_suffix("*"), is_key: name.ends_with("*") })
}

// Reads rows such as "1,Ames 2,Bell".
pub fn typed(name: Str, rows: Str) -> Transcription {
  Transcription { name, rows: rows.words().map(row => cells(row)) }
}

pub fn cells(row: Str) -> List<Text> { row.split(',').map(cell => "{cell}") }

// The copies are named a, b, c and so on.
pub fn copies(texts: [Str]) -> List<Transcription> {
  List.filled_by(texts.size, at => typed("abcdefgh"[at..at + 1], texts[at]))
}

pub fn entries(heading: Str, texts: [Str]) -> Entries {
  Entries.new(form(heading), copies(texts), 2)
}
