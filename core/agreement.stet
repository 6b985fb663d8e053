// Works out which of a record's values its rows settle, and divides the rest into disputes.

part proofs/agreement

import unicode
import ./codebook { Code, Reading }
import ./entries { Entries, RowId, typist_of }
import ./limits { Flaw, flaw_in }
import ./rows { is_ditto_at }
import ./runs { Span, merged, runs_between }
import ./setup { Transcription }
import ./votes { Vote }

pub type Reason =
  // The votes don't settle one field. Usually the rows differ in it, and if one copy's own rows do,
  // these may be two records. But there's just one choice if they agree only through dittos under a
  // slip, or on cells past the last field.
  | disagreement
  // The same, for a key. Where the copies differ, it was mistyped, or these are two records after
  // all.
  | different_keys
  // One copy has a run of answers a field later than another does.
  | shifted_run
  // Too few typists have the record at all. Every field is in question.
  | too_few_copies
  // The copies agree that they can't read the field.
  | illegible
  // The copies agree on a value that the field doesn't allow.
  | not_allowed
  // The copies agree on a value that the referee has queried.
  | queried

// Whether it's asked although the votes would settle it.
internal fn Reason.is_doubt(self) -> Bool { self is :illegible | :not_allowed | :queried }

pub data Dispute { reason: Reason, span: Span }

// Each field either has a value or is in one of the disputes.
pub data Agreement { values: List<Text?>, disputes: List<Dispute> }

// The value that a field's votes would settle, in its usual spelling.
data Winner { text: Text, flaw: Flaw? }

// `queried` has the fields that the referee has queried in any of the rows.
pub fn Agreement.of(entries: Entries, rows: [Size], queried: [Int]) -> Agreement {
  claim result.values.size == entries.fields.size
  claim every field, value in result.values {
    if value is some(text) {
      is_attested(entries, rows, field, text)
        and is_flawless(entries, field, text)
        and not queried.has(field)
    }
  }

  claim every field, value in result.values {
    (value is none) == result.disputes.any(dispute => dispute.span.has(field))
  }

  by_field = List.filled_by(entries.fields.size, field => winner(entries, rows, field))
  disputes = with_doubts(by_field, queried, find_disputes(entries, rows, by_field))
  values = List.filled_by(by_field.size, field => {
    if disputes.any(dispute => dispute.span.has(field)) { none } else { by_field[field]?.text }
  })

  Agreement { values, disputes }
}

fn winner(entries: Entries, rows: [Size], field: Int) -> Winner? {
  claim if result is some(won) { is_attested(entries, rows, field, won.text) }
  claim if result is some(won) and won.flaw is none { is_flawless(entries, field, won.text) }

  // The rows may be twins and not a double, and outvoting one of those would lose its record.
  if differs_within_a_copy(entries, rows, field) { return none }

  voters = voters_on(entries, rows, field)
  votes = votes_of(entries, voters, field)
  value = try entries.quorum.winner(votes)
  prove every vote in votes { has_typed(entries, rows, vote.typist, field, vote.value) }
  prove typists_with(entries, rows, field, value) >= entries.quorum.typed_by(votes, value)
  backers = voters.filter(row => entries.values(row)[field] == value)
  if rests_on_unfounded(entries, backers, field) { return none }

  text = usual_spelling(entries, backers, field)
  prove entries.codebook.stands_for(field, value, text)
  Winner { text, flaw: entries.codebook.flaw(field, Size(value)) }
}

// A row that's too long ends in something that isn't one value, so it has no vote on that.
fn voters_on(entries: Entries, rows: [Size], field: Int) -> List<Size> {
  is_last = field == entries.fields.size - 1
  rows.filter(row => not (is_last and entries.rows[row].has_surplus))
}

fn votes_of(entries: Entries, voters: [Size], field: Int) -> List<Vote> {
  voters.map(row => Vote { typist: entries.typist(row), value: entries.values(row)[field] })
}

// Returns the value that wins a field's vote, even if something else will have it asked.
pub fn leading_value(entries: Entries, rows: [Size], field: Int) -> Code? {
  Code(try entries.quorum.winner(votes_of(entries, voters_on(entries, rows, field), field)))
}

// Dittos keep a slip alive below the row that has it, so they mustn't add up and settle its value.
fn rests_on_unfounded(entries: Entries, backers: [Size], field: Int) -> Bool {
  backers.any(row => entries.rows[row].is_unfounded(field))
    and not entries.has_enough_typists(
      backers.filter(row => not entries.rows[row].is_unfounded(field))
    )
}

fn differs_within_a_copy(entries: Entries, rows: [Size], field: Int) -> Bool {
  claim result == not each_copy_has_one_code(entries, rows, field)

  for source in 0..entries.sources.size {
    invariant every row in rows {
      every other in rows {
        if entries.rows.get(row) is some(a) and a.source < source {
          not conflict(entries, row, other, field)
        }
      }
    }

    first = rows.first_where(row => entries.rows[row].source == source) else continue
    value = entries.values(first)[field]
    if rows.any(row => entries.rows[row].source == source and entries.values(row)[field] != value) {
      return true
    }
  }

  false
}

// Chooses among spellings that agree: the one that most typists used, then one in mixed case, then
// the shortest, and then the first in the alphabet. Which copy it's in plays no part.
pub fn usual_spelling(entries: Entries, rows: [Size], field: Int) -> Text {
  claim any row in rows { entries.rows[row].cells[field] == result }

  first = entries.rows[rows[0]].cells[field]
  if rows.all(row => entries.rows[row].cells[field] == first) { return first }

  users = rows.group_by(row => unicode.nfc(entries.rows[row].cells[field]))
  typists = Map.of_pairs(users.map((spelling, own) => (spelling, entries.count_typists(own))))
  usual = rows.min_by(row => {
    typed = entries.rows[row].cells[field]
    spelling = unicode.nfc(typed)
    is_one_case = spelling == unicode.upper(spelling) or spelling == unicode.lower(spelling)
    (-typists[spelling], is_one_case, spelling.size, spelling, typed.size, typed)
  }) else panic("there's a first row")

  entries.rows[usual].cells[field]
}

fn find_disputes(entries: Entries, rows: [Size], by_field: [Winner?]) -> List<Dispute> {
  claim every field, value in by_field {
    value is not none or result.any(dispute => dispute.span.has(field))
  }

  if not entries.has_enough_typists(rows) {
    return [Dispute { reason: :too_few_copies, span: Span { start: 0, end: by_field.size } }]
  }

  // Inside a run, a cell that agrees may be another field's answer, so a run is settled only whole.
  var disputes = List<Dispute>()
  for span in shifted_runs(entries, rows) {
    if by_field[span.start..span.end].has(none) or not is_settled_whole(entries, rows, span) {
      disputes.push(Dispute { reason: :shifted_run, span })
    }
  }

  for field, value in by_field {
    invariant every done in 0..field {
      by_field[done] is not none or disputes.any(dispute => dispute.span.has(done))
    }

    if value is none and not disputes.any(dispute => dispute.span.has(field)) {
      reason: Reason = if entries.fields[field].is_key { :different_keys } else { :disagreement }
      disputes.push(Dispute { reason, span: Span { start: field, end: field + 1 } })
    }
  }

  disputes
}

// Adds a dispute for each doubtful winner that isn't in one already, and puts them all in order.
// This comes after the votes and runs, so that a doubt can't change what they ask.
fn with_doubts(by_field: [Winner?], queried: [Int], take disputes: List<Dispute>) -> List<Dispute> {
  claim every dispute in old disputes { result.has(dispute) }
  claim every field, value in by_field {
    if value is some(won) and (won.flaw is not none or queried.has(field)) {
      result.any(dispute => dispute.span.has(field))
    }
  }

  for field, value in by_field {
    won = value else continue
    reason = reason_to_ask(won.flaw, queried.has(field)) else continue
    if not disputes.any(dispute => dispute.span.has(field)) {
      disputes.push(Dispute { reason, span: Span { start: field, end: field + 1 } })
    }
  }

  disputes.sorted_by(dispute => dispute.span.start)
}

table reason_to_ask(flaw: Flaw?, is_queried: Bool) -> Reason? {
  some(:mark)        | _     => :illegible
  some(:not_allowed) | _     => :not_allowed
  none               | true  => :queried
  none               | false => none
}

fn shifted_runs(entries: Entries, rows: [Size]) -> List<Span> {
  var seen = List<read Reading>(), spans = List<Span>()
  for row in rows {
    reading = entries.rows[row].reading
    if seen.any(other => other == reading) { continue }
    for other in seen { spans.append(runs_between(reading, other)) }
    seen.push(reading)
  }

  merged(spans)
}

fn is_settled_whole(entries: Entries, rows: [Size], span: Span) -> Bool {
  var versions = Map<List<Size>, ()>()
  votes = rows.map(row => {
    value = versions.position_or_insert(entries.values(row)[span.start..span.end], ())
    Vote { typist: entries.typist(row), value }
  })

  entries.quorum.winner(votes) is not none
}

// One of the rows has exactly this text in the field, and in those rows, the required number of
// different typists have one that agrees with it. This goes by the caller's own copies and rules.
pub spec fn has_required_typists(entries: Entries, ids: [RowId], field: Int, text: Str) -> Bool {
  opaque
  (any id in ids { cell_at(entries, id, field) == text })
    and entries.typists.all_distinct(typist => typist)
    and entries.typists.count(typist => vouches_for(entries, ids, typist, field, text))
      >= entries.quorum.required
}

spec fn vouches_for(entries: Entries, ids: [RowId], typist: Str, field: Int, text: Str) -> Bool {
  any id in ids {
    copy_named(entries, id.copy_name) is some(each)
      and typist_of(each) == typist
      and cell_at(entries, id, field) is some(cell)
      and entries.fields.get(field) is some(rules)
      and rules.meaning(cell) == rules.meaning(text)
  }
}

// A ditto gives way to the value that it stands for now.
spec fn cell_at(entries: Entries, id: RowId, field: Int) -> Text? {
  each = try copy_named(entries, id.copy_name)
  cells = try each.rows.get(id.index)
  if is_ditto_at(entries.fields, cells, field) {
    return (try entries.rows.get(try entries.number(id))).cells.get(field)
  }

  cells.get(field) else ""
}

spec fn copy_named(entries: Entries, name: Str) -> Transcription? {
  entries.copies.first_where(each => each.name == name)
}

// The text isn't one of the field's marks, and the field allows it.
pub spec fn is_flawless(entries: Entries, field: Int, text: Str) -> Bool {
  opaque
  entries.fields.get(field) is some(rules) and flaw_in(rules, text) is none
}

// This says what `has_required_typists` and `each_copy_has_one_value` do, in terms of rows' numbers
// and codes.
pub spec fn is_attested(entries: Entries, rows: [Size], field: Int, text: Str) -> Bool {
  each_copy_has_one_code(entries, rows, field)
    and any row in rows { attests(entries, rows, row, field, text) }
}

pub spec fn each_copy_has_one_code(entries: Entries, rows: [Size], field: Int) -> Bool {
  opaque
  every row in rows {
    every other in rows { not conflict(entries, row, other, field) }
  }
}

spec fn conflict(entries: Entries, row: Int, other: Int, field: Int) -> Bool {
  entries.rows.get(row) is some(a)
    and entries.rows.get(other) is some(b)
    and a.source == b.source
    and a.reading.values.get(field) != b.reading.values.get(field)
}

spec fn attests(entries: Entries, rows: [Size], row: Int, field: Int, text: Str) -> Bool {
  entries.rows.get(row) is some(typed)
    and not typed.overflows(field)
    and typed.cells.get(field) == text
    and typed.reading.values.get(field) is some(value)
    and typists_with(entries, rows, field, value) >= entries.quorum.required
}

spec fn typists_with(entries: Entries, rows: [Size], field: Int, value: Int) -> Int {
  range_list(0, entries.quorum.typists)
    .count(typist => has_typed(entries, rows, typist, field, value))
}

spec fn has_typed(entries: Entries, rows: [Size], typist: Int, field: Int, value: Int) -> Bool {
  any row in rows {
    entries.rows.get(row) is some(typed)
      and not typed.overflows(field)
      and entries.sources.get(typed.source) is some(source)
      and source.typist == typist
      and typed.reading.values.get(field) is some(code)
      and code == value
  }
}
