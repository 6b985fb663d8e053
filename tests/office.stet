// A simulated office: paper records, typists who slip at random, and a referee who can see the
// paper. It uses the package only as a caller would.

import random { Rng }
import transcriptions { Comparison, Field, MistakeKind, Record, RowId, Transcription }
import ./paper_referee { ruling_from }

// A census has a key and telling answers, a survey has a key and little but yes and no, and a
// ledger has no key.
pub type Paper = census | survey | ledger

type Slip = skip | double | typo | wrong_key | late_run

pub data Office {
  fields: List<Field>,
  paper: List<List<Text>>,
  copies: List<Transcription>,
  // For each row, the record that it was typed from.
  origins: Map<RowId, Int>,
  // Each slip that was made, as its copy's name and the kind that it should be counted as.
  slips: List<(Text, MistakeKind)>,
}

// About one record in ten is mistyped, and by one typist only, so that the paper can be recovered.
pub fn Office.new(seed: Int, kind: Paper, records: Size, typists: Size) -> Office {
  var rng = random.new(seed)
  paper = List.filled_by(records, number => record_of(kind, number, edit rng))
  Office.typing(fields_of(kind), paper, typists, edit rng)
}

// The paper is a census of families, whose house, surname and town are only in their first rows.
// The first two typists copy the dittos below those, and any others write them out.
pub fn Office.with_dittos(seed: Int, records: Size, typists: Size) -> Office {
  var rng = random.new(seed), fields = fields_of(:census), paper = List<List<Text>>(), line = 0
  fields.insert(1, Field { name: "line", is_key: true, ignores: [:spacing] })
  for at in [0, 2, 5] { fields[at].dittos = ["do", "\""] }
  for number in 0..records {
    var cells = record_of(:census, number, edit rng)
    line = if number == 0 or rng.chance(0.25) { 1 } else { line + 1 }
    cells.insert(1, "{line}")
    if line > 1 {
      for at in [0, 2, 5] { cells[at] = paper[number - 1][at] }
    }

    paper.push(cells)
  }

  Office.typing(fields, paper, typists, edit rng)
}

fn Office.typing(
  fields: [Field],
  take paper: List<List<Text>>,
  typists: Size,
  edit rng: Rng,
) -> Office {
  records = paper.size
  var office = Office {
    fields,
    paper,
    copies: List.filled_by(typists, typist => Transcription { name: "t{typist}", rows: [] }),
    origins: Map(),
    slips: [],
  }

  for record in 0..records {
    careless = rng.below(10 * typists)
    for typist in 0..typists {
      slip = if typist == careless { rng.choice(Slip.all) } else { none }
      office.type_record(typist, record, slip, edit rng)
    }
  }

  office
}

fn fields_of(kind: Paper) -> List<Field> {
  answers = List.filled_by(15, number => "q{number}").join(" ")
  heading: Text = match kind {
    :census => "id surname name born town {answers}"
    :survey => "id age {answers}"
    :ledger => "day item amount clerk"
  }

  names = heading.words().list()
  names.map(name => Field { name, is_key: name == "id", ignores: [:letter_case, :spacing] })
}

fn record_of(kind: Paper, number: Int, edit rng: Rng) -> List<Text> {
  id = "{1001 + number}"
  answers: List<Text> = List.filled_by(15, _ => if rng.chance(0.6) { "yes" } else { "no" })
  match kind {
    :census => {
      born = "{rng.between(1820, 1900)}"
      [id, word(edit rng, 4), word(edit rng, 3), born, word(edit rng, 2)].list() + answers
    }
    :survey => [id, "{rng.between(18, 90)}"].list() + answers
    :ledger => ["day {number / 20}", word(edit rng, 2), "{rng.between(10, 999)}", word(edit rng, 1)]
  }
}

fn word(edit rng: Rng, syllables: Int) -> Text {
  List
    .filled_by(syllables, _ => "{Char("bdklmnrs"[rng.below(8)])}{Char("aeiou"[rng.below(5)])}")
    .join("")
}

// Returns a record with this typist's ditto, if any, for each value that repeats the one above.
pub fn Office.as_copied_by(self, typist: Int, record: Int) -> List<Text> {
  var cells = @paper[record]
  for at, field in @fields {
    is_repeated = record > 0 and @paper[record - 1][at] == cells[at]
    if is_repeated and field.dittos.get(typist) is some(ditto) { cells[at] = ditto }
  }

  cells
}

fn Office.type_record(edit self, typist: Int, record: Int, slip: Slip?, edit rng: Rng) {
  var cells = @as_copied_by(typist, record), times = 1
  if rng.chance(0.1) { cells[1] = " {cells[1].upper_ascii()}" }  // The form ignores this.

  kind: MistakeKind? = match slip {
    some(:skip) => {
      times = 0
      :skipped_row
    }
    some(:double) => {
      times = 2
      :doubled_row
    }
    some(:typo) => {
      cells[rng.between(1, cells.size - 1)].add("x")
      :typo
    }
    some(:wrong_key) if @fields[0].is_key => {
      cells[0] = "{1001 + record + rng.between(1, 9)}"  // This is usually another record's.
      :mistyped_key
    }
    some(:late_run) => {
      cells.insert(rng.below(2), "")
      cells.pop()
      :late_run
    }
    else => none
  }

  edit typed = @copies[typist]
  if kind is some(made) { @slips.push((typed.name, made)) }
  for _ in 0..times {
    @origins[RowId { copy_name: typed.name, index: typed.rows.size }] = record
    typed.rows.push(cells)
  }
}

// Puts the last copy's rows in a random order.
pub fn Office.shuffle(edit self, seed: Int) {
  last = @copies.size - 1
  var rng = random.new(seed), indexes = List.filled_by(@copies[last].rows.size, index => index)
  rng.shuffle(edit indexes)
  @rearrange(last, indexes)
}

// Leaves each typist with a random part of the paper, as when the work is shared out.
pub fn Office.share_out(edit self, seed: Int) {
  var rng = random.new(seed)
  for typist in 0..@copies.size {
    rows = @copies[typist].rows.size
    start = rng.below(3) * rows / 3
    @rearrange(typist, List.filled_by(rng.between(rows / 3, rows - start), at => start + at))
  }
}

// Has the first typist type some pages of five rows twice, with a typo each time, and the others
// skip some.
pub fn Office.lose_place(edit self, seed: Int) {
  var rng = random.new(seed)
  for typist in 0..@copies.size {
    var indexes = List<Int>(), mistyped = List<Int>()
    for page in List.filled_by(@copies[typist].rows.size, index => index).chunks(5) {
      times = if not rng.chance(0.2) { 1 } else if typist == 0 { 2 } else { 0 }
      for _ in 0..times {
        if times == 2 { mistyped.push(indexes.size + rng.below(page.size)) }
        indexes.extend(page)
      }
    }

    @rearrange(typist, indexes)
    for index in mistyped { @copies[typist].rows[index][2].add("z") }
  }
}

// Replaces a copy's rows with those that have these indexes. It doesn't update `slips`.
fn Office.rearrange(edit self, typist: Int, indexes: [Int]) {
  edit typed = @copies[typist]
  records = indexes.map(index => @origins[RowId { copy_name: typed.name, index }])
  typed.rows = indexes.map(index => typed.rows[index])
  @origins.retain((row, _) => row.copy_name != typed.name)
  for index, record in records { @origins[RowId { copy_name: typed.name, index }] = record }
}

// Answers questions from the paper until none is left, and returns how many that took.
pub fn Office.referee(self, edit comparison: Comparison) -> Int {
  rows_by_record = @origins.keys().group_by(row => @origins[row])
  var answered = 0
  loop {
    questions = comparison.questions()
    if questions.is_empty() { return answered }
    for question in questions {
      ruling = ruling_from(
        @paper,
        @fields,
        question,
        row => @origins[row],
        (record, _) => rows_by_record[record],
      )
      comparison.apply(question.id, ruling) catch :withdrawn_question {}
      answered += 1
    }
  }
}

// Whether the records are those on the paper, apart from their order and what the form ignores.
pub fn Office.is_paper(self, comparison: Comparison) -> Bool {
  records = comparison.final_records()
    .map(record => { record.values.map(value => value.trim().lower_ascii()) })

  records.sorted() == @paper.sorted()
}

// Returns the agreed records that have rows from more than one of the paper's.
pub fn Office.mixed_up(self, comparison: Comparison) -> List<Record> {
  comparison.agreed_records().filter(record => {
    record.rows.any(row => @origins[row] != @origins[record.rows[0]])
  })
}

// Returns the paper's records that are agreed twice. If two typists both typed one twice, that
// can't be told from a real repeat, so it isn't counted.
pub fn Office.agreed_twice(self, comparison: Comparison) -> List<Int> {
  agreed = comparison.agreed_records().map(record => @origins[record.rows[0]])
  agreed.filter(record => {
    rows = @origins.keys().filter(row => @origins[row] == record)
    doublers = rows.group_by(row => row.copy_name).count((_, own) => own.size > 1)
    agreed.count(other => other == record) > 1 and doublers < 2
  })
}

// Whether the copies are charged with exactly the slips that they made.
pub fn Office.is_fairly_charged(self, comparison: Comparison) -> Bool {
  var charged = List<(Text, Int)>()
  for tally in comparison.tallies() {
    for kind, count in tally.counts { charged.grow_by(count, (tally.copy_name, Int(kind))) }
  }

  charged.sorted() == @slips.map(((name, kind)) => (name, Int(kind))).sorted()
}

pub fn reports_are_equal(first: Comparison, second: Comparison) -> Bool {
  first.questions() == second.questions()
    and first.agreed_records() == second.agreed_records()
    and first.doubtful_values() == second.doubtful_values()
    and first.unmatched_rows() == second.unmatched_rows()
    and first.mistakes() == second.mistakes()
    and first.tallies() == second.tallies()
}
