// Compares two or more typed copies of the same records. It aligns their rows, settles the values
// that they agree on, and turns each real disagreement into one question for a referee.
//
//     var comparison = transcriptions.compare(fields, copies)
//     while not comparison.questions().is_empty() {
//       for question in comparison.questions() {
//         comparison.apply(question.id, ask(question)) catch :withdrawn_question {}
//       }
//     }
//     records = comparison.final_records()

pub module

part proofs/terms, proofs/comparison

import ./core/above { Records }
import ./core/agreement
import ./core/alignment
import ./core/dittos
import ./core/docket { Docket }
import ./core/drafts { Draft }
import ./core/entries { Entries, was_entered }
import ./core/fields as form
import ./core/grouping { Grouping }
import ./core/limits
import ./core/links { Link, Links }
import ./core/mistakes as errors
import ./core/numbers
import ./core/ordering
import ./core/questions as asking
import ./core/rows { is_ditto_at }
import ./core/rulings { Decided, value_for }
import ./core/setup
import ./core/waiting { without_waiting }

pub type Field = form.Field
pub type Difference = form.Difference
pub type Meaning = form.Meaning
pub type Range = numbers.Range
pub type Flaw = limits.Flaw
pub type Transcription = setup.Transcription
pub type RowId = entries.RowId
pub type SetupError = setup.SetupError
pub type Question = asking.Question
pub type Choice = asking.Choice
pub type Reason = agreement.Reason
pub type Ruling = rulings.Ruling
pub type Snapshot = rulings.Snapshot
pub type RulingError = rulings.RulingError
pub type Mistake = errors.Mistake
pub type MistakeKind = errors.MistakeKind
pub type Tally = errors.Tally

// A record whose values are all settled, and the rows that are typings of it.
pub data Record { values: List<Text>, rows: List<RowId> }

// A value that's a mark or isn't allowed, and the rows of the record that has it.
pub data DoubtfulValue { rows: List<RowId>, field: Text, value: Text, flaw: Flaw }

pub data Unanswered { questions: Int }

pub Unanswered is Shown {
  fn text(self) -> Text {
    "the referee has {@questions.with_noun("question", "questions")} left"
  }
}

pub type Comparison { entered: Entries, groups: Grouping, links: Links, docket: Docket }
  // The groups account for every row that was entered.
  claim @groups.group_of.size == @entered.rows.size
  // Every record has a draft, whose values are supported by the rows that it has now.
  claim every group, rows in @groups.members {
    rows.is_empty() or @docket.supports(@entered, group, rows)
  }
  // The referee has given no field one of its dittos.
  claim every group: Size {
    if @docket.drafts.get(group) is some(draft) { draft.decided.has_no_dittos(@entered.fields) }
  }
  // No ruling that joined or separated rows has been undone.
  claim @links.are_kept_by(@groups.group_of)
  // The copies, the form and the required number stay the caller's.
  claim every method { @entered.has_copies_of(old @entered) }
  claim every method except [apply, reopen, update_dittos_below] {
    identical(@entered, old @entered)
  }
  // Each ditto goes on standing for what's ruled or read in the row above it.
  claim every pub method {
    if (old self).has_current_dittos() { @has_current_dittos() }
  }
  // No query is lost, and only `query` adds one.
  claim every method except [query] { identical(@docket.queries, old @docket.queries) }

// Aligns the copies, and settles each value that `required` different typists agree on. The order
// of `copies` makes no difference.
pub fn compare(fields: [Field], copies: [Transcription], required: Int = 2) -> Comparison
    fails SetupError {
  claim if succeeds { is_permutation(result.copies(), copies) }
  claim if succeeds {
    identical(result.fields(), fields) and result.required() == required >= 2
  }

  claim if succeeds { result.has_no_rulings() and result.has_current_dittos() }

  Comparison.of(Entries.new(fields, copies, required))
}

fn Comparison.of(take entered: Entries) -> Comparison {
  claim result.entered.has_copies_of(old entered) and result.has_no_rulings()
  claim if (old entered).follows_copies() { result.has_current_dittos() }

  groups = alignment.align(entered)
  var docket = Docket.new(entered.rows.size)
  _ = dittos.review_unfounded(edit entered, groups, docket, docket.kept_rows.keys())
  for group, rows in groups.members {
    if not rows.is_empty() { docket.redraft(entered, group, rows, Decided.nothing()) }
  }

  Comparison { entered, groups, links: Links.new(), docket }
}

// Returns the open questions, in the order of their records and then of their fields. A
// disagreement that dittos repeat is only asked in its first record.
pub fn Comparison.questions(self) -> List<Question> {
  claim result.is_empty() == every id: RowId { not @is_in_question(id) }

  proof each_group_has_an_id(self)
  open = @in_order().flat_map(group => @docket.drafts[group].questions)
  without_waiting(@records(), open)
}

// Returns the records that have no open question, in the order that the copies have them.
pub fn Comparison.agreed_records(self) -> List<Record> {
  claim every id: RowId { times_listed(result, id) == Int(@is_agreed(id)) }
  claim every record in result { @is_settled(record) }

  var records = List<Record>()
  order = @in_order()
  for at, group in order {
    invariant every id: RowId {
      times_listed(records, id)
        == if @is_agreed(id) and @group_of(id) is some(own) { order[..at].count_of(own) } else { 0 }
    }

    if @finished_record(group) is some(record) { records.push(record) }
  }

  records
}

fn Comparison.finished_record(self, group: Size) -> Record? {
  proved require @groups.has_rows(group)
  claim if result is some(record) { @is_settled(record) }
  claim every id: RowId {
    (if result is some(record) { record.rows.count_of(id) } else { 0 })
      == Int(@is_agreed(id) and @group_of(id) == group)
  }

  values = try @docket.drafts[group].finished()
  rows = @entered.ids(@groups.members[group])
  prove every id: RowId { rows.has(id) == (@group_of(id) == group) }
  prove every field, text in values {
    if agreement.is_attested(@entered, @groups.members[group], field, text) {
      agreement.has_required_typists(@entered, rows, field, text)
        and @each_copy_has_one_value(rows, field)
    }
  } by {
    agreement.attested_by_the_callers_typists(@entered, @groups.members[group], rows, field, text)
    one_code_is_one_value(self, @groups.members[group], rows, field)
  }

  Record { values, rows }
}

// Returns every record, and fails if an open question would leave one out.
pub fn Comparison.final_records(self) -> List<Record> fails Unanswered {
  claim fails == any id: RowId { @is_in_question(id) }
  claim if succeeds {
    every id: RowId {
      times_listed(result, id) == Int(was_entered(@copies(), id) and not @is_discarded(id))
    }
  }

  claim if succeeds {
    every record in result { @is_settled(record) }
  }

  questions = @questions().size
  if questions > 0 { fail Unanswered { questions } }
  @agreed_records()
}

// Returns the values in agreed records that are marks or aren't allowed, in the order of their
// records and then of their fields. The referee gave each of them.
pub fn Comparison.doubtful_values(self) -> List<DoubtfulValue> {
  var codebook = copy @entered.codebook, found = List<DoubtfulValue>()
  for record in @agreed_records() {
    for at, value in record.values {
      code = codebook.code(at, value)
      flaw = codebook.flaw(at, code) else continue
      found.push(DoubtfulValue { rows: record.rows, field: @entered.fields[at].name, value, flaw })
    }
  }

  found
}

// Returns the other copies' rows for the same record, or none if no such row was entered.
pub fn Comparison.aligned_with(self, id: RowId) -> List<RowId>? {
  claim (result is not none) == was_entered(@copies(), id)
  claim if result is some(others) {
    every other: RowId { others.count_of(other) == Int(@are_aligned(id, other)) }
  }

  row = try @entered.find(id)
  @entered.ids(@groups.with_row(row)).filter(other => other.copy_name != id.copy_name)
}

// Returns the rows that no other copy has.
pub fn Comparison.unmatched_rows(self) -> List<RowId> {
  claim every id: RowId {
    result.count_of(id) == Int(was_entered(@copies(), id) and not @is_aligned(id))
  }

  var unmatched = List<Size>()
  for row in 0..@entered.rows.size {
    invariant every other: Int {
      unmatched.count(each => each == other)
        == Int(0 <= other < row and not alignment.has_partner(@entered, @groups, other))
    }

    if not alignment.is_aligned(@entered, @groups, row) { unmatched.push(row) }
  }

  prove every id: RowId {
    if @entered.number(id) is some(row) {
      @is_aligned(id) == alignment.has_partner(@entered, @groups, row)
    }
  } by {
    partner_has_id(self, id)
  }

  @entered.ids(unmatched)
}

// Returns the copies' mistakes, record by record. A record with an open question has none yet.
pub fn Comparison.mistakes(self) -> List<Mistake> {
  var codebook = copy @entered.codebook, found = List<Mistake>(), last_kept: Size? = none
  for group in @in_order() {
    rows = @groups.members[group]
    if @docket.drafts[group].decided is :discarded {
      found.append(errors.in_discarded(@entered, rows, row => @decided(row) is not :discarded))
      continue
    }

    if @docket.drafts[group].finished() is some(values) {
      found.append(errors.in_finished(@entered, edit codebook, rows, values, (row, field) => {
        @records().above_in_order(row, last_kept).map(above => @docket.drafts[above].values[field])
      }))
    }

    last_kept = group
  }

  found
}

// Counts each copy's mistakes by their kinds. The tallies are in order of the copies' names.
pub fn Comparison.tallies(self) -> List<Tally> { errors.tally(@entered, @mistakes()) }

// Returns a row with its cells, for `:same_as_seen`. To save it as text, use `json.encode`.
pub fn Comparison.snapshot(self, id: RowId) -> Snapshot fails RulingError {
  claim fails == not was_entered(@copies(), id)
  claim if succeeds { result.row == id and @shows(result) }
  claim if succeeds and result.ditto_values is not none {
    any field: Int { is_ditto_at(@fields(), result.cells, field) }
  }

  row = @entered.find(id) else fail :no_such_row(id)
  typed = @entered.rows[row]
  Snapshot { row: id, cells: typed.as_given(), ditto_values: typed.ditto_values() }
}

// Applies the referee's ruling on a question. Joining or separating rows may raise new questions,
// and so may a value that has dittos below it.
pub fn Comparison.apply(edit self, question_id: Str, ruling: Ruling) fails RulingError {
  claim if fails { identical(self, old self) }

  // The ruling changes what it's meant to, and nothing else.
  claim if succeeds {
    every id: RowId {
      @is_discarded(id) == (old self).is_discarded_after(question_id, ruling, id)
        and every field: Int {
          @ruled(id, field) == (old self).ruled_after(question_id, ruling, id, field)
        }
    }
  }

  // No value that the referee gave is ever lost or replaced.
  claim @keeps_values_of(old self)

  // Rows are joined or separated as ruled. That's remembered, so that they stay that way.
  claim @links.includes(old @links)
  claim if succeeds {
    every id: RowId {
      if (old self).asks_about(question_id, id) {
        match ruling {
          :same_as(other) | :same_as_seen(Snapshot { row: other, .. }) => @link(id, other) == :same
          :separate(others) => others.has(id)
            or every other in others { @link(id, other) == :apart }
          else => identical(@groups, old @groups)
        }
      }
    }
  }

  // A saved join is refused as changed exactly when its row is gone, or has other cells now, or has
  // dittos that stand for other values.
  claim (fails :row_changed(_)) == (ruling is :same_as_seen(seen) and not (old self).shows(seen))

  // This comes first, since the edit to that row may have done away with the question too.
  if ruling is :same_as_seen(seen) and not @is_as_seen(seen) { fail :row_changed(seen.row) }

  asked = @docket.asked.get(question_id) else fail :unknown_question
  group = @groups.group_of[asked.rows[0]]
  if asked.rows.any(row => @groups.group_of[row] != group) { fail :withdrawn_question }

  rows = copy @groups.members[group]
  match ruling {
    :choose(choice) => {
      values = asked.choices.get(choice) else fail :no_such_choice(choice)
      @set_values(group, asked.fields, values)
    }
    :enter(values) => @set_values(group, asked.fields, values)
    :discard => @discard(group, asked.rows)
    :same_as(id) => @join(group, asked.rows, id)
    :same_as_seen(seen) => @join(group, asked.rows, seen.row)
    :separate(ids) => @separate(group, asked.rows, ids)
  }

  proof current_elsewhere(old self, self, group)
  @update_dittos_below(group, rows)
}

fn Comparison.is_as_seen(self, seen: Snapshot) -> Bool {
  claim result == @shows(seen)

  @entered.find(seen.row) is some(row)
    and @entered.rows[row].as_given() == seen.cells
    and @entered.rows[row].ditto_values() == seen.ditto_values
}

// Has a field of this row's record asked, even if the copies agree on it. The query stays with the
// row through joins, separations and reopening, so only a ruling closes it.
pub fn Comparison.query(edit self, id: RowId, field_name: Str) fails RulingError {
  spec named = (old self).fields().find_where(each => each.name == field_name)
  claim succeeds
    == (was_entered(@copies(), id)
      and not (old self).is_discarded(id)
      and named is some(at)
      and (old self).ruled(id, at) is none)
  claim if fails { identical(self, old self) }
  claim if succeeds { @is_in_question(id) }
  claim if succeeds {
    every other: RowId {
      every at: Int {
        @is_queried(other, at)
          == ((old self).is_queried(other, at) or (other == id and named == at))
      }
    }
  }

  // It takes back no ruling.
  claim @has_values_of(old self)
  claim identical(@groups, old @groups) and identical(@links, old @links)
  claim every other: RowId { @is_discarded(other) == (old self).is_discarded(other) }

  row = @entered.find(id) else fail :no_such_row(id)
  field =
    @entered.fields.find_where(each => each.name == field_name) else fail :no_such_field(field_name)
  group = @groups.group_of[row]
  decided = @docket.drafts[group].decided
  if decided is :discarded { fail :record_discarded(id) }
  if decided.value(field) is not none { fail :already_ruled(id, field_name) }

  @docket.add_query(Size(row), field)
  @docket.redraft(@entered, group, @groups.members[group], decided)
}

// Takes back the values that were ruled for this row's record, or the ruling that discarded it. Its
// rows stay where they are, but may be joined or separated anew.
pub fn Comparison.reopen(edit self, id: RowId) fails RulingError {
  claim fails == not was_entered(@copies(), id)
  claim identical(@groups, old @groups)
  claim every a: RowId {
    every b: RowId {
      @link(a, b)
        == if @are_one_record(id, a) or @are_one_record(id, b) {
          none
        } else {
          (old self).link(a, b)
        }
    }
  }

  claim every other: RowId {
    @is_discarded(other) == ((old self).is_discarded(other) and not @are_one_record(id, other))
      and every field: Int {
        @ruled(other, field)
          == if @are_one_record(id, other) { none } else { (old self).ruled(other, field) }
      }
  }

  row = @entered.find(id) else fail :no_such_row(id)
  @links.forget(@groups.with_row(row))
  @redraft(@groups.group_of[row], Decided.nothing())
  @update_dittos_below(@groups.group_of[row], [])
}

// A ditto means the same as the row above, so it follows what's now ruled about that row's record.
// That can also change which dittos are unfounded, both here and near any rows that were separated.
fn Comparison.update_dittos_below(edit self, group: Size, former_rows: [Size]) {
  claim identical(@groups, old @groups) and identical(@links, old @links)
  claim @has_values_of(old self)
  claim every id: RowId { @is_discarded(id) == (old self).is_discarded(id) }
  claim if dittos.is_current_except_below(old @entered, @groups, old @docket, group) {
    @has_current_dittos()
  }

  if @entered.fields.all(field => field.dittos.is_empty()) { return }

  reread = dittos.follow_rulings(edit @entered, @groups, @docket, group)
  touched = reread + [group] + former_rows.map(row => @groups.group_of[row])
  near = Records { entries: @entered, groups: @groups, docket: @docket }.rows_near(touched)
  changed = Set.of(reread + dittos.review_unfounded(edit @entered, @groups, @docket, near)).keys()
  prove every each, rows in @groups.members {
    rows.is_empty() or changed.has(each) or @docket.supports(@entered, each, rows)
  } by {
    if not rows.is_empty() and not changed.has(each) and @docket.drafts.get(each) is some(draft) {
      drafts.supported_in_both(draft, old @entered, @entered, rows)
    }
  }

  for at, stale in changed {
    invariant identical(@docket.queries, old @docket.queries)
    invariant every each: Size {
      identical(@docket.drafts.get(each)?.decided, (old @docket.drafts).get(each)?.decided)
    }

    invariant every each, rows in @groups.members {
      rows.is_empty() or changed[at..].has(each) or @docket.supports(@entered, each, rows)
    }

    @docket.redraft(@entered, stale, @groups.members[stale], @docket.drafts[stale].decided)
  }
}

fn Comparison.set_values(edit self, group: Size, fields: [Int], values: [Text]) fails RulingError {
  claim if fails { identical(self, old self) }
  claim @keeps_values_of(old self)
  claim if succeeds {
    every id: RowId {
      @is_discarded(id) == (old self).is_discarded(id) and every field: Int {
        @ruled(id, field)
          == if (old self).group_of(id) == group {
            value_for(field, fields, values) else (old self).ruled(id, field)
          } else {
            (old self).ruled(id, field)
          }
      }
    }
  }

  if values.size != fields.size { fail :wrong_value_count(values.size, fields.size) }
  for at, value in values {
    invariant every done in 0..at {
      @entered.fields.get(fields[done]) is some(rules) and not rules.is_ditto(values[done])
    }

    field = @entered.fields[fields[at]]
    if field.is_ditto(value) { fail :value_is_ditto(field.name) }
  }

  given = Decided.of(fields, values)
  decided = @docket.drafts[group].decided.combined(given) else fail :contradicts_earlier_ruling
  @redraft(group, decided)
}

fn Comparison.discard(edit self, group: Size, asked_rows: [Size]) fails RulingError {
  proved require every row in asked_rows { @groups.group_of.get(row) == group }
  claim if fails { identical(self, old self) }
  claim @has_values_of(old self)
  claim if succeeds {
    every id: RowId {
      @is_discarded(id)
        == ((old self).is_discarded(id)
          or (@entered.number(id) is some(row) and asked_rows.has(row)))
    }
  }

  // Rows that the referee joined to these since weren't in the question, and mustn't go with them.
  has_grown = @groups.members[group].any(row => not asked_rows.has(row))
  if has_grown or @docket.drafts[group].decided.has_values() { fail :contradicts_earlier_ruling }
  @redraft(group, :discarded)
}

fn Comparison.join(edit self, group: Size, asked_rows: [Size], id: RowId) fails RulingError {
  proved require every row in asked_rows { @groups.group_of.get(row) == group }
  claim @links.includes(old @links)
  claim if succeeds {
    @entered.number(id) is some(row)
      and every asked in asked_rows { @links.between(asked, Size(row)) == :same }
  }

  claim if fails { identical(self, old self) }
  claim @keeps_values_of(old self)
  claim if succeeds {
    every each: RowId {
      @is_discarded(each) == (old self).is_discarded(each) and every field: Int {
        @ruled(each, field)
          == if (old self).group_of(each) == group or (old self).are_one_record(each, id) {
            (old self).ruled_for(group, field) else (old self).ruled(id, field)
          } else {
            (old self).ruled(each, field)
          }
      }
    }
  }

  claim if succeeds {
    every each: RowId {
      if (old self).group_of(each) == group or (old self).are_one_record(each, id) {
        @group_of(each) == group
      }
    }
  }

  row = Size(@entered.find(id) else fail :no_such_row(id))
  if asked_rows.has(row) { fail :already_in_record(id) }

  other = @groups.group_of[row]
  if other != group {
    were_separated = @links.has_any(:apart, @groups.members[group], @groups.members[other])
    if were_separated { fail :contradicts_earlier_ruling }

    decided = @docket.drafts[group].decided.combined(@docket.drafts[other].decided)
      else fail :contradicts_earlier_ruling
    @groups.join(row, asked_rows[0])
    @docket.remove(other)
    @docket.redraft(@entered, group, @groups.members[group], decided)
  }

  @links.add_all(:same, asked_rows, [row])
}

fn Comparison.separate(edit self, group: Size, asked_rows: [Size], ids: [RowId]) fails RulingError {
  proved require every row in asked_rows { @groups.group_of.get(row) == group }
  claim @links.includes(old @links)
  claim if succeeds {
    every id: RowId {
      if @entered.number(id) is some(row) and asked_rows.has(row) and not ids.has(id) {
        every other in ids { @link(id, other) == :apart }
      }
    }
  }

  claim if fails problem { identical(self, old self) and problem is not :row_changed(_) }
  claim @has_values_of(old self)
  claim every id: RowId { @is_discarded(id) == (old self).is_discarded(id) }

  var rows = @find_all(ids)
  members = @groups.members[group]
  is_part = rows.all(row => members.has(row)) and 0 < rows.size < members.size
  if not is_part { fail :not_part_of_record }

  // If the ruling divides the question's rows, a row that was joined to one since stays with it.
  if asked_rows.any(row => not rows.has(row)) {
    rows = @links.with_joined(rows, members.filter(row => not asked_rows.has(row)))
  }

  prove every other in ids { @entered.number(other) is some(row) and rows.has(row) }
  prove every id: RowId {
    if @entered.number(id) is some(row) and asked_rows.has(row) and rows.has(row) { ids.has(id) }
  }

  @split(group, rows)
}

// Moves some of a group's rows into a new one.
fn Comparison.split(edit self, group: Size, rows: [Size]) fails RulingError {
  proved require every row in rows { @groups.group_of.get(row) == group }
  claim if fails problem { identical(self, old self) and problem is not :row_changed(_) }
  claim @has_values_of(old self) and @links.includes(old @links)
  claim every id: RowId { @is_discarded(id) == (old self).is_discarded(id) }
  claim if succeeds {
    every other, was in old @groups.group_of {
      was != group
        or rows.has(other)
        or every row in rows { @links.between(Size(other), row) == :apart }
    }
  }

  // There would be no telling which of the two records an earlier ruling was meant for.
  decided = @docket.drafts[group].decided
  if decided is :discarded or decided.has_values() { fail :contradicts_earlier_ruling }

  rest = @groups.members[group].filter(row => not rows.has(row))
  if @links.has_any(:same, rows, rest) { fail :contradicts_earlier_ruling }

  prove every other, was in @groups.group_of {
    rest.has(other) == (was == group and not rows.has(other))
  }

  @links.add_all(:apart, rows, rest)
  @groups.split_off(rows)
  new = @groups.members.size - 1
  @docket.redraft(@entered, group, @groups.members[group], Decided.nothing())
  @docket.redraft(@entered, new, @groups.members[new], Decided.nothing())
  prove every row, was in old @groups.group_of {
    if was == group {
      @groups.group_of[row] == group or @groups.group_of[row] == new
    } else {
      @groups.group_of[row] == was and was != new
    }
  }

  prove every field: Int { (old self).ruled_for(group, field) is none }
  prove every field: Int {
    @ruled_for(group, field) is none and @ruled_for(new, field) is none
  }
}

fn Comparison.find_all(self, ids: [RowId]) -> List<Size> fails RulingError {
  claim if succeeds {
    every row: Size {
      result.has(row) == any id in ids { @entered.number(id) == row }
    }
  }

  claim if succeeds {
    every id in ids { @entered.number(id) is not none }
  }

  var rows = List<Size>()
  for id in ids {
    rows.push_unique(Size(@entered.find(id) else fail :no_such_row(id)))
  }

  rows
}

fn Comparison.redraft(edit self, group: Size, decided: Decided) {
  proved require decided.has_no_dittos(@entered.fields)

  @docket.redraft(@entered, group, @groups.members[group], decided)
}

fn Comparison.records(self) -> Records {
  Records { entries: @entered, groups: @groups, docket: @docket }
}

fn Comparison.decided(self, row: Int) -> read Decided {
  @docket.drafts[@groups.group_of[row]].decided
}

fn Comparison.in_order(self) -> List<Size> {
  claim every group: Size { result.count_of(group) == Int(@groups.has_rows(group)) }

  ordering.in_paper_order(@entered, @groups)
}
