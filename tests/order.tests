// Supplies long copies in every order. tests/rules.tests does so for short, arbitrary ones.

import random { Rng }
import transcriptions { Field, Transcription, compare }
import ./office { Office, Paper, reports_are_equal }

fn orders(copies: [Transcription]) -> List<List<Transcription>> {
  if copies.size <= 1 { return [copies.list()] }

  var all = List<List<Transcription>>()
  for at, first in copies {
    for rest in orders(copies[..at] + copies[at + 1..]) { all.push([first].list() + rest) }
  }

  all
}

test "an office's copies give the same reports in every order, before and after refereeing" {
  var office = Office.new(7, each(Paper.all), 200, each(2, 3))
  if each(false, true) { office.shuffle(7) }

  before = compare(office.fields, office.copies)
  var after = copy before
  _ = office.referee(edit after)
  for copies in orders(office.copies) {
    var other = compare(office.fields, copies)
    expect reports_are_equal(before, other)
    _ = office.referee(edit other)
    expect reports_are_equal(after, other)
  }
}

// The copies are equally long and start alike, so only a late row or a name can rank them. There
// are few values and many slips, so pairs of rows tie and contradict each other.
fn close_copies(edit rng: Rng) -> List<Transcription> {
  paper = List.filled_by(40, _ => List.filled_by(3, _ => "{rng.below(4)}"))
  var copies = List<Transcription>()
  for name in ["a", "b", "c", "d"] {
    var rows = copy paper
    for _ in 0..4 * rng.below(3) {
      (at, other) = (rng.between(10, 39), rng.between(10, 39))
      match rng.below(3) {
        0 => rows.swap(at, other)
        1 => rows[at] = rows[other]
        else => rows[at][rng.below(3)] = "{rng.below(4)}"
      }
    }

    copies.push(Transcription { name, rows })
  }

  copies
}

test "copies that are hard to rank give the same reports in every order" {
  var rng = random.new(each(0..4))
  fields = [
    Field { name: "id", is_key: each(false, true) },
    Field { name: "x" },
    Field { name: "y" },
  ]
  copies = close_copies(edit rng)
  required = each(2, 3)
  first = compare(fields, copies, required)
  for other in orders(copies) {
    expect reports_are_equal(first, compare(fields, other, required))
  }
}
