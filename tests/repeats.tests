// Checks which rows are called doubles against a plain search of each whole copy.

import random
import transcriptions { Comparison, RowId }
import ./jobs { Job }
import ./reports { rows_of }

// Returns the other rows of this one's copy that equal it, in their order.
fn equal_rows(job: Job, id: RowId) -> List<RowId> {
  job.ids().filter(other => {
    other != id and other.copy_name == id.copy_name and job.values(other) == job.values(id)
  })
}

// Joins a few records at random, so that some have several different rows of one copy.
fn after_joins(job: Job, seed: Int) -> Comparison {
  var comparison = job.compare(job.copies()), rng = random.new(seed)
  for _ in 0..rng.below(3) {
    question = rng.choice(comparison.questions()) else break
    other = job.ids()[rng.below(job.ids().size)]
    comparison.apply(question.id, :same_as(other)) catch :already_in_record(_) {}
  }

  comparison
}

// Draws all of each copy's rows from its first three, so that many repeat.
fn with_repeats(job: Job, seed: Int) -> Job {
  var repeated = job, rng = random.new(seed)
  for edit rows in repeated.rows {
    if not rows.is_empty() {
      rows = List.filled_by(5, _ => rows[rng.below(min(rows.size, 3))])
    }
  }

  repeated
}

test "a lone record's question names the nearest equal row of another record" (
  arbitrary: Job,
  seed: u16,
) {
  for job in [arbitrary, with_repeats(arbitrary, seed)] {
    for question in after_joins(job, seed).questions() {
      rows = rows_of(question)
      candidates = rows.flat_map(row => {
        others = equal_rows(job, row).filter(other => not rows.has(other))
        others.map(other => ((other.index - row.index).abs(), other))
      })

      expect (question.repeats is not none)
        == (question.reason == :too_few_copies and not candidates.is_empty())
      named = question.repeats else continue
      expect candidates.any(((distance, id)) => {
        id == named and candidates.all(((far, other)) => (distance, id.index) <= (far, other.index))
      })
    }
  }
}

test "a discarded row is a double if an equal one is earlier in its copy, or was kept" (
  arbitrary: Job,
  seed: u16,
) {
  for job in [arbitrary, with_repeats(arbitrary, seed)] {
    var comparison = after_joins(job, seed), rng = random.new(seed)
    while comparison.questions().first() is some(question) {
      is_dropped = question.reason == :too_few_copies and rng.chance(0.7)
      comparison.apply(question.id, if is_dropped { :discard } else { :choose(0) })
    }

    kept = comparison.final_records().flat_map(record => record.rows)
    for id in job.ids().filter(each => not kept.has(each)) {
      is_double = equal_rows(job, id).any(other => other.index < id.index or kept.has(other))
      kinds = comparison.mistakes().filter(each => each.row == id).map(each => each.kind)
      expect kinds == [if is_double { :doubled_row } else { :stray_row }]
    }
  }
}
