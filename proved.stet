// Rules that are about several calls. Those about one call are beside it.

import json
import ./core/entries { was_entered }
import ./transcriptions { Comparison, Field, RowId, Snapshot, Transcription, compare }

// In any order, the copies give the very same comparison, so every report and ruling is the same.
pub proof fn order_never_decides(
  fields: [Field],
  copies: [Transcription],
  reordered: [Transcription],
  required: Int,
) {
  require is_permutation(copies, reordered)

  claim if compare(fields, copies, required) returns first
      and compare(fields, reordered, required) returns second {
    identical(first, second)
  }

  // Nor does the order decide whether they're refused.
  claim if compare(fields, copies, required) fails _ {
    not (compare(fields, reordered, required) returns _)
  }

  entries.order_leaves_no_trace(fields, copies, reordered, required)
}

// Whatever has been ruled, a row that was entered is either aligned or listed once as unmatched.
pub proof fn each_row_is_aligned_or_unmatched(comparison: Comparison, id: RowId) {
  require was_entered(comparison.copies(), id)

  claim if comparison.aligned_with(id) returns found
      and comparison.unmatched_rows() returns unmatched {
    found is some(others) and unmatched.count_of(id) == if others.is_empty() { 1 } else { 0 }
  }
}

// Saving a snapshot as text loses nothing, so `apply` checks the cells that `snapshot` returned.
pub proof fn a_snapshot_reads_back(seen: Snapshot) {
  claim json.try_decode<Snapshot>(json.encode(seen)) == seen
}

// Whatever has been ruled, no agreed record has a ditto in a field that lists it.
pub proof fn no_agreed_record_has_a_ditto(comparison: Comparison) {
  claim if comparison.agreed_records() returns records {
    every record in records { comparison.has_no_dittos(record) }
  }

  claim if comparison.final_records() returns records {
    every record in records { comparison.has_no_dittos(record) }
  }
}
