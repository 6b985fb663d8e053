// Rules that are about several calls. Those about one call are beside it.

import ./core/entries
import ./transcriptions { Field, Transcription, compare }

// In any order, the copies give the very same comparison, so every report and ruling is the same.
pub proof fn order_never_decides(
  fields: [Field],
  copies: [Transcription],
  reordered: [Transcription],
  required: Int,
) {
  require is_permutation(copies, reordered)

  claim if compare(fields, copies, required) returns first
      and compare(fields, reordered, required) returns second {
    identical(first, second)
  }

  // Nor does the order decide whether they're refused.
  claim if compare(fields, copies, required) fails _ {
    not (compare(fields, reordered, required) returns _)
  }

  entries.order_leaves_no_trace(fields, copies, reordered, required)
}
