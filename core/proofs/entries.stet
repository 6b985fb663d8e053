part of entries

// Copies have different names, so there's just one way to sort them by name.
pub proof fn order_leaves_no_trace(
  fields: [Field],
  copies: [Transcription],
  reordered: [Transcription],
  required: Int,
) {
  require is_permutation(copies, reordered)

  claim if Entries.new(fields, copies, required) returns first
      and Entries.new(fields, reordered, required) returns second {
    identical(first, second)
  }

  claim if Entries.new(fields, copies, required) fails problem {
    Entries.new(fields, reordered, required) fails other and other == problem
  }

  permutation_map(copies, reordered, each => each.name)
  prove identical(copies.map(each => each.name).sorted(), reordered.map(each => each.name).sorted())
  prove if repeated_name(copies) is none { identical(by_name(copies), by_name(reordered)) }
}
