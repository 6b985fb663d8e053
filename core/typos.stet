// Recognizes two values that are a single slip of the fingers apart.

pub type Typo = transposed | one_character

// Says how two values differ, if two neighboring characters were swapped, or if one was added, left
// out or replaced. Values that have nothing in common, such as "3" and "7", aren't a typo apart.
pub fn typo_between(a: Str, b: Str) -> Typo? {
  if (a.size - b.size).abs() > 4 { return none }  // That's more than any one character.

  (left, right) = (a.char_list(), b.char_list())
  before = left.common_prefix(right).size
  after = left[before..].common_suffix(right[before..]).size
  match (left[before..left.size - after], right[before..right.size - after]) {
    ([w, x], [y, z]) if w == z and x == y => :transposed
    ([_], [_]) | ([_], []) | ([], [_]) if before + after > 0 => :one_character
    else => none
  }
}
