// Plain decimal numbers, which are kept as text so that they can have any number of digits.

import unicode

// The numbers from one end to the other, including both. An end is written as "110" or "-0.5" is.
pub data Range { from: Text, to: Text }

// Whether both ends are numbers, and it doesn't run backwards.
internal fn Range.is_valid(self) -> Bool { @has(@from) }

// Whether the text is a plain decimal number in the range, apart from spaces at its ends.
internal fn Range.has(self, text: Str) -> Bool {
  number = plain_number(unicode.trim(text)) else return false
  from = plain_number(unicode.trim(@from)) else return false
  to = plain_number(unicode.trim(@to)) else return false
  is_at_most(from, number) and is_at_most(number, to)
}

// Takes two numbers in their shortest spellings.
fn is_at_most(a: Str, b: Str) -> Bool {
  match (a.strip_prefix("-"), b.strip_prefix("-")) {
    (none, none) => magnitude(a) <= magnitude(b)
    (some(left), some(right)) => magnitude(right) <= magnitude(left)
    (some(_), none) => true
    (none, some(_)) => false
  }
}

// Numbers with equally many digits before the point are in the same order as their texts.
fn magnitude(unsigned: Str) -> (Int, Str) { (unsigned.find_or_end('.'), unsigned) }

// Returns a decimal number's shortest spelling. It works on the digits, so none is rounded away.
pub fn plain_number(text: Str) -> Text? {
  unsigned = text.strip_prefix("-") else text.trim_prefix("+")
  (whole, after_point) = unsigned.cut('.')
  fraction = after_point else ""
  digits = whole + fraction
  if digits.is_empty() or not digits.bytes.all(byte => byte.is_digit()) { return none }

  (_, short_whole) = unicode.split_prefix_where(whole, char => char == '0')
  (short_fraction, _) = unicode.split_suffix_where(fraction, char => char == '0')
  if short_whole.is_empty() and short_fraction.is_empty() { return "0" }

  sign = if text.starts_with("-") { "-" } else { "" }
  point = if short_fraction.is_empty() { "" } else { "." }
  "{sign}{if short_whole.is_empty() { "0" } else { short_whole }}{point}{short_fraction}"
}
