// Drops a value's punctuation, except what a number needs. `what_matters` has the whole rule.

import unicode

// The minuses that are set aside while a field's other rules read the rest of a value.
pub data Minuses { before_word: Bool = false, after_number: Bool = false }

pub fn Minuses.put_around(self, take text: Text) -> Text {
  if @before_word { text.insert(0, "-") }
  if @after_number { text.push('-') }
  text
}

type Matter =
  | nothing
  // Otherwise "1.5" would agree with "15", "-5" with "5", and "1/11" with "11/1".
  | part_of_number(Str)
  // As in "-R$5".
  | minus_before_word
  // As in "5.00-" and "5,00- €".
  | minus_after_number

// Says which punctuation matters in a gap, which is all the punctuation, spaces and currency
// symbols between two words or numbers, or at an end of the value.
fn what_matters(before: Str, gap: Str, after: Str) -> Matter {
  if starts_with(after, is_digit) {
    // At the start, a sign may stand apart from its number, as in "- 5".
    if before.is_empty() { return :part_of_number(gap) }

    // Elsewhere a space cuts it off, and what's attached to a word is the word's, as in "A-12".
    (cut_off, attached) = unicode.split_suffix_where(gap, char => not char.is_space())
    if not cut_off.is_empty() or not ends_in_word(before) { return :part_of_number(attached) }
    return :part_of_number(unicode.split_prefix_where(attached, is_punctuation).1)
  }

  if before.is_empty() and starts_with(unicode.trim(gap), is_minus) and after.chars.any(is_digit) {
    return :minus_before_word
  }

  if after.is_empty()
      and ends_with(before, is_digit)
      and gap.chars.filter(is_punctuation) is [only]
      and is_minus(only) {
    return :minus_after_number
  }

  :nothing
}

pub fn without_punctuation(text: Str) -> (Text, Minuses) {
  var kept = "", minuses = Minuses {}, rest = text
  while not rest.is_empty() {
    (gap, after) = unicode.split_prefix_where(rest, is_in_gap)
    for char in gap.chars {
      if not is_punctuation(char) { kept.push_char(char) }
    }

    match what_matters(text[..text.size - rest.size], gap, after) {
      :nothing => {}
      :part_of_number(part) => for char in part.chars {
        if is_punctuation(char) { kept.push_char(char) }
      }
      :minus_before_word => minuses.before_word = true
      :minus_after_number => minuses.after_number = true
    }

    (word, next) = unicode.split_prefix_where(after, char => not is_in_gap(char))
    kept.add(word)
    rest = next
  }

  (kept, minuses)
}

// The "e" of an exponent, as in "1e-5", isn't a word.
fn ends_in_word(text: Str) -> Bool {
  stem = (text.strip_suffix("e") else text.strip_suffix("E"))
    else return ends_with(text, unicode.is_letter)
  not ends_with(unicode.split_suffix_where(stem, is_punctuation).0, is_digit)
}

fn starts_with(text: Str, test: fn(Char) -> Bool) -> Bool {
  text.chars.first() is some(first) and test(first)
}

fn ends_with(text: Str, test: fn(Char) -> Bool) -> Bool {
  var chars = text.chars
  chars.next_back() is some(last) and test(last)
}

// A hyphen or a short dash is taken for a minus. The true minus sign isn't punctuation, so it's
// never dropped.
fn is_minus(char: Char) -> Bool {
  char is '-' | '\u{2010}'..='\u{2013}' | '\u{fe63}' | '\u{ff0d}'
}

fn is_in_gap(char: Char) -> Bool {
  char.is_space() or is_punctuation(char) or is_in_category(char, "Sc")
}

fn is_punctuation(char: Char) -> Bool { is_in_category(char, "P") }

fn is_digit(char: Char) -> Bool { is_in_category(char, "N") }

// Takes a Unicode general category or its first letter: P is punctuation, N is a number, and Sc is
// a currency symbol.
fn is_in_category(char: Char, label: Str) -> Bool {
  unicode.category(char).label.starts_with(label)
}
