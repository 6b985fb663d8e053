// A form's fields, and the rules that say which differences in each of them matter.

import unicode
import ./numbers { Range, plain_number }

// A kind of difference that a field may ignore.
pub type Difference =
  // "Smith" and "SMITH".
  | letter_case
  // White space at either end, and how much there is between words.
  | spacing
  // "José" and "Jose".
  | accents
  // "O'Neil" and "ONeil". Punctuation that's part of a number still matters, as in "5.00-".
  | punctuation
  // "+07.50" and "7.5". A value that isn't a plain decimal number is compared as text.
  | number_format

pub data Field {
  name: Text,
  // Together, a form's key fields identify a record.
  is_key: Bool = false,
  ignores: List<Difference> = [],
  // Each list has spellings that mean the same, such as ["y", "yes"]. A spelling may be in only
  // one.
  synonyms: List<List<Text>> = [],
  // A rule of the caller's own, such as one for dates, which is applied before the others.
  normalize: fn(Str) -> Text = as_typed,
  // If there's a list or a range, a value has to be in one of them, or else be blank.
  allows: List<Text> = [],
  range: Range? = none,
  // Whether a blank isn't allowed.
  needs_answer: Bool = false,
  // Whole cells that mean "I can't read this", such as "?". The rules above don't apply to them.
  marks: List<Text> = [],
  // Whole cells that mean "the same as in the row above", such as "do". Nor do they apply to these.
  dittos: List<Text> = [],
}

// What a cell says. Two cells of a field agree exactly when their meanings are equal.
pub type Meaning = illegible | text(Text)

fn as_typed(text: Str) -> Text { text }

// A cell by itself has nothing above it, so here a ditto counts as a mark.
pub fn Field.meaning(self, typed: Str) -> Meaning {
  if @is_mark(typed) or @is_ditto(typed) { :illegible } else { :text(@comparable(typed)) }
}

internal fn Field.is_mark(self, typed: Str) -> Bool { is_one_of(@marks, typed) }

pub fn Field.is_ditto(self, typed: Str) -> Bool { is_one_of(@dittos, typed) }

fn is_one_of(signs: [Text], typed: Str) -> Bool {
  if signs.is_empty() { return false }
  if signs.has(typed) { return true }

  cell = unicode.nfc(unicode.trim(typed))
  signs.any(sign => unicode.nfc(unicode.trim(sign)) == cell)
}

// Returns the text by which a value is compared, unless it's a mark.
pub fn Field.comparable(self, typed: Str) -> Text {
  text = @without_ignored(typed)
  for spellings in @synonyms {
    if spellings.any(spelling => @without_ignored(spelling) == text) {
      // Any one of the list would do, but a synonym for a blank has to stay blank.
      return spellings.map(spelling => @without_ignored(spelling)).min() else panic("it has one")
    }
  }

  text
}

// Returns a spelling that's in two lists of synonyms, and so has no single meaning.
internal fn Field.ambiguous_synonym(self) -> Text? {
  var list_of = Map<Text, Int>()
  for list, spellings in @synonyms {
    for spelling in spellings {
      if list_of.get_or_insert(@without_ignored(spelling), list) != list { return spelling }
    }
  }

  none
}

internal fn Field.without_ignored(self, typed: Str) -> Text {
  // Nobody can see whether an accented letter is one character or two, so that never matters.
  var text = unicode.nfc(@normalize(typed))
  if @ignores.has(:letter_case) { text = unicode.nfc(unicode.fold_full(text)) }
  if @ignores.has(:accents) { text = without_accents(text) }

  // A minus that would go with the punctuation is set aside, so that the other rules can still read
  // the rest.
  starts_with_minus = @ignores.has(:punctuation) and has_minus_before_word(text)
  ends_with_minus = @ignores.has(:punctuation) and has_trailing_minus(text)
  if @ignores.has(:punctuation) { text = without_punctuation(text) }
  if @ignores.has(:spacing) { text = unicode.words(text).join(" ") }
  if starts_with_minus { text.insert(0, "-") }
  if @ignores.has(:number_format) and plain_number(unicode.trim(text)) is some(number) {
    text = number
  }

  if ends_with_minus { text.push('-') }
  text
}

// Whether a value begins as "-R$5" does. `without_punctuation` keeps a minus that no word cuts off
// from its number.
fn has_minus_before_word(text: Str) -> Bool {
  if not (unicode.trim(text).chars.first() is some(first) and is_minus(first)) { return false }

  chars = text.char_list()
  digit = chars.find_where(char => is_in_category(char, "N")) else return false
  chars[..digit].any(char => not is_in_category(char, "P") and not is_space_or_currency(char))
}

// Whether a value ends as "5.00-" does, apart from spaces and currency symbols.
fn has_trailing_minus(text: Str) -> Bool {
  if not text.chars.any(is_minus) { return false }

  [.., digit, last] = text.chars.filter(char => not is_space_or_currency(char)) else return false
  is_minus(last) and is_in_category(digit, "N")
}

// A hyphen or a short dash is taken for a minus. The true minus sign isn't punctuation, so it's
// never dropped.
fn is_minus(char: Char) -> Bool {
  char is '-' | '\u{2010}'..='\u{2013}' | '\u{fe63}' | '\u{ff0d}'
}

fn is_space_or_currency(char: Char) -> Bool { char.is_space() or is_in_category(char, "Sc") }

// Only the marks of Latin, Greek and Cyrillic go, since in other scripts a mark can be a vowel.
fn without_accents(text: Str) -> Text {
  var kept = ""
  for char in unicode.nfd(text).chars {
    if char is not '\u{300}'..='\u{36f}' { kept.push_char(char) }
  }

  unicode.nfc(kept)
}

// Punctuation that leads up to a number is kept unless it follows a word. Otherwise "1.5" would
// agree with "15", "-5" with "5", and "1/11" with "11/1".
fn without_punctuation(text: Str) -> Text {
  var kept = "", pending = "", is_at_start = true, follows_word = false, follows_number = false
  for char in text.chars {
    if is_in_category(char, "P") {
      if not follows_word { pending.push_char(char) }
      continue
    }

    is_number = is_in_category(char, "N")
    if is_number { kept.add(pending) }

    // A sign may stand apart from its number, as in "-$5" and "- 5".
    may_follow_sign = is_in_category(char, "Sc") or (is_at_start and char.is_space())
    if not may_follow_sign {
      pending.clear()
      is_at_start = false
    }

    is_exponent = follows_number and char is 'e' | 'E'
    kept.push_char(char)
    follows_word = unicode.is_letter(char) and not is_exponent
    follows_number = is_number
  }

  kept
}

// Takes a Unicode general category or its first letter: P is punctuation, N is a number, and Sc is
// a currency symbol.
fn is_in_category(char: Char, label: Str) -> Bool {
  unicode.category(char).label.starts_with(label)
}
