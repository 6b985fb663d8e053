// A form's fields, and the rules that say which differences in each of them matter.

import unicode
import ./numbers { Range, plain_number }
import ./punctuation { Minuses, without_punctuation }

// A kind of difference that a field may ignore.
pub type Difference =
  // "Smith" and "SMITH".
  | letter_case
  // White space at either end, and how much there is between words.
  | spacing
  // "José" and "Jose".
  | accents
  // "O'Neil" and "ONeil". Punctuation that's part of a number still matters, as in "5.00-".
  | punctuation
  // "+07.50" and "7.5". A value that isn't a plain decimal number is compared as text.
  | number_format

pub data Field {
  name: Text,
  // Together, a form's key fields identify a record.
  is_key: Bool = false,
  ignores: List<Difference> = [],
  // Each list has spellings that mean the same, such as ["y", "yes"]. A spelling may be in only
  // one.
  synonyms: List<List<Text>> = [],
  // A rule of the caller's own, such as one for dates, which is applied before the others.
  normalize: fn(Str) -> Text = as_typed,
  // If there's a list or a range, a value has to be in one of them, or else be blank.
  allows: List<Text> = [],
  range: Range? = none,
  // Whether a blank isn't allowed.
  needs_answer: Bool = false,
  // Whole cells that mean "I can't read this", such as "?". The rules above don't apply to them.
  marks: List<Text> = [],
  // Whole cells that mean "the same as in the row above", such as "do". Nor do they apply to these.
  dittos: List<Text> = [],
}

// What a cell says. Two cells of a field agree exactly when their meanings are equal.
pub type Meaning = illegible | text(Text)

fn as_typed(text: Str) -> Text { text }

// A cell by itself has nothing above it, so here a ditto counts as a mark.
pub fn Field.meaning(self, typed: Str) -> Meaning {
  if @is_mark(typed) or @is_ditto(typed) { :illegible } else { :text(@comparable(typed)) }
}

internal fn Field.is_mark(self, typed: Str) -> Bool { is_one_of(@marks, typed) }

pub fn Field.is_ditto(self, typed: Str) -> Bool { is_one_of(@dittos, typed) }

fn is_one_of(signs: [Text], typed: Str) -> Bool {
  if signs.is_empty() { return false }
  if signs.has(typed) { return true }

  cell = unicode.nfc(unicode.trim(typed))
  signs.any(sign => unicode.nfc(unicode.trim(sign)) == cell)
}

// Returns the text by which a value is compared, unless it's a mark.
pub fn Field.comparable(self, typed: Str) -> Text {
  text = @without_ignored(typed)
  for spellings in @synonyms {
    if spellings.any(spelling => @without_ignored(spelling) == text) {
      // Any one of the list would do, but a synonym for a blank has to stay blank.
      return spellings.map(spelling => @without_ignored(spelling)).min() else panic("it has one")
    }
  }

  text
}

// Returns a spelling that's in two lists of synonyms, and so has no single meaning.
internal fn Field.ambiguous_synonym(self) -> Text? {
  var list_of = Map<Text, Int>()
  for list, spellings in @synonyms {
    for spelling in spellings {
      if list_of.get_or_insert(@without_ignored(spelling), list) != list { return spelling }
    }
  }

  none
}

internal fn Field.without_ignored(self, typed: Str) -> Text {
  // Nobody can see whether an accented letter is one character or two, so that never matters.
  var text = unicode.nfc(@normalize(typed))
  if @ignores.has(:letter_case) { text = unicode.nfc(unicode.fold_full(text)) }
  if @ignores.has(:accents) { text = without_accents(text) }

  var minuses = Minuses {}
  if @ignores.has(:punctuation) { (text, minuses) = without_punctuation(text) }
  if @ignores.has(:spacing) { text = unicode.words(text).join(" ") }

  // "-+5" isn't a plain number, though what's left of it is.
  may_be_number = @ignores.has(:number_format) and not minuses.before_word
  if may_be_number and plain_number(unicode.trim(text)) is some(number) { text = number }

  minuses.put_around(text)
}

// Only the marks of Latin, Greek and Cyrillic go, since in other scripts a mark can be a vowel.
fn without_accents(text: Str) -> Text {
  var kept = ""
  for char in unicode.nfd(text).chars {
    if char is not '\u{300}'..='\u{36f}' { kept.push_char(char) }
  }

  unicode.nfc(kept)
}
