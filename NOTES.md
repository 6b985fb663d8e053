# Notes

## Rules that must always hold
1. No value is settled unless the required number of different typists typed it, or the referee ruled
   on it. Only the referee settles a field in which one copy's rows of a record differ, or a value
   that's a mark, isn't allowed or was queried.
2. No row that I entered goes missing: each is aligned or reported as unmatched, exactly once.
3. I get the same records, questions and tallies in whatever order I supply the copies.
4. Each real disagreement is asked once, a run of answers one field late is one question, and a
   difference that I said doesn't matter is never asked. No field is in two questions.
5. A ruling is applied to the question that it was given for, and isn't silently overturned. A saved
   join (`:same_as_seen`) reaches the row that the referee saw, or is refused.
6. A copy is charged only with mistakes that it made, and with each of them once.
7. A limit never chooses between the typists' values. Adding one changes no alignment, and keeps every
   question that's asked without it, with its id.
8. A query stays with its row through joins, separations and reopening.
9. Records on different pages that each have the required typists stay apart, unless they have a key
   and are equal in every field, or the referee joins them.
10. No agreed record has a ditto in a field that lists it. A ditto under a discarded or skipped row
    never settles a value that the kept record above doesn't have, and a row with a ditto in its key
    is a double only if the referee rules so.

## Other rules
These are the ones that neither SPEC.md nor README.md gives.

### Votes
- At least two typists are always required. Typists' names are compared without regard to case.
- A typist whose two copies differ in a field of a record backs neither value, but can be outvoted.
- Of the spellings that agree, the record gets the one that most typists used, then one in mixed
  case, then the shortest, and then the first in the alphabet.
- A record that too few typists have is always asked about, however many copies lack it.
- A short row ends in blanks. Cells past the last field are shown as part of it, joined by " | ",
  and that row has no vote on the last field.
- A run needs three fields that differ, or two and the blank that the slip left. A fainter one, such
  as one that a typo cuts in two, is two questions and two mistakes. Runs that overlap or touch are
  one question. A run is settled only if the required typists agree on the whole of it, and no copy's
  own rows differ inside it.

### Fields
- Whether an accented letter is one character or two never matters. Ł and Ø aren't accented letters,
  so ignoring accents still asks about Søren and Soren.
- Ignoring punctuation keeps it within or before a number, unless it follows a word. Apart from the
  minuses in README.md, the rest is dropped, so A-12 is A12, 12/- is 12, and 5% is 5. A hyphen or an en
  dash is such a minus, but an em dash isn't. Spaces may come before one that begins a value, ½ counts
  as a digit, and 5- is neither 5 nor -5.
- Ignoring a number's format doesn't read thousands separators or decimal commas. A range reads a
  number the same way, so it takes " 7", ".5" and "5.", but not "5-". It also takes any synonym of a
  number that's in it. Its own ends aren't read by the field's rules.
- Limits take a cell of nothing but spaces for a blank, even where spacing matters and votes don't. A
  field that needs an answer allows no blank, even one that it lists, and no synonym of a blank.
- A mark or a ditto is one even if the field also allows it, or lists it as a synonym. Its synonyms
  aren't.

### Aligning
- A key of only blanks and marks is no key. Outside a key, a mark is aligned as any other value is,
  except that it's never a typo away from one.
- A key may repeat, so a row that both typists correct by retyping is two records. A row that has
  nothing but its key in common with a record isn't outvoted, and is left unmatched.
- A row that no other copy has, with the same key as another in its copy and much the same contents,
  is put in that one's record. If no other copy has that key, the two may differ in only one field. If
  they have no key, or either has a ditto in its key, it's asked about instead.
- Rows are aligned by what their dittos stand for before any ruling, and a ruling doesn't realign them.
- Records come in an order that suits every copy. Among copies that conflict, the longest prevails.

### Pages
- While one page's typists disagree about a field of a record with a key, it counts as equal to another
  page's if one of them has that page's value. So a typo in an overlap doesn't put its record in twice,
  but a twin who's mistyped as the other twin is joined.
- A copy that covers two pages doesn't join their records, and counts as a typist of neither page in
  keeping them apart.
- Rows that are aligned only through their dittos don't count toward two copies being one page, if the
  rows above them differ in several fields and not by a run.

### Dittos
- A ditto under a mark is a mark, and one under cells past the last field has no vote. One that was
  typed a field late or early is part of its run, and is read in the field that it was meant for.
- A ditto that doesn't help to settle its field keeps its value, and still stops another value from
  settling it. So two such dittos against two other typists are asked, as any tie is. The dittos that
  repeat it don't help either, down to a record whose value was ruled or written out by the required
  typists.
- The kept record above a ditto is one that hasn't been discarded yet. Any other copy can show it, even
  one in a different order, and the ditto's copy has skipped it if it has no row in it, even if its
  typist has one in another file. Where the copies don't show which record is just above, each that may
  be has to have the ditto's value. If that's a stretch of several records, the ditto doesn't help.
- A question waits, and isn't listed, while all its values are in dispute in the record above its
  dittos. So does one that only dittos that don't help would settle, while that record is in question.
  Marks, limits and queries don't wait. Questions that wait only for each other are asked last.

### Rulings and queries
- A record can't be separated or discarded once a value of it has been ruled, until it's reopened.
  Nor can it be discarded by a question that was asked before other rows were joined to it.
- Rows that a ruling separated can be joined once either record is reopened. Reopening moves no row.
- When a question's rows are separated, a row that was joined to one of them since stays with it.
- A row stays in `unmatched_rows()` after it's kept or discarded, and leaves when it's joined to
  another copy's.
- A query is about the record's value, so it's asked even if the row that it names was outvoted. If
  that row is joined to a record whose value has been ruled, that ruling answers it.

### Mistakes
- A discarded row that equals another anywhere in its copy is a double, except that the first is a
  stray if none was kept.
- A mark in a key is charged as unread, like any other. A run through a field that's ruled a mark is
  still charged, for its other fields. The mark can cut it in two as a typo does, if the typist read
  something there.
- A ditto is charged only if its record differs from the one above, both in its copy and among the kept
  records. It isn't charged while the value above is open, or if that's ruled a mark. One with nothing
  above it is charged as unread, unless its copy skipped the row that it repeats.
