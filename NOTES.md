# Notes

## Open questions
- Is a record with a key that's on two pages "equal in every field" while one page's typists disagree
  about a field? It is if one of them has the other page's value. Otherwise any typo in an overlap
  would put its record in twice. The price is that a twin who's mistyped as the other twin is joined.
- Does a ditto that doesn't help to settle its field still keep another value from settling it? It does,
  so two such dittos against two other typists are asked, as any tie is.

## Rules that must always hold
1. No value is settled unless the required number of different typists typed it, or the referee
   ruled on it.
2. No row that I entered goes missing: each is aligned or reported as unmatched, exactly once.
3. I get the same records, questions and tallies in whatever order I supply the copies.
4. Each real disagreement is asked once, a run of answers one field late is one question, and a
   difference that I said doesn't matter is never asked. No field is in two questions.
5. A ruling is applied to the question that it was given for, and isn't silently overturned.
6. A copy is charged only with mistakes that it made, and with each of them once.
7. Where a copy's rows in one record differ, only the referee settles that field.
8. A saved join (`:same_as_seen`) reaches the row that the referee saw, or is refused.
9. A value that's a mark, isn't allowed or was queried is final only if the referee ruled it.
10. A limit never chooses between the typists' values. Adding one changes no alignment, and keeps
    every question that's asked without it, with its id.
11. A query stays with its row through joins, separations and reopening.
12. No agreed record has a ditto in a field that lists it.
13. With no dittos listed, no rule about dittos changes any answer or id.
14. Records on different pages that each have the required typists stay apart, unless they have a key
    and are equal in every field, or the referee joins them.
15. A row with a ditto in its key is a double only if the referee rules so.
16. A ditto under a discarded or skipped row never settles a value that the kept record above doesn't
    have.

## Other rules
- At least two typists are always required. Typists' names are compared without regard to case.
- Copies are independent if different typists typed them. Each copy counts as its own typist's, unless
  the caller names the same typist for several.
- With two required, two copies outvote a third. Two values that both have the required number are
  asked, even at three against two.
- A typist whose two copies differ in a field of a record backs neither value, but can be outvoted.
- Of the spellings that agree, the record gets the one that most typists used, then one in mixed
  case, then the shortest, and then the first in the alphabet.
- Whether an accented letter is one character or two never matters.
- Ł and Ø aren't accented letters, so ignoring accents still asks about Søren and Soren.
- Ignoring punctuation keeps it within or before a number, so 1.5 isn't 15 and -$5 isn't $5. It also
  keeps a minus that begins a value with a digit in it, apart from spaces, or that follows the last
  digit with only spaces and currency symbols around it. So 5- is neither 5 nor -5. A hyphen or an en
  dash is a minus there, but an em dash isn't, and ½ counts as a digit. The rest is dropped after a word
  or at the end, so A-12 is A12, 12/- is 12, and 5% is 5.
- Ignoring a number's format doesn't read thousands separators or decimal commas.
- A range reads a number as `:number_format` does, so it takes " 7", ".5" and "5.", but not "5-". It
  also takes any synonym of a number that's in it. Its own ends aren't read by the field's rules.
- Limits take a cell of nothing but spaces for a blank, even where spacing matters and votes don't.
- A field that needs an answer allows no blank, even one that it lists, and no synonym of a blank.
- A mark is a mark even if the field also allows it, or lists it as a synonym. Its synonyms aren't.
- In aligning, only a key's mark counts as a blank. Elsewhere a mark is a value like any other, except
  that it's never a typo away from one.
- A ditto counts as its typist's typing of the value above it, even if the field also allows the ditto
  or lists it as a synonym. Under a mark it's a mark, and under cells past the last field it has no vote.
- A ditto always has the value above it in its own copy, even under a skipped or discarded row. It only
  stops helping to settle its field, and so do the dittos that repeat it, down to a record whose value
  was ruled or written out by the required typists.
- A record counts as kept until it's discarded. So a record that only such dittos would settle waits,
  and isn't agreed, while the record above is in question.
- A copy has skipped the record above if it has no row in it, even if its typist has one in another
  file. Any other copy can show that record, even one in a different order.
- Where the copies don't show which record is just above a ditto, each that may be has to have its value.
  If that's a stretch of several records, the ditto doesn't help.
- Rows are aligned by what their dittos stand for before any ruling, or by their place if they differ
  only through dittos. A ruling doesn't realign them.
- Such rows don't count toward two copies being one page if the rows above them differ in several fields
  and not by a run. Otherwise two families of the same shape would pass for one page.
- A ditto that was typed a field late or early is part of its run, and is read in the field that it was
  meant for.
- A query is about the record's value, so it's asked even if the row that it names was outvoted. If
  that row is joined to a record whose value has been ruled, that ruling answers it.
- A short row ends in blanks. Cells past the last field are shown as part of it, joined by " | ",
  and that row has no vote on the last field.
- A row that no other copy has, with the same key as another in its copy and much the same contents,
  is put in that one's record. If no other copy has that key, the two may differ in only one field. If
  it has no key, it's asked about, since the other copy may have skipped a real repeat. So it is if
  either of the two has a ditto in its key.
- A key may repeat, so a row that both typists correct by retyping is two records. Equal rows with a
  key that both write out are one record, even if the paper has two. A key of only blanks and marks is
  no key.
- A copy that covers two pages doesn't join their records, and counts as a typist of neither page in
  keeping them apart.
- A row that has nothing but its key in common with a record isn't outvoted. It's left unmatched.
- A record that too few typists have is always asked about, however many copies lack it.
- A run needs three fields that differ, or two and the blank that the slip left. Runs that overlap or
  touch are one question. A run is settled only if the required typists agree on the whole of it,
  and no copy's own rows differ inside it.
- A fainter run, such as one among yes and no answers that changes two fields and leaves no blank, or
  that a typo cuts in two, is two questions and two mistakes.
- Records come in an order that suits every copy. Among copies that conflict, the longest prevails.
- A record can't be separated or discarded once a value of it has been ruled, until it's reopened.
  Nor can it be discarded by a question that was asked before other rows were joined to it.
- Rows that a ruling joined can't be separated until their record is reopened, and rows that a ruling
  separated can't be joined until either record is. Reopening moves no row.
- When a question's rows are separated, a row that was joined to one of them since stays with it.
- A row stays in `unmatched_rows()` after it's kept or discarded, and leaves when it's joined to
  another copy's.
- A discarded row that equals another anywhere in its copy is a double, except that the first is a
  stray if none was kept.
- A copy that covers only some of the records is charged with skipping the rest.
- A mark outside a run is charged as unread, even in a key. No mistake names a field that the referee
  ruled a mark.
- A run through a field that's ruled a mark is still charged, for its other fields. The mark can cut it
  in two as a typo does, if the typist read something there.
- A ditto is charged only if its record differs from the one above, both in its copy and among the kept
  records. It isn't charged while the value above is open, or if that's ruled a mark. One with nothing
  above it is charged as unread, unless its copy skipped the row that it repeats.
- A question waits, and isn't listed, while all its values are in dispute in the record above its dittos.
  Marks, limits and queries don't wait. Questions that wait only for each other are asked last.
