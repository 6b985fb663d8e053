# Notes

## Open questions about the spec
- **What makes copies independent?** We take it to mean typed by different people. Each copy counts
  as its own typist's, unless the caller names the same typist for several.
- **Does a dissenting copy force a question?** We say no: with two required, two copies outvote a
  third. To have every difference asked, require as many as there are typists.
- **What if two values both have the required number?** We ask, even at three against two.

## Rules that must always hold
1. No value is settled unless the required number of different typists typed it, or the referee
   ruled on it.
2. No row that I entered goes missing: each is aligned or reported as unmatched, exactly once.
3. I get the same records, questions and tallies in whatever order I supply the copies.
4. Each real disagreement is asked once, a run of answers one field late is one question, and a
   difference that I said doesn't matter is never asked.
5. A ruling is applied to the question that it was given for, and isn't silently overturned.
6. A copy is charged only with mistakes that it made, and with each of them once.
