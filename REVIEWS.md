# Reviews

## 2027-01-09, at aa143f1
I drove the package from a separate caller, and looked hardest at dittos. I built censuses from a known paper on three forms (the ticket's, a wider one, and one with no key), gave two or three typists one to three slips, and ran about 60,000 such jobs, half with dittos and half written out. I also tried one slip above up to 100,000 dittos, which was asked once and took under 5 s, and 15,000 odd forms with random rulings, queries and reopenings, which never panicked.

Unless it says otherwise, each case has two typists required and this form, and "/" parts the rows. house and line are the key. house has the ditto `do`. name ignores punctuation, and has the dittos `do` and `"` and the mark `?`. sex allows m and f, and has the ditto `do`.

### Bugs, worst first
**1. Two different slips outvote a faultless typist, and wrong records become final unasked.**
- ann has the paper: `1,1,Ames,m / 2,1,Bell,m / 2,2,Bell,f / 2,3,Bell,f`.
- bo leaves the house out of row 3: `1,1,Ames,m / 2,1,Bell,m / ,2,do,f / do,3,do,f`.
- cy leaves it out of row 2: `1,1,Ames,m / ,1,Bell,m / do,2,do,f / do,3,do,f`.
- The only question is whether cy's row 2 is on paper. Rule it `:same_as` ann's row 2.

Right: the last two records have house 2, or are asked, and ann isn't charged (rule 6). cy's blank was outvoted in row 2, and README.md says that such a ditto can't outvote anyone. With the dittos written out, both records are right.

Seen: the final records end in `,2,Bell,f / ,3,Bell,f`, and ann has two mistyped keys. NOTES.md limits that rule to values outvoted "when the copies were compared", but no owner would want this answer.

**2. A typist's record is lost, with no question.** The paper is `1,1,Ames,m / do,2,do,f / 2,1,Bell,m / do,2,do,f`.
- ann skips row 3: `1,1,Ames,m / do,2,do,f / do,2,do,f`.
- bo skips row 4: `1,1,Ames,m / do,2,do,f / 2,1,Bell,m`.
- The only question is whether bo's row 3 is on paper. Keep it.

Right: ann's last row is asked about. README.md and NOTES.md both say that skipping a family's first row has the next one asked, and that only the skip is charged. With the dittos written out, it is asked.

Seen: there are three final records, and the second Bell is in none of them, and isn't asked or unmatched. ann is charged with a double, and bo with nothing.

One slip is enough for the false charges (rule 6). Give ann `1,1,Ames,m / do,2,do,f / do,3,do,do / do,2,do,do / do,3,do,f`, and the other two the same with `2,1,Gray,m` as row 4. For her one skip, she's charged with three skips and two doubles. With three typists on this form, 21 of 150 random skips were overcharged.

**3. One run above dittos puts records in twice.**
- ann's first row is a field late: `,1,1,Ames,m / do,2,do,f / do,3,do,f`.
- bo has the paper: `1,1,Ames,m / 1,2,Ames,f / 1,3,Ames,f`.
- Enter `1,1,Ames,m` for the run, and then `:choose(0)` for each question that's left.

Right: one question, three records and one mistake (rules 4 and 6), as when ann writes her dittos out.

Seen: after that ruling there are four more questions. "Too few copies have this record. Is it on paper?" is asked of `1,2,Ames,f` once for ann's row and once for bo's, though they're now equal, key and all, and likewise of `1,3,Ames,f`. Neither names the other. The true answer to each is yes, which gives five final records, and charges each typist with two skips. NOTES.md says that a ruling doesn't realign rows, but not that this follows. On this form, 60 of 150 random late runs cost more than one question, against 3 with no dittos.

**4. README.md's loop takes minutes where a second would do.** The form is a key id, and a parish with the ditto `do`. ann has `1,York` and then dittos. bo has filled `Yrok` down the whole column. Run README.md's first loop, and enter York for each question.

Right: about the time that it takes when ann writes York out, which is 0.1 s for 10,000 rows and 0.3 s for 20,000. The ticket says that dittos shouldn't make a large comparison noticeably slower.

Seen: 75 s and 459 s, with one question in each round.

**5. A run is reported where all three typists typed the same cells.** The form is a key id, and name, town and job, each with the ditto `do`. Each copy's second row is `2,do,do,do`. The first is `1,,York,smith` for ann, `1,Ames,York,smiht` for bo and `1,Ames,York,smith` for cy.

Right: no question, since each slip is outvoted and nobody is out of step (rule 4). There's none with the dittos written out.

Seen: "One copy is a field out of step. What are name, town, job?" about the second record.

### For the owner to decide
README.md or NOTES.md allows each of these, but they could hurt.
- **Dittos repeat a discarded row.** Both have `1,1,Ames,m / house,line,name,sex / 1,2,do,f`, and the referee discards the heading. The last record's name is then `name`, unasked.
- **Dittos ignore a skipped row that's been kept.** ann and bo have `1,1,Ames,m / 2,2,do,f`, and cy has `1,1,Ames,m / 2,1,Bell,m / 2,2,Bell,f`. The referee keeps cy's row 2. The last name is still Ames, unasked, and cy is charged for Bell.
- **An agreed record can repeat a value that's in question.** Both have `1,1,Ames,m / 1,2,do,f`, and the first name is queried. `agreed_records()` still has `1,2,Ames,f`, which the ruling may change. A caller who exports records as they're agreed keeps the old name.
- **A mark is asked again in every row of dittos below it,** even after the referee has ruled that nobody can read it. Both have `1,1,?,m / 1,2,do,f / 1,3,do,f`, and that's three questions.
- **Twins with one key come out as one record,** even if every typist has both. `1,1,Ames,m / 1,2,do,f / 1,2,do,f` in both copies gives two records and no question.
- **Ignoring punctuation settles `5%` as `5`, and `12/-` as `12`.**
