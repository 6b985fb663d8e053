# Reviews

## 2027-01-09, at aa143f1
I drove the package from a separate caller, and looked hardest at dittos. I built censuses from a known paper on three forms (the ticket's, a wider one, and one with no key), gave two or three typists one to three slips, and ran about 60,000 such jobs, half with dittos and half written out. I also tried one slip above up to 100,000 dittos, which was asked once and took under 5 s, and 15,000 odd forms with random rulings, queries and reopenings, which never panicked.

Unless it says otherwise, each case has two typists required and this form, and "/" parts the rows. house and line are the key. house has the ditto `do`. name ignores punctuation, and has the dittos `do` and `"` and the mark `?`. sex allows m and f, and has the ditto `do`.

### Bugs, worst first
**1. Two different slips outvote a faultless typist, and wrong records become final unasked.**
- ann has the paper: `1,1,Ames,m / 2,1,Bell,m / 2,2,Bell,f / 2,3,Bell,f`.
- bo leaves the house out of row 3: `1,1,Ames,m / 2,1,Bell,m / ,2,do,f / do,3,do,f`.
- cy leaves it out of row 2: `1,1,Ames,m / ,1,Bell,m / do,2,do,f / do,3,do,f`.
- The only question is whether cy's row 2 is on paper. Rule it `:same_as` ann's row 2.

Right: the last two records have house 2, or are asked, and ann isn't charged (rule 6). cy's blank was outvoted in row 2, and README.md says that such a ditto can't outvote anyone. With the dittos written out, both records are right.

Seen: the final records end in `,2,Bell,f / ,3,Bell,f`, and ann has two mistyped keys. NOTES.md limits that rule to values outvoted "when the copies were compared", but no owner would want this answer.

**2. A typist's record is lost, with no question.** The paper is `1,1,Ames,m / do,2,do,f / 2,1,Bell,m / do,2,do,f`.
- ann skips row 3: `1,1,Ames,m / do,2,do,f / do,2,do,f`.
- bo skips row 4: `1,1,Ames,m / do,2,do,f / 2,1,Bell,m`.
- The only question is whether bo's row 3 is on paper. Keep it.

Right: ann's last row is asked about. README.md and NOTES.md both say that skipping a family's first row has the next one asked, and that only the skip is charged. With the dittos written out, it is asked.

Seen: there are three final records, and the second Bell is in none of them, and isn't asked or unmatched. ann is charged with a double, and bo with nothing.

One slip is enough for the false charges (rule 6). Give ann `1,1,Ames,m / do,2,do,f / do,3,do,do / do,2,do,do / do,3,do,f`, and the other two the same with `2,1,Gray,m` as row 4. For her one skip, she's charged with three skips and two doubles. With three typists on this form, 21 of 150 random skips were overcharged.

**3. One run above dittos puts records in twice.**
- ann's first row is a field late: `,1,1,Ames,m / do,2,do,f / do,3,do,f`.
- bo has the paper: `1,1,Ames,m / 1,2,Ames,f / 1,3,Ames,f`.
- Enter `1,1,Ames,m` for the run, and then `:choose(0)` for each question that's left.

Right: one question, three records and one mistake (rules 4 and 6), as when ann writes her dittos out.

Seen: after that ruling there are four more questions. "Too few copies have this record. Is it on paper?" is asked of `1,2,Ames,f` once for ann's row and once for bo's, though they're now equal, key and all, and likewise of `1,3,Ames,f`. Neither names the other. The true answer to each is yes, which gives five final records, and charges each typist with two skips. NOTES.md says that a ruling doesn't realign rows, but not that this follows. On this form, 60 of 150 random late runs cost more than one question, against 3 with no dittos.

**4. README.md's loop takes minutes where a second would do.** The form is a key id, and a parish with the ditto `do`. ann has `1,York` and then dittos. bo has filled `Yrok` down the whole column. Run README.md's first loop, and enter York for each question.

Right: about the time that it takes when ann writes York out, which is 0.1 s for 10,000 rows and 0.3 s for 20,000. The ticket says that dittos shouldn't make a large comparison noticeably slower.

Seen: 75 s and 459 s, with one question in each round.

**5. A run is reported where all three typists typed the same cells.** The form is a key id, and name, town and job, each with the ditto `do`. Each copy's second row is `2,do,do,do`. The first is `1,,York,smith` for ann, `1,Ames,York,smiht` for bo and `1,Ames,York,smith` for cy.

Right: no question, since each slip is outvoted and nobody is out of step (rule 4). There's none with the dittos written out.

Seen: "One copy is a field out of step. What are name, town, job?" about the second record.

### For the owner to decide
README.md or NOTES.md allows each of these, but they could hurt.
- **Dittos repeat a discarded row.** Both have `1,1,Ames,m / house,line,name,sex / 1,2,do,f`, and the referee discards the heading. The last record's name is then `name`, unasked.
- **Dittos ignore a skipped row that's been kept.** ann and bo have `1,1,Ames,m / 2,2,do,f`, and cy has `1,1,Ames,m / 2,1,Bell,m / 2,2,Bell,f`. The referee keeps cy's row 2. The last name is still Ames, unasked, and cy is charged for Bell.
- **An agreed record can repeat a value that's in question.** Both have `1,1,Ames,m / 1,2,do,f`, and the first name is queried. `agreed_records()` still has `1,2,Ames,f`, which the ruling may change. A caller who exports records as they're agreed keeps the old name.
- **A mark is asked again in every row of dittos below it,** even after the referee has ruled that nobody can read it. Both have `1,1,?,m / 1,2,do,f / 1,3,do,f`, and that's three questions.
- **Twins with one key come out as one record,** even if every typist has both. `1,1,Ames,m / 1,2,do,f / 1,2,do,f` in both copies gives two records and no question.
- **Ignoring punctuation settles `5%` as `5`, and `12/-` as `12`.**

## 2027-01-09, at b202a19
The review above was about dittos, so this one uses none. From a separate caller I ran about 46,000 jobs built from a known paper, on nine forms (with unique, household, two-part and no keys, and with yes-or-no or mostly blank answers), with two or three typists and one or two slips. With one skipped, doubled or moved row, typo, mistyped key or run, the records always came out right. I also tried work that's split into files, skipped blocks, differences that are ignored inside runs, signs and currencies, and timings with up to 100,000 rows, 400 fields, 400 copies or 5,000 lists of synonyms. Nothing panicked.

Each case has two typists required, and "/" parts the rows.

### Bugs, worst first
**1. Where faultless typists split their work into files, two records become one.** The form is customer, item and price, with no key. ann and bo each hand in the same two files, as four copies with `typist` set.
- Page 1 is `Ames,bread,5 / Bell,milk,3 / Cole,tea,9`.
- Page 2 is `Dunn,soap,4 / Bell,milk,3 / Ford,rice,7`.

Right: six records, as when each hands in one file. Every typist typed both of Bell's purchases, and NOTES.md only takes equal rows for one record if they have a key.

Seen: five final records, with no question and no unmatched row, and the two pages interleaved. It's the same if cy and di type page 2. On a keyless census in ten files of 25 rows, 20 faultless jobs lost 5 records this way.

Records that differ are joined too. Take the key house, with surname, given, age and sex, and a family that runs over the page.
- Page 1 is `1,Ames,John,40,m / 2,Bell,Tom,50,m / 2,Bell,Mary,48,f`.
- Page 2 is `2,Bell,Will,12,m / 3,Cole,Sue,30,f / 4,Dunn,Ann,9,f`.

Though the typists agree on everything, it asks "What is given?" (Tom or Will) and "What is age?" (12 or 50), without "Are these one record". Enter Tom and 50, and Will is in no final record. With one file each, there are six records and no question.

**2. A debit is settled as a credit, if its currency has a letter in it.** The form is a key id, and an amount that ignores punctuation. ann has `1,-R$5.00`, and bo has `1,R$5.00`.

Right: one question, as for `-$5` against `$5`. NOTES.md keeps punctuation that's before a number, and this minus is neither after a word nor at the end.

Seen: no question and no mistake, and the final amount is `R$5.00`. `-US$5` and `-Rs 5` lose their signs too.

**3. On a narrow form with no key, one skipped block leaves every row after it unmatched.** The form has three fields of y or n. To make each row, set x to x × 48271 mod 2147483647, starting from 1, and take x's lowest three bits, with y for 1. ann has 5,000 rows. bo has the same, without rows 1,001 to 2,000.

Right: about 1,000 questions and 5,000 records. The copies' last 3,000 rows are the same, in the same order, and the spec aligns copies despite skipped rows. If bo skips only 500, there are 636 questions.

Seen: 7,000 questions, since none of those 3,000 rows is aligned in either copy. Each is on paper, and keeping them gives 8,000 final records, and charges the faultless ann with 3,000 skips. With six such fields, 20,000 rows and rows 6,001 to 11,000 skipped, there are 23,000 questions.

**4. A run that's a field early falls apart over a difference that's ignored.** The form is a key id, name, age, town and job. name, town and job ignore letter case. ann has `1,Ada,30,York,Smith`. bo types in capitals, and leaves the name out: `1,30,YORK,SMITH`.

Right: one question and one early run (rules 4 and 6). That's what `1,30,York,Smith` gets, and the late `1,,ADA,30,YORK` is one run too.

Seen: three questions, about name, about age, and about town and job. After the true answers, bo is charged with two wrong values and an early run.

**5. A long list of synonyms takes minutes.** The form is a key id, town and name. town ignores letter case, spacing and punctuation, and has 5,000 lists of synonyms, such as `Town7`, `Twn7` and `T7`. Both copies have the same 100,000 rows, each with one of those towns and a name of its own.

Right: seconds. It takes 1.3 s with no synonyms, and 4.7 s with them if town is the last field.

Seen: `compare` takes 160 s, or 24 s with 1,000 lists.

**6. `tallies()` is slow with many copies.** Two typists each hand in 200 files of 50 rows, with a key and no slip.

Right: about the time of `mistakes()`, which it only counts, and which takes 0.5 s.

Seen: 54 s, which is longer than `compare`, and eleven times what half as many files take.

**7. A field's rules change which kind of mistake is charged.** ann and cy have `1,10.50`, and bo has `1,10.05`, in a field that ignores a number's format.

Right: `:transposed`, since two neighboring characters were swapped. It is, without that rule.

Seen: `:typo`, and the same for `70` against `07`. With the synonyms George and Geo, `Goerge` against `George` is `:wrong_value`.

### For the owner to decide
README.md or NOTES.md allows each of these, but they could hurt.
- **Two runs that start in different fields agree on their tails.** The paper is `1,Ames,30,York,smith,m`. ann has `1,,Ames,30,York,smith`, and bo has `1,Ames,30,,York,smith`. Only the three fields after the key are asked. Their true answer gives the final record `1,Ames,30,York,York,smith`.
- **Rows that nobody can read are taken for doubles.** With page and line as the key, both have `1,1,Ames / 1,?,? / 1,?,? / 1,4,Cole`. The two marked rows are one record, and its questions don't ask whether it's two.
- **A mistyped key can hide a record among like answers.** The paper is `1,y,n / 2,y,y / 3,y,y`. ann types 3 for 2, and bo skips that row. There are two records and no question.
- **One typist's order beats two others'.** ann and bo have `9,Ames / 10,Bell`, and cy has them the other way round. The records come in cy's order. A double makes a copy the longest, so `3 / 1 / 2 / 3` against two copies of `1 / 2 / 3` puts record 3 first.
- **A typist is charged for her own other files.** With two files each, as in bug 1, each file is charged with skipping the other's records, so a faultless typist's tally is mostly skips.
- **Other minuses that ignoring punctuation drops.** `5,00- €` is settled as `5,00 €`, and `USD-5` as `USD5`. If spacing is ignored too, `5.00 -` is settled as `5.00`.
- **A synonym that's only punctuation makes its list blank.** If a field ignores punctuation and has the synonyms `no` and `-`, then `no` against a blank is settled as a blank, unasked.
