# Reviews

## 2027-01-09, at e10d3ad
Two bugs: a dear repair that loses trusted cells, and a slow search for conflicts. Nothing panicked, and nothing broke the rules that must always hold.

Below, the columns are zip, town and county unless others are named. `!` is a lock, `*100` a weight and `?` unknown.

### Tried
All of it through a caller that isn't committed.
- 15,000 tables of 10 to 1,000 rows under six schemas, each a clean table with known damage, with and without weights and locks. Three repairs cost more than undoing the damage, each by 1.
- 2,400 tables of up to 3,000 rows where many rows share one mistake, and 4,800 small ones compared with themselves 150 times over. Both found bug 1.
- Filling, against a separate model of the README's rules, on 20,000 tables of up to 25 rows. Every fill, round and kind of gap agreed.
- Times for 200,000 rows with 2% and 30% of the cells wrong (1 s and 25 s at worst), for 300 columns, and for large tables with locked rows, which found bug 2.
- No rows, the largest weight, quotes, line breaks and accents, near misses of a mark, and saving a repair and reading it again.

### Bug 1: once a zip has 201 rows, trusted cells are blanked in place of correcting cheap ones
**Input.** The dependencies are zip -> town, town -> county and zip -> county, as README.md advises, with the default `Effort`. The rows are, in this order:
- 120 of `1*100 Ayr*100 S`
- 81 of `1*100 Ayr*100 N`
- 300 of `2*100 Ayr*100 N`

**Right answer.** The 120 counties S become N, at a cost of 120. That mends everything, hides nothing and touches no trusted cell. It's what the program does with 80 rows in place of the 81.

**What it did.** The cost is 20,100. The 120 rows become `1 ? S`, and the 81 rows that were right become `? Ayr N`. So 201 good, trusted cells are lost, every wrong county stays, and filling restores none of them.

- With every weight at 1, it blanks the same cells, at a cost of 201 in place of 120.
- 200 of `1*100 Ayr*100 S` and 300 of `2*100 Ayr*100 N` cost 200. With 201 and 300 they cost 20,100.
- Raising `Effort.joint_tries` to a billion, which was README.md's advice for large tables, changes nothing. Raising `joint_group_size` gives the right answer.
- It showed with a fourth column, state, too, where zip, town and county each determine all the later ones. In 1,000 rows, one town's 266 had a stale state of weight 1, and the other columns weighed 100. The repair blanked their counties for 26,600, where 266 would do. There, neither of those two limits was enough alone.

README.md promises no bound on cost. This is listed because SPEC.md asks for low-cost changes, an earlier ticket called a trusted cell lost "where cheap ones would do" a fault, and one stale value in a busy zip is ordinary data.

### Bug 2: one more locked cell makes a clean table take two minutes
**Input.** 500,000 rows of 22 columns, with no violation and no blank. There are four things (say store, product, day and channel), each with an id and two other names, and ten figures. For each thing, id -> name and name -> id for both names. The four ids together determine each figure, which makes 26 dependencies. In row `i`, all three columns of thing `d` (0 to 3) hold `i / 30^d % 30`, and each figure is the sum of the four ids. Every even row is wholly locked. Now also lock the last cell of row 1, and call `repair_around_conflicts`.

**Right answer.** No changes and no conflicts, in seconds. Without that last lock it takes 7 s.

**What it did.** It gave that answer in 120 s. At 100,000 rows, the one lock takes it from 1.3 s to 20 s. Blanks do the same: 100,000 such rows with random ids, half of them locked and 1% of the cells blank, took 19 s, and 117 s with five things of four columns each and five figures.

README.md warns of many passes for locks "scattered over a chain of 50 columns". Here the locks are whole checked rows, and one cell.

### For the owner to decide
README.md or NOTES.md names each of these, and each can hurt a user.
1. **The default `blanked` can spoil the next repair.** With the one mark "N/A", under zip -> town and town -> county, repair `1 Ayr N`, `1 Ayr N`, `1 Rye S`, `1 Ely S` and save it with `to_text(rows, marks)`. Two zips are written as empty text. Read that with the same marks, as a nightly job would, and the repair overwrites the good town Ely with Rye, "since zip "" has town "Rye"". Should a `blanked` that isn't a mark have to be asked for?
2. **`to_text` trusts the marks that it's given.** Read with `unknown: "N/A"` and leave that out of `to_text`'s marks, and every "N/A" is rewritten as empty text, even a locked one, with no change listed. Should that be refused?
3. **One wrong lock can blank a whole column.** Under country -> currency, `UK! GBP!`, `UK! GPB!` and 10,000 of `UK GBP` lose all 10,000 countries in `repair_around_conflicts`. The conflict and the changes are listed. Should it leave such a group alone?
4. **Locks that contradict over three rows go unreported.** Under zip -> town and town -> county, `1! Ayr! N`, `2 Ayr! S!`, `1! Ayr N!` have no conflict. The repair makes row 0's county S and blanks row 2's town, so zip 1 now has two counties.
5. **A blank can hide a contradiction.** Under the same two, `1 Ayr N*9`, `1 Ayr S*9` lose a town and keep both counties. README.md's cure, declaring zip -> county too, is what brings on bug 1: without it, the 201 and 300 rows there cost 201.
6. **By default, one row fills any number of blanks.** `1 Ayrr N` and three of `1 ? N` get the typo three more times. Should `enough_rows` start at 2?

## 2027-01-09, second review, at 86e4d81
Two more bugs. In both, a small table loses good cells where correcting the wrong ones would do. Bugs 1 and 2 are still open, since no code has changed. Nothing panicked. The notation is as above.

### Tried
All of it through a caller that isn't committed, and where the first review didn't look.
- Wide rows with several wrong cells each: 13,000 tables with known damage, under up to five unrelated sets of dependencies (stars, chains, aliases and keys of two columns). 40 repairs cost more than undoing the damage.
- 80,000 tables of 6 to 100 rows with trusted keys and many tied votes, and one such family in every order of its dependencies. That found bug 4.
- Conflicts, against a separate model, on 30,000 tables of up to 7 columns. The pairs, the rows listed and the keys of each chain all agreed.
- One dependency, against the cheapest repair, on 30,000 tables with locks and with weights from 0 to the largest. The cost, the unknowns and the changes were always the least.
- 10,000 copies of a small case in one table, which cost just 10,000 times as much. The README's example, built as a new project, prints what it says.
- Times for 400,000 rows with ties, weights of 0, dependencies that don't fit the data, and huge conflicts. All kept roughly in proportion to the rows, at 0.2 ms a row or less. Filling is slow on very wide tables: 20,000 rows with 90% of their cells blank take 4 s with 100 columns, and 29 s with 300.

### Bug 3: a row with seven or more wrong cells loses its good codes, and keeps the wrong names
**Input.** There are 16 columns, code0, name0, up to code7, name7, and eight dependencies, each codeN -> nameN. Every weight is 1, and the `Effort` is the default. The rows are:
- 20 of `1 bolt`, eight times across
- 1 of `1 BOLT`, eight times across, as from a system that writes in capitals

**Right answer.** Each BOLT becomes bolt, at a cost of 8, with no unknown. NOTES.md says "At equal cost, fewer unknowns win". It's what the program does with six pairs of columns, and no dependency shares a column with another.

**What it did.** The last row became `1 bolt ? BOLT ? BOLT 1 bolt ? BOLT ? BOLT ? BOLT 1 bolt`. Five good codes are lost, and five wrong names stay. No change is marked as a tie, and filling restores nothing.

- With seven pairs, one code is lost.
- In 20,000 such orders, with 100 codes in each column and every tenth row in capitals, 10,000 codes are lost.
- It can cost more, too. With ten pairs and the codes at a weight of 2, it blanks three codes, for 13 where 10 would do.
- `Effort.tries_per_row` at 1,000 gives the right answer for eight pairs, but not for ten. README.md doesn't name that limit, and warns only of large tables.

### Bug 4: with three tied zips in one town, trusted cells are blanked in a table of 13 rows
**Input.** The dependencies are zip -> town, town -> county and zip -> county, in that order, with the default `Effort`. The zip and town columns have a weight of 100. The rows are, in this order:
- `1 Ayr S`, `1 Ayr N`, `2 Ayr S`, `2 Ayr N`, `3 Ayr S`, `3 Ayr N`
- 7 of `99 Ayr N`

**Right answer.** The three counties S become N, at a cost of 3. Ayr has N by ten rows to three, and NOTES.md lets the earliest row win a tie only "unless another is cheaper under the other dependencies". It's what the program does if each N comes before its S.

**What it did.** The cost is 202. Zips 1 and 2 are corrected, but zip 3's rows become `3 ? S` and `? Ayr N`. So two good, trusted cells are lost, one of them from a row with nothing wrong, and the wrong county stays. Filling restores neither.

- With 20 such zips and 41 of `99 Ayr N`, the cost is 3,602 where 20 would do, and 36 trusted cells are lost. With zip -> county declared first, it's 20.
- It looks like bug 1, but no group is near 200 rows, and raising `joint_group_size` or `joint_tries` changes nothing. Raising `appeal_tries_per_row`, which README.md doesn't name, mends the 13 rows. The 81 rows need both that and `joint_tries`.
- It shows in ordinary data. In 200,000 random rows with those weights, five rows to a zip, ten zips to a town and 2% of the counties mistyped, 112 trusted cells are blanked. That costs 15,177 where 4,033 would do.

README.md promises no bound on cost. This is listed for the same reason as bug 1.

### For the owner to decide
These go on from the six above. README.md or NOTES.md names each, and each can hurt a user. They're under zip -> town and town -> county.

7. **Two typos in a row cost it its key, however strong the evidence.** Beside 1,000 of `1 Ayr N`, the row `1 AYR NORTH` loses its zip and keeps both typos, since one blank is cheaper than two corrections. Should a blank cost more than a correction?
8. **Locking a value doesn't make it win.** `1 Ayr! N` and two of `1 Ayrr N` lose the checked row's zip, and keep the typos. Should a locked value outvote unlocked ones?
9. **`trust_column` takes locks away without a word.** Lock row 0 of `1 Ayr`, `1 Ayrr`, `1 Ayrr` (zip and town alone), and then give the town column a weight of 2. The repair overwrites the checked Ayr with Ayrr. Should setting a weight leave locks alone?
10. **A repair can turn one row into "enough rows".** Repair `1*9 Ayrr*9 N`, `1 Ayr N`, `1 Ayr N`, `1 ? N`, and fill the result with `enough_rows: 3`. The blank gets Ayrr, "in row 0 and 2 others", though only one row ever had it. Should corrected cells count?
