# rowmend
rowmend is a Stet package that mends a table whose rows contradict each other, as when one postal code appears with three towns. You say which columns determine which others, and how far you trust each cell. It returns a repaired copy of the table, with low-cost changes and the evidence for each. A second call fills the unknown cells that other rows settle.

## Repair your first table
In an empty folder, create a program and add the package to it:
```sh
stet new . tool empty
stet add PATH/TO/THIS/FOLDER local/rowmend
```
Replace src/main.stet with this:
```stet
import local/rowmend { Dependency, Table }

fn main() {
  marks: List<Text> = ["", "N/A", "-"]
  rows: List<List<Text>> = [
    ["4101", "Ashby", "North"],
    ["4101", "Ashby", "North"],
    ["4101", "Ashbey", "North"],
    ["4101", "Redcliff", "South"],
    ["4101", "", "North"],
    ["6303", "Elmstead", "N/A"],
  ]

  var input = Table.from_text(["zip", "town", "county"], rows, marks: marks)
  input.trust_row(0, :locked)
  input.rows[3][1].trust = :weight(5)

  dependencies = [
    Dependency { from: ["zip"], to: "town" },
    Dependency { from: ["town"], to: "county" },
  ]

  found = rowmend.repair(input, dependencies)
  for change in found.changes { Console.print("{change}") }

  filling = rowmend.fill_unknowns(found.repaired, dependencies)
  for fill in filling.fills { Console.print("{fill}") }
  for gap in filling.gaps { Console.print("{gap}") }

  for row in filling.filled.to_text(rows, marks) { Console.print(row.join(",")) }
}
```
Then `stet run` prints the changes, the fills, the cells that are still unknown, and the mended rows:
```text
row 2, town: "Ashbey" -> "Ashby", since zip "4101" has town "Ashby" in row 0 and 1 other
row 3, zip: "4101" -> unknown, since zip "4101" has town "Ashby" in row 0 and 1 other, unlike this row
row 4, town: unknown -> "Ashby", since zip "4101" has town "Ashby" in row 0 and 2 others
row 3, zip: still unknown, since nothing offers a value
row 5, county: still unknown, since nothing offers a value
4101,Ashby,North
4101,Ashby,North
4101,Ashby,North
,Redcliff,South
4101,Ashby,North
6303,Elmstead,N/A
```
The demo does the same for a CSV file. To see it, run `stet run demo/main.stet` in this package's folder.

## What you need to know
### Your table
- **A cell** holds text, which is compared exactly, or `none` for unknown. Rows are counted from 0.
- **Its trust** is either `:locked` or `:weight(n)`, which is what it costs to change the cell. The default is `:weight(1)`. Set it on a cell, or with `trust_column` and `trust_row`. Those two leave a locked cell locked, so to unlock one, set its own `trust`.
- **A dependency** says that rows which agree in its `from` columns, their *key*, have to agree in its `to` column. Dependencies may form chains and cycles.

To make other rows follow a locked value, lock its key too, or its row may just be moved out of the group.

### The four calls
| Call | What it does |
|-|-|
| `repair(input, dependencies)` | It returns the `repaired` table, its `changes` and their `cost()`. It fails with `LockedConflicts` if locked cells contradict each other. |
| `repair_around_conflicts(input, dependencies)` | It returns a repair and those conflicts, which are the only violations that it leaves. |
| `find_violations(input, dependencies)` | It lists the groups of rows that break a declared dependency, and changes nothing. |
| `fill_unknowns(input, dependencies, enough_rows: 1)` | It returns the `filled` table, its `fills` and its `gaps`. Violations and conflicting locks don't stop it. The other calls fill nothing. |

All four fail with `InvalidInput` for a repeated column name, a row of the wrong width or a dependency on a missing column.

### Reading and writing text
`Table.from_text(columns, rows, marks: ["", "N/A"])` makes a cell unknown if its whole text is one of the marks. Case and spaces count, and column names are never marks. `unknown: "N/A"` names one mark, alone or beside those. With no marks, every text is a value, even an empty one.

`table.to_text(original, marks, blanked: "")` returns the table as rows of text, in the same order, with no header and no quoting. A known cell is written exactly as it is. A cell that was read as a mark and is still unknown keeps that mark, and any other unknown cell is written as `blanked`.
- Pass it the rows and **all the marks that you read the table with,** or it will rewrite your other blanks. Don't reorder the table in between. It panics if `original` has another shape than the table.
- **Name `blanked` as a mark when you read the saved text again,** or those cells will count as values.

### What a repair changes
| `change.kind()` | Meaning |
|-|-|
| `:corrected` | The cell took the value that a dependency gives it, which another row had in the input. |
| `:moved_out` | A cell of the key is now unknown, which takes the row out of a group that it contradicts. |
| `:withheld` | The cell contradicts its group and is now unknown, because no supported value fits. |

A change's `evidence` names the dependency, the key, the value that stands, a `witness` row that has it, and how many rows `support` it. `is_tie` marks a change that lost a tied vote under any dependency, or where another cell of the row would have done as well. The changes that follow from it aren't marked, and a repair with no mark may still have an equally cheap rival.

**An unknown may hide a contradiction.** Under zip -> town and town -> county, two rows with one zip and two counties obey both once a town is unknown, though no town could ever be filled in. About 11.5% of small repairs with uneven weights hide one there. Declare zip -> county too, to keep one zip from having two counties.

### When locks conflict
Take the columns where two rows have the same locked, known value, and add every column that a dependency determines from those so far. The rows conflict if they have different locked, known values in one of these columns, whatever their other cells hold. So under zip -> town and town -> county, one locked zip can't have two locked counties:
```text
locked cells conflict: zip "1" has county "N" in row 0 but "S" in row 1
```
The conflicts of declared dependencies come first. Each further one has the dependency that its chain implies, with no key column to spare. It lists every row that has the key and the `to` cell locked, and sets some new pair of rows against each other. **A contradiction that takes three or more rows to show isn't reported.**

### Filling unknown cells
**A fill is only as right as the rows that it comes from.** One typo can be copied into every blank that shares its key. So repair first, and raise `enough_rows` if a lone row shouldn't be believed. A value that a repair or an earlier round wrote counts as a row like any other.

Filling goes in rounds, until one fills nothing. Each works from the table as that round began, and weights play no part.
1. A declared dependency *offers* a value to an unknown cell in its `to` column, if the row's whole key is known and another row has that key and value.
2. The cell gets a *proposal* if it isn't locked, all its offers are of one value, and one dependency offers that from `enough_rows` rows. 0 acts as 1.
3. A proposal *clashes* if, once it's written, its row and another break a dependency that names its column. Each is tried alone, and dropped if it clashes.
4. The rest are tried together. Those that then clash are dropped, and the others are filled.

The `fills` are in order of `round`, `row` and `column`. Each has its `value`, and `evidence` with the first dependency that offered it from enough rows, the key, the earliest of those rows as the `witness`, and their number as the `support`.

The `gaps` are the cells that are still unknown, in columns that some dependency names, in order of `row` and `column`. Each has the first reason that applies in the last round:

| `gap.reason` | Meaning |
|-|-|
| `:locked` | The cell is locked. |
| `:no_offer` | Nothing offers a value. |
| `:disputed(one, other)` | Two values are offered, and each is given as an `Evidence`. |
| `:too_few(value, rows)` | No dependency offers the value from more than `rows` rows. |
| `:would_clash(value, dependency, other_row)` | The value would break the dependency with that row, perhaps only once other proposals are written too. |

### How cheap a repair is
With one dependency, a repair is the cheapest possible. With several, finding that is NP-hard, and **only two bounds are promised:**
- If correcting just one column that determines no other would mend the table, the repair costs no more than that.
- Sets of dependencies that share no column cost no more together than apart, and at equal cost leave no more unknowns.

Small tables nearly always get a repair that's as cheap as any that hides no contradiction and leaves unconnected rows alone. But **a repair can be much dearer,** and blank trusted cells where correcting cheap ones would do. The worst that was seen on small tables cost 19 times as much, and weights that are further apart than 1 and 400 can do worse.
- **If the wrong column determines another,** its groups only change together four at a time, within the limits below. Take 120 rows of `1 Ayr S`, 81 of `1 Ayr N` and 300 of `2 Ayr N`, under zip -> town, town -> county and zip -> county, where zips and towns weigh 100. That costs 120, but 20,100 once county -> state is declared too.
- **If several columns are wrong,** one that determines no other is still corrected wherever that lowers the total, but with no bound.
- **If a row has many wrong cells under dependencies that share columns,** it can run out of tries. It then takes the better of what it has found and just correcting those cells, if that upsets nothing else.

### Effort
Both repairs take an `Effort` as an optional third argument, such as `rowmend.Effort { tries_per_row: 1_000 }`. Higher limits can give a cheaper repair, but **raise them with care:** with all of them lifted, a dozen rows can take ten seconds. Sets of dependencies that share no column each get the limits in full.

A *try* is one set of a row's cells that the search considers changing. An *appeal* tests another value for a group of rows with one key, and a *joint* one does so for several groups at once.

| Field | Default | What it limits |
|-|-|-|
| `tries_per_row` | 200 | The tries each time that a row's changes are chosen. |
| `rounds` | 16 | The rounds of appeals, which a repair may go through twice. |
| `rivals_per_group` | 4 | The other values that a group tests in one round. |
| `appeal_tries_per_row` | 1,000 | The tries that appeals spend on one row, before its groups get no more of them. |
| `joint_tries` | 100,000 | The tries of all the joint appeals, which start from the dearest rows. |
| `joint_group_size` | 200 | The rows that a group may have, to be part of a joint appeal. |

### How long it takes
| Job | Table | Time |
|-|-|-|
| Repairing | A million rows of six columns, under five dependencies, with 2% of the cells wrong | 3.5 s |
| | Random cells, where nearly every row has to change | 0.3 ms a row with four columns, and 1 ms with thirty |
| Repairing with locks | 100,000 rows of 22 columns, half of them locked | 1 s, and under 2 s with a conflict |
| Filling | A million rows of six columns, with 2% of the cells blank | 3 to 5 s |
| | 100,000 rounds of one fill each | Under 1 s |
| Reading or writing text | A million rows of six columns | 0.2 s |

- **Declare a long chain from its start.** One of 50 dependencies can take nine times as long in reverse.
- **Finding conflicts can be slow** where locks contradict each other, even if it takes three rows to show, or where a cycle of dependencies passes them on through a long run of rows. In those 100,000 rows, each of four things has an id and two names. If the rows' locks differ, twenty wrong locks among the ids and names take about 20 seconds.
- **Tangled dependencies make that worse.** The sets of locked columns that determine others multiply with each further thing. Once they outnumber the rows with locks, the time can grow as the square of the rows. 3,000 rows under 60 such dependencies take about 6 seconds.
- **Filling holds two more copies of the table,** and is slow on a very wide one. 20,000 rows with 90% of their cells blank have taken 4 seconds with 100 columns, and 29 with 300.

## What's proved, and what's only tested
**These are proved** for every call that returns or fails, whatever its `Effort`. A rule marked *checked* holds because every repair checks it, and would panic sooner than break it. The claims are in rowmend.stet, proved.stet and core/tables.stet.
- **Refusals.** The four calls are refused exactly when the input is malformed, or for `repair`, when two rows conflict.
- **Locks.** A repair or a filling changes no locked cell, and keeps the table's shape and trust. `trust_row` and `trust_column` set the trust of just the unlocked cells that they name.
- **Repairs.** No two rows with known values break a dependency afterwards, apart from locked rows that are listed as conflicts. Every value comes from its own column. A row that isn't connected to a violation (NOTES.md) is untouched, and an unknown cell stays unknown (*checked*).
- **Changes.** The list has just the cells that differ, in order of row and column, each with its old value, its new one and its weight. Its evidence is true of the repaired table. `support` is the exact number of rows that have the key and the value and had that value in the input, and may be 0 for a blanked cell. A replacement is that value, with a support of at least 1. With its old value back, the row would break the dependency with the witness (*checked*, for a blanked cell).
- **Violations and conflicts.** `find_violations` lists together any two rows that break a dependency. Two rows are on different sides of a listed conflict exactly when they conflict. A conflict's dependency follows from the declared ones, and locked rows that break a declared one are listed under it. Each listed row has the key and the value that it's said to, and in a conflict they're locked.
- **Filling.** Only unknown cells change, and just as the fills say. No two rows newly break a dependency. Each fill's evidence is true of the table as its round began, and has enough rows. The gaps are just the cells that are still unknown in columns that a dependency names.
- **Text.** `from_text` and `to_text` treat each cell as described above, and the spelling of a blank makes no difference to the table that's read. With the rows and marks that you read, saving what `repair` returns changes only the listed cells. Saving that same input, filled, changes only the unlocked blanks that now have a value.

The rules about dependencies are proved of the table that you get back. They carry over to the saved text only if you read it again with `blanked` among your marks.

**These are only tested,** mostly on thousands of random tables:
- A call finishes without a panic, and its time keeps roughly in proportion to the rows. Locks and blanks don't triple the time of a table that has nothing wrong.
- A repair is the cheapest under one dependency, and keeps the two bounds under several. Hiding stays rare, and a small repair hardly ever costs over twice the cheapest that hides nothing.
- A cell is blanked only if no supported value fits, and a change that lost to equal evidence has `is_tie`.
- Violations and conflicts come in order, and once for each declaration. A conflict through a chain has no key column to spare, lists all its rows and sets a new pair against each other.
- Filling fills every cell that its rules say, once, in the right round and with the first dependency as evidence. The fills and gaps are in order, and each gap has the right reason. The order of rows and dependencies doesn't change a filled value, and filling again fills nothing.
- The text that's saved after `repair_around_conflicts`, and after filling its result, differs by just the listed changes and fills.
- The rest of `is_tie`, `kind()`, `cost()`, the fault that an `InvalidInput` names and the wording of messages are tested by examples.

DESIGN.md says how the package works, for whoever changes it.
