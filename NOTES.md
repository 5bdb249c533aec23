# Notes

## Open questions
None.

## Rules that must always hold
Rules 2 and 4 are for every call. The rest of the first seven are about a repair. Rules 2, 5, 6 and 9 hold of the text that I save too.

1. In my repaired table, no two rows with known values break a dependency that I declared.
2. A cell that I locked never changes.
3. If the locked cells of two rows can't both be right under my dependencies, I'm told which, and nothing else stops a valid table from being repaired.
4. No value is invented: a replacement comes from the same column of my table.
5. A row that isn't connected to any violation comes back as I gave it.
6. Every change is listed, with evidence that I can check against the repaired table.
7. No change is needless: with that one old value back, the table would break a dependency.
8. Filling never guesses. Every filled cell is listed, and follows by a declared dependency from cells that I gave or that an earlier round filled.
9. Filling changes only unknown cells that I haven't locked, and never makes two rows break a dependency that they didn't break before.
10. Reordering my rows or my dependencies doesn't change what any cell is filled with, and filling the result again fills nothing.
11. A cell that I read as a mark never counts as a value: it doesn't group rows, win a vote or fill a blank.
12. A table gets the same changes, fills and gaps whichever of my marks its blanks are spelled with.
13. Giving a row or a column a weight never unlocks a cell.
14. Sets of dependencies that share no column are repaired as well together as apart: at no more cost, and at equal cost with no more unknowns.
15. If correcting just one column that determines no other would mend my table, the repair costs no more than that, however large the groups, and in any order of rows and dependencies.

## Other rules
- If the evidence is tied, the earliest row's value wins, unless another is cheaper under the other dependencies. Either way the change is flagged as a tie.
- Two rows are linked if a dependency compares them: they have the same known values in its `from` columns, and both know its `to` column. A row is "connected to a violation" if a chain of links leads to a row that breaks a dependency. So one broad dependency, such as country -> currency, can connect every row.
- Only a declared dependency supports a value, read from left to right. A row that leaves its postal code's group gets an unknown code, even if its town appears with just one other code, unless something is declared to determine the code.
- An unknown may hide a contradiction, but that isn't to become the usual repair. Under zip -> town and town -> county, about 11% of small repairs with uneven weights hide one, and it should stay near that. The search counts what it hides at the cost of mending it, so `1*9 Ayr N*9` and `1*9 Ayr S*9` have a county changed, and keep their towns. (`*9` is a weight.) But `1 Ayr N*9` and `1 Ayr S*9` lose just a town, since any other change would then be needless.
- A repair leaves a cell that is unknown in its input unknown, even if a dependency could fill it. Filling is a call of its own.
- In a repair, a cell only takes a value from a row that had it in the input, and that has the same key in the repaired table. A replacement doesn't support a second one, so that second cell becomes unknown.
- Making a cell unknown costs the same as replacing it. At equal cost, fewer unknowns win, and then fewer changes.
- A weight may be 0. Such a cell is free to change, but still only changes if it has to.
- A conflict through a chain names its key columns in the table's order, and lists every row that has the key and the `to` cell locked. It's left out if the conflicts before it, of either kind, already set all of its pairs of rows against each other.
- Where locked rows break a declared dependency, `repair_around_conflicts` takes no side. Every other row of that group gets an unknown cell or leaves the group. A conflict through a chain is only listed, and has no bearing on the repair.
- A row that breaks no dependency itself may still change, if it's connected to one that does and that is cheaper.
- A dependency with no `from` columns asks for one value in the whole column. One whose `to` is among its `from` columns always holds.
- A dependency that is declared twice has its violations and conflicts listed twice.
- Messages show values as they are, so one that holds a quote or a line break isn't escaped.
- The same input always gives the same repair.
- Filling goes in rounds, each from the table as it began. An unlocked unknown cell gets a proposal if its offers are all of one value, and one dependency offers that from enough rows. A proposal is dropped if it clashes alone, or together with all those that don't.
- A filled cell counts towards "enough rows" in later rounds, like any other. So does a cell that a repair corrected.
- Filling can't tell a repair's unknowns from the blanks that I gave, and fills either kind.
- Every cell that filling leaves unknown is a gap, if a dependency names its column, even one that always holds. Its reason is the first that applies in the last round: locked, no offer, disputed, too few rows, or a clash.
- Where a gap could name several values, dependencies or rows, the choice may change with the order of the input. A proposal that clashes alone names such a clash, and not one with another proposal.
- A cell that was read as a mark, and is still unknown, is saved with the mark that it had. Any other would change a locked cell or an untouched row, with no change listed. The mark that I choose is only for cells that had a value.
