# Notes

## Open questions
- **What if locked cells contradict each other?** Then no table can both keep them and obey the dependencies. `repair` fails and lists the conflicts. `repair_around_conflicts` lists them too, and repairs the rest.
- **What if the evidence is tied?** The earliest row's value wins, and the change is flagged as a tie. Making both sides unknown would avoid the guess, at twice the cost.
- **What does "connected to a violation" mean?** Two rows are linked if a dependency compares them: they have the same known values in its `from` columns, and both know its `to` column. A row is connected if a chain of links leads to a row that breaks a dependency.
- **What supports a value?** Only a declared dependency, read from left to right. A row that leaves its postal code's group gets an unknown code, even if its town appears with just one other code, unless something is declared to determine the code.

## Rules that must always hold
1. In my repaired table, no two rows with known values break a dependency that I declared.
2. A cell that I locked never changes.
3. If my locked cells contradict each other I'm told which, and nothing else stops a valid table from being repaired.
4. No value is invented: a replacement comes from the same column of my table.
5. A row that isn't connected to any violation comes back as I gave it.
6. Every change is listed, with evidence that I can check against the repaired table.
