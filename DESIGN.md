# How it works
This page is for whoever changes the package. README.md is for its users, and says what's proved and tested. NOTES.md has the rules to keep.

## Where things are
rowmend.stet has the four calls and their claims, and proved.stet has the claims that span several calls. The rest is in core/, where each job has a folder. **Start at the file that's named after the folder,** which gives the job's steps in order.

| Job | Start at |
|-|-|
| Repairing | core/repairing/repairing.stet |
| Finding conflicts among locked cells | core/conflicts/conflicts.stet |
| Filling | core/filling/filling.stet |

The files at the top of core/ are shared:

| File | What it has |
|-|-|
| tables.stet | What a caller hands in, and reading and writing it as text. |
| rules.stet | `Rule`, which is a dependency whose columns are given by position. |
| violations.stet | The search for rows that break a rule, which is all of `find_violations`. |
| ledger.stet | What the rows say under one rule, for repairing and filling. |
| evidence.stet | The evidence for a change or a fill. |
| promises.stet | The terms of the public claims. |

A spec function or a slow model is never merged with the code that it checks, however alike they look, since one slip would then change both.

## Repairing
Sets of dependencies that share no column are *families*, and each is searched apart. Rows with the same key form a *group*, which votes on its value by what each row would pay to lose. The value that it settles on is its *verdict*. Each losing row then finds its *plan*, which is its cheapest way to agree or to leave, counting the changes that this forces under other dependencies.

An *appeal* changes verdicts wherever that lowers the total. A single appeal changes one group, and a joint appeal changes up to four for one of the dearest rows. Then, for a column that determines no other, a *pool* of all the groups that share rows tries one value together, whatever the `Effort`. A group may be left with no value, but is then charged for mending any contradiction that this hides.

Last, the *board* blanks the cells that the plans gave up, and fills them from the rows that support them.

## Finding conflicts
Conflicts are found apart from the repair. A few passes over the rows with locks find the *suspects*, which are those that could be in one, and usually there are none. Otherwise the suspects get one pass for each set of locked columns that leads to another. Where those sets outnumber the rows with locks, every two suspects are compared instead.

## Filling
Filling keeps two *drafts* of the table: one has what is known, and the other has the proposals that were tried too. It judges a cell only when some dependency comes to offer it enough rows, so a round doesn't read the whole table.

## Tests
| Where | What's there | Run by |
|-|-|-|
| x.tests, beside x.stet | The tests of that module. rowmend.tests has the examples of repairs. | `stet test` |
| tests/ | The other tests of the public calls, with a file for each subject. Many compare random tables with a slow model. | `stet test` |
| tests/helpers/ | What the tests share: short ways to write tables, the slow models and random cases. | |
| test/ | Scripts, which are built as programs, so that they can try large tables and time them. Stet looks for scripts only in a folder of that name. | `stet test --scripts` |

.ci/run has all that a change has to pass.
