# Reviews

## 2027-01-08, at bc91dd7
One bug, which takes an unusual file. None was found in the library or in the list of portions.

### Bug: a file that's cut short in its last market or revision is billed with no warning
Columns are found by name, so any of them may come last. In a copy of example/, add `"DE2": "America"` to the contract's markets, and then:

```sh
printf 'id,month,cost,market\nC1,2026-01,900.00,DE2\n' > CASE/claims.csv
tmp/main settle CASE --after 0 --billed 0    # The supplier pays 360.00, which is right.
truncate -s -2 CASE/claims.csv               # The file now stops at "DE".
tmp/main settle CASE --after 1 --billed 360
```

- Right: a refusal, as for a file that stops inside a cost. No fact has changed, so nothing is owed. The project's own test says "wherever a file is cut short, a row that's read is a whole one".
- Seen: it exits with 0 and issues settlement 2, in which the supplier pays another 240.00. No drop is reported, and `portions` lists C1 under DE.

A revision goes the same way. In a fresh copy of example/:

```sh
printf 'part,finding,revision\nP1,supplier,1\nP2,supplier,1\nP3,supplier,20260110\nP3,carmaker,20260315\n' > CASE/verdicts.csv
truncate -s -2 CASE/verdicts.csv
tmp/main settle CASE --after 0 --billed 0
```

- Right: a refusal. The whole file bills 1433.67, and an overturned verdict has no say (rule 4 in NOTES.md).
- Seen: P3's overturned verdict stands, and settlement 1 bills 1950.50.

### For the owner to decide
README.md or NOTES.md allows each of these. All were tried on example/, which bills 1225.25.
1. **An id with an invisible character is billed twice.** A second C1, with a no-break space after its id, is a new claim and a debit of 333.33. A byte-order mark before it makes a new claim too. Should such ids be refused?
2. **A stray space in a region moves money.** With `"FR": "Europe "` in the contract, FR is a region by itself and takes the fallback, for a credit of 25.05. Spaces around CSV cells are dropped, but these aren't. Should they be refused?
3. **Rows that no settlement has seen can be lost.** Without C5's row, settlement 1 bills 825.25 with no warning. Should `settle` take a control total?
4. **An old copy of a file can undo a decision.** After a settlement with P3 thrown out, the earlier samples.csv brings P3 back, and `preview` shows a debit of 132.11 with no drop. Changing P4's finding without a new revision credits 131.31, also with no drop. Should these be confirmed as drops are?
5. **An edited settlement can hide a drop or shift money.** With C2 taken out of 1.json and claims.csv, 266.67 is credited unconfirmed. With two lines' costs edited so that the total is kept, the next settlement has a credit and a debit of 100.00 that nothing caused.
6. **After a settlement that kept no parts, a lost verdict moves money.** Losing P4's credits 117.89 unconfirmed. This lasts until something else is issued, since unchanged files issue nothing.
7. **The list of portions can change while `settle` says "Nothing has changed".** Correct C1 to 100.00 and C2 to 800.00, and the supplier's portion of C1 goes from 333.33 to 66.67. Nothing tells the user to book it again, and the earlier list can't be printed again.
8. **`portions` slows down with history.** A million claims took 1.4 s with one earlier settlement of that size, and 6.2 s with 36. The ticket asks for a few seconds.

Two refusals lose nothing, but aren't in README.md or NOTES.md. A CSV file that's a link to somewhere outside its case is denied, though settlements/ may be such a link. A stray `settlements/2026.json` stops `settle`, which says only that 2.json is missing.

### What was tried
- 400 random histories of six rounds each, against a model written for this review. They had odd ids and markets, shuffled rows and columns, ties, huge costs, appeals, drops and new contracts. Every list of portions, table of causes, net amount and count of drops agreed.
- About 100 odd costs, months, CSV layouts, encodings and contracts.
- Settlements that were cut short, edited, linked, misnamed or from earlier builds; the list of portions fed back as claims.csv; a full disk for the output; 30 races of six `settle` runs; and 120 kills. No settlement was issued twice or in part.
- A million claims in one, 288 and 96,000 groups, and a million parts. With at most one earlier settlement, no command took 4 s or 800 MB.
- The library, from another project: ties, a settlement kept as JSON, and one recorded twice.
