# Reviews
Since these reviews, the bug of a file that's cut short has been fixed, and so have gaps 1, 2, 10 and 12. The other findings stand.

## 2027-01-08, at bc91dd7
One bug, which takes an unusual file. None was found in the library or in the list of portions.

### Bug: a file that's cut short in its last market or revision is billed with no warning
Columns are found by name, so any of them may come last. In a copy of example/, add `"DE2": "America"` to the contract's markets, and then:

```sh
printf 'id,month,cost,market\nC1,2026-01,900.00,DE2\n' > CASE/claims.csv
tmp/main settle CASE --after 0 --billed 0    # The supplier pays 360.00, which is right.
truncate -s -2 CASE/claims.csv               # The file now stops at "DE".
tmp/main settle CASE --after 1 --billed 360
```

- Right: a refusal, as for a file that stops inside a cost. No fact has changed, so nothing is owed. The project's own test says "wherever a file is cut short, a row that's read is a whole one".
- Seen: it exits with 0 and issues settlement 2, in which the supplier pays another 240.00. No drop is reported, and `portions` lists C1 under DE.

A revision goes the same way. In a fresh copy of example/:

```sh
printf 'part,finding,revision\nP1,supplier,1\nP2,supplier,1\nP3,supplier,20260110\nP3,carmaker,20260315\n' > CASE/verdicts.csv
truncate -s -2 CASE/verdicts.csv
tmp/main settle CASE --after 0 --billed 0
```

- Right: a refusal. The whole file bills 1433.67, and an overturned verdict has no say (rule 4 in NOTES.md).
- Seen: P3's overturned verdict stands, and settlement 1 bills 1950.50.

### For the owner to decide
README.md or NOTES.md allows each of these. All were tried on example/, which bills 1225.25.
1. **An id with an invisible character is billed twice.** A second C1, with a no-break space after its id, is a new claim and a debit of 333.33. A byte-order mark before it makes a new claim too. Should such ids be refused?
2. **A stray space in a region moves money.** With `"FR": "Europe "` in the contract, FR is a region by itself and takes the fallback, for a credit of 25.05. Spaces around CSV cells are dropped, but these aren't. Should they be refused?
3. **Rows that no settlement has seen can be lost.** Without C5's row, settlement 1 bills 825.25 with no warning. Should `settle` take a control total?
4. **An old copy of a file can undo a decision.** After a settlement with P3 thrown out, the earlier samples.csv brings P3 back, and `preview` shows a debit of 132.11 with no drop. Changing P4's finding without a new revision credits 131.31, also with no drop. Should these be confirmed as drops are?
5. **An edited settlement can hide a drop or shift money.** With C2 taken out of 1.json and claims.csv, 266.67 is credited unconfirmed. With two lines' costs edited so that the total is kept, the next settlement has a credit and a debit of 100.00 that nothing caused.
6. **After a settlement that kept no parts, a lost verdict moves money.** Losing P4's credits 117.89 unconfirmed. This lasts until something else is issued, since unchanged files issue nothing.
7. **The list of portions can change while `settle` says "Nothing has changed".** Correct C1 to 100.00 and C2 to 800.00, and the supplier's portion of C1 goes from 333.33 to 66.67. Nothing tells the user to book it again, and the earlier list can't be printed again.
8. **`portions` slows down with history.** A million claims took 1.4 s with one earlier settlement of that size, and 6.2 s with 36. The ticket asks for a few seconds.

Two refusals lose nothing, but aren't in README.md or NOTES.md. A CSV file that's a link to somewhere outside its case is denied, though settlements/ may be such a link. A stray `settlements/2026.json` stops `settle`, which says only that 2.json is missing.

### What was tried
- 400 random histories of six rounds each, against a model written for this review. They had odd ids and markets, shuffled rows and columns, ties, huge costs, appeals, drops and new contracts. Every list of portions, table of causes, net amount and count of drops agreed.
- About 100 odd costs, months, CSV layouts, encodings and contracts.
- Settlements that were cut short, edited, linked, misnamed or from earlier builds; the list of portions fed back as claims.csv; a full disk for the output; 30 races of six `settle` runs; and 120 kills. No settlement was issued twice or in part.
- A million claims in one, 288 and 96,000 groups, and a million parts. With at most one earlier settlement, no command took 4 s or 800 MB.
- The library, from another project: ties, a settlement kept as JSON, and one recorded twice.

## 2027-01-08, a second review, at 630db1b
The bug above is still there, and reaches two more columns. One new bug is small, and moves no money. None was found in the library. Each case starts from a fresh copy of example/, which bills 1225.25.

### Bug, as above: a file that's cut short in its last part or id is billed too
A cut can give an appeal to another part.

```sh
echo P10,US,2026-03,accepted >> CASE/samples.csv
awk -F, '{ print $2 "," $3 "," $1 }' example/verdicts.csv > CASE/verdicts.csv
echo 1,supplier,P10 >> CASE/verdicts.csv
tmp/main settle CASE --after 0 --billed 0
echo 2,carmaker,P10 >> CASE/verdicts.csv
truncate -s -2 CASE/verdicts.csv             # The file now stops at "P1".
tmp/main settle CASE --after 1 --billed 1225.25
```

- Right: a refusal. With the whole file, `settle` says that nothing has changed, and P1 was never appealed.
- Seen: it exits with 0 and credits 331.31, with no drop. `explain` says that P1 went from `supplier` to `carmaker`.

Likewise, if `id` comes last in claims.csv, `C12` cut to `C1` is settled and listed by `portions` as C1.

### Small bug: a space around a quoted cell is refused
Add `C6, "US", 2026-03, 10.00` to claims.csv, and settle.

- Right: 1229.25, as without the quotes. NOTES.md says that spaces and tabs around a CSV cell are dropped.
- Seen: it exits with 1, says that "an unquoted cell contains a quote", and advises putting the cell in quotes. `"C6, rework" , US, 2026-03, 10.00` is refused too, for "text after a cell's closing quote".

### For the owner to decide
These go on from the eight above. Each exits with 0 and gives no warning. All but 13 and 15 start with settlement 1 issued.

9. **`--dropped` can confirm a different drop from the one that was previewed.** Remove C4, and `preview` shows a credit of 125.25. If the next export has C4 and lacks C5, `--dropped 1` credits 400.00. Neither the report nor `explain` names C5. Should `settle` print what it dropped?
10. **An appeal that `settle` has read can still be lost unconfirmed.** `P1,2,carmaker` and `P3,2,supplier` cancel, so it says "Nothing has changed" and keeps neither. Lose the second row, and 331.31 is credited with no drop. This is gap 3, but a user who has run `settle` will think that the row was seen. Should a new verdict always be issued?
11. **A quote in an ignored column can swallow rows.** Give verdicts.csv a `remark` column, and add `P2,2,carmaker,"` and `P4,2,carmaker,"`, with ditto marks. That's valid CSV for one row, so P4's appeal is never read, and the credit is 331.31 in place of 462.62. Should a line break in an ignored cell be refused?
12. **A comma in a cost can get through if a spare column follows it.** If each line of claims.csv ends in a comma, as a spreadsheet may leave it, the added row `C6,US,2026-03,1,250.50` is billed as 1.00. Should text under an empty heading be refused?
13. **A fallback that's written as a fraction is taken for a percentage.** `"fallback_percent": 0.4` bills 829.25. Only the report's `0.40% fallback` shows it.
14. **A mistyped year moves money.** A market has to be in the contract, but any year will do. P3 in 2062-01 credits 132.11, and its group isn't in the report. C1 in 0026-01 takes the fallback, and credits 133.33. Should the contract give its first and last month?
15. **A case that changes during a run is settled as a mixture.** With a million more claims, the fallback and then a verdict were changed 0.2 s into `settle`. It issued the old fallback with the new verdict, which were never on disk together. When CASE was a link that was pointed at another case at that moment, the first case's claims were issued into the second, for 251225.25 in place of 1225.25.

NOTES.md says that a change to a group's claims that moves no money is still issued. Gap 7 is an exception that it doesn't give.

### What was tried
- What the first review's model left out: `explain --group`, and the lists of changed parts and of drops. 250 random histories agreed with a new model, in 4,194 groups' explanations. They had markets that come and go, contracts that give no share, and both earlier formats in mid-history.
- Every Unicode character in an id, through `settle`, the saved file, `portions` and the list of drops.
- About 90 more odd headers, rows, revisions and contracts, 40 names and paths for the case, and repeated or misplaced options.
- Three signals at nine moments of `settle`, a limit on file size, and an output that's closed or doesn't block. No run exited with 0 and left part of its work undone.
- A million revisions of one part, 100,000 columns, 600,000 groups in 50,000 markets, a million long ids, and 1,000 small settlements. None took 5 s. Ten million claims took 9 s to settle, and 18 s and 4.8 GB to list.
- README.md's four library examples, from another project. They compile, and the first prints what it says.
