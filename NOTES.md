# Notes

## Open questions about the spec
None.

## Rules that must always hold
1. Every claim belongs to exactly one group in each settlement.
2. A group with too few valid samples is pooled in the contract's stated order, and never sets its own share.
3. The supplier's and the carmaker's portions add up to the claim costs exactly.
4. An overturned verdict or a sample that was thrown out has no say in any share.
5. Nobody is charged twice: over all settlements, a group's debit notes less its credit notes come to just what the supplier owes for it now.
6. A settlement that has been issued is never changed or replaced.
7. A settlement has a line only for a group that has claims, and at most one note for each group.
8. A settlement is only refused for a reason that's true, and one that's made can always be recorded next.
9. A settlement that's issued has the number after `--after`, and `--billed` plus its debit notes less its credit notes is exactly what the supplier owes now.
10. No settlement drops a claim or a part unless `--dropped` confirms exactly how many.
11. The checks for rules 9 and 10 never refuse a run whose number, amount and count are right.
12. A group's causes add up exactly to its note, or to zero if it has none.
13. A cause in which nothing changed gets 0.00. Where Samples or Verdicts isn't zero, that group's explanation names a part.
14. An issued settlement's explanation never changes, and is the one that its preview had.
15. A settlement keeps its contract and its parts' states, and is refused wherever it's read if a line's share, with its counts and its pool, isn't the one that those give. One from an earlier build, which kept neither, still opens.
16. In the list of portions, every claim has exactly one row, with its own cost, which its two portions add up to.
17. Each portion of a claim is less than a cent from that side's exact share of it.
18. A group's rows add up exactly to its line in the settlement, on each side, so that what's booked is what's billed.
19. The same facts give the same list of portions, whatever order their rows are in.
20. Wherever a file is cut short, and whatever the order of its columns, no id, part, market, revision or cost is read in part.
21. A settlement that has been issued still opens, even if its names would now be refused in a case's files.
22. Once `settle` succeeds, losing any part or standing verdict that it read is a drop, unless the newest settlement is from a build that kept no parts.

## Other rules
- A small group takes its share from all the valid samples in a wider pool, its own and those of large groups included. A group that has enough samples keeps its own share.
- If the contract's last pool is still too small, the group takes the contract's fallback percentage. If the contract has none, the whole settlement is refused.
- The carmaker pays for "no fault found". The part is a valid sample that wasn't found to be the supplier's fault.
- Money is rounded once for each group, to the nearest cent, and the supplier pays an exact half cent.
- To reach its group's amount, the supplier's portion of each claim is rounded down, and the cents that are left go to the claims that lost the most, one each. Of two that lost the same, the one whose id comes first gets the cent.
- A sample that awaits its verdict isn't valid yet. One that's thrown out stays out, whatever verdicts follow, until its status is changed back.
- A settlement is refused if a claim or a part is listed twice, a part has two verdicts with one revision, a verdict has no sample, or a market isn't in the contract.
- Ids, markets and regions are compared exactly, so `de` isn't `DE`. Spaces and tabs around a CSV cell are dropped, but one outside a cell's quotes is refused. Extra columns are ignored, though no two columns may have the same name.
- An id, a part, a market or a region is refused if it then begins or ends with Unicode white space, U+200B or U+FEFF, and the message gives that character's code. One that has nothing else is refused as blank. Nothing is dropped from the contract's names, so a plain space is refused there too.
- A CSV row is refused if it has text under a blank heading that's to the right of a named one. A heading or a cell that has only white space is blank.
- All amounts are in one currency, with a decimal point and at most two places, so `1.500` is refused rather than taken for 1.50 or 1500. A cost can't be negative, so a claim is corrected by changing or removing it. Costs that add up to more than 2^63 - 1 cents are refused.
- A CSV file is refused as cut short if its last row stops, with no line break, in an id, a part, a market or a revision, even in quotes, or in a cost that has fewer than two places. An extra column is ignored here too, even if it has one of those names.
- A group that has samples and no claims gets no line, but its samples count in pools.
- Today's contract applies to all claims, so changing it resettles the old ones too.
- A change to a group's claims or share that moves no money is still issued, as a settlement with no notes. But a change to claims' costs that keeps their group's total isn't issued.
- An earlier settlement that fails its checks stops `preview`, `portions`, `settle`, `explain` of the next one, and `show` or `explain` of that one or a later one, until its file is restored.
- A kept settlement is also refused if its contract lacks the market of one of its lines or parts, or if it has only some of its contract and its parts' states.
- A case with no settlements/ is a new one. If settlements/ is there but can't be listed, or is a link that leads nowhere, `preview`, `portions`, `settle` and `explain` are refused.
- `show` and `explain` say that a settlement hasn't been issued if its number is above the highest in settlements/. If that folder can't be listed, `show` just tries to read the files.
- `--after` and `--billed` are checked after the earlier settlements are read, and before the contract and the CSV files are.
- A settlement is issued, with no notes if none is due, whenever a part is new, or its state or highest revision differs from the newest settlement's. A new contract that changes no line isn't issued by itself, so it shows in the explanation of the next settlement that is.
- After a settlement from an earlier build, what that build didn't keep goes uncompared until something else is issued. If the build kept parts and the case had none yet, every part is new.
- `preview` takes no `--dropped`. It shows a control character in a dropped id as U+FFFD, so that each takes one line. `explain` does the same for a part's id and its market.
- If two runs try to issue the same settlement, one of them is refused.
- A part's first verdict makes it valid, so that counts under Samples. Verdicts only has the new findings of parts that are valid in both settlements.
- `explain` takes no `--after`, `--billed` or `--dropped`, and doesn't list drops. As with `show`, a number below 1 is a wrong command line.
- The market in `--group` is all that comes before the last space, and is compared exactly.
- `portions` orders markets and ids by their UTF-8 bytes, so `C10` comes before `C2`, and `Z` before `a`. A carriage return counts as a line break, and is quoted even by itself.
