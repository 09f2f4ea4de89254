# Notes

## Open questions about the spec
None.

## Rules that must always hold
1. Every claim belongs to exactly one group in each settlement. Only a group that has claims gets a line, and no group gets two notes.
2. A group with too few valid samples is pooled in the contract's stated order, and never sets its own share.
3. The supplier's and the carmaker's portions add up to the claim costs exactly.
4. An overturned verdict or a sample that was thrown out has no say in any share.
5. Nobody is charged twice: over all settlements, a group's debit notes less its credit notes come to just what the supplier owes for it now.
6. A settlement that's issued has the number after `--after`, and `--billed` plus its debit notes less its credit notes is exactly what the supplier owes now.
7. No settlement drops a claim or a part unless `--dropped` confirms exactly how many. That covers every part and standing verdict that a successful `settle` has read, unless the newest settlement's form is `lines_only`.
8. A settlement is only refused for a reason that's true, so never over an `--after`, a `--billed` or a `--dropped` that's right. One that's made can always be recorded next.
9. A settlement that has been issued is never changed or replaced. It still opens, whichever of the forms in src/warranty/forms.stet it has, and even if its names would now be refused in a case's files.
10. A new settlement keeps its contract and its parts' states. It's refused wherever it's read if a line's share, with its counts and its pool, isn't the one that those give.
11. A group's causes add up exactly to its note, or to zero if it has none. A cause in which nothing changed gets 0.00, and where Samples or Verdicts isn't zero, that group's explanation names a part.
12. An issued settlement's explanation never changes, and is the one that its preview had.
13. In the list of portions, every claim has exactly one row, with its own cost. Its two portions add up to that, and each is less than a cent from that side's exact share. A group's rows add up exactly to its line on each side, so that what's booked is what's billed.
14. The same facts give the same list of portions, whatever order their rows are in.
15. Wherever a CSV file is cut short, and whatever the order of its columns, no id, part, market, revision or cost is read in part. So a file is refused if its last row stops, with no line break, in one of the first four, even in quotes, or in a cost that has fewer than two places. An extra column doesn't count, even if it has one of those names.

## Other rules
### Shares
- A pool has the small group's own valid samples, and those of large groups and of groups with no claims.
- The supplier pays an exact half cent of a group's amount.
- A sample that's thrown out stays out, whatever verdicts follow, until its status is changed back.
- Today's contract applies to all claims, so changing it resettles the old ones too.

### The files
- Ids, markets and regions are compared exactly, so `de` isn't `DE`. Spaces and tabs around a CSV cell are dropped, but one outside a cell's quotes is refused.
- An id, a part, a market or a region is refused if it then begins or ends with Unicode white space, U+200B or U+FEFF, and the message gives that character's code. One that has nothing else is refused as blank. Nothing is dropped from the contract's names, so a plain space is refused there too.
- Columns are found by name, and extra ones are ignored, though no two may have the same name. But a row is refused if it has text under a blank heading that's to the right of a named one. A heading or a cell that has only white space is blank.
- All amounts are in one currency, with a decimal point and at most two places, so `1.500` is refused rather than taken for 1.50 or 1500. A cost can't be negative, so a claim is corrected by changing or removing it. Costs that add up to more than 2^63 - 1 cents are refused.

### The settlements that are kept
- An earlier settlement that fails its checks stops `preview`, `portions`, `settle`, `explain` of the next one, and `show` or `explain` of that one or a later one, until its file is restored. So does one that has only some of its contract and its parts' states.
- A case with no settlements/ is a new one. If settlements/ is there but can't be listed, or is a link that leads nowhere, `show` just tries to read the files, and the other commands are refused.
- `show` and `explain` say that a settlement hasn't been issued if its number is above the highest in settlements/. A number below 1 is a wrong command line.
- After a settlement of the form `with_parts` whose case had no samples yet, every part is new.
- If two runs try to issue the same settlement, one of them is refused.

### The commands
- `--after` and `--billed` are checked after the earlier settlements are read, and before the contract and the CSV files are.
- Only `settle` takes `--dropped`. `explain` takes no `--after` or `--billed` either, and doesn't list drops.
- `preview` shows a control character in a dropped id as U+FFFD, so that each takes one line. `explain` does the same for a part's id and its market.
- A part's first verdict makes it valid, so that counts under Samples.
- The market in `--group` is all that comes before the last space, and is compared exactly.
- `portions` orders markets and ids by their UTF-8 bytes, so `C10` comes before `C2`, and `Z` before `a`. A carriage return counts as a line break, and is quoted even by itself.
