# Warranty Shares From Samples

A Stet library that resettles warranty costs between a carmaker and its supplier, and a small command that drives it.

Claims and returned parts are grouped by market and production month. The share of a group's valid samples that are the supplier's fault is applied to all of that group's claims. When a verdict is overturned or a sample is thrown out, groups that have become too small are pooled, and each group whose bill changes gets a debit or a credit note. [NOTES.md](NOTES.md) has the choices that were made where [SPEC.md](SPEC.md) is silent.

## The command

```sh
stet build
cp -r example tmp/case
tmp/main settle tmp/case --after 0 --billed 0  # Issues settlement 1. The supplier pays 1225.25.

# Overturn one verdict, and throw out one sample.
echo P4,2,carmaker >> tmp/case/verdicts.csv
sed '/^P3,/s/accepted/thrown_out/' example/samples.csv > tmp/case/samples.csv

tmp/main preview tmp/case                            # Prints settlement 2 without issuing it.
tmp/main settle tmp/case --after 1 --billed 1225.25  # Issues it, as tmp/case/settlements/2.json.
tmp/main show tmp/case 2                             # Prints it again.
```

```text
Settlement 2

Group       Claims     Cost  Supplier  Carmaker  Supplier's share
DE 2026-01       2   900.00    300.00    600.00  2/6 pooled by market and quarter
DE 2026-02       1   400.00      0.00    400.00  0/4 of its own samples
FR 2026-01       1   250.50    107.36    143.14  3/7 pooled by region and year
US 2026-03       1  1000.00    400.00    600.00  40.00% fallback
Total            5  2550.50    807.36   1743.14

Group       Note    Amount
DE 2026-01  credit  300.00
DE 2026-02  credit  100.00
FR 2026-01  credit   17.89

The supplier gets back 417.89.
```

A case's folder has four files, as [example/](example) does. **They hold everything to date, and not just what's new:** a claim that's left out is credited back, once you've confirmed that.

| File | Holds |
|-|-|
| claims.csv | `id`, `market`, `month` and `cost` |
| samples.csv | `part`, `market`, `month` and `status`, which is `accepted` or `thrown_out` |
| verdicts.csv | `part`, `revision` and `finding`, which is `supplier`, `carmaker` or `no_fault_found`. A part's highest revision stands |
| contract.json | `min_samples` that set a share, `markets` with the region of each, the `pooling` steps in order, and an optional `fallback_percent` |

A pooling step has an `area` (`market`, `region` or `all_markets`) and a calendar `period` (`month`, `quarter`, `half_year`, `year` or `all_months`).

End each CSV file with a line break, or it may be refused as cut short. The files have these limits:
- A cut between rows, a stray quote in an ignored column, or a cost's comma before a named extra column can go unnoticed.
- Any year is accepted, and a `fallback_percent` of 0.4 means 0.4%.
- The case mustn't change during a run, or a mixture of old and new files may be settled.
- A file that's a link to outside its case is refused.

### Explaining the notes
`explain CASE N` compares settlement N with the one before it, or the first with nothing, and reads only settlements/. `explain CASE` explains what `preview` would show. Neither saves anything. For the settlement above, `tmp/main explain tmp/case 2` prints:

```text
Settlement 2 explained

Group       Claims  Samples  Verdicts  Contract     Note
DE 2026-01    0.00  -150.00   -150.00      0.00  -300.00
DE 2026-02    0.00     0.00   -100.00      0.00  -100.00
FR 2026-01    0.00    17.89    -35.78      0.00   -17.89
Total         0.00  -132.11   -285.78      0.00  -417.89

Part P3: DE 2026-01 carmaker -> DE 2026-01 thrown_out
Part P4: DE 2026-02 supplier -> DE 2026-02 carmaker
```

Each group is taken from its earlier line to its new one in four steps, which pool and round as a settlement does. A step's amount is the change in the supplier's portion, and is negative for a credit.
1. Claims: the new cost, at the earlier share.
2. Samples: the new parts, under the earlier contract. A part that's valid in both settlements keeps its earlier finding.
3. Verdicts: the new findings too.
4. Contract: the new contract too.

**The order of the steps affects the split,** though never the note. Above, P4's new verdict moves 150.00 in DE 2026-01 only because losing P3 has already pooled that group. Had Verdicts come first, all 300.00 would be under Samples.

In steps 2 and 3, parts from markets that the earlier contract lacks don't count, and if it gives no share, the previous step's stands. A group with a line in only one of the two settlements has its whole amount under Claims. A group has a row if any of its amounts isn't zero.

Each part whose state changed is listed. A state is `absent`, or the part's group followed by `thrown_out`, else its standing finding, else `pending`.

With `--group`, the table has one group's steps, and only the changed parts that count in one of its shares are listed. `tmp/main explain tmp/case 2 --group "DE 2026-02"` prints:

```text
Settlement 2 explained for DE 2026-02

Step        Cost  Supplier  Share
Before    400.00    100.00  1/4 of its own samples
Claims    400.00    100.00  1/4 of its own samples
Samples   400.00    100.00  1/4 of its own samples
Verdicts  400.00      0.00  0/4 of its own samples
Contract  400.00      0.00  0/4 of its own samples

Part P4: DE 2026-02 supplier -> DE 2026-02 carmaker
```

Settlements from before `explain` existed don't keep their contract or their parts' states. If either of the two is such a one, steps 2 to 4 are a single step, Share, and no parts are listed.

### Booking each claim
`portions CASE` prints CSV with each side's portion of every claim, for the settlement that `preview` would show. It saves nothing, and is refused whenever `preview CASE` is.

**Take the list right after `settle`, before you change the files.** It's always for today's files, even if they differ from the last settlement's, and an earlier list can't be printed again from settlements/. For the settlement above, `tmp/main portions tmp/case` prints:

```text
id,market,month,cost,supplier,carmaker
C1,DE,2026-01,500.00,166.67,333.33
C2,DE,2026-01,400.00,133.33,266.67
C3,DE,2026-02,400.00,0.00,400.00
C4,FR,2026-01,250.50,107.36,143.14
C5,US,2026-03,1000.00,400.00,600.00
```

The rows are in order of market, month, and id as text. Ids and markets are unchanged, and only quoted if they have a comma, a quote or a line break. So import them as text, or a spreadsheet may turn `007` into 7, or run `=1+1` as a formula.

**A group's rows add up exactly to its line in the settlement,** so a row can be a cent away from what you'd get by rounding that claim alone. The supplier's portions are rounded down, and the cents that are left go to the claims that lost the most, or to the first ids in a tie. At a share of a half, four claims of 100.01 give the supplier 50.01, 50.01, 50.00 and 50.00, which is the 200.02 that it's billed. Adding or changing a claim can therefore move a cent in another row of its group.

If claims' costs change and their group's total doesn't, the portions change although `settle` issues nothing.

### Agreeing with your books
`settle` always needs `--after N --billed AMOUNT`. N is the last settlement that you sent out, or 0. AMOUNT is all your debit notes less all your credit notes so far, written as a cost is. **Take both from what you sent out, and never from the folder** or from a refusal's message, or the folder is only compared with itself.

Unless both agree exactly with settlements/, the run is refused, even if nothing has changed. If a settlement was lost or edited, restore its file. `preview` takes both options or neither, and checks them in the same way.

### Confirming what was dropped
Today's files are compared with the ones that the newest settlement was made from.
- A claim is dropped if its id is gone. A new cost, market or month is no drop.
- A part, valid or not, is dropped if it's gone from samples.csv, or if it had a verdict and now has none with that highest revision or a higher one. Throwing a sample out is no drop.

`preview` ends with a line for each, such as `Dropped claim C4` or `Dropped part P4`. `settle` is refused unless `--dropped K`, which is 0 if left out, is exactly how many there are. It confirms only a count, and not which ones. A confirmed drop is issued even if no line changes, so you confirm it only once.

A new part, or a change to a part's state or highest revision, is issued even if no line changes, so that losing it later is a drop.

**The loss of a row that no successful `settle` has read isn't noticed.** Settlements from before `--dropped` existed don't keep their parts, so after one of those only claims are compared.

### Failures and speed
The exit code is 1 if input is refused or a file can't be read or saved, 2 for a wrong command line, and 3 if the report couldn't be printed. It's safe to run `settle` again after a failure, with the same options. If the first run did issue its settlement, the second is refused, and `show` prints the one that you have yet to send out.

A million claims take about a second and 400 MB to settle, preview or explain, and two to three seconds and 500 MB to list their portions. Each earlier settlement of that size adds about a fifth of a second.

## The library

The library is [src/warranty/](src/warranty), and does no input or output. Add it to another project with `stet add PATH/src/warranty acme/warranty`, using any scope for `acme`. Record the earlier settlements in a `Ledger`, in order, and ask it for the next. Both calls fail with a `Refusal` that says what's wrong, and a `Settlement` can be kept as JSON.

```stet
import time
import acme/warranty { Facts, Ledger }
import acme/warranty/contracts { Contract }
import acme/warranty/costs { Claim }
import acme/warranty/groups { Group }
import acme/warranty/sampling { Sample, Verdict }

fn main() {
  contract = Contract { min_samples: 1, markets: Map.of_pairs([("DE", "Europe")]), pooling: [] }
  group = Group { market: "DE", month: time.YearMonth { year: 2026, month: 1 } }
  var facts = Facts {
    claims: [Claim { id: "C1", group, cost: 250.50 }],
    samples: [Sample { part: "P1", group }],
    verdicts: [Verdict { part: "P1", revision: 1, finding: :supplier }],
  }

  var ledger = Ledger.new()
  ledger.record(ledger.settle(contract, facts))

  facts.verdicts.push(Verdict { part: "P1", revision: 2, finding: :carmaker })
  for note in ledger.settle(contract, facts).notes {
    Console.print("{note.group}: {note.kind} {note.amount}")  // DE 2026-01: credit 250.50
  }
}
```

`Ledger.settle` trusts the settlements and the facts that it's given. Before you issue its answer, make the command's two checks, which also fail with a `Refusal`:

```stet
import acme/warranty { Ledger, Settlement }
import acme/warranty/books { Books }
import acme/warranty/drops

// `sent` comes from your own books, and `newest` is the last settlement that the ledger recorded.
fn check(ledger: Ledger, sent: Books, newest: Settlement?, next: Settlement, confirmed: Int) {
  ledger.check_books(sent)
  drops.between(newest, next).confirm(confirmed)
}
```

To explain a settlement, pass it with the one just before it, or with none if it's the first. These calls trust that a ledger has accepted both, in that order. `for_group` fails with a `Refusal` if neither has a line for the group.

```stet
import acme/warranty { Settlement }
import acme/warranty/explanations
import acme/warranty/groups { Group }

fn explain(previous: Settlement?, next: Settlement, group: Group) {
  for row in explanations.between(previous, next).groups {
    for step in row.steps { Console.print("{row.group}: {step.cause} {step.amount}") }
  }

  for part in explanations.for_group(previous, next, group).parts { Console.print(part.id) }
}
```

`Ledger.portions` takes the same arguments as `Ledger.settle`, and returns the rows that `portions` prints. They're the same before and after that settlement is recorded.

```stet
import acme/warranty { Facts, Ledger }
import acme/warranty/contracts { Contract }

fn book(ledger: Ledger, contract: Contract, facts: Facts) {
  for row in ledger.portions(contract, facts) {
    Console.print("{row.id} in {row.group}: {row.portions.supplier} of {row.cost}")
  }
}
```

## What's proved, and what's only tested

The proofs are about the contract and the facts as they reach the library. Reading them from your files and printing the answers are only tested.

Proved, for every settlement that `Ledger.settle` returns:
- Every claim is listed once, in its own group. Each group that has claims gets one line, and no other group gets any.
- A group sets its own share only if it has enough valid samples. Otherwise it takes the first of the contract's pools that has enough, and the fallback only if none has.
- Only samples that have a verdict and weren't thrown out are counted, each by its latest verdict.
- The two portions add up to the claim costs exactly, in each group and in total. The supplier's portion is its share of the group's cost, to the nearest cent.
- A group gets at most one note, so never both a debit and a credit. All its notes so far add up to just what the supplier owes for it now, provided that every earlier settlement was recorded in the ledger.
- The settlement keeps the contract, and each part's state as the facts give it.
- `Ledger.record` accepts the settlement, if that ledger has recorded nothing since.

Proved about refusals:
- `Ledger.settle` refuses just when a claim or a part is listed twice, a part has two verdicts with one revision, a verdict has no sample, a market isn't in the contract, the costs' total is too large, or a group with claims has no share. The reason that it gives is true, down to the claim, part, market or group that it names.
- `Ledger.record` accepts a settlement just when it passes the checks under "Checked on every run" below. Otherwise it says whether the number or the contents are wrong, and leaves the ledger as it was.
- These two calls and `Ledger.portions` always end, and don't panic unless memory runs out or 2^63 - 1 settlements have been recorded.

Proved about the library's two checks:
- `Ledger.check_books` passes just when the number is the last that was recorded, and the amount is all the recorded debit notes less the credit notes.
- Given two settlements that `Ledger.settle` made, `drops.between` finds just the claims and parts that were dropped between their facts. `confirm` passes just when it's given their exact count.

Proved about explanations, of two settlements that a ledger accepts one after the other:
- Each group that's explained takes the steps above, each at the share that its contract and its parts give.
- A group's causes add up exactly to its note, or to zero if it has none. Every group that has a note has a row, and none has two.
- A cause in which nothing changed gets 0.00. That is:
  - Claims, if the group has a line with the same cost in both settlements.
  - Samples, if the same parts are valid in the same groups.
  - Verdicts, if no part that's valid in both has a new finding.
  - Contract, if the contract is the same.
  - Share, if the group's share has the same counts and pool, or the same fallback.
- Where Samples or Verdicts isn't zero, that group's own explanation names at least one part.
- One group's explanation is refused just when neither settlement has a line for it.

Proved about the list that `Ledger.portions` returns:
- Every claim has exactly one row, with its own id, group and cost, and there are no other rows.
- A row's two portions add up to its cost, and each is less than a cent from that side's exact share, at the share that `Ledger.settle` gives its group.
- On each side, a group's rows add up exactly to its line in that settlement.
- It's refused just when `Ledger.settle` is, for a reason that's true.

Proved about the command:
- `settle` saves just what `Ledger.settle` returned, and only if it can be recorded after the settlements that were read. The JSON that it writes reads back as the same settlement.
- If `settle` succeeds without issuing anything, no note was due. The newest settlement then lists every part that was read, at that revision or a higher one, so losing one later is a drop. That's left out if it lists no parts and has no contract, as the earliest builds saved them.
- A settlement that's issued has the number after `--after`. `--billed` plus its debit notes less its credit notes is exactly what the supplier owes now.
- Of the claims and parts that the newest settlement's file lists, the next one drops exactly as many as `--dropped` confirms. If you confirm any, and the run succeeds, a settlement is issued.
- If `--after` and `--billed` agree with settlements/, and `--dropped` is the right count, `settle` is only refused over its files or its facts.
- `explain` only compares settlements whose portions and shares pass the checks below, and only if the later one's notes make up the difference between them.

The compiler also checks that the command has no way to replace or remove a file, and that `preview`, `explain` and `portions` write none.

Checked on every run, for each earlier settlement that's read:
- It has the next number.
- No claim, part or group is listed twice, and every line has claims.
- Each line's portions follow from its cost and its share, and the costs' total isn't too large.
- Each line's share, with its counts and its pool, is the one that its contract and its parts' states give, and that contract has all their markets. This is left out for a settlement that keeps neither, as earlier builds saved them.
- Its notes are in order, with no group twice, and follow from its portions and from the settlements before it.

**An edit that passes these checks and keeps the supplier's total still isn't noticed.** `show` and `explain` don't check your books, so they miss one that changes the total too. These edits get through:
- Changing lines' costs, with portions and notes to match, since single claims' costs aren't kept. That can shift an amount from one group to another.
- Changing shares in the same way, together with the contract or the parts that give them.
- Changing a part's state or a term of the contract so that no line's share changes, as from `carmaker` to `no_fault_found`. That moves no money, but can change the explanations of this settlement and the next.
- Removing or renaming a claim's id, lowering a part's revision, or removing a part that counts in no share. That can hide a drop.
- Changing the shares of a settlement from an earlier build, or of one that's made to look like it by removing its contract and all its parts' states.

Only tested:
- Reading the command line, the contract and the CSV files, handing them to the library, and finding and reading the files in settlements/, including one from an earlier build. That covers refusing a file that's cut short, text under a blank heading, and a name with an unseen character at one end.
- That a part's new state is issued, and that unchanged files, or a new contract that changes no line, aren't. Telling a build that kept no parts from one that had none to keep.
- That `preview` makes the same check of your books, and lists the drops in order. That wrong books are refused even if nothing has changed.
- The printed reports and their totals, the wording of refusals, and the exit codes. An explanation's list of `causes`, and looking up its amounts with `amount` and `total`.
- That lines are in order of market and month, and that the order of the files' rows makes no difference to a settlement or to the list of portions.
- That an issued settlement's explanation never changes, and is the one that its preview had. Which parts an explanation lists, the order of its rows, and that a group whose amounts cancel has a row.
- The order of the list of portions, and which claims get the cents that are left. The CSV that `portions` prints, and that it's refused with `preview`'s message.
- That a kill, a power loss or two runs at once never issue half a settlement, or the same one twice.

The tests also compare settlements, explanations and portions with a separate, slow model, over generated histories of claims and appeals.
