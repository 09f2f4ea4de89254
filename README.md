# Warranty Shares From Samples

This program works out how much of a carmaker's warranty costs its supplier has to pay, and corrects the bill when the evidence changes. It's a command, and a Stet library that other programs can use.

Each repair under warranty is a *claim*, and has a cost. Only a few of the parts that failed come back to be examined. Those are the *samples*, and each gets a *verdict* on whose fault it was. Claims and samples are put in *groups* by market and production month. If two of a group's three samples are the supplier's fault, the supplier's *share* is two thirds, and it pays that much of all the group's claims.

A *settlement* is the bill. It has a *line* for each group that has claims, which splits their cost into the supplier's *portion* and the carmaker's. When a verdict is overturned or a sample is thrown out, the next settlement has a *debit note* for each group where the supplier owes more, and a *credit note* for each where it owes less.

## From four files to a settlement

A *case* is a folder with four files. These are the ones in [example/](example).

**claims.csv** has a row for each claim.

```csv
id,market,month,cost
C1,DE,2026-01,500.00
C2,DE,2026-01,400.00
C3,DE,2026-02,400.00
C4,FR,2026-01,250.50
C5,US,2026-03,1000.00
```

**samples.csv** has a row for each part that came back. Its status is `accepted`, or `thrown_out` if it mustn't count.

```csv
part,market,month,status
P1,DE,2026-01,accepted
P2,DE,2026-01,accepted
P3,DE,2026-01,accepted
P4,DE,2026-02,accepted
P5,DE,2026-02,accepted
P6,DE,2026-02,accepted
P7,DE,2026-02,accepted
P8,FR,2026-01,accepted
```

**verdicts.csv** has what was found, which is `supplier`, `carmaker` or `no_fault_found`. A part's first verdict is usually *revision* 1. An appeal adds a row with a higher revision, and the highest stands. A sample is *valid*, and so counts, if it has a verdict and isn't thrown out. The carmaker pays for a valid sample in which no fault was found.

```csv
part,revision,finding
P1,1,supplier
P2,1,supplier
P3,1,carmaker
P4,1,supplier
P5,1,carmaker
P6,1,no_fault_found
P7,1,carmaker
P8,1,supplier
```

**contract.json** has what the two sides agreed.

```json
{
  "min_samples": 3,
  "markets": {"DE": "Europe", "FR": "Europe", "US": "America"},
  "pooling": [
    {"area": "market", "period": "quarter"},
    {"area": "region", "period": "year"}
  ],
  "fallback_percent": 40
}
```

Here a group needs three valid samples to set its own share. A group with fewer is *pooled*, which means that it takes its share from all the valid samples in a wider pool. It tries the `pooling` steps in order: first its market in the same quarter, and then its region in the same year. `markets` gives each market's region. If no pool has three either, the supplier pays the *fallback* of 40%.

### The first settlement
Build the command, copy the example, and settle it. `--after` is the last settlement that you sent out, and `--billed` is what you've billed so far, so both start at 0.

```sh
stet build
cp -r example tmp/case
tmp/main settle tmp/case --after 0 --billed 0
```

```text
Settlement 1

Group       Claims     Cost  Supplier  Carmaker  Supplier's share
DE 2026-01       2   900.00    600.00    300.00  2/3 of its own samples
DE 2026-02       1   400.00    100.00    300.00  1/4 of its own samples
FR 2026-01       1   250.50    125.25    125.25  4/8 pooled by region and year
US 2026-03       1  1000.00    400.00    600.00  40.00% fallback
Total            5  2550.50   1225.25   1325.25

Group       Note   Amount
DE 2026-01  debit  600.00
DE 2026-02  debit  100.00
FR 2026-01  debit  125.25
US 2026-03  debit  400.00

The supplier pays 1225.25.
```

France has one sample, so it takes its share from all eight in Europe. America has none, so the fallback applies there. The settlement is now *issued*: it's kept as tmp/case/settlements/1.json, and the command never changes it.

### An appeal
Say that the verdict on P4 is overturned, and that P3 is thrown out. Change the files, and settle again.

```sh
echo P4,2,carmaker >> tmp/case/verdicts.csv
sed '/^P3,/s/accepted/thrown_out/' example/samples.csv > tmp/case/samples.csv
tmp/main settle tmp/case --after 1 --billed 1225.25
```

```text
Settlement 2

Group       Claims     Cost  Supplier  Carmaker  Supplier's share
DE 2026-01       2   900.00    300.00    600.00  2/6 pooled by market and quarter
DE 2026-02       1   400.00      0.00    400.00  0/4 of its own samples
FR 2026-01       1   250.50    107.36    143.14  3/7 pooled by region and year
US 2026-03       1  1000.00    400.00    600.00  40.00% fallback
Total            5  2550.50    807.36   1743.14

Group       Note    Amount
DE 2026-01  credit  300.00
DE 2026-02  credit  100.00
FR 2026-01  credit   17.89

The supplier gets back 417.89.
```

DE 2026-01 has only two valid samples left, so it's pooled now. The lines restate the whole bill, and the notes have just the difference from settlement 1.

To see a settlement before you issue it, run `tmp/main preview tmp/case`. To print one again, run `tmp/main show tmp/case 2`.

**The files hold everything to date, and not just what's new.** A claim that's left out is credited back, once you've [confirmed that](#confirming-what-was-dropped).

**Take `--after` and `--billed` from what you sent out, and never from the folder** or from a refusal's message. They're there to notice a settlement that was lost or edited.

## What's proved, and what's only tested

The compiler checks a proof for every possible input, while a test only tries some. The proofs start from the contract, the claims, the samples and the verdicts as they were read. Reading them from your files and printing the answers are only tested.

This is proved of every settlement that's worked out:
- Every claim is listed once, in its own group. Each group that has claims gets one line, and no other group gets any.
- Only valid samples count, each by its highest revision.
- A group sets its own share only if it has enough valid samples. Otherwise it takes the first pool that has enough, and the fallback only if none has.
- The two portions add up to the costs exactly, in each group and in total. The supplier's portion is its share of the group's cost, to the nearest cent.
- Nobody is charged twice. A group gets at most one note. With its notes in the earlier settlements that were read, that comes to just what the supplier owes for it now.
- The settlement keeps the contract and what became of each part, and passes the checks that later runs will make of it.
- The calculation is refused just when a claim or a part is listed twice, a part has two verdicts with one revision, a verdict has no sample, a market isn't in the contract, the costs' total is too large, or a group with claims has no share. The reason that it gives is true.

This is proved of `settle`:
- It saves just the settlement that was worked out, in a form that reads back the same.
- A settlement that it issues has the number after `--after`. `--billed` plus its debit notes less its credit notes is exactly what the supplier owes now.
- Of the claims and parts that the newest settlement lists, the next one [drops](#confirming-what-was-dropped) exactly as many as `--dropped` confirms. If you confirm any, and the run succeeds, a settlement is issued.
- If it succeeds and issues nothing, no note was due. The newest settlement then has every part that was read, at that revision or a higher one, unless it has no parts and no contract, as in the [oldest form](#settlements-from-older-builds).
- If those three options are right, it can only fail over its files or what they hold.

This is proved of the amounts that `explain` works out, which put each note down to its causes:
- They follow the [four steps](#explaining-the-notes) below. A group's amounts add up exactly to its note, or to zero if it has none. Every group that has a note has one row.
- A cause in which nothing changed gets 0.00.
- Where samples or verdicts moved money, that group's own explanation names at least one part.

This is proved of the list that `portions` works out, which splits each single claim:
- Every claim has exactly one row, whose two portions add up to its cost. Each is less than a cent from that side's exact share.
- On each side, a group's rows add up exactly to its line in the settlement.
- It's refused just when the settlement's calculation is.

The compiler also checks that the command has no way to replace or remove a file, and that `preview`, `explain` and `portions` write none.

These are only tested:
- The command line and the four files are read correctly, and damaged files are refused.
- The files in settlements/ are found and read, and the older forms are told apart.
- A change that moves no money is issued [when it should be](#when-a-settlement-is-issued), and unchanged files aren't.
- `preview` checks your books and lists the drops, and wrong books are refused even if nothing has changed.
- The printed reports, their totals and their order are right, and so are the refusals' wording and the exit codes.
- The order of the files' rows makes no difference.
- An explanation lists the right parts, has a row for a group whose amounts cancel, and stays as its preview had it.
- The right claims get a group's odd cents, and `portions` is refused with `preview`'s message.
- A kill, a power loss or two runs at once never issue half a settlement, or the same one twice.

The tests also compare settlements, explanations and portions with a separate, slow model, over generated histories of claims and appeals.

## The details

### Limits of the files
A pooling step has an `area` (`market`, `region` or `all_markets`) and a calendar `period` (`month`, `quarter`, `half_year`, `year` or `all_months`). `fallback_percent` may be left out, and then a group that needs it stops the whole settlement.

End each CSV file with a line break, or it may be refused as cut short. Some mistakes aren't caught:
- A cut between rows, a stray quote in an ignored column, or a cost's comma before a named extra column can go unnoticed.
- Any year is accepted, and a `fallback_percent` of 0.4 means 0.4%.
- The case mustn't change during a run, or a mixture of old and new files may be settled.

A file that's a link to outside its case is refused.

### Agreeing with your books
`settle` always needs `--after N --billed AMOUNT`. AMOUNT is all your debit notes less all your credit notes so far, written as a cost is. Unless both agree exactly with settlements/, the run is refused, even if nothing has changed. If a settlement was lost or edited, restore its file. `preview` takes both options or neither, and checks them in the same way.

### Confirming what was dropped
Today's files are compared with the ones that the newest settlement was made from.
- A claim is dropped if its id is gone. A new cost, market or month is no drop.
- A part, valid or not, is dropped if it's gone from samples.csv, or if it had a verdict and now has none with that highest revision or a higher one. Throwing a sample out is no drop.

`preview` ends with a line for each, such as `Dropped claim C4` or `Dropped part P4`. `settle` is refused unless `--dropped K`, which is 0 if left out, is exactly how many there are. It confirms only a count, and not which ones.

**The loss of a row that no successful `settle` has read isn't noticed.** Nor is an old copy of a file that only brings back a sample's earlier status, or a finding that's changed without a new revision. Both are settled like any other change.

### When a settlement is issued
The first settlement is always issued. After that, `settle` says that nothing has changed unless one of these has happened, even if it moves no money:
- A line has changed, in its claims' ids, its cost or its share.
- You've confirmed a drop, so that you needn't confirm it again.
- A part is new, or has another highest revision or *state*, so that losing it later is a drop. A part's state is its group, and either that it's thrown out, the finding that stands, or that it awaits a verdict.

So a new contract that changes no line isn't issued by itself, and shows in the explanation of the next settlement that is. New costs that keep their group's total aren't issued either, although they change the list of [each claim's portions](#booking-each-claim).

### Explaining the notes
`explain CASE N` compares settlement N with the one before it, or the first with nothing, and reads only settlements/. `explain CASE` explains what `preview` would show. Neither saves anything. For the appeal in the example, `tmp/main explain tmp/case 2` prints:

```text
Settlement 2 explained

Group       Claims  Samples  Verdicts  Contract     Note
DE 2026-01    0.00  -150.00   -150.00      0.00  -300.00
DE 2026-02    0.00     0.00   -100.00      0.00  -100.00
FR 2026-01    0.00    17.89    -35.78      0.00   -17.89
Total         0.00  -132.11   -285.78      0.00  -417.89

Part P3: DE 2026-01 carmaker -> DE 2026-01 thrown_out
Part P4: DE 2026-02 supplier -> DE 2026-02 carmaker
```

Each group is taken from its earlier line to its new one in four steps, which pool and round as a settlement does. A step's amount is the change in the supplier's portion, and is negative for a credit.
1. Claims takes the new cost, at the earlier share.
2. Samples takes the new parts, under the earlier contract. A part that's valid in both settlements keeps its earlier finding.
3. Verdicts takes the new findings too.
4. Contract takes the new contract too.

**The order of the steps affects the split,** though never the note. Above, P4's new verdict moves 150.00 in DE 2026-01 only because losing P3 has already pooled that group. Had Verdicts come first, all 300.00 would be under Samples.

In steps 2 and 3, parts from markets that the earlier contract lacks don't count, and if it gives no share, the previous step's stands. A group with a line in only one of the two settlements has its whole amount under Claims. A group has a row if any of its amounts isn't zero.

Each part whose state changed is listed. A part is `absent` if it isn't among the samples, and `pending` if it awaits its first verdict.

With `--group`, the table has one group's steps, and only the changed parts that count in one of its shares are listed. `tmp/main explain tmp/case 2 --group "DE 2026-02"` prints:

```text
Settlement 2 explained for DE 2026-02

Step        Cost  Supplier  Share
Before    400.00    100.00  1/4 of its own samples
Claims    400.00    100.00  1/4 of its own samples
Samples   400.00    100.00  1/4 of its own samples
Verdicts  400.00      0.00  0/4 of its own samples
Contract  400.00      0.00  0/4 of its own samples

Part P4: DE 2026-02 supplier -> DE 2026-02 carmaker
```

If either settlement has one of the [older forms](#settlements-from-older-builds), steps 2 to 4 are a single step, Share, and no parts are listed.

### Booking each claim
`portions CASE` prints CSV with each side's portion of every claim, for the settlement that `preview` would show. It saves nothing, and is refused whenever `preview CASE` is.

**Take the list right after `settle`, before you change the files.** It's always for today's files, even if they differ from the last settlement's, and an earlier list can't be printed again from settlements/. After the appeal in the example, `tmp/main portions tmp/case` prints:

```text
id,market,month,cost,supplier,carmaker
C1,DE,2026-01,500.00,166.67,333.33
C2,DE,2026-01,400.00,133.33,266.67
C3,DE,2026-02,400.00,0.00,400.00
C4,FR,2026-01,250.50,107.36,143.14
C5,US,2026-03,1000.00,400.00,600.00
```

The rows are in order of market, month, and id as text. Ids and markets are unchanged, and only quoted if they have a comma, a quote or a line break. So import them as text, or a spreadsheet may turn `007` into 7, or run `=1+1` as a formula.

**A group's rows add up exactly to its line in the settlement,** so a row can be a cent away from what you'd get by rounding that claim alone. The supplier's portions are rounded down, and the cents that are left go to the claims that lost the most, or to the first ids in a tie. Adding or changing a claim can therefore move a cent in another row of its group.

### The settlements that are kept
Every run checks each earlier settlement that it reads. It has to have the next number, and list no claim, part or group twice. Each line needs claims, and portions that follow from its cost and its share. Unless the form is an older one, that share has to follow from the contract and the parts that were kept. The notes have to follow from the portions and from the settlements before it.

**An edit that passes these checks and keeps the supplier's total still isn't noticed.** `show` and `explain` don't check your books, so they miss one that changes the total too. These edits get through:
- Costs can be changed, with portions and notes to match, which can shift an amount between groups. So can shares, if the contract or the parts are changed to match, or the settlement has an older form or is made to look like one.
- A part's state or a term of the contract can be changed if no line's share changes. That moves no money, but can change explanations.
- A claim's id can be removed or renamed, a part's revision lowered, or a part that counts in no share removed. That can hide a drop.

### Settlements from older builds
Settlements that past builds saved still open, but they keep less. The oldest form, from before `--dropped` existed, has no parts, so after one of those only claims are compared. The next, from before `explain` existed, has each part's id and highest revision, but no states and no contract. What the newest settlement didn't keep goes uncompared until something else is issued.

### Failures and speed
The exit code is 1 if input is refused or a file can't be read or saved, 2 for a wrong command line, and 3 if the report couldn't be printed. It's safe to run `settle` again after a failure, with the same options. If the first run did issue its settlement, the second is refused, and `show` prints the one that you have yet to send out.

A million claims take about a second and 400 MB to settle, preview or explain, and two to three seconds and 500 MB to list their portions. Each earlier settlement of that size adds about a fifth of a second.

## The library

The library is [src/warranty/](src/warranty), and does no input or output. Add it to another project with `stet add PATH/src/warranty acme/warranty`, using any scope for `acme`. The facts are the claims, the samples and the verdicts. Record the earlier settlements in a `Ledger`, in order, and ask it for the next. Both calls fail with a `Refusal` that says what's wrong, and a `Settlement` can be kept as JSON.

```stet
import time
import acme/warranty { Facts, Ledger }
import acme/warranty/contracts { Contract }
import acme/warranty/costs { Claim }
import acme/warranty/groups { Group }
import acme/warranty/sampling { Sample, Verdict }

fn main() {
  contract = Contract { min_samples: 1, markets: Map.of_pairs([("DE", "Europe")]), pooling: [] }
  group = Group { market: "DE", month: time.YearMonth { year: 2026, month: 1 } }
  var facts = Facts {
    claims: [Claim { id: "C1", group, cost: 250.50 }],
    samples: [Sample { part: "P1", group }],
    verdicts: [Verdict { part: "P1", revision: 1, finding: :supplier }],
  }

  var ledger = Ledger.new()
  ledger.record(ledger.settle(contract, facts))

  facts.verdicts.push(Verdict { part: "P1", revision: 2, finding: :carmaker })
  for note in ledger.settle(contract, facts).notes {
    Console.print("{note.group}: {note.kind} {note.amount}")  // DE 2026-01: credit 250.50
  }
}
```

`Ledger.settle` trusts the settlements and the facts that it's given. Before you issue its answer, make the command's two checks, which also fail with a `Refusal`:

```stet
import acme/warranty { Ledger, Settlement }
import acme/warranty/books { Books }
import acme/warranty/drops

// `sent` comes from your own books, and `newest` is the last settlement that the ledger recorded.
fn check(ledger: Ledger, sent: Books, newest: Settlement?, next: Settlement, confirmed: Int) {
  ledger.check_books(sent)
  drops.between(newest, next).confirm(confirmed)
}
```

To explain a settlement, pass it with the one just before it, or with none if it's the first. These calls trust that a ledger has accepted both, in that order. `for_group` fails with a `Refusal` if neither has a line for the group.

```stet
import acme/warranty { Settlement }
import acme/warranty/explanations
import acme/warranty/groups { Group }

fn explain(previous: Settlement?, next: Settlement, group: Group) {
  for row in explanations.between(previous, next).groups {
    for step in row.steps { Console.print("{row.group}: {step.cause} {step.amount}") }
  }

  for part in explanations.for_group(previous, next, group).parts { Console.print(part.id) }
}
```

`Ledger.portions` takes the same arguments as `Ledger.settle`, and returns the rows that `portions` prints. They're the same before and after that settlement is recorded.

```stet
import acme/warranty { Facts, Ledger }
import acme/warranty/contracts { Contract }

fn book(ledger: Ledger, contract: Contract, facts: Facts) {
  for row in ledger.portions(contract, facts) {
    Console.print("{row.id} in {row.group}: {row.portions.supplier} of {row.cost}")
  }
}
```

It's proved that `Ledger.settle`, `Ledger.portions` and `Ledger.record` always end, and don't panic unless memory runs out or 2^63 - 1 settlements have been recorded. `Ledger.record` accepts a settlement just when it passes the checks under [The settlements that are kept](#the-settlements-that-are-kept), and otherwise leaves the ledger as it was. An explanation's `causes`, `amount` and `total` are only tested.
