# Warranty Shares From Samples

A Stet library that resettles warranty costs between a carmaker and its supplier, and a small command that drives it.

Claims and returned parts are grouped by market and production month. The share of a group's valid samples that are the supplier's fault is applied to all of that group's claims. When a verdict is overturned or a sample is thrown out, groups that have become too small are pooled, and each group whose bill changes gets a debit or a credit note. [NOTES.md](NOTES.md) has the choices that were made where [SPEC.md](SPEC.md) is silent.

## The command

```sh
stet build
cp -r example tmp/case
tmp/main settle tmp/case    # Issues settlement 1. The supplier pays 1225.25.

# Overturn one verdict, and throw out one sample.
echo P4,2,carmaker >> tmp/case/verdicts.csv
sed '/^P3,/s/accepted/thrown_out/' example/samples.csv > tmp/case/samples.csv

tmp/main preview tmp/case   # Prints settlement 2 without issuing it.
tmp/main settle tmp/case    # Issues it, as tmp/case/settlements/2.json.
tmp/main show tmp/case 2    # Prints it again.
```

```text
Settlement 2

Group       Claims     Cost  Supplier  Carmaker  Supplier's share
DE 2026-01       2   900.00    300.00    600.00  2/6 pooled by market and quarter
DE 2026-02       1   400.00      0.00    400.00  0/4 of its own samples
FR 2026-01       1   250.50    107.36    143.14  3/7 pooled by region and year
US 2026-03       1  1000.00    400.00    600.00  40.00% fallback
Total            5  2550.50    807.36   1743.14

Group       Note    Amount
DE 2026-01  credit  300.00
DE 2026-02  credit  100.00
FR 2026-01  credit   17.89

The supplier gets back 417.89.
```

A case's folder has four files, as [example/](example) does. **They hold everything to date, and not just what's new:** a claim that's left out is credited back.

| File | Holds |
|-|-|
| claims.csv | `id`, `market`, `month` and `cost` |
| samples.csv | `part`, `market`, `month` and `status`, which is `accepted` or `thrown_out` |
| verdicts.csv | `part`, `revision` and `finding`, which is `supplier`, `carmaker` or `no_fault_found`. A part's highest revision stands |
| contract.json | `min_samples` that set a share, `markets` with the region of each, the `pooling` steps in order, and an optional `fallback_percent` |

A pooling step has an `area` (`market`, `region` or `all_markets`) and a calendar `period` (`month`, `quarter`, `half_year`, `year` or `all_months`).

The exit code is 1 if input is refused or a file can't be read or saved, 2 for a wrong command line, and 3 if the report couldn't be printed. It's safe to run `settle` again after a failure, since it issues nothing if nothing has changed. Keep all of settlements/: an older file that's missing is noticed, but if the newest is deleted, its notes are issued again.

A million claims take about a second and 400 MB.

## The library

The library is [src/warranty/](src/warranty), and does no input or output. Add it to another project with `stet add PATH/src/warranty acme/warranty`, using any scope for `acme`. Record the earlier settlements in a `Ledger`, in order, and ask it for the next. Both calls fail with a `Refusal` that says what's wrong, and a `Settlement` can be kept as JSON.

```stet
import time
import acme/warranty { Facts, Ledger }
import acme/warranty/contracts { Contract }
import acme/warranty/costs { Claim }
import acme/warranty/groups { Group }
import acme/warranty/sampling { Sample, Verdict }

fn main() {
  contract = Contract { min_samples: 1, markets: Map.of_pairs([("DE", "Europe")]), pooling: [] }
  group = Group { market: "DE", month: time.YearMonth { year: 2026, month: 1 } }
  var facts = Facts {
    claims: [Claim { id: "C1", group, cost: 250.50 }],
    samples: [Sample { part: "P1", group }],
    verdicts: [Verdict { part: "P1", revision: 1, finding: :supplier }],
  }

  var ledger = Ledger.new()
  ledger.record(ledger.settle(contract, facts))

  facts.verdicts.push(Verdict { part: "P1", revision: 2, finding: :carmaker })
  for note in ledger.settle(contract, facts).notes {
    Console.print("{note.group}: {note.kind} {note.amount}")  // DE 2026-01: credit 250.50
  }
}
```

## What's proved, and what's only tested

Proved, for every settlement that `Ledger.settle` returns:
- Every claim is listed once, in its own group, and no group appears twice.
- A group sets its own share only if it has enough valid samples. Otherwise it takes the first of the contract's pools that has enough, and the fallback only if none has.
- Only samples that have a verdict and weren't thrown out are counted, each by its latest verdict.
- The two portions add up to the claim costs exactly, in each group and in total. The supplier's is its share of the group's cost, to the nearest cent.
- A group's notes, with those of the settlements that were recorded before, come to just what the supplier owes for it now.

The compiler also checks that the command has no way to replace or remove a file, and that `preview` writes none.

Only tested:
- Which inputs are refused, and that the rest are settled. Generated histories of claims and appeals are compared with a separate, slow model.
- That the order of the rows makes no difference.
- Reading the files, saving a settlement and reading it back, and the printed report.
- That a kill, a power loss or two runs at once never issue half a settlement, or the same one twice.

Checked on every run: the earlier settlements are numbered without a gap, and each one's notes follow from its shares and from those before it.
