import ./costs { Claim }
import ./fixtures { example_contract, group }
import ./sampling { Sample, Verdict }
import ./warranty { Facts, Ledger }

fn Facts.add_fault(edit self, part: Str, place: Str) {
  @samples.push(Sample { part: "{part}", group: group(place) })
  @verdicts.push(Verdict { part: "{part}", revision: 1, finding: :supplier })
}

// DE 2026-01 has a claim and no samples, and takes its share from these three French parts.
fn pooled_facts() -> Facts {
  claims: List<Claim> = [Claim { id: "C1", group: group("DE 2026-01"), cost: 900 }]
  var facts = Facts { claims, samples: [], verdicts: [] }
  for part in ["P1", "P2", "P3"] { facts.add_fault(part, "FR 2026-09") }
  facts
}

// Returns the parts that DE 2026-01 names, once these facts and this contract follow the pooled
// ones.
fn named_parts(contract: Contract, facts: Facts) -> List<Text> {
  var ledger = Ledger.new()
  first = ledger.settle(example_contract(), pooled_facts())
  ledger.record(first)
  for_group(first, ledger.settle(contract, facts), group("DE 2026-01")).parts.map(part => part.id)
}

test "a new part isn't named for a share that only stands because its pool became too small" {
  var facts = pooled_facts()
  facts.samples[0].status = :thrown_out
  facts.samples[1].status = :thrown_out
  facts.add_fault("P4", "FR 2026-09")

  contract = Contract { ..example_contract(), fallback_percent: 40 }
  expect named_parts(contract, facts) == ["P1", "P2"]
  expect named_parts(Contract { ..contract, min_samples: 2 }, facts) == ["P1", "P2", "P4"]
}

test "a part from a new market is only named if it counts under the new contract" {
  var facts = pooled_facts(), contract = example_contract()
  facts.add_fault("P4", "JP 2026-09")
  contract.markets["JP"] = "Asia"
  expect named_parts(contract, facts) == ["P4"]

  contract.pooling[2].area = :region
  expect named_parts(contract, facts).is_empty()
}
