import ./fixtures { example_contract, group }

fn repair(id: Name, name: Str, cost: Cost) -> Claim { Claim { id, group: group(name), cost } }

fn halved(claims: [Claim]) -> List<Line> {
  apportion(Contract { ..example_contract(), fallback_percent: 50 }, claims, [])
}

test "claims are grouped and listed in order" {
  lines = halved([
    repair("C4", "FR 2025-01", 8),
    repair("C3", "DE 2026-01", 4),
    repair("C2", "DE 2025-12", 0),
    repair("C1", "DE 2026-01", 1),
  ])

  expect lines.map(line => "{line.group}: {line.claims.join(" ")} = {line.cost}")
    == ["DE 2025-12: C2 = 0.00", "DE 2026-01: C1 C3 = 5.00", "FR 2025-01: C4 = 8.00"]
  expect halved([]).is_empty()
}

test "a group is rounded once, and not claim by claim" {
  lines = halved(["C1", "C2", "C3"].map(id => repair(id, "DE 2026-01", 0.01)))
  expect lines[0].portions == Portions { supplier: 0.02, carmaker: 0.01 }
}

test "a claim can't be listed twice, in one group or in two" {
  again = repair("C1", each("DE 2026-01", "FR 2026-01"), 5)
  expect halved([repair("C1", "DE 2026-01", 5), again]) fails :repeated_claim("C1")
}

test "costs are refused only once their total doesn't fit" {
  largest = repair("C1", "DE 2026-01", 92_233_720_368_547_758.07)
  expect halved([largest])[0].cost == largest.cost
  expect halved([largest, repair("C2", "FR 2026-01", 0.01)]) fails :costs_too_large
}

test "a group that the contract gives no share stops the settlement" {
  expect apportion(example_contract(), [repair("C1", "DE 2026-01", 5)], []) fails :no_share(Group {
    market: "DE",
    ..,
  })
}
