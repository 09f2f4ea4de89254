import ./contracts { Contract, Percent }
import ./fixtures { example_contract, group }
import ./warranty { Facts, Ledger }
import ./shares { Money }

// Returns the supplier's portions of one group's claims, which are named C0, C1 and so on.
fn supplier_pays(percent: Percent, amounts: [Cost]) -> List<Money> {
  claims = List.filled_by(amounts.size, n => Claim {
    id: "C{n}",
    group: group("DE 2026-01"),
    cost: amounts[n],
  })

  contract = Contract { ..example_contract(), fallback_percent: percent }
  facts = Facts { claims: claims.reversed(), samples: [], verdicts: [] }
  Ledger.new().portions(contract, facts).map(row => row.portions.supplier)
}

test "a group's claims add up to its line, where rounding each one wouldn't" {
  expect supplier_pays(50, [100.01, 100.01, 100.01, 100.01]) == [50.01, 50.01, 50, 50]
  expect supplier_pays(40, [0.01, 0.01, 0.01, 0.01, 0.01]) == [0.01, 0.01, 0, 0, 0]
}

test "the cents that are left go to the claims that lost the most" {
  expect supplier_pays(10, [1.03, 1.04, 1.02]) == [0.10, 0.11, 0.10]
  expect supplier_pays(10, [1.06, 1.07, 1.08]) == [0.10, 0.11, 0.11]
}

test "a claim that splits exactly gets no extra cent" {
  expect supplier_pays(50, [0, 1000, 0.01]) == [0, 500, 0.01]
  expect supplier_pays(0, [0.01, 19.99]) == [0, 0]
  expect supplier_pays(100, [0.01, 19.99]) == [0.01, 19.99]
}

test "the largest total is divided exactly" {
  expect supplier_pays(99.99, [92_233_720_368_547_758.06, 0.01])
    == [92_224_496_996_510_903.28, 0.01]
}
