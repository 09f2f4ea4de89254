import ./fixtures { group }

fn balances(amounts: [(Str, Cost)]) -> Balances {
  Map.of(amounts, ((name, amount)) => (group(name), amount))
}

test "a rise is debited, a fall is credited, and an unchanged group gets no note" {
  billed = balances([("US 2026-01", 30), ("FR 2026-01", 20), ("DE 2026-01", 10)])
  owed = balances([("US 2026-01", 29.99), ("FR 2026-01", 20), ("DE 2026-01", 15)])
  expect notes_between(billed, owed) == [
    Note { group: group("DE 2026-01"), kind: :debit, amount: 5 },
    Note { group: group("US 2026-01"), kind: :credit, amount: 0.01 },
  ]
}

test "a new group is debited in full, and one that has gone is credited in full" {
  expect notes_between(
    balances([("DE 2026-02", 7)]),
    balances([("DE 2026-01", 9), ("FR 2026-01", 0)]),
  )
    == [
      Note { group: group("DE 2026-01"), kind: :debit, amount: 9 },
      Note { group: group("DE 2026-02"), kind: :credit, amount: 7 },
    ]
}
