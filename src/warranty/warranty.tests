import ./fixtures { example_contract, without_states, group }
import ./sampling { State }

// January has two supplier faults in three samples, and February has one in four.
fn example_facts() -> Facts {
  january = group("DE 2026-01")
  february = group("DE 2026-02")
  Facts {
    claims: [
      Claim { id: "C1", group: january, cost: 900 },
      Claim { id: "C2", group: february, cost: 400 },
    ],
    samples: List.filled_by(7, n => Sample {
      part: "P{n}",
      group: if n < 3 { january } else { february },
    }),
    verdicts: List.filled_by(7, n => Verdict {
      part: "P{n}",
      revision: 1,
      finding: if n is 0 | 1 | 3 { :supplier } else { :carmaker },
    }),
  }
}

// Settles and records, and returns the notes in words.
fn Ledger.issue(edit self, facts: Facts) -> List<Text> {
  settlement = @settle(example_contract(), facts)
  @record(settlement)
  settlement.notes.map(note => "{note.kind} {note.group} {note.amount}")
}

test "the first settlement debits everything, and the same facts again cost nothing" {
  var ledger = Ledger.new()
  expect ledger.issue(example_facts()) == ["debit DE 2026-01 600.00", "debit DE 2026-02 100.00"]
  expect ledger.issue(example_facts()).is_empty()
}

test "an overturned verdict is credited, and debited again if it's restored" {
  var ledger = Ledger.new(), facts = example_facts()
  _ = ledger.issue(facts)

  facts.verdicts.push(Verdict { part: "P0", revision: 2, finding: :no_fault_found })
  expect ledger.issue(facts) == ["credit DE 2026-01 300.00"]

  facts.verdicts.push(Verdict { part: "P0", revision: 3, finding: :supplier })
  expect ledger.issue(facts) == ["debit DE 2026-01 300.00"]
  expect ledger.billed(group("DE 2026-01")) == 600
}

test "a group that loses a sample is pooled, and then follows the pool's verdicts" {
  var ledger = Ledger.new(), facts = example_facts()
  _ = ledger.issue(facts)

  facts.samples[2].status = :thrown_out
  expect ledger.issue(facts) == ["credit DE 2026-01 150.00"]

  facts.verdicts.push(Verdict { part: "P4", revision: 2, finding: :supplier })
  expect ledger.issue(facts) == ["debit DE 2026-01 150.00", "debit DE 2026-02 100.00"]
}

test "a claim that moves to another group is credited in the one that it left" {
  var ledger = Ledger.new(), facts = example_facts()
  _ = ledger.issue(facts)

  facts.claims[0].group = group("DE 2026-02")
  expect ledger.issue(facts) == ["credit DE 2026-01 600.00", "debit DE 2026-02 225.00"]
}

test "a group that has samples and no claims gets no line, but still counts in pools" {
  var facts = example_facts()
  facts.claims.truncate(1)
  facts.samples[2].status = :thrown_out

  lines = Ledger.new().settle(example_contract(), facts).lines
  expect lines.map(line => "{line.group} {line.portions.supplier}") == ["DE 2026-01 450.00"]
}

test "a settlement keeps its contract, and every part with its highest revision and its state" {
  var facts = example_facts()
  facts.samples[0].status = :thrown_out
  facts.samples.push(Sample { part: "P10", group: group("US 2026-03") })
  facts.verdicts.insert(0, Verdict { part: "P1", revision: 4, finding: :carmaker })

  settlement = Ledger.new().settle(example_contract(), facts)
  january = group("DE 2026-01")
  expect settlement.contract == example_contract()
  expect settlement.parts.size == 8
  expect settlement.parts[..3] == [
    Part { id: "P0", revision: 1, state: State { group: january, outcome: :thrown_out } },
    Part { id: "P1", revision: 4, state: State { group: january, outcome: :found(:carmaker) } },
    Part {
      id: "P10",
      revision: none,
      state: State { group: group("US 2026-03"), outcome: :pending },
    },
  ]
}

test "a claim or a sample has to be from one of the contract's markets" {
  var facts = example_facts()
  if each(true, false) {
    facts.claims[1].group.market = "de"
  } else {
    facts.samples[6].group.market = "de"
  }

  expect Ledger.new().settle(example_contract(), facts) fails :unknown_market("de")
}

test "a settlement can't be recorded twice, or skipped" {
  var ledger = Ledger.new(), empty = Ledger.new()
  first = ledger.settle(example_contract(), example_facts())
  ledger.record(first)
  expect ledger.record(first) fails :out_of_sequence(2, 1)
  expect empty.record(ledger.settle(example_contract(), example_facts())) fails :out_of_sequence(
    1,
    2,
  )
}

test "a ledger agrees with the books only once it has recorded all that was sent out" {
  var ledger = Ledger.new()
  empty = Books { last_number: 0, billed: 0 }
  sent = Books { last_number: 1, billed: 700 }
  expect ledger.check_books(empty) succeeds
  expect ledger.check_books(sent) fails :books_differ(_, _)

  _ = ledger.issue(example_facts())
  expect ledger.check_books(sent) succeeds
  expect ledger.check_books(empty) fails :books_differ(_, _)
}

type Damage =
  | lost_note
  | wrong_kind
  | wrong_cost
  | wrong_portion
  | repeated_group
  | repeated_part
  | huge_total
  | cost_without_claims
  | empty_group
  | offsetting_notes

test "an earlier settlement that doesn't add up is refused" {
  var ledger = Ledger.new(), first = ledger.settle(example_contract(), example_facts())

  // Without a contract, no damage is refused just because a share doesn't follow from it.
  if each(false, true) { first = without_states(first) }

  unbilled = Line {
    ..first.lines[0],
    cost: 0,
    basis: :fallback(0),
    portions: shares.Portions { supplier: 0, carmaker: 0 },
    claims: ["C3"],
  }

  match each(Damage.all) {
    :lost_note => first.notes.truncate(1)
    :wrong_kind => first.notes[0].kind = :credit
    :wrong_cost => first.lines[0].cost += 0.01
    :wrong_portion => first.lines[0].portions.carmaker += 0.01
    :repeated_group => first.lines.push(unbilled)
    :repeated_part => first.parts.push(Part { ..first.parts[0], revision: none })
    :cost_without_claims => first.lines[0].claims.clear()
    :empty_group => first.lines.push(Line { ..unbilled, group: group("US 2026-01"), claims: [] })
    :offsetting_notes => {
      first.notes[1].amount += 5
      first.notes.push(Note { ..first.notes[1], kind: :credit, amount: 5 })
    }
    :huge_total => {
      cost = Money.units(Int.max_value())
      portions = shares.Portions { supplier: 0, carmaker: cost }
      first.lines.push(Line { ..unbilled, group: group("US 2026-01"), cost, portions })
    }
  }

  expect ledger.record(first) fails :inconsistent_settlement(1)
  expect ledger.last_number == 0
}

test "an earlier settlement that lists a claim twice, in two groups or in one, is refused" {
  var ledger = Ledger.new(), first = ledger.settle(example_contract(), example_facts())
  first.lines[0].claims = each(["C2"], ["C1", "C1"], ["C1", "C3", "C1"])

  expect ledger.record(first) fails :inconsistent_settlement(1)
  expect ledger.last_number == 0
}

type Mismatch =
  | same_share_other_counts
  | same_counts_other_pool
  | other_finding
  | part_thrown_out
  | part_moved
  | part_lost
  | larger_minimum
  | no_share_at_all
  | line_outside_contract
  | part_outside_contract
  | contract_lost
  | state_lost

test "an earlier settlement is refused unless its contract and its parts give its shares" {
  var facts = example_facts(), ledger = Ledger.new()
  facts.claims.push(Claim { id: "C3", group: group("US 2025-01"), cost: 100 })
  facts.samples.push(Sample { part: "P7", group: group("FR 2026-01") })

  contract = Contract { ..example_contract(), fallback_percent: 40 }
  var first = ledger.settle(contract, facts)
  expect first.lines[0].basis == :own(pooling.Tally { valid: 3, supplier_faults: 2 })

  january = group("DE 2026-01")
  match each(Mismatch.all) {
    :same_share_other_counts =>
      first.lines[0].basis = :own(pooling.Tally { valid: 6, supplier_faults: 4 })
    :same_counts_other_pool => first.lines[0].basis =
      :pooled(contract.pooling[0], pooling.Tally { valid: 3, supplier_faults: 2 })
    :other_finding => first.parts[0].state = State { group: january, outcome: :found(:carmaker) }
    :part_thrown_out => first.parts[0].state = State { group: january, outcome: :thrown_out }
    :part_moved => first.parts[6].state = first.parts[2].state
    :part_lost => _ = first.parts.remove(6)
    :larger_minimum => first.contract = Contract { ..contract, min_samples: 4 }
    :no_share_at_all => first.contract = example_contract()
    :line_outside_contract => first.contract = Contract {
      ..contract,
      markets: Map.of_pairs([("DE", "Europe"), ("FR", "Europe")]),
    }
    :part_outside_contract => first.parts[7].state = State {
      group: group("IT 2026-01"),
      outcome: :pending,
    }
    :contract_lost => first.contract = none
    :state_lost => first.parts[7].state = none
  }

  expect ledger.record(first) fails :inconsistent_settlement(1)
  expect ledger.record(ledger.settle(contract, facts)) succeeds
}
