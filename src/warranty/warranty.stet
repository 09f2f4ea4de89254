// The library's entry point. Record the earlier settlements in a Ledger, and ask it for the next.
pub module

import json { Json }
import ./books { Books }
import ./claim_portions { ClaimPortions }
import ./contracts { Contract }
import ./costs { Claim, Line }
import ./forms
import ./groups { Group }
import ./notes { Balances, Note, balance, net_change, notes_between }
import ./pooling { Pools }
import ./refusals { Refusal }
import ./repeats { first_repeat }
import ./sampling { Part, Sample, Verdict }
import ./shares { Cost, Money }

// All that's known today, including what earlier settlements covered.
pub data Facts { claims: List<Claim>, samples: List<Sample>, verdicts: List<Verdict> }

// The lines restate every group in full, and the notes have what changed since the last settlement.
pub data Settlement {
  number: Int,
  notes: List<Note>,
  lines: List<Line>,
  // The defaults are for settlements of the older forms, which forms.stet describes.
  parts: List<Part> = [],
  contract: Contract? = none,
}

pub Settlement is Json { is_saved = true }

// What the settlements that were recorded have billed the supplier.
pub type Ledger {
  pub readonly last_number: Int,
  pub readonly total_billed: Cost,
  balances: Balances,
}
  claim @total_billed == @balances.values().sum()

pub fn Ledger.new() -> Ledger {
  claim result.last_number == 0 and every group: Group { result.billed(group) == 0 }
  claim result.total_billed == 0

  Ledger { last_number: 0, total_billed: 0, balances: Map() }
}

// Returns the group's debit notes less its credit notes, over all the settlements so far.
pub fn Ledger.billed(self, group: Group) -> Cost { balance(@balances, group) }

// Refuses a ledger that doesn't agree with what was sent out, as when a settlement has been lost.
pub fn Ledger.check_books(self, sent: Books) fails Refusal {
  claim succeeds == (sent.last_number == @last_number and sent.billed == @total_billed)
  claim if fails refusal {
    refusal is :books_differ(given, kept)
      and given == sent
      and kept.last_number == @last_number
      and kept.billed == @total_billed
  }

  claim never panics
  claim terminates

  kept = Books { last_number: @last_number, billed: @total_billed }
  if sent != kept { fail Refusal.books_differ(sent, kept) }
}

// Works out the next settlement. It's only a proposal until it's passed to `record`.
pub fn Ledger.settle(self, contract: Contract, facts: Facts) -> Settlement fails Refusal {
  // It's refused only for a reason that's true, and is never settled while there's such a reason.
  claim if fails refusal { facts.justify(refusal, contract) }
  claim if succeeds {
    every refusal: Refusal { not facts.justify(refusal, contract) }
  }

  claim if succeeds { result.number == @last_number + 1 }

  // Every claim belongs to exactly one group.
  claim if succeeds { costs.has_one_line_for_each(result.lines, facts.claims) }
  claim if succeeds {
    every line in result.lines {
      line.settles(facts.claims.filter(each => each.group == line.group))
    }
  }

  claim if succeeds { facts.claims.all_distinct(each => each.id) }
  claim if succeeds {
    is_permutation(costs.listed_ids(result.lines), facts.claims.map(each => each.id))
  }

  // It keeps what's needed to tell whether the next one drops anything.
  claim if succeeds { result.lists(facts) }

  // It keeps what's needed to explain it.
  claim if succeeds {
    result.contract == contract
      and sampling.have_states_of(result.parts, facts.samples, facts.verdicts)
  }

  // Only a group that has claims gets a line.
  claim if succeeds {
    every line in result.lines { line.claims.size > 0 }
  }

  // Each share is the one that the contract gives, going by the verdicts that stand.
  claim if succeeds {
    every line in result.lines {
      line.basis.follows(
        contract,
        sampling.valid_samples(facts.samples, facts.verdicts),
        line.group,
      )
    }
  }

  // Whatever the pooling steps are, nobody is billed on fewer samples than the contract asks for.
  claim if succeeds {
    every line in result.lines {
      if line.basis is :own(tally) | :pooled(_, tally) { tally.valid >= contract.min_samples }
    }
  }

  // No cent is lost or made up.
  claim if succeeds {
    result.lines.sum(line => line.portions.supplier + line.portions.carmaker)
      == facts.claims.sum(each => each.cost)
  }

  // Nobody is charged twice.
  claim if succeeds { @is_squared_by(result) }
  claim if succeeds and @has_billed(result.lines) { result.notes.is_empty() }

  // The same goes for the total, which is what `check_books` compares.
  claim if succeeds {
    @total_billed + notes.net_total(result.notes)
      == result.lines.sum(line => line.portions.supplier)
  }

  // No group gets two notes, so a debit is never offset by a credit.
  claim if succeeds { result.notes.all_distinct(note => note.group) }

  // `record` accepts it. One that was issued and then refused would block all later settlements.
  claim if succeeds { @accepts(result) }

  // The claims above are about calls that end with a settlement or a refusal, which they all do.
  claim never panics except [Ledger.next_number]
  claim terminates

  for each in facts.claims { check_market(contract, each.group) }
  for sample in facts.samples { check_market(contract, sample.group) }
  sampling.check(facts.samples, facts.verdicts)

  parts = sampling.list_parts(facts.samples, facts.verdicts)
  valid = sampling.valid_among(parts)

  // The parts are in order of id, where the claims above take the samples as they were listed.
  proof pooling.order_is_ignored(
    contract,
    valid,
    sampling.valid_samples(facts.samples, facts.verdicts),
  )
  lines = costs.apportion(contract, facts.claims, valid)
  due = notes_between(@balances, supplier_portions(lines))
  prove if due.size > 0 { @billed(due[0].group) != supplier_owes(lines, due[0].group) }

  Settlement { number: @next_number(), notes: due, lines, parts, contract }
}

// Returns each claim's portions in the settlement that `settle` gives, in order of market, month
// and id. It takes the facts, since a settlement doesn't keep single claims' costs.
pub fn Ledger.portions(self, contract: Contract, facts: Facts) -> List<ClaimPortions>
    fails Refusal {
  // It's refused for the same reasons as a settlement.
  claim if fails refusal { facts.justify(refusal, contract) }
  claim if succeeds {
    every refusal: Refusal { not facts.justify(refusal, contract) }
  }

  // Every claim has exactly one row, with its own group and cost.
  claim if succeeds { claim_portions.are_rows_of(result, facts.claims) }

  // No cent of a claim is lost or made up.
  claim if succeeds {
    every row in result { row.portions.supplier + row.portions.carmaker == row.cost }
  }

  // What's booked is what's billed, and each row is at its group's share.
  claim if succeeds {
    every line in @settle(contract, facts).lines {
      claim_portions.make_up(result.filter(row => row.group == line.group), line)
    }
  }

  claim never panics except [Ledger.next_number]
  claim terminates

  claim_portions.list(@settle(contract, facts).lines, facts.claims)
}

// Adds a settlement that was issued. They have to be recorded in order, starting with the first.
pub fn Ledger.record(edit self, settlement: Settlement) fails Refusal {
  claim succeeds == (old self).accepts(settlement)
  claim if fails refusal {
    if settlement.number == @last_number + 1 {
      refusal == :inconsistent_settlement(settlement.number)
    } else {
      refusal is :out_of_sequence(next, found)
        and next == @last_number + 1
        and found == settlement.number
    }
  }

  claim if fails { identical(self, old self) }
  claim if succeeds {
    @last_number == settlement.number and @last_number == old @last_number + 1
  }

  claim if succeeds {
    every group: Group {
      @billed(group) == (old self).billed(group) + net_change(settlement.notes, group)
    }
  }

  claim if succeeds {
    @total_billed == old @total_billed + notes.net_total(settlement.notes)
  }

  claim if succeeds { @has_billed(settlement.lines) }

  claim never panics except [Ledger.next_number]
  claim terminates

  expected = @next_number()
  if settlement.number != expected { fail Refusal.out_of_sequence(expected, settlement.number) }
  if not are_consistent(settlement.lines) { fail Refusal.inconsistent_settlement(expected) }
  if first_repeat(settlement.parts, part => part.id[..]) is not none {
    fail Refusal.inconsistent_settlement(expected)
  }

  if not settlement.shares_follow() { fail Refusal.inconsistent_settlement(expected) }

  owed = supplier_portions(settlement.lines)
  due = notes_between(@balances, owed)
  prove if notes.are_in_order(settlement.notes) and @is_squared_by(settlement) {
    settlement.notes == due
  } by {
    notes.changes_decide_the_notes(settlement.notes, due)
  }

  if settlement.notes != due { fail Refusal.inconsistent_settlement(expected) }

  proof sum_le(settlement.lines, line => line.portions.supplier.units, line => line.cost.units)
  total_billed = settlement.lines.sum(line => line.portions.supplier)
  self = Ledger { last_number: expected, total_billed, balances: owed }
}

// This only overflows once 2^63 - 1 settlements have been recorded.
fn Ledger.next_number(self) -> Int { @last_number + 1 }

// A mistyped market would otherwise become a group of its own.
fn check_market(contract: Contract, group: Group) {
  if not contract.markets.has(group.market) { fail Refusal.unknown_market(group.market) }
}

fn are_consistent(lines: [Line]) -> Bool {
  claim result == costs.are_sound(lines)

  first_repeat(lines, line => line.group) is none
    and not costs.repeats_a_claim(lines)
    and lines.all(line => line.claims.size > 0)
    and shares.total_fits(lines, line => line.cost)
    and lines.all(line => line.portions == line.basis.share().split(line.cost))
}

// Works out each line's share again, if its form keeps the contract and the parts' states.
fn Settlement.shares_follow(self) -> Bool {
  claim result == @is_grounded()

  if forms.is_mixed(self) { return false }

  contract = @contract else return true
  pools = Pools.new(contract, sampling.valid_among(@parts))
  @parts.all(part => part.state is some(state) and contract.markets.has(state.group.market))
    and @lines.all(line => {
      contract.markets.has(line.group.market) and pools.basis_for(line.group) == line.basis
    })
}

fn supplier_portions(lines: [Line]) -> Balances {
  proved require lines.all_distinct(line => line.group)
  claim every group: Group { balance(result, group) == supplier_owes(lines, group) }
  claim result.values().sum() == lines.sum(line => line.portions.supplier)

  var owed: Balances = Map()
  for at, line in lines {
    invariant every group: Group { balance(owed, group) == supplier_owes(lines[..at], group) }
    invariant owed.values().sum() == lines[..at].sum(each => each.portions.supplier)

    proof filter_none(lines[..at], earlier => earlier.group == line.group)
    owed.get_or_insert(line.group, 0) += line.portions.supplier
  }

  owed
}

// Whether what the refusal says is true of these facts.
pub spec fn Facts.justify(self, refusal: Refusal, contract: Contract) -> Bool {
  match refusal {
    :unknown_market(market) => not contract.markets.has(market)
      and (@claims.any(each => each.group.market == market)
        or @samples.any(sample => sample.group.market == market))
    :repeated_sample(_) | :repeated_verdict(_, _) | :verdict_without_sample(_) =>
      sampling.justify(refusal, @samples, @verdicts)
    :repeated_claim(_) | :costs_too_large | :no_share(_) =>
      costs.justify(refusal, contract, @claims, sampling.valid_samples(@samples, @verdicts))
    :out_of_sequence(_, _) | :inconsistent_settlement(_) => false
    :books_differ(_, _) | :unconfirmed_drops(_, _, _) | :no_line(_) => false
  }
}

// Whether the settlement lists just these facts' claims and parts.
pub spec fn Settlement.lists(self, facts: Facts) -> Bool {
  is_permutation(costs.listed_ids(@lines), facts.claims.map(each => each.id))
    and sampling.are_parts_of(@parts, facts.samples, facts.verdicts)
}

// Whether the contract and the parts that it keeps give each line's share. If its form isn't
// `full`, it has to have neither a contract nor any part's state.
pub spec fn Settlement.is_grounded(self) -> Bool {
  contract = @contract else return @parts.all(part => part.state is none)
  @parts.all(part => part.state is some(state) and contract.markets.has(state.group.market))
    and every line in @lines {
      contract.markets.has(line.group.market)
        and line.basis.follows(contract, sampling.kept_samples(@parts), line.group)
    }
}

// Whether the settlement passes the checks that don't depend on the ones before it.
pub spec fn Settlement.is_sound(self) -> Bool {
  costs.are_sound(@lines) and @parts.all_distinct(part => part.id) and @is_grounded()
}

// Whether the settlement can come next, as far as that can be told without its facts.
pub spec fn Ledger.accepts(self, settlement: Settlement) -> Bool {
  settlement.number == @last_number + 1
    and settlement.is_sound()
    and notes.are_in_order(settlement.notes)
    and @is_squared_by(settlement)
}

// Whether the settlement's notes bring every group's bill to what the supplier owes for it.
pub spec fn Ledger.is_squared_by(self, settlement: Settlement) -> Bool {
  every group: Group {
    @billed(group) + net_change(settlement.notes, group) == supplier_owes(settlement.lines, group)
  }
}

// Whether every group's bill is already what these lines say that the supplier owes.
pub spec fn Ledger.has_billed(self, lines: [Line]) -> Bool {
  every group: Group { @billed(group) == supplier_owes(lines, group) }
}

pub spec fn supplier_owes(lines: [Line], group: Group) -> Money {
  lines.filter(line => line.group == group).sum(line => line.portions.supplier)
}
