// What an explanation is proved to say.
part of explanations

// Whether both settlements pass their own checks, and the notes of `next` lead from one to the
// other.
pub spec fn are_consecutive(previous: Settlement?, next: Settlement) -> Bool {
  earlier = previous else nothing
  earlier.is_sound() and next.is_sound() and every group: Group {
    warranty.supplier_owes(earlier.lines, group) + notes.net_change(next.notes, group)
      == warranty.supplier_owes(next.lines, group)
  }
}

// A group's causes add up exactly to its note, or to zero if it has none.
pub proof fn causes_add_up_to_the_note(row: Breakdown, previous: Settlement?, next: Settlement) {
  require are_consecutive(previous, next), row.takes_the_steps(previous else nothing, next)
  claim row.steps.sum(step => step.amount) == notes.net_change(next.notes, row.group)

  earlier = previous else nothing
  a_line_has_what_is_owed(row.before, earlier.lines, row.group)
  a_line_has_what_is_owed(row.steps[row.steps.size - 1].after, next.lines, row.group)
}

// A cause in which nothing changed gets nothing.
pub proof fn no_change_costs_nothing(row: Breakdown, earlier: Settlement, next: Settlement) {
  require earlier.is_sound(), next.is_sound(), row.takes_the_steps(earlier, next)
  claim every step in row.steps {
    if step.cause.is_unchanged(earlier, next, row.group) { step.amount == 0 }
  }

  same_stage_costs_nothing(row, earlier, next)
  if row.steps[..] is [_, samples, verdicts, last]
      and earlier.contract is some(contract)
      and row.before.basis is some(basis) {
    prove if Cause.samples.is_unchanged(earlier, next, row.group) {
      samples.after.basis == basis
    } by {
      same_samples_same_share(contract, row.group, basis, samples.after, row.before, earlier, next)
    }

    prove if Cause.verdicts.is_unchanged(earlier, next, row.group) {
      verdicts.after.basis == samples.after.basis
    } by {
      same_verdicts_same_share(
        contract, row.group, verdicts.after, samples.after, row.before, earlier, next,
      )
    }

    prove if earlier.contract == next.contract { last.after.basis == verdicts.after.basis } by {
      same_contract_same_share(contract, row.group, last.after, verdicts.after, samples.after, next)
    }
  }
}

pub spec fn Cause.is_unchanged(self, earlier: Settlement, next: Settlement, group: Group) -> Bool {
  match self {
    :claims => line_in(earlier.lines, group)?.cost == line_in(next.lines, group)?.cost
    :samples => every id: Name {
      valid_in(earlier.parts, id)?.group == valid_in(next.parts, id)?.group
    }
    :verdicts => every id: Name {
      if valid_in(earlier.parts, id) is some(was) and valid_in(next.parts, id) is some(now) {
        was.outcome == now.outcome
      }
    }
    :contract => earlier.contract == next.contract
    :share => line_in(earlier.lines, group)?.basis == line_in(next.lines, group)?.basis
  }
}

// Whether the steps lead from the group's earlier line to its new one, each at the share that its
// cause gives.
pub spec fn Breakdown.takes_the_steps(self, earlier: Settlement, next: Settlement) -> Bool {
  has_both_lines =
    line_in(earlier.lines, @group) is not none and line_in(next.lines, @group) is not none
  @before.is_line_in(earlier.lines, @group) and match @steps[..] {
    [claims] => not has_both_lines
      and claims.leads(:claims, @before)
      and claims.after.is_line_in(next.lines, @group)
    [claims, share] => has_both_lines
      and (earlier.contract is none or next.contract is none)
      and claims.leads(:claims, @before)
      and claims.after.splits(share.after.cost)
      and claims.after.basis == @before.basis
      and share.leads(:share, claims.after)
      and share.after.is_line_in(next.lines, @group)
    [claims, samples, verdicts, last] => has_both_lines
      and next.contract is not none
      and earlier.contract is some(contract)
      and claims.leads(:claims, @before)
      and claims.after.splits(last.after.cost)
      and claims.after.basis == @before.basis
      and samples.leads(:samples, claims.after)
      and samples.after.splits(last.after.cost)
      and samples.after.is_pooled(
        contract,
        parts_before_verdicts(contract, earlier.parts, next.parts),
        @group,
        claims.after,
      )
      and verdicts.leads(:verdicts, samples.after)
      and verdicts.after.splits(last.after.cost)
      and verdicts.after.is_pooled(
        contract,
        parts_within(contract, next.parts),
        @group,
        samples.after,
      )
      and last.leads(:contract, verdicts.after)
      and last.after.is_line_in(next.lines, @group)
    else => false
  }
}

spec fn CauseStep.leads(self, cause: Cause, from: Stage) -> Bool {
  @cause == cause and @amount == @after.supplier - from.supplier
}

spec fn Stage.is_line_in(self, lines: [Line], group: Group) -> Bool {
  line = line_in(lines, group) else return @cost == 0 and @supplier == 0 and @basis is none
  @cost == line.cost and @supplier == line.portions.supplier and @basis == line.basis
}

spec fn Stage.splits(self, cost: Cost) -> Bool {
  @cost == cost and @basis is some(basis) and basis.share().rounds_to(cost, @supplier)
}

// Whether the share is the one that this contract and these parts give, or else the previous one.
spec fn Stage.is_pooled(
  self,
  contract: Contract,
  parts: [Part],
  group: Group,
  previous: Stage,
) -> Bool {
  samples = sampling.kept_samples(parts)
  if pooling.has_no_share(contract, samples, group) { return @basis == previous.basis }
  @basis is some(basis) and basis.follows(contract, samples, group)
}

spec fn parts_within(contract: Contract, parts: [Part]) -> [Part] {
  parts.filter(part => part.state is some(state) and contract.markets.has(state.group.market))
}

spec fn parts_before_verdicts(contract: Contract, earlier: [Part], next: [Part]) -> [Part] {
  parts_within(contract, next).map(part => before_verdict(part, earlier))
}

spec fn before_verdict(part: Part, earlier: [Part]) -> Part {
  if changes.state_in(earlier, part.id) is some(was)
      and was.outcome is :found(_)
      and part.state is some(now)
      and now.outcome is :found(_) {
    return Part { ..part, state: State { group: now.group, outcome: was.outcome } }
  }

  part
}

spec fn line_in(lines: [Line], group: Group) -> Line? {
  lines.first_where(line => line.group == group)
}

// Returns the part's state, if it's a valid sample.
spec fn valid_in(parts: [Part], id: Name) -> State? {
  state = try changes.state_in(parts, id)
  if state.outcome is :found(_) { state } else { none }
}
