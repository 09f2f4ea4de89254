part of explanations

spec fn is_replay(replay: Replay?, earlier: Settlement, next: Settlement) -> Bool {
  pools = replay else return earlier.contract is none or next.contract is none
  next.contract is not none
    and earlier.contract is some(contract)
    and identical(pools.samples.contract, contract)
    and identical(pools.verdicts.contract, contract)
    and pools.samples.samples
      == sampling.kept_samples(parts_before_verdicts(contract, earlier.parts, next.parts))
    and pools.verdicts.samples == sampling.kept_samples(parts_within(contract, next.parts))
}

// Whether the route has the group's two lines, and the shares that steps 2 and 3 give it.
spec fn Route.runs_between(self, earlier: Settlement, next: Settlement) -> Bool {
  has_both_lines = @before.basis is not none and @after.basis is not none
  @before.is_line_in(earlier.lines, @group)
    and @after.is_line_in(next.lines, @group)
    and match @replayed {
      none => not has_both_lines or earlier.contract is none or next.contract is none
      some(found) => has_both_lines
        and next.contract is not none
        and earlier.contract is some(contract)
        and is_share(
          found.samples,
          contract,
          parts_before_verdicts(contract, earlier.parts, next.parts),
          @group,
        )
        and is_share(found.verdicts, contract, parts_within(contract, next.parts), @group)
    }
}

spec fn is_share(share: Basis?, contract: Contract, parts: [Part], group: Group) -> Bool {
  samples = sampling.kept_samples(parts)
  (share is none) == pooling.has_no_share(contract, samples, group)
    and if share is some(basis) { basis.follows(contract, samples, group) } else { true }
}

// Whether steps 2 and 3 are at the route's shares, where it has them.
spec fn Breakdown.follows(self, route: Route) -> Bool {
  [claims, samples, verdicts, _] = @steps[..] else return true
  route.replayed is some(found)
    and claims.after.basis == route.before.basis
    and samples.after.basis == (found.samples else claims.after.basis)
    and verdicts.after.basis == (found.verdicts else samples.after.basis)
}

spec fn Breakdown.owes_nothing_to_parts(self) -> Bool {
  every step in @steps {
    if step.cause is :samples | :verdicts { step.amount == 0 }
  }
}

proof fn a_line_has_what_is_owed(stage: Stage, lines: [Line], group: Group) {
  require lines.all_distinct(line => line.group), stage.is_line_in(lines, group)
  claim stage.supplier == warranty.supplier_owes(lines, group)
}

proof fn same_stage_costs_nothing(row: Breakdown, earlier: Settlement, next: Settlement) {
  require earlier.is_sound(), next.is_sound(), row.takes_the_steps(earlier, next)
  claim if Cause.claims.is_unchanged(earlier, next, row.group) { row.steps[0].amount == 0 }
  claim every at in 1..row.steps.size {
    if row.steps[at].after.basis == row.steps[at - 1].after.basis { row.steps[at].amount == 0 }
  }

  if row.steps.size > 1 and Cause.claims.is_unchanged(earlier, next, row.group) {
    rounding_has_one_answer(row.before, row.steps[0].after, row.before.cost)
  }

  if row.steps[..] is [claims, share] {
    rounding_has_one_answer(claims.after, share.after, share.after.cost)
  } else if row.steps[..] is [claims, samples, verdicts, last] {
    rounding_has_one_answer(claims.after, samples.after, last.after.cost)
    rounding_has_one_answer(samples.after, verdicts.after, last.after.cost)
    rounding_has_one_answer(verdicts.after, last.after, last.after.cost)
  }
}

proof fn rounding_has_one_answer(a: Stage, b: Stage, cost: Cost) {
  require a.splits(cost), b.splits(cost)
  claim if a.basis == b.basis { a.supplier == b.supplier }
}

proof fn same_samples_same_share(
  contract: Contract,
  group: Group,
  basis: Basis,
  stage: Stage,
  before: Stage,
  earlier: Settlement,
  next: Settlement,
) {
  require earlier.is_sound(), next.is_sound(), identical(earlier.contract, some(contract))
  require before.is_line_in(earlier.lines, group), before.basis == basis
  require stage.is_pooled(
    contract,
    parts_before_verdicts(contract, earlier.parts, next.parts),
    group,
    before,
  )
  require Cause.samples.is_unchanged(earlier, next, group)
  claim stage.basis == basis

  before_verdicts = parts_before_verdicts(contract, earlier.parts, next.parts)
  replayed_states(contract, earlier.parts, next.parts)
  if not pooling.has_no_share(contract, sampling.kept_samples(before_verdicts), group)
      and stage.basis is some(other) {
    same_parts_same_basis(contract, group, basis, earlier.parts, other, before_verdicts)
  }
}

proof fn same_verdicts_same_share(
  contract: Contract,
  group: Group,
  verdicts: Stage,
  samples: Stage,
  before: Stage,
  earlier: Settlement,
  next: Settlement,
) {
  require next.parts.all_distinct(part => part.id)
  require samples.is_pooled(
    contract,
    parts_before_verdicts(contract, earlier.parts, next.parts),
    group,
    before,
  )
  require verdicts.is_pooled(contract, parts_within(contract, next.parts), group, samples)
  require Cause.verdicts.is_unchanged(earlier, next, group)
  claim verdicts.basis == samples.basis

  within = parts_within(contract, next.parts)
  prove every part in within { before_verdict(part, earlier.parts) == part }
}

proof fn same_contract_same_share(
  contract: Contract,
  group: Group,
  last: Stage,
  verdicts: Stage,
  samples: Stage,
  next: Settlement,
) {
  require next.is_sound(), next.contract == contract
  require last.is_line_in(next.lines, group), last.basis is not none
  require verdicts.is_pooled(contract, parts_within(contract, next.parts), group, samples)
  claim last.basis == verdicts.basis

  if last.basis is some(basis) and next.contract is some(other) {
    pooling.same_contract_same_share(
      basis,
      contract,
      other,
      sampling.kept_samples(next.parts),
      group,
    )
  }
}

// What each part's state is in steps 2 and 3.
proof fn replayed_states(contract: Contract, earlier: [Part], next: [Part]) {
  require next.all_distinct(part => part.id)

  spec within = parts_within(contract, next)
  spec before_verdicts = parts_before_verdicts(contract, earlier, next)
  claim within.all_distinct(part => part.id) and before_verdicts.all_distinct(part => part.id)
  claim every id: Name {
    valid_in(within, id)
      == if valid_in(next, id) is some(now) and contract.markets.has(now.group.market) {
        some(now)
      } else {
        none
      }
  }

  claim every id: Name {
    valid_in(before_verdicts, id) == match (valid_in(earlier, id), valid_in(within, id)) {
      (some(was), some(now)) => some(State { group: now.group, outcome: was.outcome })
      (_, now) => now
    }
  }
}

// A share stays as it is unless a part that it draws on, before or after, is different.
proof fn same_parts_same_basis(
  contract: Contract,
  group: Group,
  a: Basis,
  of_a: [Part],
  b: Basis,
  of_b: [Part],
) {
  require of_a.all_distinct(part => part.id), of_b.all_distinct(part => part.id)
  require a.follows(contract, sampling.kept_samples(of_a), group)
  require b.follows(contract, sampling.kept_samples(of_b), group)
  require keeps_evidence(contract, group, a, of_a, of_b),
    keeps_evidence(contract, group, b, of_b, of_a)
  claim a == b

  kept_evidence_is_counted(contract, group, a, of_a, of_b)

  // The same argument goes the other way.
  kept_evidence_is_counted(contract, group, b, of_b, of_a)
  pooling.same_evidence_same_basis(
    contract,
    group,
    a,
    sampling.kept_samples(of_a),
    b,
    sampling.kept_samples(of_b),
  )
}

spec fn keeps_evidence(
  contract: Contract,
  group: Group,
  basis: Basis,
  from: [Part],
  to: [Part],
) -> Bool {
  every id: Name {
    if valid_in(from, id) is some(state) and basis.draws_on(contract, group, state.group) {
      valid_in(to, id) == state
    }
  }
}

proof fn kept_evidence_is_counted(
  contract: Contract,
  group: Group,
  basis: Basis,
  from: [Part],
  to: [Part],
) {
  require from.all_distinct(part => part.id), keeps_evidence(contract, group, basis, from, to)
  claim basis.loses_nothing(contract, group, sampling.kept_samples(from), sampling.kept_samples(to))

  sampling.no_fewer_pass(from, to, sample => basis.draws_on(contract, group, sample.group))
  sampling.no_fewer_pass(
    from,
    to,
    sample => basis.draws_on(contract, group, sample.group) and sample.is_supplier_fault,
  )
}

// If a route names none of the changed parts, steps 2 and 3 keep its share, and so move no money.
proof fn unnamed_changes_cost_nothing(
  route: Route,
  row: Breakdown,
  changed: [PartChange],
  earlier: Settlement,
  next: Settlement,
) {
  require earlier.is_sound(), next.is_sound(), route.runs_between(earlier, next)
  require row.group == route.group, row.follows(route), row.takes_the_steps(earlier, next)
  require route.replayed is none or changes.are_changes(changed, earlier.parts, next.parts)
  require every part in changed { not route.names(part, earlier.contract, next.contract) }
  claim row.owes_nothing_to_parts()

  if route.replayed is some(found) and earlier.contract is some(contract) {
    before_verdicts = parts_before_verdicts(contract, earlier.parts, next.parts)
    within = parts_within(contract, next.parts)
    unnamed_changes_keep_the_share(
      contract, route.group, route.before, found.samples, before_verdicts, earlier, next,
    )
    unnamed_changes_keep_the_share(
      contract, route.group, route.before, found.verdicts, within, earlier, next,
    )
    same_stage_costs_nothing(row, earlier, next)
  }
}

// Step 2 or 3 keeps the earlier share, unless a changed part counts in that one or in its own.
proof fn unnamed_changes_keep_the_share(
  contract: Contract,
  group: Group,
  before: Stage,
  replayed: Basis?,
  parts: [Part],
  earlier: Settlement,
  next: Settlement,
) {
  require earlier.is_sound(), next.is_sound(), identical(earlier.contract, some(contract))
  require before.is_line_in(earlier.lines, group)
  require parts == parts_within(contract, next.parts)
    or parts == parts_before_verdicts(contract, earlier.parts, next.parts)
  require if replayed is some(basis) {
    basis.follows(contract, sampling.kept_samples(parts), group)
  }

  require every id: Name {
    changes.state_in(earlier.parts, id) == changes.state_in(next.parts, id)
      or not (counts_in(changes.state_in(earlier.parts, id), before.basis, contract, group)
        or counts_in(changes.state_in(next.parts, id), replayed, contract, group))
  }

  claim keeps_its_share(before, replayed)

  replayed_states(contract, earlier.parts, next.parts)

  if before.basis is some(was) and replayed is some(basis) {
    // Neither share draws on a part that the other side lacks.
    prove keeps_evidence(contract, group, was, earlier.parts, parts)
    prove keeps_evidence(contract, group, basis, parts, earlier.parts)
    same_parts_same_basis(contract, group, was, earlier.parts, basis, parts)
  }
}

spec fn keeps_its_share(before: Stage, replayed: Basis?) -> Bool {
  before.basis is none or replayed is none or replayed == before.basis
}

proof fn a_note_has_a_cause(
  group: Group,
  rows: [Breakdown],
  previous: Settlement?,
  next: Settlement,
) {
  spec earlier = previous else nothing

  require are_consecutive(previous, next), notes.net_change(next.notes, group) != 0
  require every row in rows { row.takes_the_steps(earlier, next) }
  require rows.any(row => row.group == group)
    or (no_line.is_line_in(earlier.lines, group) and no_line.is_line_in(next.lines, group))

  claim rows.any(row => row.group == group and row.steps.any(step => step.amount != 0))

  if rows.first_where(row => row.group == group) is some(found) {
    causes_add_up_to_the_note(found, previous, next)
  }
}
