// Why each note was issued, going by its settlement and the one before it.
pub module

part explanation_rules, proofs/explanations

import ./changes { PartChange }
import ./contracts { Contract }
import ./costs { Line }
import ./groups { Group, Name }
import ./notes
import ./pooling { Basis, Pools }
import ./refusals { Refusal }
import ./sampling { Part, State }
import ./shares { Cost, Money }
import ./warranty { Settlement }

// `share` stands in for the three before it if either settlement is from an earlier build.
pub type Cause = claims | samples | verdicts | contract | share

// Where a group stands before or after a step. It has no basis where it has no line.
pub data Stage { cost: Cost, supplier: Cost, basis: Basis? }

// `amount` is the change in the supplier's portion, which is negative for a credit.
pub data CauseStep { cause: Cause, amount: Money, after: Stage }

// The steps that take a group from its earlier line to its new one.
pub data Breakdown { group: Group, before: Stage, steps: List<CauseStep> }

pub data Explanation {
  // The steps that were taken, in order.
  causes: List<Cause>,
  // The groups that have an amount that isn't zero, in order of market and month.
  groups: List<Breakdown>,
  // The parts whose state changed, in order of id. It's empty if `causes` has `share`.
  parts: List<PartChange>,
}

pub data GroupExplanation {
  breakdown: Breakdown,
  // The parts whose state changed and that count in one of the breakdown's shares, in order of id.
  parts: List<PartChange>,
}

pub fn Breakdown.amount(self, cause: Cause) -> Money {
  @steps.first_where(step => step.cause == cause)?.amount else 0
}

// What the group's note adds to the supplier's bill, or zero if it has none.
pub fn Breakdown.total(self) -> Money { @steps.sum(step => step.amount) }

// `previous` is the settlement just before `next`, or none if `next` is the first.
pub fn between(previous: Settlement?, next: Settlement) -> Explanation {
  claim if are_consecutive(previous, next) {
    every row in result.groups { row.takes_the_steps(previous else nothing, next) }
  }

  // A group that has a note has a row, and no group has two.
  claim if are_consecutive(previous, next) {
    every group: Group {
      notes.net_change(next.notes, group) == 0 or result.groups.any(row => row.group == group)
    }
  }

  claim result.groups.all_distinct(row => row.group)

  earlier = previous else nothing
  replay = Replay.between(earlier, next)
  was = stages(earlier.lines)
  now = stages(next.lines)
  groups = Set.of(was.keys() + now.keys()).keys().sorted()
  rows = groups.map(group => {
    break_down(group, was.get(group) else no_line, now.get(group) else no_line, replay)
  })

  prove rows.all_distinct(row => row.group)
  prove every group: Group {
    if was.has(group) or now.has(group) { rows.any(row => row.group == group) }
  }

  prove every group: Group {
    if are_consecutive(previous, next) and notes.net_change(next.notes, group) != 0 {
      rows.any(row => row.group == group and row.steps.any(step => step.amount != 0))
    }
  } by {
    a_note_has_a_cause(group, rows, previous, next)
  }

  Explanation {
    causes: if replay is none {
      [:claims, :share]
    } else {
      [:claims, :samples, :verdicts, :contract]
    },
    groups: rows.filter(row => row.steps.any(step => step.amount != 0)),
    parts: if replay is none { [] } else { changes.between(earlier.parts, next.parts) },
  }
}

// Explains one group, even if all its amounts are zero.
pub fn for_group(previous: Settlement?, next: Settlement, group: Group) -> GroupExplanation
    fails Refusal {
  claim if succeeds and are_consecutive(previous, next) {
    result.breakdown.group == group
      and result.breakdown.takes_the_steps(previous else nothing, next)
  }

  // Money never moves over samples or verdicts without a part to show for it.
  claim if succeeds and are_consecutive(previous, next) and result.parts.is_empty() {
    every step in result.breakdown.steps {
      if step.cause is :samples | :verdicts { step.amount == 0 }
    }
  }

  claim if are_consecutive(previous, next) {
    succeeds
      == ((previous else nothing).lines.any(line => line.group == group)
        or next.lines.any(line => line.group == group))
  }

  earlier = previous else nothing
  before = stages(earlier.lines).get(group) else no_line
  after = stages(next.lines).get(group) else no_line
  if before.basis is none and after.basis is none { fail Refusal.no_line(group) }

  replay = Replay.between(earlier, next)
  breakdown = break_down(group, before, after, replay)
  (some(pools), some(earlier_contract), some(contract)) = (replay, earlier.contract, next.contract)
    else return GroupExplanation { breakdown, parts: [] }

  // These are none where a step has no share of its own. One that stands is made of earlier parts.
  has_both_lines = before.basis is not none and after.basis is not none
  samples = if has_both_lines { pools.samples.basis_for(group) } else { none }
  verdicts = if has_both_lines { pools.verdicts.basis_for(group) } else { none }
  parts = changes.between(earlier.parts, next.parts).filter(part => {
    counts_in(part.before, before.basis, earlier_contract, group)
      or counts_in(part.after, samples, earlier_contract, group)
      or counts_in(part.after, verdicts, earlier_contract, group)
      or counts_in(part.after, after.basis, contract, group)
  })

  prove if are_consecutive(previous, next) and parts.is_empty() {
    keeps_its_share(before, samples) and keeps_its_share(before, verdicts)
  } by {
    unnamed_changes_keep_the_share(
      earlier_contract,
      group,
      before,
      samples,
      parts_before_verdicts(earlier_contract, earlier.parts, next.parts),
      earlier,
      next,
    )
    unnamed_changes_keep_the_share(
      earlier_contract,
      group,
      before,
      verdicts,
      parts_within(earlier_contract, next.parts),
      earlier,
      next,
    )
  }

  prove if are_consecutive(previous, next) and parts.is_empty() {
    every step in breakdown.steps {
      if step.cause is :samples | :verdicts { step.amount == 0 }
    }
  } by {
    same_stage_costs_nothing(breakdown, earlier, next)
  }

  GroupExplanation { breakdown, parts }
}

// Whether a part in this state is one of the valid samples behind the group's share.
fn counts_in(state: State?, basis: Basis?, contract: Contract, group: Group) -> Bool {
  (some(part), some(share)) = (state, basis) else return false
  part.finding() is not none
    and contract.markets.has(part.group.market)
    and share.draws_on(contract, group, part.group)
}

// What the first settlement is compared with. It has a contract, so that it isn't taken for an
// earlier build's.
const nothing = Settlement {
  number: 0,
  notes: [],
  lines: [],
  contract: Contract { min_samples: 1, markets: Map(), pooling: [] },
}

const no_line = Stage { cost: 0, supplier: 0, basis: none }

fn stages(lines: [Line]) -> Map<Group, Stage> {
  claim if lines.all_distinct(line => line.group) {
    every group: Group { (result.get(group) else no_line).is_line_in(lines, group) }
  }

  Map.of(lines, line => {
    (line.group, Stage { cost: line.cost, supplier: line.portions.supplier, basis: line.basis })
  })
}

fn break_down(group: Group, before: Stage, after: Stage, replay: Replay?) -> Breakdown {
  claim result.group == group
  claim every earlier: Settlement {
    every next: Settlement {
      if before.is_line_in(earlier.lines, group)
          and after.is_line_in(next.lines, group)
          and is_replay(replay, earlier, next) {
        result.takes_the_steps(earlier, next)
      }
    }
  }

  (some(earlier_basis), some(_)) = (before.basis, after.basis)
    else return Breakdown { group, before, steps: [step(:claims, before, after)] }

  claims = stage(after.cost, earlier_basis)
  pools = replay else {
    steps = [step(:claims, before, claims), step(:share, claims, after)]
    return Breakdown { group, before, steps }
  }

  // Where the earlier contract gives no share, the previous step's stands.
  samples_basis = pools.samples.basis_for(group) else earlier_basis
  samples = stage(after.cost, samples_basis)
  verdicts = stage(after.cost, pools.verdicts.basis_for(group) else samples_basis)
  Breakdown {
    group,
    before,
    steps: [
      step(:claims, before, claims),
      step(:samples, claims, samples),
      step(:verdicts, samples, verdicts),
      step(:contract, verdicts, after),
    ],
  }
}

fn stage(cost: Cost, basis: Basis) -> Stage {
  Stage { cost, supplier: basis.share().split(cost).supplier, basis }
}

fn step(cause: Cause, before: Stage, after: Stage) -> CauseStep {
  CauseStep { cause, amount: after.supplier - before.supplier, after }
}

// The new parts under the earlier contract, first with their earlier findings and then with their
// new ones.
type Replay { samples: Pools, verdicts: Pools }

// Returns none if either settlement is from an earlier build.
fn Replay.between(earlier: Settlement, next: Settlement) -> Replay? {
  claim if earlier.parts.all_distinct(part => part.id) { is_replay(result, earlier, next) }

  contract = try earlier.contract
  if next.contract is none { return none }

  was = changes.states_by_id(earlier.parts)
  covered = next.parts.filter(part => {
    part.state is some(state) and contract.markets.has(state.group.market)
  })

  before_verdicts = covered.map(part => with_earlier_finding(part, was.get(part.id)))
  Replay {
    samples: Pools.new(contract, sampling.valid_among(before_verdicts)),
    verdicts: Pools.new(contract, sampling.valid_among(covered)),
  }
}

// Only a part that's valid in both settlements keeps its earlier finding.
fn with_earlier_finding(part: Part, earlier: State?) -> Part {
  (some(was), some(now)) = (earlier, part.state) else return part
  if was.finding() is none or now.finding() is none { return part }
  Part { ..part, state: State { ..now, outcome: was.outcome } }
}
