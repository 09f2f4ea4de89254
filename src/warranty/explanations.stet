// Why each note was issued, going by its settlement and the one before it.
pub module

part explanation_rules, proofs/explanations

import ./changes { PartChange }
import ./contracts { Contract }
import ./costs { Line }
import ./forms
import ./groups { Group, Name }
import ./notes
import ./pooling { Basis, Pools }
import ./refusals { Refusal }
import ./sampling { Part, State }
import ./shares { Cost, Money }
import ./warranty { Settlement }

// `share` stands in for the three before it unless both settlements keep their parts' states.
pub type Cause = claims | samples | verdicts | contract | share

// Where a group stands before or after a step. It has no basis where it has no line.
pub data Stage { cost: Cost, supplier: Cost, basis: Basis? }

// `amount` is the change in the supplier's portion, which is negative for a credit.
pub data CauseStep { cause: Cause, amount: Money, after: Stage }

// The steps that take a group from its earlier line to its new one.
pub data Breakdown { group: Group, before: Stage, steps: List<CauseStep> }

pub data Explanation {
  // The steps that were taken, in order.
  causes: List<Cause>,
  // The groups that have an amount that isn't zero, in order of market and month.
  groups: List<Breakdown>,
  // The parts whose state changed, in order of id. It's empty if `causes` has `share`.
  parts: List<PartChange>,
}

pub data GroupExplanation {
  breakdown: Breakdown,
  // The parts whose state changed and that count in one of the breakdown's shares, in order of id.
  parts: List<PartChange>,
}

pub fn Breakdown.amount(self, cause: Cause) -> Money {
  @steps.first_where(step => step.cause == cause)?.amount else 0
}

// What the group's note adds to the supplier's bill, or zero if it has none.
pub fn Breakdown.total(self) -> Money { @steps.sum(step => step.amount) }

// `previous` is the settlement just before `next`, or none if `next` is the first.
pub fn between(previous: Settlement?, next: Settlement) -> Explanation {
  claim if are_consecutive(previous, next) {
    every row in result.groups { row.takes_the_steps(previous else nothing, next) }
  }

  // A group that has a note has a row, and no group has two.
  claim if are_consecutive(previous, next) {
    every group: Group {
      notes.net_change(next.notes, group) == 0 or result.groups.any(row => row.group == group)
    }
  }

  claim result.groups.all_distinct(row => row.group)

  comparison = Comparison.new(previous else nothing, next)
  groups = Set.of(comparison.was.keys() + comparison.now.keys()).keys().sorted()
  rows = groups.map(group => comparison.route(group).break_down())

  prove rows.all_distinct(row => row.group)
  prove every group: Group {
    if comparison.was.has(group) or comparison.now.has(group) {
      rows.any(row => row.group == group)
    }
  }

  prove every group: Group {
    if are_consecutive(previous, next) and notes.net_change(next.notes, group) != 0 {
      rows.any(row => row.group == group and row.steps.any(step => step.amount != 0))
    }
  } by {
    a_note_has_a_cause(group, rows, previous, next)
  }

  Explanation {
    causes: if both_keep_states(previous, next) {
      [:claims, :samples, :verdicts, :contract]
    } else {
      [:claims, :share]
    },
    groups: rows.filter(row => row.steps.any(step => step.amount != 0)),
    parts: changed_parts(previous, next),
  }
}

// Explains one group, even if all its amounts are zero.
pub fn for_group(previous: Settlement?, next: Settlement, group: Group) -> GroupExplanation
    fails Refusal {
  claim if succeeds and are_consecutive(previous, next) {
    result.breakdown.group == group
      and result.breakdown.takes_the_steps(previous else nothing, next)
  }

  // Money never moves over samples or verdicts without a part to show for it.
  claim if succeeds and are_consecutive(previous, next) and result.parts.is_empty() {
    every step in result.breakdown.steps {
      if step.cause is :samples | :verdicts { step.amount == 0 }
    }
  }

  claim if are_consecutive(previous, next) {
    succeeds
      == ((previous else nothing).lines.any(line => line.group == group)
        or next.lines.any(line => line.group == group))
  }

  earlier = previous else nothing
  if not has_line(earlier, group) and not has_line(next, group) { fail Refusal.no_line(group) }

  route = Comparison.new(earlier, next).route(group)
  breakdown = route.break_down()
  changed = changed_parts(previous, next)
  parts = changed.filter(part => route.names(part, earlier.contract, next.contract))
  prove if are_consecutive(previous, next) and parts.is_empty() {
    breakdown.owes_nothing_to_parts()
  } by {
    unnamed_changes_cost_nothing(route, breakdown, changed, earlier, next)
  }

  GroupExplanation { breakdown, parts }
}

fn has_line(settlement: Settlement, group: Group) -> Bool {
  settlement.lines.any(line => line.group == group)
}

// A changed part is named if it counts in any of the shares on the group's route. A share that only
// stands from the step before is made of earlier parts, so it names no new one.
fn Route.names(self, part: PartChange, earlier: Contract?, next: Contract?) -> Bool {
  counts_in(part.before, @before.basis, earlier, @group)
    or counts_in(part.after, @replayed?.samples, earlier, @group)
    or counts_in(part.after, @replayed?.verdicts, earlier, @group)
    or counts_in(part.after, @after.basis, next, @group)
}

// Whether a part in this state is one of the valid samples behind the group's share.
fn counts_in(state: State?, basis: Basis?, terms: Contract?, group: Group) -> Bool {
  (some(part), some(share), some(contract)) = (state, basis, terms) else return false
  part.finding() is not none
    and contract.markets.has(part.group.market)
    and share.draws_on(contract, group, part.group)
}

// The first settlement is compared with no parts, so only its own form matters.
fn both_keep_states(previous: Settlement?, next: Settlement) -> Bool {
  earlier = previous else return forms.of(next).keeps_states
  forms.of(earlier).keeps_states and forms.of(next).keeps_states
}

fn changed_parts(previous: Settlement?, next: Settlement) -> List<PartChange> {
  if not both_keep_states(previous, next) { return [] }
  changes.between((previous else nothing).parts, next.parts)
}

// What the first settlement is compared with. It has no lines, so it needs no replay.
const nothing = Settlement { number: 0, notes: [], lines: [] }

const no_line = Stage { cost: 0, supplier: 0, basis: none }

fn stages(lines: [Line]) -> Map<Group, Stage> {
  claim if lines.all_distinct(line => line.group) {
    every group: Group { (result.get(group) else no_line).is_line_in(lines, group) }
  }

  Map.of(lines, line => {
    (line.group, Stage { cost: line.cost, supplier: line.portions.supplier, basis: line.basis })
  })
}

// Two settlements, laid out so that finding a group's route only takes lookups.
type Comparison { was: Map<Group, Stage>, now: Map<Group, Stage>, replay: Replay? }

fn Comparison.new(earlier: Settlement, next: Settlement) -> Comparison {
  Comparison {
    was: stages(earlier.lines),
    now: stages(next.lines),
    replay: Replay.between(earlier, next),
  }
}

// Where a group starts and ends. It's `replayed` too if it has both lines, and there's a replay.
type Route { group: Group, before: Stage, after: Stage, replayed: ReplayedShares? }

// The shares of steps 2 and 3. Each is none if the earlier contract gives no share there.
type ReplayedShares { samples: Basis?, verdicts: Basis? }

fn Comparison.route(self, group: Group) -> Route {
  claim result.group == group
  claim every earlier: Settlement {
    every next: Settlement {
      if (@was.get(group) else no_line).is_line_in(earlier.lines, group)
          and (@now.get(group) else no_line).is_line_in(next.lines, group)
          and is_replay(@replay, earlier, next) {
        result.runs_between(earlier, next)
      }
    }
  }

  before = @was.get(group) else no_line
  after = @now.get(group) else no_line
  (some(_), some(_), some(pools)) = (before.basis, after.basis, @replay)
    else return Route { group, before, after, replayed: none }

  replayed = ReplayedShares {
    samples: pools.samples.basis_for(group),
    verdicts: pools.verdicts.basis_for(group),
  }

  Route { group, before, after, replayed }
}

fn Route.break_down(self) -> Breakdown {
  claim result.group == @group and result.follows(self)
  claim every earlier: Settlement {
    every next: Settlement {
      if @runs_between(earlier, next) { result.takes_the_steps(earlier, next) }
    }
  }

  Route { group, before, after, replayed } = self
  (some(earlier_basis), some(_)) = (before.basis, after.basis)
    else return Breakdown { group, before, steps: [step(:claims, before, after)] }

  claims = stage(after.cost, earlier_basis)
  found = replayed else {
    steps = [step(:claims, before, claims), step(:share, claims, after)]
    return Breakdown { group, before, steps }
  }

  // Where the earlier contract gives no share, the previous step's stands.
  samples_basis = found.samples else earlier_basis
  samples = stage(after.cost, samples_basis)
  verdicts = stage(after.cost, found.verdicts else samples_basis)
  Breakdown {
    group,
    before,
    steps: [
      step(:claims, before, claims),
      step(:samples, claims, samples),
      step(:verdicts, samples, verdicts),
      step(:contract, verdicts, after),
    ],
  }
}

fn stage(cost: Cost, basis: Basis) -> Stage {
  Stage { cost, supplier: basis.share().split(cost).supplier, basis }
}

fn step(cause: Cause, before: Stage, after: Stage) -> CauseStep {
  CauseStep { cause, amount: after.supplier - before.supplier, after }
}

// The new parts under the earlier contract, first with their earlier findings and then with their
// new ones.
type Replay { samples: Pools, verdicts: Pools }

// Returns none unless both settlements keep their contracts and their parts' states.
fn Replay.between(earlier: Settlement, next: Settlement) -> Replay? {
  claim if earlier.parts.all_distinct(part => part.id) { is_replay(result, earlier, next) }

  if not both_keep_states(earlier, next) { return none }

  contract = earlier.contract else never
  was = changes.states_by_id(earlier.parts)
  covered = next.parts.filter(part => {
    part.state is some(state) and contract.markets.has(state.group.market)
  })

  before_verdicts = covered.map(part => with_earlier_finding(part, was.get(part.id)))
  Replay {
    samples: Pools.new(contract, sampling.valid_among(before_verdicts)),
    verdicts: Pools.new(contract, sampling.valid_among(covered)),
  }
}

// Only a part that's valid in both settlements keeps its earlier finding.
fn with_earlier_finding(part: Part, earlier: State?) -> Part {
  (some(was), some(now)) = (earlier, part.state) else return part
  if was.finding() is none or now.finding() is none { return part }
  Part { ..part, state: State { ..now, outcome: was.outcome } }
}
