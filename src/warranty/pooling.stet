// Where each group's share comes from.
pub module

part proofs/pooling

import ./contracts { Contract, Percent, Pool, Step }
import ./groups { Group }
import ./sampling { ValidSample }
import ./shares { Cost, Share }

// How many samples are valid, and how many of those are the supplier's fault.
pub data Tally { valid: Int, supplier_faults: Int } where 0 <= supplier_faults <= valid

pub type Evidence = Tally where it.valid > 0

pub type Basis = own(Evidence) | pooled(Step, Evidence) | fallback(Percent)

pub fn Basis.share(self) -> Share {
  claim if self is :own(tally) | :pooled(_, tally) {
    result.numerator * tally.valid == result.denominator * tally.supplier_faults
  }

  claim if self is :fallback(percent) {
    result.numerator * 10_000 == result.denominator * percent.units
  }

  match self {
    :own(tally) | :pooled(_, tally) => Share {
      numerator: tally.supplier_faults,
      denominator: tally.valid,
    }
    :fallback(percent) => Share { numerator: percent.units, denominator: Percent(100).units }
  }
}

// Whether a valid sample from the group `other` counts in this basis of `group`'s share.
internal fn Basis.draws_on(self, contract: Contract, group: Group, other: Group) -> Bool {
  match self {
    :own(_) => other == group
    :pooled(step, _) => contract.pool_of(step, group) == contract.pool_of(step, other)
    :fallback(_) => false
  }
}

// A party that no sample points to pays nothing, however the cost is rounded.
pub proof fn the_blameless_pay_nothing(tally: Evidence, cost: Cost) {
  claim if tally.supplier_faults == 0 { Basis.own(tally).share().split(cost).supplier == 0 }
  claim if tally.supplier_faults == tally.valid {
    Basis.own(tally).share().split(cost).carmaker == 0
  }
}

// A group's own samples are counted as a pool that reaches no further than the group.
const unpooled = Step { area: :market, period: :month }

// The tally of every pool in one step.
type Level { step: Step, tallies: Map<Pool, Tally> }

// The samples are counted once for each step, so that finding a group's basis only takes lookups.
internal type Pools {
  internal readonly contract: Contract,
  internal readonly samples: List<ValidSample>,
  own: Level,
  wider: List<Level>,
}
  claim @own.step == unpooled and @own.counts(@contract, @samples)
  claim @wider.size == @contract.pooling.size and every at, level in @wider {
    level.step == @contract.pooling[at] and level.counts(@contract, @samples)
  }

internal fn Pools.new(contract: Contract, take samples: List<ValidSample>) -> Pools {
  claim identical(result.contract, contract) and result.samples == old samples

  own = Level.new(contract, unpooled, samples)
  wider = contract.pooling.map(step => Level.new(contract, step, samples))
  Pools { contract, samples, own, wider }
}

// Returns none if the contract gives this group no share.
internal fn Pools.basis_for(self, group: Group) -> Basis? {
  claim (result is none) == has_no_share(@contract, @samples, group)
  claim if result is some(basis) { basis.follows(@contract, @samples, group) }

  // A small group never sets its own share: a pool that it uses has samples from other groups.
  claim if result is some(:pooled(_, tally)) { tally.valid > own_samples(@samples, group).size }

  own = @own.tally(@contract, group)
  prove pool_samples(@contract, unpooled, @samples, group) == own_samples(@samples, group)
  prove own.counts(own_samples(@samples, group))
  if own.valid >= @contract.min_samples { return :own(own) }

  for at, level in @wider {
    invariant every i in 0..at {
      pool_samples(@contract, @contract.pooling[i], @samples, group).size < @contract.min_samples
    }

    pooled = level.tally(@contract, group)
    prove pooled.counts(pool_samples(@contract, level.step, @samples, group))
    if pooled.valid >= @contract.min_samples { return :pooled(level.step, pooled) }
  }

  :fallback(try @contract.fallback_percent)
}

fn Level.new(contract: Contract, step: Step, samples: [ValidSample]) -> Level {
  claim result.step == step and result.counts(contract, samples)

  var level = Level { step, tallies: Map() }
  for at, sample in samples {
    invariant level.step == step and level.counts(contract, samples[..at])

    pool = contract.pool_of(step, sample.group)
    edit tally = level.tallies.get_or_insert(pool, no_samples)
    tally = Tally {
      valid: tally.valid + 1,
      supplier_faults: tally.supplier_faults + Int(sample.is_supplier_fault),
    }
  }

  level
}

const no_samples = Tally { valid: 0, supplier_faults: 0 }

fn Level.tally(self, contract: Contract, group: Group) -> Tally {
  @tallies.get(contract.pool_of(@step, group)) else no_samples
}

spec fn Level.counts(self, contract: Contract, samples: [ValidSample]) -> Bool {
  every group: Group {
    @tally(contract, group).counts(pool_samples(contract, @step, samples, group))
  }
}

// Whether the contract gives the group this basis.
pub spec fn Basis.follows(self, contract: Contract, samples: [ValidSample], group: Group) -> Bool {
  opaque
  own = own_samples(samples, group)
  first_large_pool = contract.pooling.find_where(step => {
    pool_samples(contract, step, samples, group).size >= contract.min_samples
  })

  match self {
    :own(tally) => own.size >= contract.min_samples and tally.counts(own)
    :pooled(step, tally) => own.size < contract.min_samples
      and first_large_pool is some(at)
      and step == contract.pooling[at]
      and tally.counts(pool_samples(contract, step, samples, group))
    :fallback(percent) =>
      is_always_too_small(contract, samples, group) and percent == contract.fallback_percent
  }
}

pub spec fn has_no_share(contract: Contract, samples: [ValidSample], group: Group) -> Bool {
  opaque
  is_always_too_small(contract, samples, group) and contract.fallback_percent is none
}

pub spec fn is_always_too_small(contract: Contract, samples: [ValidSample], group: Group) -> Bool {
  own_samples(samples, group).size < contract.min_samples and every step in contract.pooling {
    pool_samples(contract, step, samples, group).size < contract.min_samples
  }
}

spec fn own_samples(samples: [ValidSample], group: Group) -> [ValidSample] {
  samples.filter(sample => sample.group == group)
}

spec fn pool_samples(
  contract: Contract,
  step: Step,
  samples: [ValidSample],
  group: Group,
) -> [ValidSample] {
  samples.filter(sample => contract.pools_together(step, group, sample.group))
}

spec fn Tally.counts(self, samples: [ValidSample]) -> Bool {
  @valid == samples.size and @supplier_faults == samples.count(sample => sample.is_supplier_fault)
}
