// What the two parties agreed about sample sizes and pooling.
pub module

import json { Json }
import time
import ./groups { Group, Name }

pub type MinSamples = Int where it >= 1
pub type Percent = Decimal(2) where 0 <= it <= 100

pub data Contract {
  // A group or a pool needs this many valid samples to set a share.
  min_samples: MinSamples,
  // Every market that the contract covers, with its region.
  markets: Map<Name, Name>,
  // The pools that a small group tries, in order.
  pooling: List<Step>,
  // The supplier's share when no pool is large enough.
  fallback_percent: Percent? = none,
}

pub Contract is Json

// How far a pool reaches from the group that needs it. Periods follow the calendar.
pub data Step { area: Area, period: Period }
pub type Area = market | region | all_markets
pub type Period = month | quarter | half_year | year | all_months

// Identifies one of a step's pools. A field is none if the step doesn't divide by it.
internal data Pool { area: Name?, period: (Int, Int)? }

internal fn Contract.pool_of(self, step: Step, group: Group) -> Pool {
  Pool {
    area: match step.area {
      :market => group.market
      :region => @markets.get(group.market)
      :all_markets => none
    },
    period: step.period.containing(group.month),
  }
}

// Returns the year, and which of that year's periods the month is in.
fn Period.containing(self, date: time.YearMonth) -> (Int, Int)? {
  months = match self {
    :month => 1
    :quarter => 3
    :half_year => 6
    :year => 12
    :all_months => return none
  }

  (date.year, date.month.ceil_div(months))
}

// Whether this step puts the two groups in one pool.
pub spec fn Contract.pools_together(self, step: Step, a: Group, b: Group) -> Bool {
  is_same_area = match step.area {
    :market => a.market == b.market
    :region => @markets.get(a.market) == @markets.get(b.market)
    :all_markets => true
  }

  is_same_year = a.month.year == b.month.year
  is_same_period = match step.period {
    :month => a.month == b.month
    :quarter => is_same_year and (a.month.month - 1) / 3 == (b.month.month - 1) / 3
    :half_year => is_same_year and (a.month.month <= 6) == (b.month.month <= 6)
    :year => is_same_year
    :all_months => true
  }

  is_same_area and is_same_period
}

pub proof fn pools_follow_the_step(contract: Contract, step: Step, a: Group, b: Group) {
  claim (contract.pool_of(step, a) == contract.pool_of(step, b))
    == contract.pools_together(step, a, b)
}
