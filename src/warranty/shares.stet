// Money, and how a cost is split between the supplier and the carmaker.
pub module

// An amount in the contract's currency.
pub type Money = Decimal(2)
pub type Cost = Money where it >= 0

// No cost is negative, so if the total fits in an amount, then so does the sum of any part.
internal fn total_fits<T>(items: [T], cost: pure fn(T) -> Cost) -> Bool {
  claim result == (items.sum(item => cost(item).units) <= Int.max_value())

  items.sum(item => i128(cost(item).units)) <= Int.max_value()
}

// The supplier's share. It stays a fraction, so that a third isn't rounded before it's applied.
pub data Share { numerator: Int, denominator: Int }
  where 0 <= numerator <= denominator and denominator > 0

pub data Portions { supplier: Cost, carmaker: Cost }

// Rounds the supplier's portion to the nearest cent, with a half going up. The carmaker pays the
// rest.
pub fn Share.split(self, cost: Cost) -> Portions {
  claim result.supplier + result.carmaker == cost
  claim @rounds_to(cost, result.supplier)

  supplier = cost.mul_div(@numerator, @denominator, :half_up) else never
  Portions { supplier, carmaker: cost - supplier }
}

internal fn Share.round_down(self, cost: Cost) -> Cost {
  claim 0 <= cost.units * @numerator - result.units * @denominator < @denominator

  cost.mul_div(@numerator, @denominator, :down) else never
}

internal fn Share.round_up(self, cost: Cost) -> Cost {
  claim 0 <= result.units * @denominator - cost.units * @numerator < @denominator

  cost.mul_div(@numerator, @denominator, :up) else never
}

// What rounding down loses, in units of a cent divided by the denominator.
internal fn Share.remainder(self, cost: Cost) -> Int {
  Int((i128(cost.units) * @numerator) % @denominator)
}

// Whether `portion` is this share of `cost`, to the nearest cent.
pub spec fn Share.rounds_to(self, cost: Money, portion: Money) -> Bool {
  excess = portion.units * @denominator - cost.units * @numerator
  -@denominator < 2 * excess <= @denominator
}

// Whether each portion is less than a cent from that side's exact share of `cost`.
pub spec fn Share.is_near(self, cost: Money, portions: Portions) -> Bool {
  supplier = portions.supplier.units * @denominator - cost.units * @numerator
  carmaker = portions.carmaker.units * @denominator - cost.units * (@denominator - @numerator)
  -@denominator < supplier < @denominator and -@denominator < carmaker < @denominator
}
