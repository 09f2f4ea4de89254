// Puts the claims into their groups, and splits each group's costs.
pub module

part proofs/costs

import ./contracts { Contract }
import ./groups { Group, Name }
import ./pooling { Basis, Pools }
import ./refusals { Refusal }
import ./repeats { first_repeat }
import ./sampling { ValidSample }
import ./shares { Cost, Portions }

// One repair under warranty.
pub data Claim { id: Name, group: Group, cost: Cost }

// How one group is settled. `claims` has the ids of its claims, in order.
pub data Line { group: Group, cost: Cost, basis: Basis, portions: Portions, claims: List<Name> }

// Returns a line for each group that has claims, in order of market and month.
internal fn apportion(contract: Contract, claims: [Claim], samples: [ValidSample]) -> List<Line> {
  claim if fails refusal { justify(refusal, contract, claims, samples) }
  claim if succeeds {
    every refusal: Refusal { not justify(refusal, contract, claims, samples) }
  }

  claim if succeeds { claims.all_distinct(each => each.id) }
  claim if succeeds { are_sound(result) }
  claim if succeeds { has_one_line_for_each(result, claims) }
  claim if succeeds {
    is_permutation(listed_ids(result), claims.map(each => each.id))
  }

  claim if succeeds {
    every line in result {
      line.settles(claims.filter(each => each.group == line.group))
        and line.claims.size > 0
        and line.basis.follows(contract, samples, line.group)
    }
  }

  claim if succeeds {
    result.sum(line => line.portions.supplier + line.portions.carmaker)
      == claims.sum(each => each.cost)
  }

  check_claims(claims)
  pools = Pools.new(contract, samples)
  grouped = batches(claims)
  lines = grouped.map(batch => {
    batch.line(pools.basis_for(batch.group) else fail Refusal.no_share(batch.group))
  })

  prove every batch in grouped { not pooling.has_no_share(contract, samples, batch.group) }
  prove every each in claims { not pooling.has_no_share(contract, samples, each.group) }
  prove lines.sum(line => line.cost) == grouped.sum(batch => batch.claims.sum(each => each.cost))
  prove lines.sum(line => line.cost) == claims.sum(each => each.cost)
  prove every line in lines { line.portions.supplier + line.portions.carmaker == line.cost }
  proof lists_each_claim_once(lines, claims)
  lines
}

fn check_claims(claims: [Claim]) {
  claim if succeeds {
    every id: Name { claims.count(each => each.id == id) <= 1 }
  }

  if first_repeat(claims, each => each.id[..]) is some(id) { fail Refusal.repeated_claim(id) }
  if not shares.total_fits(claims, each => each.cost) { fail Refusal.costs_too_large }
}

// All the claims of one group.
type Batch { group: Group, claims: List<Claim> }
  claim @claims.sum(each => each.cost.units) <= Int.max_value()

fn batches(claims: [Claim]) -> List<Batch> {
  proved require claims.sum(each => each.cost.units) <= Int.max_value()
  claim every batch in result {
    batch.claims == claims.filter(each => each.group == batch.group) and batch.claims.size > 0
  }

  claim every each in claims {
    any batch in result { batch.group == each.group }
  }

  claim result.all_distinct(batch => batch.group)
  claim result.sum(batch => batch.claims.sum(each => each.cost)) == claims.sum(each => each.cost)

  by_group = claims.group_by(each => each.group)
  proof sum_by_groups(claims, each => each.group, by_group, each => each.cost.units)
  prove every group, members in by_group {
    members.sum(each => each.cost.units) <= Int.max_value()
  } by {
    a_group_costs_no_more_than_all(claims, group)
  }

  var found = by_group.map((group, members) => Batch { group, claims: members })
  found.sort_by(batch => batch.group)
  found
}

fn Batch.line(self, basis: Basis) -> Line {
  claim result.group == @group and result.basis == basis and result.settles(@claims)

  cost = @claims.sum(each => each.cost)
  ids = @claims.map(each => each.id).sorted()
  Line { group: @group, cost, basis, portions: basis.share().split(cost), claims: ids }
}

internal fn repeats_a_claim(lines: [Line]) -> Bool {
  claim result == not listed_ids(lines).all_distinct(id => id)

  first_repeat(borrow_ids(lines), id => id) is not none
}

// The ids are borrowed, since copying them takes longer than reading the settlement did.
internal fn borrow_ids(lines: [Line]) -> List<Str> {
  claim result == listed_ids(lines)

  lines.flat_map(line => line.claims.map(id => id[..]))
}

// Whether the refusal says something that's true of these claims.
pub spec fn justify(
  refusal: Refusal,
  contract: Contract,
  claims: [Claim],
  samples: [ValidSample],
) -> Bool {
  match refusal {
    :repeated_claim(id) => claims.count(each => each.id == id) > 1
    :costs_too_large => claims.sum(each => each.cost.units) > Int.max_value()
    :no_share(group) =>
      claims.any(each => each.group == group) and pooling.has_no_share(contract, samples, group)
    else => false
  }
}

// Whether no group or claim is listed twice, and each line has claims and splits its cost by its
// basis.
pub spec fn are_sound(lines: [Line]) -> Bool {
  lines.all_distinct(line => line.group)
    and listed_ids(lines).all_distinct(id => id)
    and lines.sum(line => line.cost.units) <= Int.max_value()
    and every line in lines { line.claims.size > 0 and line.is_split_by_basis() }
}

pub spec fn listed_ids(lines: [Line]) -> [Name] { lines.flat_map(line => line.claims) }

pub spec fn has_one_line_for_each(lines: [Line], claims: [Claim]) -> Bool {
  lines.all_distinct(line => line.group) and every each in claims {
    any line in lines { line.group == each.group }
  }
}

// Whether this line lists just these claims, and splits their cost by its basis.
pub spec fn Line.settles(self, claims: [Claim]) -> Bool {
  is_permutation(@claims, claims.map(each => each.id))
    and @cost == claims.sum(each => each.cost)
    and @is_split_by_basis()
}

pub spec fn Line.is_split_by_basis(self) -> Bool {
  @portions.supplier + @portions.carmaker == @cost
    and @basis.share().rounds_to(@cost, @portions.supplier)
}
