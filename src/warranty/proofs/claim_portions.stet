part of claim_portions

// The exact share of the total lies between the sums of the portions rounded down and rounded up.
proof fn rounding_brackets_the_share(share: Share, claims: [Claim]) {
  claim claims.sum(each => share.round_down(each.cost).units) * share.denominator
    <= claims.sum(each => each.cost.units) * share.numerator
    <= claims.sum(each => share.round_up(each.cost).units) * share.denominator

  if claims.size > 0 {
    rounding_brackets_the_share(share, claims[..claims.size - 1])
  }
}

proof fn the_line_is_within_reach(line: Line, claims: [Claim]) {
  require line.cost == claims.sum(each => each.cost) and line.is_split_by_basis()
  claim claims.sum(each => line.basis.share().round_down(each.cost)) <= line.portions.supplier
  claim line.portions.supplier <= claims.sum(each => line.basis.share().round_up(each.cost))

  share = line.basis.share()
  rounding_brackets_the_share(share, claims)
  rounding_stays_between(
    share,
    line.cost,
    line.portions.supplier,
    claims.sum(each => share.round_down(each.cost).units),
    claims.sum(each => share.round_up(each.cost).units),
  )
}

proof fn rounding_stays_between(share: Share, cost: Cost, portion: Cost, low: Int, high: Int) {
  require share.rounds_to(cost, portion)
  require low * share.denominator <= cost.units * share.numerator <= high * share.denominator
  claim low <= portion.units <= high
}

proof fn a_prefix_sums_to_less(share: Share, claims: [Claim], at: Int) {
  require 0 <= at <= claims.size
  claim 0
    <= claims[..at].sum(each => share.round_down(each.cost))
    <= claims.sum(each => share.round_down(each.cost))

  if at < claims.size {
    a_prefix_sums_to_less(share, claims[..claims.size - 1], at)
  } else if at > 0 {
    a_prefix_sums_to_less(share, claims[..at - 1], at - 1)
  }
}

spec fn claims_of(lines: [Line], claims: [Claim]) -> [Claim] {
  lines.flat_map(line => claims.filter(each => each.group == line.group))
}

proof fn each_claim_is_in_one_line(lines: [Line], claims: [Claim]) {
  require costs.has_one_line_for_each(lines, claims)
  claim is_permutation(claims_of(lines, claims), claims)

  prove every each: Claim {
    claims_of(lines, claims).count_of(each) == claims.count_of(each)
  } by {
    copies_in_lines(lines, claims, each)
  }
}

proof fn copies_in_lines(lines: [Line], claims: [Claim], one: Claim) {
  require lines.all_distinct(line => line.group)
  claim claims_of(lines, claims).count_of(one)
    == if lines.any(line => line.group == one.group) { claims.count_of(one) } else { 0 }

  if lines.size > 0 { copies_in_lines(lines[..lines.size - 1], claims, one) }
}

proof fn rows_join(
  rows: [ClaimPortions],
  claims: [Claim],
  more_rows: [ClaimPortions],
  more: [Claim],
) {
  require are_rows_of(rows, claims), are_rows_of(more_rows, more)
  claim are_rows_of(rows + more_rows, claims + more)

  prove (rows + more_rows).map(row => row.source())
    == rows.map(row => row.source()) + more_rows.map(row => row.source())
}
