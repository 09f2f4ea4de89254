part of costs

// If each line lists its own group's claims, then together they list every claim once.
proof fn lists_each_claim_once(lines: [Line], claims: [Claim]) {
  require has_one_line_for_each(lines, claims)
  require every line in lines {
    line.settles(claims.filter(each => each.group == line.group))
  }

  claim is_permutation(listed_ids(lines), claims.map(each => each.id))

  if lines.last() is some(last) {
    earlier = lines[..lines.size - 1]
    own = claims.filter(each => each.group == last.group)
    others = claims.filter(each => each.group != last.group)
    prove every line in earlier {
      others.filter(each => each.group == line.group)
        == claims.filter(each => each.group == line.group)
    } by {
      other_groups_keep_their_claims(claims, last.group, line.group)
    }

    lists_each_claim_once(earlier, others)
    permutation_partition(
      claims,
      each => each.group != last.group,
      each => each.group == last.group,
    )
    prove listed_ids(lines) == listed_ids(earlier) + last.claims
    prove is_permutation(listed_ids(lines), others.map(each => each.id) + own.map(each => each.id))
  }
}

proof fn other_groups_keep_their_claims(claims: [Claim], removed: Group, kept: Group) {
  require removed != kept
  claim claims.filter(each => each.group != removed).filter(each => each.group == kept)
    == claims.filter(each => each.group == kept)
}

proof fn a_group_costs_no_more_than_all(claims: [Claim], group: Group) {
  claim claims.filter(each => each.group == group).sum(each => each.cost.units)
    <= claims.sum(each => each.cost.units)
}
