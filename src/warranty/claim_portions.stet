// Divides each group's portions among its claims, for booking them one by one.
pub module

part proofs/claim_portions

import ./costs { Claim, Line }
import ./groups { Group, Name }
import ./shares { Cost, Portions, Share }

pub data ClaimPortions { id: Name, group: Group, cost: Cost, portions: Portions }

// Returns a row for each claim, in the order of their lines, and then of their ids.
internal fn list(lines: [Line], claims: [Claim]) -> List<ClaimPortions> {
  proved require costs.has_one_line_for_each(lines, claims)
  proved require every line in lines {
    line.claims.size > 0 and line.settles(claims.filter(each => each.group == line.group))
  }

  claim are_rows_of(result, claims)
  claim every row in result { row.portions.supplier + row.portions.carmaker == row.cost }
  claim every line in lines { make_up(result.filter(row => row.group == line.group), line) }

  by_group = claims.group_by(each => each.group)
  var rows = List<ClaimPortions>()
  for at, line in lines {
    invariant are_rows_of(rows, claims_of(lines[..at], claims))
    invariant every row in rows { row.portions.supplier + row.portions.carmaker == row.cost }
    invariant every row in rows {
      any i in 0..at { lines[i].group == row.group }
    }

    invariant every done in lines[..at] {
      make_up(rows.filter(row => row.group == done.group), done)
    }

    divided = divide(line, by_group[line.group])
    prove every row in divided { row.group == line.group }
    proof filter_none(rows, row => row.group == line.group)
    prove divided.filter(row => row.group == line.group) == divided
    prove every done in lines[..at] { divided.filter(row => row.group == done.group).is_empty() }
    spec own = claims.filter(each => each.group == line.group)
    prove claims_of(lines[..at + 1], claims) == claims_of(lines[..at], claims) + own
    proof rows_join(rows, claims_of(lines[..at], claims), divided, own)
    rows.append(divided)
  }

  proof each_claim_is_in_one_line(lines, claims)
  rows
}

// Rounding each claim to the nearest cent wouldn't add up to what the line bills. So the supplier's
// portions are rounded down, and the cents that are left go to the claims that lost the most.
fn divide(line: Line, claims: [Claim]) -> List<ClaimPortions> {
  proved require line.settles(claims)
  claim are_rows_of(result, claims) and make_up(result, line)
  claim every row in result { row.portions.supplier + row.portions.carmaker == row.cost }
  claim never panics

  share = line.basis.share()
  ranked = claims.sorted_by(each => (-share.remainder(each.cost), each.id[..]))
  proof the_line_is_within_reach(line, ranked)
  prove every at in 0..=ranked.size {
    0 <= ranked[..at].sum(each => share.round_down(each.cost)) <= line.portions.supplier
  } by {
    a_prefix_sums_to_less(share, ranked, at)
  }

  var left = line.portions.supplier - ranked.sum(each => share.round_down(each.cost))
  var rows = List<ClaimPortions>()
  for at, each in ranked {
    invariant rows.map(row => row.source()) == ranked[..at]
    invariant every row in rows {
      row.portions.supplier + row.portions.carmaker == row.cost
        and share.is_near(row.cost, row.portions)
    }

    invariant rows.sum(row => row.portions.supplier)
        + left
        + ranked[at..].sum(rest => share.round_down(rest.cost))
      == line.portions.supplier
    invariant 0 <= left
    invariant rows.sum(row => row.portions.supplier) + rows.sum(row => row.portions.carmaker)
      == ranked[..at].sum(done => done.cost)
    invariant line.portions.supplier
      <= rows.sum(row => row.portions.supplier)
        + ranked[at..].sum(rest => share.round_up(rest.cost))

    least = share.round_down(each.cost)
    supplier = if left > 0 { share.round_up(each.cost) } else { least }
    left -= supplier - least
    portions = Portions { supplier, carmaker: each.cost - supplier }
    rows.push(ClaimPortions { id: each.id, group: each.group, cost: each.cost, portions })
  }

  rows.sort_by(row => row.id[..])
  rows
}

// The claim that a row stands for.
pub spec fn ClaimPortions.source(self) -> Claim { Claim { id: @id, group: @group, cost: @cost } }

pub spec fn are_rows_of(rows: [ClaimPortions], claims: [Claim]) -> Bool {
  is_permutation(rows.map(row => row.source()), claims)
}

// Whether the rows add up to the line on each side, and each is less than a cent from its share.
pub spec fn make_up(rows: [ClaimPortions], line: Line) -> Bool {
  rows.sum(row => row.portions.supplier) == line.portions.supplier
    and rows.sum(row => row.portions.carmaker) == line.portions.carmaker
    and every row in rows { line.basis.share().is_near(row.cost, row.portions) }
}
