// Divides each group's portions among its claims, for booking them one by one.
pub module

import ./costs { Claim, Line }
import ./groups { Group, Name }
import ./shares { Cost, Portions, Share }

pub data ClaimPortions { id: Name, group: Group, cost: Cost, portions: Portions }

// Returns a row for each claim, in the order of their lines, and then of their ids.
internal fn list(lines: [Line], claims: [Claim]) -> List<ClaimPortions> {
  by_group = claims.group_by(each => each.group)
  lines.flat_map(line => divide(line, by_group[line.group]))
}

// Rounding each claim to the nearest cent wouldn't add up to what the line bills. So the supplier's
// portions are rounded down, and the cents that are left go to the claims that lost the most.
fn divide(line: Line, claims: [Claim]) -> List<ClaimPortions> {
  share = line.basis.share()
  ranked = claims.sorted_by(each => (-share.remainder(each.cost), each.id[..]))
  var left = line.portions.supplier - ranked.sum(each => share.round_down(each.cost))
  var rows = List<ClaimPortions>()
  for each in ranked {
    least = share.round_down(each.cost)
    supplier = if left > 0 { share.round_up(each.cost) } else { least }
    left -= supplier - least
    portions = Portions { supplier, carmaker: each.cost - supplier }
    rows.push(ClaimPortions { id: each.id, group: each.group, cost: each.cost, portions })
  }

  rows.sort_by(row => row.id[..])
  rows
}
