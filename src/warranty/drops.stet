// The claims and parts that one settlement had and the next has lost.
pub module

import ./costs { Line }
import ./groups { Name }
import ./refusals { Refusal }
import ./sampling { Part }
import ./warranty { Facts, Settlement }

// Each list of ids is in order.
pub data Drops { claims: List<Name> = [], parts: List<Name> = [] }

// `newest` is the last settlement that was issued, if there is one.
pub fn between(newest: Settlement?, next: Settlement) -> Drops {
  claim result.count() == count_between(newest, next)
  claim if newest is some(earlier) {
    is_permutation(result.claims, lost_claims(earlier.lines, next.lines))
      and is_permutation(result.parts, lost_parts(earlier.parts, next.parts))
  }

  earlier = newest else return Drops {}
  Drops {
    claims: dropped_claims(earlier.lines, next.lines).sorted(),
    parts: dropped_parts(earlier.parts, next.parts).sorted(),
  }
}

pub fn Drops.count(self) -> Int { @claims.size + @parts.size }

// Refuses any count but the exact one, even if nothing was dropped.
pub fn Drops.confirm(self, confirmed: Int) fails Refusal {
  claim succeeds == (confirmed == @claims.size + @parts.size)
  claim if fails refusal {
    refusal == :unconfirmed_drops(@claims.size, @parts.size, confirmed)
  }

  if confirmed != @count() {
    fail Refusal.unconfirmed_drops(@claims.size, @parts.size, confirmed)
  }
}

fn dropped_claims(earlier: [Line], next: [Line]) -> List<Name> {
  claim result == lost_claims(earlier, next)

  kept = Set.of(costs.borrow_ids(next))
  prove every id: Name { kept.has(id) == costs.listed_ids(next).has(id) }

  var dropped = List<Name>()
  for at, line in earlier {
    invariant dropped == lost_claims(earlier[..at], next)

    dropped.append(line.claims.filter(id => not kept.has(id)))
  }

  dropped
}

fn dropped_parts(earlier: [Part], next: [Part]) -> List<Name> {
  claim result == lost_parts(earlier, next)

  by_id = next.group_by(part => part.id)
  prove every part in earlier { is_kept(by_id, part) == still_have(next, part) }

  earlier.filter(part => not is_kept(by_id, part)).map(part => part.id)
}

fn is_kept(by_id: Map<Name, List<Part>>, earlier: Part) -> Bool {
  parts = by_id.get(earlier.id) else return false
  highest = earlier.revision else return true
  parts.any(part => part.revision is some(revision) and revision >= highest)
}

// Comparing two settlements finds just the claims and parts that their facts have lost.
pub proof fn drops_follow_the_facts(
  earlier: Settlement,
  was: Facts,
  next: Settlement,
  now: Facts,
  id: Name,
) {
  require earlier.lists(was), next.lists(now)
  claim lost_claims(earlier.lines, next.lines).has(id)
    == (was.claims.any(each => each.id == id) and not now.claims.any(each => each.id == id))
  claim lost_parts(earlier.parts, next.parts).has(id) == has_lost_part(was, now, id)
}

// Parts that were never issued are still guarded, if the newest settlement lacks nothing of them.
pub proof fn a_loss_is_still_a_drop(newest: [Part], unissued: [Part], next: [Part], id: Name) {
  require lost_parts(unissued, newest).is_empty()
  claim if lost_parts(unissued, next).has(id) { lost_parts(newest, next).has(id) }
}

spec fn has_lost_part(was: Facts, now: Facts, id: Name) -> Bool {
  has_lost_verdict = any verdict in was.verdicts {
    verdict.part == id
      and not now.verdicts.any(kept => kept.part == id and kept.revision >= verdict.revision)
  }

  was.samples.any(sample => sample.part == id)
    and (has_lost_verdict or not now.samples.any(sample => sample.part == id))
}

pub spec fn count_between(newest: Settlement?, next: Settlement) -> Int {
  earlier = newest else return 0
  lost_claims(earlier.lines, next.lines).size + lost_parts(earlier.parts, next.parts).size
}

pub spec fn lost_claims(earlier: [Line], next: [Line]) -> [Name] {
  costs.listed_ids(earlier).filter(id => not costs.listed_ids(next).has(id))
}

pub spec fn lost_parts(earlier: [Part], next: [Part]) -> [Name] {
  earlier.filter(part => not still_have(next, part)).map(part => part.id)
}

spec fn still_have(parts: [Part], earlier: Part) -> Bool {
  any part in parts {
    part.id == earlier.id and (part.revision else 0) >= (earlier.revision else 0)
  }
}
