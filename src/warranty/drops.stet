// The claims and parts that one settlement had and the next has lost.
pub module

import ./groups { Name }
import ./refusals { Refusal }
import ./sampling { Part }
import ./warranty { Settlement }
import ./costs { Line }

// Each list of ids is in order.
pub data Drops { claims: List<Name> = [], parts: List<Name> = [] }

// `newest` is the last settlement that was issued, if there is one.
pub fn between(newest: Settlement?, next: Settlement) -> Drops {
  earlier = newest else return Drops {}
  Drops {
    claims: dropped_claims(earlier.lines, next.lines),
    parts: dropped_parts(earlier.parts, next.parts),
  }
}

pub fn Drops.count(self) -> Int { @claims.size + @parts.size }

// Refuses any count but the exact one, even if nothing was dropped.
pub fn Drops.confirm(self, confirmed: Int) fails Refusal {
  if confirmed != @count() {
    fail Refusal.unconfirmed_drops(@claims.size, @parts.size, confirmed)
  }
}

fn dropped_claims(earlier: [Line], next: [Line]) -> List<Name> {
  kept = Set.of(costs.borrow_ids(next))
  costs.borrow_ids(earlier).filter(id => not kept.has(id)).map(id => Name(id)).sorted()
}

fn dropped_parts(earlier: [Part], next: [Part]) -> List<Name> {
  kept = Map.of(next, part => (part.id, part))
  earlier
    .filter(part => not (kept.get(part.id) is some(now) and now.is_as_recent_as(part)))
    .map(part => part.id)
    .sorted()
}
