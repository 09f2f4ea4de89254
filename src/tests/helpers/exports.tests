// Small cases that a test can generate, and a slow model of what one drops of another.
import server/scenarios { write_file }
import ../../warranty/sampling { Finding, Status }
import ../../warranty/shares { Money }
import ./files { add_row }

pub table Place | market: Str | month: Str {
  de_jan        | "DE"        | "2026-01"
  de_feb        | "DE"        | "2026-02"
  fr_jan        | "FR"        | "2026-01"
  us_mar        | "US"        | "2026-03"
}

pub data Repair { place: Place, cents: u16 }

pub fn add_claim(id: Str, repair: Repair) {
  place = repair.place
  add_row("claims.csv", "{id},{place.market},{place.month},{Money.units(repair.cents)}")
}

// An export may have a claim and a part for each of these ids, and a verdict for each of three
// revisions.
const ids = ["2", "10", "1"]

pub data Export { claims: [Repair?; 3], parts: [Returned?; 3] }
pub data Returned { place: Place, status: Status, findings: [Finding?; 3] }

pub fn Export.write(self) {
  write_file("case/claims.csv", "id,market,month,cost\n")
  write_file("case/samples.csv", "part,market,month,status\n")
  write_file("case/verdicts.csv", "part,revision,finding\n")
  for at, id in ids {
    if @claims[at] is some(repair) { add_claim(id, repair) }

    part = @parts[at] else continue
    add_row("samples.csv", "{id},{part.place.market},{part.place.month},{part.status}")
    for revision in [2, 3, 1] {
      finding = part.findings[revision - 1] else continue
      add_row("verdicts.csv", "{id},{revision},{finding}")
    }
  }
}

pub fn Export.dropped_since(self, earlier: Export) -> List<Text> {
  var dropped = List<Text>()
  for at, id in ids {
    if earlier.claims[at] is not none and @claims[at] is none { dropped.push("claim {id}") }

    was = earlier.parts[at] else continue
    is_kept = match (@parts[at], was.findings.find_last_where(finding => finding is not none)) {
      (none, _) => false
      (some(_), none) => true
      (some(part), some(highest)) => part.findings[highest..].any(finding => finding is not none)
    }

    if not is_kept { dropped.push("part {id}") }
  }

  dropped.sorted()
}
