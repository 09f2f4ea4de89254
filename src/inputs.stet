// Reads the contract and the facts from a case's folder.

import csv
import io
import json
import time
import ./invalid_file { InvalidFile }
import ./money_cells { CostCell }
import ./names
import ./sheets
import ./warranty/contracts { Contract }
import ./warranty/costs { Claim }
import ./warranty/groups { Group, Name }
import ./warranty/sampling { Finding, Revision, Sample, Status, Verdict }
import ./warranty/warranty { Facts }

// A field's type says which checks its column gets. See sheets.Cell.
data ClaimRow is csv.Csv { id: Name, market: Name, month: time.YearMonth, cost: CostCell }
data SampleRow is csv.Csv { part: Name, market: Name, month: time.YearMonth, status: Status }
data VerdictRow is csv.Csv { part: Name, revision: Revision, finding: Finding }

pub fn read_contract(folder: Path) -> Contract {
  source = io.read("{folder}/contract.json")
  contract = json.decode_strict<Contract>(source) catch e {
    fail InvalidFile { file: "contract.json", problem: "{e}" }
  }

  for market, region in contract.markets {
    names.check("contract.json", "market", market)
    names.check("contract.json", "region", region)
  }

  contract
}

pub fn read_facts(folder: Path) -> Facts {
  claims = sheets.read<ClaimRow>(folder, "claims.csv").map(row => Claim {
    id: row.id,
    group: Group { market: row.market, month: row.month },
    cost: row.cost.amount,
  })

  samples = sheets.read<SampleRow>(folder, "samples.csv").map(row => Sample {
    part: row.part,
    group: Group { market: row.market, month: row.month },
    status: row.status,
  })

  verdicts = sheets.read<VerdictRow>(folder, "verdicts.csv")
    .map(row => Verdict { part: row.part, revision: row.revision, finding: row.finding })

  Facts { claims, samples, verdicts }
}
