// Reads the contract and the facts from a case's folder.

import csv
import io
import json
import system
import time
import ./warranty/contracts { Contract }
import ./warranty/costs { Claim }
import ./warranty/groups { Group, Name }
import ./warranty/sampling { Finding, Revision, Sample, Status, Verdict }
import ./warranty/warranty { Facts }
import ./warranty/shares { Cost }

pub data InvalidFile { file: Text, problem: Text }

pub InvalidFile is Shown {
  fn text(self) -> LogLine { system.unquoted_line("{@file}: {@problem}") }
}

data ClaimRow is csv.Csv { id: Name, market: Name, month: time.YearMonth, cost: Cost }
data SampleRow is csv.Csv { part: Name, market: Name, month: time.YearMonth, status: Status }
data VerdictRow is csv.Csv { part: Name, revision: Revision, finding: Finding }

pub fn read_contract(folder: Path) -> Contract {
  source = io.read("{folder}/contract.json")
  json.decode_strict<Contract>(source) catch e {
    fail InvalidFile { file: "contract.json", problem: "{e}" }
  }
}

pub fn read_facts(folder: Path) -> Facts {
  claims = read_rows<ClaimRow>(folder, "claims.csv").map(row => {
    Claim { id: row.id, group: Group { market: row.market, month: row.month }, cost: row.cost }
  })

  samples = read_rows<SampleRow>(folder, "samples.csv").map(row => {
    Sample {
      part: row.part,
      group: Group { market: row.market, month: row.month },
      status: row.status,
    }
  })

  verdicts = read_rows<VerdictRow>(folder, "verdicts.csv").map(row => {
    Verdict { part: row.part, revision: row.revision, finding: row.finding }
  })

  Facts { claims, samples, verdicts }
}

fn read_rows<T: csv.Csv + Owned>(folder: Path, name: Str) -> List<T> {
  text = io.read_text("{folder}/{name}")
  csv.decode<T>(text, ',', csv.RecordOptions { trim_cells: true }) catch e {
    fail InvalidFile { file: "{name}", problem: "{e}" }
  }
}
