// Reads the contract and the facts from a case's folder.

import csv
import io
import json
import system
import time
import ./warranty/contracts { Contract }
import ./warranty/costs { Claim }
import ./warranty/groups { Group, Name }
import ./warranty/sampling { Finding, Revision, Sample, Status, Verdict }
import ./warranty/warranty { Facts }
import ./warranty/shares { Money }

pub data InvalidFile { file: Text, problem: Text }

pub InvalidFile is Shown {
  fn text(self) -> LogLine { system.unquoted_line("{@file}: {@problem}") }
}

// Money's own reader drops extra zeros, so it takes 1.500 for 1.50 where 1500 may have been meant.
pub data MoneyCell { amount: Money }

pub MoneyCell is Shown {
  fn text(self) -> Text { "{@amount}" }
}

pub MoneyCell is FromText {
  misfit = "must be a number with at most 2 decimal places"

  fn read(text: Str) -> MoneyCell? {
    has_exponent = text.has('e') or text.has('E')
    if has_exponent or decimal_places(text) > 2 { return none }
    MoneyCell { amount: try Money.read(text) }
  }
}

fn decimal_places(number: Str) -> Int { number.cut('.').1?.size else 0 }

pub type CostCell = MoneyCell where it.amount >= 0, "must be at least 0"

data ClaimRow is csv.Csv { id: Name, market: Name, month: time.YearMonth, cost: CostCell }
data SampleRow is csv.Csv { part: Name, market: Name, month: time.YearMonth, status: Status }
data VerdictRow is csv.Csv { part: Name, revision: Revision, finding: Finding }

pub fn read_contract(folder: Path) -> Contract {
  source = io.read("{folder}/contract.json")
  json.decode_strict<Contract>(source) catch e {
    fail InvalidFile { file: "contract.json", problem: "{e}" }
  }
}

pub fn read_facts(folder: Path) -> Facts {
  claims = read_claim_rows(folder).map(row => {
    Claim {
      id: row.id,
      group: Group { market: row.market, month: row.month },
      cost: row.cost.amount,
    }
  })

  samples = read_rows<SampleRow>(folder, "samples.csv").map(row => {
    Sample {
      part: row.part,
      group: Group { market: row.market, month: row.month },
      status: row.status,
    }
  })

  verdicts = read_rows<VerdictRow>(folder, "verdicts.csv").map(row => {
    Verdict { part: row.part, revision: row.revision, finding: row.finding }
  })

  Facts { claims, samples, verdicts }
}

fn read_claim_rows(folder: Path) -> List<ClaimRow> {
  text = io.read_text("{folder}/claims.csv")
  rows = decode_rows<ClaimRow>("claims.csv", text)
  if may_stop_inside_cost(text) {
    fail InvalidFile {
      file: "claims.csv",
      problem: "the last cost may have been cut short. If it's whole, end its line",
    }
  }

  rows
}

// Whether the text's very last characters are a cost that could have had more digits.
fn may_stop_inside_cost(text: Str) -> Bool {
  reader = csv.named_reader(text, ',')
  (_, some(last_cell)) = text.cut_last(',') else return false
  reader.names.last()?.trim() == "cost"
    and MoneyCell.read(last_cell.trim_start()) is not none
    and decimal_places(last_cell) < 2
}

fn read_rows<T: csv.Csv + Owned>(folder: Path, name: Str) -> List<T> {
  decode_rows<T>(name, io.read_text("{folder}/{name}"))
}

fn decode_rows<T: csv.Csv + Owned>(name: Str, text: Str) -> List<T> {
  csv.decode<T>(text, ',', csv.RecordOptions { trim_cells: true }) catch e {
    fail InvalidFile { file: "{name}", problem: "{e}" }
  }
}
