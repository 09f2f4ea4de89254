// Reads the contract and the facts from a case's folder.

import csv
import io
import json
import time
import ./invalid_file { InvalidFile }
import ./money_cells { CostCell, MoneyCell, decimal_places }
import ./warranty/contracts { Contract }
import ./warranty/costs { Claim }
import ./warranty/groups { Group, Name }
import ./warranty/sampling { Finding, Revision, Sample, Status, Verdict }
import ./warranty/warranty { Facts }

data ClaimRow is csv.Csv { id: Name, market: Name, month: time.YearMonth, cost: CostCell }
data SampleRow is csv.Csv { part: Name, market: Name, month: time.YearMonth, status: Status }
data VerdictRow is csv.Csv { part: Name, revision: Revision, finding: Finding }

pub fn read_contract(folder: Path) -> Contract {
  source = io.read("{folder}/contract.json")
  contract = json.decode_strict<Contract>(source) catch e {
    fail InvalidFile { file: "contract.json", problem: "{e}" }
  }

  for market, region in contract.markets {
    check_name("contract.json", "market", market)
    check_name("contract.json", "region", region)
  }

  contract
}

pub fn read_facts(folder: Path) -> Facts {
  claims = read_rows<ClaimRow>(folder, "claims.csv").map(row => {
    check_name("claims.csv", "id", row.id)
    check_name("claims.csv", "market", row.market)
    Claim {
      id: row.id,
      group: Group { market: row.market, month: row.month },
      cost: row.cost.amount,
    }
  })

  samples = read_rows<SampleRow>(folder, "samples.csv").map(row => {
    check_name("samples.csv", "part", row.part)
    check_name("samples.csv", "market", row.market)
    Sample {
      part: row.part,
      group: Group { market: row.market, month: row.month },
      status: row.status,
    }
  })

  verdicts = read_rows<VerdictRow>(folder, "verdicts.csv").map(row => {
    check_name("verdicts.csv", "part", row.part)
    Verdict { part: row.part, revision: row.revision, finding: row.finding }
  })

  Facts { claims, samples, verdicts }
}

// An unseen character at one end makes another name that looks the same. Name itself allows them,
// since settlements that were issued with such names have to open.
fn check_name(file: Str, kind: Str, name: Str) {
  for (verb, end) in [("begins", name.chars.first()), ("ends", name.last_bytes(4).chars.last())] {
    if end is some(char) and (char.is_space() or char is '\u{200b}' | '\u{feff}') {
      code = Int(char).hex(4).upper_ascii()
      fail InvalidFile { file, problem: "{kind} \"{name}\" {verb} with U+{code}" }
    }
  }
}

fn read_rows<T: csv.Csv + Owned>(folder: Path, name: Str) -> List<T> {
  text = io.read_text("{folder}/{name}")
  rows = csv.decode<T>(text, ',', csv.RecordOptions { trim_cells: true }) catch e {
    fail InvalidFile { file: name, problem: "{e}" }
  }

  if first_line_with_stray_text(text) is some(line) {
    fail InvalidFile {
      file: name,
      problem: "a cell has text under a blank heading, on line {line}",
    }
  }

  headings = csv.named_reader(text, ',').names
  last = (headings.last() else panic("the columns were found")).trim()
  if not rows.is_empty() and csv.column_names<T>().has(last) and may_stop_inside(last, text) {
    fail InvalidFile {
      file: name,
      problem: "the last {last} may have been cut short. If it's whole, end its line",
    }
  }

  rows
}

// Text under a blank heading may be the rest of a cell that was split at a comma, as in 1,250.50.
// That can't be so to the left of every named column, where row numbers go.
fn first_line_with_stray_text(text: Str) -> Int? {
  var reader = csv.named_reader(text, ',')
  first_named = try reader.names.find_where(name => not name.is_blank())
  var spare = List<Int>()
  for at, name in reader.names {
    if at > first_named and name.is_blank() { spare.push(at) }
  }

  while not spare.is_empty() and reader.next() {
    if spare.any(at => not reader.row[at].is_blank()) { return reader.line }
  }

  none
}

// Whether the text's very last characters are a cell of this column that could have had more.
fn may_stop_inside(column: Str, text: Str) -> Bool {
  match column {
    // Even a closing quote may be the first half of a doubled one.
    "id" | "part" | "market" | "revision" => not text.ends_with("\n")
    "cost" => text.cut_last(',').1 is some(cell)
      and MoneyCell.read(cell.trim_start()) is not none
      and decimal_places(cell) < 2
    else => false
  }
}
