// Reads and changes the files in case/. A `name` is a file's path inside that folder.
import io
import json
import server/scenarios { read_file, write_file }
import ../../warranty/warranty { Settlement }

pub fn text_of(name: Str) -> Text { read_file("case/{name}") else panic("the file should exist") }

pub fn change_file(name: Str, from: Str, to: Str) {
  text = text_of(name)
  expect text.contains(from)
  write_file("case/{name}", text.replace(from, to))
}

pub fn add_row(name: Str, row: Str) { io.append_lines("case/{name}", "{row}\n") }

// Removes every row whose first cells are these.
pub fn remove_rows(name: Str, cells: Str) {
  rows = text_of(name).lines().filter(row => not row.starts_with("{cells},"))
  write_file("case/{name}", rows.join("\n") + "\n")
}

pub fn throw_out_p3() {
  change_file("samples.csv", "P3,DE,2026-01,accepted", "P3,DE,2026-01,thrown_out")
}

// Tampers with a settlement that was issued.
pub fn edit_settlement(number: Int, change: fn(edit Settlement)) {
  var settlement = json.decode_saved<Settlement>(text_of("settlements/{number}.json"))
  change(edit settlement)
  write_file("case/settlements/{number}.json", json.encode(settlement))
}

pub fn add_claim_and_renegotiate() {
  add_row("claims.csv", "C6,DE,2026-01,100.01")
  change_file("contract.json", `"min_samples": 3`, `"min_samples": 5`)
  change_file("contract.json", `"fallback_percent": 40`, `"fallback_percent": 50`)
}
