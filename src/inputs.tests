import system { FakeDisk }
import ./warranty/shares { Cost }

const example = embed "../example/"

fn disk_with_example() -> FakeDisk {
  var disk = FakeDisk.new()
  for (name, contents) in example { disk.files["case/{name}"] = copy contents }
  disk
}

with Fs, Disk, FileInfo, FileControl = disk_with_example()

// Returns none if the file is refused.
fn read_with(name: Str, contents: [u8]) -> Facts? {
  Fs.files["case/{name}"] = copy contents
  read_facts("case") catch InvalidFile(_) { return none }
}

fn read_cost(cell: Str) -> Cost? {
  facts = try read_with("claims.csv", "id,market,month,cost\nC1,DE,2026-01,\"{cell}\"\n")
  facts.claims[0].cost
}

table Custom | thousands: Str | mark: Str {
  plain      | ""             | "."
  english    | ","            | "."
  german     | "."            | ","
  french     | " "            | ","
  swiss      | "'"            | "."
}

test "however a cost is written, it's read as what was meant or refused" (
  digits: u16,
  has_cents: Bool,
) {
  custom = each(Custom.all)
  meant = Money.units(Int(digits) * each(1, 10, 100, 1000, 10_000, 100_000))
  whole = (meant.units / 100).with_commas().replace(",", custom.thousands)
  cents = (meant.units % 100).zero_pad(2)
  shown = if has_cents { cents[..] } else { cents.trim_suffix("0").trim_suffix("0") }
  cell = if shown.is_empty() { whole } else { "{whole}{custom.mark}{shown}" }

  cost = read_cost(cell)
  expect cost == meant or (cost is none and custom is not :plain)
}

test "a cost that a spreadsheet has rounded to an exponent is refused" {
  expect read_cost(each("1.23457E+11", "1.2E+06", "1e3")) is none
}
