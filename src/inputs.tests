import system { FakeDisk }
import ./warranty/shares { Cost }

const example = embed "../example/"

fn disk_with_example() -> FakeDisk {
  var disk = FakeDisk.new()
  for (name, contents) in example { disk.files["case/{name}"] = copy contents }
  disk
}

with Fs, Disk, FileInfo, FileControl = disk_with_example()

// Returns none if the file is refused.
fn read_with(name: Str, contents: [u8]) -> Facts? {
  Fs.files["case/{name}"] = copy contents
  read_facts("case") catch InvalidFile(_) { return none }
}

fn read_cost(cell: Str) -> Cost? {
  facts = try read_with("claims.csv", "id,market,month,cost\nC1,DE,2026-01,\"{cell}\"\n")
  facts.claims[0].cost
}

table Custom | thousands: Str | mark: Str {
  plain      | ""             | "."
  english    | ","            | "."
  german     | "."            | ","
  french     | " "            | ","
  swiss      | "'"            | "."
}

test "however a cost is written, it's read as what was meant or refused" (
  digits: u16,
  has_cents: Bool,
) {
  custom = each(Custom.all)
  meant = Money.units(Int(digits) * each(1, 10, 100, 1000, 10_000, 100_000))
  whole = (meant.units / 100).with_commas().replace(",", custom.thousands)
  cents = (meant.units % 100).zero_pad(2)
  shown = if has_cents { cents[..] } else { cents.trim_suffix("0").trim_suffix("0") }
  cell = if shown.is_empty() { whole } else { "{whole}{custom.mark}{shown}" }

  cost = read_cost(cell)
  expect cost == meant or (cost is none and custom is not :plain)
}

test "a cost that a spreadsheet has rounded to an exponent is refused" {
  expect read_cost(each("1.23457E+11", "1.2E+06", "1e3")) is none
}

// A cut between two rows can't be told from a shorter file, so the rows before it are still read.
test "wherever a file is cut short, a row that's read is a whole one" {
  whole = read_facts("case")
  name = each("claims.csv", "samples.csv", "verdicts.csv")
  text =
    io.read_text("case/{name}").replace("\n", each("\n", "\r\n")).replace(",", each(",", " , "))
  for size in 0..text.size {
    facts = read_with(name, text.bytes[..size]) else continue
    expect facts.claims == whole.claims.first_items(facts.claims.size)
    expect facts.samples == whole.samples.first_items(facts.samples.size)
    expect facts.verdicts == whole.verdicts.first_items(facts.verdicts.size)
  }
}

test "a file needs no final line break if its last cost is plainly whole" {
  text = each(
    "id,market,month,cost\nC1,DE,2026-01,500.00",
    "id,market,month,cost\nC1,DE,2026-01,\"500\"",
    "cost,id,market,month,dealer\n500,C1,DE,2026-01,17",
  )

  expect read_with("claims.csv", text)?.claims.map(each => each.cost.units) == [50_000]
}
