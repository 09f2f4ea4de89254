import system { FakeDisk }
import ./warranty/shares { Cost, Money }

const example = embed "../example/"

fn disk_with_example() -> FakeDisk {
  var disk = FakeDisk.new()
  for (name, contents) in example { disk.files["case/{name}"] = copy contents }
  disk
}

with Fs, Disk, FileInfo, FileControl = disk_with_example()

// Returns none if the file is refused.
fn read_with(name: Str, contents: [u8]) -> Facts? {
  Fs.files["case/{name}"] = copy contents
  read_facts("case") catch InvalidFile(_) { return none }
}

fn read_cost(cell: Str) -> Cost? {
  facts = try read_with("claims.csv", "id,market,month,cost\nC1,DE,2026-01,\"{cell}\"\n")
  facts.claims[0].cost
}

table Custom | thousands: Str | mark: Str {
  plain      | ""             | "."
  english    | ","            | "."
  german     | "."            | ","
  french     | " "            | ","
  swiss      | "'"            | "."
}

test "however a cost is written, it's read as what was meant or refused" (
  digits: u16,
  has_cents: Bool,
) {
  custom = each(Custom.all)
  meant = Money.units(Int(digits) * each(1, 10, 100, 1000, 10_000, 100_000))
  whole = (meant.units / 100).with_commas().replace(",", custom.thousands)
  cents = (meant.units % 100).zero_pad(2)
  shown = if has_cents { cents[..] } else { cents.trim_suffix("0").trim_suffix("0") }
  cell = if shown.is_empty() { whole } else { "{whole}{custom.mark}{shown}" }

  cost = read_cost(cell)
  expect cost == meant or (cost is none and custom is not :plain)
}

test "a cost that a spreadsheet has rounded to an exponent is refused" {
  expect read_cost(each("1.23457E+11", "1.2E+06", "1e3")) is none
}

// A cut between two rows can't be told from a shorter file, so the rows before it are still read.
fn expect_only_whole_rows(name: Str, text: Str) {
  whole = read_with(name, text) else panic("the whole file should be read")
  for size in 0..text.size {
    facts = read_with(name, text.bytes[..size]) else continue
    expect facts.claims == whole.claims.first_items(facts.claims.size)
    expect facts.samples == whole.samples.first_items(facts.samples.size)
    expect facts.verdicts == whole.verdicts.first_items(facts.verdicts.size)
  }
}

test "wherever a file is cut short, a row that's read is a whole one" {
  name = each("claims.csv", "samples.csv", "verdicts.csv")
  text =
    io.read_text("case/{name}").replace("\n", each("\n", "\r\n")).replace(",", each(",", " , "))
  expect_only_whole_rows(name, text)
}

// A file of one row. A cut can leave a valid cell of each of its names and numbers.
table Sheet | file: Str      | header: Str                | row: Str {
  claims    | "claims.csv"   | "id,market,month,cost"     | "C12,DE2,2026-11,1250.55"
  samples   | "samples.csv"  | "part,market,month,status" | "P10,DE2,2026-11,thrown_out"
  verdicts  | "verdicts.csv" | "part,revision,finding"    | "P10,20260315,carmaker"
}

// Returns the line with its cells in the order of their ranks.
fn arrange(line: Str, ranks: [u8; 4]) -> Text {
  cells = line.split(',').list()
  List.filled_by(cells.size, at => at).sorted_by(at => ranks[at]).map(at => cells[at]).join(",")
}

test "whatever the order of a file's columns, no cell is read in part" (ranks: [u8; 4]) {
  sheet = each(Sheet.all)
  text = "{arrange(sheet.header, ranks)}\n{arrange(sheet.row, ranks)}\n"
  expect_only_whole_rows(sheet.file, text.replace("\n", each("\n", "\r\n", " \n")))
}

test "a name isn't read in part if it's cut at a quote of its own" {
  expect_only_whole_rows("verdicts.csv", "revision,finding,part\n1,supplier,\"P1\"\"0\"\n")
}

test "a file needs no final line break after its header, a month, a word or an ignored cell" {
  (name, text) = each(
    ("claims.csv", "market,month,cost,id"),
    ("claims.csv", "id,market,cost,month\nC1,DE,500,2026-01"),
    ("claims.csv", "id,market,month,cost,part\nC1,DE,2026-01,500,P1"),
    ("samples.csv", "part,market,month,status\nP1,DE,2026-01,accepted"),
    ("verdicts.csv", "part,revision,finding,id\nP1,1,supplier,17"),
  )

  facts = read_with(name, text)
  expect facts is not none and facts == read_with(name, "{text}\n")
}

test "a file needs no final line break if its last cost is plainly whole" {
  text = each(
    "id,market,month,cost\nC1,DE,2026-01,500.00",
    "id,market,month,cost\nC1,DE,2026-01,\"500\"",
    "cost,id,market,month,dealer\n500,C1,DE,2026-01,17",
  )

  expect read_with("claims.csv", text)?.claims.map(each => each.cost.units) == [50_000]
}

test "a comma that splits any cell is refused, however many spare columns a file has" (
  ranks: [u8; 4],
) {
  sheet = each(Sheet.all)
  spare = ",".repeat(each(0..3))
  header = "{arrange(sheet.header, ranks)},{spare}"
  row = arrange(sheet.row, ranks)
  expect read_with(sheet.file, "{header}\n{row},{spare}\n") is not none
  for at in 1..row.size {
    if row[at - 1] == ',' or row[at] == ',' { continue }
    split = "{row.first_bytes(at)},{row.last_bytes(row.size - at)}"
    expect read_with(sheet.file, "{header}\n{split}{spare}\n") is none
  }
}

data ExtraColumn { position: u8, is_named: Bool, has_text: Bool }

test "an extra column is ignored, unless it has text and no name and follows a named one" (
  extras: List<ExtraColumn>,
) {
  sheet = each(Sheet.all)
  plain = read_with(sheet.file, "{sheet.header}\n{sheet.row}\n")
  var header = sheet.header.split(',').map(name => "{name}")
  var row = sheet.row.split(',').map(cell => "{cell}")
  for number, extra in extras {
    at = extra.position % (header.size + 1)
    padding = " ".repeat(number)
    header.insert(at, if extra.is_named { "extra {number}" } else { padding })
    row.insert(at, if extra.has_text { "7" } else { padding })
  }

  has_stray_text = List.filled_by(header.size, at => at).any(at => {
    header[at].trim() == "" and row[at] == "7" and header[..at].any(name => name.trim() != "")
  })

  facts = read_with(sheet.file, "{header.join(",")}\n{row.join(",")}\n")
  expect facts == if has_stray_text { none } else { plain }
}

// Every place in a case's files that has a name, which stands where the * is.
table Slot       | file: Str       | kind: Str | text: Str {
  claim_id       | "claims.csv"    | "id"      | "id,market,month,cost\n*,DE,2026-01,1\n"
  claim_market   | "claims.csv"    | "market"  | "id,market,month,cost\nC1,*,2026-01,1\n"
  sample_part    | "samples.csv"   | "part"    | "part,market,month,status\n*,DE,2026-01,accepted\n"
  sample_market  | "samples.csv"   | "market"  | "part,market,month,status\nP,*,2026-01,accepted\n"
  verdict_part   | "verdicts.csv"  | "part"    | "part,revision,finding\n*,1,supplier\n"
  covered_market | "contract.json" | "market"  | `{"min_samples":1,"markets":{*:"E"},"pooling":[]}`
  region         | "contract.json" | "region"  | `{"min_samples":1,"markets":{"D":*},"pooling":[]}`
}

// Returns none if the name is accepted there.
fn Slot.problem_with(self, name: Str) -> Text? {
  quoted = if @file == "contract.json" { json.quote(name) } else { "\"{name.replace(`"`, `""`)}\"" }

  Fs.files["case/{@file}"] = copy @text.replace("*", quoted).bytes
  _ = (read_contract("case"), read_facts("case")) catch InvalidFile(refusal) {
    expect refusal.file == @file
    return refusal.problem
  }

  none
}

// Unicode's White_Space characters, and the two of no width.
const unseen_characters = "\t\n\u{b}\u{c}\r \u{85}\u{a0}\u{1680}\u{2000}\u{2001}\u{2002}\u{2003}"
  + "\u{2004}\u{2005}\u{2006}\u{2007}\u{2008}\u{2009}\u{200a}\u{2028}\u{2029}\u{202f}\u{205f}"
  + "\u{3000}\u{200b}\u{feff}"

fn Slot.expect_rule_for(self, char: Char) {
  is_trimmed = @file != "contract.json" and char is ' ' | '\t'
  is_refused = unseen_characters.char_list().has(char) and not is_trimmed
  code = "U+{Int(char).hex(4).upper_ascii()}"
  for (name, verb) in [("{char}Aé", "begins"), ("Aé{char}", "ends")] {
    expect @problem_with(name)
      == if is_refused { "{@kind} \"{name}\" {verb} with {code}" } else { none }
  }

  expect @problem_with("A{char}é") is none
}

test "no name in any file begins or ends with an unseen character, and no other is refused" (
  other: Char,
) {
  slot = each(Slot.all)
  for char in unseen_characters.char_list() + ['\u{200c}', '\u{180e}', '\u{1f}', other] {
    slot.expect_rule_for(char)
  }
}

test "of several such names, the first row's id is refused, whatever the order of the columns" {
  Fs.files["case/claims.csv"] =
    copy "market,id,month,cost\nDE\u{a0},C1\u{200b},2026-01,1\nDE,\u{a0}C2,2026-01,1\n".bytes
  Fs.files["case/samples.csv"] = []
  expect read_facts("case") fails InvalidFile {
    file: "claims.csv",
    problem: "id \"C1\u{200b}\" ends with U+200B",
  }
}
