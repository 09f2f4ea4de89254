// Keeps the settlements that were issued, as settlements/1.json and so on in a case's folder.

import file_details
import io
import json
import ./invalid_file { InvalidFile }
import ./warranty/explanations
import ./warranty/forms { Form }
import ./warranty/warranty { Ledger, Settlement }

// `latest` and `latest_form` are none if nothing has been issued.
pub data History { ledger: Ledger, latest: Settlement?, latest_form: Form? }

pub data AlreadyIssued { number: Int }

pub AlreadyIssued is Shown {
  fn text(self) -> LogLine {
    "another run has just issued settlement {@number}, so this one issued nothing"
  }
}

pub data NotIssued { number: Int }

pub NotIssued is Shown {
  fn text(self) -> LogLine { "settlement {@number} hasn't been issued" }
}

// Returns the highest number that was issued, or 0 if there's none.
pub fn last_number(folder: Path) -> Int {
  path: Path = "{folder}/settlements"
  names = io.list_names(path) catch e {
    // A link that leads nowhere is missing too, but its settlements may be on an unmounted disk.
    if e.reason is :missing and not is_link(path) { return 0 }
    fail e
  }

  names.filter_map(name => (try name.strip_suffix(".json")).to_int()).max() else 0
}

// Reads and checks all the settlements that were issued.
pub fn read_all(folder: Path) -> History { read(folder, last_number(folder)) }

// Reads and checks the settlements up to `number`, and returns that one.
pub fn read_issued(folder: Path, number: Int) -> Settlement {
  require number >= 1

  // A folder that can't be listed may still have files that can be read.
  check_issued(folder, number) catch io.Error(_) {}
  read(folder, number).latest else panic("at least one was read")
}

// Like `read_issued`, but returns the one before it too, if any, and refuses a folder that can't be
// listed.
pub fn read_with_previous(folder: Path, number: Int) -> (Settlement?, Settlement) {
  require number >= 1
  claim if succeeds {
    result.1.number == number and (result.0?.number else 0) == number - 1
  }

  claim if succeeds { explanations.are_consecutive(result.0, result.1) }

  check_issued(folder, number)

  var history = read(folder, number - 1)
  (settlement, _) = read_one(folder, number)
  history.ledger.record(settlement)
  (history.latest, settlement)
}

fn check_issued(folder: Path, number: Int) {
  if number > last_number(folder) { fail NotIssued { number } }
}

// Reads and checks the settlements up to `last`. Only the latest is kept, since each lists every
// claim.
fn read(folder: Path, last: Int) -> History {
  claim if succeeds { result.ledger.last_number == max(last, 0) }
  claim if succeeds { (result.latest?.number else 0) == result.ledger.last_number }
  claim if succeeds and result.latest is some(latest) {
    result.ledger.has_billed(latest.lines) and latest.is_sound()
  }

  claim if succeeds and result.latest is some(latest) {
    result.latest_form is some(form) and form.fits(latest)
  }

  claim if succeeds and result.latest is none { result.ledger.has_billed([]) }

  var history = History { ledger: Ledger.new(), latest: none, latest_form: none }
  for number in 1..=last {
    (settlement, form) = read_one(folder, number)
    history.ledger.record(settlement)
    history.latest = settlement
    history.latest_form = form
  }

  history
}

fn read_one(folder: Path, number: Int) -> (Settlement, Form) {
  source = io.read(path_of(folder, number))
  {
    settlement = decode(source)
    form = forms.of_saved(settlement, source)
    (settlement, form)
  } catch e {
    fail InvalidFile { file: "settlements/{number}.json", problem: "{e}" }
  }
}

pub fn add(folder: Path, settlement: Settlement) {
  claim before io.save_new(path, contents, _) {
    path == path_of(folder, settlement.number) and contents == encode(settlement).bytes
  }

  claim if succeeds { io.save_new returned _ }

  io.make_folders("{folder}/settlements")
  io.save_new(
    path_of(folder, settlement.number),
    encode(settlement),
  ) catch io.Error { reason: :exists, .. } {
    fail AlreadyIssued { number: settlement.number }
  }
}

// Makes sure that what's there survives a power loss, even if the run that added it was killed.
pub fn sync(folder: Path) { io.sync("{folder}/settlements") }

fn is_link(path: Path) -> Bool { file_details.metadata(path, false)?.kind == :link }

fn path_of(folder: Path, number: Int) -> Path { "{folder}/settlements/{number}.json" }

fn encode(settlement: Settlement) -> Text {
  // A file that didn't read back as it was written would block its case for good.
  claim decode(result) == settlement

  json.pretty(json.encode(settlement)) + "\n"
}

fn decode(source: [u8]) -> Settlement { json.decode_saved<Settlement>(source) }
