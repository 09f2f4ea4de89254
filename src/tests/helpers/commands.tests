// Runs the command on case/, and has the answers that the tests of several subjects expect.
import server/scenarios { CommandResult, run_command, write_file }
import ../../archive
import ../../warranty/shares { Money }
import ./files { add_row, change_file, text_of, throw_out_p3 }

pub const issue_first = "settle case --after 0 --billed 0"
pub const issue_second = "settle case --after 1 --billed 1225.25"

pub const first_report = """
  Group       Claims     Cost  Supplier  Carmaker  Supplier's share
  DE 2026-01       2   900.00    600.00    300.00  2/3 of its own samples
  DE 2026-02       1   400.00    100.00    300.00  1/4 of its own samples
  FR 2026-01       1   250.50    125.25    125.25  4/8 pooled by region and year
  US 2026-03       1  1000.00    400.00    600.00  40.00% fallback
  Total            5  2550.50   1225.25   1325.25

  Group       Note   Amount
  DE 2026-01  debit  600.00
  DE 2026-02  debit  100.00
  FR 2026-01  debit  125.25
  US 2026-03  debit  400.00

  The supplier pays 1225.25.

  """

pub fn refused(message: Str) -> CommandResult {
  CommandResult { exit_code: 1, stderr: "warranty: {message}\n" }
}

pub fn books_differ(
  after: Int,
  billed: Money,
  kept_number: Int,
  kept_billed: Money,
) -> CommandResult {
  refused(
    "your books end at settlement {after} with {billed} billed, but the settlements that are kept "
      + "end at settlement {kept_number} with {kept_billed} billed"
  )
}

pub fn unconfirmed(claims: Int, parts: Int, confirmed: Int) -> CommandResult {
  refused(
    "{claims + parts} dropped (claims: {claims}, parts: {parts}), but {confirmed} confirmed. "
      + "Run preview to list what's dropped, and confirm it with --dropped"
  )
}

pub fn unchanged_since(number: Int) -> CommandResult {
  CommandResult { stdout: "Nothing has changed since settlement {number}.\n" }
}

// Settles the case, and returns the report's first and last lines.
pub fn settle_in_brief(options: Str) -> Text {
  outcome = run_command("settle case {options}")
  expect outcome.exit_code == 0
  lines = outcome.stdout.lines()
  "{lines[0]}: {lines[lines.size - 1]}"
}

// Runs `explain`, and returns its lines from the table's first row on, with single spaces.
pub fn explained(arguments: Str = "") -> List<Text> {
  outcome = run_command("explain case {arguments}")
  expect outcome.exit_code == 0 and outcome.stderr.is_empty()
  outcome.stdout.lines()[3..].map(line => line.words().list().join(" "))
}

// Returns what `preview` lists as dropped, such as "claim C4".
pub fn previewed_drops() -> List<Text> {
  run_command("preview case").stdout.lines().filter_map(line => copy line.strip_prefix("Dropped "))
}

pub fn expect_bill(total: Str) {
  expect run_command("preview case").stdout.ends_with("The supplier pays {total}.\n")
}

// The commands that work out the next settlement, from today's files.
pub fn commands_for_next(settle: Str) -> List<Text> {
  [settle, "preview case", "portions case", "explain case"]
}

// Those commands, and any `others`, have to give this refusal and issue nothing.
pub fn expect_all_refuse(message: Str, others: [Text] = []) {
  issued = archive.last_number("case")
  for command in commands_for_next(if issued == 0 { issue_first } else { issue_second }) + others {
    expect run_command(command) == refused(message)
  }

  expect archive.last_number("case") == issued
}

pub fn settle_and_appeal() {
  expect run_command(issue_first) == CommandResult { stdout: "Settlement 1\n\n{first_report}" }
  throw_out_p3()
  change_file("verdicts.csv", "P5,", "P4,2,carmaker\nP5,")
}

pub fn settle_twice_with_p4_overturned() {
  expect run_command(issue_first).exit_code == 0
  add_row("verdicts.csv", "P4,2,carmaker")
  expect run_command(issue_second).stdout.ends_with("The supplier gets back 131.31.\n")
}

// Previews the case with one change to a file, and then takes the change back.
pub fn preview_changed(name: Str, from: Str, to: Str) -> CommandResult {
  original = text_of(name)
  change_file(name, from, to)
  outcome = run_command("preview case")
  write_file("case/{name}", original)
  outcome
}
