// A user of the command, for tests that can't know its answers beforehand.
import server/scenarios { run_command }
import ../../warranty/shares { Money }

// Someone who keeps books from the reports alone, and never looks in settlements/.
pub data Clerk { sent: Int = 0, billed: Money = 0 }

// Returns the exit code. Whatever is issued has to follow on from the books.
pub fn Clerk.settle(edit self, options: Str = "") -> Int {
  outcome = run_command("settle case --after {@sent} --billed {@billed} {options}")
  if not outcome.stdout.starts_with("Settlement") { return outcome.exit_code }

  @sent += 1
  expect outcome.stdout.starts_with("Settlement {@sent}\n")

  var owed: Money? = none
  for line in outcome.stdout.lines() {
    match line.words().list() {
      ["Total", _, _, supplier, _] => owed = amount(supplier)
      [_, _, "debit", debit] => @billed += amount(debit)
      [_, _, "credit", credit] => @billed -= amount(credit)
      else => {}
    }
  }

  expect @billed == owed
  outcome.exit_code
}

fn amount(text: Str) -> Money { Money.read(text) else panic("that isn't an amount") }
