// A small command that drives the library in warranty/.

import cli
import error
import io
import printf
import time
import ./archive
import ./inputs
import ./issuing
import ./money_cells { CostCell }
import ./report
import ./warranty/books { Books }
import ./warranty/drops
import ./warranty/explanations
import ./warranty/groups { Group, Name }
import ./warranty/notes
import ./warranty/warranty { Ledger, Settlement }

// A settlement that has been issued is never changed or replaced.
claim never uses files except [files.read, io.make_folders, io.save_new, io.sync]

// A settlement is only saved if it can be recorded after the ones that were read.
claim never uses io.save_new except [archive.add]

claim before archive.add(folder, issued) {
  last archive.read(from, _) returned history and from == folder and history.ledger.accepts(issued)
}

// Settles warranty costs between a carmaker and its supplier.
type Command =
  | preview(folder: cli.File, PreviewOptions)  // print the next settlement without issuing it
  | settle(folder: cli.File, SettleOptions)    // issue the next settlement, if anything has changed
  | show(folder: cli.File, number: Number)     // print a settlement that was issued
  // print the causes of a settlement's notes, or of the preview's
  | explain(folder: cli.File, number: Number?, ExplainOptions)
  | portions(folder: cli.File)  // print each claim's portions as CSV, for today's files

type Number = Int where it >= 1
type Count = Int where it >= 0

data PreviewOptions {
  after: Count?,      // check the last settlement that you sent out, as settle does
  billed: CostCell?,  // check what you've billed so far, as settle does
} where (after is none) == (billed is none), "give both --after and --billed, or neither"

data SettleOptions {
  after: Count,        // the last settlement that you sent out, or 0
  billed: CostCell,    // all the debit notes that you sent out, less all the credit notes
  dropped: Count = 0,  // how many claims and parts preview lists as dropped
}

data ExplainOptions {
  group: GroupName?,  // show each step of one group, such as "DE 2026-01"
}

data GroupName { group: Group }

GroupName is Shown {
  fn text(self) -> Text { "{@group}" }
}

GroupName is FromText {
  misfit = "must be a market and a month, such as \"DE 2026-01\""

  // A market may have spaces of its own.
  fn read(text: Str) -> GroupName? {
    (market, month) = text.cut_last(' ')
    GroupName {
      group: Group { market: try Name.of(market), month: try time.YearMonth.parse(try month) },
    }
  }
}

Command is cli.Cli
ExplainOptions is cli.Cli { group as "--group GROUP" }
PreviewOptions is cli.Cli { after as "--after N", billed as "--billed AMOUNT" }

SettleOptions is cli.Cli {
  after as "--after N", billed as "--billed AMOUNT", dropped as "--dropped K"
}

fn PreviewOptions.sent(self) -> Books? {
  Books { last_number: try @after, billed: (try @billed).amount }
}

fn SettleOptions.sent(self) -> Books { Books { last_number: @after, billed: @billed.amount } }

fn next_settlement(folder: Path, ledger: Ledger) -> Settlement {
  ledger.settle(inputs.read_contract(folder), inputs.read_facts(folder))
}

fn preview(folder: Path, options: PreviewOptions) -> Text {
  claim never uses files except [files.read]

  history = archive.read_all(folder)
  if options.sent() is some(sent) { history.ledger.check_books(sent) }

  next = next_settlement(folder, history.ledger)
  "Preview of settlement {next.number}, not issued\n\n{report.describe(next)}"
    + report.describe_drops(drops.between(history.latest, next))
}

fn settle(folder: Path, options: SettleOptions) -> Text {
  // It issues just what the library worked out, and only skips a settlement that has no notes.
  claim before archive.add(_, issued) { last Ledger.settle returned settled and settled == issued }
  claim if succeeds {
    archive.add returned _ or (last Ledger.settle returned settled and settled.notes.is_empty())
  }

  // What's issued follows on from the user's books, whatever settlements/ holds.
  claim before archive.add(_, issued) {
    issued.number == options.after + 1
      and options.billed.amount + notes.net_total(issued.notes)
        == issued.lines.sum(line => line.portions.supplier)
  }

  // It drops just as much as was confirmed, and no drop is left to be confirmed again.
  claim before archive.add(_, issued) {
    last archive.read returned history
      and (history.latest?.number else 0) == options.after
      and drops.count_between(history.latest, issued) == options.dropped
  }

  claim if succeeds and options.dropped > 0 { archive.add returned _ }

  // Every part and revision that it read is on record, so that losing one later is a drop. The
  // exception is a settlement of the form `lines_only`, which has no parts and no contract.
  claim if succeeds {
    archive.add returned _
      or (last archive.read returned history
        and history.latest is some(latest)
        and last Ledger.settle returned settled
        and (drops.lost_parts(settled.parts, latest.parts).is_empty()
          or (latest.parts.is_empty() and latest.contract is none)))
  }

  // A run whose number, amount and count are right only fails over its files or its facts.
  claim succeeds
    or archive.last_number failed _
    or archive.read failed _
    or next_settlement failed _
    or archive.add failed _
    or archive.sync failed _
    or (last archive.read returned history
      and (history.ledger.last_number != options.after
        or history.ledger.total_billed != options.billed.amount
        or (last Ledger.settle returned settled
          and drops.count_between(history.latest, settled) != options.dropped)))

  // A run that was killed may have left its settlement unsynced.
  claim if succeeds { archive.add returned _ or archive.sync returned _ }

  // The ledger is read before the facts, so that a slow run can't follow another's settlement with
  // older facts.
  claim before archive.read(_, _) {
    not inputs.read_contract called and not inputs.read_facts called
  }

  history = archive.read_all(folder)
  history.ledger.check_books(options.sent())

  next = next_settlement(folder, history.ledger)
  dropped = drops.between(history.latest, next)
  dropped.confirm(options.dropped) catch refusal {
    fail error.other("{refusal}. Run preview to list what's dropped, and confirm it with --dropped")
  }

  if not issuing.is_due(history, next, dropped) {
    archive.sync(folder)
    return "Nothing has changed since settlement {history.ledger.last_number}.\n"
  }

  archive.add(folder, next)
  describe_issued(next)
}

fn show(folder: Path, number: Number) -> Text {
  describe_issued(archive.read_issued(folder, number))
}

fn explain(folder: Path, number: Number?, group: Group?) -> Text {
  claim never uses files except [files.read]

  if number is some(issued) {
    (previous, settlement) = archive.read_with_previous(folder, issued)
    return describe_causes("Settlement", previous, settlement, group)
  }

  history = archive.read_all(folder)
  next = next_settlement(folder, history.ledger)
  describe_causes("Preview of settlement", history.latest, next, group)
}

fn describe_causes(title: Str, previous: Settlement?, next: Settlement, only: Group?) -> Text {
  // All that's proved of an explanation depends on this.
  proved require explanations.are_consecutive(previous, next)

  group = only else return "{title} {next.number} explained\n\n"
    + report.describe_explanation(explanations.between(previous, next))

  "{title} {next.number} explained for {printf.replace_control_chars(group.text())}\n\n"
    + report.describe_group(explanations.for_group(previous, next, group))
}

fn portions(folder: Path) -> Text {
  claim never uses files except [files.read]

  history = archive.read_all(folder)
  rows = history.ledger.portions(inputs.read_contract(folder), inputs.read_facts(folder))
  report.portions_csv(rows)
}

fn describe_issued(settlement: Settlement) -> Text {
  "Settlement {settlement.number}\n\n{report.describe(settlement)}"
}

fn main() -> u8 {
  command = cli.read<Command>("warranty") catch e { return cli.report(e) }
  output = match command {
    :preview(folder, options) => preview(folder.path(), options)
    :settle(folder, options) => settle(folder.path(), options)
    :show(folder, number) => show(folder.path(), number)
    :explain(folder, number, options) => explain(folder.path(), number, options.group?.group)
    :portions(folder) => portions(folder.path())
  } catch e {
    return io.report(1, "warranty: {e}")
  }

  io.write_stdout(output) catch e { return io.report(3, "warranty: the output was lost: {e}") }
  0
}
