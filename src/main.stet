// A small command that drives the library in warranty/.

import cli
import io
import ./inputs
import ./report
import ./warranty/settlements { Ledger }

// Settles warranty costs between a carmaker and its supplier.
type Command =
  | preview(folder: cli.File)  // print the next settlement without issuing it

Command is cli.Cli

fn preview(folder: Path) -> Text {
  next = Ledger.new().settle(inputs.read_contract(folder), inputs.read_facts(folder))
  "Preview of settlement {next.number}, not issued\n\n{report.describe(next)}"
}

fn main() -> u8 {
  command = cli.read<Command>("warranty") catch e { return cli.report(e) }
  output = match command {
    :preview(folder) => preview(folder.path())
  } catch e {
    return io.report(1, "warranty: {e}")
  }

  io.write_stdout(output) catch e { return io.report(3, "warranty: the output was lost: {e}") }
  0
}
