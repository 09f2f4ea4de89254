// Lays out a settlement and its explanation for people to read, and its portions as CSV.

import printf
import unicode
import ./warranty/changes { PartChange }
import ./warranty/claim_portions { ClaimPortions }
import ./warranty/costs { Line }
import ./warranty/drops { Drops }
import ./warranty/explanations { Cause, Explanation, GroupExplanation, Stage }
import ./warranty/notes { Note }
import ./warranty/pooling { Basis }
import ./warranty/sampling { State }
import ./warranty/warranty { Settlement }

pub fn describe(settlement: Settlement) -> Text {
  "{describe_lines(settlement.lines)}\n{describe_notes(settlement.notes)}"
}

pub fn describe_drops(dropped: Drops) -> Text {
  if dropped.count() == 0 { return "" }

  var text = "\n"
  for id in dropped.claims {
    text.add("Dropped claim {printf.replace_control_chars(id)}\n")
  }

  for id in dropped.parts {
    text.add("Dropped part {printf.replace_control_chars(id)}\n")
  }

  text
}

pub fn describe_explanation(explanation: Explanation) -> Text {
  causes = explanation.causes
  groups = explanation.groups
  var rows: List<List<Text>> = [row("Group", causes.map(cause => "{heading(cause)}"), "Note")]
  for each in groups {
    rows.push(row("{each.group}", causes.map(cause => "{each.amount(cause)}"), "{each.total()}"))
  }

  totals = causes.map(cause => "{groups.sum(each => each.amount(cause))}")
  rows.push(row("Total", totals, "{groups.sum(each => each.total())}"))
  unicode.format_table(rows, [:left, :right, :right, :right, :right, :right])
    + describe_changes(explanation.parts)
}

pub fn describe_group(explanation: GroupExplanation) -> Text {
  breakdown = explanation.breakdown
  var rows: List<List<Text>> = [
    ["Step", "Cost", "Supplier", "Share"],
    stage_row("Before", breakdown.before),
  ]
  for step in breakdown.steps { rows.push(stage_row(heading(step.cause), step.after)) }

  unicode.format_table(rows, [:left, :right, :right]) + describe_changes(explanation.parts)
}

fn stage_row(name: Str, stage: Stage) -> List<Text> {
  var cells: List<Text> = ["{name}", "{stage.cost}", "{stage.supplier}"]
  if stage.basis is some(basis) { cells.push(describe_basis(basis)) }
  cells
}

fn describe_changes(changed: [PartChange]) -> Text {
  if changed.is_empty() { return "" }

  var text = "\n"
  for part in changed {
    line = "Part {part.id}: {describe_state(part.before)} -> {describe_state(part.after)}"
    text.add("{printf.replace_control_chars(line)}\n")
  }

  text
}

fn describe_state(state: State?) -> Text {
  present = state else return "absent"
  match present.outcome {
    :thrown_out => "{present.group} thrown_out"
    :pending => "{present.group} pending"
    :found(finding) => "{present.group} {finding}"
  }
}

fn row(first: Str, middle: [Text], last: Str) -> List<Text> { ["{first}"] + middle + ["{last}"] }

table heading(cause: Cause) -> Str {
  :claims   => "Claims"
  :samples  => "Samples"
  :verdicts => "Verdicts"
  :contract => "Contract"
  :share    => "Share"
}

fn describe_lines(lines: [Line]) -> Text {
  var rows: List<List<Text>> = [
    ["Group", "Claims", "Cost", "Supplier", "Carmaker", "Supplier's share"],
  ]
  for line in lines {
    rows.push([
      "{line.group}",
      "{line.claims.size}",
      "{line.cost}",
      "{line.portions.supplier}",
      "{line.portions.carmaker}",
      describe_basis(line.basis),
    ])
  }

  rows.push([
    "Total",
    "{lines.sum(line => line.claims.size)}",
    "{lines.sum(line => line.cost)}",
    "{lines.sum(line => line.portions.supplier)}",
    "{lines.sum(line => line.portions.carmaker)}",
  ])
  unicode.format_table(rows, [:left, :right, :right, :right, :right])
}

fn describe_basis(basis: Basis) -> Text {
  match basis {
    :own(tally) => "{tally.supplier_faults}/{tally.valid} of its own samples"
    :pooled(step, tally) =>
      "{tally.supplier_faults}/{tally.valid} pooled by {step.area} and {step.period}"
    :fallback(percent) => "{percent}% fallback"
  }
}

fn describe_notes(issued: [Note]) -> Text {
  if issued.is_empty() { return "There are no debit or credit notes.\n" }

  var rows: List<List<Text>> = [["Group", "Note", "Amount"]]
  for note in issued { rows.push(["{note.group}", "{note.kind}", "{note.amount}"]) }

  net = issued.sum(note => note.change())
  outcome = if net < 0 { "gets back" } else { "pays" }
  "{unicode.format_table(rows, [:left, :left, :right])}\nThe supplier {outcome} {net.abs()}.\n"
}

pub fn portions_csv(listed: [ClaimPortions]) -> Text {
  var text = "id,market,month,cost,supplier,carmaker\n"
  for each in listed {
    text.add("{csv_cell(each.id)},{csv_cell(each.group.market)},{each.group.month},")
    text.add("{each.cost},{each.portions.supplier},{each.portions.carmaker}\n")
  }

  text
}

const needs_quotes = ascii_set(",\"\r\n")

// Only a name can need quotes. Passing every cell through csv.Writer makes `portions` slower.
fn csv_cell(name: Str) -> Text {
  if name.find_in(needs_quotes) is none { return name }
  "\"{name.replace(`"`, `""`)}\""
}
