// Which changes are issued even though they move no money, and which aren't.
import server/scenarios { run_command }
import ../main { with_example }
import ../warranty/sampling { Finding, Status }
import ./helpers/clerk { Clerk }
import ./helpers/commands {
  explained, issue_first, issue_second, previewed_drops, settle_in_brief, unchanged_since,
  unconfirmed,
}
import ./helpers/exports { Export, Place, Returned }
import ./helpers/files { add_row, change_file, remove_rows }

test "a change that moves no money is still put on record" with scenarios {
  with_example(() => {
    expect run_command(issue_first).exit_code == 0
    change_file("claims.csv", "C1", "C9")
    report = run_command("{issue_second} --dropped 1").stdout
    expect report.starts_with("Settlement 2\n")
      and report.ends_with("There are no debit or credit notes.\n")
  })
}

test "a drop that changes no line is issued, so that it's confirmed only once" with scenarios {
  with_example(() => {
    add_row("samples.csv", "P9,US,2026-03,accepted")
    expect run_command(issue_first).exit_code == 0
    remove_rows("samples.csv", "P9")
    expect run_command(issue_second) == unconfirmed(0, 1, 0)
    expect settle_in_brief("--after 1 --billed 1225.25 --dropped 1")
      == "Settlement 2: There are no debit or credit notes."
    expect run_command("settle case --after 2 --billed 1225.25") == unchanged_since(2)
  })
}

test "two appeals that cancel are kept, so that losing one is a drop" with scenarios {
  with_example(() => {
    expect run_command(issue_first).exit_code == 0
    add_row("verdicts.csv", "P1,2,carmaker\nP3,2,supplier")
    expect settle_in_brief("--after 1 --billed 1225.25")
      == "Settlement 2: There are no debit or credit notes."
    expect explained("2")[1..] == [
      "",
      "Part P1: DE 2026-01 supplier -> DE 2026-01 carmaker",
      "Part P3: DE 2026-01 carmaker -> DE 2026-01 supplier",
    ]

    remove_rows("verdicts.csv", "P3,2")
    expect run_command("preview case").stdout.ends_with(".\n\nDropped part P3\n")
    expect run_command("settle case --after 2 --billed 1225.25") == unconfirmed(0, 1, 0)
    expect settle_in_brief("--after 2 --billed 1225.25 --dropped 1")
      == "Settlement 3: The supplier gets back 331.31."
  })
}

test "a new part or revision that changes no line is issued, but a new contract isn't"
    with scenarios {
  with_example(() => {
    expect run_command(issue_first).exit_code == 0
    change_file("contract.json", `"US":`, `"CA": "America", "US":`)
    expect run_command(issue_second) == unchanged_since(1)

    add_row("samples.csv", "P9,US,2026-03,accepted")
    expect settle_in_brief("--after 1 --billed 1225.25")
      == "Settlement 2: There are no debit or credit notes."

    add_row("verdicts.csv", "P1,2,supplier")
    expect settle_in_brief("--after 2 --billed 1225.25")
      == "Settlement 3: There are no debit or credit notes."
    expect run_command("settle case --after 3 --billed 1225.25") == unchanged_since(3)
  })
}

test "new costs that keep their group's total aren't issued, though the portions change"
    with scenarios {
  with_example(() => {
    expect run_command(issue_first).exit_code == 0
    change_file("claims.csv", "C1,DE,2026-01,500.00", "C1,DE,2026-01,100.00")
    change_file("claims.csv", "C2,DE,2026-01,400.00", "C2,DE,2026-01,800.00")
    expect run_command(issue_second) == unchanged_since(1)
    expect run_command("portions case").stdout.lines()[1] == "C1,DE,2026-01,100.00,66.67,33.33"
  })
}

// Returns the part's highest revision and its state.
fn Returned.summary(self) -> (Int?, Place, Text) {
  highest = @findings.find_last_where(finding => finding is not none)
  standing = @findings.filter_map(finding => finding).last()?.name else "pending"
  (highest, @place, if @status is :thrown_out { "thrown_out" } else { "{standing}" })
}

type Amendment =
  | place(Place)
  | status(Status)
  | finding(revision: u8, Finding?)
  | replaced(Returned?)

fn Export.amend_first_part(edit self, amendment: Amendment) {
  if amendment is :replaced(other) { @parts[0] = other }

  edit part = @parts[0] else return
  match amendment {
    :place(place) => part.place = place
    :status(status) => part.status = status
    :finding(revision, finding) => part.findings[revision % 3] = finding
    :replaced(_) => {}
  }
}

test "whatever news a part has is issued, and losing what settle has read is a drop" (
  earlier: Export,
  amendment: Amendment,
  later: Export,
) with scenarios {
  with_example(() => {
    // No group has enough samples, so no line changes.
    change_file("contract.json", `"min_samples": 3`, `"min_samples": 4`)
    var clerk = Clerk {}, today = copy earlier
    earlier.write()
    expect clerk.settle() == 0

    today.amend_first_part(amendment)
    today.write()
    expect clerk.settle("--dropped {today.dropped_since(earlier).size}") == 0
    expect (clerk.sent == 1) == (today.parts[0]?.summary() == earlier.parts[0]?.summary())

    for next in [earlier, later] {
      next.write()
      expect previewed_drops() == next.dropped_since(today)
    }
  })
}
