// A first settlement and an appeal, from the preview to the report, whatever else goes on.
import server/scenarios {
  CommandResult, check_all_or_nothing, check_concurrent, run_command, write_file,
}
import ../main { with_example }
import ./helpers/commands {
  explained, first_report, issue_first, issue_second, preview_changed, refused, settle_and_appeal,
  settle_in_brief, unchanged_since,
}
import ./helpers/files { change_file }

const second_report = """
  Group       Claims     Cost  Supplier  Carmaker  Supplier's share
  DE 2026-01       2   900.00    300.00    600.00  2/6 pooled by market and quarter
  DE 2026-02       1   400.00      0.00    400.00  0/4 of its own samples
  FR 2026-01       1   250.50    107.36    143.14  3/7 pooled by region and year
  US 2026-03       1  1000.00    400.00    600.00  40.00% fallback
  Total            5  2550.50    807.36   1743.14

  Group       Note    Amount
  DE 2026-01  credit  300.00
  DE 2026-02  credit  100.00
  FR 2026-01  credit   17.89

  The supplier gets back 417.89.

  """

test "preview prints the shares and the notes" with scenarios {
  with_example(() => {
    expect run_command("preview case")
      == CommandResult { stdout: "Preview of settlement 1, not issued\n\n{first_report}" }
  })
}

test "an appeal is settled once, and earlier settlements stay as they were" with scenarios {
  with_example(() => {
    settle_and_appeal()
    expect run_command("preview case")
      == CommandResult { stdout: "Preview of settlement 2, not issued\n\n{second_report}" }
    expect run_command(issue_second) == CommandResult { stdout: "Settlement 2\n\n{second_report}" }
    expect run_command("settle case --after 2 --billed 807.36") == unchanged_since(2)
    expect run_command("show case 1") == CommandResult { stdout: "Settlement 1\n\n{first_report}" }
    expect run_command("show case 2") == CommandResult { stdout: "Settlement 2\n\n{second_report}" }
    expect run_command("show case 3") == refused("settlement 3 hasn't been issued")
  })
}

test "the report nets one group's debit against another's credit" with scenarios {
  with_example(() => {
    expect run_command(issue_first).exit_code == 0
    change_file("claims.csv", "C1,DE,2026-01", "C1,DE,2026-02")
    expect run_command(issue_second).stdout.ends_with("""
      DE 2026-01  credit  333.33
      DE 2026-02  debit   125.00

      The supplier gets back 208.33.

      """)
  })
}

test "the largest total is debited and credited, and a cent more is refused" with scenarios {
  with_example(() => {
    largest = "92233720368547758.07"
    change_file("contract.json", "40", "100")
    write_file("case/claims.csv", "id,market,month,cost\nC1,US,9999-12,{largest}\n")
    expect preview_changed("claims.csv", "C1", "C2,DE,2026-01,0.01\nC1")
      == refused("the claim costs add up to more than an amount can hold")
    expect settle_in_brief("--after 0 --billed 0") == "Settlement 1: The supplier pays {largest}."
    expect explained("1")[1] == "Total {largest} 0.00 0.00 0.00 {largest}"

    change_file("claims.csv", "9999-12", "0000-01")
    expect settle_in_brief("--after 1 --billed {largest}")
      == "Settlement 2: The supplier pays 0.00."
    expect explained("2").last() == "Total 0.00 0.00 0.00 0.00 0.00"

    write_file("case/claims.csv", "id,market,month,cost\n")
    expect settle_in_brief("--after 2 --billed {largest} --dropped 1")
      == "Settlement 3: The supplier gets back {largest}."
    expect explained("3").last() == "Total -{largest} 0.00 0.00 0.00 -{largest}"
  })
}

test "whatever fails, a settlement is issued whole or not at all" with scenarios {
  with_example(() => {
    command = each(issue_first, issue_second)
    if command == issue_second { settle_and_appeal() }
    check_all_or_nothing(command)
  })
}

test "two runs at once issue one settlement" with scenarios {
  with_example(() => {
    command = each(issue_first, issue_second)
    if command == issue_second { settle_and_appeal() }
    check_concurrent(command, each(command, "preview case", "explain case"), busy: ["another run"])
  })
}
