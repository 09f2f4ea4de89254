// Going on from a settlement that a past build saved. The forms are in warranty/forms.stet.
import server/scenarios { CommandResult, run_command, write_file }
import ../main { with_example }
import ./helpers/commands {
  explained, first_report, issue_first, issue_second, settle_and_appeal, settle_in_brief,
  unchanged_since, unconfirmed,
}
import ./helpers/files { add_claim_and_renegotiate, add_row, change_file, remove_rows }
import ./helpers/golden {
  first_lines_only, first_with_no_samples, first_with_parts, first_with_spaced_region,
}

test "a settlement of either older form is still accepted" with scenarios {
  with_example(() => {
    write_file("case/settlements/1.json", each(first_lines_only, first_with_parts))
    expect run_command("show case 1") == CommandResult { stdout: "Settlement 1\n\n{first_report}" }
    expect run_command(issue_second) == unchanged_since(1)
  })
}

test "a settlement that was issued with unseen characters in its names still opens" with scenarios {
  with_example(() => {
    write_file("case/settlements/1.json", first_with_spaced_region)
    expect run_command("show case 1").stdout.ends_with("The supplier pays 1200.20.\n")
    expect explained("1")[4] == "Total 1200.20 0.00 0.00 0.00 1200.20"
    expect run_command("settle case --after 1 --billed 1200.20").stdout.ends_with("""
      FR 2026-01  debit   25.05

      The supplier pays 25.05.

      """)

    for name in ["C1", "P1", "US"] {
      change_file("settlements/1.json", "\"{name}\"", "\"{name}\u{a0}\"")
    }

    expect run_command("show case 1").stdout.ends_with("The supplier pays 1200.20.\n")
    expect explained("1 --group \"US\u{a0} 2026-03\"")[1] == "Claims 1000.00 400.00 40.00% fallback"
  })
}

type PartNews = part | revision | state

test "after a settlement of an older form, just what that form keeps is compared" with scenarios {
  with_example(() => {
    keeps_parts = each(false, true)
    write_file(
      "case/settlements/1.json",
      if keeps_parts { first_with_parts } else { first_lines_only },
    )
    news = each(PartNews.all)
    match news {
      :part => add_row("samples.csv", "P9,US,2026-03,accepted")
      :revision => add_row("verdicts.csv", "P4,2,supplier")
      :state => change_file("verdicts.csv", "no_fault_found", "carmaker")
    }

    if keeps_parts and news is not :state {
      expect settle_in_brief("--after 1 --billed 1225.25")
        == "Settlement 2: There are no debit or credit notes."
    } else {
      expect run_command(issue_second) == unchanged_since(1)
    }
  })
}

test "a settlement that had no parts to keep isn't taken for one of lines only" with scenarios {
  with_example(() => {
    write_file("case/settlements/1.json", first_with_no_samples)
    write_file("case/claims.csv", "id,market,month,cost\nC5,US,2026-03,1000.00\n")
    expect settle_in_brief("--after 1 --billed 400")
      == "Settlement 2: There are no debit or credit notes."
  })
}

test "a part counts once, and not at all after a settlement of lines only" with scenarios {
  with_example(() => {
    expect run_command(issue_first).exit_code == 0
    is_lines_only = each(false, true)
    if is_lines_only { write_file("case/settlements/1.json", first_lines_only) }

    remove_rows("claims.csv", "C5")
    remove_rows("samples.csv", "P8")
    remove_rows("verdicts.csv", "P8")
    (parts, listed) = if is_lines_only { (0, "") } else { (1, "Dropped part P8\n") }
    expect run_command("preview case").stdout.ends_with(".\n\nDropped claim C5\n{listed}")
    expect run_command(issue_second) == unconfirmed(1, parts, 0)
    expect run_command("{issue_second} --dropped {1 + parts}").stdout.ends_with("""
      FR 2026-01  credit   17.89
      US 2026-03  credit  400.00

      The supplier gets back 417.89.

      """)
  })
}

test "parts are still compared after a settlement that kept them without their states"
    with scenarios {
  with_example(() => {
    write_file("case/settlements/1.json", first_with_parts)
    remove_rows("verdicts.csv", "P8")
    expect run_command("preview case").stdout.ends_with(".\n\nDropped part P8\n")
    expect run_command(issue_second) == unconfirmed(0, 1, 0)
  })
}

const share_explained = """
  Group       Claims    Share     Note
  DE 2026-01   66.67  -333.33  -266.66
  DE 2026-02    0.00    33.33    33.33
  FR 2026-01    0.00   -17.89   -17.89
  US 2026-03    0.00   100.00   100.00
  Total        66.67  -217.89  -151.22

  """

test "next to a settlement that keeps no states, the last three causes are one" with scenarios {
  with_example(() => {
    settle_and_appeal()
    add_claim_and_renegotiate()
    write_file("case/settlements/1.json", each(first_lines_only, first_with_parts))
    expect explained("1").last() == "Total 1225.25 0.00 1225.25"
    expect run_command("explain case").stdout
      == "Preview of settlement 2 explained\n\n{share_explained}"

    expect run_command(issue_second).exit_code == 0
    expect run_command("explain case 2").stdout == "Settlement 2 explained\n\n{share_explained}"
    expect explained(`2 --group "DE 2026-01"`) == [
      "Before 900.00 600.00 2/3 of its own samples",
      "Claims 1000.01 666.67 2/3 of its own samples",
      "Share 1000.01 333.34 2/6 pooled by market and quarter",
    ]

    add_row("verdicts.csv", "P5,2,supplier")
    expect explained().last_items(3) == [
      "Total 0.00 0.00 269.12 0.00 269.12",
      "",
      "Part P5: DE 2026-02 carmaker -> DE 2026-02 supplier",
    ]
  })
}

test "a part that went uncompared is kept by the next settlement that's issued" with scenarios {
  with_example(() => {
    write_file("case/settlements/1.json", first_lines_only)
    add_row("samples.csv", "P9,US,2026-03,accepted")
    expect run_command(issue_second) == unchanged_since(1)

    add_row("claims.csv", "C6,US,2026-03,10.00")
    expect settle_in_brief("--after 1 --billed 1225.25") == "Settlement 2: The supplier pays 4.00."

    remove_rows("samples.csv", "P9")
    expect run_command("preview case").stdout.ends_with(".\n\nDropped part P9\n")
  })
}
