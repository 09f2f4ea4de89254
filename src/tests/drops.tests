// Listing and confirming the claims and parts that today's files have lost.
import io
import server/scenarios { run_command }
import ../archive
import ../main { with_example }
import ./helpers/clerk { Clerk }
import ./helpers/commands {
  books_differ, issue_first, issue_second, previewed_drops, refused, settle_in_brief,
  settle_twice_with_p4_overturned, unchanged_since, unconfirmed,
}
import ./helpers/exports { Export }
import ./helpers/files { change_file, remove_rows, throw_out_p3 }

test "claims that were lost aren't credited until they're confirmed" with scenarios {
  with_example(() => {
    expect run_command(issue_first).exit_code == 0
    remove_rows("claims.csv", "C4")
    remove_rows("claims.csv", "C5")
    expect run_command("preview case").stdout.ends_with("""
      The supplier gets back 525.25.

      Dropped claim C4
      Dropped claim C5

      """)

    expect run_command(issue_second) == unconfirmed(2, 0, 0)
    expect run_command("{issue_second} --dropped 1") == unconfirmed(2, 0, 1)
    expect run_command("{issue_second} --dropped 3") == unconfirmed(2, 0, 3)
    expect not io.exists("case/settlements/2.json")

    expect run_command("{issue_second} --dropped 2").stdout.ends_with("""
      FR 2026-01  credit  125.25
      US 2026-03  credit  400.00

      The supplier gets back 525.25.

      """)

    expect run_command("settle case --after 2 --billed 700") == unchanged_since(2)
    expect run_command("settle case --after 2 --billed 700 --dropped 2") == unconfirmed(0, 0, 2)
  })
}

test "an appeal that was lost doesn't revive the verdict that it overturned" with scenarios {
  with_example(() => {
    settle_twice_with_p4_overturned()
    remove_rows("verdicts.csv", "P4,2")
    expect run_command("preview case").stdout.ends_with(".\n\nDropped part P4\n")
    expect run_command("settle case --after 2 --billed 1093.94") == unconfirmed(0, 1, 0)
    expect not io.exists("case/settlements/3.json")

    expect settle_in_brief("--after 2 --billed 1093.94 --dropped 1")
      == "Settlement 3: The supplier pays 131.31."
  })
}

test "a replaced verdict, a thrown-out sample and a corrected claim aren't drops" with scenarios {
  with_example(() => {
    expect run_command(issue_first).exit_code == 0
    change_file("verdicts.csv", "P4,1,supplier", "P4,2,carmaker")
    throw_out_p3()
    change_file("claims.csv", "C3,DE,2026-02,400.00", "C3,DE,2026-01,300.00")
    expect run_command(issue_second).stdout.ends_with("""
      DE 2026-01  credit  200.00
      DE 2026-02  credit  100.00
      FR 2026-01  credit   17.89

      The supplier gets back 317.89.

      """)
  })
}

test "a dropped id takes one line, whatever it holds" with scenarios {
  with_example(() => {
    change_file("claims.csv", "C1", "\"C 1\nü\"")
    expect run_command(issue_first).exit_code == 0
    change_file("claims.csv", "\"C 1\nü\"", "C1")
    expect run_command("preview case").stdout.ends_with(".\n\nDropped claim C 1\u{fffd}ü\n")
  })
}

test "any other refusal comes before the one for drops" with scenarios {
  with_example(() => {
    expect run_command("{issue_first} --dropped 1") == unconfirmed(0, 0, 1)
    expect run_command(issue_first).exit_code == 0
    remove_rows("claims.csv", "C5")
    expect run_command(issue_first) == books_differ(0, 0, 1, 1225.25)

    remove_rows("samples.csv", "P8")
    expect run_command(issue_second)
      == refused("part P8 has a verdict, but isn't among the samples")
  })
}

test "whatever the files change to, no drop is settled unless it's confirmed" (
  earlier: Export,
  today: Export,
) with scenarios {
  with_example(() => {
    var clerk = Clerk {}
    earlier.write()
    expect clerk.settle() == 0

    today.write()
    dropped = today.dropped_since(earlier)
    expect previewed_drops() == dropped
    expect clerk.settle("--dropped {dropped.size + 1}") == 1
    if not dropped.is_empty() {
      expect clerk.settle() == 1 and archive.last_number("case") == 1
      expect clerk.settle("--dropped {dropped.size}") == 0 and clerk.sent == 2
    }

    expect clerk.settle() == 0
  })
}
