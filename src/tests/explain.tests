// The explain command, for a whole settlement and for one group.
import io
import server/scenarios { CommandResult, run_command, write_file }
import ../main { example, with_example }
import ./helpers/clerk { Clerk }
import ./helpers/commands {
  explained, issue_first, issue_second, previewed_drops, refused, settle_and_appeal,
  settle_in_brief, settle_twice_with_p4_overturned, unchanged_since,
}
import ./helpers/exports { Export, Place }
import ./helpers/files {
  add_claim_and_renegotiate, add_row, change_file, remove_rows, throw_out_p3,
}

const appeal_explained = """
  Group       Claims  Samples  Verdicts  Contract     Note
  DE 2026-01    0.00  -150.00   -150.00      0.00  -300.00
  DE 2026-02    0.00     0.00   -100.00      0.00  -100.00
  FR 2026-01    0.00    17.89    -35.78      0.00   -17.89
  Total         0.00  -132.11   -285.78      0.00  -417.89

  Part P3: DE 2026-01 carmaker -> DE 2026-01 thrown_out
  Part P4: DE 2026-02 supplier -> DE 2026-02 carmaker

  """

test "a settlement is explained as its preview was, from the kept settlements alone"
    with scenarios {
  with_example(() => {
    settle_and_appeal()
    expect run_command("explain case")
      == CommandResult { stdout: "Preview of settlement 2 explained\n\n{appeal_explained}" }
    expect io.list_names("case/settlements") == ["1.json"]

    expect run_command(issue_second).exit_code == 0
    for (name, _) in example { io.remove("case/{name}") }
    expect run_command("explain case 2")
      == CommandResult { stdout: "Settlement 2 explained\n\n{appeal_explained}" }
    expect explained("1") == [
      "DE 2026-01 600.00 0.00 0.00 0.00 600.00",
      "DE 2026-02 100.00 0.00 0.00 0.00 100.00",
      "FR 2026-01 125.25 0.00 0.00 0.00 125.25",
      "US 2026-03 400.00 0.00 0.00 0.00 400.00",
      "Total 1225.25 0.00 0.00 0.00 1225.25",
      "",
      "Part P1: absent -> DE 2026-01 supplier",
      "Part P2: absent -> DE 2026-01 supplier",
      "Part P3: absent -> DE 2026-01 carmaker",
      "Part P4: absent -> DE 2026-02 supplier",
      "Part P5: absent -> DE 2026-02 carmaker",
      "Part P6: absent -> DE 2026-02 no_fault_found",
      "Part P7: absent -> DE 2026-02 carmaker",
      "Part P8: absent -> FR 2026-01 supplier",
    ]
  })
}

test "only a settlement that was issued, or that preview would show, is explained" with scenarios {
  with_example(() => {
    expect run_command("explain case 1") == refused("settlement 1 hasn't been issued")
    settle_twice_with_p4_overturned()
    expect run_command("explain case 3") == refused("settlement 3 hasn't been issued")
    expect run_command("explain case 0").exit_code == 2

    add_row("verdicts.csv", "P9,1,supplier")
    expect run_command("explain case")
      == refused("part P9 has a verdict, but isn't among the samples")

    // One that was lost had been issued, and a later one makes no difference to an earlier one.
    second = run_command("explain case 2")
    write_file("case/settlements/4.json", "")
    expect run_command("explain case 3")
      == refused(`"case/settlements/3.json": no such file or folder`)
    expect run_command("explain case 2") == second and second.exit_code == 0
  })
}

test "each of the four causes gets its own amount" with scenarios {
  with_example(() => {
    settle_and_appeal()
    add_claim_and_renegotiate()
    expect explained() == [
      "DE 2026-01 66.67 -166.66 -166.67 0.00 -266.66",
      "DE 2026-02 0.00 0.00 -100.00 133.33 33.33",
      "FR 2026-01 0.00 17.89 -35.78 0.00 -17.89",
      "US 2026-03 0.00 0.00 0.00 100.00 100.00",
      "Total 66.67 -148.77 -302.45 233.33 -151.22",
      "",
      "Part P3: DE 2026-01 carmaker -> DE 2026-01 thrown_out",
      "Part P4: DE 2026-02 supplier -> DE 2026-02 carmaker",
    ]
  })
}

test "a group has a row if any amount isn't zero, even if they cancel" with scenarios {
  with_example(() => {
    expect run_command(issue_first).exit_code == 0
    expect explained() == ["Total 0.00 0.00 0.00 0.00 0.00"]

    add_row("claims.csv", "C6,DE,2026-01,900.00")
    add_row("verdicts.csv", "P1,2,carmaker\nP2,2,supplier")
    expect explained() == [
      "DE 2026-01 600.00 0.00 -600.00 0.00 0.00",
      "FR 2026-01 0.00 0.00 -31.31 0.00 -31.31",
      "Total 600.00 0.00 -631.31 0.00 -31.31",
      "",
      "Part P1: DE 2026-01 supplier -> DE 2026-01 carmaker",
    ]
  })
}

test "a group with a line in only one settlement has its whole amount under Claims" with scenarios {
  with_example(() => {
    expect run_command(issue_first).exit_code == 0
    change_file("claims.csv", "C4,FR,2026-01", "C4,FR,2026-02")
    add_row("verdicts.csv", "P4,2,carmaker")
    add_row("samples.csv", "P10,US,2026-03,accepted")
    expect explained() == [
      "DE 2026-02 0.00 0.00 -100.00 0.00 -100.00",
      "FR 2026-01 -125.25 0.00 0.00 0.00 -125.25",
      "FR 2026-02 93.94 0.00 0.00 0.00 93.94",
      "Total -31.31 0.00 -100.00 0.00 -131.31",
      "",
      "Part P10: absent -> US 2026-03 pending",
      "Part P4: DE 2026-02 supplier -> DE 2026-02 carmaker",
    ]
    expect explained(`--group "FR 2026-02"`) == [
      "Before 0.00 0.00",
      "Claims 250.50 93.94 3/8 pooled by region and year",
      "",
      "Part P4: DE 2026-02 supplier -> DE 2026-02 carmaker",
    ]
    expect explained(`--group "FR 2026-01"`) == [
      "Before 250.50 125.25 4/8 pooled by region and year",
      "Claims 0.00 0.00",
      "",
      "Part P4: DE 2026-02 supplier -> DE 2026-02 carmaker",
    ]
  })
}

test "where the earlier contract gives no share, the previous step's stands" with scenarios {
  with_example(() => {
    remove_rows("claims.csv", "C5")
    write_file(
      "case/contract.json",
      `{"min_samples": 8, "markets": {"DE": "Europe", "FR": "Europe", "US": "America"},`
        + `"pooling": [{"area": "all_markets", "period": "year"}]}`,
    )
    expect settle_in_brief("--after 0 --billed 0") == "Settlement 1: The supplier pays 775.25."

    throw_out_p3()
    change_file("contract.json", `"FR":`, `"IT": "Europe", "FR":`)
    add_row("samples.csv", "P9,IT,2026-01,accepted")
    add_row("verdicts.csv", "P9,1,supplier")
    expect explained() == [
      "DE 2026-01 0.00 0.00 0.00 112.50 112.50",
      "DE 2026-02 0.00 0.00 0.00 50.00 50.00",
      "FR 2026-01 0.00 0.00 0.00 31.31 31.31",
      "Total 0.00 0.00 0.00 193.81 193.81",
      "",
      "Part P3: DE 2026-01 carmaker -> DE 2026-01 thrown_out",
      "Part P9: absent -> IT 2026-01 supplier",
    ]
    expect explained(`--group "DE 2026-02"`)[2..5] == [
      "Samples 400.00 200.00 4/8 pooled by all_markets and year",
      "Verdicts 400.00 200.00 4/8 pooled by all_markets and year",
      "Contract 400.00 250.00 5/8 pooled by all_markets and year",
    ]
  })
}

test "a changed part takes one line, whatever its id and its market hold" with scenarios {
  with_example(() => {
    change_file("contract.json", `"FR":`, `"I\tT": "Asia", "FR":`)
    add_row("samples.csv", "\"P 9\nü\",I\tT,2026-01,accepted")
    expect run_command(issue_first).exit_code == 0
    change_file("samples.csv", "\"P 9\nü\",I\tT,2026-01,accepted\n", "")
    expect explained()[1..] == ["", "Part P 9\u{fffd}ü: I\u{fffd}T 2026-01 pending -> absent"]
  })
}

test "one group is shown step by step, with the changed parts that count in it" with scenarios {
  with_example(() => {
    settle_and_appeal()
    steps = """
      Step        Cost  Supplier  Share
      Before    900.00    600.00  2/3 of its own samples
      Claims    900.00    600.00  2/3 of its own samples
      Samples   900.00    450.00  3/6 pooled by market and quarter
      Verdicts  900.00    300.00  2/6 pooled by market and quarter
      Contract  900.00    300.00  2/6 pooled by market and quarter

      Part P3: DE 2026-01 carmaker -> DE 2026-01 thrown_out
      Part P4: DE 2026-02 supplier -> DE 2026-02 carmaker

      """
    expect run_command(`explain case --group "DE 2026-01"`)
      == CommandResult { stdout: "Preview of settlement 2 explained for DE 2026-01\n\n{steps}" }
    expect run_command(issue_second).exit_code == 0
    expect run_command(`explain case 2 --group "DE 2026-01"`)
      == CommandResult { stdout: "Settlement 2 explained for DE 2026-01\n\n{steps}" }

    expect explained(`2 --group "DE 2026-02"`)[5..]
      == ["", "Part P4: DE 2026-02 supplier -> DE 2026-02 carmaker"]
    expect explained(`2 --group "US 2026-03"`)
      == ["Before", "Claims", "Samples", "Verdicts", "Contract"].map(
        step => "{step} 1000.00 400.00 40.00% fallback"
      )
    expect run_command(`explain case 2 --group "FR 2026-02"`)
      == refused(`"FR 2026-02" has no line in this settlement or in the one before it`)
  })
}

test "a group's month is its last word, and a malformed one is a wrong command line"
    with scenarios {
  with_example(() => {
    change_file("contract.json", `"US"`, `"U\tS 2026-01"`)
    change_file("claims.csv", "US", "U\tS 2026-01")
    expect run_command("explain case --group \"U\tS 2026-01 2026-03\"").stdout == """
      Preview of settlement 1 explained for U\u{fffd}S 2026-01 2026-03

      Step       Cost  Supplier  Share
      Before     0.00      0.00
      Claims  1000.00    400.00  40.00% fallback

      """

    for group in [
      "DE", "", "2026-01", " 2026-01", "DE ", "DE 2026-13", "DE 2026-1", "DE 2026-01-01",
      "2026-01 DE",
    ] {
      expect run_command("explain case --group \"{group}\"").exit_code == 2
    }
  })
}

// Returns the whole explanation and each group's, without the word that marks a preview.
fn all_explanations(number: Str) -> List<Text> {
  options = [""] + Place.all.map(place => "--group \"{place.market} {place.month}\"")
  options.map(option => {
    run_command("explain case {number} {option}").stdout.replace("Preview of s", "S")
  })
}

test "whatever the files change to, a settlement keeps the explanation that its preview had" (
  exports: [Export; 2],
) with scenarios {
  with_example(() => {
    change_file("contract.json", `"min_samples": 3`, `"min_samples": 2`)
    var clerk = Clerk {}, previewed = List<List<Text>>()
    for export in exports {
      export.write()
      shown = all_explanations("")
      expect shown[0].starts_with("Settlement {clerk.sent + 1} explained\n")

      expect clerk.settle("--dropped {previewed_drops().size}") == 0
      if clerk.sent > previewed.size { previewed.push(shown) }
      change_file("contract.json", `"FR": "Europe`, `"FR": "Europe, west`)
    }

    expect List.filled_by(clerk.sent, at => all_explanations("{at + 1}")) == previewed
  })
}

test "a fallback of 0.4 is a percentage, and its credit is all the contract's" with scenarios {
  with_example(() => {
    expect run_command(issue_first).exit_code == 0
    change_file("contract.json", "40", "0.4")
    report = run_command(issue_second).stdout
    expect report.contains("US 2026-03       1  1000.00      4.00    996.00  0.40% fallback\n")
    expect report.ends_with("US 2026-03  credit  396.00\n\nThe supplier gets back 396.00.\n")
    expect explained("2")
      == ["US 2026-03 0.00 0.00 0.00 -396.00 -396.00", "Total 0.00 0.00 0.00 -396.00 -396.00"]
  })
}

test "a new contract that wasn't issued shows in the next settlement that is" with scenarios {
  with_example(() => {
    expect run_command(issue_first).exit_code == 0
    change_file("contract.json", `{"area": "market", "period": "quarter"},`, "")
    expect run_command(issue_second) == unchanged_since(1)

    throw_out_p3()
    expect run_command(issue_second).stdout.ends_with("""
      Group       Note    Amount
      DE 2026-01  credit   85.71
      FR 2026-01  debit    17.89

      The supplier gets back 67.82.

      """)
    expect explained("2")[0] == "DE 2026-01 0.00 -150.00 0.00 64.29 -85.71"
  })
}

test "a verdict on a part that's thrown out only shows, under Samples, once it's accepted"
    with scenarios {
  with_example(() => {
    expect run_command(issue_first).exit_code == 0
    throw_out_p3()
    expect run_command(issue_second).exit_code == 0

    add_row("verdicts.csv", "P3,2,supplier")
    expect settle_in_brief("--after 2 --billed 1093.14")
      == "Settlement 3: There are no debit or credit notes."
    expect explained("3") == ["Total 0.00 0.00 0.00 0.00 0.00"]

    change_file("samples.csv", "thrown_out", "accepted")
    expect run_command("settle case --after 3 --billed 1093.14").stdout.ends_with("""
      Group       Note   Amount
      DE 2026-01  debit  450.00
      FR 2026-01  debit   13.42

      The supplier pays 463.42.

      """)
    expect explained("4") == [
      "DE 2026-01 0.00 450.00 0.00 0.00 450.00",
      "FR 2026-01 0.00 13.42 0.00 0.00 13.42",
      "Total 0.00 463.42 0.00 0.00 463.42",
      "",
      "Part P3: DE 2026-01 thrown_out -> DE 2026-01 supplier",
    ]
  })
}
