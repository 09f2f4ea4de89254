// Runs the real main on a simulated machine, with a copy of the example in case/.
import server/scenarios { CommandResult, run_command, write_file }
import ./tests/helpers/clerk { Clerk }
import ./tests/helpers/commands {
  explained, issue_first, issue_second, previewed_drops, refused, settle_and_appeal,
  settle_in_brief, settle_twice_with_p4_overturned,
}
import ./tests/helpers/exports { Export, Place }
import ./tests/helpers/files {
  add_claim_and_renegotiate, add_row, change_file, remove_rows, text_of, throw_out_p3,
}

pub const example = embed "../example/"

pub fn with_example(scene: fn()) {
  scenarios.run(main, autostart: false, () => {
    for (name, contents) in example { write_file("case/{name}", contents) }
    scene()
  })
}

const appeal_explained = """
  Group       Claims  Samples  Verdicts  Contract     Note
  DE 2026-01    0.00  -150.00   -150.00      0.00  -300.00
  DE 2026-02    0.00     0.00   -100.00      0.00  -100.00
  FR 2026-01    0.00    17.89    -35.78      0.00   -17.89
  Total         0.00  -132.11   -285.78      0.00  -417.89

  Part P3: DE 2026-01 carmaker -> DE 2026-01 thrown_out
  Part P4: DE 2026-02 supplier -> DE 2026-02 carmaker

  """

test "a settlement is explained as its preview was, from the kept settlements alone"
    with scenarios {
  with_example(() => {
    settle_and_appeal()
    expect run_command("explain case")
      == CommandResult { stdout: "Preview of settlement 2 explained\n\n{appeal_explained}" }
    expect io.list_names("case/settlements") == ["1.json"]

    expect run_command(issue_second).exit_code == 0
    for (name, _) in example { io.remove("case/{name}") }
    expect run_command("explain case 2")
      == CommandResult { stdout: "Settlement 2 explained\n\n{appeal_explained}" }
    expect explained("1") == [
      "DE 2026-01 600.00 0.00 0.00 0.00 600.00",
      "DE 2026-02 100.00 0.00 0.00 0.00 100.00",
      "FR 2026-01 125.25 0.00 0.00 0.00 125.25",
      "US 2026-03 400.00 0.00 0.00 0.00 400.00",
      "Total 1225.25 0.00 0.00 0.00 1225.25",
      "",
      "Part P1: absent -> DE 2026-01 supplier",
      "Part P2: absent -> DE 2026-01 supplier",
      "Part P3: absent -> DE 2026-01 carmaker",
      "Part P4: absent -> DE 2026-02 supplier",
      "Part P5: absent -> DE 2026-02 carmaker",
      "Part P6: absent -> DE 2026-02 no_fault_found",
      "Part P7: absent -> DE 2026-02 carmaker",
      "Part P8: absent -> FR 2026-01 supplier",
    ]
  })
}

test "only a settlement that was issued, or that preview would show, is explained" with scenarios {
  with_example(() => {
    expect run_command("explain case 1") == refused("settlement 1 hasn't been issued")
    settle_twice_with_p4_overturned()
    expect run_command("explain case 3") == refused("settlement 3 hasn't been issued")
    expect run_command("explain case 0").exit_code == 2

    add_row("verdicts.csv", "P9,1,supplier")
    expect run_command("explain case")
      == refused("part P9 has a verdict, but isn't among the samples")

    // One that was lost had been issued, and a later one makes no difference to an earlier one.
    second = run_command("explain case 2")
    write_file("case/settlements/4.json", "")
    expect run_command("explain case 3")
      == refused(`"case/settlements/3.json": no such file or folder`)
    expect run_command("explain case 2") == second and second.exit_code == 0
  })
}

test "each of the four causes gets its own amount" with scenarios {
  with_example(() => {
    settle_and_appeal()
    add_claim_and_renegotiate()
    expect explained() == [
      "DE 2026-01 66.67 -166.66 -166.67 0.00 -266.66",
      "DE 2026-02 0.00 0.00 -100.00 133.33 33.33",
      "FR 2026-01 0.00 17.89 -35.78 0.00 -17.89",
      "US 2026-03 0.00 0.00 0.00 100.00 100.00",
      "Total 66.67 -148.77 -302.45 233.33 -151.22",
      "",
      "Part P3: DE 2026-01 carmaker -> DE 2026-01 thrown_out",
      "Part P4: DE 2026-02 supplier -> DE 2026-02 carmaker",
    ]
  })
}

test "a group has a row if any amount isn't zero, even if they cancel" with scenarios {
  with_example(() => {
    expect run_command(issue_first).exit_code == 0
    expect explained() == ["Total 0.00 0.00 0.00 0.00 0.00"]

    add_row("claims.csv", "C6,DE,2026-01,900.00")
    add_row("verdicts.csv", "P1,2,carmaker\nP2,2,supplier")
    expect explained() == [
      "DE 2026-01 600.00 0.00 -600.00 0.00 0.00",
      "FR 2026-01 0.00 0.00 -31.31 0.00 -31.31",
      "Total 600.00 0.00 -631.31 0.00 -31.31",
      "",
      "Part P1: DE 2026-01 supplier -> DE 2026-01 carmaker",
    ]
  })
}

test "a group with a line in only one settlement has its whole amount under Claims" with scenarios {
  with_example(() => {
    expect run_command(issue_first).exit_code == 0
    change_file("claims.csv", "C4,FR,2026-01", "C4,FR,2026-02")
    add_row("verdicts.csv", "P4,2,carmaker")
    add_row("samples.csv", "P10,US,2026-03,accepted")
    expect explained() == [
      "DE 2026-02 0.00 0.00 -100.00 0.00 -100.00",
      "FR 2026-01 -125.25 0.00 0.00 0.00 -125.25",
      "FR 2026-02 93.94 0.00 0.00 0.00 93.94",
      "Total -31.31 0.00 -100.00 0.00 -131.31",
      "",
      "Part P10: absent -> US 2026-03 pending",
      "Part P4: DE 2026-02 supplier -> DE 2026-02 carmaker",
    ]
    expect explained(`--group "FR 2026-02"`) == [
      "Before 0.00 0.00",
      "Claims 250.50 93.94 3/8 pooled by region and year",
      "",
      "Part P4: DE 2026-02 supplier -> DE 2026-02 carmaker",
    ]
    expect explained(`--group "FR 2026-01"`) == [
      "Before 250.50 125.25 4/8 pooled by region and year",
      "Claims 0.00 0.00",
      "",
      "Part P4: DE 2026-02 supplier -> DE 2026-02 carmaker",
    ]
  })
}

test "where the earlier contract gives no share, the previous step's stands" with scenarios {
  with_example(() => {
    remove_rows("claims.csv", "C5")
    write_file(
      "case/contract.json",
      `{"min_samples": 8, "markets": {"DE": "Europe", "FR": "Europe", "US": "America"},`
        + `"pooling": [{"area": "all_markets", "period": "year"}]}`,
    )
    expect settle_in_brief("--after 0 --billed 0") == "Settlement 1: The supplier pays 775.25."

    throw_out_p3()
    change_file("contract.json", `"FR":`, `"IT": "Europe", "FR":`)
    add_row("samples.csv", "P9,IT,2026-01,accepted")
    add_row("verdicts.csv", "P9,1,supplier")
    expect explained() == [
      "DE 2026-01 0.00 0.00 0.00 112.50 112.50",
      "DE 2026-02 0.00 0.00 0.00 50.00 50.00",
      "FR 2026-01 0.00 0.00 0.00 31.31 31.31",
      "Total 0.00 0.00 0.00 193.81 193.81",
      "",
      "Part P3: DE 2026-01 carmaker -> DE 2026-01 thrown_out",
      "Part P9: absent -> IT 2026-01 supplier",
    ]
    expect explained(`--group "DE 2026-02"`)[2..5] == [
      "Samples 400.00 200.00 4/8 pooled by all_markets and year",
      "Verdicts 400.00 200.00 4/8 pooled by all_markets and year",
      "Contract 400.00 250.00 5/8 pooled by all_markets and year",
    ]
  })
}

test "a changed part takes one line, whatever its id and its market hold" with scenarios {
  with_example(() => {
    change_file("contract.json", `"FR":`, `"I\tT": "Asia", "FR":`)
    add_row("samples.csv", "\"P 9\nü\",I\tT,2026-01,accepted")
    expect run_command(issue_first).exit_code == 0
    change_file("samples.csv", "\"P 9\nü\",I\tT,2026-01,accepted\n", "")
    expect explained()[1..] == ["", "Part P 9\u{fffd}ü: I\u{fffd}T 2026-01 pending -> absent"]
  })
}

test "one group is shown step by step, with the changed parts that count in it" with scenarios {
  with_example(() => {
    settle_and_appeal()
    steps = """
      Step        Cost  Supplier  Share
      Before    900.00    600.00  2/3 of its own samples
      Claims    900.00    600.00  2/3 of its own samples
      Samples   900.00    450.00  3/6 pooled by market and quarter
      Verdicts  900.00    300.00  2/6 pooled by market and quarter
      Contract  900.00    300.00  2/6 pooled by market and quarter

      Part P3: DE 2026-01 carmaker -> DE 2026-01 thrown_out
      Part P4: DE 2026-02 supplier -> DE 2026-02 carmaker

      """
    expect run_command(`explain case --group "DE 2026-01"`)
      == CommandResult { stdout: "Preview of settlement 2 explained for DE 2026-01\n\n{steps}" }
    expect run_command(issue_second).exit_code == 0
    expect run_command(`explain case 2 --group "DE 2026-01"`)
      == CommandResult { stdout: "Settlement 2 explained for DE 2026-01\n\n{steps}" }

    expect explained(`2 --group "DE 2026-02"`)[5..]
      == ["", "Part P4: DE 2026-02 supplier -> DE 2026-02 carmaker"]
    expect explained(`2 --group "US 2026-03"`)
      == ["Before", "Claims", "Samples", "Verdicts", "Contract"].map(
        step => "{step} 1000.00 400.00 40.00% fallback"
      )
    expect run_command(`explain case 2 --group "FR 2026-02"`)
      == refused(`"FR 2026-02" has no line in this settlement or in the one before it`)
  })
}

test "a group's month is its last word, and a malformed one is a wrong command line"
    with scenarios {
  with_example(() => {
    change_file("contract.json", `"US"`, `"U\tS 2026-01"`)
    change_file("claims.csv", "US", "U\tS 2026-01")
    expect run_command("explain case --group \"U\tS 2026-01 2026-03\"").stdout == """
      Preview of settlement 1 explained for U\u{fffd}S 2026-01 2026-03

      Step       Cost  Supplier  Share
      Before     0.00      0.00
      Claims  1000.00    400.00  40.00% fallback

      """

    for group in [
      "DE", "", "2026-01", " 2026-01", "DE ", "DE 2026-13", "DE 2026-1", "DE 2026-01-01",
      "2026-01 DE",
    ] {
      expect run_command("explain case --group \"{group}\"").exit_code == 2
    }
  })
}

// Returns the whole explanation and each group's, without the word that marks a preview.
fn all_explanations(number: Str) -> List<Text> {
  options = [""] + Place.all.map(place => "--group \"{place.market} {place.month}\"")
  options.map(option => {
    run_command("explain case {number} {option}").stdout.replace("Preview of s", "S")
  })
}

test "whatever the files change to, a settlement keeps the explanation that its preview had" (
  exports: [Export; 2],
) with scenarios {
  with_example(() => {
    change_file("contract.json", `"min_samples": 3`, `"min_samples": 2`)
    var clerk = Clerk {}, previewed = List<List<Text>>()
    for export in exports {
      export.write()
      shown = all_explanations("")
      expect shown[0].starts_with("Settlement {clerk.sent + 1} explained\n")

      expect clerk.settle("--dropped {previewed_drops().size}") == 0
      if clerk.sent > previewed.size { previewed.push(shown) }
      change_file("contract.json", `"FR": "Europe`, `"FR": "Europe, west`)
    }

    expect List.filled_by(clerk.sent, at => all_explanations("{at + 1}")) == previewed
  })
}

fn listing(rows: [Str]) -> CommandResult {
  lines = rows.map(row => "{row}\n")
  CommandResult { stdout: "id,market,month,cost,supplier,carmaker\n{lines.join("")}" }
}

const first_portions: List<Str> = [
  "C1,DE,2026-01,500.00,333.33,166.67",
  "C2,DE,2026-01,400.00,266.67,133.33",
  "C3,DE,2026-02,400.00,100.00,300.00",
  "C4,FR,2026-01,250.50,125.25,125.25",
  "C5,US,2026-03,1000.00,400.00,600.00",
]

test "portions lists every claim and saves nothing" with scenarios {
  with_example(() => {
    expect run_command("portions case") == listing(first_portions)
    expect not io.exists("case/settlements")

    expect run_command(issue_first).exit_code == 0
    expect run_command("portions case") == listing(first_portions)
  })
}

test "portions follow today's files, whether or not they've been settled" with scenarios {
  with_example(() => {
    expected = listing([
      "C1,DE,2026-01,500.00,166.67,333.33",
      "C2,DE,2026-01,400.00,133.33,266.67",
      "C3,DE,2026-02,400.00,0.00,400.00",
      "C4,FR,2026-01,250.50,107.36,143.14",
      "C5,US,2026-03,1000.00,400.00,600.00",
    ])

    settle_and_appeal()
    expect run_command("portions case") == expected
    expect run_command(issue_second).exit_code == 0
    expect run_command("portions case") == expected
  })
}

fn reverse_rows(name: Str) {
  text = text_of(name)
  lines = text.lines()
  write_file("case/{name}", "{lines[0]}\n{lines[1..].reversed().join("\n")}\n")
}

test "portions are in order of market, month and id, whatever order the rows are in"
    with scenarios {
  with_example(() => {
    expected = listing([
      "C1,DE,2026-01,500.00,333.33,166.67",
      "C10,DE,2026-01,0.00,0.00,0.00",
      "C2,DE,2026-01,400.00,266.67,133.33",
      "C3,DE,2026-02,400.00,100.00,300.00",
      "C4,FR,2026-01,250.50,125.25,125.25",
      "A1,FR,2026-02,80.00,40.00,40.00",
      "C5,US,2026-03,1000.00,400.00,600.00",
      `"C6, ""rework""",US,2026-03,10.00,4.00,6.00`,
    ])

    add_row("claims.csv", `"C6, ""rework""",US,2026-03,10`)
    add_row("claims.csv", "A1,FR,2026-02,80.00")
    add_row("claims.csv", "C10,DE,2026-01,0.00")
    expect run_command("portions case") == expected

    for name in ["claims.csv", "samples.csv", "verdicts.csv"] { reverse_rows(name) }
    expect run_command("portions case") == expected
  })
}

test "a name is printed unchanged, and only quoted for a comma, a quote or a line break"
    with scenarios {
  with_example(() => {
    change_file("contract.json", `"US"`, `"U,S"`)
    cells = [
      "007",
      "=1+1",
      "Z",
      "\"a\nb\"",
      "\"a\rb\"",
      "a b\t;c",
      `"a""b"`,
      `"a,b"`,
      "é",
      "é\u{feff}1",
    ]

    write_file("case/claims.csv", "id,market,month,cost\n")
    for cell in reverse cells { add_row("claims.csv", "{cell},\"U,S\",2026-03,1") }
    rows = cells.map(cell => "{cell},\"U,S\",2026-03,1.00,0.40,0.60")
    expect run_command("portions case") == listing(rows.map(row => row[..]))
  })
}

test "a dropped claim has no row, and with no claims there's only the header" with scenarios {
  with_example(() => {
    expect run_command(issue_first).exit_code == 0
    remove_rows("claims.csv", "C4")
    expect run_command("portions case")
      == listing(first_portions.filter(row => not row.starts_with("C4,")))

    for id in ["C1", "C2", "C3", "C5"] { remove_rows("claims.csv", id) }
    expect run_command("portions case") == listing([])
  })
}

type Fault = emptied_settlement | no_fallback | misspelled_term | repeated_claim | negative_cost

test "portions is refused just as preview is, for one fault or for two" with scenarios {
  first = each(Fault.all)
  second = each(Fault.all[Int(first)..])
  with_example(() => {
    for fault in Set.of([first, second]) {
      match fault {
        :emptied_settlement => {
          expect run_command(issue_first).exit_code == 0
          write_file("case/settlements/1.json", "")
        }
        :no_fallback => change_file("contract.json", ",\n  \"fallback_percent\": 40", "")
        :misspelled_term => change_file("contract.json", "pooling", "pools")
        :repeated_claim => add_row("claims.csv", "C1,DE,2026-01,500.00")
        :negative_cost => add_row("claims.csv", "C6,DE,2026-01,-1.00")
      }
    }

    outcome = run_command("portions case")
    expect outcome.exit_code == 1 and outcome.stdout == ""
    expect outcome == run_command("preview case")
  })
}
