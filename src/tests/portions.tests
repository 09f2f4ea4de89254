// The portions command, and the CSV that it prints.
import io
import server/scenarios { CommandResult, run_command, write_file }
import ../main { with_example }
import ./helpers/commands { issue_first, issue_second, settle_and_appeal }
import ./helpers/files { add_row, change_file, remove_rows, text_of }

fn listing(rows: [Str]) -> CommandResult {
  lines = rows.map(row => "{row}\n")
  CommandResult { stdout: "id,market,month,cost,supplier,carmaker\n{lines.join("")}" }
}

const first_portions: List<Str> = [
  "C1,DE,2026-01,500.00,333.33,166.67",
  "C2,DE,2026-01,400.00,266.67,133.33",
  "C3,DE,2026-02,400.00,100.00,300.00",
  "C4,FR,2026-01,250.50,125.25,125.25",
  "C5,US,2026-03,1000.00,400.00,600.00",
]

test "portions lists every claim and saves nothing" with scenarios {
  with_example(() => {
    expect run_command("portions case") == listing(first_portions)
    expect not io.exists("case/settlements")

    expect run_command(issue_first).exit_code == 0
    expect run_command("portions case") == listing(first_portions)
  })
}

test "portions follow today's files, whether or not they've been settled" with scenarios {
  with_example(() => {
    expected = listing([
      "C1,DE,2026-01,500.00,166.67,333.33",
      "C2,DE,2026-01,400.00,133.33,266.67",
      "C3,DE,2026-02,400.00,0.00,400.00",
      "C4,FR,2026-01,250.50,107.36,143.14",
      "C5,US,2026-03,1000.00,400.00,600.00",
    ])

    settle_and_appeal()
    expect run_command("portions case") == expected
    expect run_command(issue_second).exit_code == 0
    expect run_command("portions case") == expected
  })
}

fn reverse_rows(name: Str) {
  text = text_of(name)
  lines = text.lines()
  write_file("case/{name}", "{lines[0]}\n{lines[1..].reversed().join("\n")}\n")
}

test "portions are in order of market, month and id, whatever order the rows are in"
    with scenarios {
  with_example(() => {
    expected = listing([
      "C1,DE,2026-01,500.00,333.33,166.67",
      "C10,DE,2026-01,0.00,0.00,0.00",
      "C2,DE,2026-01,400.00,266.67,133.33",
      "C3,DE,2026-02,400.00,100.00,300.00",
      "C4,FR,2026-01,250.50,125.25,125.25",
      "A1,FR,2026-02,80.00,40.00,40.00",
      "C5,US,2026-03,1000.00,400.00,600.00",
      `"C6, ""rework""",US,2026-03,10.00,4.00,6.00`,
    ])

    add_row("claims.csv", `"C6, ""rework""",US,2026-03,10`)
    add_row("claims.csv", "A1,FR,2026-02,80.00")
    add_row("claims.csv", "C10,DE,2026-01,0.00")
    expect run_command("portions case") == expected

    for name in ["claims.csv", "samples.csv", "verdicts.csv"] { reverse_rows(name) }
    expect run_command("portions case") == expected
  })
}

test "a name is printed unchanged, and only quoted for a comma, a quote or a line break"
    with scenarios {
  with_example(() => {
    change_file("contract.json", `"US"`, `"U,S"`)
    cells = [
      "007",
      "=1+1",
      "Z",
      "\"a\nb\"",
      "\"a\rb\"",
      "a b\t;c",
      `"a""b"`,
      `"a,b"`,
      "é",
      "é\u{feff}1",
    ]

    write_file("case/claims.csv", "id,market,month,cost\n")
    for cell in reverse cells { add_row("claims.csv", "{cell},\"U,S\",2026-03,1") }
    rows = cells.map(cell => "{cell},\"U,S\",2026-03,1.00,0.40,0.60")
    expect run_command("portions case") == listing(rows.map(row => row[..]))
  })
}

test "a dropped claim has no row, and with no claims there's only the header" with scenarios {
  with_example(() => {
    expect run_command(issue_first).exit_code == 0
    remove_rows("claims.csv", "C4")
    expect run_command("portions case")
      == listing(first_portions.filter(row => not row.starts_with("C4,")))

    for id in ["C1", "C2", "C3", "C5"] { remove_rows("claims.csv", id) }
    expect run_command("portions case") == listing([])
  })
}

type Fault = emptied_settlement | no_fallback | misspelled_term | repeated_claim | negative_cost

test "portions is refused just as preview is, for one fault or for two" with scenarios {
  first = each(Fault.all)
  second = each(Fault.all[Int(first)..])
  with_example(() => {
    for fault in Set.of([first, second]) {
      match fault {
        :emptied_settlement => {
          expect run_command(issue_first).exit_code == 0
          write_file("case/settlements/1.json", "")
        }
        :no_fallback => change_file("contract.json", ",\n  \"fallback_percent\": 40", "")
        :misspelled_term => change_file("contract.json", "pooling", "pools")
        :repeated_claim => add_row("claims.csv", "C1,DE,2026-01,500.00")
        :negative_cost => add_row("claims.csv", "C6,DE,2026-01,-1.00")
      }
    }

    outcome = run_command("portions case")
    expect outcome.exit_code == 1 and outcome.stdout == ""
    expect outcome == run_command("preview case")
  })
}
