// Files that were cut short, cells that were split at a comma, and names with unseen characters.
// Each kind is followed by the files that look like it and are accepted.
import io
import server/scenarios { CommandResult, run_command, write_file }
import ../main { example, with_example }
import ./helpers/commands {
  expect_all_refuse, expect_bill, first_report, issue_first, issue_second, refused, settle_in_brief,
}
import ./helpers/files { add_row, change_file, text_of }

fn cut_off(name: Str, bytes: Int) {
  text = text_of(name)
  write_file("case/{name}", text.first_bytes(text.size - bytes))
}

fn cut_short(name: Str, column: Str) -> Text {
  "{name}: the last {column} may have been cut short. If it's whole, end its line"
}

test "claims that were cut short inside a cost aren't settled" with scenarios {
  with_example(() => {
    expect run_command(issue_first).exit_code == 0
    change_file("claims.csv", "1000.00\n", "100")
    expect run_command(issue_second) == refused(cut_short("claims.csv", "cost"))
    expect not io.exists("case/settlements/2.json")
  })
}

test "an appeal that was cut short isn't given to another part" with scenarios {
  with_example(() => {
    add_row("samples.csv", "P10,US,2026-03,accepted")
    rows = text_of("verdicts.csv").lines().map(row => {
      (part, some(rest)) = row.cut(',') else panic("a row has several cells")
      "{rest},{part}\n"
    })

    write_file("case/verdicts.csv", rows.join("") + "1,supplier,P10\n")
    first = run_command(issue_first)
    expect first.exit_code == 0

    add_row("verdicts.csv", "2,carmaker,P10")
    cut_off("verdicts.csv", 2)
    expect_all_refuse(cut_short("verdicts.csv", "part"))
    expect run_command("show case 1") == first

    write_file("case/verdicts.csv", text_of("verdicts.csv") + "0\n")
    expect settle_in_brief("--after 1 --billed 1225.25")
      == "Settlement 2: There are no debit or credit notes."
  })
}

test "a file that stops in its last market, id or revision is refused" with scenarios {
  with_example(() => {
    change_file("contract.json", `"US":`, `"DE2": "America", "US":`)
    write_file("case/claims.csv", "id,month,cost,market\nC1,2026-01,900.00,DE2\n")
    expect_bill("360.00")
    for _ in 0..2 {
      cut_off("claims.csv", 1)
      expect_all_refuse(cut_short("claims.csv", "market"))
    }

    write_file("case/claims.csv", "market,month,cost,id\nDE,2026-01,900.00,C1")
    expect_all_refuse(cut_short("claims.csv", "id"))

    add_row("claims.csv", "")
    write_file("case/verdicts.csv", "part,finding,revision\nP3,carmaker,2026031")
    expect_all_refuse(cut_short("verdicts.csv", "revision"))
  })
}

test "the example needs no final line breaks" with scenarios {
  with_example(() => {
    for name in ["claims.csv", "samples.csv", "verdicts.csv"] { cut_off(name, 1) }
    expect_bill("1225.25")
  })
}

test "a cost with a comma isn't billed in part if every line ends in a comma" with scenarios {
  with_example(() => {
    change_file("claims.csv", "\n", ",\n")
    add_row("claims.csv", "C6,US,2026-03,1,250.50")
    expect_all_refuse("claims.csv: a cell has text under a blank heading, on line 7")

    change_file("claims.csv", "2026-03,1,250.50", "2026-03,1250.50,")
    expect_bill("1725.45")
  })
}

test "a first column of row numbers needs no heading" with scenarios {
  with_example(() => {
    var numbered = ""
    for at, row in text_of("claims.csv").lines() {
      numbered.add(if at == 0 { ",{row}\n" } else { "{at},{row}\n" })
    }

    write_file("case/claims.csv", numbered)
    expect_bill("1225.25")
  })
}

test "columns are found by name, and extra ones are ignored" with scenarios {
  with_example(() => {
    claims = text_of("claims.csv")
    rows = claims.lines().map(row => "dealer, {row.split(',').list().reversed().join(" , ")}\r\n")
    write_file("case/claims.csv", rows.join(""))
    expect run_command(issue_first) == CommandResult { stdout: "Settlement 1\n\n{first_report}" }
  })
}

test "a name with an unseen character at either end is refused" with scenarios {
  with_example(() => {
    (name, row, problem) = each(
      ("claims.csv", "C1\u{a0},DE,2026-01,500.00", "id \"C1\u{a0}\" ends with U+00A0"),
      ("claims.csv", "\u{feff}C1,DE,2026-01,500.00", "id \"\u{feff}C1\" begins with U+FEFF"),
      ("samples.csv", "P1\u{200b},DE,2026-01,accepted", "part \"P1\u{200b}\" ends with U+200B"),
    )

    add_row(name, row)
    expect_all_refuse("{name}: {problem}")
  })
}

test "a space after a region doesn't take a market out of its pool" with scenarios {
  with_example(() => {
    change_file("contract.json", `"FR": "Europe"`, `"FR": "Europe "`)
    expect_all_refuse(`contract.json: region "Europe " ends with U+0020`)
  })
}

test "a no-break space inside a name, or a byte-order mark that starts a file, is accepted"
    with scenarios {
  with_example(() => {
    for (name, contents) in example { write_file("case/{name}", concat(["\u{feff}", contents])) }
    expect_bill("1225.25")

    add_row("claims.csv", "C\u{a0}6,US,2026-03,10.00")
    expect_bill("1229.25")
  })
}

test "a split cell is refused before a cut, and a cut before an unseen character" with scenarios {
  with_example(() => {
    write_file(
      "case/claims.csv",
      "market,month,cost,,id\nDE,2026-01,1.00,,C1\u{a0}\nDE,2026-01,1,250.50,C2",
    )
    expect_all_refuse("claims.csv: a cell has text under a blank heading, on line 3")

    change_file("claims.csv", "1,250.50,", "1250.50,,")
    expect_all_refuse(cut_short("claims.csv", "id"))

    add_row("claims.csv", "")
    expect_all_refuse("claims.csv: id \"C1\u{a0}\" ends with U+00A0")
  })
}
