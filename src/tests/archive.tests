// Finding and checking the settlements that were issued, when settlements/ isn't as it was left.
import file_details
import io
import server/scenarios { run_command, write_file }
import ../main { with_example }
import ../warranty/pooling { Basis, Tally }
import ./helpers/commands {
  commands_for_next, expect_all_refuse, issue_first, issue_second, refused, settle_and_appeal,
  settle_in_brief,
}
import ./helpers/files { add_row, change_file, edit_settlement }
import ./helpers/golden { first_lines_only }

test "settlement 10 counts as later than 9, and other files are ignored" with scenarios {
  with_example(() => {
    write_file("case/settlements/20.json.bak", "")
    write_file("case/settlements/draft.json", "")
    for number in 1..=11 {
      write_file("case/claims.csv", "id,market,month,cost\nC1,US,2026-03,{number * 10}.00\n")
      expect settle_in_brief("--after {number - 1} --billed {(number - 1) * 4}")
        == "Settlement {number}: The supplier pays 4.00."
    }
  })
}

test "show tells a settlement that hasn't been issued from one that's missing" with scenarios {
  with_example(() => {
    expect run_command("show case 1") == refused("settlement 1 hasn't been issued")
    settle_and_appeal()
    expect run_command("show case 9") == refused("settlement 9 hasn't been issued")

    expect run_command(issue_second).exit_code == 0
    io.remove("case/settlements/1.json")
    expect run_command("show case 2")
      == refused(`"case/settlements/1.json": no such file or folder`)
  })
}

test "whichever settlements are left, a file is only called missing if a later one is there"
    with scenarios {
  with_example(() => {
    settle_and_appeal()
    expect run_command(issue_second).exit_code == 0
    add_row("verdicts.csv", "P1,2,supplier")
    expect run_command("settle case --after 2 --billed 807.36").exit_code == 0

    var lost = List<Int>(), highest = 0
    for number in 1..=3 {
      if each(false, true) {
        io.remove("case/settlements/{number}.json")
        lost.push(number)
      } else {
        highest = number
      }
    }

    command = each("show", "explain")
    for number in 1..=5 {
      outcome = run_command("{command} case {number}")
      if number > highest {
        expect outcome == refused("settlement {number} hasn't been issued")
      } else if lost.first() is some(first) and first <= number {
        expect outcome == refused("\"case/settlements/{first}.json\": no such file or folder")
      } else {
        expect outcome.exit_code == 0 and outcome.stdout.starts_with("Settlement {number}")
      }
    }
  })
}

test "a settlement that's missing from the sequence isn't issued again" with scenarios {
  with_example(() => {
    write_file("case/settlements/2.json", "")
    expect run_command(issue_second) == refused(`"case/settlements/1.json": no such file or folder`)
  })
}

test "a settlement is still shown from a folder that can't be listed" with scenarios {
  with_example(() => {
    first = run_command(issue_first)
    file_details.chmod("case/settlements", 0o300)
    expect run_command("show case 1") == first and first.exit_code == 0
  })
}

test "settlements behind a link that leads nowhere aren't taken for none" with scenarios {
  with_example(() => {
    file_details.make_symlink("unmounted", "case/settlements")
    expect run_command("preview case") == refused(`"case/settlements": no such file or folder`)
  })
}

type Obstacle = dead_link | link_loop | plain_file | no_access

test "a case whose settlements can't be listed is never taken for a new one" with scenarios {
  with_example(() => {
    match each(Obstacle.all) {
      :dead_link => file_details.make_symlink("unmounted/archive", "case/settlements")
      :link_loop => file_details.make_symlink("settlements", "case/settlements")
      :plain_file => write_file("case/settlements", "")
      :no_access => {
        write_file("case/settlements/1.json", first_lines_only)
        file_details.chmod("case/settlements", 0o300)
      }
    }

    outcome = run_command(each(commands_for_next(issue_first) + ["explain case 1"]))
    expect outcome.exit_code == 1 and outcome.stdout.is_empty()
    expect outcome.stderr.starts_with(`warranty: "case/settlements": `)
  })
}

test "nothing is issued on top of a settlement that was copied or cut short" with scenarios {
  with_example(() => {
    settle_and_appeal()
    write_file("case/settlements/2.json", first_lines_only)
    expect run_command(issue_second) == refused("expected settlement 2, but found settlement 1")

    write_file("case/settlements/2.json", first_lines_only[..100])
    expect run_command(issue_second)
      == refused("settlements/2.json: must be JSON, but ends too soon")
    expect not io.exists("case/settlements/3.json")
  })
}

fn expect_first_is_inconsistent() {
  expect_all_refuse("settlement 1 doesn't add up, or doesn't follow from the ones before it", [
    "show case 1", "explain case 1",
  ])
}

test "nothing is issued on top of a settlement that was edited" with scenarios {
  with_example(() => {
    settle_and_appeal()
    change_file("settlements/1.json", `"amount": 600.00`, `"amount": 60.00`)
    expect_first_is_inconsistent()
  })
}

test "every command refuses an earlier settlement that has a claim in two groups" with scenarios {
  with_example(() => {
    expect run_command(issue_first).exit_code == 0
    change_file("settlements/1.json", `"C2"`, `"C3"`)
    expect_first_is_inconsistent()
  })
}

// Gives one of the first settlement's lines another share, with the portions and the note to match.
fn change_share(at: Int, basis: Basis) {
  edit_settlement(1, settlement => {
    edit line = settlement.lines[at]
    line.basis = basis
    line.portions = basis.share().split(line.cost)
    settlement.notes[at].amount = line.portions.supplier
  })
}

test "every command refuses shares that were edited, even if their total is kept" with scenarios {
  with_example(() => {
    expect run_command(issue_first).exit_code == 0
    change_share(1, :own(Tally { valid: 4, supplier_faults: 2 }))
    change_share(3, :fallback(30))
    expect_first_is_inconsistent()
  })
}
