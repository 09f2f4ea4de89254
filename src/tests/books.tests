// Checking --after and --billed against settlements/.
import io
import server/scenarios { CommandResult, run_command, write_file }
import ../archive
import ../main { with_example }
import ./helpers/clerk { Clerk }
import ./helpers/commands {
  books_differ, first_report, issue_first, issue_second, refused, settle_twice_with_p4_overturned,
  unchanged_since,
}
import ./helpers/exports { Repair, add_claim }
import ./helpers/files { edit_settlement }

test "the number and the amount both have to agree, even if nothing has changed" with scenarios {
  with_example(() => {
    expect run_command(issue_first) == CommandResult { stdout: "Settlement 1\n\n{first_report}" }
    expect run_command(issue_first) == books_differ(0, 0, 1, 1225.25)
    expect run_command(issue_second) == unchanged_since(1)
    expect run_command("settle case --after 1 --billed 1225.24")
      == books_differ(1, 1225.24, 1, 1225.25)
    expect run_command("settle case --after 2 --billed 1225.25")
      == books_differ(2, 1225.25, 1, 1225.25)
  })
}

test "preview checks the books too, if it's given them" with scenarios {
  with_example(() => {
    settle_twice_with_p4_overturned()
    options = "--after 2 --billed 1093.94"
    expect run_command("preview case {options}").stdout.starts_with("Preview of settlement 3,")

    io.rename("case/settlements/2.json", "case/settlements/2.json.gz")
    expect run_command("settle case {options}") == books_differ(2, 1093.94, 1, 1225.25)
    expect run_command("preview case {options}") == books_differ(2, 1093.94, 1, 1225.25)
    expect run_command("preview case").stdout.starts_with("Preview of settlement 2,")
  })
}

test "a settlement that was deleted isn't billed again" with scenarios {
  with_example(() => {
    expect run_command(issue_first).exit_code == 0
    io.remove("case/settlements/1.json")
    expect run_command(issue_second) == books_differ(1, 1225.25, 0, 0)
    expect not io.exists("case/settlements/1.json")
  })
}

// Takes a group's line and its note out of a settlement that was issued.
fn remove_group(number: Int, group: Str) {
  edit_settlement(number, settlement => {
    settlement.lines.retain(line => "{line.group}" != group)
    settlement.notes.retain(note => "{note.group}" != group)
  })
}

test "a group that was taken out of a settlement isn't billed again" with scenarios {
  with_example(() => {
    expect run_command(issue_first).exit_code == 0
    remove_group(1, "DE 2026-01")
    expect run_command(issue_second) == books_differ(1, 1225.25, 1, 625.25)
    expect not io.exists("case/settlements/2.json")
  })
}

type FewRepairs = List<Repair> where 1 <= it.size <= 3
type Mishap = newest_renamed | older_backup | folder_lost | group_removed | one_never_sent

test "whatever happens to settlements/, nothing is issued that doesn't follow the books" (
  repairs: FewRepairs,
  backup: u8,
  next_repair: Repair?,
) with scenarios {
  with_example(() => {
    var clerk = Clerk {}
    for at, repair in repairs {
      add_claim("R{at}", repair)
      expect clerk.settle() == 0
    }

    newest = clerk.sent
    place = repairs[0].place
    expect newest == repairs.size
    match each(Mishap.all) {
      :newest_renamed => io.rename("case/settlements/{newest}.json", "case/settlements/old.json")
      :older_backup => for number in (backup % newest) + 1..=newest {
        io.remove("case/settlements/{number}.json")
      }
      :folder_lost => io.remove_tree("case/settlements")
      :group_removed => for number in 1..=newest {
        remove_group(number, "{place.market} {place.month}")
      }
      :one_never_sent => {
        var other = copy clerk
        add_claim("other", repairs[0])
        expect other.settle() == 0
      }
    }

    if next_repair is some(repair) { add_claim("next", repair) }
    kept = archive.last_number("case")
    expect clerk.settle() == 1
    expect archive.last_number("case") == kept
  })
}

test "the books are checked after the earlier settlements, and before today's files"
    with scenarios {
  with_example(() => {
    wrong_books = "settle case --after 1 --billed 1225.24"
    expect run_command(issue_first).exit_code == 0
    io.remove("case/contract.json")
    expect run_command(wrong_books) == books_differ(1, 1225.24, 1, 1225.25)
    expect run_command(issue_second) == refused(`"case/contract.json": no such file or folder`)

    write_file("case/settlements/1.json", "")
    expect run_command(wrong_books) == refused("settlements/1.json: must be JSON, but is empty")
  })
}
