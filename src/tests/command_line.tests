// Operands and options that are refused.
import io
import server/scenarios { run_command }
import ../main { with_example }
import ./helpers/commands { issue_first, refused }

test "a missing folder or a wrong command line is refused" with scenarios {
  with_example(() => {
    expect run_command("preview other") == refused(`"other/contract.json": no such file or folder`)
    expect run_command("preview").exit_code == 2
  })
}

test "a number or an amount that's missing, negative or malformed is a wrong command line"
    with scenarios {
  with_example(() => {
    command = each("settle", "preview")
    for options in ["--after 0", "--billed 0", "--billed 0 --after", "--after 0 --billed"] {
      expect run_command("{command} case {options}").exit_code == 2
    }

    for after in ["-1", "0.0", "none", ""] {
      expect run_command("{command} case --after={after} --billed 0").exit_code == 2
    }

    for billed in ["-0.01", "0.000", "0,00", "0e0", "92233720368547758.08", ""] {
      expect run_command("{command} case --after 0 --billed={billed}").exit_code == 2
    }

    for dropped in ["-1", "0.0", "all", ""] {
      expect run_command("{issue_first} --dropped={dropped}").exit_code == 2
    }

    expect run_command("settle case").exit_code == 2
    expect not io.exists("case/settlements")
  })
}

test "portions takes no number and no options" with scenarios {
  with_example(() => {
    for rest in ["1", "--after 0 --billed 0", "--dropped 0", `--group "DE 2026-01"`] {
      outcome = run_command("portions case {rest}")
      expect outcome.exit_code == 2 and outcome.stdout == ""
    }
  })
}
