// Mistakes in the contract and the facts, and how their refusals are worded.
import server/scenarios
import ../main { with_example }
import ./helpers/commands { preview_changed, refused }
import ./helpers/files { change_file }

test "a mistake in the facts is refused" with scenarios {
  with_example(() => {
    expect preview_changed("claims.csv", "500.00", "-1")
      == refused("claims.csv: cost: must be at least 0, on line 2")
    expect preview_changed("claims.csv", "500.00", "1.005")
      == refused("claims.csv: cost: must be a number with at most 2 decimal places, on line 2")
    expect preview_changed("claims.csv", "C2", "")
      == refused("claims.csv: id: can't be blank, on line 3")
    expect preview_changed("claims.csv", "C2", " C1") == refused("claim C1 is listed twice")
    expect preview_changed("samples.csv", "FR", "fr") == refused("market fr isn't in the contract")
    expect preview_changed("verdicts.csv", "P2,1", "P1,1")
      == refused("part P1 has two verdicts with revision 1")
    expect preview_changed("verdicts.csv", "P2,1", "P2,0")
      == refused("verdicts.csv: revision: must be at least 1, on line 3")
  })
}

test "a cost with a point between its thousands isn't taken for a small one" with scenarios {
  with_example(() => {
    expect preview_changed("claims.csv", "1000.00", "1.000")
      == refused("claims.csv: cost: must be a number with at most 2 decimal places, on line 6")
  })
}

test "a refusal names the part or the group that's at fault" with scenarios {
  with_example(() => {
    expect preview_changed("samples.csv", "P2", "P1") == refused("part P1 is sampled twice")
    expect preview_changed("verdicts.csv", "P2", "P9")
      == refused("part P9 has a verdict, but isn't among the samples")
    expect preview_changed("contract.json", "40", "null") == refused(
      `"US 2026-03" has too few valid samples in every pool, and the contract has no fallback_percent`
    )
  })
}

test "a mistake in the contract is refused" with scenarios {
  with_example(() => {
    expect preview_changed("contract.json", ": 3", ": 0")
      == refused(`contract.json: "min_samples": must be at least 1`)
    expect preview_changed("contract.json", "40", "100.01")
      == refused(`contract.json: "fallback_percent": must be 0 to 100`)
    expect preview_changed("contract.json", "FR", "DE")
      == refused(`contract.json: "markets.*, line 3": appears twice`)
    expect preview_changed("contract.json", "fallback_percent", "fallback") == refused(
      "contract.json: line 8: the name at column 3 isn't allowed here. Did you mean fallback_percent?"
    )
  })
}

test "a space before a cell's quotes, or two extra columns with one name, is refused"
    with scenarios {
  with_example(() => {
    expect preview_changed("claims.csv", "1000.00\n", "1000.00\n \"C6\",US,2026-03,10.00\n")
      == refused(
        "claims.csv: an unquoted cell contains a quote, on line 7 (put the whole cell in quotes, and double any quote inside it)"
      )

    change_file("claims.csv", "\n", ",,\n")
    expect preview_changed("claims.csv", "cost,,", "cost,note,note")
      == refused("claims.csv: two columns have the same name, on line 1")
  })
}
