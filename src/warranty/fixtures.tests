import time
import ./contracts { Contract, Step }
import ./groups { Group }
import ./sampling { Part }
import ./warranty { Settlement }

// Reads a group such as "DE 2026-01".
pub fn group(text: Str) -> Group {
  (market, some(month)) = text.cut(' ') else panic("a group has a market and a month")
  Group { market, month: time.YearMonth.parse(month) else panic("that isn't a month") }
}

pub fn example_contract() -> Contract {
  Contract {
    min_samples: 3,
    markets: Map.of_pairs([("DE", "Europe"), ("FR", "Europe"), ("US", "America")]),
    pooling: [
      Step { area: :market, period: :quarter },
      Step { area: :region, period: :quarter },
      Step { area: :all_markets, period: :year },
    ],
  }
}

// Returns the settlement in the form `with_parts`, which has no contract and no parts' states.
pub fn without_states(settlement: Settlement) -> Settlement {
  parts = settlement.parts.map(part => Part { ..part, state: none })
  Settlement { ..settlement, parts, contract: none }
}
