import ./fixtures { example_contract, group }

fn share_a_pool(area: Area, period: Period, a: Str, b: Str) -> Bool {
  contract = example_contract()
  step = Step { area, period }
  contract.pool_of(step, group(a)) == contract.pool_of(step, group(b))
}

test "a pool stops at the edge of its area" {
  expect not share_a_pool(:market, :month, "DE 2026-01", "FR 2026-01")
  expect share_a_pool(:region, :month, "DE 2026-01", "FR 2026-01")
  expect not share_a_pool(:region, :month, "DE 2026-01", "US 2026-01")
  expect share_a_pool(:all_markets, :month, "DE 2026-01", "US 2026-01")
}

test "a pool stops at the end of its calendar period" {
  expect not share_a_pool(:market, :month, "DE 2026-01", "DE 2026-02")
  expect share_a_pool(:market, :quarter, "DE 2026-01", "DE 2026-03")
  expect not share_a_pool(:market, :quarter, "DE 2026-03", "DE 2026-04")
  expect share_a_pool(:market, :half_year, "DE 2026-01", "DE 2026-06")
  expect not share_a_pool(:market, :half_year, "DE 2026-06", "DE 2026-07")
  expect share_a_pool(:market, :year, "DE 2026-01", "DE 2026-12")
}

test "only a pool of all months reaches into another year" {
  period = each(Period.all)
  expect share_a_pool(:market, period, "DE 2025-01", "DE 2026-01") == (period is :all_months)
}
