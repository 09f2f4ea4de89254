import ./fixtures { example_contract, group }

// Makes a sample for each letter, where "s" is the supplier's fault and "c" is the carmaker's.
fn sampled(name: Str, faults: Str) -> List<ValidSample> {
  faults.bytes.map(fault => ValidSample { group: group(name), is_supplier_fault: fault == 's' })
}

fn german_january(samples: List<ValidSample>, contract: Contract = example_contract()) -> Basis? {
  Pools.new(contract, samples).basis_for(group("DE 2026-01"))
}

fn out_of(supplier_faults: Int, valid: Int) -> Tally { Tally { valid, supplier_faults } }

test "a group with just enough samples keeps its own share" {
  samples = sampled("DE 2026-01", "ssc") + sampled("DE 2026-02", "c")
  expect german_january(samples) == :own(out_of(2, 3))
}

test "a small group takes the first pool that's large enough, with its own samples in it" {
  steps = example_contract().pooling
  var samples = sampled("DE 2026-01", "ss") + sampled("US 2026-12", "cccc")
  expect german_january(samples) == :pooled(steps[2], out_of(2, 6))

  samples += sampled("FR 2026-03", "sc")
  expect german_january(samples) == :pooled(steps[1], out_of(3, 4))

  samples += sampled("DE 2026-02", "c")
  expect german_january(samples) == :pooled(steps[0], out_of(2, 3))
}

test "the contract's order decides, and not a pool's size" {
  by_region = Step { area: :region, period: :month }
  by_year = Step { area: :market, period: :year }
  samples = sampled("FR 2026-01", "sss") + sampled("DE 2026-09", "cccc")

  var contract = Contract { ..example_contract(), pooling: [by_region, by_year] }
  expect german_january(samples, contract) == :pooled(by_region, out_of(3, 3))

  contract.pooling.reverse()
  expect german_january(samples, contract) == :pooled(by_year, out_of(0, 4))
}

test "if no pool is large enough, only the fallback gives a share" {
  samples = sampled("DE 2026-01", each("", "ss")) + sampled("DE 2025-12", "sss")
  expect german_january(samples) is none
  expect german_january(samples, Contract { ..example_contract(), fallback_percent: 37.5 })
    == :fallback(37.5)
}

test "a basis gives the supplier's share" {
  expect Basis.own(out_of(1, 4)).share().split(200).supplier == 50
  expect Basis.pooled(unpooled, out_of(3, 4)).share().split(200).supplier == 150
  expect Basis.fallback(37.5).share().split(200).supplier == 75
}
