import ./fixtures { group }

fn sample(part: Name, status: Status = :accepted) -> Sample {
  Sample { part, group: group("DE 2026-01"), status }
}

fn verdict(part: Name, revision: Revision, finding: Finding) -> Verdict {
  Verdict { part, revision, finding }
}

fn supplier_faults(samples: [Sample], verdicts: [Verdict]) -> List<Bool> {
  check(samples, verdicts)
  valid_among(list_parts(samples, verdicts)).map(valid => valid.is_supplier_fault)
}

test "every finding makes a sample valid, and only one blames the supplier" {
  finding = each(Finding.all)
  expect supplier_faults([sample("P1")], [verdict("P1", 1, finding)]) == [finding is :supplier]
}

test "the highest revision stands, in whatever order the verdicts are listed" {
  var verdicts = [
    verdict("P1", 1, :supplier),
    verdict("P1", 2, :supplier),
    verdict("P1", 7, :carmaker),
  ]
  verdicts.swap(2, each(0..3))
  expect supplier_faults([sample("P1")], verdicts) == [false]
}

test "a sample doesn't count if it awaits a verdict or was thrown out" {
  expect supplier_faults([sample("P1")], []).is_empty()
  expect supplier_faults([sample("P1", :thrown_out)], [verdict("P1", 1, :supplier)]).is_empty()
}

test "a part can't be sampled twice" {
  expect check([sample("P1"), sample("P1", :thrown_out)], []) fails :repeated_sample("P1")
}

test "tied verdicts are refused, even if a later one overturns both" {
  verdicts = [verdict("P1", 2, :supplier), verdict("P1", 1, :supplier), verdict("P1", 1, :carmaker)]
  expect check([sample("P1")], verdicts) fails :repeated_verdict("P1", 1)
}

test "a verdict needs a sample" {
  expect check([sample("P1")], [verdict("P2", 1, :supplier)]) fails :verdict_without_sample("P2")
}
