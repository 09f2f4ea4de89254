part of pooling

// The order of the samples makes no difference to any share, or to which groups have none.
internal proof fn order_is_ignored(contract: Contract, a: [ValidSample], b: [ValidSample]) {
  require is_permutation(a, b)
  claim every group: Group {
    has_no_share(contract, a, group) == has_no_share(contract, b, group) and every basis: Basis {
      basis.follows(contract, a, group) == basis.follows(contract, b, group)
    }
  } by {
    order_is_ignored_in(group, contract, a, b)
  }
}

proof fn order_is_ignored_in(group: Group, contract: Contract, a: [ValidSample], b: [ValidSample]) {
  require is_permutation(a, b)
  claim has_no_share(contract, a, group) == has_no_share(contract, b, group)
  claim every basis: Basis {
    basis.follows(contract, a, group) == basis.follows(contract, b, group)
  }

  prove is_permutation(own_samples(a, group), own_samples(b, group))
  prove every step: Step {
    is_permutation(pool_samples(contract, step, a, group), pool_samples(contract, step, b, group))
  }
}

// Two sets of samples give a group the same share if each has all that the other's share draws on.
internal proof fn same_evidence_same_basis(
  contract: Contract,
  group: Group,
  a: Basis,
  of_a: [ValidSample],
  b: Basis,
  of_b: [ValidSample],
) {
  require a.follows(contract, of_a, group), b.follows(contract, of_b, group)
  require a.loses_nothing(contract, group, of_a, of_b), b.loses_nothing(contract, group, of_b, of_a)
  claim a == b

  counts_of_a_basis(a, contract, group, of_a)
  counts_of_a_basis(a, contract, group, of_b)
  counts_of_a_basis(b, contract, group, of_a)
  counts_of_a_basis(b, contract, group, of_b)
}

internal spec fn Basis.loses_nothing(
  self,
  contract: Contract,
  group: Group,
  from: [ValidSample],
  to: [ValidSample],
) -> Bool {
  from.count(sample => @draws_on(contract, group, sample.group))
      <= to.count(sample => @draws_on(contract, group, sample.group))
    and from.count(sample => @draws_on(contract, group, sample.group) and sample.is_supplier_fault)
      <= to.count(sample => @draws_on(contract, group, sample.group) and sample.is_supplier_fault)
}

proof fn counts_of_a_basis(basis: Basis, contract: Contract, group: Group, samples: [ValidSample]) {
  spec valid = samples.count(sample => basis.draws_on(contract, group, sample.group))
  spec faults = samples.count(
    sample => basis.draws_on(contract, group, sample.group) and sample.is_supplier_fault
  )
  claim if basis is :own(_) {
    own_samples(samples, group).size == valid
      and own_samples(samples, group).count(sample => sample.is_supplier_fault) == faults
  }

  claim if basis is :pooled(step, _) {
    pool_samples(contract, step, samples, group).size == valid
      and pool_samples(contract, step, samples, group).count(sample => sample.is_supplier_fault)
        == faults
  }
}

// Two contracts that only list their markets in different orders give a group one and the same
// share.
internal proof fn same_contract_same_share(
  basis: Basis,
  contract: Contract,
  other: Contract,
  samples: [ValidSample],
  group: Group,
) {
  require contract == other, basis.follows(other, samples, group)
  claim not has_no_share(contract, samples, group)
  claim every each: Basis {
    if each.follows(contract, samples, group) { each == basis }
  }

  prove every step: Step {
    pool_samples(contract, step, samples, group) == pool_samples(other, step, samples, group)
  }
}
