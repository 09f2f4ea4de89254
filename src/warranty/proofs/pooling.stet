part of pooling

// The order of the samples makes no difference to a share.
internal proof fn order_is_ignored(
  basis: Basis,
  contract: Contract,
  a: [ValidSample],
  b: [ValidSample],
  group: Group,
) {
  require is_permutation(a, b), basis.follows(contract, a, group)
  claim basis.follows(contract, b, group)

  prove is_permutation(own_samples(a, group), own_samples(b, group))
  prove every step: Step {
    is_permutation(pool_samples(contract, step, a, group), pool_samples(contract, step, b, group))
  }
}
