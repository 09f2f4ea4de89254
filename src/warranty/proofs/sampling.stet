part of sampling

proof fn states_give_the_valid_samples(parts: [Part], samples: [Sample], verdicts: [Verdict]) {
  require parts.size == samples.size
  require every at, sample in samples {
    parts[at].as_valid()
      == if sample.status is :accepted and has_verdict(verdicts, sample.part) {
        some(ValidSample {
          group: sample.group,
          is_supplier_fault: blames_supplier(verdicts, sample.part),
        })
      } else {
        none
      }
  }

  claim kept_samples(parts) == valid_samples(samples, verdicts)

  if parts.size > 0 {
    states_give_the_valid_samples(parts[..parts.size - 1], samples[..parts.size - 1], verdicts)
  }
}

proof fn order_is_ignored(a: [Part], b: [Part]) {
  require is_permutation(a, b)
  claim is_permutation(kept_samples(a), kept_samples(b))

  prove every sample: ValidSample {
    kept_samples(a).count_of(sample) == kept_samples(b).count_of(sample)
  } by {
    counts_go_by_parts(a, each => each == sample)
    counts_go_by_parts(b, each => each == sample)
  }
}

proof fn counts_go_by_parts(parts: [Part], test: fn(ValidSample) -> Bool) {
  claim kept_samples(parts).count(test)
    == parts.count(part => part.as_valid() is some(sample) and test(sample))

  if parts.size > 0 { counts_go_by_parts(parts[..parts.size - 1], test) }
}

proof fn the_highest_revision_decides(verdicts: [Verdict], latest: Verdict) {
  require verdicts.has(latest), not are_tied(verdicts, latest.part, latest.revision)
  require every verdict in verdicts {
    verdict.part != latest.part or verdict.revision <= latest.revision
  }

  claim blames_supplier(verdicts, latest.part) == (latest.finding is :supplier)
}

// If `b` still has each valid part of `a` that passes a test, then no fewer of its samples pass it.
internal proof fn no_fewer_pass(a: [Part], b: [Part], test: fn(ValidSample) -> Bool) {
  require a.all_distinct(part => part.id)
  require every part in a {
    if part.as_valid() is some(sample) and test(sample) {
      b.any(other => other.id == part.id and other.as_valid() == sample)
    }
  }

  claim kept_samples(a).count(test) <= kept_samples(b).count(test)

  counts_go_by_parts(a, test)

  // Both sides are counted by their parts, which have ids to match up.
  counts_go_by_parts(b, test)
  in_a = a.filter(part => part.as_valid() is some(sample) and test(sample))
  in_b = b.filter(part => part.as_valid() is some(sample) and test(sample))
  pigeonhole(in_a, part => part.id, in_b.map(part => part.id))
}
