// Which returned parts count, and whose fault each one was.
pub module

part proofs/sampling

import ./groups { Group, Name }
import ./refusals { Refusal }
import ./repeats { first_repeat }

// A part that came back for examination. No verdict can make one that's thrown out count.
pub data Sample { part: Name, group: Group, status: Status = :accepted }
pub type Status = accepted | thrown_out

// A verdict overturns those on the same part that have a lower revision.
pub data Verdict { part: Name, revision: Revision, finding: Finding }
pub type Revision = Int where it >= 1
pub type Finding = supplier | carmaker | no_fault_found

// A sample that has a verdict and wasn't thrown out.
pub data ValidSample { group: Group, is_supplier_fault: Bool }

// A sampled part, valid or not, with its highest revision if it has a verdict.
pub data Part {
  id: Name,
  revision: Revision?,
  state: State? = none,  // Only a settlement of the `full` form has this (forms.stet).
}

pub data State { group: Group, outcome: Outcome }

// A part that's thrown out has no finding, whatever its verdicts are.
pub type Outcome = thrown_out | pending | found(Finding)

// Returns none if the part was thrown out or awaits its verdict.
pub fn State.finding(self) -> Finding? {
  if @outcome is :found(finding) { finding } else { none }
}

internal fn Part.as_valid(self) -> ValidSample? {
  state = try @state
  ValidSample { group: state.group, is_supplier_fault: (try state.finding()) is :supplier }
}

// Returns the valid samples, going by the parts' states. Every share is worked out from these.
internal fn valid_among(parts: [Part]) -> List<ValidSample> {
  claim result == kept_samples(parts)

  parts.filter_map(part => part.as_valid())
}

// Refuses samples and verdicts that don't say plainly what became of each part.
internal fn check(samples: [Sample], verdicts: [Verdict]) {
  claim if fails refusal { justify(refusal, samples, verdicts) }
  claim if succeeds {
    every refusal: Refusal { not justify(refusal, samples, verdicts) }
  }

  claim if succeeds { samples.all_distinct(sample => sample.part) }
  claim if succeeds {
    every part: Name {
      every revision: Int { not are_tied(verdicts, part, revision) }
    }
  }

  if first_repeat(samples, sample => sample.part) is some(part) {
    fail Refusal.repeated_sample(part)
  }

  // A verdict with a mistyped part would leave the one that it should overturn standing.
  parts = Set.of(samples.map(sample => sample.part))
  for verdict in verdicts {
    if not parts.has(verdict.part) { fail Refusal.verdict_without_sample(verdict.part) }
  }

  if first_repeat(verdicts, verdict => (verdict.part, verdict.revision)) is some((part, revision)) {
    fail Refusal.repeated_verdict(part, revision)
  }
}

// Returns a Part for each sample, in order of id. They must have passed `check`.
internal fn list_parts(samples: [Sample], verdicts: [Verdict]) -> List<Part> {
  proved require samples.all_distinct(sample => sample.part)
  proved require every part: Name {
    every revision: Int { not are_tied(verdicts, part, revision) }
  }

  claim result.all_distinct(part => part.id)
  claim are_parts_of(result, samples, verdicts)
  claim have_states_of(result, samples, verdicts)
  claim is_permutation(kept_samples(result), valid_samples(samples, verdicts))

  latest = latest_verdicts(verdicts)
  prove every part, verdict in latest {
    (verdict.finding is :supplier) == blames_supplier(verdicts, part)
  } by {
    the_highest_revision_decides(verdicts, verdict)
  }

  var parts = samples.map(sample => sample.to_part(latest.get(sample.part)))
  spec unsorted = parts
  prove have_states_of(parts, samples, verdicts)
  proof states_give_the_valid_samples(parts, samples, verdicts)
  parts.sort_by(part => part.id[..])
  proof order_is_ignored(parts, unsorted)
  parts
}

fn Sample.to_part(self, latest: read Verdict?) -> Part {
  outcome: Outcome = match (@status, latest) {
    (:thrown_out, _) => :thrown_out
    (:accepted, none) => :pending
    (:accepted, some(verdict)) => :found(verdict.finding)
  }

  Part { id: @part, revision: latest?.revision, state: State { group: @group, outcome } }
}

fn latest_verdicts(verdicts: [Verdict]) -> Map<Name, Verdict> {
  claim every part, latest in result { latest.part == part and verdicts.has(latest) }
  claim every verdict in verdicts {
    result.get(verdict.part) is some(latest) and latest.revision >= verdict.revision
  }

  var by_part = Map<Name, Verdict>()
  for verdict in verdicts {
    if by_part.get(verdict.part) is some(other) and other.revision > verdict.revision { continue }
    by_part[verdict.part] = verdict
  }

  by_part
}

// An appeal decides whose fault its part is, whatever was found before, and affects no other part.
pub proof fn an_appeal_has_the_last_word(earlier: [Verdict], appeal: Verdict, other: Name) {
  require every verdict in earlier {
    verdict.part != appeal.part or verdict.revision < appeal.revision
  }

  require other != appeal.part
  claim blames_supplier(earlier + [appeal], appeal.part) == (appeal.finding is :supplier)
  claim blames_supplier(earlier + [appeal], other) == blames_supplier(earlier, other)
}

// A sample that was thrown out might as well never have come back, whatever its verdicts are.
pub proof fn a_thrown_out_sample_has_no_say(
  above: [Sample],
  sample: Sample,
  below: [Sample],
  verdicts: [Verdict],
) {
  require sample.status is :thrown_out
  claim valid_samples(above + [sample] + below, verdicts) == valid_samples(above + below, verdicts)
}

// Whether the refusal says something that's true of these samples and verdicts.
pub spec fn justify(refusal: Refusal, samples: [Sample], verdicts: [Verdict]) -> Bool {
  match refusal {
    :repeated_sample(part) => samples.count(sample => sample.part == part) > 1
    :repeated_verdict(part, revision) => are_tied(verdicts, part, revision)
    :verdict_without_sample(part) =>
      has_verdict(verdicts, part) and not samples.any(sample => sample.part == part)
    else => false
  }
}

pub spec fn valid_samples(samples: [Sample], verdicts: [Verdict]) -> [ValidSample] {
  samples
    .filter(sample => sample.status is not :thrown_out and has_verdict(verdicts, sample.part))
    .map(sample => ValidSample {
      group: sample.group,
      is_supplier_fault: blames_supplier(verdicts, sample.part),
    })
}

pub spec fn kept_samples(parts: [Part]) -> [ValidSample] {
  parts.filter_map(part => part.as_valid())
}

// Whether these are just the sampled parts, each with its highest revision.
pub spec fn are_parts_of(parts: [Part], samples: [Sample], verdicts: [Verdict]) -> Bool {
  samples.all(sample => parts.any(part => part.id == sample.part)) and every part in parts {
    samples.any(sample => sample.part == part.id) and part.has_highest_revision(verdicts)
  }
}

// Whether each part has its sample's group, and the outcome that its status and its verdicts give.
pub spec fn have_states_of(parts: [Part], samples: [Sample], verdicts: [Verdict]) -> Bool {
  every part in parts {
    any sample in samples { part.has_state_of(sample, verdicts) }
  }
}

spec fn Part.has_state_of(self, sample: Sample, verdicts: [Verdict]) -> Bool {
  state = @state else return false
  @id == sample.part and state.group == sample.group and match state.outcome {
    :thrown_out => sample.status is :thrown_out
    :pending => sample.status is :accepted and not has_verdict(verdicts, @id)
    :found(finding) => sample.status is :accepted and any verdict in verdicts {
      verdict.part == @id and verdict.finding == finding and not is_overturned(verdicts, verdict)
    }
  }
}

spec fn Part.has_highest_revision(self, verdicts: [Verdict]) -> Bool {
  highest = @revision else return not has_verdict(verdicts, @id)
  verdicts.any(verdict => verdict.part == @id and verdict.revision == highest)
    and verdicts.all(verdict => verdict.part != @id or verdict.revision <= highest)
}

spec fn are_tied(verdicts: [Verdict], part: Name, revision: Int) -> Bool {
  verdicts.count(verdict => verdict.part == part and verdict.revision == revision) > 1
}

spec fn has_verdict(verdicts: [Verdict], part: Name) -> Bool {
  any verdict in verdicts { verdict.part == part }
}

spec fn blames_supplier(verdicts: [Verdict], part: Name) -> Bool {
  any verdict in verdicts {
    verdict.part == part and verdict.finding is :supplier and not is_overturned(verdicts, verdict)
  }
}

spec fn is_overturned(verdicts: [Verdict], verdict: Verdict) -> Bool {
  any later in verdicts {
    later.part == verdict.part and later.revision > verdict.revision
  }
}
