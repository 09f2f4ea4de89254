// The reasons why a settlement can't be made.
pub module

import ./groups { Group, Name }

pub type Refusal =
  | repeated_sample(part: Name)
  | repeated_verdict(part: Name, revision: Int)
  | verdict_without_sample(part: Name)
  | repeated_claim(id: Name)
  | costs_too_large
  | no_share(Group)

pub Refusal is Shown {
  fn text(self) -> LogLine {
    match self {
      :repeated_sample(part) => "part {part} is sampled twice"
      :repeated_verdict(part, revision) => "part {part} has two verdicts with revision {revision}"
      :verdict_without_sample(part) => "part {part} has a verdict, but isn't among the samples"
      :repeated_claim(id) => "claim {id} is listed twice"
      :costs_too_large => "the claim costs add up to more than an amount can hold"
      :no_share(group) =>
        "{group} has too few valid samples in every pool, and the contract has no fallback_percent"
    }
  }
}
