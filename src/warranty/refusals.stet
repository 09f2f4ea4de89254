// The reasons why a settlement can't be made.
pub module

import ./groups { Name }

pub type Refusal =
  | repeated_sample(part: Name)
  | repeated_verdict(part: Name, revision: Int)
  | verdict_without_sample(part: Name)

pub Refusal is Shown {
  fn text(self) -> LogLine {
    match self {
      :repeated_sample(part) => "part {part} is sampled twice"
      :repeated_verdict(part, revision) => "part {part} has two verdicts with revision {revision}"
      :verdict_without_sample(part) => "part {part} has a verdict, but isn't among the samples"
    }
  }
}
