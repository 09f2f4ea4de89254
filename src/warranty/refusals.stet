// The reasons why a settlement can't be made or explained.
pub module

import ./books { Books }
import ./groups { Group, Name }

pub type Refusal =
  | repeated_sample(part: Name)
  | repeated_verdict(part: Name, revision: Int)
  | verdict_without_sample(part: Name)
  | repeated_claim(id: Name)
  | costs_too_large
  | no_share(Group)
  | unknown_market(Name)
  | out_of_sequence(expected: Int, found: Int)
  | inconsistent_settlement(number: Int)
  | books_differ(given: Books, kept: Books)
  | unconfirmed_drops(claims: Size, parts: Size, confirmed: Int)
  | no_line(Group)

pub Refusal is Shown {
  fn text(self) -> LogLine {
    match self {
      :repeated_sample(part) => "part {part} is sampled twice"
      :repeated_verdict(part, revision) => "part {part} has two verdicts with revision {revision}"
      :verdict_without_sample(part) => "part {part} has a verdict, but isn't among the samples"
      :repeated_claim(id) => "claim {id} is listed twice"
      :costs_too_large => "the claim costs add up to more than an amount can hold"
      :no_share(group) =>
        "{group} has too few valid samples in every pool, and the contract has no fallback_percent"
      :unknown_market(market) => "market {market} isn't in the contract"
      :out_of_sequence(expected, found) =>
        "expected settlement {expected}, but found settlement {found}"
      :inconsistent_settlement(number) =>
        "settlement {number} doesn't add up, or doesn't follow from the ones before it"
      :books_differ(given, kept) =>
        "your books end at {given}, but the settlements that are kept end at {kept}"
      :unconfirmed_drops(claims, parts, confirmed) =>
        "{claims + parts} dropped (claims: {claims}, parts: {parts}), but {confirmed} confirmed"
      :no_line(group) => "{group} has no line in this settlement or in the one before it"
    }
  }
}
