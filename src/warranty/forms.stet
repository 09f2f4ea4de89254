// The forms that a saved settlement can have. Each build kept all that the one before it did, and
// whatever any of them saved still opens.
//
// - `lines_only` has the number, the notes and the lines, and no list of parts. It's from the
//   builds before `--dropped`.
// - `with_parts` adds each part's id and highest revision. It's from the builds that had
//   `--dropped`, but not `explain`.
// - `full` adds the contract and each part's state. It's all that `Ledger.settle` makes today.
pub module

import json { Json }
import ./sampling { Part }
import ./warranty { Settlement }

pub table Form | keeps_parts: Bool | keeps_states: Bool {
  lines_only   | false             | false
  with_parts   | true              | false
  full         | true              | true
}

// An empty list of parts reads the same as a missing one, so a `with_parts` settlement of a case
// that had no samples passes for `lines_only` here. `of_saved` tells those two apart.
pub fn of(settlement: Settlement) -> Form {
  if settlement.contract is not none { return :full }
  if settlement.parts.is_empty() { :lines_only } else { :with_parts }
}

// `source` is the JSON that the settlement was decoded from.
pub fn of_saved(settlement: Settlement, source: [u8]) -> Form fails json.Error {
  claim if succeeds { result.fits(settlement) }

  form = of(settlement)
  if form is :lines_only and has_list_of_parts(source) { :with_parts } else { form }
}

data PartsOnly is Json { parts: List<Part>? }

fn has_list_of_parts(source: [u8]) -> Bool {
  // A search for the name, or an escape that could spell it, saves parsing a large file again.
  (source.contains("parts") or source.has('\\'))
    and json.decode<PartsOnly>(source).parts is not none
}

// Whether it has only some of the contract and the parts' states, as no build's settlement does.
internal fn is_mixed(settlement: Settlement) -> Bool {
  keeps_states = of(settlement).keeps_states
  settlement.parts.any(part => (part.state is not none) != keeps_states)
}

// Whether a settlement that was saved in this form could read as this one.
pub spec fn Form.fits(self, settlement: Settlement) -> Bool {
  match self {
    :lines_only => settlement.contract is none and settlement.parts.is_empty()
    :with_parts => settlement.contract is none
    :full => settlement.contract is not none
  }
}
