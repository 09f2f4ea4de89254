// What the caller knows was sent out, to check the settlements that were kept against.
pub module

import ./shares { Cost }

// `last_number` is 0 before the first settlement. `billed` is all debits less all credits.
pub data Books { last_number: Int, billed: Cost }

pub Books is Shown {
  fn text(self) -> LogLine { "settlement {@last_number} with {@billed} billed" }
}
