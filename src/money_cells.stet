// An amount as a user writes it, in a CSV file or on the command line.

import ./warranty/shares { Money }

// Money's own reader drops extra zeros, so it takes 1.500 for 1.50 where 1500 may have been meant.
pub data MoneyCell { amount: Money }

pub MoneyCell is Shown {
  fn text(self) -> Text { "{@amount}" }
}

pub MoneyCell is FromText {
  misfit = "must be a number with at most 2 decimal places"

  fn read(text: Str) -> MoneyCell? {
    has_exponent = text.has('e') or text.has('E')
    if has_exponent or decimal_places(text) > 2 { return none }
    MoneyCell { amount: try Money.read(text) }
  }
}

pub fn decimal_places(number: Str) -> Int { number.cut('.').1?.size else 0 }

pub type CostCell = MoneyCell where it.amount >= 0, "must be at least 0"
