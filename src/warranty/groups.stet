// The unit that claims, samples and notes are kept in.
pub module

import json { Json }
import time

pub type Name = Text where not it.is_blank(), "can't be blank"

// The cars that were sold in one market and produced in one month.
pub data Group { market: Name, month: time.YearMonth }

pub Group is Ordered, Json

pub Group is Shown {
  fn text(self) -> Text { "{@market} {@month}" }
}
