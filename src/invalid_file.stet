// The failure for a case's file or a kept settlement whose contents are refused.

import system

pub data InvalidFile { file: Text, problem: Text }

pub InvalidFile is Shown {
  fn text(self) -> LogLine { system.unquoted_line("{@file}: {@problem}") }
}
