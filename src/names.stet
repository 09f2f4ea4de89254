// The rule for the ids, parts, markets and regions in a case's files.

import ./invalid_file { InvalidFile }

// An unseen character at one end makes another name that looks the same. Name itself allows them,
// since settlements that were issued with such names have to open.
pub fn check(file: Str, kind: Str, name: Str) {
  for (verb, end) in [("begins", name.chars.next()), ("ends", name.chars.next_back())] {
    if end is some(char) and (char.is_space() or char is '\u{200b}' | '\u{feff}') {
      code = Int(char).hex(4).upper_ascii()
      fail InvalidFile { file, problem: "{kind} \"{name}\" {verb} with U+{code}" }
    }
  }
}
