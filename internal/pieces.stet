// Decodes one part of a value, once its quotes have been taken off.

import ../dialects { Style }
import ./reasons { Reason }

pub fn decode(chars: [Char], style: Style, edit value: Text) fails Reason {
  var at = 0
  while chars.get(at) is some(c) {
    if escape_at(chars, at, style) is some(means) {
      value.add(means)
      at += 2
    } else {
      if style.unsupported.has(c) { fail :unsupported(c) }
      value.push_char(c)
      at += 1
    }
  }
}

// If an escape starts here, returns what its two characters stand for.
pub fn escape_at(chars: [Char], at: Size, style: Style) -> Text? {
  if chars.get(at) == '\\' { style.unescape(try chars.get(at + 1)) } else { none }
}
