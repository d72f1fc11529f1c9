// Shows the characters that a person couldn't see, or that could take over a terminal. It doesn't
// use backslashes, since those are often what the readers disagree about.

import unicode

pub fn visible(text: Str) -> Text {
  var shown = ""
  for c in text.chars {
    match c {
      '\n' => shown.add("<LF>")
      '\r' => shown.add("<CR>")
      '\t' => shown.add("<TAB>")
      else => if is_invisible(c) {
        shown.add("<U+{Int(c).hex(4).upper_ascii()}>")
      } else {
        shown.push_char(c)
      }
    }
  }

  shown
}

fn is_invisible(c: Char) -> Bool {
  c.is_unsafe_to_print() or unicode.is_default_ignorable(c) or (c.is_space() and c != ' ')
}
