// Shows the characters that a person couldn't see, or that could take over a terminal. It doesn't
// use backslashes, since those are often what the readers disagree about.

pub fn visible(text: Str) -> Text {
  var shown = ""
  for c in text.chars {
    match c {
      '\n' => shown.add("<LF>")
      '\r' => shown.add("<CR>")
      '\t' => shown.add("<TAB>")
      else => if is_invisible(c) {
        shown.add("<U+{Int(c).hex(4).upper_ascii()}>")
      } else {
        shown.push_char(c)
      }
    }
  }

  shown
}

fn is_invisible(c: Char) -> Bool {
  c.is_unsafe_to_print()
    or c is '\u{a0}' | '\u{1680}' | '\u{2000}'..='\u{200b}' | '\u{202f}' | '\u{205f}' | '\u{3000}'
      | '\u{feff}'
}
