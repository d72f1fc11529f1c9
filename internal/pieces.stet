// Splits a value into plain text and references, once its quotes have been taken off.

import ../dialects { References, Style }
import ./reasons { Reason }

pub type Piece =
  | literal(Text)
  | bare(Text)          // $NAME
  | braced(Text)        // ${NAME}
  | open_default(Text)  // ${NAME:-
  | close_default       // }

// Returns the name that this piece refers to.
pub fn Piece.reference(self) -> Str? {
  match self {
    :bare(name) | :braced(name) | :open_default(name) => name
    :literal(_) | :close_default => none
  }
}

// Adds the pieces of one quoted or unquoted part of a value. Adjacent literals are merged.
pub fn decode(chars: [Char], style: Style, references: References, edit value: List<Piece>)
    fails Reason {
  is_shell = references.forms is :shell
  last_brace = chars.find_last_where(c => c == '}') else -1
  var at = 0, open_defaults = 0
  while chars.get(at) is some(c) {
    // A shell has other rules for quoting inside a default.
    if is_shell and open_defaults > 0 and c is '\\' | '\'' { fail :unsupported(c) }

    if escape_at(chars, at, style) is some(means) {
      for each in means.chars { add_char(edit value, each) }
      at += 2
    } else if c == '}' and open_defaults > 0 {
      value.push(:close_default)
      open_defaults -= 1
      at += 1
    } else if c == '$' and style.expands and (is_shell or open_defaults == 0) {
      (piece, size) = dollar(chars[at..], references, can_close: at < last_brace)

      // The style's list doesn't cover a reference's marks or $$, but does its name or a lone $.
      if piece.reference() is some(name) {
        for each in name.chars { check_supported(each, style) }
      }

      if size == 1 { check_supported(c, style) }
      if piece is :open_default(_) { open_defaults += 1 }
      if piece is :literal(_) { add_char(edit value, '$') } else { value.push(piece) }
      at += size
    } else {
      check_supported(c, style)
      if c == '~' and style.expands_tilde and starts_path(value) { fail :unsupported(c) }
      add_char(edit value, c)
      at += 1
    }
  }

  if open_defaults > 0 { fail :unsupported('$') }
}

// If an escape starts here, returns what its two characters stand for.
pub fn escape_at(chars: [Char], at: Size, style: Style) -> Text? {
  if chars.get(at) == '\\' { style.unescape(try chars.get(at + 1)) } else { none }
}

pub fn is_identifier(name: [Char]) -> Bool {
  name.first() is some(first) and not first.is_digit() and name.all(is_identifier_char)
}

pub fn is_identifier_char(c: Char) -> Bool { c is 'a'..='z' | 'A'..='Z' | '0'..='9' | '_' }

fn check_supported(c: Char, style: Style) fails Reason {
  if style.unsupported.has(c) { fail :unsupported(c) }
}

fn add_char(edit value: List<Piece>, c: Char) {
  if edit value.last() is some(:literal(text)) {
    text.push_char(c)
  } else {
    value.push(:literal("{c}"))
  }
}

fn starts_path(value: [Piece]) -> Bool {
  match value.last() else return true {
    :literal(text) => text.ends_with(":")
    :open_default(_) => true
    :bare(_) | :braced(_) | :close_default => false
  }
}

// Reads what starts with the $ at the front of `chars`, and returns it with the number of
// characters that it takes. `can_close` says whether there's a } anywhere after it.
fn dollar(chars: [Char], references: References, can_close: Bool) -> (Piece, Size) fails Reason {
  require not chars.is_empty()
  claim if succeeds { 1 <= result.1 <= chars.size }

  is_shell = references.forms is :shell
  next = chars.get(1)
  if next == '$' and references.doubles_dollar { return (:literal("$"), 2) }
  if next == '{' and can_close and braced(chars, references) is some(found) { return found }

  end = 1 + (chars[1..].find_where(c => not is_identifier_char(c)) else chars.size - 1)
  name = chars[1..end]

  // A shell joins continued lines first, so the name may go on in the next one.
  if is_shell and chars[end..].first_items(2) == ['\\', '\n'] { fail :unsupported('$') }
  if references.forms is not :braced and is_identifier(name) {
    return (:bare(Text.from_chars(name)), end)
  }

  if is_shell
      and next is some('0'..='9' | '{' | '(' | '[' | '$' | '?' | '!' | '#' | '@' | '*' | '-') {
    fail :unsupported('$')
  }

  (:literal("$"), 1)
}

// Reads the ${NAME} or ${NAME:- at the front of `chars`, or returns none if it's neither.
fn braced(chars: [Char], references: References) -> (Piece, Size)? fails Reason {
  require chars.size >= 2
  claim if succeeds and result is some(found) { 1 <= found.1 <= chars.size }

  end = 2 + try chars[2..].find_where(c => c is '}' | ':' | '$' | '\\')
  if references.forms is :shell and not is_identifier(chars[2..end]) { return none }
  name = Text.from_chars(chars[2..end])
  match chars[end] {
    '}' => (:braced(name), end + 1)
    ':' if chars.get(end + 1) == '-' and references.defaults is not :never =>
      (:open_default(name), end + 2)
    ':' => none
    else => fail :unsupported(chars[end])
  }
}
