// Splits a file into statements by one dialect's rules. It never sees a variable.

import ../dialects { Dialect }
import ./reasons { Reason }

pub type Line = assignment(Text, Text) | lone_name(Text) | blank | bad(Reason)

type Scanner { chars: [Char], dialect: read Dialect, at: Size = 0 }

// Returns one Line more than the text has line feeds, whatever the dialect.
pub fn parse(text: Str, dialect: Dialect) -> List<Line> {
  chars = normalized(text, dialect)
  var scanner = Scanner { chars, dialect }, lines = List<Line>()
  while scanner.at <= chars.size {
    start = scanner.at
    line = scanner.statement() catch reason { Line.bad(reason) }
    scanner.skip_while(c => c != '\n')
    source = chars[start..scanner.at]
    unsupported = source.first_where(c => is_unsupported(c, dialect))
    lines.push(if unsupported is some(c) { :bad(:unsupported(c)) } else { line })
    scanner.at += 1
  }

  lines
}

fn normalized(text: Str, dialect: Dialect) -> List<Char> {
  body = if dialect.skips_byte_order_mark { text.trim_prefix("\u{feff}") } else { text }
  if dialect.carriage_returns is :kept { return body.char_list() }
  body.trim_suffix("\r").replace("\r\n", "\n").char_list()
}

// No environment can hold a NUL. A CR that ends a line would give dialects different line numbers.
fn is_unsupported(c: Char, dialect: Dialect) -> Bool {
  c == '\0' or (c == '\r' and dialect.carriage_returns is :end_lines)
}

fn is_identifier(name: [Char]) -> Bool {
  name.first() is some(first) and not first.is_digit() and name.all(is_identifier_char)
}

fn is_identifier_char(c: Char) -> Bool { c is 'a'..='z' | 'A'..='Z' | '0'..='9' | '_' }

fn is_blank(c: Char, dialect: Dialect) -> Bool { c != '\n' and dialect.blanks.has(c) }

fn Scanner.statement(edit self) -> Line fails Reason {
  @skip_blanks()
  if @is_at_line_end() or @peek() == '#' { return :blank }

  is_exported = @skip_export()
  name = @name()
  name_end = @at
  if @dialect.spaces is not :kept { @skip_blanks() }
  if @peek() == '=' {
    if @at > name_end and @dialect.spaces is :end_value { fail :misplaced_space }
    @at += 1
    return :assignment(name, @value())
  }

  if not @is_at_end_or_comment() { fail :bad_name }
  if @dialect.lone_name is not :refused { return :lone_name(name) }
  if is_exported { :blank } else { fail :no_value }
}

fn Scanner.skip_export(edit self) -> Bool fails Reason {
  keyword: [Char] = ['e', 'x', 'p', 'o', 'r', 't']
  if @chars[@at..].first_items(keyword.size) != keyword { return false }
  if not @is_blank_at(@at + keyword.size) { return false }
  if not @dialect.allows_export { fail :export_prefix }
  @at += keyword.size
  @skip_blanks()
  true
}

fn Scanner.name(edit self) -> Text fails Reason {
  dialect = @dialect
  ends_at_hash = dialect.names is :words and dialect.trailing_comments is not :never
  start = @at
  @skip_while(c => not (c is '=' | '\n' or is_blank(c, dialect) or (c == '#' and ends_at_hash)))
  name = @chars[start..@at]
  is_valid = match dialect.names {
    :identifiers => is_identifier(name)
    :words => not name.is_empty()
  }

  if not is_valid { fail :bad_name }
  Text.from_chars(name)
}

fn Scanner.value(edit self) -> Text fails Reason {
  if @dialect.spaces is :trimmed { @skip_blanks() }
  value = Text.from_chars(@unquoted())
  @skip_blanks()
  if not @is_at_end_or_comment() { fail :misplaced_space }
  value
}

// Returns an unquoted value, without any spaces that the dialect drops from its end.
fn Scanner.unquoted(edit self) -> [Char] {
  start = @at
  var end = start  // This is just past the last character that isn't a space.
  while not @is_at_line_end() {
    if @peek() == '#' and @starts_comment(start, end) { return @chars[start..end] }
    if not @is_blank_at(@at) { end = @at + 1 } else if @dialect.spaces is :end_value { break }

    @at += 1
  }

  if @dialect.spaces is :kept { @chars[start..@at] } else { @chars[start..end] }
}

// Says whether a # here starts a comment, if the value so far is in start..end.
fn Scanner.starts_comment(self, start: Size, end: Size) -> Bool {
  match @dialect.trailing_comments {
    :never => false
    :after_space => end < @at or (start == @at and @is_blank_at(start - 1))
    :after_value => start < end < @at
    :anywhere => true
  }
}

fn Scanner.peek(self) -> Char? { try @chars.get(@at) }

fn Scanner.is_blank_at(self, at: Int) -> Bool {
  @chars.get(at) is some(c) and is_blank(c, @dialect)
}

fn Scanner.is_at_line_end(self) -> Bool { @peek() is none or @peek() == '\n' }

fn Scanner.is_at_end_or_comment(self) -> Bool {
  @is_at_line_end() or (@peek() == '#' and @dialect.trailing_comments is not :never)
}

fn Scanner.skip_while(edit self, accepts: fn(Char) -> Bool) {
  while @at < @chars.size and accepts(@chars[@at]) { @at += 1 }
}

fn Scanner.skip_blanks(edit self) {
  dialect = @dialect
  @skip_while(c => is_blank(c, dialect))
}
