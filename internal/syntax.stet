// Splits a file into statements by one dialect's rules. It never sees a variable.

import ../dialects { Dialect, Mark, Quote, Style }
import ./pieces { Piece, is_identifier }
import ./reasons { Reason }

pub type Line =
  | assignment(Text, List<Piece>)
  | lone_name(Text)
  | blank
  | continues(Int)                    // It's part of the statement that starts on that line.
  | bad(Reason, Box<BadAssignment>?)  // The Box keeps a Line small.

// A statement that's refused, but has a name and an =. `source` is the whole statement.
pub data BadAssignment { name: Text, source: Text }

// A quote that was searched to the end of the file, so that a later mark could still close it.
pub data OpenQuote { mark: Mark, line: Int }

// What the statements have besides their names and values, by the index of the line that it's on.
pub data Trimmings {
  exports: Set<Int> = Set(),
  // A trailing comment runs from its # to the end of its line, less any final CR.
  comments: Map<Int, Text> = Map(),
}

pub data File { lines: List<Line>, open_quotes: List<OpenQuote>, trimmings: Trimmings }

type Scanner {
  chars: [Char],
  dialect: read Dialect,
  at: Size = 0,
  // The line that the current statement starts on.
  line: Size = 1,
  // The current statement's name, once an = has been found after it.
  assigned: Text? = none,
  open_quotes: List<OpenQuote> = [],
  trimmings: Trimmings = Trimmings {},
  // For each Mark, how far a search has gone without finding one that closes. This keeps many
  // unclosed quotes from taking quadratic time.
  searched: [Size?; 3] = [none; 3],
} where at <= chars.size

// Where a line starts among the characters, and how many bytes it has in the file.
data Extent { start: Size, size: Size }

// Returns one Line more than the text has line feeds, whatever the dialect. `is_top` says whether
// the text starts its file, which is the only place where a byte order mark is skipped.
pub fn parse(text: Str, dialect: Dialect, is_top: Bool = true) -> File {
  claim result.lines.size == text.split('\n').list().size
  claim every line in result.lines {
    if line is :assignment(name, _) { not dialect.reserved_names.has(name) }
  }

  (chars, extents) = normalized(text, dialect, is_top)
  var scanner = Scanner { chars, dialect }, lines = List<Line>()
  while lines.size < extents.size {
    (line, continued) = scanner.scan(lines.size, extents)
    lines.push(line)
    lines.grow_by(continued, :continues(scanner.line))
  }

  File { lines, open_quotes: scanner.open_quotes, trimmings: scanner.trimmings }
}

// Reads the statement that starts on the line at `index`, and notes its comment. Returns it with
// the number of lines that it goes on for after that one.
fn Scanner.scan(edit self, index: Size, extents: [Extent]) -> (Line, Size) {
  proved require index < extents.size and extents[index].start <= @chars.size

  start = extents[index].start
  @at = start
  @line = index + 1
  @assigned = none
  var syntax_error: Reason? = none
  line = @statement() catch reason {
    syntax_error = reason
    Line.blank
  }

  comment = if line is :blank { none } else { @comment() }
  @skip_while(c => c != '\n')
  later = extents[index + 1..]
  continued = later.find_where(extent => extent.start > @at) else later.size
  if comment is some(found) { @trimmings.comments[index + continued] = found }

  source = @chars[start..@at]
  taken = extents[index..index + 1 + continued]
  reason = @refusal(source, taken, syntax_error) else return (line, continued)
  (:bad(reason, bad_assignment(@assigned, source)), continued)
}

// Returns why the current statement is refused, if it is. A character that's unsupported anywhere
// comes first, then a line that's too long, and then whatever stopped the scanner.
fn Scanner.refusal(self, source: [Char], extents: [Extent], take syntax_error: Reason?) -> Reason? {
  reason: Reason? = if first_unsupported(source, @dialect) is some(c) {
    :unsupported(c)
  } else if @dialect.max_line_size is some(limit) and extents.any(extent => extent.size > limit) {
    :too_long
  } else {
    syntax_error
  }

  // A reserved name outranks only what's unsupported, since no other value would mend UID=$(id -u).
  if @assigned is some(name)
      and @dialect.reserved_names.has(name)
      and reason is none | some(:unsupported(_)) {
    return :reserved_name(name)
  }

  reason
}

fn bad_assignment(assigned: Text?, source: [Char]) -> Box<BadAssignment>? {
  Box.of(BadAssignment { name: try assigned, source: Text.from_chars(source) })
}

// Says whether these lines would end a quote that an earlier line has left open.
pub fn would_close(text: Str, quote: Quote) -> Bool {
  chars = text.char_list()
  dialect = Dialect { name: "any" }  // Only the quote's own rules say where it ends.
  var scanner = Scanner { chars, dialect }
  scanner.find_closing(quote, 0) is not none
}

// Returns the characters that the dialect sees, and an Extent for each line.
fn normalized(text: Str, dialect: Dialect, is_top: Bool) -> (List<Char>, List<Extent>) {
  claim result.1.size == text.split('\n').list().size
  claim every extent in result.1 { extent.start <= result.0.size }

  var chars = List<Char>(), extents = List<Extent>()
  for index, source in text.split('\n').list() {
    if index > 0 { chars.push('\n') }
    extents.push(Extent { start: chars.size, size: source.size })
    var body = source
    if is_top and index == 0 and dialect.skips_byte_order_mark {
      body = body.trim_prefix("\u{feff}")
    }

    if dialect.carriage_returns is not :kept { body = body.trim_suffix("\r") }
    for c in body.chars { chars.push(c) }
  }

  (chars, extents)
}

// No environment can hold a NUL. A CR that ends a line would give dialects different line numbers.
fn first_unsupported(source: [Char], dialect: Dialect) -> Char? {
  try if dialect.carriage_returns is :end_lines {
    source.first_where(c => c is '\0' | '\r')
  } else {
    source.first_where(c => c == '\0')
  }
}

// A reader that has a shell's references is taken to have its rules for export and $' too.
fn is_shell(dialect: Dialect) -> Bool { dialect.references.forms is :shell }

fn is_blank(c: Char, dialect: Dialect) -> Bool { dialect.blanks.any(blank => blank == c) }

fn Scanner.statement(edit self) -> Line fails Reason {
  claim @at >= old @at and @chars == old @chars

  dialect = @dialect
  @skip_while(c => is_blank(c, dialect) or dialect.leading_blanks.any(blank => blank == c))
  if @is_at_line_end() or @peek() == '#' { return :blank }

  is_exported = @skip_export()
  if is_exported { @trimmings.exports.add(@line - 1) }
  if is_exported and @is_at_comment() {
    if dialect.lone_name is :refused { fail :bad_name }
    return :blank
  }

  name = @name(is_exported)
  name_end = @at
  @skip_blanks()

  // Where spaces are kept, only a comment can follow one here.
  if @dialect.spaces is :kept and not @is_at_comment() { @at = name_end }
  if @peek() == '=' {
    @assigned = name
    if @at > name_end and @dialect.spaces is :end_value { fail :misplaced_space }
    @at += 1
    return :assignment(name, @value(is_exported))
  }

  if not @is_at_end_or_comment() { fail @refusal_at(@at, :bad_name) }
  if @dialect.lone_name is not :refused { return :lone_name(name) }
  if is_exported { :blank } else { fail :no_value }
}

fn Scanner.skip_export(edit self) -> Bool fails Reason {
  keyword: [Char] = ['e', 'x', 'p', 'o', 'r', 't']
  if @chars[@at..].first_items(keyword.size) != keyword { return false }
  if not @is_blank_at(@at + keyword.size) { return false }
  if not @dialect.allows_export { fail :export_prefix }
  @at += keyword.size
  @skip_blanks()
  true
}

fn Scanner.name(edit self, is_exported: Bool) -> Text fails Reason {
  dialect = @dialect
  ends_at_hash = dialect.names is :words_without_hash
  start = @at
  @skip_while(c => not (c is '=' | '\n' or is_blank(c, dialect) or (c == '#' and ends_at_hash)))
  name = @chars[start..@at]
  is_valid = match dialect.names {
    :identifiers => is_identifier(name)
    :words | :words_without_hash => not name.is_empty()
  }

  if not is_valid {
    if is_exported and is_shell(dialect) { check_export_word(name) }
    fail @refusal_at(@at - 1, :bad_name)
  }

  // Some readers take the quotes off a name, and others don't.
  if dialect.quote_for(name[0]) is not none { fail :unsupported(name[0]) }
  Text.from_chars(name)
}

// A shell's export has options. It also takes the quotes off its word and expands it, which may
// leave a good name.
fn check_export_word(word: [Char]) fails Reason {
  if word.first() == '-' { fail :unsupported('-') }
  if word.first_where(c => c is '\\' | '\'' | '"' | '$' | '*' | '?' | '[' | '{') is some(c) {
    fail :unsupported(c)
  }
}

fn Scanner.value(edit self, is_exported: Bool) -> List<Piece> fails Reason {
  dialect = @dialect
  if dialect.spaces is :trimmed { @skip_blanks() }
  value_start = @at

  // Shells differ over braces in an argument, which is what follows export.
  is_argument = is_exported and is_shell(dialect)
  var value = List<Piece>(), outside_quotes = List<Char>()
  loop {
    decreases @chars.size - @at

    if @peek() is some(c)
        and dialect.quote_for(c) is some(quote)
        and @quoted(quote) is some(inside) {
      pieces.decode(inside, quote.style, dialect.references, edit value)
      if dialect.after_quote is :joined { continue }
      @skip_blanks()
      if dialect.after_quote is :refused and not @is_at_end_or_comment() { fail :text_after_quote }
      @skip_while(ignored => ignored is not '#' | '\n')
      return value
    }

    part_start = @at
    part = @unquoted(value_start)
    if is_argument { outside_quotes.extend(part) }
    pieces.decode(part, dialect.unquoted, dialect.references, edit value)
    if not (@at > part_start and @is_at_joined_quote()) { break }

    // Shells differ over $'…' and $"…".
    if part.last() == '$' and is_shell(dialect) { fail :unsupported('$') }
  }

  if is_argument and has_brace_list(outside_quotes) { fail :unsupported('{') }
  @skip_blanks()
  if not @is_at_end_or_comment() { fail @refusal_at(@at, :misplaced_space) }
  value
}

// Returns the comment that starts here, at the end of a statement.
fn Scanner.comment(self) -> Text? {
  if not @is_at_comment() { return none }
  rest = @chars[@at..]
  Text.from_chars(rest[..rest.find('\n') else rest.size]).trim_end_chars("\r")
}

// Says whether a shell's unquoted characters may hold a list such as {a,b} or {1..3}.
fn has_brace_list(chars: [Char]) -> Bool {
  var previous: Char? = none, is_open = false, is_list = false, at = 0
  while chars.get(at) is some(c) {
    match c {
      '{' if previous != '$' => is_open = true
      ',' => is_list = is_open
      '.' if previous == '.' => is_list = is_open
      '}' if is_list => return true
      else => {}
    }

    // An escaped character is ordinary, and a continued line counts for nothing.
    if not (c == '\\' and chars.get(at + 1) == '\n') { previous = c }
    at += if c == '\\' { 2 } else { 1 }
  }

  false
}

// A continued line is only followed inside a value. Anywhere else, the statement may yet be good.
fn Scanner.refusal_at(self, at: Int, take reason: Reason) -> Reason {
  is_continued = @chars.get(at) == '\\'
    and @chars.get(at + 1) == '\n'
    and @dialect.unquoted.unescape('\n') is not none
  if is_continued { :unsupported('\\') } else { reason }
}

// Returns what's inside the quote that opens here, or none if its mark is an ordinary character.
fn Scanner.quoted(edit self, quote: Quote) -> [Char]? fails Reason {
  claim @chars.size == old @chars.size
  claim if succeeds and result is not none { @at > old @at } else { @at == old @at }

  start = @at + 1
  end = @find_closing(quote, start) else {
    if @dialect.unclosed_quote is :literal { return none }
    fail :unclosed_quote
  }

  @at = end + 1
  @chars[start..end]
}

fn Scanner.find_closing(edit self, quote: Quote, start: Size) -> Size? {
  claim if result is some(end) { start <= end < @chars.size }

  if @searched[Int(quote.mark)] is some(reached) and start <= reached { return none }
  var at = start, fallback: Size? = none
  while @chars.get(at) is some(c) and (quote.is_multiline or c != '\n') {
    if c == quote.mark.char {
      if quote.closing is :unescaped or @chars.get(at - 1) != '\\' { return at }
      fallback = at
    }

    is_escape = quote.closing is :unescaped and @is_escape_at(at, quote.style)
    at += if is_escape and @chars[at + 1] != '\n' { 2 } else { 1 }
  }

  @searched[Int(quote.mark)] = at
  if quote.is_multiline {
    @open_quotes.push(OpenQuote { mark: quote.mark, line: @line })
  }

  fallback
}

// Returns an unquoted part of a value, without any spaces that the dialect drops from its end.
fn Scanner.unquoted(edit self, value_start: Size) -> [Char] {
  claim @chars.size == old @chars.size and @at >= old @at

  start = @at
  var end = start  // This is just past the last character that isn't a bare space.
  while not @is_at_line_end() {
    if @at > start and @is_at_joined_quote() { return @chars[start..@at] }
    if @peek() == '#' and @starts_comment(value_start, end) { return @chars[start..end] }
    if @is_blank_at(@at) {
      if @dialect.spaces is :end_value { break }
      @at += 1
    } else {
      @at += if @is_escape_at(@at, @dialect.unquoted) { 2 } else { 1 }
      end = @at
    }
  }

  if @dialect.spaces is :kept { @chars[start..@at] } else { @chars[start..end] }
}

// Says whether a # here starts a comment, if the value so far is in start..end.
fn Scanner.starts_comment(self, start: Size, end: Size) -> Bool {
  match @dialect.trailing_comments {
    :never => false
    :after_space => end < @at or (start == @at and @is_blank_at(start - 1))
    :after_value => start < end < @at
    :anywhere => true
  }
}

fn Scanner.is_at_joined_quote(self) -> Bool {
  @dialect.after_quote is :joined and @peek() is some(c) and @dialect.quote_for(c) is not none
}

fn Scanner.is_escape_at(self, at: Size, style: Style) -> Bool {
  pieces.escape_at(@chars, at, style) is not none
}

fn Scanner.peek(self) -> Char? { try @chars.get(@at) }

fn Scanner.is_blank_at(self, at: Int) -> Bool {
  @chars.get(at) is some(c) and is_blank(c, @dialect)
}

fn Scanner.is_at_line_end(self) -> Bool { @peek() is none or @peek() == '\n' }

fn Scanner.is_at_comment(self) -> Bool {
  @peek() == '#' and @dialect.trailing_comments is not :never
}

fn Scanner.is_at_end_or_comment(self) -> Bool { @is_at_line_end() or @is_at_comment() }

fn Scanner.skip_while(edit self, accepts: fn(Char) -> Bool) {
  claim @at >= old @at and @chars == old @chars

  while @at < @chars.size and accepts(@chars[@at]) { @at += 1 }
}

fn Scanner.skip_blanks(edit self) {
  dialect = @dialect
  @skip_while(c => is_blank(c, dialect))
}
