// Finds a way to write a value that several dialects read alike. It proposes a few spellings, and
// the real parser decides.

part of envfiles

type Escaping = never | where_needed | wherever_possible

// Returns an assignment, ending in a line feed, that gives `name` this value in every dialect,
// whatever the variables are. Returns none if it finds no such spelling.
pub fn spell(name: Str, value: Str, dialects: [Dialect]) -> Text? {
  claim if result is some(line) {
    every dialect in dialects { reads_back(line, name, value, dialect) }
  }

  claim if dialects.any(dialect => dialect.reserved_names.has(name)) { result is none }

  spell_avoiding([], "", name, value, dialects)
}

// The same, but after a prefix, and without the marks of quotes that an earlier line has left open.
fn spell_avoiding(
  open_marks: [Mark],
  prefix: Str,
  name: Str,
  value: Str,
  dialects: [Dialect],
) -> Text? {
  claim if result is some(line) {
    every dialect in dialects { reads_back(line, name, value, dialect) }
  }

  pieces = [Piece.literal(value)]
  for escaping in Escaping.all {
    for mark in ["", "'", `"`, "`"] {
      line = "{prefix}{name}={mark}{written(name, pieces, mark, escaping, dialects)}{mark}\n"
      if is_acceptable(line, open_marks, name, value, dialects) { return line }
    }
  }

  // Where quotes are joined, each kind can hold the other's mark.
  joined = "{prefix}{name}='{value.replace("'", `'"'"'`)}'\n"
  if is_acceptable(joined, open_marks, name, value, dialects) { joined } else { none }
}

// Gives an assignment its statement's comment and line end. Returns none if some dialect would miss
// the value wherever the comment went.
fn finish_spelling(
  assignment: Str,
  comment: Text?,
  line_end: LineEnd,
  setting: Setting,
  dialects: [Dialect],
) -> Text? {
  proved require spells(assignment, setting, dialects)

  claim if result is some(spelling) { spells(spelling, setting, dialects) }
  claim if result is some(spelling) and comment is some(kept) { has_comment(spelling, kept) }

  // The line end is never what's in the way.
  claim if result is none {
    every text in layouts_ending_in(:lf, assignment, comment) {
      not is_spelling(text, setting, dialects)
    }
  }

  for text in layouts(assignment, comment, line_end) {
    if text == assignment or is_spelling(text, setting, dialects) { return text }
  }

  none
}

// Says whether every dialect reads the text as just this setting, below any comment that it has.
fn is_spelling(text: Str, setting: Setting, dialects: [Dialect]) -> Bool {
  comment_lines = if text.starts_with("#") { 1 } else { 0 }
  dialects.all(dialect => reads_back(text, setting.name, setting.value, dialect, comment_lines))
}

spec fn spells(text: Text, setting: Setting, dialects: [Dialect]) -> Bool {
  (every dialect in dialects { reads_back(text, setting.name, setting.value, dialect) })
    or every dialect in dialects {
      reads_back(text, setting.name, setting.value, dialect, comment_lines: 1)
    }
}

spec fn has_comment(spelling: Text, comment: Text) -> Bool {
  spelling.starts_with(comment)
    or (spelling.size > 0 and spelling.bytes[..spelling.size - 1].ends_with(comment))
    or (spelling.ends_with("\r\n") and spelling.bytes[..spelling.size - 2].ends_with(comment))
}

fn is_acceptable(
  line: Str,
  open_marks: [Mark],
  name: Str,
  value: Str,
  dialects: [Dialect],
) -> Bool {
  not open_marks.any(mark => line.contains("{mark.char}"))
    and dialects.all(dialect => reads_back(line, name, value, dialect))
}

// Says whether the text is just this assignment, with no reference in it, and nothing that would
// run on into the lines after it. It comes after `comment_lines` lines that do nothing.
fn reads_back(text: Str, name: Str, value: Str, dialect: Dialect, comment_lines: Size = 0) -> Bool {
  claim if result { not dialect.reserved_names.has(name) }
  claim if result {
    every i, line in syntax.parse(text, dialect).lines {
      i == comment_lines or line is :blank | :continues(_)
    }
  }

  file = syntax.parse(text, dialect)
  lines = file.lines
  if lines.size < comment_lines + 2 or not file.open_quotes.is_empty() { return false }
  :assignment(found_name, pieces) = lines[comment_lines] else return false
  is_value = match pieces {
    [] => value.is_empty()
    [:literal(found_value)] => found_value == value
    else => false
  }

  found_name == name
    and is_value
    and lines[..comment_lines].all(line => line is :blank)
    and lines[comment_lines + 1..lines.size - 1].all(line => line is :continues(_))
    and lines[lines.size - 1] is :blank
}

// Returns a way to write a value inside `mark`. Its references are always in braces.
fn written(name: Str, pieces: [Piece], mark: Str, escaping: Escaping, dialects: [Dialect]) -> Text {
  var forms = Map<Char, Text>(), text = ""
  for piece in pieces {
    match piece {
      :literal(part) if escaping is :never => text.add(part)
      :literal(part) => for c in part.chars {
        text.add(forms.get_or_insert_by(c, () => form_of(name, c, mark, escaping, dialects)))
      }
      :bare(referred) | :braced(referred) => text.add("$\{{referred}\}")
      :open_default(referred) => text.add("$\{{referred}:-")
      :close_default => text.add("\}")
    }
  }

  text
}

// Returns a way to write one character inside `mark`. If none suits every dialect, it returns the
// character, which may yet do where it stands, as a $ does at the end of a value.
fn form_of(name: Str, c: Char, mark: Str, escaping: Escaping, dialects: [Dialect]) -> Text {
  plain = "{c}"
  if c is 'a'..='z' | 'A'..='Z' | '0'..='9' { return plain }
  var forms: List<Text> = if escaping is :where_needed { [plain] } else { [] }
  forms.push("\\{c}")
  for dialect in dialects {
    for style in [dialect.unquoted] + dialect.quotes.map(quote => quote.style) {
      for escape in style.escapes {
        if escape.means == plain { forms.push_unique("\\{escape.letter}") }
      }
    }
  }

  if c == '$' { forms.push("$$") }

  // A short name keeps the trial within any limit on lines.
  trial: Str = if dialects.any(dialect => dialect.reserved_names.has("A")) { name } else { "A" }
  forms.first_where(
    form => is_acceptable("{trial}={mark}x{form}x{mark}\n", [], trial, "x{c}x", dialects)
  ) else plain
}
