// Finds a way to write a value that several dialects read alike. It proposes a few spellings, and
// the real parser decides.

part of envfiles

table Quoting | mark: Str {
  unquoted    | ""
  single      | "'"
  double      | `"`
  backtick    | "`"
}

type Escaping = never | where_needed | wherever_possible

// One way to write a value.
data Notation { quoting: Quoting, escaping: Escaping }

// The order to try for a value with no references. Any quote is better than a backslash.
const plain_notations: List<Notation> =
  Escaping.all.flat_map(escaping => Quoting.all.map(quoting => Notation { quoting, escaping }))

// The order to try for a value that keeps its references. Double quotes come early, since most
// readers expand those, and they're easier to read than an unquoted value with backslashes in it.
const reference_notations: List<Notation> = [
  Notation { quoting: :unquoted, escaping: :never },
  Notation { quoting: :double, escaping: :never },
  Notation { quoting: :double, escaping: :where_needed },
  Notation { quoting: :double, escaping: :wherever_possible },
  Notation { quoting: :unquoted, escaping: :where_needed },
  Notation { quoting: :unquoted, escaping: :wherever_possible },
  Notation { quoting: :single, escaping: :never },
  Notation { quoting: :single, escaping: :where_needed },
  Notation { quoting: :single, escaping: :wherever_possible },
  Notation { quoting: :backtick, escaping: :never },
  Notation { quoting: :backtick, escaping: :where_needed },
  Notation { quoting: :backtick, escaping: :wherever_possible },
]

// Returns an assignment, ending in a line feed, that gives `name` this value in every dialect,
// whatever the variables are. Returns none if it finds no such spelling.
pub fn spell(name: Str, value: Str, dialects: [Dialect]) -> Text? {
  claim if result is some(line) {
    every dialect in dialects { reads_back(line, Setting { name, value }, dialect) }
  }

  claim if dialects.any(dialect => dialect.reserved_names.has(name)) { result is none }

  plain_assignment("", Setting { name, value }, [], dialects)
}

// Returns an assignment with no references, after a prefix. It has none of `open_marks`, which are
// those of the quotes that an earlier line has left open.
fn plain_assignment(
  prefix: Str,
  setting: Setting,
  open_marks: [Mark],
  dialects: [Dialect],
) -> Text? {
  claim if result is some(line) {
    every dialect in dialects { reads_back(line, setting, dialect) }
  }

  pieces = [Piece.literal(setting.value)]
  for notation in plain_notations {
    line = notation.assignment(prefix, setting.name, pieces, dialects)
    if is_acceptable(line, setting, open_marks, dialects) { return line }
  }

  // Where quotes are joined, each kind can hold the other's mark.
  joined = "{prefix}{setting.name}='{setting.value.replace("'", `'"'"'`)}'\n"
  if is_acceptable(joined, setting, open_marks, dialects) { joined } else { none }
}

// Says whether every dialect reads the layout as just this setting.
fn is_spelling(layout: Layout, setting: Setting, dialects: [Dialect]) -> Bool {
  dialects.all(dialect => reads_back(layout.text, setting, dialect, layout.comment_lines))
}

spec fn spells(text: Text, setting: Setting, dialects: [Dialect]) -> Bool {
  (every dialect in dialects { reads_back(text, setting, dialect) })
    or every dialect in dialects { reads_back(text, setting, dialect, comment_lines: 1) }
}

fn is_acceptable(line: Str, setting: Setting, open_marks: [Mark], dialects: [Dialect]) -> Bool {
  not open_marks.any(mark => line.contains("{mark.char}"))
    and dialects.all(dialect => reads_back(line, setting, dialect))
}

// Says whether the text is just this setting, below `comment_lines` lines that do nothing.
fn reads_back(text: Str, setting: Setting, dialect: Dialect, comment_lines: Size = 0) -> Bool {
  claim if result { not dialect.reserved_names.has(setting.name) }
  claim if result {
    every i, line in syntax.parse(text, dialect).lines {
      i == comment_lines or line is :blank | :continues(_)
    }
  }

  line_of_setting(text, setting, dialect) == comment_lines
}

// Returns the index of the line that gives this setting. Returns none unless that's all that the
// text does, with no reference in it, and nothing that would run on into the lines after it.
fn line_of_setting(text: Str, setting: Setting, dialect: Dialect) -> Size? {
  file = syntax.parse(text, dialect)
  lines = file.lines
  index = try lines.find_where(line => line is not :blank)
  if index == lines.size - 1 or not file.open_quotes.is_empty() { return none }
  :assignment(found_name, pieces) = lines[index] else return none
  is_value = match pieces {
    [] => setting.value.is_empty()
    [:literal(found_value)] => found_value == setting.value
    else => false
  }

  is_alone = lines[index + 1..lines.size - 1].all(line => line is :continues(_))
    and lines[lines.size - 1] is :blank
  if found_name == setting.name and is_value and is_alone { index } else { none }
}

// Proposes an assignment, ending in a line feed. Its references are always in braces.
fn Notation.assignment(self, prefix: Str, name: Str, pieces: [Piece], dialects: [Dialect]) -> Text {
  var forms = Map<Char, Text>(), text = "{prefix}{name}={@quoting.mark}"
  for piece in pieces {
    match piece {
      :literal(part) if @escaping is :never => text.add(part)
      :literal(part) => for c in part.chars {
        text.add(forms.get_or_insert_by(c, () => @form_of(c, name, dialects)))
      }
      :bare(referred) | :braced(referred) => text.add("$\{{referred}\}")
      :open_default(referred) => text.add("$\{{referred}:-")
      :close_default => text.add("\}")
    }
  }

  text + @quoting.mark + "\n"
}

// Returns a way to write one character of `name`'s value. If none suits every dialect, it returns
// the character, which may yet do where it stands, as a $ does at the end of a value.
fn Notation.form_of(self, c: Char, name: Str, dialects: [Dialect]) -> Text {
  plain = "{c}"
  if c is 'a'..='z' | 'A'..='Z' | '0'..='9' { return plain }
  var forms: List<Text> = if @escaping is :where_needed { [plain] } else { [] }
  forms.push("\\{c}")
  for dialect in dialects {
    for style in [dialect.unquoted] + dialect.quotes.map(quote => quote.style) {
      for escape in style.escapes {
        if escape.means == plain { forms.push_unique("\\{escape.letter}") }
      }
    }
  }

  if c == '$' { forms.push("$$") }

  // A short name keeps the trial within any limit on lines.
  is_reserved = dialects.any(dialect => dialect.reserved_names.has("A"))
  trial = Setting { name: if is_reserved { name } else { "A" }, value: "x{c}x" }
  mark = @quoting.mark
  forms.first_where(
    form => is_acceptable("{trial.name}={mark}x{form}x{mark}\n", trial, [], dialects)
  ) else plain
}
