// What one dialect makes of a file.

part of envfiles

pub data Setting { name: Text, value: Text }

// Lines are numbered from 1.
pub data Problem { line: Int, reason: Reason }

pub Problem is Shown {
  fn text(self) -> Text { "line {@line}: {@reason}" }
}

// What one line does.
pub type Meaning =
  | sets(Setting)
  | clears(Text)
  | nothing
  | continues(Int)  // It's part of a multi-line value that starts on that line.
  | refused(Reason)

pub type Reading {
  pub readonly dialect: Dialect,
  // The first item is for line 1, and the last is for whatever follows the last line feed.
  pub readonly lines: List<Meaning>,
  // A name that has been cleared has none.
  values: Map<Text, Text?>,
  open_quotes: List<syntax.OpenQuote>,
}

// The values came to more than `max_total_size` bytes at this line.
pub data TooLarge { line: Int }

pub TooLarge is Shown {
  fn text(self) -> Text { "line {@line}: the values are larger than max_total_size" }
}

// Returns the file's settings, and fails at the first line that can't be read, even if the dialect
// would skip it.
pub fn read(
  text: Str,
  dialect: Dialect,
  variables: Variables = Map(),
  max_total_size: Size = system.default_decode_limit,
) -> List<Setting> fails Problem | TooLarge {
  reading = examine(text, dialect, variables, max_total_size)
  if reading.problems().first() is some(problem) { fail problem }
  reading.settings()
}

// Works out what each line means, and carries on past those that can't be read.
//
// References can double a value on every line, so pass `max_total_size` for a file that you don't
// trust. It limits the bytes in all of the values together.
pub fn examine(
  text: Str,
  dialect: Dialect,
  variables: Variables = Map(),
  max_total_size: Size = system.default_decode_limit,
) -> Reading fails TooLarge {
  file = syntax.parse(text, dialect)
  var lines = List<Meaning>(), values = Map<Text, Text?>(), room: Size = max_total_size
  for index, line in file.lines {
    scope = Scope { earlier: values, variables }
    meaning = meaning_of(line, dialect, scope, room) else fail TooLarge { line: index + 1 }
    match meaning {
      :sets(setting) => {
        room = Size.of(room - setting.value.size) else fail TooLarge { line: index + 1 }
        values[setting.name] = some(setting.value)
      }
      :clears(name) => values[name] = none
      :nothing | :continues(_) | :refused(_) => {}
    }

    lines.push(meaning)
  }

  Reading { dialect, lines, values, open_quotes: file.open_quotes }
}

// Returns none if a value outgrows `room` while it's being expanded.
fn meaning_of(line: syntax.Line, dialect: Dialect, scope: Scope, room: Size) -> Meaning? {
  match line {
    :assignment(name, pieces) => {
      value = expand(pieces, dialect.references, scope, room) catch reason {
        return :refused(reason)
      }

      :sets(Setting { name, value: try value })
    }
    :lone_name(name) => match dialect.lone_name {
      :inherits => :sets(Setting { name, value: scope.variables.get(name) else return :nothing })
      :clears => :clears(name)
      :ignored | :refused => :nothing
    }
    :blank => :nothing
    :continues(first_line) => :continues(first_line)
    :bad(reason) => :refused(reason)
  }
}

// Returns each name once, in order of first appearance, with the last value that it was given. If
// the reading isn't usable, these are only what its other lines say.
pub fn Reading.settings(self) -> List<Setting> {
  @values.filter_map((name, value) => Setting { name, value: try value })
}

pub fn Reading.get(self, name: Str) -> Str? { try try @values.get(name) }

pub fn Reading.problems(self) -> List<Problem> {
  var problems = List<Problem>()
  for index, meaning in @lines {
    if meaning is :refused(reason) { problems.push(Problem { line: index + 1, reason }) }
  }

  problems
}

// Says whether the reader really ends up with these settings. It doesn't if it refuses the file,
// and it may not if there's a line whose effect is unknown.
pub fn Reading.is_usable(self) -> Bool {
  not @lines.any(meaning => meaning is :refused(reason) and spoils_file(reason, @dialect))
}

fn spoils_file(reason: Reason, dialect: Dialect) -> Bool {
  dialect.bad_lines is :fatal or reason is :unsupported(_)
}
