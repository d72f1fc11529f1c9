// What one dialect makes of a file.

part of envfiles

pub data Setting { name: Text, value: Text }

// Lines are numbered from 1.
pub data Problem { line: Int, reason: Reason }

pub Problem is Shown {
  fn text(self) -> Text { "line {@line}: {@reason}" }
}

// What one line does.
pub type Meaning =
  | sets(Setting)
  | clears(Text)
  | nothing
  | continues(Int)  // It's part of a multi-line value that starts on that line.
  | refused(Reason)

pub type Reading {
  pub readonly dialect: Dialect,
  // The first item is for line 1, and the last is for whatever follows the last line feed.
  pub readonly lines: List<Meaning>,
  // A name that has been cleared has none.
  values: Map<Text, Text?>,
  open_quotes: List<syntax.OpenQuote>,
  trimmings: syntax.Trimmings,
  shields: Shields,
}
  claim holds_just(@values, @lines)

// What the last line to set or clear this name did. The outer none means that there's no such line.
spec fn last_given(lines: [Meaning], name: Text) -> Text?? {
  claim if result is some(some(_)) {
    any meaning in lines { sets_name(meaning, name) }
  }

  last = lines.last() else return none
  if last is :sets(setting) and setting.name == name { return some(some(setting.value)) }
  if last is :clears(cleared) and cleared == name { return some(none) }
  last_given(lines[..lines.size - 1], name)
}

spec fn sets_name(meaning: Meaning, name: Text) -> Bool {
  meaning is :sets(setting) and setting.name == name
}

// The index of the first line that sets this name, or the number of lines if none does.
spec fn first_set(lines: [Meaning], name: Text) -> Int {
  lines.find_where(meaning => sets_name(meaning, name)) else lines.size
}

// The values came to more than `max_total_size` bytes at this line.
pub data TooLarge { line: Int }

pub TooLarge is Shown {
  fn text(self) -> Text { "line {@line}: the values are larger than max_total_size" }
}

// Returns the file's settings, and fails at the first line that can't be read, even if the dialect
// would skip it.
pub fn read(
  text: Str,
  dialect: Dialect,
  variables: Variables = Map(),
  max_total_size: Size = system.default_decode_limit,
) -> List<Setting> fails Problem | TooLarge {
  // No line is passed over.
  claim if succeeds {
    spec reading = examine(text, dialect, variables, max_total_size)
    result == reading.settings() and every meaning in reading.lines { meaning is not :refused(_) }
  }

  // It only fails for a line that really is refused, or for the limit.
  claim if fails Problem { line, reason } {
    examine(text, dialect, variables, max_total_size).lines.get(line - 1) == :refused(reason)
  }

  reading = examine(text, dialect, variables, max_total_size)
  if reading.problems().first() is some(problem) { fail problem }
  reading.settings()
}

// Works out what each line means, and carries on past those that can't be read.
//
// References can double a value on every line, so pass `max_total_size` for a file that you don't
// trust. It limits the bytes in all of the values together, and not the time that the call takes.
pub fn examine(
  text: Str,
  dialect: Dialect,
  variables: Variables = Map(),
  max_total_size: Size = system.default_decode_limit,
) -> Reading fails TooLarge uses nothing {
  claim if succeeds {
    identical(result.dialect, dialect)
      and result.lines.size == syntax.parse(text, dialect).lines.size
  }

  // Every dialect numbers the lines alike.
  claim if succeeds { result.lines.size == text.split('\n').list().size }

  // A line's meaning comes from its own text, the lines before it and the variables.
  claim if succeeds {
    spec parsed = syntax.parse(text, dialect).lines
    every i, line in parsed {
      follows_from(parsed[..i], result.lines[..i], line, result.lines[i], dialect, variables)
    }
  }

  // Every value counts against the limit, even one that a later line replaces.
  claim if succeeds {
    result.lines.sum(meaning => value_size(meaning)) <= max_total_size
  }

  file = syntax.parse(text, dialect)
  var lines = List<Meaning>(), values = Map<Text, Text?>(), room: Size = max_total_size
  var doubts = Doubts(), shielded = Set<Int>()
  for index, line in file.lines {
    invariant lines.size == index
    invariant every i in 0..index {
      follows_from(file.lines[..i], lines[..i], file.lines[i], lines[i], dialect, variables)
    }

    invariant holds_just(values, lines)
    invariant doubts_just(doubts, file.lines[..index], lines, dialect)
    invariant lines.sum(meaning => value_size(meaning)) + room == max_total_size

    scope = Scope { earlier: values, variables, doubts }
    meaning = meaning_of(line, dialect, scope, room) else fail TooLarge { line: index + 1 }
    if meaning is :sets(_)
        and line is :assignment(_, pieces)
        and scope.has_own_name(pieces, dialect) {
      shielded.add(index)
    }

    match meaning {
      :sets(setting) => {
        room = Size.of(room - setting.value.size) else fail TooLarge { line: index + 1 }
        values[setting.name] = some(setting.value)
        doubts.settle(setting.name)
      }
      :clears(name) => {
        values[name] = none
        doubts.settle(name)
      }
      :refused(reason) => if spoils_file(reason, dialect) { doubts.raise(reach_of(line)) }
      :nothing | :continues(_) => {}
    }

    lines.push(meaning)
  }

  shields = find_shields(file.lines, shielded)
  Reading {
    dialect,
    lines,
    values,
    open_quotes: file.open_quotes,
    trimmings: file.trimmings,
    shields,
  }
}

spec fn value_size(meaning: Meaning) -> Int {
  if meaning is :sets(setting) { setting.value.size } else { 0 }
}

// The line has this meaning in a scope that holds just the earlier lines and the variables.
spec fn follows_from(
  parsed: [syntax.Line],
  earlier: [Meaning],
  line: syntax.Line,
  meaning: Meaning,
  dialect: Dialect,
  variables: Variables,
) -> Bool {
  any values: Map<Text, Text?> {
    any doubts: Doubts {
      any room: Size {
        holds_just(values, earlier)
          and doubts_just(doubts, parsed, earlier, dialect)
          and meaning_of(line, dialect, Scope { earlier: values, variables, doubts }, room)
            == meaning
      }
    }
  }
}

spec fn holds_just(values: Map<Text, Text?>, lines: [Meaning]) -> Bool {
  every name: Text { values.get(name) == last_given(lines, name) }
}

spec fn doubts_just(
  doubts: Doubts,
  parsed: [syntax.Line],
  lines: [Meaning],
  dialect: Dialect,
) -> Bool {
  every name: Text {
    doubts.has(name) == is_in_doubt(parsed, lines, dialect, name)
  }
}

// A line that spoils the file may have set this name, and no line has set or cleared it since.
spec fn is_in_doubt(parsed: [syntax.Line], lines: [Meaning], dialect: Dialect, name: Text) -> Bool {
  line = parsed.last() else return false
  last = lines.last() else return false
  if sets_name(last, name) or last == :clears(name) { return false }
  (last is :refused(reason) and spoils_file(reason, dialect) and reaches(reach_of(line), name))
    or is_in_doubt(parsed[..parsed.size - 1], lines[..lines.size - 1], dialect, name)
}

// Returns none if a value outgrows `room` while it's being expanded.
fn meaning_of(line: syntax.Line, dialect: Dialect, scope: Scope, room: Size) -> Meaning? {
  match line {
    :assignment(name, pieces) => {
      value = expand(pieces, dialect, scope, room) catch reason { return :refused(reason) }

      :sets(Setting { name, value: try value })
    }
    :lone_name(name) => match dialect.lone_name {
      :inherits => :sets(Setting { name, value: scope.variables.get(name) else return :nothing })
      :clears => :clears(name)
      :ignored | :refused => :nothing
    }
    :blank => :nothing
    :continues(first_line) => :continues(first_line)
    :bad(reason, _) => :refused(reason)
  }
}

// Returns each name once, in the order that the file first sets it, with the last value that it was
// given. If the reading isn't usable, these are only what its other lines say.
pub fn Reading.settings(self) -> List<Setting> {
  claim every setting in result { @get(setting.name) == setting.value }
  claim every name: Text {
    if @get(name) is not none { result.any(setting => setting.name == name) }
  }

  claim every i in 0..result.size {
    every j in 0..i { result[i].name != result[j].name }
  }

  claim every i in 0..result.size {
    every j in 0..i {
      first_set(@lines, result[j].name) < first_set(@lines, result[i].name)
    }
  }

  // The order of `values` won't do, since a name also gets a place there by being cleared.
  var settings = List<Setting>(), seen = Set<Str>()
  for index, meaning in @lines {
    invariant every name: Text { seen.has(name) == (first_set(@lines, name) < index) }
    invariant every setting in settings {
      seen.has(setting.name) and @get(setting.name) == setting.value
    }

    invariant every name: Text {
      if seen.has(name) and @get(name) is not none { settings.any(setting => setting.name == name) }
    }

    :sets(first) = meaning else continue
    if seen.has(first.name) { continue }
    seen.add(first.name)
    if @get(first.name) is some(value) { settings.push(Setting { name: first.name, value }) }
  }

  settings
}

pub fn Reading.get(self, name: Str) -> Str? {
  claim result == (last_given(@lines, name) else none)

  try try @values.get(name)
}

pub fn Reading.problems(self) -> List<Problem> {
  claim every index, meaning in @lines {
    if meaning is :refused(reason) { result.has(Problem { line: index + 1, reason }) }
  }

  claim every problem in result { @lines.get(problem.line - 1) == :refused(problem.reason) }

  var problems = List<Problem>()
  for index, meaning in @lines {
    if meaning is :refused(reason) { problems.push(Problem { line: index + 1, reason }) }
  }

  problems
}

// Says whether the reader really ends up with these settings. It doesn't if it refuses the file,
// and it may not if there's a line whose effect is doubts.
pub fn Reading.is_usable(self) -> Bool {
  claim result == every meaning in @lines {
    if meaning is :refused(reason) {
      @dialect.bad_lines is :skipped
        and reason is not :unsupported(_)
          | :reserved_name(_)
          | :supplied_name(_)
          | :unknown_reference(_)
    }
  }

  not @lines.any(meaning => meaning is :refused(reason) and spoils_file(reason, @dialect))
}

fn spoils_file(reason: Reason, dialect: Dialect) -> Bool {
  dialect.bad_lines is :fatal or reason.is_unsupported() or reason is :unknown_reference(_)
}
