// Where several dialects agree about a file, and where they don't.

part of envfiles

pub data Comparison {
  // One for each dialect, in the order that they were given.
  readings: List<Reading>,
  // The settings that every dialect ends up with, in the first one's order.
  portable: List<Setting>,
  // The settings that would be portable, if some other line didn't spoil the file for a dialect.
  blocked: List<Setting>,
  disagreements: List<Disagreement>,
  // The lines that no dialect can read.
  unreadable_lines: List<Int>,
}

// A line that dialects understand differently. `source` is that line, without its line feed.
pub data Disagreement { line: Int, source: Text, rivals: List<Rival> }

// One way to understand a line, with the names of the dialects that take it that way.
pub data Rival {
  dialects: List<Text>,
  meaning: Meaning,
  // If this meaning is the intended one, what to write in place of the assignment so that every
  // dialect has it. It ends in a line feed.
  spelling: Text?,
}

// Reads the text in each dialect. `max_total_size` is as for `examine`, and applies to each.
pub fn compare(
  text: Str,
  dialects: [Dialect],
  variables: Variables = Map(),
  max_total_size: Size = system.default_decode_limit,
) -> Comparison fails TooLarge {
  require not dialects.is_empty()

  readings = dialects.map(dialect => examine(text, dialect, variables, max_total_size))
  agreed = readings[0].settings().filter(setting => is_agreed(setting, readings))
  is_usable = readings.all(reading => reading.is_usable())

  var disagreements = List<Disagreement>(), unreadable_lines = List<Int>()
  for index, source in text.split('\n').list() {
    line = index + 1
    first = readings[0].lines[index]
    if not readings.all(reading => has_same_effect(reading.lines[index], first)) {
      disagreements.push(Disagreement { line, source, rivals: rivals_at(line, readings, dialects) })
    } else if first is :refused(_) {
      unreadable_lines.push(line)
    }
  }

  Comparison {
    readings,
    portable: if is_usable { agreed } else { [] },
    blocked: if is_usable { [] } else { agreed },
    disagreements,
    unreadable_lines,
  }
}

// Says whether every dialect can read every line, and reads it alike.
pub fn Comparison.is_clean(self) -> Bool {
  @disagreements.is_empty() and @unreadable_lines.is_empty()
}

fn is_agreed(setting: Setting, readings: [Reading]) -> Bool {
  readings.all(reading => reading.get(setting.name) == setting.value)
}

// A line inside a value has no effect of its own. If the value differs, its first line shows that.
fn has_same_effect(a: Meaning, b: Meaning) -> Bool {
  match a {
    :sets(_) | :clears(_) => a == b
    :nothing | :continues(_) => b is :nothing | :continues(_)
    :refused(_) => b is :refused(_)
  }
}

fn rivals_at(line: Int, readings: [Reading], dialects: [Dialect]) -> List<Rival> {
  var rivals = List<Rival>()
  for reading in readings {
    meaning = reading.lines[line - 1]
    if edit rivals.first_where(rival => rival.meaning == meaning) is some(rival) {
      rival.dialects.push(reading.dialect.name)
    } else {
      spelling = spelling_at(line, meaning, readings, dialects)
      rivals.push(Rival { dialects: [reading.dialect.name], meaning, spelling })
    }
  }

  rivals
}

fn spelling_at(line: Int, meaning: Meaning, readings: [Reading], dialects: [Dialect]) -> Text? {
  :sets(setting) = meaning else return none

  // Nothing written here can help a dialect that takes this line as part of an earlier value.
  if readings.any(reading => reading.lines[line - 1] is :continues(_)) { return none }

  open_quotes = readings.flat_map(reading => reading.open_quotes.filter(quote => quote.line < line))
  spell_avoiding(open_quotes.map(quote => quote.mark), setting.name, setting.value, dialects)
}
