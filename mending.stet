// Decides which lines a spelling replaces, and whether it's safe among the file's other lines.
// Positions here are indexes into a reading's lines, which start at 0.

part of envfiles

// Returns the text with the rival's spelling in place. Returns none if it has no spelling, or if
// its statement is no longer at that line. A spelling can move the lines below it, so to use
// several from one comparison, start with the last.
pub fn Disagreement.mend(self, text: Str, rival: Rival) -> Text? {
  spelling = try rival.spelling
  lines = text.split('\n').list()
  start = try Size.of(@line - 1)
  end = start + rival.line_count
  if end > lines.size or lines[start..end].join("\n") != rival.statement { return none }
  lines[..start].map(line => "{line}\n").join("") + spelling + lines[end..].join("\n")
}

// A spelling starts where every reader starts a statement, and replaces a whole statement of the
// rival's readers and no other.
spec fn is_well_placed(rival: Rival, start: Int, readings: [Reading]) -> Bool {
  rival.spelling is none
    or ((every reading in readings { not continues_at(reading, start) })
      and ends_statement(start, start + rival.line_count, rival.meaning, readings))
}

spec fn ends_statement(start: Int, end: Int, meaning: Meaning, readings: [Reading]) -> Bool {
  (every reading in readings {
    if reading.lines.get(start) == meaning {
      every i in start + 1..end { continues_at(reading, i) }
    }
  })
    and any reading in readings {
      reading.lines.get(start) == meaning and not continues_at(reading, end)
    }
}

spec fn continues_at(reading: Reading, index: Int) -> Bool {
  reading.lines.get(index) is some(:continues(_))
}

// Returns where the statement at `start` ends, for the readers that give it this meaning. If they
// differ, the first end counts, so that a spelling doesn't replace another statement of theirs.
fn end_of_rival(start: Size, meaning: Meaning, line_count: Size, readings: [Reading]) -> Size {
  proved require start < line_count and have_lines(readings, line_count)

  claim start < result <= line_count
  claim if meaning is not :continues(_)
      and readings.any(reading => reading.lines[start] == meaning) {
    ends_statement(start, result, meaning, readings)
  }

  if meaning is :continues(_) { return start + 1 }
  for end in start + 1..line_count {
    if readings.any(
      reading => reading.lines[start] == meaning and reading.lines[end] is not :continues(_)
    ) {
      return end
    }
  }

  line_count
}

// Returns what to write in place of the lines from `start` up to `end`.
fn spelling_in_place(
  start: Size,
  end: Size,
  meaning: Meaning,
  sources: [Str],
  readings: [Reading],
  dialects: [Dialect],
) -> Text? {
  proved require start < end <= sources.size and have_lines(readings, sources.size)

  claim if result is some(spelling) {
    meaning is :sets(setting)
      and (every dialect in dialects { reads_back(spelling, setting.name, setting.value, dialect) })
      and every reading in readings { not continues_at(reading, start) }
  }

  :sets(setting) = meaning else return none

  // Nothing written here can help a dialect that takes this line as part of an earlier value.
  if is_inside_value(start, readings) { return none }

  // Another reader's value may go on past `end`, and it would read the rest as statements.
  var common_end = end
  while common_end < sources.size and is_inside_value(common_end, readings) { common_end += 1 }
  if common_end > end and not can_stand_alone(sources[end..common_end], dialects) { return none }
  if readings.any(reading => may_break_references(reading, start, end, setting)) { return none }

  open_quotes =
    readings.flat_map(reading => reading.open_quotes.filter(quote => quote.line <= start))
  spell_avoiding(open_quotes.map(quote => quote.mark), setting.name, setting.value, dialects)
}

fn is_inside_value(index: Size, readings: [Reading]) -> Bool {
  readings.any(reading => reading.lines.get(index) is some(:continues(_)))
}

// Says whether every dialect can read these lines, with nothing that runs on into later ones.
fn can_stand_alone(sources: [Str], dialects: [Dialect]) -> Bool {
  // The first line feed keeps a byte order mark from being skipped.
  text = "\n{sources.join("\n")}\n"
  dialects.all(dialect => {
    file = syntax.parse(text, dialect)
    file.open_quotes.is_empty()
      and file.lines.last() is some(:blank)
      and not file.lines.any(line => line is :bad(_, _))
  })
}

// A reader that refuses unset names could refuse a later line if a spelling took a name from it,
// emptied one so that a default is used, or brought out lines that it hasn't read yet.
fn may_break_references(reading: Reading, start: Size, end: Size, setting: Setting) -> Bool {
  proved require start < end <= reading.lines.size

  if reading.dialect.references.unset is not :refused { return false }
  keeps_first = match reading.lines[start] {
    :sets(before) => before == setting or (before.name == setting.name and setting.value != "")
    :clears(name) => name == setting.name
    :nothing | :continues(_) | :refused(_) => setting.value != ""
  }

  not keeps_first
    or reading.lines[start + 1..end].any(meaning => meaning is :sets(_) | :clears(_))
    or reading.lines.get(end) is some(:continues(_))
}
