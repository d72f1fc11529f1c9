// Decides which lines a spelling replaces, what it keeps of them, and whether it's safe among the
// file's other lines. Positions here are indexes into a reading's lines, which start at 0.

part of envfiles

// Returns the text with the rival's spelling in place. Returns none if it has no spelling, or if
// its statement is no longer at that line. A spelling can move the lines below it, so to use
// several from one comparison, start with the last.
pub fn Disagreement.mend(self, text: Str, rival: Rival) -> Text? {
  spelling = try rival.spelling
  lines = text.split('\n').list()
  start = try Size.of(@line - 1)
  end = start + rival.line_count
  if end > lines.size or lines[start..end].join("\n") != rival.statement { return none }
  lines[..start].map(line => "{line}\n").join("") + spelling + lines[end..].join("\n")
}

// A spelling starts where every reader starts a statement, and replaces a whole statement of the
// rival's readers and no other. It keeps that statement's comment.
spec fn is_well_placed(rival: Rival, start: Int, readings: [Reading]) -> Bool {
  spelling = rival.spelling else return true
  end = start + rival.line_count
  (every reading in readings { not continues_at(reading, start) })
    and ends_statement(start, end, rival.meaning, readings)
    and keeps_comment(spelling, start, end, rival.meaning, readings)
}

// If each of the rival's readers finds a comment after its statement, the spelling has one of
// those.
spec fn keeps_comment(
  spelling: Text,
  start: Int,
  end: Int,
  meaning: Meaning,
  readings: [Reading],
) -> Bool {
  (every reading in readings { reading.lines.get(start) != meaning }) or any reading in readings {
    reading.lines.get(start) == meaning
      and if reading.trimmings.comments.get(end - 1) is some(comment) {
        has_comment(spelling, comment)
      }
  }
}

spec fn ends_statement(start: Int, end: Int, meaning: Meaning, readings: [Reading]) -> Bool {
  (every reading in readings {
    if reading.lines.get(start) == meaning {
      every i in start + 1..end { continues_at(reading, i) }
    }
  })
    and any reading in readings {
      reading.lines.get(start) == meaning and not continues_at(reading, end)
    }
}

spec fn continues_at(reading: Reading, index: Int) -> Bool {
  reading.lines.get(index) is some(:continues(_))
}

// Returns where the statement at `start` ends, for the readers that give it this meaning. If they
// differ, the first end counts, so that a spelling doesn't replace another statement of theirs.
fn end_of_rival(start: Size, meaning: Meaning, line_count: Size, readings: [Reading]) -> Size {
  proved require start < line_count and have_lines(readings, line_count)

  claim start < result <= line_count
  claim if meaning is not :continues(_)
      and readings.any(reading => reading.lines[start] == meaning) {
    ends_statement(start, result, meaning, readings)
  }

  if meaning is :continues(_) { return start + 1 }
  for end in start + 1..line_count {
    if readings.any(
      reading => reading.lines[start] == meaning and reading.lines[end] is not :continues(_)
    ) {
      return end
    }
  }

  line_count
}

// Returns what to write in place of the lines from `start` up to `end`.
fn spelling_in_place(
  start: Size,
  end: Size,
  meaning: Meaning,
  sources: [Str],
  readings: [Reading],
  dialects: [Dialect],
  variables: Variables,
) -> Text? {
  proved require start < end <= sources.size and have_lines(readings, sources.size)

  claim if result is some(spelling) {
    meaning is :sets(setting)
      and spells(spelling, setting, dialects)
      and every reading in readings { not continues_at(reading, start) }
  }

  claim if result is some(spelling) { keeps_comment(spelling, start, end, meaning, readings) }

  :sets(setting) = meaning else return none

  // Nothing written here can help a dialect that takes this line as part of an earlier value.
  if is_inside_value(start, readings) { return none }

  // Another reader's value may go on past `end`, and it would read the rest as statements.
  var common_end = end
  while common_end < sources.size and is_inside_value(common_end, readings) { common_end += 1 }
  rest = sources[end..common_end]
  if not rest.is_empty() and not can_stand_alone(rest, dialects) { return none }
  for reading in readings {
    if may_break_references(reading, start, end, setting)
        or may_uncover_own_name(reading, start, end, setting)
        or may_release_own_name(reading, end, rest, variables) {
      return none
    }
  }

  open_quotes =
    readings.flat_map(reading => reading.open_quotes.filter(quote => quote.line <= start))
  open_marks = open_quotes.map(quote => quote.mark)
  prefix = export_prefix(readings.any(reading => reading.trimmings.exports.has(start)), dialects)
  assignment = try plain_assignment(prefix, setting, open_marks, dialects)

  // The comment can have an open mark in it, since it didn't close that quote before.
  comment = comment_of_rival(start, end, meaning, readings)
  line_end = line_end_of(start, end, sources)
  finish_assignment(assignment, comment, line_end, layout => is_spelling(layout, setting, dialects))
}

// Returns the statement's trailing comment, if all the readers that give it this meaning find one.
// If they start it at different places, the shortest is what they all take for a comment.
fn comment_of_rival(start: Size, end: Size, meaning: Meaning, readings: [Reading]) -> Text? {
  claim (result is none and every reading in readings { reading.lines.get(start) != meaning })
    or any reading in readings {
      reading.lines.get(start) == meaning and reading.trimmings.comments.get(end - 1) == result
    }

  var shortest: Text? = none
  for reading in readings {
    if reading.lines.get(start) != meaning { continue }
    comment = try reading.trimmings.comments.get(end - 1)
    if shortest is some(other) and other.size <= comment.size { continue }
    shortest = comment
  }

  shortest
}

fn is_inside_value(index: Size, readings: [Reading]) -> Bool {
  readings.any(reading => reading.lines.get(index) is some(:continues(_)))
}

// Says whether every dialect can read these lines, with nothing that runs on into later ones.
fn can_stand_alone(sources: [Str], dialects: [Dialect]) -> Bool {
  dialects.all(dialect => {
    file = parse_alone(sources, dialect)
    file.open_quotes.is_empty()
      and file.lines.last() is some(:blank)
      and not file.lines.any(line => line is :bad(_, _))
  })
}

fn parse_alone(sources: [Str], dialect: Dialect) -> syntax.File {
  syntax.parse("{sources.join("\n")}\n", dialect, is_top: false)
}

// A reader that refuses unset names could refuse a later line if a spelling took a name from it,
// emptied one so that a default is used, or brought out lines that it hasn't read yet.
fn may_break_references(reading: Reading, start: Size, end: Size, setting: Setting) -> Bool {
  proved require start < end <= reading.lines.size

  if reading.dialect.references.unset is not :refused { return false }
  keeps_first = match reading.lines[start] {
    :sets(before) => before == setting or (before.name == setting.name and setting.value != "")
    :clears(name) => name == setting.name
    :nothing | :continues(_) | :refused(_) => setting.value != ""
  }

  not keeps_first
    or reading.lines[start + 1..end].any(meaning => meaning is :sets(_) | :clears(_))
    or reading.lines.get(end) is some(:continues(_))
}

// A later line could come to need one of the reader's own values if a spelling emptied a shield, or
// took away a line that gives a value to a shield or a supplied name.
fn may_uncover_own_name(reading: Reading, start: Size, end: Size, setting: Setting) -> Bool {
  proved require start < end <= reading.lines.size

  var is_unchanged = reading.lines[start] == :sets(setting)
  for index in start..end {
    name = match reading.lines[index] {
      :sets(before) => before.name
      :clears(cleared) => cleared
      :nothing | :continues(_) | :refused(_) => continue
    }

    is_needed = is_shield(reading, name, end) or reading.dialect.supplied_names.has(name)
    if name != setting.name and is_needed { return true }
    if index > start { is_unchanged = false }
  }

  setting.value == "" and not is_unchanged and is_shield(reading, setting.name, end)
}

// So could the lines from `end` on that the reader took as part of a value, or those below them.
fn may_release_own_name(reading: Reading, end: Size, rest: [Str], variables: Variables) -> Bool {
  if reading.lines.get(end) is not some(:continues(_)) { return false }

  // A spelling can change what the lines above set or put in doubt, so only the caller's variables
  // are counted on to give a supplied name its value.
  earlier = Map<Text, Text?>()
  scope = Scope.without_doubts(earlier, variables)
  parse_alone(rest, reading.dialect).lines.any(line => match line {
    :assignment(name, pieces) =>
      is_shield(reading, name, end) or scope.has_own_name(pieces, reading.dialect)
    :lone_name(name) => is_shield(reading, name, end) or reading.dialect.supplied_names.has(name)
    :blank | :continues(_) | :bad(_, _) => false
  })
}

// Says whether a line from `start` on relies on this name as a shield.
fn is_shield(reading: Reading, name: Str, start: Size) -> Bool {
  reading.shields.get(name) is some(index) and index >= start
}
