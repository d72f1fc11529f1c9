// Decides which lines a spelling replaces and what it keeps of them. safety.stet decides whether
// they can be replaced. Positions in both are indexes into a reading's lines, which start at 0.

part of envfiles

// A file that's being compared, with each dialect's reading of it.
type SharedFile {
  sources: [Str],  // Its lines, without their line feeds.
  readings: [Reading],
  dialects: [Dialect],
  variables: read Variables,
}
  claim have_lines(@readings, @sources.size)

// A proposal to write this setting in place of the lines from `start` up to `end`.
data Replacement { start: Size, end: Size, setting: read Setting } where start < end

// Returns the text with the rival's spelling in place. Returns none if it has no spelling, or if
// its statement is no longer at that line. A spelling can move the lines below it, so to use
// several from one comparison, start with the last. Otherwise it can replace the wrong one of two
// equal lines.
pub fn Disagreement.mend(self, text: Str, rival: Rival) -> Text? {
  spelling = try rival.spelling
  lines = text.split('\n').list()
  start = try Size.of(@line - 1)
  end = start + rival.line_count
  if end > lines.size or lines[start..end].join("\n") != rival.statement { return none }
  lines[..start].map(line => "{line}\n").join("") + spelling + lines[end..].join("\n")
}

// A spelling starts where every reader starts a statement, and replaces a whole statement of the
// rival's readers and no other. It keeps that statement's comment.
spec fn is_well_placed(rival: Rival, start: Int, readings: [Reading]) -> Bool {
  spelling = rival.spelling else return true
  end = start + rival.line_count
  (every reading in readings { not continues_at(reading, start) })
    and ends_statement(start, end, rival.meaning, readings)
    and keeps_comment(spelling, start, end, rival.meaning, readings)
}

// If each of the rival's readers finds a comment after its statement, the spelling has one of
// those.
spec fn keeps_comment(
  spelling: Text,
  start: Int,
  end: Int,
  meaning: Meaning,
  readings: [Reading],
) -> Bool {
  (every reading in readings { reading.lines.get(start) != meaning }) or any reading in readings {
    reading.lines.get(start) == meaning
      and if reading.trimmings.comments.get(end - 1) is some(comment) {
        has_comment(spelling, comment)
      }
  }
}

spec fn ends_statement(start: Int, end: Int, meaning: Meaning, readings: [Reading]) -> Bool {
  (every reading in readings {
    if reading.lines.get(start) == meaning {
      every i in start + 1..end { continues_at(reading, i) }
    }
  })
    and any reading in readings {
      reading.lines.get(start) == meaning and not continues_at(reading, end)
    }
}

spec fn continues_at(reading: Reading, index: Int) -> Bool {
  reading.lines.get(index) is some(:continues(_))
}

// Returns where the statement at `start` ends, for the readers that give it this meaning. If they
// differ, the first end counts, so that a spelling doesn't replace another statement of theirs.
fn SharedFile.end_of_rival(self, start: Size, meaning: Meaning) -> Size {
  proved require start < @sources.size

  claim start < result <= @sources.size
  claim if meaning is not :continues(_)
      and @readings.any(reading => reading.lines[start] == meaning) {
    ends_statement(start, result, meaning, @readings)
  }

  if meaning is :continues(_) { return start + 1 }
  for end in start + 1..@sources.size {
    if @readings.any(
      reading => reading.lines[start] == meaning and reading.lines[end] is not :continues(_)
    ) {
      return end
    }
  }

  @sources.size
}

// Returns what to write in place of the lines from `start` up to `end`, to give them this meaning.
fn SharedFile.spelling_in_place(self, start: Size, end: Size, meaning: Meaning) -> Text? {
  proved require start < end <= @sources.size

  claim if result is some(spelling) {
    meaning is :sets(setting)
      and spells(spelling, setting, @dialects)
      and every reading in @readings { not continues_at(reading, start) }
  }

  claim if result is some(spelling) { keeps_comment(spelling, start, end, meaning, @readings) }

  :sets(setting) = meaning else return none
  if not @is_safe(Replacement { start, end, setting }) { return none }

  is_exported = @readings.any(reading => reading.trimmings.exports.has(start))
  prefix = export_prefix(is_exported, @dialects)
  assignment = try plain_assignment(prefix, setting, @open_marks_above(start), @dialects)

  // The comment can have an open mark in it, since it didn't close that quote before.
  finish_assignment(
    assignment,
    comment_of_rival(start, end, meaning, @readings),
    line_end_of(start, end, @sources),
    layout => is_spelling(layout, setting, @dialects),
  )
}

// Returns the marks of the quotes that the lines above `start` have left open for some reader.
fn SharedFile.open_marks_above(self, start: Size) -> List<Mark> {
  @readings
    .flat_map(reading => reading.open_quotes.filter(quote => quote.line <= start))
    .map(quote => quote.mark)
}

// Returns the statement's trailing comment, if all the readers that give it this meaning find one.
// If they start it at different places, the shortest is what they all take for a comment.
fn comment_of_rival(start: Size, end: Size, meaning: Meaning, readings: [Reading]) -> Text? {
  claim (result is none and every reading in readings { reading.lines.get(start) != meaning })
    or any reading in readings {
      reading.lines.get(start) == meaning and reading.trimmings.comments.get(end - 1) == result
    }

  var shortest: Text? = none
  for reading in readings {
    if reading.lines.get(start) != meaning { continue }
    comment = try reading.trimmings.comments.get(end - 1)
    if shortest is some(other) and other.size <= comment.size { continue }
    shortest = comment
  }

  shortest
}
