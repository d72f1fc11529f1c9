// Decides whether a spelling can go in a file without making some reader refuse another line.

part of envfiles

fn SharedFile.is_safe(self, replacement: Replacement) -> Bool {
  proved require replacement.end <= @sources.size

  // Nothing written here can help a dialect that takes this line as part of an earlier value.
  if @is_inside_value(replacement.start) { return false }

  released = @released_at(replacement.end)
  if not released.is_empty() and not can_stand_alone(released, @dialects) { return false }
  not @readings.any(
    reading => may_break_references(reading, replacement)
      or may_uncover_own_name(reading, replacement)
      or may_release_own_name(reading, replacement.end, released, @variables)
  )
}

fn SharedFile.is_inside_value(self, index: Size) -> Bool {
  @readings.any(reading => reading.lines.get(index) is some(:continues(_)))
}

// Returns the lines from `end` on that some reader takes as more of a value. Once the lines above
// them are replaced, they're released from that value, and it reads them as statements.
fn SharedFile.released_at(self, end: Size) -> [Str] {
  proved require end <= @sources.size

  var common_end = end
  while common_end < @sources.size and @is_inside_value(common_end) { common_end += 1 }
  @sources[end..common_end]
}

// Says whether every dialect can read these lines, with nothing that runs on into later ones.
fn can_stand_alone(released: [Str], dialects: [Dialect]) -> Bool {
  dialects.all(dialect => {
    file = parse_released(released, dialect)
    file.open_quotes.is_empty()
      and file.lines.last() is some(:blank)
      and not file.lines.any(line => line is :bad(_, _))
  })
}

fn parse_released(released: [Str], dialect: Dialect) -> syntax.File {
  syntax.parse("{released.join("\n")}\n", dialect, is_top: false)
}

// A reader that refuses unset names could refuse a later line if a spelling took a name from it,
// emptied one so that a default is used, or released lines that it hasn't read yet.
fn may_break_references(reading: Reading, replacement: Replacement) -> Bool {
  proved require replacement.end <= reading.lines.size

  if reading.dialect.references.unset is not :refused { return false }
  Replacement { start, end, setting } = replacement
  keeps_first = match reading.lines[start] {
    :sets(before) => before == setting or (before.name == setting.name and setting.value != "")
    :clears(name) => name == setting.name
    :nothing | :continues(_) | :refused(_) => setting.value != ""
  }

  not keeps_first
    or reading.lines[start + 1..end].any(meaning => meaning is :sets(_) | :clears(_))
    or reading.lines.get(end) is some(:continues(_))
}

// A name is a shield if its value may be what keeps a reader from using a default that has one of
// its own names, as A's does in B=${A:-$RANDOM}. Without that value, the line would be refused.
// Each shield is mapped to the index of the last line that relies on it.
type Shields = Map<Text, Int>

// `shielded` has the indexes of the lines that have one of the reader's own names in a default.
fn find_shields(lines: [syntax.Line], shielded: Set<Int>) -> Shields {
  var shields = Shields()
  for index, line in reverse lines {
    :assignment(assigned, pieces) = line else continue
    sets_shield = shields.has(assigned)
    for piece in pieces {
      name = piece.reference() else continue
      is_relied_on = sets_shield or (shielded.has(index) and piece is :open_default(_))
      if is_relied_on and not shields.has(name) { shields[name] = index }
    }
  }

  shields
}

// Says whether a line from `start` on relies on this name as a shield.
fn is_shield(reading: Reading, name: Str, start: Size) -> Bool {
  reading.shields.get(name) is some(index) and index >= start
}

// A later line could come to need one of the reader's own values if a spelling emptied a shield, or
// took away a line that gives a value to a shield or a supplied name.
fn may_uncover_own_name(reading: Reading, replacement: Replacement) -> Bool {
  proved require replacement.end <= reading.lines.size

  Replacement { start, end, setting } = replacement
  var is_unchanged = reading.lines[start] == :sets(setting)
  for index in start..end {
    name = match reading.lines[index] {
      :sets(before) => before.name
      :clears(cleared) => cleared
      :nothing | :continues(_) | :refused(_) => continue
    }

    is_needed = is_shield(reading, name, end) or reading.dialect.supplied_names.has(name)
    if name != setting.name and is_needed { return true }
    if index > start { is_unchanged = false }
  }

  setting.value == "" and not is_unchanged and is_shield(reading, setting.name, end)
}

// Says whether the lines that are released at `end` could make the reader need one of its own
// values. They could refer to one themselves, or change a shield or a supplied name for a later
// line.
fn may_release_own_name(
  reading: Reading,
  end: Size,
  released: [Str],
  variables: Variables,
) -> Bool {
  if reading.lines.get(end) is not some(:continues(_)) { return false }

  // A spelling can change what the lines above set or put in doubt, so only the caller's variables
  // are counted on to give a supplied name its value.
  earlier = Map<Text, Text?>()
  scope = Scope.without_doubts(earlier, variables)
  parse_released(released, reading.dialect).lines.any(line => match line {
    :assignment(name, pieces) =>
      is_shield(reading, name, end) or scope.has_own_name(pieces, reading.dialect)
    :lone_name(name) => is_shield(reading, name, end) or reading.dialect.supplied_names.has(name)
    :blank | :continues(_) | :bad(_, _) => false
  })
}
