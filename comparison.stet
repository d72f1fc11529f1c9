// Where several dialects agree about a file, and where they don't.

part of envfiles

pub type Comparison {
  // One for each dialect, in the order that they were given.
  pub readonly readings: List<Reading>,
  // The settings that every dialect ends up with, in the first one's order.
  pub readonly portable: List<Setting>,
  // The settings that would be portable, if some other line didn't spoil the file for a dialect.
  pub readonly blocked: List<Setting>,
  pub readonly disagreements: List<Disagreement>,
  // The lines that no dialect can read.
  pub readonly unreadable_lines: List<Int>,
}
  claim every line in @unreadable_lines {
    every reading in @readings { 1 <= line <= reading.lines.size }
  }

// A line that dialects understand differently. `source` is that line, without its line feed.
pub data Disagreement { line: Size, source: Text, rivals: List<Rival> }

// One way to understand a line, with the names of the dialects that take it that way.
pub data Rival {
  dialects: List<Text>,
  meaning: Meaning,
  // If this meaning is the intended one, what to write so that every dialect has it. It ends in a
  // line feed, and goes in place of `line_count` lines.
  spelling: Text?,
  // How many lines the statement takes, from the disagreement's line on. If these dialects differ
  // over that, it's the fewest.
  line_count: Size = 1,
}

// Reads the text in each dialect. `max_total_size` is as for `examine`, and applies to each.
pub fn compare(
  text: Str,
  dialects: [Dialect],
  variables: Variables = Map(),
  max_total_size: Size = system.default_decode_limit,
) -> Comparison fails TooLarge {
  require not dialects.is_empty()

  claim if succeeds { result.readings.size == dialects.size }
  claim if succeeds {
    every i, reading in result.readings {
      identical(reading, examine(text, dialects[i], variables, max_total_size))
    }
  }

  // What's portable has that value for every reader, and none of them gives up on the file.
  claim if succeeds {
    every setting in result.portable {
      every reading in result.readings {
        reading.get(setting.name) == setting.value and reading.is_usable()
      }
    }
  }

  claim if succeeds {
    every setting: Setting {
      if result.readings.all(
        reading => reading.get(setting.name) == setting.value and reading.is_usable()
      ) {
        result.portable.has(setting)
      }
    }
  }

  // A line is pointed out just when two readers differ over it.
  claim if succeeds {
    every line in 1..=result.readings[0].lines.size {
      result.disagreements.any(each => each.line == line) == is_disputed(line, result.readings)
    }
  }

  claim if succeeds {
    every disagreement in result.disagreements {
      every rival in disagreement.rivals { is_spelled_right(rival, dialects) }
    }
  }

  readings = dialects.map(dialect => examine(text, dialect, variables, max_total_size))
  agreed = readings[0].settings().filter(setting => is_agreed(setting, readings))
  is_usable = readings.all(reading => reading.is_usable())

  var disagreements = List<Disagreement>(), unreadable_lines = List<Int>()
  sources = text.split('\n').list()
  prove have_lines(readings, sources.size)
  for index, first in readings[0].lines {
    invariant every each in disagreements { each.line <= index }
    invariant every each in unreadable_lines { 1 <= each <= index }
    invariant every done in 1..=index {
      disagreements.any(each => each.line == done) == is_disputed(done, readings)
    }

    line = index + 1
    source = sources[index]
    if not readings.all(reading => has_same_effect(reading.lines[index], first)) {
      disagreements.push(Disagreement {
        line,
        source,
        rivals: rivals_at(index, sources, readings, dialects),
      })
    } else if first is :refused(_) {
      unreadable_lines.push(line)
    }
  }

  Comparison {
    readings,
    portable: if is_usable { agreed } else { [] },
    blocked: if is_usable { [] } else { agreed },
    disagreements,
    unreadable_lines,
  }
}

spec fn have_lines(readings: [Reading], count: Int) -> Bool {
  every reading in readings { reading.lines.size == count }
}

spec fn is_disputed(line: Int, readings: [Reading]) -> Bool {
  any a in readings {
    any b in readings {
      a.lines.get(line - 1) is some(one)
        and b.lines.get(line - 1) is some(other)
        and differs(one, other)
    }
  }
}

spec fn differs(one: Meaning, other: Meaning) -> Bool {
  (one is :sets(_) | :clears(_) and one != other)
    or (one is :refused(_) and other is not :refused(_))
}

spec fn is_spelled_right(rival: Rival, dialects: [Dialect]) -> Bool {
  spelling = rival.spelling else return true
  rival.meaning is :sets(setting)
    and every dialect in dialects { reads_back(spelling, setting.name, setting.value, dialect) }
}

// Says whether every dialect can read every line, and reads it alike.
pub fn Comparison.is_clean(self) -> Bool {
  @disagreements.is_empty() and @unreadable_lines.is_empty()
}

fn is_agreed(setting: Setting, readings: [Reading]) -> Bool {
  readings.all(reading => reading.get(setting.name) == setting.value)
}

// A line inside a value has no effect of its own. If the value differs, its first line shows that.
fn has_same_effect(a: Meaning, b: Meaning) -> Bool {
  match a {
    :sets(_) | :clears(_) => a == b
    :nothing | :continues(_) => b is :nothing | :continues(_)
    :refused(_) => b is :refused(_)
  }
}

fn rivals_at(index: Size, sources: [Str], readings: [Reading], dialects: [Dialect]) -> List<Rival> {
  proved require index < sources.size and have_lines(readings, sources.size)

  claim every rival in result { is_spelled_right(rival, dialects) }

  var rivals = List<Rival>()
  for reading in readings {
    meaning = reading.lines[index]
    if edit rivals.first_where(rival => rival.meaning == meaning) is some(rival) {
      rival.dialects.push(reading.dialect.name)
    } else {
      end = end_of_rival(index, meaning, sources.size, readings)
      spelling = spelling_in_place(index, end, meaning, sources, readings, dialects)
      rivals.push(Rival {
        dialects: [reading.dialect.name],
        meaning,
        spelling,
        line_count: end - index,
      })
    }
  }

  rivals
}
