// Where several dialects agree about a file, and where they don't.

part of envfiles

pub type Comparison {
  // One for each dialect, in the order that they were given.
  pub readonly readings: List<Reading>,
  // The settings that every dialect ends up with, in the first one's order.
  pub readonly portable: List<Setting>,
  // The settings that would be portable, if some other line didn't spoil the file for a dialect.
  pub readonly blocked: List<Setting>,
  pub readonly disagreements: List<Disagreement>,
  // The lines that no dialect can read.
  pub readonly unreadable_lines: List<Int>,
}
  claim @readings.size > 0 and have_lines(@readings, @readings[0].lines.size)

  // What's portable has that value for every reader, and none of them gives up on the file.
  claim every setting in @portable {
    every reading in @readings {
      reading.get(setting.name) == setting.value and reading.is_usable()
    }
  }

  claim every setting: Setting {
    if @readings.all(
      reading => reading.get(setting.name) == setting.value and reading.is_usable()
    ) {
      @portable.has(setting)
    }
  }

  // What's blocked would be portable, but that some reader gives up on the file.
  claim every setting: Setting {
    @blocked.has(setting)
      == (@readings.all(reading => reading.get(setting.name) == setting.value)
        and @readings.any(reading => not reading.is_usable()))
  }

  // A line is pointed out just when two readers differ over it.
  claim every line: Int {
    @disagreements.any(each => each.line == line) == is_disputed(line, @readings)
  }

  // A line is unreadable just when every reader refuses it.
  claim every line: Int {
    @unreadable_lines.has(line) == is_refused_by_all(line, @readings)
  }

// A line that dialects understand differently. `source` is that line, without its line feed.
pub data Disagreement { line: Size, source: Text, rivals: List<Rival> }

// One way to understand a line, with the names of the dialects that take it that way.
pub data Rival {
  dialects: List<Text>,
  meaning: Meaning,
  // If this meaning is the intended one, what to write so that every dialect has it. It goes in
  // place of `line_count` lines. It keeps their export prefix if every dialect allows one, and
  // their trailing comment, which may move to a line above the assignment. Its lines end as the
  // statement did, or in LF if some dialect would misread it with CR LF. It has no references, and
  // holds what they expanded to: a variable that was passed, or nothing for a name that wasn't.
  spelling: Text?,
  // How many lines the statement takes, from the disagreement's line on. If these dialects differ
  // over that, it's the fewest.
  line_count: Size = 1,
  // The text of those lines, without the last one's line feed.
  statement: Text,
}

// Reads the text in each dialect. `max_total_size` is as for `examine`, and applies to each.
pub fn compare(
  text: Str,
  dialects: [Dialect],
  variables: Variables = Map(),
  max_total_size: Size = system.default_decode_limit,
) -> Comparison fails TooLarge {
  require not dialects.is_empty()

  claim if succeeds { result.readings.size == dialects.size }
  claim if succeeds {
    every i, reading in result.readings {
      identical(reading, examine(text, dialects[i], variables, max_total_size))
    }
  }

  claim if succeeds {
    every disagreement in result.disagreements {
      every rival in disagreement.rivals { is_spelled_right(rival, dialects) }
    }
  }

  // A disagreement shows its own line, and each reader's meaning for it.
  claim if succeeds {
    every each in result.disagreements {
      text.split('\n').list().get(each.line - 1) == each.source
        and lists_every_reader(each.rivals, each.line - 1, result.readings)
    }
  }

  claim if succeeds {
    every each in result.disagreements {
      every rival in each.rivals { is_well_placed(rival, each.line - 1, result.readings) }
    }
  }

  readings = dialects.map(dialect => examine(text, dialect, variables, max_total_size))
  agreed = readings[0].settings().filter(setting => is_agreed(setting, readings))
  is_usable = readings.all(reading => reading.is_usable())

  var disagreements = List<Disagreement>(), unreadable_lines = List<Int>()
  sources = text.split('\n').list()
  file = SharedFile { sources, readings, dialects, variables }
  for index, first in readings[0].lines {
    invariant every done: Int {
      disagreements.any(each => each.line == done)
        == (done <= index and is_disputed(done, readings))
    }

    invariant every done: Int {
      unreadable_lines.has(done) == (done <= index and is_refused_by_all(done, readings))
    }

    line = index + 1
    source = sources[index]
    if not readings.all(reading => has_same_effect(reading.lines[index], first)) {
      disagreements.push(Disagreement { line, source, rivals: file.rivals_at(index) })
    } else if first is :refused(_) {
      unreadable_lines.push(line)
    }
  }

  Comparison {
    readings,
    portable: if is_usable { agreed } else { [] },
    blocked: if is_usable { [] } else { agreed },
    disagreements,
    unreadable_lines,
  }
}

spec fn have_lines(readings: [Reading], count: Int) -> Bool {
  every reading in readings { reading.lines.size == count }
}

spec fn is_disputed(line: Int, readings: [Reading]) -> Bool {
  any a in readings {
    any b in readings {
      a.lines.get(line - 1) is some(one)
        and b.lines.get(line - 1) is some(other)
        and differs(one, other)
    }
  }
}

spec fn is_refused_by_all(line: Int, readings: [Reading]) -> Bool {
  every reading in readings { reading.lines.get(line - 1) is some(:refused(_)) }
}

proof fn same_lines_give_same_values(a: [Meaning], b: [Meaning], name: Text) {
  require a.size == b.size
  require every i in 0..a.size { not differs(a[i], b[i]) and not differs(b[i], a[i]) }

  claim last_given(a, name) == last_given(b, name)

  if a.size > 0 {
    same_lines_give_same_values(a[..a.size - 1], b[..b.size - 1], name)
  }
}

spec fn differs(one: Meaning, other: Meaning) -> Bool {
  (one is :sets(_) | :clears(_) and one != other)
    or (one is :refused(_) and other is not :refused(_))
}

spec fn lists_every_reader(rivals: [Rival], index: Int, readings: [Reading]) -> Bool {
  every reading in readings {
    any rival in rivals {
      reading.lines.get(index) == rival.meaning and rival.dialects.has(reading.dialect.name)
    }
  }
}

spec fn is_spelled_right(rival: Rival, dialects: [Dialect]) -> Bool {
  spelling = rival.spelling else return true
  rival.meaning is :sets(setting) and spells(spelling, setting, dialects)
}

// Says whether every dialect can read every line, and reads it alike.
pub fn Comparison.is_clean(self) -> Bool {
  claim result == every line: Int {
    not is_disputed(line, @readings) and not is_refused_by_all(line, @readings)
  }

  // So no reader refuses any line, and all that any of them ends up with is portable.
  claim if result {
    every reading in @readings {
      every meaning in reading.lines { meaning is not :refused(_) }
    }
  }

  claim if result {
    every reading in @readings {
      every setting: Setting {
        if reading.get(setting.name) == setting.value { @portable.has(setting) }
      }
    }
  }

  proof {
    if @disagreements.size > 0 { prove is_disputed(@disagreements[0].line, @readings) }
    if @disagreements.is_empty() and @unreadable_lines.is_empty() {
      prove every a in @readings {
        every b in @readings {
          every i in 0..a.lines.size { not differs(a.lines[i], b.lines[i]) }
        }
      } by {
        prove not is_disputed(i + 1, @readings)
      }

      prove every a in @readings {
        every i in 0..a.lines.size { a.lines[i] is not :refused(_) }
      } by {
        prove not is_refused_by_all(i + 1, @readings)
      }

      prove every a in @readings {
        every b in @readings {
          every name: Text { last_given(a.lines, name) == last_given(b.lines, name) }
        }
      } by {
        same_lines_give_same_values(a.lines, b.lines, name)
      }
    }
  }

  @disagreements.is_empty() and @unreadable_lines.is_empty()
}

fn is_agreed(setting: Setting, readings: [Reading]) -> Bool {
  readings.all(reading => reading.get(setting.name) == setting.value)
}

// A line inside a value has no effect of its own. If the value differs, its first line shows that.
fn has_same_effect(a: Meaning, b: Meaning) -> Bool {
  match a {
    :sets(_) | :clears(_) => a == b
    :nothing | :continues(_) => b is :nothing | :continues(_)
    :refused(_) => b is :refused(_)
  }
}

fn SharedFile.rivals_at(self, index: Size) -> List<Rival> {
  proved require index < @sources.size

  claim every rival in result { is_spelled_right(rival, @dialects) }
  claim every rival in result { is_well_placed(rival, index, @readings) }
  claim lists_every_reader(result, index, @readings)

  var rivals = List<Rival>()
  for reading in @readings {
    meaning = reading.lines[index]
    if edit rivals.first_where(rival => rival.meaning == meaning) is some(rival) {
      rival.dialects.push(reading.dialect.name)
    } else {
      end = @end_of_rival(index, meaning)
      spelling = @spelling_in_place(index, end, meaning)
      rivals.push(Rival {
        dialects: [reading.dialect.name],
        meaning,
        spelling,
        line_count: end - index,
        statement: @sources[index..end].join("\n"),
      })
    }
  }

  rivals
}
