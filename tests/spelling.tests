// Spelling one setting, with no file around it.

import envfiles { Dialect, spell }
import envfiles/dialects { Quote, References, Style }
import envfiles/presets { docker, python_dotenv, shell }
import ./helpers { Fragment, Readers, dialects_of, file, joined, sequences_up_to, sets, variables }

test "the plainest spelling comes first" {
  expect spell("A", "", [shell, docker, python_dotenv]) == "A=\n"
  expect spell("A", "a#b/c=d", [shell, docker, python_dotenv]) == "A=a#b/c=d\n"
  expect spell("A", "a $b", [shell, python_dotenv]) == "A='a $b'\n"
  expect spell("A", "it's", [shell, python_dotenv]) == "A=\"it's\"\n"
  expect spell("A", `it's "x"`, [shell, python_dotenv]) == file([`A="it's \"x\""`])
  expect spell("A", "a\nb", [shell, python_dotenv]) == "A='a\nb'\n"
  expect spell("A", "a\rb", [python_dotenv]) == file([`A="a\rb"`])
}

test "some values have no common spelling" {
  expect spell("A", "a b", [shell, docker]) is none
  expect spell("A", "a\nb", [docker]) is none
  expect spell("A", `${B}`, [python_dotenv]) is none
  expect spell("A", "\0", [shell]) is none
}

test "a name or a value can't smuggle in another setting" {
  expect spell("A", "1\nB=2", [docker]) is none
  expect spell(each("B=1\nA", "A=B", "export A", "#A", " A", ""), "1", [python_dotenv]) is none
}

test "a spelling never leaves a quote open for a later line to close" {
  // Alone in a file, A=' \\' would do.
  expect spell("A", ` \`, [python_dotenv]) is none
}

test "doubled dollars and joined quotes" {
  doubling = Dialect {
    name: "doubling",
    unquoted: Style { expands: true },
    references: References { doubles_dollar: true },
  }

  expect spell("A", `${B}`, [doubling]) == file([`A=$${B}`])

  joining = Dialect {
    name: "joining",
    quotes: [Quote { mark: :single }, Quote { mark: :double }],
    after_quote: :joined,
  }

  expect spell("A", `'"`, [joining]) == file([`A=''"'"'"'`])
}

test "a shell can spell anything but a NUL" (fragments: List<Fragment>, more: Text) {
  value = joined(fragments) + more
  expect (spell("A", value, [shell]) is none) == value.has('\0')
}

test "a spelling reads back, whatever comes after it" (
  value: List<Fragment>,
  after: List<Fragment>,
  readers: Readers,
) {
  dialects = dialects_of(readers)
  line = spell("A", joined(value), dialects) else return
  for dialect in dialects {
    reading = envfiles.examine(line + joined(after), dialect, variables([("A", "a"), ("B", "b")]))
    expect reading.lines[0] == sets("A", joined(value))
    expect reading.lines[line.count("\n")] is not :continues(_)
  }
}

test "a spelling is found wherever a short one exists" {
  set_time_limit(120s)
  dialects: List<Dialect> = match each(0..4) {
    0 => [shell, docker]
    1 => [shell, python_dotenv]
    2 => [docker, python_dotenv]
    else => [shell, docker, python_dotenv]
  }

  sources = sequences_up_to("n #'\"\\$".char_list(), 4).map(chars => Text.from_chars(chars))

  // The variable shows up any reference, and the next line any quote that's left open.
  given = variables([("n", "?"), ("nn", "?"), ("nnn", "?")])
  for source in sources {
    text = "A={source}\nB='\"'\"'\"'\n"
    readings = dialects.map(dialect => envfiles.examine(text, dialect, given))
    :sets(setting) = readings[0].lines[0] else continue
    if readings.all(
      reading => reading.lines[0] == :sets(setting) and reading.lines[1] != :continues(1)
    ) {
      expect spell("A", setting.value, dialects) is not none
    }
  }
}
