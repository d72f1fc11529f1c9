// What's portable, and which lines are disagreements.

import envfiles { Disagreement, Rival, Setting, compare }
import envfiles/presets { docker, python_dotenv, shell }
import ./helpers {
  Lines, Readers, dialects_of, file, file_of, sets, spellings, unended_file, variables,
}

fn names(settings: [Setting]) -> Text { settings.map(setting => setting.name).join(" ") }

test "a disagreement has each rival value, and a spelling for it if there's one" {
  comparison = compare("A=1\nB=\"x\"\n", [shell, docker, python_dotenv])
  expect comparison.portable == [Setting { name: "A", value: "1" }]
  expect not comparison.is_clean()
  expect comparison.disagreements == [
    Disagreement {
      line: 2,
      source: `B="x"`,
      rivals: [
        Rival {
          dialects: ["shell", "python-dotenv"],
          meaning: sets("B", "x"),
          spelling: "B=x\n",
          statement: `B="x"`,
        },
        Rival {
          dialects: ["docker"],
          meaning: sets("B", `"x"`),
          spelling: none,
          statement: `B="x"`,
        },
      ],
    },
  ]
}

test "nothing is portable while a reader refuses the file" {
  comparison = compare("A=1\nexport B=2\n", [shell, docker])
  expect comparison.portable == [] and names(comparison.blocked) == "A"
  expect comparison.disagreements[0].rivals.map(rival => rival.spelling) == [some("B=2\n"), none]
}

test "portable settings are in the first dialect's order" {
  given = variables([("B", "given")])
  expect names(compare("B\nA=1\nB=2\n", [docker, python_dotenv], given).portable) == "B A"
  expect names(compare("B\nA=1\nB=2\n", [python_dotenv, docker], given).portable) == "A B"
}

test "an empty value isn't the same as none" {
  comparison = compare("A=\nA\n", [docker, python_dotenv])
  expect comparison.portable == [] and comparison.blocked == []
  expect comparison.disagreements.map(each => each.line) == [2]
}

test "a difference spreads through a reference, even from a line that's overridden" {
  comparison = compare(unended_file([`A=a\b`, `B=${A}`, "A=c"]), [shell, python_dotenv])
  expect names(comparison.portable) == "A"
  expect comparison.disagreements.map(each => each.line) == [1, 2]
}

test "a line that nobody can read isn't a disagreement, but it's reported" {
  comparison = compare("A=1\n=2\n", [shell, docker, python_dotenv])
  expect comparison.disagreements == [] and comparison.unreadable_lines == [2]
  expect not comparison.is_clean()
  expect compare(each("", "# note\nA=1\n"), [shell, docker, python_dotenv]).is_clean()
}

test "a line inside another reader's value gets no spelling" {
  comparison = compare("A=\"x\nB=2\n\"\n", [shell, docker])
  expect comparison.disagreements[1].rivals == [
    Rival { dialects: ["shell"], meaning: :continues(1), spelling: none, statement: "B=2" },
    Rival { dialects: ["docker"], meaning: sets("B", "2"), spelling: none, statement: "B=2" },
  ]
}

test "a spelling doesn't close a quote that an earlier line left open" {
  comparison = compare("A=it's\nB=a b\n", [shell, python_dotenv])
  expect comparison.disagreements[1].rivals[1].spelling == "B=\"a b\"\n"
}

test "a spelling holds what its references expanded to" {
  given = variables([("PW", "s3cret")])
  expect spellings(file([`URL="db://u:$PW@h"`]), [shell, python_dotenv], given)
    == [some("URL=db://u:s3cret@h\n"), some("URL='db://u:$PW@h'\n")]
  expect spellings(file([`CACHE="$HOME/cache"`]), [shell, python_dotenv])[0] == "CACHE=/cache\n"
}

test "a setting is portable just when each dialect alone gives it that value" (
  lines: Lines,
  readers: Readers,
) {
  text = file_of(lines)
  dialects = dialects_of(readers)
  given = variables([("A", "given")])
  alone = dialects.map(dialect => envfiles.examine(text, dialect, given))
  expected = alone[0].settings().filter(
    setting => alone.all(reading => reading.is_usable() and reading.settings().has(setting))
  )
  comparison = compare(text, dialects, given)
  expect comparison.portable == expected

  // No setting is lost without some line being blamed for it.
  if comparison.is_clean() { expect alone.all(reading => reading.settings() == expected) }
}

test "the rivals cover every dialect" (lines: Lines, readers: Readers) {
  dialects = dialects_of(readers)
  comparison = compare(file_of(lines), dialects, variables([("A", "given")]))
  for disagreement in comparison.disagreements {
    index = disagreement.line - 1
    expect disagreement.rivals.sum(rival => rival.dialects.size) == dialects.size
    for reading in comparison.readings {
      expect disagreement.rivals.any(
        rival => rival.meaning == reading.lines[index] and rival.dialects.has(reading.dialect.name)
      )
    }
  }
}
