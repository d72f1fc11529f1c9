// A spelling in its place among the file's other lines.

import envfiles { Dialect, Meaning, Reading, Rival, compare, examine }
import envfiles/dialects { References }
import envfiles/presets { docker, python_dotenv, shell }
import ./helpers {
  Lines, Readers, check_line_ends, dialects_of, file, file_of, sequences, test_limit, unended_file,
  variables, with_line_ends,
}

// A shell that runs with "set -u".
const strict_shell = Dialect {
  ..shell,
  name: "strict shell",
  references: References { ..shell.references, unset: :refused },
}

// Returns the file as each rival of its first disagreement would mend it.
fn mendings(text: Str, dialects: [Dialect]) -> List<Text?> {
  disagreement = compare(text, dialects, variables([("X", "x")]), test_limit).disagreements[0]
  disagreement.rivals.map(rival => disagreement.mend(text, rival))
}

test "a spelling replaces every line of its statement" {
  text = "A=\"x\\\ny\"\nC=3\n"
  expect mendings(text, [shell, docker, python_dotenv]) == [some("A=xy\nC=3\n"), none, none]
  expect mendings("A=x\\\n", [shell, docker]) == [some("A=x\n"), none]
}

test "a line that only another reader takes as part of the value is kept" {
  expect mendings("A=it's\nB=x\\'\n", [shell, python_dotenv])
    == [none, some("A=\"it's\"\nB=x\\'\n")]
}

test "no spelling leaves behind half of another reader's value" {
  // The shell would find a bad line, an open quote, or a line that runs on into the next.
  rest = each("y'", "B=don't", "B=x'\\\n'", `B=x"' #"\`)
  expect mendings("A=it's\n{rest}\nC=3\n", [python_dotenv, shell])[0] is none

  // These readers would accept the second line, but only in a file by itself.
  lenient = Dialect { ..shell, unclosed_quote: :literal, skips_byte_order_mark: true }
  expect mendings("A=it's\nB=x'\nC=y'\n", [python_dotenv, lenient])[0] is none
  expect mendings("A=it's\n\u{feff}B=x\\'\n", [python_dotenv, lenient])[0] is none
}

test "a spelling may use the mark that its own line left open" {
  expect mendings("A=it's\n", [python_dotenv, shell])[0] == "A=\"it's\"\n"
}

test "no spelling makes a reader refuse a later reference" {
  expect mendings("A=x\\\nB=2\nC=$\{B\}\n", [shell, python_dotenv])[0] is not none
  strict = Dialect { ..python_dotenv, references: References { unset: :refused } }
  expect mendings("A=x\\\nB=2\nC=$\{B\}\n", [shell, strict])[0] is none

  // For one reader, the byte order mark is part of the name.
  marked = "\u{feff}X{each("=1", "")}\nB=$\{\u{feff}X\}\n"
  expect mendings(marked, [docker, python_dotenv])[0] is not none
  expect mendings(marked, [docker, strict])[0] is none

  // An empty value would bring in the default, whose name isn't set.
  skipping = Dialect { ..strict_shell, bad_lines: :skipped }
  expect mendings("X =\nB=$\{X:-$U\}\n", [python_dotenv, skipping])[0] is none
  commenting = Dialect { name: "commenting", trailing_comments: :anywhere }
  expect mendings("A=#x\nB=$\{A:-$U\}\n", [commenting, shell])[0] is not none
  expect mendings("A=#x\nB=$\{A:-$U\}\n", [commenting, strict_shell])[0] is none

  // The reference was inside quotes.
  expect mendings("A=it's\nB=$U\\'\n", [python_dotenv, shell])[0] is not none
  expect mendings("A=it's\nB=$U\\'\n", [python_dotenv, strict_shell])[0] is none
}

test "no spelling brings out a reference to a reader's own name" {
  // An empty value would bring in the default.
  rest = each(`B=${A:-$RANDOM}`, "C=$A\nB=$\{C:-$PWD\}")
  expect mendings("A='$\{U\}'\n{rest}\n", [python_dotenv, shell])[0] is none

  // The reference was inside quotes.
  expect mendings("A=it's\nB=$PWD\\'\n", [python_dotenv, shell])[0] is none

  // The spelling would replace the line that sets it.
  supplying = Dialect { ..python_dotenv, supplied_names: ["B"] }
  expect mendings("A=x\\\nB=2\nC=$\{B\}\n", [shell, supplying])[0] is none
}

test "a reader's own name doesn't hold back a spelling that has no bearing on it" {
  rest = each("B=$PWD", `B=$A${X:-$RANDOM}`, "PWD=/\nB=$\{A:-$PWD\}")
  expect mendings("A='$\{U\}'\n{rest}\n", [python_dotenv, shell])[0] == "A=\n{rest}\n"
  expect mendings("TERM='$\{U\}'\nB=$TERM\n", [python_dotenv, shell])[0] == "TERM=\nB=$TERM\n"

  supplying = Dialect { ..shell, supplied_names: ["X"] }
  expect mendings("A=it's\nB=$X\\'\n", [python_dotenv, supplying])[0] is not none
}

// What kind of statement a line is, which stays the same even if its references change.
fn outline(meaning: Meaning, shift: Int) -> Text {
  match meaning {
    :sets(setting) => "sets {setting.name}"
    :clears(name) => "clears {name}"
    :nothing => "nothing"
    :continues(line) => "continues {line + shift}"
    :refused(reason) => "{reason}"
  }
}

fn names_it(meaning: Meaning, name: Str) -> Bool {
  (meaning is :sets(setting) and setting.name == name) or meaning == :clears(name)
}

// Checks what one reader makes of the whole file, after a rival's spelling has been put in it. The
// first `released` lines below those that it replaced were inside a value for some reader.
fn check_mended(before: Reading, after: Reading, line: Int, rival: Rival, released: Int) {
  :sets(setting) = rival.meaning else panic("only a setting has a spelling")
  spelling = rival.spelling else panic("there's no spelling")
  size = spelling.count("\n")
  first = if spelling.starts_with("#") { line + 1 } else { line }  // This is the assignment's line.
  expect after.lines[..line - 1] == before.lines[..line - 1]
  expect after.lines[line - 1..first - 1].all(meaning => meaning is :nothing)
  expect after.lines[first - 1] == rival.meaning
  expect after.lines[first..line - 1 + size].all(meaning => meaning == :continues(first))

  // The harm would be a reader that gives up, or doesn't end with the value that was chosen.
  old_rest = before.lines[line - 1 + rival.line_count..]
  new_rest = after.lines[line - 1 + size..]
  expect after.is_usable() or not before.is_usable()
  expect after.get(setting.name) == setting.value
    or new_rest.any(meaning => names_it(meaning, setting.name))

  // A spelling ends in a line feed, even if the file didn't.
  if old_rest.is_empty() {
    expect new_rest == [:nothing]
    return
  }

  expect new_rest.size == old_rest.size
  for index, was in old_rest {
    // A line that lacked a name may still lack it, or have it now.
    if was is :refused(:unset_reference(_) | :unknown_reference(_)) { continue }

    // A spelling may give a supplied name its value, or put a default out of use.
    if was is :refused(:supplied_name(_) | :reserved_name(_)) { continue }

    // Some other line that spoiled the file may still leave a name in doubt.
    if not before.is_usable() and new_rest[index] is :refused(:unknown_reference(_)) { continue }
    if index < released {
      expect new_rest[index] is not :refused(_)
    } else {
      expect outline(new_rest[index], 0) == outline(was, size - rival.line_count)
    }
  }
}

fn check_spelling_ends(text: Str, line: Int, rival: Rival, dialects: [Dialect]) {
  lines = text.split_inclusive('\n').list()
  check_line_ends(
    lines[..line - 1].join(""),
    lines[line - 1..].first_items(rival.line_count).join(""),
    rival.spelling else panic("there's no spelling"),
    other => dialects.all(dialect => examine(other, dialect).lines.has(rival.meaning)),
  )
}

// Puts each spelling in the file, and then one for every disagreement together.
fn check_spellings(text: Str, dialects: [Dialect]) {
  given = variables([("A", "given")])
  comparison = compare(text, dialects, given)
  var all_mended = copy text
  for disagreement in reverse comparison.disagreements {
    for rival in disagreement.rivals {
      mended = disagreement.mend(text, rival) else continue
      check_spelling_ends(text, disagreement.line, rival, dialects)
      end = disagreement.line - 1 + rival.line_count
      var released = 0
      while comparison.readings.any(each => each.lines.get(end + released) is some(:continues(_))) {
        released += 1
      }

      for before in comparison.readings {
        after = examine(mended, before.dialect, given)
        check_mended(before, after, disagreement.line, rival, released)

        // A reader that already had this meaning ends up with just what it had.
        if before.lines[disagreement.line - 1] == rival.meaning
            and before.lines.get(end) is not some(:continues(_)) {
          expect after.settings() == before.settings()
        }
      }
    }

    if disagreement.rivals.first_where(rival => rival.spelling is not none) is some(rival) {
      all_mended = disagreement.mend(all_mended, rival) else panic("it has a spelling")
    }
  }

  for before in comparison.readings {
    expect examine(all_mended, before.dialect, given).is_usable() or not before.is_usable()
  }
}

test "every suggestion works where it's put" (lines: Lines, line_ends: u8, readers: Readers) {
  check_spellings(file_of(lines), dialects_of(readers))
  check_spellings(with_line_ends(file_of(lines), line_ends), dialects_of(readers))
}

test "a comment keeps a mark that didn't close an earlier quote" {
  text = "A=\"x\nB=a b # 5\\\"\n"
  dialects = [Dialect { ..shell, spaces: :trimmed }, shell]
  check_spellings(text, dialects)
  expect mendings(text, dialects)[0] == "A=\"x\nB='a b' # 5\\\"\n"
}

test "a spelling can bring out a reference that another bad line leaves in doubt" {
  text = ". ./other\nA=it's\nB=$C\\'\n"
  check_spellings(text, [python_dotenv, shell])
  disagreement = compare(text, [python_dotenv, shell]).disagreements[0]
  mended = disagreement.mend(text, disagreement.rivals[0]) else panic("it has a spelling")
  expect examine(mended, shell).lines[2] == :refused(:unknown_reference("C"))
}

test "every suggestion works in each short file of lines that open and close values" {
  set_time_limit(120s)
  dialects: List<Dialect> = match each(0..4) {
    0 => [shell, python_dotenv]
    1 => [python_dotenv, docker]
    2 => [docker, shell, python_dotenv]
    else => [strict_shell, Dialect { ..python_dotenv, references: strict_shell.references }]
  }

  lines = [
    `A="x\`,
    `A=x\`,
    "A=it's",
    "B='x",
    `B="\\"`,
    `y"`,
    "B=x'",
    "B=2",
    "A= #x",
    `C=${A:-$B}`,
    "A",
    "",
  ]
  for chosen in sequences(lines, 3) { check_spellings(unended_file(chosen), dialects) }
}

test "every suggestion works in each short file that has a reader's own names" {
  set_time_limit(120s)
  (plain, base) = each((python_dotenv, shell), (shell, python_dotenv))
  dialects = [plain, Dialect { ..base, reserved_names: ["R"], supplied_names: ["S"] }]
  lines = [
    "A= #x",
    `A='${U}'`,
    `A=x\`,
    "A=it's",
    "S=1",
    "S",
    `B=${A}`,
    "B=1",
    `B=${S}\'`,
    "B= #'",
    `C=${A:-$R}`,
    `C=${B:-$S}`,
    `C=${S}`,
  ]
  for chosen in sequences(lines, 3) { check_spellings(unended_file(chosen), dialects) }
}

test "a spelling isn't put over another line, once an earlier one has moved it" {
  text = "A=\"1\\n2\"\nKEEP=me\nB=a b\n"
  [first, second] = compare(text, [python_dotenv, shell]).disagreements else panic("there are two")
  mended = first.mend(text, first.rivals[0]) else panic("it has a spelling")
  expect mended == "A='1\n2'\nKEEP=me\nB=a b\n"
  expect second.mend(mended, second.rivals[0]) is none
}

test "equal lines each get their own spelling, if they're mended from the last up" {
  dialects = [python_dotenv, docker]
  var text = file(["A=1 # c", `P=${P}x`, `P=${P}x`])
  disagreements = compare(text, dialects, max_total_size: test_limit).disagreements
  expect disagreements.map(each => each.line) == [1, 2, 3]
  for disagreement in reverse disagreements {
    text = disagreement.mend(text, disagreement.rivals[0]) else panic("it has a spelling")
  }

  expect text == file(["# c", "A=1", "P=x", "P=xx"])
  mended = compare(text, dialects, max_total_size: test_limit)
  expect mended.is_clean() and mended.portable.map(setting => setting.name) == ["A", "P"]
}

test "a spelling only ever replaces the lines that it was made for" {
  dialects = [python_dotenv, shell]
  statements = [`A="1\n2"`, "A=x\\\ny", "A=x\\\nz\\\ny", "B=a b", "KEEP=me", ""]
  files = sequences(statements, 2).map(chosen => file(chosen))

  // Each spelling is tried on its own file, and on every other.
  for compared in files {
    for disagreement in compare(compared, dialects).disagreements {
      for rival in disagreement.rivals {
        spelling = rival.spelling else continue
        start = disagreement.line - 1
        end = start + rival.line_count
        statement = file(compared.split('\n').list()[start..end])
        for text in files {
          before = text.split_inclusive('\n').list().first_items(start).join("")
          expected: Text? = if before.count("\n") == start
              and "{text}\n".strip_prefix(before + statement) is some(after) {
            before + spelling + after.trim_suffix("\n")
          } else {
            none
          }

          expect disagreement.mend(text, rival) == expected
        }
      }
    }
  }
}
