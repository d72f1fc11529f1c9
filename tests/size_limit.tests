// What counts against max_total_size.

import envfiles { TooLarge, rewrite }
import envfiles/dialects { References }
import envfiles/presets { docker, python_dotenv, shell }
import ./helpers { Lines, expanding, file, file_of, variables }

test "a limit stops a value that doubles on every line" {
  text = "A=ab\n" + file([`A=${A}${A}`]).repeat(100)
  dialect = expanding(References {})
  expect envfiles.read(text, dialect, max_total_size: 14) fails TooLarge { line: 4 }
  expect envfiles.read(text, dialect, max_total_size: 13) fails TooLarge { line: 3 }
}

test "a line that's refused takes no room" {
  expect envfiles.examine("A=~\nB=long$A\nC=1", shell, max_total_size: 1).get("C") == "1"
}

test "a variable that's inherited counts against the limit" {
  given = variables([("X", "12345")])
  expect envfiles.read("X\nX", docker, given, max_total_size: 10).size == 1
  expect envfiles.read("X\nX", docker, given, max_total_size: 9) fails TooLarge { line: 2 }
}

test "a limit changes nothing until the values pass it" (lines: Lines) {
  dialect = each(shell, docker, python_dotenv)
  given = variables([("A", "given")])
  text = file_of(lines)
  unlimited = envfiles.examine(text, dialect, given).lines
  var total = 0
  for index, meaning in unlimited {
    :sets(setting) = meaning else continue
    if setting.value.is_empty() { continue }
    total += setting.value.size
    expect envfiles.examine(text, dialect, given, total - 1) fails TooLarge { line: index + 1 }
  }

  expect envfiles.examine(text, dialect, given, total).lines == unlimited
}

test "the size limit doesn't count what a target would make of the old text" {
  expect rewrite(`A="abc"`, shell, [docker], max_total_size: 3) is :done("A=abc\n", _)

  // The shell would double this value a hundred times.
  expect rewrite("A=x\n" + "A=$A$A\n".repeat(100), docker, [shell]) is :done(_, _)
}
