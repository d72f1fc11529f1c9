// The names that a reader reserves, or supplies values for.

import envfiles { Dialect, Meaning, Problem, Setting, compare, examine, spell }
import envfiles/dialects { LoneName, References }
import envfiles/presets { docker, python_dotenv, shell }
import ./helpers {
  Lines, Readers, dialects_of, file, file_of, sequences, sets, shown, test_limit, unended_file,
  variables,
}

// Says whether a line is refused because this name is the reader's own.
fn blames(meaning: Meaning, name: Str) -> Bool {
  :refused(reason) = meaning else return false
  "{reason}".contains(name) and "{reason}".contains("the reader's own")
}

test "a shell's reserved name isn't portable, and has no spelling" {
  text = "UID=1000\nGID=1000\n"
  comparison = compare(text, [shell, docker, python_dotenv])
  expect comparison.disagreements.map(each => each.line) == [1]
  [refusing, setting] = comparison.disagreements[0].rivals else panic("there are two")
  expect refusing.dialects == ["shell"] and blames(refusing.meaning, "UID")
  expect setting.meaning == sets("UID", "1000") and setting.spelling is none
  expect comparison.portable == []
  expect comparison.blocked == [Setting { name: "GID", value: "1000" }]

  expect compare(text, [docker, python_dotenv]).portable.size == 2
  expect spell("UID", "1000", [shell]) is none
}

test "a reference to a name that a shell supplies is only portable once that's passed" {
  text = "DATA=$\{PWD\}/data\n"
  comparison = compare(text, [shell, python_dotenv])
  expect blames(comparison.readings[0].lines[0], "PWD")
  expect comparison.report().contains("pass it as a variable")
  expect comparison.readings[1].get("DATA") == "/data"
  expect comparison.portable == []

  passed = compare(text, [shell, python_dotenv], variables([("PWD", "/srv")]))
  expect passed.is_clean() and passed.portable == [Setting { name: "DATA", value: "/srv/data" }]
}

test "a supplied name can be set, but a default doesn't stand in for it" {
  rest = "URL=http://$\{HOSTNAME:-x\}/\nuid=7\n"
  portable = compare("HOSTNAME=web\n{rest}", [shell, python_dotenv]).portable
  expect portable.map(setting => setting.value) == ["web", "http://web/", "7"]

  comparison = compare(rest, [shell, python_dotenv])
  expect blames(comparison.readings[0].lines[0], "HOSTNAME")
  expect comparison.readings[1].get("URL") == "http://x/"
  expect comparison.blocked == [Setting { name: "uid", value: "7" }]
}

test "a reference to a reserved name is refused even if it's passed, unless it isn't used" {
  given = variables([("RANDOM", "4")])
  expect shown("SEED=$RANDOM\n", shell, given) fails Problem { line: 1, .. }
  expect shown("A=1\nB=$\{A:-$RANDOM\}\nC='$RANDOM'\n", shell, given) == "A=<1> B=<1> C=<$RANDOM>"
}

// Returns each line that the shell refuses.
fn refusals(text: Str) -> List<envfiles.Reason> {
  examine(text, shell, max_total_size: test_limit).problems().map(problem => problem.reason)
}

test refusals {
  "export UID=1"              => [:reserved_name("UID")]
  "UID=$(id -u)"              => [:reserved_name("UID")]
  "IFS='\n'\nA=$IFS"          => [:reserved_name("IFS"), :reserved_name("IFS")]
  `A=${B:-$RANDOM}`           => [:reserved_name("RANDOM")]
  "PATH=$PATH:/opt"           => [:supplied_name("PATH")]
  "export PWD\nA=$PWD\nPWD=/" => [:supplied_name("PWD")]
  "A=$PWD\nB=$A\nC=$D"        => [:supplied_name("PWD"), :unknown_reference("A")]
  "PWD=~\nA=$PWD"             => [:unsupported('~'), :unknown_reference("PWD")]
  "TERM=\nA=$TERM$UIDS$pwd"   => []
  "export UID"                => []
  "UID"                       => [:no_value]
  "UID =1"                    => [:misplaced_space]
  "UID=a b\n"                 => [:misplaced_space]
  "IFS=~\n"                   => [:reserved_name("IFS")]
  "A=a b\0\n"                 => [:unsupported('\0')]
}

test "a listed name spoils the file even for a reader that skips bad lines" {
  dialect = Dialect {
    ..python_dotenv,
    references: References { unset: :refused },
    reserved_names: ["R"],
    supplied_names: ["S"],
  }

  expect examine(each(`A=${U}`, "R", "S=1\nA=$\{S\}"), dialect).is_usable()
  text = each("R=1", `A=${R}`, `A=${S}`, `A=${U}${R}`, `A=${U}${S}`, "S=1\nS\nA=$\{S\}")
  expect not examine(text, dialect).is_usable()
}

test "reserving one name doesn't change how another is spelled" {
  expect spell("B", `'"`, [Dialect { ..python_dotenv, reserved_names: ["A"] }, shell])
    == file([`B="'\""`])
}

test "a line gets a value just when it doesn't depend on what the reader holds itself" {
  // This reader has no lists, so variables can stand for what it holds.
  base = each(Dialect { ..shell, reserved_names: [], supplied_names: [] }, python_dotenv)
  dialect = Dialect { ..base, reserved_names: ["R"], supplied_names: ["R", "S"] }
  given = each(variables([]), variables([("R", "r")]), variables([("S", "")]))
  values = ["", "1", `${A}`, `${R}`, `${S}`, `${R:-d}`, `${S:-d}`, `${A:-$R}`, `${A:-$S}`, `${s}`]
  lines = values.flat_map(value => ["A", "S"].map(name => "{name}={value}"))
  for chosen in sequences(lines, 2) {
    text = unended_file(chosen)
    outcomes = ["one", "two"].map(
      own => examine(text, base, variables([("R", own), ("S", given.get("S") else own)])).lines
    )
    reading = examine(text, dialect, given)
    expect reading.is_usable() == (outcomes[0] == outcomes[1])
    for index, meaning in reading.lines {
      is_known = outcomes[0][index] == outcomes[1][index]
      expect if is_known { meaning == outcomes[0][index] } else { meaning is :refused(_) }
    }
  }
}

test "no value rests on a guess about a listed name, in any dialect" (
  lines: Lines,
  readers: Readers,
) {
  text = file_of(lines)
  for base in dialects_of(readers) {
    reading = examine(text, Dialect { ..base, reserved_names: ["B"], supplied_names: ["A", "C"] })

    // These variables stand for the reader's own values, and a lone name only inherits the
    // caller's.
    lone_name = if base.lone_name is :inherits { LoneName.ignored } else { base.lone_name }
    unlisted = Dialect { ..base, lone_name, reserved_names: [], supplied_names: [] }
    real = examine(text, unlisted, variables([("A", "own"), ("B", "own"), ("C", "own")]))
    for index, meaning in reading.lines {
      if meaning is :sets(setting) { expect setting.name != "B" and meaning == real.lines[index] }
    }
  }
}
