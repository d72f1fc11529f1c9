import envfiles { Meaning, Problem, Setting, compare, spell }
import envfiles/presets { docker, python_dotenv, shell }
import ./helpers { shown, variables }

fn sets(name: Str, value: Str) -> Meaning { :sets(Setting { name, value }) }

// Says whether a line is refused because this name is the reader's own.
fn blames(meaning: Meaning, name: Str) -> Bool {
  :refused(reason) = meaning else return false
  "{reason}".contains(name) and "{reason}".contains("the reader's own")
}

test "a shell's reserved name isn't portable, and has no spelling" {
  text = "UID=1000\nGID=1000\n"
  comparison = compare(text, [shell, docker, python_dotenv])
  expect comparison.disagreements.map(each => each.line) == [1]
  [refusing, setting] = comparison.disagreements[0].rivals else panic("there are two")
  expect refusing.dialects == ["shell"] and blames(refusing.meaning, "UID")
  expect setting.meaning == sets("UID", "1000") and setting.spelling is none
  expect comparison.portable == []
  expect comparison.blocked == [Setting { name: "GID", value: "1000" }]

  expect compare(text, [docker, python_dotenv]).portable.size == 2
  expect spell("UID", "1000", [shell]) is none
}

test "a reference to a name that a shell supplies is only portable once that's passed" {
  text = "DATA=$\{PWD\}/data\n"
  comparison = compare(text, [shell, python_dotenv])
  expect blames(comparison.readings[0].lines[0], "PWD")
  expect comparison.report().contains("pass it as a variable")
  expect comparison.readings[1].get("DATA") == "/data"
  expect comparison.portable == []

  passed = compare(text, [shell, python_dotenv], variables([("PWD", "/srv")]))
  expect passed.is_clean() and passed.portable == [Setting { name: "DATA", value: "/srv/data" }]
}

test "a supplied name can be set, but a default doesn't stand in for it" {
  rest = "URL=http://$\{HOSTNAME:-x\}/\nuid=7\n"
  portable = compare("HOSTNAME=web\n{rest}", [shell, python_dotenv]).portable
  expect portable.map(setting => setting.value) == ["web", "http://web/", "7"]

  comparison = compare(rest, [shell, python_dotenv])
  expect blames(comparison.readings[0].lines[0], "HOSTNAME")
  expect comparison.readings[1].get("URL") == "http://x/"
  expect comparison.blocked == [Setting { name: "uid", value: "7" }]
}

test "a reference to a reserved name is refused even if it's passed, unless it isn't used" {
  given = variables([("RANDOM", "4")])
  expect shown("SEED=$RANDOM\n", shell, given) fails Problem { line: 1, .. }
  expect shown("A=1\nB=$\{A:-$RANDOM\}\nC='$RANDOM'\n", shell, given) == "A=<1> B=<1> C=<$RANDOM>"
}
