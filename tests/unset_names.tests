// A value isn't flattened if it rests on a name that isn't set.

import envfiles { Dialect, Obstacle }
import envfiles/dialects { Style }
import envfiles/presets { docker, python_dotenv, shell }
import ./helpers { file, kinds, obstacles, outcome, rewritten, sequences, variables }

test "a value isn't flattened by way of an earlier line's unset name" {
  text = file(["DATA=$HOME/data", `LOG=${LOG_DIR:-$DATA/log}`])
  expect obstacles(text, shell, [python_dotenv])
    == [Obstacle { line: 2, name: "LOG", reason: :unset_name("HOME") }]
  expect rewritten(text, shell, [python_dotenv], variables([("HOME", "/h")]))
    == file([`DATA=${HOME}/data`, "LOG=/h/data/log"])
  expect obstacles(text, shell, [docker])
    == [Obstacle { line: 1, name: "DATA", reason: :unset_name("HOME") }]
}

test "an earlier line doesn't count in a default that isn't used" {
  text = file(["DATA=$HOME/data", `LOG=${LOG_DIR:-${DATA}/log}`])
  expect rewritten(text, shell, [python_dotenv], variables([("LOG_DIR", "/l")]))
    == file([`DATA=${HOME}/data`, "LOG=/l"])
}

test "a chain of lines is followed, through the latest that sets each name" {
  (a, b, c) = (`A=${HOME}`, `B=${A}/b`, `C=${Z:-$B}`)
  expect obstacles(file([a, b, c]), shell, [python_dotenv])
    == [Obstacle { line: 3, name: "C", reason: :unset_name("HOME") }]
  expect rewritten(file([a, b, "B=/b", c]), shell, [python_dotenv]) == file([a, b, "B=/b", "C=/b"])

  defaulted = `A=${HOME:-/h}`
  expect rewritten(file([defaulted, b, c]), shell, [python_dotenv])
    == file([defaulted, b, "C=/h/b"])
}

test "only a reference that's used, and has no default, needs its name to be set" {
  expect obstacles(file(["A=1", `B=$A${C:-d}${A:-$D}${E:-$F}$G`]), shell, [docker])
    == [Obstacle { line: 2, name: "B", reason: :unset_name("F") }]

  text = file(["A=1", `B=${C:-d}${A:-$D}$A`])
  expect rewritten(text, shell, [docker]) == file(["A=1", "B=d11"])
  expect kinds(text, shell, [docker]) == [(2, :flattened(["C", "A", "D"]))]
}

test "the defaults inside an unused one are skipped with it, but are still named" {
  text = file(["A=1", `B=${A:-${C:-x}$U}$V`])
  expect obstacles(text, shell, [docker])
    == [Obstacle { line: 2, name: "B", reason: :unset_name("V") }]

  given = variables([("V", "v")])
  expect rewritten(text, shell, [docker], given) == file(["A=1", "B=1v"])
  expect kinds(text, shell, [docker], given) == [(2, :flattened(["A", "C", "U", "V"]))]
}

test "a default that's only used because of an unset name rests on that name" {
  text = file([`A=${HOME}`, `B=${A:-d}`])
  expect obstacles(text, shell, [python_dotenv])
    == [Obstacle { line: 2, name: "B", reason: :unset_name("HOME") }]

  empty = variables([("HOME", "")])
  expect rewritten(text, shell, [python_dotenv], empty) == file([`A=${HOME}`, "B=d"])
  expect kinds(text, shell, [python_dotenv], empty) == [(2, :flattened(["A"]))]
  expect outcome(text, shell, [python_dotenv], variables([("HOME", "/h")])) == (text, [])
}

// The files below are drawn as trees, so that the model needs no parser. Only `given` is passed.
type Name = a | b | home | given
type Part = word | reference(Name) | or_word(Name) | or_reference(Name, Name)
type Parts = List<Part> where it.size <= 2

// What a rewrite has to do to an assignment.
type Need = nothing | respelling | flattening | no_spelling
type Step = assign(Name, Parts, Need) | clear(Name)
type Steps = List<Step> where it.size <= 7

const source = Dialect { ..shell, name: "source", spaces: :trimmed, lone_name: :clears }

// A reference to OWN can't be kept for this target, and it has no way to write a %.
const target = Dialect {
  ..shell,
  name: "target",
  lone_name: :clears,
  unquoted: Style { expands: true, unsupported: ['%'] },
  quotes: [],
  reserved_names: ["OWN"],
}

fn Step.text(self) -> Text {
  match self {
    :clear(name) => name.name
    :assign(name, parts, need) => {
      value = parts.map(part => part.text()).join("")
      match need {
        :nothing => "{name.name}={value}"
        :respelling => "{name.name} = {value}"
        :flattening => "{name.name}={value}$\{OWN:-\}"
        :no_spelling => "{name.name}={value}%"
      }
    }
  }
}

fn Part.text(self) -> Text {
  match self {
    :word => "w"
    :reference(name) => "$\{{name.name}\}"
    :or_word(name) => "$\{{name.name}:-w\}"
    :or_reference(name, other) => "$\{{name.name}:-${other.name}\}"
  }
}

// A value, with each name that it met on the way which isn't set and has no default.
data Expanded { text: Text = "", unset: List<Name> = [] }

fn Expanded.and_then(self, next: Expanded) -> Expanded {
  Expanded { text: @text + next.text, unset: @unset + next.unset }
}

// Expands a value below these steps, by expanding again each earlier line that it refers to.
fn expanded(parts: [Part], above: [Step]) -> Expanded {
  var value = Expanded {}
  for part in parts {
    value = value.and_then(match part {
      :word => Expanded { text: "w" }
      :reference(name) => look_up(name, above) else Expanded { unset: [name] }
      :or_word(name) => with_default(name, :word, above)
      :or_reference(name, other) => with_default(name, :reference(other), above)
    })
  }

  value
}

fn with_default(name: Name, default: Part, above: [Step]) -> Expanded {
  found = look_up(name, above) else Expanded {}
  if found.text == "" { found.and_then(expanded([default], above)) } else { found }
}

fn look_up(name: Name, above: [Step]) -> Expanded? {
  for index, step in reverse above {
    if step == :clear(name) { return Expanded {} }
    if step is :assign(assigned, parts, need) and assigned == name {
      value = expanded(parts, above[..index])

      // A line that's an obstacle causes no others.
      return match need {
        :nothing | :respelling => value
        :flattening => Expanded { text: value.text }
        :no_spelling => Expanded { text: "{value.text}%" }
      }
    }
  }

  if name is :given { Expanded { text: "g" } } else { none }
}

fn check_against_model(steps: [Step]) {
  var expected = List<(Int, Text)>()
  for index, step in steps {
    :assign(_, parts, :flattening | :no_spelling) = step else continue
    if expanded(parts, steps[..index]).unset.first() is some(name) {
      expected.push((index + 1, name.name))
    }
  }

  text = file(steps.map(step => step.text()))
  found = obstacles(text, source, [target], variables([("given", "g")]))
    .filter_map(obstacle => if obstacle.reason is :unset_name(name) {
      (obstacle.line, name)
    } else {
      none
    })

  expect found == expected
}

test "a value that has to be flattened is blamed on the first unset name that it rests on" (
  steps: Steps,
  last: Parts,
) {
  check_against_model(steps + [:assign(:a, last, :flattening)])
}

test "so it is in each short chain of lines" {
  var choices: List<Step> = [:clear(:a), :assign(:a, [:word], :nothing)]
  for need in Need.all {
    choices.push(:assign(:a, [:reference(:home)], need))
    choices.push(:assign(:b, [:reference(:a), :reference(:b)], need))
    choices.push(:assign(:a, [:or_reference(:b, :home)], need))
  }

  for steps in sequences(choices, 3) {
    check_against_model(steps + [:assign(:b, [:or_reference(:a, :b)], :flattening)])
  }
}
