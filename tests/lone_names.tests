// Lines that have a name and no =.

import envfiles { Dialect, Problem, examine }
import envfiles/dialects { LoneName, Names, Quote, Spaces, TrailingComments }
import envfiles/presets { docker, python_dotenv, shell }
import ./helpers { file, kinds, outcome, rewritten, sequences, sets, shown, variables }

const launcher = Dialect { name: "launcher", lone_name: :inherits, trailing_comments: :after_space }

test "a lone name can have a comment where spaces are kept" {
  text = file(["PORT=80 # web", "TOKEN # from CI"])
  given = variables([("TOKEN", "t")])
  expect shown(text, launcher, given) == "PORT=<80> TOKEN=<t>"
  expect rewritten(text, launcher, [python_dotenv], given)
    == file(["PORT=80 # web", `TOKEN=${TOKEN} # from CI`])
  expect kinds(text, launcher, [python_dotenv], given) == [(2, :respelled)]
  expect shown("export TOKEN # c\n", Dialect { ..launcher, allows_export: true }, given)
    == "TOKEN=<t>"
}

test "nothing else can follow a name and a space there" {
  expect shown(each("TOKEN =1\n", "TOKEN \n"), launcher, variables([
    ("TOKEN", "t"),
  ])) fails Problem { line: 1, reason: :bad_name }
}

test "a trailing comment never changes what a statement does, or why it's refused" {
  dialect = Dialect {
    name: "commenting",
    names: each(Names.all),
    allows_export: each(false, true),
    lone_name: each(LoneName.all),
    spaces: each(Spaces.all),
    blanks: [' ', '\t', '\u{a0}'],
    trailing_comments: each(TrailingComments.after_space, :after_value, :anywhere),
    quotes: [Quote { mark: :single }],
  }

  given = variables([("A", "given")])
  for prefix in ["", " ", "export "] {
    for statement in ["A", "B", "A=1", "A='1 #2'", "A =1", "A= 1", "a.b"] {
      alone = examine("{prefix}{statement}\nC=2", dialect, given).lines
      for comment in [" #", " # note", "\t\u{a0} #=1"] {
        expect examine("{prefix}{statement}{comment}\nC=2", dialect, given).lines == alone
      }
    }
  }

  // It's only a comment in a dialect that has them.
  plain = Dialect { ..dialect, trailing_comments: :never }
  expect examine("A # note", plain, given).lines == [:refused(:bad_name)]
}

test "a lone name that overrides an assignment is flattened, even if their values are the same" {
  text = file(["LOG=info", "LOG"])
  given = variables([("LOG", "info")])
  expect rewritten(text, docker, [shell, python_dotenv], given) == file(["LOG=info", "LOG=info"])
  expect kinds(text, docker, [shell, python_dotenv], given) == [(2, :flattened(["LOG"]))]
}

test "a lone name below another is still a reference" {
  text = file(["TOKEN", "TOKEN"])
  given = variables([("TOKEN", "t")])
  expect rewritten(text, docker, [shell, python_dotenv], given)
    == file([`TOKEN=${TOKEN}`, `TOKEN=${TOKEN}`])
  expect kinds(text, docker, [shell, python_dotenv], given) == [(1, :respelled), (2, :respelled)]
}

// Rewrites a file with A passed as `value`, and then reads the new text with another. Each lone A
// has to follow it, unless the change says that it was flattened.
fn check_overrides(lines: [Str], source: Dialect, targets: [Dialect], value: Str) {
  given = variables([("A", value)])
  (text, changes) = outcome(file(lines), source, targets, given) else return
  for index, line in lines {
    if line.has('=') { continue }
    kind = changes.first_where(change => change.line == index + 1)?.kind
    follows = targets.all(
      target => examine(text, target, variables([("A", "other")])).lines[index]
        == sets("A", "other")
    )
    expect if follows { kind is none | some(:respelled) } else { kind == :flattened(["A"]) }
  }
}

test "a lone name follows the environment after a rewrite, or else is reported as flattened" {
  source = Dialect { ..shell, name: "inheriting", lone_name: :inherits }
  targets: List<Dialect> = match each(0..5) {
    0 => [shell, python_dotenv]
    1 => [docker]
    2 => [docker, python_dotenv]
    3 => [Dialect { name: "plain" }]
    else => [Dialect { ..shell, max_line_size: 10 }]  // A=${A} fits, but not with its export.
  }

  value = each("x", "", `${A}`)
  lines = ["A", "export A", "A=x", "A=", `A=${A}`, `A=${A:-x}`, `A=${U}`, "B=x", `B=${A}`]
  for chosen in sequences(lines, 3) { check_overrides(chosen, source, targets, value) }
}

test "any assignment above counts, and the lone name doesn't rest on what that did" {
  text = file([each(`A=${A}`, `A=${A:-d}`, `A=${HOME}`), "A", "A"])
  source = Dialect { ..shell, lone_name: :inherits }
  expect kinds(text, source, [shell], variables([("A", "x")]))
    == [(2, :flattened(["A"])), (3, :flattened(["A"]))]
}
