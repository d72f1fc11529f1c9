// Lines that have a name and no =: how they're read, spelled and rewritten.

import envfiles { Dialect, Obstacle, Problem, compare, examine }
import envfiles/dialects { LoneName, Names, Quote, References, Spaces, TrailingComments }
import envfiles/presets { docker, python_dotenv, shell }
import ./helpers {
  all_three, expanding, file, kinds, obstacles, outcome, plain, rewritten, sequences, sets, shown,
  unended_file, variables,
}

const launcher = Dialect { name: "launcher", lone_name: :inherits, trailing_comments: :after_space }

test "a name with no =" {
  text = "A=1\nA\nB"
  given = variables([("A", "given")])
  expect shown(text, plain, given) fails Problem { line: 2, reason: :no_value }
  expect shown(text, Dialect { ..plain, lone_name: :ignored }, given) == "A=<1>"
  expect shown(text, docker, given) == "A=<given>"
  expect shown(text, Dialect { ..plain, lone_name: :clears }, given) == ""
}

test "a line that clears a name doesn't give it a place, or take its place away" {
  expect shown("A\nB=1\nA=2\n", python_dotenv) == "B=<1> A=<2>"
  expect shown("A=1\nB=1\nA\nA=2\n", python_dotenv) == "A=<2> B=<1>"
}

test "a cleared name is empty, even if it's a variable" {
  clearing = Dialect { ..expanding(References {}), lone_name: :clears }
  expect shown(unended_file(["X", `A=${X}`]), clearing, variables([("X", "x")])) == "A=<>"
}

test "a listed name with no = inherits the caller's variable, like any other" {
  dialect = Dialect { ..shell, lone_name: :inherits }
  expect shown("UID\nPWD=/\nPWD\nA=$PWD", dialect, variables([("UID", "7")]))
    == "UID=<7> PWD=</> A=</>"
}

test "a lone name can have a comment where spaces are kept" {
  text = file(["PORT=80 # web", "TOKEN # from CI"])
  given = variables([("TOKEN", "t")])
  expect shown(text, launcher, given) == "PORT=<80> TOKEN=<t>"
  expect rewritten(text, launcher, [python_dotenv], given)
    == file(["PORT=80 # web", `TOKEN=${TOKEN} # from CI`])
  expect kinds(text, launcher, [python_dotenv], given) == [(2, :respelled)]
  expect shown("export TOKEN # c\n", Dialect { ..launcher, allows_export: true }, given)
    == "TOKEN=<t>"
}

test "nothing else can follow a name and a space there" {
  expect shown(each("TOKEN =1\n", "TOKEN \n"), launcher, variables([
    ("TOKEN", "t"),
  ])) fails Problem { line: 1, reason: :bad_name }
}

test "a trailing comment never changes what a statement does, or why it's refused" {
  dialect = Dialect {
    name: "commenting",
    names: each(Names.all),
    allows_export: each(false, true),
    lone_name: each(LoneName.all),
    spaces: each(Spaces.all),
    blanks: [' ', '\t', '\u{a0}'],
    trailing_comments: each(TrailingComments.after_space, :after_value, :anywhere),
    quotes: [Quote { mark: :single }],
  }

  given = variables([("A", "given")])
  for prefix in ["", " ", "export "] {
    for statement in ["A", "B", "A=1", "A='1 #2'", "A =1", "A= 1", "a.b"] {
      alone = examine("{prefix}{statement}\nC=2", dialect, given).lines
      for comment in [" #", " # note", "\t\u{a0} #=1"] {
        expect examine("{prefix}{statement}{comment}\nC=2", dialect, given).lines == alone
      }
    }
  }

  // It's only a comment in a dialect that has them.
  uncommenting = Dialect { ..dialect, trailing_comments: :never }
  expect examine("A # note", uncommenting, given).lines == [:refused(:bad_name)]
}

test "a name that inherits its value keeps its export and its comment" {
  inheriting = Dialect { ..python_dotenv, lone_name: :inherits }
  comparison = compare("export X # mine", [inheriting, shell], variables([("X", "1")]))
  expect comparison.disagreements[0].rivals[0].spelling == "export X=1 # mine\n"
}

test "a line that clears a name has no safe form" {
  expect obstacles(file(["A=1", "A", `B=${A}`]), python_dotenv, [shell])
    == [Obstacle { line: 2, name: "A", reason: :no_safe_form }]
}

test "a name that has been cleared is empty, and can be flattened" {
  clearing = Dialect { ..docker, lone_name: :clears }
  expect rewritten(file(["A", `B=${A}/x`]), python_dotenv, [clearing]) == file(["A", "B=/x"])
}

test "a lone name that inherits is a reference, whether or not it was passed" {
  given = variables([("TOKEN", "s3cret")])
  expect rewritten("TOKEN\n", docker, all_three, given) == "TOKEN=s3cret\n"
  expect kinds("TOKEN\n", docker, all_three, given) == [(1, :flattened(["TOKEN"]))]
  expect obstacles(file([each("#", "TOKEN=1"), "TOKEN"]), docker, [shell])
    == [Obstacle { line: 2, name: "TOKEN", reason: :unset_name("TOKEN") }]
  expect rewritten("TOKEN\n\r\n", docker, [Dialect { ..shell, lone_name: :ignored }]) == "TOKEN\n\n"
}

test "a lone name becomes a reference to itself" {
  text = file(["MSG=50% off # sale", "TOKEN"])
  targets = [shell, python_dotenv]
  given = variables([("TOKEN", "s3cret")])
  expect rewritten(text, docker, targets, given) == file(["MSG='50% off # sale'", `TOKEN=${TOKEN}`])
  expect obstacles(text, docker, targets)
    == [Obstacle { line: 2, name: "TOKEN", reason: :unset_name("TOKEN") }]

  // Here the reference would see the earlier line, and the lone name doesn't.
  expect rewritten("TOKEN=1\nTOKEN\n", docker, targets, given) == "TOKEN=1\nTOKEN=s3cret\n"
}

test "a lone name that overrides an assignment is flattened, even if their values are the same" {
  text = file(["LOG=info", "LOG"])
  given = variables([("LOG", "info")])
  expect rewritten(text, docker, [shell, python_dotenv], given) == file(["LOG=info", "LOG=info"])
  expect kinds(text, docker, [shell, python_dotenv], given) == [(2, :flattened(["LOG"]))]
}

test "a lone name below another is still a reference" {
  text = file(["TOKEN", "TOKEN"])
  given = variables([("TOKEN", "t")])
  expect rewritten(text, docker, [shell, python_dotenv], given)
    == file([`TOKEN=${TOKEN}`, `TOKEN=${TOKEN}`])
  expect kinds(text, docker, [shell, python_dotenv], given) == [(1, :respelled), (2, :respelled)]
}

// Rewrites a file with A passed as `value`, and then reads the new text with another. Each lone A
// has to follow it, unless the change says that it was flattened.
fn check_overrides(lines: [Str], source: Dialect, targets: [Dialect], value: Str) {
  given = variables([("A", value)])
  (text, changes) = outcome(file(lines), source, targets, given) else return
  for index, line in lines {
    if line.has('=') { continue }
    kind = changes.first_where(change => change.line == index + 1)?.kind
    follows = targets.all(
      target => examine(text, target, variables([("A", "other")])).lines[index]
        == sets("A", "other")
    )
    expect if follows { kind is none | some(:respelled) } else { kind == :flattened(["A"]) }
  }
}

test "a lone name follows the environment after a rewrite, or else is reported as flattened" {
  source = Dialect { ..shell, name: "inheriting", lone_name: :inherits }
  targets: List<Dialect> = match each(0..5) {
    0 => [shell, python_dotenv]
    1 => [docker]
    2 => [docker, python_dotenv]
    3 => [plain]
    else => [Dialect { ..shell, max_line_size: 10 }]  // A=${A} fits, but not with its export.
  }

  value = each("x", "", `${A}`)
  lines = ["A", "export A", "A=x", "A=", `A=${A}`, `A=${A:-x}`, `A=${U}`, "B=x", `B=${A}`]
  for chosen in sequences(lines, 3) { check_overrides(chosen, source, targets, value) }
}

test "any assignment above counts, and the lone name doesn't rest on what that did" {
  text = file([each(`A=${A}`, `A=${A:-d}`, `A=${HOME}`), "A", "A"])
  source = Dialect { ..shell, lone_name: :inherits }
  expect kinds(text, source, [shell], variables([("A", "x")]))
    == [(2, :flattened(["A"])), (3, :flattened(["A"]))]
}
