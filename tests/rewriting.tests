// Examples of rewrites and their reports. rewrite_rules.tests checks many more files.

import envfiles { Change, Dialect, Obstacle, TooLarge, Variables, compare, rewrite }
import envfiles/presets { docker, python_dotenv, shell }
import ./helpers { all_three, file, kinds, obstacles, outcome, rewritten, test_limit, variables }
import ./samples { lenient }

test "a file that's read alike comes back byte for byte" {
  text = "  A=1\n\n#c\nB=x/y"
  expect rewrite(text, shell, all_three) == :done(text, [])
  expect rewrite("", shell, all_three) == :done("", [])
  expect rewrite(text, shell, all_three, max_total_size: 3) fails TooLarge { line: 4 }
  expect compare(text, all_three, max_total_size: 3) fails TooLarge { line: 4 }
}

test "it does so even if a target splits it into other statements" {
  ignoring = Dialect { ..python_dotenv, after_quote: :ignored }
  text = file([`A="x"\`, "", "B=1"])
  expect compare(text, [ignoring, shell]).is_clean()
  expect rewrite(text, ignoring, [shell]) == :done(text, [])
}

test "a blank line or a comment that can't stay is trimmed" {
  expect outcome("\u{feff}# top \r\n\r\n # kept\r\n\u{a0}#a#b\n\x0c", docker, [shell])
    == (
      "# top \r\n\n # kept\r\n#a#b\n\n",
      [
        Change {
          line: 1,
          name: none,
          kind: :trimmed,
          old_text: "\u{feff}# top \r\n",
          new_text: "# top \r\n",
        },
        Change { line: 2, name: none, kind: :trimmed, old_text: "\r\n", new_text: "\n" },
        Change {
          line: 4,
          name: none,
          kind: :trimmed,
          old_text: "\u{a0}#a#b\n",
          new_text: "#a#b\n",
        },
        Change { line: 5, name: none, kind: :trimmed, old_text: "\x0c", new_text: "\n" },
      ],
    )
}

test "any other line that sets nothing is commented out" {
  expect rewritten("A=1\nexport A # mine", shell, [python_dotenv]) == "A=1\n# export A # mine\n"
  expect rewritten("export # note\r\n", python_dotenv, [shell]) == "# export # note\r\n"
  expect outcome("A\n", Dialect { name: "lax", lone_name: :ignored }, [shell])
    == (
      "# A\n",
      [Change { line: 1, name: "A", kind: :commented_out, old_text: "A\n", new_text: "# A\n" }],
    )
}

test "a byte order mark is only skipped at the top" {
  expect rewritten("\u{feff}A=1\nexport A\n", Dialect { ..shell, skips_byte_order_mark: true }, [
    docker,
  ]) == "\u{feff}A=1\n# export A\n"
  expect rewritten("#\n\u{feff}A=1\nexport #\n", python_dotenv, [docker])
    == "#\n\u{feff}A=1\n# export #\n"
}

test "a line that the source can't read is an obstacle, even if it would skip it" {
  expect obstacles(file(["A=1", "B C", `D="x`, `y" z`]), python_dotenv, [python_dotenv]) == [
    Obstacle { line: 2, name: none, reason: :unreadable(:bad_name) },
    Obstacle { line: 3, name: "D", reason: :unreadable(:text_after_quote) },
  ]
  expect obstacles(file(["A=$(date)", "B=$A"]), shell, [docker]) == [
    Obstacle { line: 1, name: "A", reason: :unreadable(:unsupported('$')) },
    Obstacle { line: 2, name: "B", reason: :unreadable(:unknown_reference("A")) },
  ]
}

test "an unreadable line is named for what it assigns first, and not for all that it may set" {
  expect obstacles(file(["export A=1 B=2", "C=$((N+=1))", ". ./base.env"]), shell, [docker]) == [
    Obstacle { line: 1, name: "A", reason: :unreadable(:misplaced_space) },
    Obstacle { line: 2, name: "C", reason: :unreadable(:unsupported('$')) },
    Obstacle { line: 3, name: none, reason: :unreadable(:bad_name) },
  ]
}

test "a comment that a target refuses has no safe form" {
  expect obstacles(each("# a\rB=2\n", "#{"x".repeat(65_535)}\n"), shell, all_three)
    == [Obstacle { line: 1, name: none, reason: :no_safe_form }]
}

test "a statement that leaves a quote open stays, and nothing below may close it" {
  open = `A="x\\"`
  expect rewritten(file([open, "export A"]), shell, [python_dotenv]) == file([open, "# export A"])
  expect obstacles(file([open, `# 5"`]), shell, [python_dotenv])
    == [Obstacle { line: 2, name: none, reason: :no_safe_form }]

  // For this target, a mark that's escaped closes nothing.
  expect rewritten(file([`A="x`, `B=5\"`, "\r"]), docker, [lenient]) == file([`A="x`, `B=5\"`, ""])
}

const shop = """
  # Shop
  export APP="My Shop" # name
  PASS='p$w'
  CACHE=$HOME/.cache # dir
  URL="db://$PASS@h/x?a=1&b=2"

  """

fn home() -> Variables { variables([("HOME", "/home/shop")]) }

test "for docker, comments go above and references are flattened" {
  expect rewritten(shop, shell, [docker], home()) == file([
    "# Shop",
    "# name",
    "APP=My Shop",
    "PASS=p$w",
    "# dir",
    "CACHE=/home/shop/.cache",
    "URL=db://p$w@h/x?a=1&b=2",
  ])
  expect kinds(shop, shell, [docker], home())
    == [(2, :respelled), (3, :respelled), (4, :flattened(["HOME"])), (5, :flattened(["PASS"]))]
  expect obstacles(shop, shell, [docker])
    == [Obstacle { line: 4, name: "CACHE", reason: :unset_name("HOME") }]
}

test "a value that needs quotes can't be shared with docker" {
  expect obstacles(shop, shell, all_three, home()) == [
    Obstacle { line: 2, name: "APP", reason: :no_shared_spelling },
    Obstacle { line: 3, name: "PASS", reason: :no_shared_spelling },
    Obstacle { line: 5, name: "URL", reason: :no_shared_spelling },
  ]
}

test "every obstacle is given, in line order" {
  text = file(["UID=1000", `KEY="a`, `b"`, "A", "B C", `DATA=${PWD}/data`, "OK=1"])
  expect obstacles(text, python_dotenv, [shell, docker]) == [
    Obstacle { line: 1, name: "UID", reason: :no_spelling(["shell"]) },
    Obstacle { line: 2, name: "KEY", reason: :no_spelling(["docker"]) },
    Obstacle { line: 4, name: "A", reason: :no_safe_form },
    Obstacle { line: 5, name: none, reason: :unreadable(:bad_name) },
    Obstacle { line: 6, name: "DATA", reason: :unset_name("PWD") },
  ]
}

test "a line that stays keeps its CR LF, and a new one ends in LF if the shell needs that" {
  expect rewritten("# top\r\nDEBUG = false\r\n\r\nPORT=80 # web\r\n", python_dotenv, [shell])
    == "# top\r\nDEBUG=false\n\nPORT=80 # web\r\n"
}

test "a change has its statement's first line in the old text, and all of its lines" {
  old_text = "export B=\"x\\\ny\" # two"
  (text, changes) = outcome("A=1 # one\n{old_text}", shell, [docker]) else panic("it has a text")
  expect text == "# one\nA=1\n# two\nB=xy\n"
  expect changes[1]
    == Change { line: 2, name: "B", kind: :respelled, old_text, new_text: "# two\nB=xy\n" }
}

test "a respelled assignment keeps its export and its comment" {
  expect rewritten("export B=two words # note\r\n", python_dotenv, [shell, python_dotenv])
    == "export B='two words' # note\r\n"
  expect rewritten("A= #x\n", shell, [python_dotenv]) == "#x\nA=\n"
}

test "there's no safe form if the comment or the export has no place" {
  expected = [Obstacle { line: 1, name: "A", reason: :no_safe_form }]
  expect obstacles("A=1 # a\rB=2\n", shell, [python_dotenv]) == expected
  expect obstacles("export A=a b\n", python_dotenv, [Dialect { ..shell, max_line_size: 8 }])
    == expected
}

test "an obstacle counts even if it's overridden, and causes no others" {
  text = file([`A=${U}/a`, `B=${A}`, "A=1", "UID=2", `C=${UID}`, `D="x\\`, `"`, `E=x"y`])
  expect obstacles(text, python_dotenv, [docker, Dialect { ..docker, reserved_names: ["UID"] }])
      .map(obstacle => obstacle.line)
    == [1, 4, 6]
}

test "below an open quote, a statement is respelled without its mark" {
  open = `A="x\\"`
  expect rewritten(file([open, `B="a b"`]), shell, [shell, python_dotenv])
    == file([open, "B='a b'"])
  expect obstacles(file([open, `B="it's"`]), shell, [shell, python_dotenv])
    == [Obstacle { line: 2, name: "B", reason: :no_safe_form }]
}

test "a statement that a target would run on can only stay at the end" {
  ignoring = Dialect { ..python_dotenv, after_quote: :ignored }
  expect rewritten(file([`A="x"\`, "B=1"]), ignoring, [shell]) == file(["A=x", "B=1"])
  expect rewritten("A=x\\\nB=y\\", docker, [shell]) == "A='x\\'\nB=y\\"
}

test "references are kept, whether or not their names were passed" {
  given = each(home(), variables([]))
  targets = [shell, python_dotenv]
  text = file([
    "# Shop",
    `export APP="My Shop" # name`,
    "PASS='p$w'",
    `CACHE=${HOME}/.cache # dir`,
    `URL="db://${PASS}@h/x?a=1&b=2"`,
  ])
  expect rewritten(shop, shell, targets, given) == text
  expect kinds(shop, shell, targets, given) == [(4, :respelled), (5, :respelled)]
  expect rewrite(text, shell, targets, given) == :done(text, [])
}

test "a value is flattened if a target would treat its default differently" {
  text = file(["A=", `B=${A:-x}`, `C="${Z:-d} $B"`, "export C"])
  targets = [shell, python_dotenv]
  expect rewritten(text, shell, targets) == file(["A=", "B=x", `C="${Z:-d} ${B}"`, "# export C"])
  expect kinds(text, shell, targets)
    == [(2, :flattened(["A"])), (3, :respelled), (4, :commented_out)]
}

test "a value with references is unquoted if it can be, and next in double quotes" {
  expect rewritten(`A="$U b"`, shell, [python_dotenv]) == file([`A=${U} b`])
  expect rewritten(`A=${U} b`, python_dotenv, [shell]) == file([`A="${U} b"`])
  expect rewritten(`A=${U}$5 "b"`, python_dotenv, [shell]) == file([`A="${U}\$5 \"b\""`])
  expect rewritten(`A=' "'$U`, shell, [python_dotenv]) == file([`A=" \"${U}"`])
  expect rewritten(`A = ${U:-${V:-x}}`, Dialect { ..shell, spaces: :trimmed }, [shell])
    == file([`A=${U:-${V:-x}}`])

  // A double quote would close the one that's open.
  open = `A="x\\"`
  expect rewritten(file([open, `B=" $U"`]), shell, [python_dotenv]) == file([open, `B=' ${U}'`])
}

test "a reference to a target's own name is only kept once that has a value" {
  text = file([`A = ${PWD}/a`])
  given = variables([("PWD", "/srv"), ("RANDOM", "4")])
  expect rewritten(text, python_dotenv, [shell], given) == file([`A=${PWD}/a`])
  expect obstacles(text, python_dotenv, [shell])
    == [Obstacle { line: 1, name: "A", reason: :unset_name("PWD") }]
  expect kinds(`A=${RANDOM}`, python_dotenv, [shell], given) == [(1, :flattened(["RANDOM"]))]
}

test "a name isn't blamed if it's only the comment that has no place" {
  expect obstacles("A=$U # a\rb\n", shell, [python_dotenv])
    == [Obstacle { line: 1, name: "A", reason: :no_safe_form }]
}

test "a report of changes has no values" {
  report = rewrite(shop, shell, [docker], home(), test_limit).report()
  expect not report.contains("p$w") and not report.contains("/home/shop")
  expect report == """
    line 2, APP: respelled
    line 3, PASS: respelled
    line 4, CACHE: flattened, so it no longer refers to HOME
    line 5, URL: flattened, so it no longer refers to PASS
    """
  expect rewrite("\r\nexport # secret\n", python_dotenv, [shell]).report()
    == "line 1: trimmed\nline 2: commented out"
  expect rewrite("A=1\n", shell, [docker]).report() == "no changes"
}

test "a report of obstacles says what to do, and has no values" {
  text = file(["my secret", `A=${PWD}`, `UID="a\nsecret"`, "B=my secret", "C"])
  expect rewrite(text, python_dotenv, [shell, docker]).report() == """
    line 1: the source can't read it: the line doesn't start with a valid name and =
    line 2, A: it would have to be flattened, but PWD isn't set, so pass it as a variable
    line 3, UID: no spelling was found for shell, docker
    line 4, B: no spelling suits every target, but a file for each would serve
    line 5, C: it can't stay, and has no other safe form
    """
}

test "a report shows the characters in a name that can't be seen" {
  given = variables([("A\x1b", "1")])
  expect rewrite("A\x1b\n", docker, [python_dotenv, docker], given).report()
    == "line 1, A<U+001B>: flattened, so it no longer refers to A<U+001B>"
  expect rewrite("A\x1b\n", docker, [shell]).report().count("A<U+001B>") == 2
}

test "a report can take a piece of a secret for a name" {
  expect rewrite("PW=hunter$ecretTail\n", shell, [docker], max_total_size: test_limit).report()
    == "line 1, PW: it would have to be flattened, but ecretTail isn't set, so pass it as a variable"
}
