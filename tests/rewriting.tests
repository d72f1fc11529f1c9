import envfiles { Change, Dialect, Obstacle, TooLarge, Variables, compare, rewrite }
import envfiles/dialects { Quote, Style }
import envfiles/presets { docker, python_dotenv, shell }
import ./helpers { test_limit }

const all_three: List<Dialect> = [shell, docker, python_dotenv]

// Ends each line in a line feed.
fn file(lines: [Str]) -> Text { lines.map(line => "{line}\n").join("") }

// Returns the new text and its changes, or none if there are obstacles.
fn outcome(
  text: Str,
  source: Dialect,
  targets: [Dialect],
  given: Variables = Map(),
) -> (Text, List<Change>)? {
  :done(new_text, changes) = rewrite(text, source, targets, given, test_limit) else return none
  (new_text, changes)
}

fn rewritten(text: Str, source: Dialect, targets: [Dialect], given: Variables = Map()) -> Text? {
  (try outcome(text, source, targets, given)).0
}

fn obstacles(
  text: Str,
  source: Dialect,
  targets: [Dialect],
  given: Variables = Map(),
) -> List<Obstacle> {
  if rewrite(text, source, targets, given, test_limit) is :obstructed(found) { found } else { [] }
}

test "a file that's read alike comes back byte for byte" {
  text = "  A=1\n\n#c\nB=x/y"
  expect rewrite(text, shell, all_three) == :done(text, [])
  expect rewrite("", shell, all_three) == :done("", [])
  expect rewrite(text, shell, all_three, max_total_size: 3) fails TooLarge { line: 4 }
  expect compare(text, all_three, max_total_size: 3) fails TooLarge { line: 4 }
}

test "it does so even if a target splits it into other statements" {
  ignoring = Dialect { ..python_dotenv, after_quote: :ignored }
  text = file([`A="x"\`, "", "B=1"])
  expect compare(text, [ignoring, shell]).is_clean()
  expect rewrite(text, ignoring, [shell]) == :done(text, [])
}

test "a blank line or a comment that can't stay is trimmed" {
  expect outcome("\u{feff}# top \r\n\r\n # kept\r\n\u{a0}#a#b\n\x0c", docker, [shell])
    == (
      "# top \n\n # kept\r\n#a#b\n\n",
      [
        Change {
          line: 1,
          name: none,
          kind: :trimmed,
          old_text: "\u{feff}# top \r\n",
          new_text: "# top \n",
        },
        Change { line: 2, name: none, kind: :trimmed, old_text: "\r\n", new_text: "\n" },
        Change {
          line: 4,
          name: none,
          kind: :trimmed,
          old_text: "\u{a0}#a#b\n",
          new_text: "#a#b\n",
        },
        Change { line: 5, name: none, kind: :trimmed, old_text: "\x0c", new_text: "\n" },
      ],
    )
}

test "any other line that sets nothing is commented out" {
  expect rewritten("A=1\nexport A # mine", shell, [python_dotenv]) == "A=1\n# export A # mine\n"
  expect rewritten("export # note\r\n", python_dotenv, [shell]) == "# export # note\n"
  expect outcome("A\n", Dialect { name: "lax", lone_name: :ignored }, [shell])
    == (
      "# A\n",
      [Change { line: 1, name: "A", kind: :commented_out, old_text: "A\n", new_text: "# A\n" }],
    )
}

test "a byte order mark is only skipped at the top" {
  expect rewritten("\u{feff}A=1\nexport A\n", Dialect { ..shell, skips_byte_order_mark: true }, [
    docker,
  ]) == "\u{feff}A=1\n# export A\n"
  expect rewritten("#\n\u{feff}A=1\nexport #\n", python_dotenv, [docker])
    == "#\n\u{feff}A=1\n# export #\n"
}

test "a line that the source can't read is an obstacle, even if it would skip it" {
  expect obstacles(file(["A=1", "B C", `D="x`, `y" z`]), python_dotenv, [python_dotenv]) == [
    Obstacle { line: 2, name: none, reason: :unreadable(:bad_name) },
    Obstacle { line: 3, name: "D", reason: :unreadable(:text_after_quote) },
  ]
  expect obstacles(file(["A=$(date)", "B=$A"]), shell, [docker]) == [
    Obstacle { line: 1, name: "A", reason: :unreadable(:unsupported('$')) },
    Obstacle { line: 2, name: "B", reason: :unreadable(:unknown_reference("A")) },
  ]
}

test "a line that clears a name, or a comment that a target refuses, has no safe form" {
  expect obstacles(file(["A=1", "A", `B=${A}`]), python_dotenv, [shell])
    == [Obstacle { line: 2, name: "A", reason: :no_safe_form }]
  expect obstacles(each("# a\rB=2\n", "#{"x".repeat(65_535)}\n"), shell, all_three)
    == [Obstacle { line: 1, name: none, reason: :no_safe_form }]
}

test "a statement that leaves a quote open stays, and nothing below may close it" {
  open = `A="x\\"`
  expect rewritten(file([open, "export A"]), shell, [python_dotenv]) == file([open, "# export A"])
  expect obstacles(file([open, `# 5"`]), shell, [python_dotenv])
    == [Obstacle { line: 2, name: none, reason: :no_safe_form }]

  // For this target, a mark that's escaped closes nothing.
  quote = Quote { mark: :double, style: Style { escapes_anything: true }, is_multiline: true }
  lenient = Dialect { name: "lenient", quotes: [quote], unclosed_quote: :literal }
  expect rewritten(file([`A="x`, `B=5\"`, "\r"]), docker, [lenient]) == file([`A="x`, `B=5\"`, ""])
}
