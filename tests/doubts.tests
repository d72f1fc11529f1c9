// The names that a line which can't be read may have set, and what a reference to one gets.

import envfiles { Dialect, Setting }
import envfiles/dialects { Style }
import envfiles/presets { docker, python_dotenv, shell }
import ./helpers { Name, file, sequences_up_to, sets, test_limit, unended_file, variables }

test "a reference to what an unreadable line set gets no value and no spelling" {
  first = each("BASE=~/app", "BASE=$(pwd)", "export A=1 BASE=/app", ". ./base.env")
  comparison = envfiles.compare("{first}\nLOG=$\{BASE\}/log\n", [shell, docker])
  disagreement = comparison.disagreements.last() else panic("docker has no references")
  expect disagreement.line == 2 and disagreement.rivals[0].dialects == ["shell"]
  expect disagreement.rivals[0].meaning is :refused(_)
  expect disagreement.rivals[0].spelling is none
}

// A line, with the names that a shell might really set there if the package can't read it.
data Sample { text: Text, hidden: List<Text> = [] }

// Writes a file in which each line that can't be read gives its names this value.
fn with_outcome(samples: [Sample], value: Str) -> Text {
  file(samples.flat_map(sample => if sample.hidden.is_empty() {
    [sample.text]
  } else {
    sample.hidden.map(name => "{name}={value}")
  }))
}

test "a line gets a value just when it doesn't depend on what an unreadable line did" {
  dialect = each(shell, Dialect { ..shell, bad_lines: :skipped })
  var choices: List<Sample> = [
    Sample { text: "a=1" },
    Sample { text: "b=$a" },
    Sample { text: "a=$b" },
    Sample { text: `b=${b:-$a}` },
    Sample { text: "a=$(pwd)$b", hidden: ["a"] },
    Sample { text: "export b=~", hidden: ["b"] },
    Sample { text: "b=x;a=y", hidden: ["a", "b"] },
    Sample { text: `export "$pair"`, hidden: ["a", "b"] },
  ]

  // These only spoil the file for a reader that doesn't skip them.
  if dialect.bad_lines is :fatal {
    choices.push(Sample { text: "export c=1 a=2", hidden: ["a", "c"] })
    choices.push(Sample { text: ". ./other", hidden: ["a", "b"] })
  }

  given = variables([("b", "given")])
  for samples in sequences_up_to(choices, 4) {
    last = samples.last() else continue
    if not last.hidden.is_empty() { continue }
    outcomes = ["one", "two"].map(value => {
      lines = envfiles.examine(with_outcome(samples, value), dialect, given).lines
      lines[lines.size - 2]
    })

    text = unended_file(samples.map(sample => sample.text))
    meaning = envfiles.examine(text, dialect, given).lines[samples.size - 1]
    expect if outcomes[0] == outcomes[1] { meaning == outcomes[0] } else { meaning is :refused(_) }
  }
}

test "a name that an unreadable line gives a default has no value" {
  text = file([`URL=http://db:${PORT:=5432}`, `ADDR=db:${PORT}`])
  comparison = envfiles.compare(text, [shell, python_dotenv], max_total_size: test_limit)
  expect comparison.disagreements.map(each => each.line) == [1, 2]
  expect comparison.readings[1].get("ADDR") == "db:"
  expect comparison.report().contains("shell: it refers to PORT, which an unreadable line may set")
  expect comparison.blocked == []
}

test "nor has one that its arithmetic may change" {
  text = file(["N=1", each("A=$((N+=1))", "A=$((N++))"), `B=${N}`])
  comparison = envfiles.compare(text, [shell, python_dotenv], max_total_size: test_limit)
  expect comparison.disagreements.map(each => each.line) == [2, 3]
  expect comparison.readings[0].lines[2] == :refused(:unknown_reference("N"))
  expect comparison.blocked == [Setting { name: "N", value: "1" }]
}

test "a command in a bad assignment isn't followed" {
  text = file(["N=1", "A=$(date)", `B=${N}`])
  comparison = envfiles.compare(text, [shell, python_dotenv], max_total_size: test_limit)
  expect comparison.disagreements.map(each => each.line) == [2]
  expect comparison.blocked.has(Setting { name: "B", value: "1" })
}

// A part of a value. The @ stands for a name, and `may_set` says whether the part may set it.
table Part      | text: Str       | may_set: Bool {
  word          | "@"             | false
  reference     | `${@:-1}`       | false
  command       | "$(@)"          | false
  not_in_braces | `$@:=1}`        | false
  assignment    | ";@=1"          | true
  if_unset      | `${@=1}`        | true
  if_empty      | `${@:=1}`       | true
  nested        | `${z:-${@:=1}}` | true
  sum           | "$((1 + @))"    | true
  increment     | "$((++@))"      | true
}

type Parts = List<(Part, Name)> where it.size <= 4

test "a bad assignment leaves in doubt just the names that its parts may set" (
  parts: Parts,
  is_quoted: Bool,
) {
  var value = "", in_doubt = List<Name>(), is_after_arithmetic = false
  for (part, name) in parts {
    value.add(".{part.text.replace("@", "{name.name}_1")}")
    if part is :sum | :increment { is_after_arithmetic = true }
    if part.may_set or is_after_arithmetic { in_doubt.push(name) }
  }

  bad = if is_quoted { "BAD=\"$?\n{value}\"" } else { "BAD=$?{value}" }
  for name in Name.all {
    text = "{name.name}_1=old\n{bad}\nSEEN=${name.name}_1"
    expect envfiles.examine(text, shell).lines.last()
      == if in_doubt.has(name) {
        :refused(:unknown_reference("{name.name}_1"))
      } else {
        sets("SEEN", "old")
      }
  }
}

test "where a name in braces needn't be an identifier, nor need one that's given a default" {
  dialect = Dialect { name: "ours", unquoted: Style { expands: true, unsupported: ['$'] } }
  expect envfiles.examine(file([`A=${a.b:=1}`, `B=${a.b}`]), dialect).lines[1]
    == :refused(:unknown_reference("a.b"))
}
