import envfiles { Dialect, Problem, Setting, TooLarge }
import envfiles/dialects { Quote, References, Style }
import envfiles/presets { docker, python_dotenv, shell }
import ./helpers {
  Lines, file, file_of, sequences_up_to, sets, shown, test_limit, unended_file, variables,
}

fn expanding(references: References) -> Dialect {
  Dialect {
    name: "expanding",
    unquoted: Style { expands: true },
    quotes: [Quote { mark: :single }],
    references,
  }
}

// Returns the value of one line, where X is "x" and EMPTY is "".
fn value_of(source: Str, references: References) -> Text {
  given = variables([("X", "x"), ("EMPTY", "")])
  envfiles.read("A={source}", expanding(references), given, test_limit)[0].value
}

test "a reference sees the latest earlier line, then the variables, and no later line" {
  text = unended_file([`A=${B}`, "B=1", `C=${B}`, `B=${B}2`, `D=${B}${E}`, "E=3"])
  given = variables([("B", "given")])
  expect shown(text, expanding(References {}), given) == "A=<given> B=<12> C=<1> D=<12> E=<3>"
}

test "what a reference brings in isn't expanded again" {
  text = unended_file([`A='${X}'`, `B=${A}`])
  expect shown(text, expanding(References {}), variables([("X", "x")])) == `A=<${X}> B=<${X}>`
}

test "the forms of a reference" {
  expect value_of(`${X}y $X $1 ${X $`, References {}) == `xy $X $1 ${X $`
  expect value_of(`${X}y $X-$Xy $1 $`, References { forms: :braced_or_bare }) == `xy x- $1 $`
  expect value_of(`$${X} $$$X`, References { forms: :braced_or_bare, doubles_dollar: true })
    == `${X} $x`
}

test "a shell's other forms aren't guessed at" {
  source = each(`$(date)`, `$1`, `$$`, `${X%y}`, `${X`, `${X:-a`, `${X:-\}}`, `${}`, `${X:?no}`)
  expect value_of(source, References {
    forms: :shell,
    defaults: :if_unset_or_empty,
  }) fails Problem { reason: :unsupported(_), .. }
}

test "a name that isn't set" {
  bare = References { forms: :braced_or_bare }
  expect value_of(`$Y/${Y}`, bare) == "/"
  expect value_of(`$Y/${Y}`, References { ..bare, unset: :kept }) == `$Y/${Y}`
  expect value_of(`$EMPTY$Y`, References { ..bare, unset: :refused }) fails Problem {
    reason: :unset_reference("Y"),
    ..,
  }
}

test "defaults" {
  source = `${X:-a}/${EMPTY:-b}/${Y:-c}`
  expect value_of(source, References {}) == source
  expect value_of(source, References { defaults: :if_unset }) == "x//c"
  expect value_of(source, References { defaults: :if_unset_or_empty }) == "x/b/c"
}

test "only a shell has references inside a default" {
  source = `${Y:-${Z:-$X}1}/${X:-${Y:-a}2}`
  expect value_of(source, References { forms: :shell, defaults: :if_unset }) == "x1/x"
  expect value_of(source, References { defaults: :if_unset }) == `${Z:-$X1}/x2}`
}

test "a cleared name is empty, even if it's a variable" {
  clearing = Dialect { ..expanding(References {}), lone_name: :clears }
  expect shown(unended_file(["X", `A=${X}`]), clearing, variables([("X", "x")])) == "A=<>"
}

test "a limit stops a value that doubles on every line" {
  text = "A=ab\n" + file([`A=${A}${A}`]).repeat(100)
  dialect = expanding(References {})
  expect envfiles.read(text, dialect, max_total_size: 14) fails TooLarge { line: 4 }
  expect envfiles.read(text, dialect, max_total_size: 13) fails TooLarge { line: 3 }
}

test "a line that's refused takes no room" {
  expect envfiles.examine("A=~\nB=long$A\nC=1", shell, max_total_size: 1).get("C") == "1"
}

test "a variable that's inherited counts against the limit" {
  given = variables([("X", "12345")])
  expect envfiles.read("X\nX", docker, given, max_total_size: 10).size == 1
  expect envfiles.read("X\nX", docker, given, max_total_size: 9) fails TooLarge { line: 2 }
}

test "a limit changes nothing until the values pass it" (lines: Lines) {
  dialect = each(shell, docker, python_dotenv)
  given = variables([("A", "given")])
  text = file_of(lines)
  unlimited = envfiles.examine(text, dialect, given).lines
  var total = 0
  for index, meaning in unlimited {
    :sets(setting) = meaning else continue
    if setting.value.is_empty() { continue }
    total += setting.value.size
    expect envfiles.examine(text, dialect, given, total - 1) fails TooLarge { line: index + 1 }
  }

  expect envfiles.examine(text, dialect, given, total).lines == unlimited
}

type Name = a | b | c
type Word = digit(u8) | reference(Name)
type Words = List<Word> where it.size <= 3
type Assignments = List<(Name, Words)> where it.size <= 8

test "order and references agree with a plain list of assignments" (
  file: Assignments,
  given: Name,
) {
  // The variable comes first in the history, so that any line hides it.
  var text = "", history: List<(Name, Text)> = [(given, "given")], order = List<Name>()
  for (name, words) in file {
    var source = "", value = ""
    for word in words {
      match word {
        :digit(n) => {
          source.add("{n}")
          value.add("{n}")
        }
        :reference(other) => {
          source.add("$\{{other.name}\}")
          if history.last_where(entry => entry.0 == other) is some(entry) { value.add(entry.1) }
        }
      }
    }

    text.add("{name.name}={source}\n")
    history.push((name, value))
    order.push_unique(name)
  }

  expected =
    order.map(name => "{name.name}=<{history.filter(entry => entry.0 == name).reversed()[0].1}>")
  expect shown(text, each(shell, python_dotenv), variables([(given.name, "given")]))
    == expected.join(" ")
}

type Step = set(Name) | copy_of(Name, Name) | clear(Name)

// Returns the value that the steps leave a name with. The outer none means that none of them names
// it.
fn value_after(steps: [Step], name: Name) -> Text?? {
  for index, step in reverse steps {
    match step {
      :set(target) if target == name => return some(some("{index}"))
      :copy_of(target, source) if target == name =>
        return some(some((value_after(steps[..index], source) else some("given")) else ""))
      :clear(target) if target == name => return some(none)
      else => {}
    }
  }

  none
}

test "every short file that sets, copies and clears names agrees with a plain model" {
  var choices = List<Step>()
  for name in Name.all {
    choices.append([:set(name), :clear(name), :copy_of(name, :a)])
  }

  for steps in sequences_up_to(choices, 4) {
    var text = "", order = List<Name>()
    for index, step in steps {
      match step {
        :set(name) => text.add("{name.name}={index}\n")
        :copy_of(name, source) => text.add("{name.name}=$\{{source.name}\}\n")
        :clear(name) => text.add("{name.name}\n")
      }

      if step is :set(name) | :copy_of(name, _) { order.push_unique(name) }
    }

    expected = order.filter_map(name => "{name.name}=<{try try value_after(steps, name)}>")
    expect shown(text, python_dotenv, variables([("a", "given")])) == expected.join(" ")
  }
}

test "a reference to what an unreadable line set gets no value and no spelling" {
  first = each("BASE=~/app", "BASE=$(pwd)", "export A=1 BASE=/app", ". ./base.env")
  comparison = envfiles.compare("{first}\nLOG=$\{BASE\}/log\n", [shell, docker])
  disagreement = comparison.disagreements.last() else panic("docker has no references")
  expect disagreement.line == 2 and disagreement.rivals[0].dialects == ["shell"]
  expect disagreement.rivals[0].meaning is :refused(_)
  expect disagreement.rivals[0].spelling is none
}

// A line, with the names that a shell might really set there if the package can't read it.
data Sample { text: Text, hidden: List<Text> = [] }

// Writes a file in which each line that can't be read gives its names this value.
fn with_outcome(samples: [Sample], value: Str) -> Text {
  file(samples.flat_map(sample => if sample.hidden.is_empty() {
    [sample.text]
  } else {
    sample.hidden.map(name => "{name}={value}")
  }))
}

test "a line gets a value just when it doesn't depend on what an unreadable line did" {
  dialect = each(shell, Dialect { ..shell, bad_lines: :skipped })
  var choices: List<Sample> = [
    Sample { text: "a=1" },
    Sample { text: "b=$a" },
    Sample { text: "a=$b" },
    Sample { text: `b=${b:-$a}` },
    Sample { text: "a=$(pwd)$b", hidden: ["a"] },
    Sample { text: "export b=~", hidden: ["b"] },
    Sample { text: "b=x;a=y", hidden: ["a", "b"] },
    Sample { text: `export "$pair"`, hidden: ["a", "b"] },
  ]

  // These only spoil the file for a reader that doesn't skip them.
  if dialect.bad_lines is :fatal {
    choices.push(Sample { text: "export c=1 a=2", hidden: ["a", "c"] })
    choices.push(Sample { text: ". ./other", hidden: ["a", "b"] })
  }

  given = variables([("b", "given")])
  for samples in sequences_up_to(choices, 4) {
    last = samples.last() else continue
    if not last.hidden.is_empty() { continue }
    outcomes = ["one", "two"].map(value => {
      lines = envfiles.examine(with_outcome(samples, value), dialect, given).lines
      lines[lines.size - 2]
    })

    text = unended_file(samples.map(sample => sample.text))
    meaning = envfiles.examine(text, dialect, given).lines[samples.size - 1]
    expect if outcomes[0] == outcomes[1] { meaning == outcomes[0] } else { meaning is :refused(_) }
  }
}

test "a name that an unreadable line gives a default has no value" {
  text = file([`URL=http://db:${PORT:=5432}`, `ADDR=db:${PORT}`])
  comparison = envfiles.compare(text, [shell, python_dotenv], max_total_size: test_limit)
  expect comparison.disagreements.map(each => each.line) == [1, 2]
  expect comparison.readings[1].get("ADDR") == "db:"
  expect comparison.report().contains("shell: it refers to PORT, which an unreadable line may set")
  expect comparison.blocked == []
}

test "nor has one that its arithmetic may change" {
  text = file(["N=1", each("A=$((N+=1))", "A=$((N++))"), `B=${N}`])
  comparison = envfiles.compare(text, [shell, python_dotenv], max_total_size: test_limit)
  expect comparison.disagreements.map(each => each.line) == [2, 3]
  expect comparison.readings[0].lines[2] == :refused(:unknown_reference("N"))
  expect comparison.blocked == [Setting { name: "N", value: "1" }]
}

test "a command in a bad assignment isn't followed" {
  text = file(["N=1", "A=$(date)", `B=${N}`])
  comparison = envfiles.compare(text, [shell, python_dotenv], max_total_size: test_limit)
  expect comparison.disagreements.map(each => each.line) == [2]
  expect comparison.blocked.has(Setting { name: "B", value: "1" })
}

// A part of a value. The @ stands for a name, and `may_set` says whether the part may set it.
table Part      | text: Str       | may_set: Bool {
  word          | "@"             | false
  reference     | `${@:-1}`       | false
  command       | "$(@)"          | false
  not_in_braces | `$@:=1}`        | false
  assignment    | ";@=1"          | true
  if_unset      | `${@=1}`        | true
  if_empty      | `${@:=1}`       | true
  nested        | `${z:-${@:=1}}` | true
  sum           | "$((1 + @))"    | true
  increment     | "$((++@))"      | true
}

type Parts = List<(Part, Name)> where it.size <= 4

test "a bad assignment leaves in doubt just the names that its parts may set" (
  parts: Parts,
  is_quoted: Bool,
) {
  var value = "", in_doubt = List<Name>(), is_after_arithmetic = false
  for (part, name) in parts {
    value.add(".{part.text.replace("@", "{name.name}_1")}")
    if part is :sum | :increment { is_after_arithmetic = true }
    if part.may_set or is_after_arithmetic { in_doubt.push(name) }
  }

  bad = if is_quoted { "BAD=\"$?\n{value}\"" } else { "BAD=$?{value}" }
  for name in Name.all {
    text = "{name.name}_1=old\n{bad}\nSEEN=${name.name}_1"
    expect envfiles.examine(text, shell).lines.last()
      == if in_doubt.has(name) {
        :refused(:unknown_reference("{name.name}_1"))
      } else {
        sets("SEEN", "old")
      }
  }
}

test "where a name in braces needn't be an identifier, nor need one that's given a default" {
  dialect = Dialect { name: "ours", unquoted: Style { expands: true, unsupported: ['$'] } }
  expect envfiles.examine(file([`A=${a.b:=1}`, `B=${a.b}`]), dialect).lines[1]
    == :refused(:unknown_reference("a.b"))
}
