// What references see, and what they expand to.

import envfiles { Problem }
import envfiles/dialects { References }
import envfiles/presets { python_dotenv, shell }
import ./helpers { Name, expanding, sequences_up_to, shown, test_limit, unended_file, variables }

// Returns the value of one line, where X is "x" and EMPTY is "".
fn value_of(source: Str, references: References) -> Text {
  given = variables([("X", "x"), ("EMPTY", "")])
  envfiles.read("A={source}", expanding(references), given, test_limit)[0].value
}

test "a reference sees the latest earlier line, then the variables, and no later line" {
  text = unended_file([`A=${B}`, "B=1", `C=${B}`, `B=${B}2`, `D=${B}${E}`, "E=3"])
  given = variables([("B", "given")])
  expect shown(text, expanding(References {}), given) == "A=<given> B=<12> C=<1> D=<12> E=<3>"
}

test "what a reference brings in isn't expanded again" {
  text = unended_file([`A='${X}'`, `B=${A}`])
  expect shown(text, expanding(References {}), variables([("X", "x")])) == `A=<${X}> B=<${X}>`
}

test "the forms of a reference" {
  expect value_of(`${X}y $X $1 ${X $`, References {}) == `xy $X $1 ${X $`
  expect value_of(`${X}y $X-$Xy $1 $`, References { forms: :braced_or_bare }) == `xy x- $1 $`
  expect value_of(`$${X} $$$X`, References { forms: :braced_or_bare, doubles_dollar: true })
    == `${X} $x`
}

test "a shell's other forms aren't guessed at" {
  source = each(`$(date)`, `$1`, `$$`, `${X%y}`, `${X`, `${X:-a`, `${X:-\}}`, `${}`, `${X:?no}`)
  expect value_of(source, References {
    forms: :shell,
    defaults: :if_unset_or_empty,
  }) fails Problem { reason: :unsupported(_), .. }
}

test "a name that isn't set" {
  bare = References { forms: :braced_or_bare }
  expect value_of(`$Y/${Y}`, bare) == "/"
  expect value_of(`$Y/${Y}`, References { ..bare, unset: :kept }) == `$Y/${Y}`
  expect value_of(`$EMPTY$Y`, References { ..bare, unset: :refused }) fails Problem {
    reason: :unset_reference("Y"),
    ..,
  }
}

test "defaults" {
  source = `${X:-a}/${EMPTY:-b}/${Y:-c}`
  expect value_of(source, References {}) == source
  expect value_of(source, References { defaults: :if_unset }) == "x//c"
  expect value_of(source, References { defaults: :if_unset_or_empty }) == "x/b/c"
}

test "only a shell has references inside a default" {
  source = `${Y:-${Z:-$X}1}/${X:-${Y:-a}2}`
  expect value_of(source, References { forms: :shell, defaults: :if_unset }) == "x1/x"
  expect value_of(source, References { defaults: :if_unset }) == `${Z:-$X1}/x2}`
}

type Word = digit(u8) | reference(Name)
type Words = List<Word> where it.size <= 3
type Assignments = List<(Name, Words)> where it.size <= 8

test "order and references agree with a plain list of assignments" (
  file: Assignments,
  given: Name,
) {
  // The variable comes first in the history, so that any line hides it.
  var text = "", history: List<(Name, Text)> = [(given, "given")], order = List<Name>()
  for (name, words) in file {
    var source = "", value = ""
    for word in words {
      match word {
        :digit(n) => {
          source.add("{n}")
          value.add("{n}")
        }
        :reference(other) => {
          source.add("$\{{other.name}\}")
          if history.last_where(entry => entry.0 == other) is some(entry) { value.add(entry.1) }
        }
      }
    }

    text.add("{name.name}={source}\n")
    history.push((name, value))
    order.push_unique(name)
  }

  expected =
    order.map(name => "{name.name}=<{history.filter(entry => entry.0 == name).reversed()[0].1}>")
  expect shown(text, each(shell, python_dotenv), variables([(given.name, "given")]))
    == expected.join(" ")
}

type Step = set(Name) | copy_of(Name, Name) | clear(Name)

// Returns the value that the steps leave a name with. The outer none means that none of them names
// it.
fn value_after(steps: [Step], name: Name) -> Text?? {
  for index, step in reverse steps {
    match step {
      :set(target) if target == name => return some(some("{index}"))
      :copy_of(target, source) if target == name =>
        return some(some((value_after(steps[..index], source) else some("given")) else ""))
      :clear(target) if target == name => return some(none)
      else => {}
    }
  }

  none
}

test "every short file that sets, copies and clears names agrees with a plain model" {
  var choices = List<Step>()
  for name in Name.all {
    choices.append([:set(name), :clear(name), :copy_of(name, :a)])
  }

  for steps in sequences_up_to(choices, 4) {
    var text = "", order = List<Name>()
    for index, step in steps {
      match step {
        :set(name) => text.add("{name.name}={index}\n")
        :copy_of(name, source) => text.add("{name.name}=$\{{source.name}\}\n")
        :clear(name) => text.add("{name.name}\n")
      }

      if step is :set(name) | :copy_of(name, _) { order.push_unique(name) }
    }

    expected = order.filter_map(name => "{name.name}=<{try try value_after(steps, name)}>")
    expect shown(text, python_dotenv, variables([("a", "given")])) == expected.join(" ")
  }
}
