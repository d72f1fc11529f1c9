// What the three presets make of the same lines.

import envfiles { Dialect }
import envfiles/presets { docker, python_dotenv, shell }
import ./helpers { variables }

// Returns what the shell, docker and python-dotenv each give A, with ! for a spoiled file.
fn three_ways(text: Str) -> Text {
  [shell, docker, python_dotenv].map(dialect => value_of_a(text, dialect)).join("|")
}

fn value_of_a(text: Str, dialect: Dialect) -> Text {
  reading = envfiles.examine(text, dialect, variables([("X", "x"), ("EMPTY", "")]))
  if reading.is_usable() { reading.get("A") else "unset" } else { "!" }
}

test three_ways {
  `A=plain`       => `plain|plain|plain`
  `A="a b"`       => `a b|"a b"|a b`
  `A=a b`         => `!|a b|a b`
  `A=a #b`        => `a|a #b|a`
  `A= #b`         => `| #b|#b`
  `A = a`         => `!|!|a`
  `export A=a`    => `a|!|a`
  `A=$X`          => `x|$X|$X`
  `A='${X}'`      => `${X}|'${X}'|x`
  `A=${EMPTY:-d}` => `d|${EMPTY:-d}|`
  `A='it'\''s'`   => `it's|'it'\''s'|unset`
  `A=C:\new`      => `C:new|C:\new|C:\new`
  `A="a\nb"`      => "a\\nb|\"a\\nb\"|a\nb"
  "A=\"a\nb\""    => "a\nb|\"a|a\nb"
  "A=a\\\nb"      => `ab|a\|a\`
  "A=a\r\n"       => "a\r|a|a"
  "A=a\u{a0}"     => "a\u{a0}|a\u{a0}|a"
  "\u{feff}A=a"   => "!|a|unset"
  `A=a~b`         => `a~b|a~b|a~b`
  `A=/bin:~/bin`  => `!|/bin:~/bin|/bin:~/bin`
  `A=a?b=1&c=2`   => `!|a?b=1&c=2|a?b=1&c=2`
  `A=$'a'`        => `!|$'a'|$'a'`
}

test "a line that a shell may take as one assignment isn't called wrong" {
  text =
    each("export \\\nA=1", "A\\\n=1", "A=1 \\\n\n", "export A \\\n\n", `export "A=1"`, "export *")
  expect envfiles.examine(text, shell).lines[0] is :refused(:unsupported(_))
}

test "an export that only some shells accept isn't called wrong" {
  text = each("export -n", `export A{1,2}`)
  expect envfiles.examine(text, shell).lines[0] is :refused(:unsupported(_))
}

test "only python-dotenv takes an export of nothing as a comment" {
  expect envfiles.examine("export # note", python_dotenv).lines == [:nothing]
  expect envfiles.examine("export # note", shell).lines == [:refused(:bad_name)]
}

test "braces that some shells expand after export aren't portable" {
  value = each(`{a,b}`, `{"a":1,"b":2}`, `host{1..3}`, "\{1.\\\n.3\}", `\${a,b}`, `${X}{a,b}`)
  expect envfiles.examine("export A={value}", shell).lines[0] == :refused(:unsupported('{'))
  expect envfiles.examine("A={value}", shell).is_usable()
}

test "braces that no shell expands are ordinary after export" {
  value = each(`{a}`, `a,{b.c}`, `{a,b`, `"{a,b}"`, `{"a,b"}`, `\{a,b}`, `{a\,b}`, `${X:-a,b}`)
  expect envfiles.examine("export A={value}", shell).is_usable()
}
