// How quotes and escapes are read.

import envfiles { Dialect, Problem }
import envfiles/dialects { Escape, Quote, Style }
import ./helpers { shown, unended_file }

const escaping = Style {
  escapes: [
    Escape { letter: 'n', means: "\n" },
    Escape { letter: '"', means: `"` },
    Escape { letter: '\\', means: `\` },
  ],
}

const quoting = Dialect {
  name: "quoting",
  spaces: :trimmed,
  trailing_comments: :after_space,
  quotes: [Quote { mark: :single }, Quote { mark: :double, style: escaping, is_multiline: true }],
}

test "quotes protect spaces and #" {
  expect shown(`A= ' a #b ' # note`, quoting) == "A=< a #b >"
  expect shown(`A=""#note`, quoting) == "A=<>"
}

test "a mark is ordinary inside a value, or if the dialect doesn't list it" {
  expect shown(`A=it's "x"`, quoting) == `A=<it's "x">`
  expect shown("A=`x`", quoting) == "A=<`x`>"
}

test "each kind of quote has its own escapes" {
  expect shown(`A="a\n\"\q\\"`, quoting) == "A=<a\n\"\\q\\>"
  expect shown(`A='a\n\'`, quoting) == `A=<a\n\>`
}

test "a multi-line value holds lines that look like settings" {
  text = "A=\"1\nB=2\n\"\nC=3"
  expect shown(text, quoting) == "A=<1\nB=2\n> C=<3>"
  expect envfiles.examine(text, quoting).lines[1..3] == [:continues(1), :continues(1)]
}

test "an unclosed quote" {
  text = "A='1\nB=2'"
  reading = envfiles.examine(text, quoting)
  expect reading.problems() == [Problem { line: 1, reason: :unclosed_quote }]
  expect reading.get("B") == "2'"
  expect shown(text, Dialect { ..quoting, unclosed_quote: :literal }) == "A=<'1> B=<2'>"
  expect shown("A='1\nB='2'", Dialect { ..quoting, unclosed_quote: :literal }) == "A=<'1> B=<2>"
}

test "an escape doesn't carry a single-line quote into the next line" {
  quote = Quote { mark: :single, style: Style { escapes_anything: true } }
  lenient = Dialect { ..quoting, quotes: [quote], unclosed_quote: :literal }
  expect shown("A='\\\nB=''", lenient) == `A=<'\> B=<>`
}

test "text after a closing quote" {
  text = `A='a' b"c" #d`
  expect shown(text, quoting) fails Problem { reason: :text_after_quote, .. }
  expect shown(text, Dialect { ..quoting, after_quote: :ignored }) == "A=<a>"
  expect shown(text, Dialect { ..quoting, after_quote: :joined }) == "A=<a bc>"
}

test "a reader that takes no mark after a backslash as closing, unless it's the last" {
  quote = Quote {
    mark: :double,
    style: escaping,
    is_multiline: true,
    closing: :not_after_backslash,
  }

  wary = Dialect { ..quoting, quotes: [quote] }
  expect shown(`A="C:\dir\"`, wary) == `A=<C:\dir\>`
  expect shown(unended_file([`A="a\\"`, `B="`]), wary) == "A=<a\\\"\nB=>"
}

test "backslashes in an unquoted value" {
  unquoted = Style { escapes: [Escape { letter: '\n', means: "" }], escapes_anything: true }
  expect shown("A=a\\\nb\\ #c\\  #d\nB=\\", Dialect { ..quoting, unquoted }) == `A=<ab #c > B=<\>`
}

test "what the dialect marks as unsupported isn't guessed at" {
  wary = Dialect { ..quoting, names: :words, unquoted: Style { unsupported: [';'] } }
  expect shown("A=a;b", wary) fails Problem { reason: :unsupported(';'), .. }
  expect shown("A='a;b'", wary) == "A=<a;b>"
  expect shown("'A'=1", wary) fails Problem { reason: :unsupported('\''), .. }
}
