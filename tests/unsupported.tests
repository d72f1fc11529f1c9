// The characters that a dialect lists as unsupported.

import envfiles { Dialect, Setting, compare, examine, spell }
import envfiles/dialects { Defaults, Escape, Forms, Quote, References, Style }
import envfiles/presets { python_dotenv }
import ./helpers {
  Lines, Readers, Value, dialects_of, file, file_of, joined, rewritten, sequences, test_limit,
  variables,
}

// This reader expands ${NAME}, and runs $(...).
const ours = Dialect {
  name: "ours",
  unquoted: Style { expands: true, unsupported: ['$', '%'] },
  quotes: [Quote { mark: :single }],
}

test "a listed character is unsupported where references expand" {
  (line, blamed) = each(("NOW=$(date)", '$'), ("DIR=$HOME/x", '$'), (`B=${FILE%.txt}`, '%'))
  comparison = compare(file([line]), [ours, python_dotenv], max_total_size: test_limit)
  expect comparison.disagreements.map(each => each.line) == [1]
  expect comparison.readings[0].lines[0] == :refused(:unsupported(blamed))
  expect comparison.portable == []
}

test "a reference's own marks are supported, and so is a quote that doesn't list them" {
  text = file([`DIR=${HOME}/x`, "C='5$ 5%'"])
  comparison = compare(text, [ours, python_dotenv], variables([("HOME", "/h")]), test_limit)
  expect comparison.is_clean()
  expect comparison.portable
    == [Setting { name: "DIR", value: "/h/x" }, Setting { name: "C", value: "5$ 5%" }]
}

test "a password that the reader would run is quoted" {
  expect spell("PW", "x$(id)", [ours, python_dotenv]) == "PW='x$(id)'\n"
  expect rewritten("PW=\"x$(id)\"\n", python_dotenv, [ours]) == "PW='x$(id)'\n"
}

table Form         | text: Str {
  plain            | `$.%{}:-_\.`
  escaped          | `\$\%`
  doubled          | `$$`
  bare             | `$N_1`
  braced           | `${N_1}`
  odd_name         | `${N-%{}`
  odd_name_default | `${N%:-d}`
  odd_default      | `${N:-$.%{:-}`
  nested           | `${N:-$M}`
  other_operator   | `${N:?d}`
}

// Returns the form without its escaped characters, the marks of the references that the dialect
// describes, and any $$ that stands for one $.
fn Form.exposed(self, style: Style, references: References) -> Str {
  has_defaults = style.expands and references.defaults is not :never
  match self {
    :escaped if not style.escapes.is_empty() => ""
    :doubled if style.expands and references.doubles_dollar => ""
    :bare if style.expands and references.forms is not :braced => "N_1"
    :braced if style.expands => "N_1"
    :odd_name if style.expands => `N-%{`
    :odd_name_default if has_defaults => "N%d"
    :odd_default if has_defaults => `N$.%{:-`
    :nested if has_defaults => if references.forms is :shell { "NM" } else { "N$M" }
    else => @text
  }
}

test "listing a character refuses just the values that expose it, and changes no others" {
  references = References {
    forms: each(Forms.all),
    defaults: each(Defaults.all),
    doubles_dollar: each(false, true),
  }

  escapes = each([], ['$', '%']).map(letter => Escape { letter, means: "{letter}" })
  style = Style { expands: each(false, true), escapes }
  mark = each("", `"`)
  unlisted = Dialect {
    name: "unlisted",
    unquoted: style,
    quotes: [Quote { mark: :double, style }],
    references,
  }

  for c in `$%{}:-_\N`.chars {
    listed = Style { ..style, unsupported: [c] }
    dialect = Dialect {
      ..unlisted,
      unquoted: listed,
      quotes: [Quote { mark: :double, style: listed }],
    }

    for forms in sequences(Form.all, 2) {
      text = "A={mark}{forms[0].text}.{forms[1].text}{mark}"
      before = examine(text, unlisted, variables([("N", "n")])).lines[0]
      after = examine(text, dialect, variables([("N", "n")])).lines[0]
      if before is :refused(_) {
        expect after is :refused(:unsupported(_))
      } else if forms.any(form => form.exposed(style, references).contains("{c}")) {
        expect after == :refused(:unsupported(c))
      } else {
        expect after == before
      }
    }
  }
}

// Returns a dialect that lists this character in every style, and has no other way to write it.
fn without(c: Char, dialect: Dialect) -> Dialect {
  Dialect {
    ..dialect,
    unquoted: style_without(c, dialect.unquoted),
    quotes: dialect.quotes.map(quote => Quote { ..quote, style: style_without(c, quote.style) }),
    references: References { ..dialect.references, unset: :empty, doubles_dollar: false },
  }
}

fn style_without(c: Char, style: Style) -> Style {
  Style { ..style, escapes: [], escapes_anything: false, unsupported: [c] }
}

test "a character that a reader supports nowhere is in nothing that's portable or written" (
  lines: Lines,
  value: Value,
  readers: Readers,
) {
  dialects = dialects_of(readers)
  text = file_of(lines)
  for c in `$}:-n# `.chars {
    limited = without(c, dialects[0])
    all = [limited] + dialects[1..]
    expect compare(text, all).portable.all(setting => not setting.value.contains("{c}"))
    expect spell("A", "{joined(value)}{c}", all) is none
    if rewritten(text, dialects[dialects.size - 1], all) is not none {
      settings = envfiles.read(text, dialects[dialects.size - 1])
      expect settings.all(setting => not setting.value.contains("{c}"))
    }
  }
}
