// What the scripts in test/ share with each other and with the tests. A script can't import a
// .tests file, so these aren't in helpers.tests.

import envfiles { Dialect }
import envfiles/dialects { Quote, Style }

// This reader carries on past a quote that isn't closed, and an escaped mark closes nothing.
pub const lenient: Dialect = Dialect {
  name: "lenient",
  quotes: [Quote { mark: :double, style: Style { escapes_anything: true }, is_multiline: true }],
  unclosed_quote: :literal,
}

// Returns about a megabyte of lines, each of which gives this value to another name.
pub fn numbered(value: Str) -> Text { List.filled_by(50_000, i => "NAME_{i}={value}\n").join("") }
