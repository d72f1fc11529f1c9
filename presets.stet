// The dialects of some real programs. To describe a similar one, change a few fields, as in
// Dialect { ..presets.docker, name: "ours", allows_export: true }.

pub module

import ./dialects { Blank, Dialect, Escape, Quote, References, Style }

const unicode_spaces = " \t\x0b\x0c\r\u{85}\u{a0}\u{1680}\u{2000}\u{2001}\u{2002}\u{2003}\u{2004}"
  + "\u{2005}\u{2006}\u{2007}\u{2008}\u{2009}\u{200a}\u{2028}\u{2029}\u{202f}\u{205f}\u{3000}"

const continuation = Escape { letter: '\n', means: "" }

// A POSIX shell that runs "set -a; . ./file". A line that isn't one assignment could do anything,
// so it spoils the file.
pub const shell: Dialect = Dialect {
  name: "shell",
  allows_export: true,
  spaces: :end_value,
  trailing_comments: :after_space,
  unquoted: Style {
    escapes: [continuation],
    escapes_anything: true,
    expands: true,
    expands_tilde: true,
    unsupported: "`;&|<>()".char_list(),
  },
  quotes: [
    Quote { mark: :single, is_multiline: true },
    Quote {
      mark: :double,
      is_multiline: true,
      style: Style {
        escapes: escapes("$`\"\\", "$`\"\\") + [continuation],
        expands: true,
        unsupported: ['`'],
      },
    },
  ],
  after_quote: :joined,
  references: References { forms: :shell, defaults: :if_unset_or_empty },
}

// The --env-file option of docker run. Compose has other rules.
pub const docker: Dialect = Dialect {
  name: "docker",
  names: :words,
  lone_name: :inherits,
  leading_blanks: blanks(unicode_spaces),
  carriage_returns: :before_lf,
  skips_byte_order_mark: true,
  max_line_size: 65_535,
}

// The function dotenv_values of python-dotenv 1.2. It expands references even in single quotes.
pub const python_dotenv: Dialect = Dialect {
  name: "python-dotenv",
  names: :words,
  allows_export: true,
  lone_name: :clears,
  spaces: :trimmed,
  blanks: blanks(unicode_spaces + "\x1c\x1d\x1e\x1f"),
  trailing_comments: :after_value,
  unquoted: Style { expands: true },
  quotes: [
    Quote {
      mark: :single,
      is_multiline: true,
      closing: :not_after_backslash,
      style: Style { escapes: escapes(`\'`, `\'`), expands: true },
    },
    Quote {
      mark: :double,
      is_multiline: true,
      closing: :not_after_backslash,
      style: Style { escapes: escapes(`\'"abfnrtv`, "\\'\"\x07\x08\x0c\n\r\t\x0b"), expands: true },
    },
  ],
  references: References { defaults: :if_unset },
  carriage_returns: :end_lines,
  bad_lines: :skipped,
}

fn blanks(chars: Str) -> List<Blank> { chars.char_list().map(c => Blank(c)) }

// Pairs each letter with the character at the same place in `meanings`.
fn escapes(letters: Str, meanings: Str) -> List<Escape> {
  List.filled_by(letters.size, i => Escape { letter: Char(letters[i]), means: meanings[i..i + 1] })
}
