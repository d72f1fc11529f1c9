// The dialects of some real programs. To describe a similar one, change a few fields, as in
// Dialect { ..presets.docker, name: "ours", allows_export: true }.

pub module

import ./dialects { Blank, Dialect, Escape, Quote, References, Style }

const unicode_spaces: List<Blank> = [
  ' ', '\t', '\x0b', '\x0c', '\r', '\u{85}', '\u{a0}', '\u{1680}', '\u{2000}', '\u{2001}',
  '\u{2002}', '\u{2003}', '\u{2004}', '\u{2005}', '\u{2006}', '\u{2007}', '\u{2008}', '\u{2009}',
  '\u{200a}', '\u{2028}', '\u{2029}', '\u{202f}', '\u{205f}', '\u{3000}',
]

// Python takes these for spaces too.
const separators: List<Blank> = ['\x1c', '\x1d', '\x1e', '\x1f']

const control_escapes: List<Escape> = [
  Escape { letter: 'a', means: "\x07" },
  Escape { letter: 'b', means: "\x08" },
  Escape { letter: 'f', means: "\x0c" },
  Escape { letter: 'n', means: "\n" },
  Escape { letter: 'r', means: "\r" },
  Escape { letter: 't', means: "\t" },
  Escape { letter: 'v', means: "\x0b" },
]

const continuation = Escape { letter: '\n', means: "" }

// A POSIX shell that runs "set -a; . ./file". A line that isn't one assignment could do anything,
// so it spoils the file.
pub const shell: Dialect = Dialect {
  name: "shell",
  allows_export: true,
  spaces: :end_value,
  trailing_comments: :after_space,
  unquoted: Style {
    escapes: [continuation],
    escapes_anything: true,
    expands: true,
    expands_tilde: true,
    unsupported: "`;&|<>()".char_list(),
  },
  quotes: [
    Quote { mark: :single, is_multiline: true },
    Quote {
      mark: :double,
      is_multiline: true,
      style: Style {
        escapes: literal_escapes("$`\"\\") + [continuation],
        expands: true,
        unsupported: ['`'],
      },
    },
  ],
  after_quote: :joined,
  references: References { forms: :shell, defaults: :if_unset_or_empty },
  reserved_names: [
    "UID", "EUID", "PPID", "GROUPS", "RANDOM", "SRANDOM", "SECONDS", "EPOCHSECONDS",
    "EPOCHREALTIME", "LINENO", "OPTIND", "IFS", "SHLVL", "SHELLOPTS", "BASHOPTS", "BASHPID",
  ],
  supplied_names: ["PWD", "PATH", "HOSTNAME", "SHELL", "TERM", "OSTYPE", "HOSTTYPE", "MACHTYPE"],
}

// The --env-file option of docker run. Compose has other rules.
pub const docker: Dialect = Dialect {
  name: "docker",
  names: :words,
  lone_name: :inherits,
  leading_blanks: unicode_spaces,
  carriage_returns: :before_lf,
  skips_byte_order_mark: true,
  max_line_size: 65_535,
}

// The function dotenv_values of python-dotenv 1.2. It expands references even in single quotes.
pub const python_dotenv: Dialect = Dialect {
  name: "python-dotenv",
  names: :words_without_hash,
  allows_export: true,
  lone_name: :clears,
  spaces: :trimmed,
  blanks: unicode_spaces + separators,
  trailing_comments: :after_value,
  unquoted: Style { expands: true },
  quotes: [
    Quote {
      mark: :single,
      is_multiline: true,
      closing: :not_after_backslash,
      style: Style { escapes: literal_escapes(`\'`), expands: true },
    },
    Quote {
      mark: :double,
      is_multiline: true,
      closing: :not_after_backslash,
      style: Style { escapes: literal_escapes(`\'"`) + control_escapes, expands: true },
    },
  ],
  references: References { defaults: :if_unset },
  carriage_returns: :end_lines,
  bad_lines: :skipped,
}

// After a backslash, each of these letters stands for itself.
fn literal_escapes(letters: Str) -> List<Escape> {
  letters.char_list().map(letter => Escape { letter, means: "{letter}" })
}
