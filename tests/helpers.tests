// What several files of tests use.

import envfiles {
  Change, ChangeKind, Dialect, Meaning, Obstacle, Setting, Variables, compare, rewrite,
}
import envfiles/dialects { Quote, References, Style }
import envfiles/presets

// A damaged copy of a test's input can double a value on every line.
pub const test_limit = 1_000_000

pub const all_three: List<Dialect> = [presets.shell, presets.docker, presets.python_dotenv]

// This reader takes all that follows the = as the value.
pub const plain: Dialect = Dialect { name: "plain" }

// The same, but it has references, which single quotes turn off.
pub fn expanding(references: References) -> Dialect {
  Dialect {
    name: "expanding",
    unquoted: Style { expands: true },
    quotes: [Quote { mark: :single }],
    references,
  }
}

// Ends each line in a line feed.
pub fn file<Line: Shown>(lines: [Line]) -> Text { lines.map(line => "{line}\n").join("") }

// The same, but the last line has no line feed.
pub fn unended_file<Line: Shown>(lines: [Line]) -> Text { file(lines).trim_suffix("\n") }

// Returns every list of `size` choices, such as each file of three of these lines.
pub fn sequences<T: Copy>(choices: [T], size: Size) -> List<List<T>> {
  var lists: List<List<T>> = [[]]
  for _ in 0..size {
    lists = lists.flat_map(list => choices.map(choice => list + [choice]))
  }

  lists
}

// The same, with all the shorter lists too.
pub fn sequences_up_to<T: Copy>(choices: [T], max_size: Size) -> List<List<T>> {
  var lists = List<List<T>>()
  for size in 0..=max_size { lists.append(sequences(choices, size)) }
  lists
}

// A test that loops over these would pass even if there were none.
expect sequences([1, 2], 2) == [[1, 1], [1, 2], [2, 1], [2, 2]]
expect sequences_up_to([1], 2) == [[], [1], [1, 1]]

pub fn sets(name: Str, value: Str) -> Meaning { :sets(Setting { name, value }) }

// Reads a file, and returns its settings in the form "A=<1> B=<2>".
pub fn shown(text: Str, dialect: Dialect, variables: Variables = Map()) -> Text {
  settings = envfiles.read(text, dialect, variables, max_total_size: test_limit)
  settings.map(setting => "{setting.name}=<{setting.value}>").join(" ")
}

pub fn variables(pairs: [(Str, Str)]) -> Variables {
  Map.of(pairs, ((name, value)) => (copy name, copy value))
}

// Returns the spelling of each rival of the first disagreement.
pub fn spellings(text: Str, dialects: [Dialect], given: Variables = Map()) -> List<Text?> {
  compare(text, dialects, given, test_limit).disagreements[0].rivals.map(rival => rival.spelling)
}

// Returns the new text and its changes, or none if there are obstacles.
pub fn outcome(
  text: Str,
  source: Dialect,
  targets: [Dialect],
  given: Variables = Map(),
) -> (Text, List<Change>)? {
  :done(new_text, changes) = rewrite(text, source, targets, given, test_limit) else return none
  (new_text, changes)
}

pub fn rewritten(
  text: Str,
  source: Dialect,
  targets: [Dialect],
  given: Variables = Map(),
) -> Text? {
  (try outcome(text, source, targets, given)).0
}

// Returns the line and the kind of each change.
pub fn kinds(
  text: Str,
  source: Dialect,
  targets: [Dialect],
  given: Variables = Map(),
) -> List<(Int, ChangeKind)>? {
  (try outcome(text, source, targets, given)).1.map(change => (change.line, change.kind))
}

pub fn obstacles(
  text: Str,
  source: Dialect,
  targets: [Dialect],
  given: Variables = Map(),
) -> List<Obstacle> {
  if rewrite(text, source, targets, given, test_limit) is :obstructed(found) { found } else { [] }
}

// Random text seldom has anything that a dialect cares about, so tests build theirs from these.
pub table Fragment | text: Str {
  letter           | "n"
  accent           | "é"
  space            | " "
  hash             | "#"
  comment          | " #"
  single           | "'"
  double           | `"`
  backtick         | "`"
  backslash        | `\`
  dollar           | "$"
  bare             | "$A"
  braced           | `${B}`
  open_default     | `${C:-`
  close            | `}`
  tilde            | "~"
  line_feed        | "\n"
  carriage_return  | "\r"
}

pub fn joined(fragments: [Fragment]) -> Text { fragments.map(fragment => fragment.text).join("") }

// With so few names, generated lines often use the same one.
pub type Name = a | b | c

// A preset, a shell whose own names are among those that tests use, or a generated dialect.
pub type Reader = shell | docker | python_dotenv | owning_shell | other(Dialect)
pub type Readers = List<Reader> where 1 <= it.size <= 3

pub fn dialects_of(readers: Readers) -> List<Dialect> {
  readers.map(reader => match reader {
    :shell => presets.shell
    :docker => presets.docker
    :python_dotenv => presets.python_dotenv
    :owning_shell => Dialect { ..presets.shell, name: "owning shell", supplied_names: ["B", "C"] }
    :other(dialect) => dialect
  })
}

pub table Start | text: Str {
  a             | "A="
  b             | "B="
  exported      | "export A="
  spaced        | "B = "
  lone          | "A"
  nothing       | ""
}

pub table Wrapper | text: Str {
  bare            | ""
  single          | "'"
  double          | `"`
}

pub fn Wrapper.around(self, value: Str) -> Text { "{@text}{value}{@text}" }

pub type Value = List<Fragment> where it.size <= 3
pub type Lines = List<(Start, Wrapper, Value)> where it.size <= 6

pub fn file_of(lines: Lines) -> Text {
  file(lines.map(((start, wrapper, value)) => start.text + wrapper.around(joined(value))))
}

// Ends line i in CR LF if bit i of `pattern` is set, and repeats that every eight lines.
pub fn with_line_ends(text: Str, pattern: u8) -> Text {
  var mixed = ""
  for index, line in text.split_inclusive('\n').list() {
    mixed.add(if ((pattern >> (index % 8)) & 1) == 1 { line.replace("\n", "\r\n") } else { line })
  }

  mixed
}

// Checks the line ends of what replaces `old_text`, which came below `above` in its file. `works`
// says whether every reader would get the intended meaning from some text in that place.
pub fn check_line_ends(above: Str, old_text: Str, new_text: Str, works: fn(Str) -> Bool) {
  expect new_text.ends_with("\n")

  // A CR is only part of a line end if the meaning doesn't need it.
  ends_in_cr_lf = new_text.strip_suffix("\r\n") is some(body) and works("{body}\n")
  deciding = if old_text.ends_with("\n") { old_text } else { above }
  if ends_in_cr_lf {
    expect deciding.ends_with("\r\n") and new_text.count("\r\n") == new_text.count("\n")
  } else {
    expect not (new_text.starts_with("#") and new_text.cut('\n').0.ends_with("\r"))
    if deciding.ends_with("\r\n") { expect not works(new_text.replace("\n", "\r\n")) }
  }
}
