// Descriptions of how different programs read an environment file.

pub module

// The defaults describe the plainest reader, which takes all that follows the = as the value.
pub data Dialect {
  name: Text,
  names: Names = :identifiers,
  allows_export: Bool = false,
  lone_name: LoneName = :refused,
  spaces: Spaces = :kept,
  // The characters that count as spaces. Those at the start of a line are always skipped.
  blanks: List<Blank> = [' ', '\t'],
  // More characters that are skipped at the start of a line, but are ordinary anywhere else.
  leading_blanks: List<Blank> = [],
  trailing_comments: TrailingComments = :never,
  unquoted: Style = Style {},
  quotes: List<Quote> = [],
  after_quote: AfterQuote = :refused,
  unclosed_quote: UnclosedQuote = :refused,
  // These apply wherever a Style has `expands`.
  references: References = References {},
  carriage_returns: CarriageReturns = :kept,
  skips_byte_order_mark: Bool = false,
  // The most bytes that the reader allows in a line, not counting its line feed.
  max_line_size: Size? = none,
  bad_lines: BadLines = :fatal,
  // Names that the reader keeps for itself. A line that assigns one or refers to one is
  // unsupported, whatever the variables are. Both lists are matched exactly, and a name in both is
  // reserved.
  reserved_names: List<Text> = [],
  // Names that the reader has its own values for. They can be assigned, but a reference to one is
  // unsupported unless an earlier line or the caller's variables give it a value.
  supplied_names: List<Text> = [],
}

pub type Names =
  | identifiers         // ASCII letters, digits and underscores, with no digit first.
  | words               // Anything without one of `blanks` or an =.
  | words_without_hash  // The same, but a # ends the name too.

// What a line does if it has a name and no =.
pub type LoneName =
  | refused  // But "export NAME" is allowed, and does nothing.
  | ignored
  | inherits  // It sets the name to the caller's variable, if there is one.
  | clears    // It withdraws the setting. Later references to it are empty.

pub type Spaces =
  | kept       // They're part of the value, and can't come before the =.
  | trimmed    // They're dropped around the = and at the end of an unquoted value.
  | end_value  // As in a shell, only a comment can follow an unquoted space.

pub type Blank = Char where it != '\n' and not ('!' <= it <= '~')

// Where a # starts a comment in an unquoted value. A line that starts with one is always a comment.
// Unless this is `never`, so is a # after a lone name, or after the quote that ends a value.
pub type TrailingComments =
  | never
  | after_space
  | after_value  // The same, except that "A= #x" has the value "#x".
  | anywhere

// What's special in an unquoted value, or inside one kind of quotes.
pub data Style {
  escapes: List<Escape> = [],
  // Whether a backslash makes any other character stand for itself. If not, the backslash stays.
  escapes_anything: Bool = false,
  // Whether a $ can start a reference.
  expands: Bool = false,
  // Whether a ~ that comes first or after a colon is a home folder. That's reported as unsupported.
  expands_tilde: Bool = false,
  // Characters that make the reader do something that this package can't follow. They count even in
  // a reference's name or default. The exceptions are an escaped character, the marks of a
  // reference that the dialect describes, and $$ where that stands for one $.
  unsupported: List<Char> = [],
}

// A backslash and then `letter` stands for `means`. If the letter is a line feed, the value carries
// on in the next line, except in a quote that isn't multi-line.
pub data Escape { letter: Char, means: Text }

// Returns what a backslash and then this letter stand for, or none if that isn't an escape.
pub fn Style.unescape(self, letter: Char) -> Text? {
  if @escapes.first_where(escape => escape.letter == letter) is some(found) { return found.means }
  if @escapes_anything { "{letter}" } else { none }
}

pub data Quote {
  mark: Mark,
  style: Style = Style {},
  is_multiline: Bool = false,
  closing: Closing = :unescaped,
}

pub table Mark | char: Char {
  single       | '\''
  double       | '"'
  backtick     | '`'
}

// Returns the quote that a character opens. If two have that mark, the first counts.
pub fn Dialect.quote_for(self, c: Char) -> read Quote? {
  @quotes.first_where(quote => quote.mark.char == c)
}

// Which mark closes a quote.
pub type Closing =
  | unescaped  // The first that isn't part of an escape.
  // The first with no backslash before it, even an escaped one, or else the last.
  | not_after_backslash

// What becomes of text, other than a comment, that follows a closing quote.
pub type AfterQuote =
  | refused
  | ignored
  | joined  // It's more of the value, as in a shell. A quote can then open anywhere in a value.

pub type UnclosedQuote =
  | refused
  | literal  // The mark is an ordinary character.

pub data References {
  forms: Forms = :braced,
  defaults: Defaults = :never,
  unset: UnsetReference = :empty,
  // Whether $$ stands for one $.
  doubles_dollar: Bool = false,
}

// Except in a shell, the name in braces needn't be an identifier, so ${A-x} refers to "A-x". One
// with a colon that doesn't start a default, such as ${A:?x}, is ordinary text.
pub type Forms =
  | braced          // ${NAME}. Any other $ is an ordinary character.
  | braced_or_bare  // $NAME too.
  // Both, even in a default. Its other forms, such as $(date) and $1, are unsupported. This also
  // marks the reader as a shell, which makes three more things unsupported:
  // - A $ just before a quote that's joined to it, as in $'a'.
  // - An unquoted {a,b} or {1..3} in a value after `export`, which bash expands and dash doesn't.
  // - A word after `export` that isn't a valid name, but is an option or has a quote, a backslash,
  //   a wildcard, a { or a $ in it.
  | shell

// When ${NAME:-text} stands for the text.
pub type Defaults = never | if_unset | if_unset_or_empty

// What becomes of a reference to a name that isn't set.
pub type UnsetReference = empty | kept | refused

pub type CarriageReturns =
  | kept       // CR is an ordinary character.
  | before_lf  // CR LF ends a line, and any other CR is an ordinary character.
  | end_lines  // A lone CR ends a line too. Such a line is reported as unsupported.

// What the reader does about a line that it can't read.
pub type BadLines =
  | fatal    // It refuses the whole file.
  | skipped  // It carries on with the next line.
