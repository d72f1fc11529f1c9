// Decides what becomes of one statement in a rewrite.

part of envfiles

// All that the new text so far passes on to the next statement, so that it needn't be read again.
data Place {
  targets: [Dialect],
  // Each earlier statement has the source's effect for every target, so one scope serves them all.
  scope: Scope,
  // The quotes that earlier statements have left open for some target.
  open_quotes: [Quote],
  is_top: Bool,
}

type Verdict =
  | stays(List<Quote>)  // It leaves these quotes open.
  | becomes(Text, ChangeKind)
  | obstructs(ObstacleReason)

fn Place.judge(self, statement: Statement) -> Verdict {
  meaning = statement.meaning
  if meaning is :refused(reason) { return :obstructs(:unreadable(reason)) }
  if @try_out(statement.text, meaning, statement.is_last) is some(left_open) {
    return :stays(left_open)
  }

  if meaning is :nothing { @make_inert(statement) } else { :obstructs(:no_safe_form) }
}

// Turns a line that sets nothing into an empty line or a comment.
fn Place.make_inert(self, statement: Statement) -> Verdict {
  line = statement.text.trim_suffix("\n").trim_end_chars("\r")
  (text, kind) = if statement.is_exported or statement.parsed is :lone_name(_) {
    ("# {line}\n", ChangeKind.commented_out)
  } else {
    (if line.cut('#').1 is some(words) { "#{words}\n" } else { "\n" }, ChangeKind.trimmed)
  }

  if @can_write(text, :nothing) { :becomes(text, kind) } else { :obstructs(:no_safe_form) }
}

// Says whether new text has this meaning here for every target, and no bearing on later lines.
fn Place.can_write(self, text: Str, meaning: Meaning) -> Bool {
  @try_out(text, meaning, is_last: false) is some([])
}

// Returns the quotes that the text would leave open here. Returns none if some target would give it
// another meaning, or join it to a statement above or below.
fn Place.try_out(self, text: Str, meaning: Meaning, is_last: Bool) -> List<Quote>? {
  if @open_quotes.any(quote => syntax.would_close(text, quote)) { return none }

  // A line feed in front keeps a byte order mark from being skipped.
  placed = if @is_top { "{text}" } else { "\n{text}" }
  var left_open = List<Quote>()
  for target in @targets {
    file = syntax.parse(placed, target)
    if not is_last and file.lines.last() is not some(:blank) { return none }
    if not has_just_effect(file.lines, meaning, target, @scope) { return none }
    for open in file.open_quotes { left_open.push_unique(try target.quote_for(open.mark.char)) }
  }

  left_open
}

// Says whether the lines do what `meaning` does, and nothing else.
fn has_just_effect(lines: [syntax.Line], meaning: Meaning, dialect: Dialect, scope: Scope) -> Bool {
  var effect = Meaning.nothing
  for line in lines {
    found = meaning_of(line, dialect, scope, room_for(meaning)) else return false
    if found is :nothing | :continues(_) { continue }
    if effect is not :nothing { return false }
    effect = found
  }

  effect == meaning
}
