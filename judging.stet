// Decides what becomes of one statement in a rewrite.

part of envfiles

// All that the new text so far passes on to the next statement, so that it needn't be read again.
data Place {
  source: read Dialect,
  targets: [Dialect],
  // Each earlier statement has the source's effect for every target, so one scope serves them all.
  scope: Scope,
  unset_names: read UnsetNames,  // What the values in that scope rest on.
  // The names whose variables are hidden from a reference, by an assignment or a flattened line.
  hidden: read Set<Text>,
  // The quotes that earlier statements have left open for some target.
  open_quotes: [Quote],
  is_top: Bool,
}

type Verdict =
  | stays(List<Quote>)  // It leaves these quotes open.
  | becomes(Text, ChangeKind)
  | obstructs(ObstacleReason)

fn Place.judge(self, statement: Statement) -> Verdict {
  claim if statement.meaning is :refused(reason) { result == :obstructs(:unreadable(reason)) }

  // A respelled assignment keeps its comment.
  claim if statement.meaning is :sets(_)
      and statement.comment is some(comment)
      and result is :becomes(text, _) {
    has_comment(text, comment)
  }

  meaning = statement.meaning
  if meaning is :refused(reason) { return :obstructs(:unreadable(reason)) }
  if @try_out(statement.text, meaning, statement.is_last) is some(left_open) {
    return :stays(left_open)
  }

  match (statement.parsed, meaning) {
    (:assignment(_, pieces), :sets(setting)) => @respell(statement, setting, pieces)
    (:lone_name(_), :sets(setting)) => @respell_lone_name(statement, setting)

    // Any assignment would set this name, and the source doesn't.
    (:lone_name(name), :nothing) if @source.lone_name is :inherits => :obstructs(:unset_name(name))
    (_, :nothing) => @make_inert(statement)
    else => :obstructs(:no_safe_form)
  }
}

fn Place.respell(self, statement: Statement, setting: Setting, pieces: [Piece]) -> Verdict {
  claim if statement.comment is some(comment) and result is :becomes(text, _) {
    has_comment(text, comment)
  }

  // A flattened value names all that it referred to.
  claim if result is :becomes(_, :flattened(names)) {
    every piece in pieces {
      if piece.reference() is some(name) { names.has(name) }
    }
  }

  names = names_in(pieces)
  if names.is_empty() { return @spell_plainly(statement, setting, :respelled) }
  if @spell_with_references(statement, setting, pieces) is some(kept) {
    return @finish(kept, statement, :respelled)
  }

  if @unset_name_in(statement) is some(name) { return :obstructs(:unset_name(name.value)) }
  @spell_plainly(statement, setting, :flattened(names))
}

// A lone name only becomes a reference to itself if that would follow the caller's variable. It
// isn't enough that it would have the right value.
fn Place.respell_lone_name(self, statement: Statement, setting: Setting) -> Verdict {
  claim if statement.comment is some(comment) and result is :becomes(text, _) {
    has_comment(text, comment)
  }

  // If it's flattened, as it must be where its variable is hidden, then that variable is named.
  claim if result is :becomes(_, kind) and (kind is :flattened(_) or @hidden.has(setting.name)) {
    kind == :flattened([setting.name])
  }

  name = setting.name
  if not @hidden.has(name)
      and @spell_with_references(statement, setting, [:braced(name)]) is some(kept)
      and @targets.all(target => is_one_reference(kept, target)) {
    return @finish(kept, statement, :respelled)
  }

  @spell_plainly(statement, setting, :flattened([name]))
}

fn is_one_reference(assignment: Str, dialect: Dialect) -> Bool {
  syntax.parse(assignment, dialect).lines.first() is some(:assignment(_, [:braced(_)]))
}

// Writes the value with no references.
fn Place.spell_plainly(
  self,
  statement: Statement,
  setting: Setting,
  take kind: ChangeKind,
) -> Verdict {
  open_marks = @open_quotes.map(quote => quote.mark)
  prefix = export_prefix(statement.is_exported, @targets)
  assignment = plain_assignment(prefix, setting, open_marks, @targets)
    else return :obstructs(why_unspelled(setting, @targets))

  @finish(assignment, statement, kind)
}

// Returns an assignment that has all of the value's references, if every target gets the value.
fn Place.spell_with_references(
  self,
  statement: Statement,
  setting: Setting,
  pieces: [Piece],
) -> Text? {
  prefix = export_prefix(statement.is_exported, @targets)
  meaning = Meaning.sets(setting)
  for notation in reference_notations {
    line = notation.assignment(prefix, setting.name, pieces, @targets)
    if @can_write(line, meaning) { return line }
  }

  none
}

// Gives a new assignment, which the targets have accepted, its statement's comment and line end.
fn Place.finish(self, assignment: Str, statement: Statement, take kind: ChangeKind) -> Verdict {
  // The line end is never what's in the way.
  claim if result is :obstructs(_) {
    every layout in layouts_ending_in(:lf, assignment, statement.comment) {
      not @can_write(layout.text, statement.meaning)
    }
  }

  text = finish_assignment(
    assignment,
    statement.comment,
    statement.line_end,
    layout => @can_write(layout.text, statement.meaning),
  ) else return :obstructs(:no_safe_form)

  :becomes(text, kind)
}

// Returns the names that a value refers to, each once, in order.
fn names_in(pieces: [Piece]) -> List<Text> {
  claim every piece in pieces {
    if piece.reference() is some(name) { result.has(name) }
  }

  var names = Set<Text>()
  for index, piece in pieces {
    invariant every done in pieces[..index] {
      if done.reference() is some(name) { names.has(name) }
    }

    if piece.reference() is some(name) { names.add(name) }
  }

  names.keys()
}

// Returns the first name that a statement's value rests on which isn't set and has no default. A
// lone name has none, since it doesn't see earlier lines.
fn Place.unset_name_in(self, statement: Statement) -> Frozen<Text>? {
  :assignment(_, pieces) = statement.parsed else return none
  first_unset_name(pieces, @source.references.defaults, @scope, @unset_names)
}

fn why_unspelled(setting: Setting, targets: [Dialect]) -> ObstacleReason {
  var lacking = List<Text>()
  for index, target in targets {
    if plain_assignment("", setting, [], targets[index..index + 1]) is none {
      lacking.push(target.name)
    }
  }

  if not lacking.is_empty() { return :no_spelling(lacking) }

  // If there's a spelling, then its export or an open quote was in the way.
  if plain_assignment("", setting, [], targets) is none {
    :no_shared_spelling
  } else {
    :no_safe_form
  }
}

// Turns a line that sets nothing into an empty line or a comment.
fn Place.make_inert(self, statement: Statement) -> Verdict {
  line = statement.text.trim_suffix("\n").trim_end_chars("\r")
  (inert, kind) = if statement.is_exported or statement.parsed is :lone_name(_) {
    ("# {line}\n", ChangeKind.commented_out)
  } else {
    (if line.cut('#').1 is some(words) { "#{words}\n" } else { "\n" }, ChangeKind.trimmed)
  }

  text = lay_out(inert, none, statement.line_end, layout => @can_write(layout.text, :nothing))
    else return :obstructs(:no_safe_form)

  :becomes(text, kind)
}

// Says whether new text has this meaning here for every target, and no bearing on later lines.
fn Place.can_write(self, text: Str, meaning: Meaning) -> Bool {
  @try_out(text, meaning, is_last: false) is some([])
}

// Returns the quotes that the text would leave open here. Returns none if some target would give it
// another meaning, or join it to a statement above or below.
fn Place.try_out(self, text: Str, meaning: Meaning, is_last: Bool) -> List<Quote>? {
  if @open_quotes.any(quote => syntax.would_close(text, quote)) { return none }

  // A line feed in front keeps a byte order mark from being skipped.
  placed = if @is_top { "{text}" } else { "\n{text}" }
  var left_open = List<Quote>()
  for target in @targets {
    file = syntax.parse(placed, target)
    if not is_last and file.lines.last() is not some(:blank) { return none }
    if not has_just_effect(file.lines, meaning, target, @scope) { return none }
    for open in file.open_quotes { left_open.push_unique(try target.quote_for(open.mark.char)) }
  }

  left_open
}

// Says whether the lines do what `meaning` does, and nothing else.
fn has_just_effect(lines: [syntax.Line], meaning: Meaning, dialect: Dialect, scope: Scope) -> Bool {
  var effect = Meaning.nothing
  for line in lines {
    found = meaning_of(line, dialect, scope, room_for(meaning)) else return false
    if found is :nothing | :continues(_) { continue }
    if effect is not :nothing { return false }
    effect = found
  }

  effect == meaning
}
