// Decides what becomes of one statement in a rewrite.

part of envfiles

type Verdict =
  | stays(List<Quote>)  // It leaves these quotes open.
  | becomes(Text, ChangeKind)
  | obstructs(ObstacleReason)

fn Place.judge(self, statement: Statement) -> Verdict {
  claim if statement.meaning is :refused(reason) { result == :obstructs(:unreadable(reason)) }

  // A respelled assignment keeps its comment.
  claim if statement.meaning is :sets(_)
      and statement.comment is some(comment)
      and result is :becomes(text, _) {
    has_comment(text, comment)
  }

  meaning = statement.meaning
  if meaning is :refused(reason) { return :obstructs(:unreadable(reason)) }
  if @try_out(statement.text, meaning, statement.is_last) is some(left_open) {
    return :stays(left_open)
  }

  match (statement.parsed, meaning) {
    (:assignment(_, pieces), :sets(setting)) => @respell(statement, setting, pieces)
    (:lone_name(_), :sets(setting)) => @respell_lone_name(statement, setting)

    // Any assignment would set this name, and the source doesn't.
    (:lone_name(name), :nothing) if @source.lone_name is :inherits => :obstructs(:unset_name(name))
    (_, :nothing) => @make_inert(statement)
    else => :obstructs(:no_safe_form)
  }
}

fn Place.respell(self, statement: Statement, setting: Setting, pieces: [Piece]) -> Verdict {
  claim if statement.comment is some(comment) and result is :becomes(text, _) {
    has_comment(text, comment)
  }

  // A flattened value names all that it referred to.
  claim if result is :becomes(_, :flattened(names)) {
    every piece in pieces {
      if piece.reference() is some(name) { names.has(name) }
    }
  }

  names = names_in(pieces)
  if names.is_empty() { return @spell_plainly(statement, setting, :respelled) }
  if @spell_with_references(statement, setting, pieces) is some(kept) {
    return @finish(kept, statement, :respelled)
  }

  if @unset_name_in(statement) is some(name) { return :obstructs(:unset_name(name.value)) }
  @spell_plainly(statement, setting, :flattened(names))
}

// A lone name only becomes a reference to itself if that would follow the caller's variable. It
// isn't enough that it would have the right value.
fn Place.respell_lone_name(self, statement: Statement, setting: Setting) -> Verdict {
  claim if statement.comment is some(comment) and result is :becomes(text, _) {
    has_comment(text, comment)
  }

  // If it's flattened, as it must be where its variable is shadowed, then that variable is named.
  claim if result is :becomes(_, kind) and (kind is :flattened(_) or @shadowed.has(setting.name)) {
    kind == :flattened([setting.name])
  }

  name = setting.name
  if not @shadowed.has(name)
      and @spell_with_references(statement, setting, [:braced(name)]) is some(kept)
      and @targets.all(target => is_one_reference(kept, target)) {
    return @finish(kept, statement, :respelled)
  }

  @spell_plainly(statement, setting, :flattened([name]))
}

fn is_one_reference(assignment: Str, dialect: Dialect) -> Bool {
  syntax.parse(assignment, dialect).lines.first() is some(:assignment(_, [:braced(_)]))
}

// Writes the value with no references.
fn Place.spell_plainly(
  self,
  statement: Statement,
  setting: Setting,
  take kind: ChangeKind,
) -> Verdict {
  open_marks = @open_quotes.map(quote => quote.mark)
  prefix = export_prefix(statement.is_exported, @targets)
  assignment = plain_assignment(prefix, setting, open_marks, @targets)
    else return :obstructs(why_unspelled(setting, @targets))

  @finish(assignment, statement, kind)
}

// Returns an assignment that has all of the value's references, if every target gets the value.
fn Place.spell_with_references(
  self,
  statement: Statement,
  setting: Setting,
  pieces: [Piece],
) -> Text? {
  prefix = export_prefix(statement.is_exported, @targets)
  meaning = Meaning.sets(setting)
  for notation in reference_notations {
    line = notation.assignment(prefix, setting.name, pieces, @targets)
    if @can_write(line, meaning) { return line }
  }

  none
}

// Gives a new assignment, which the targets have accepted, its statement's comment and line end.
fn Place.finish(self, assignment: Str, statement: Statement, take kind: ChangeKind) -> Verdict {
  // The line end is never what's in the way.
  claim if result is :obstructs(_) {
    every layout in layouts_ending_in(:lf, assignment, statement.comment) {
      not @can_write(layout.text, statement.meaning)
    }
  }

  text = finish_assignment(
    assignment,
    statement.comment,
    statement.line_end,
    layout => @can_write(layout.text, statement.meaning),
  ) else return :obstructs(:no_safe_form)

  :becomes(text, kind)
}

// Returns the names that a value refers to, each once, in order.
fn names_in(pieces: [Piece]) -> List<Text> {
  claim every piece in pieces {
    if piece.reference() is some(name) { result.has(name) }
  }

  var names = Set<Text>()
  for index, piece in pieces {
    invariant every done in pieces[..index] {
      if done.reference() is some(name) { names.has(name) }
    }

    if piece.reference() is some(name) { names.add(name) }
  }

  names.keys()
}

fn why_unspelled(setting: Setting, targets: [Dialect]) -> ObstacleReason {
  var lacking = List<Text>()
  for index, target in targets {
    if plain_assignment("", setting, [], targets[index..index + 1]) is none {
      lacking.push(target.name)
    }
  }

  if not lacking.is_empty() { return :no_spelling(lacking) }

  // If there's a spelling, then its export or an open quote was in the way.
  if plain_assignment("", setting, [], targets) is none {
    :no_shared_spelling
  } else {
    :no_safe_form
  }
}

// Turns a line that sets nothing into an empty line or a comment.
fn Place.make_inert(self, statement: Statement) -> Verdict {
  line = statement.text.trim_suffix("\n").trim_end_chars("\r")
  (inert, kind) = if statement.is_exported or statement.parsed is :lone_name(_) {
    ("# {line}\n", ChangeKind.commented_out)
  } else {
    (if line.cut('#').1 is some(words) { "#{words}\n" } else { "\n" }, ChangeKind.trimmed)
  }

  text = lay_out(inert, none, statement.line_end, layout => @can_write(layout.text, :nothing))
    else return :obstructs(:no_safe_form)

  :becomes(text, kind)
}
