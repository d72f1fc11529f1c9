// Keeps all that a rewrite's new text passes on to the next statement, so that the text needn't be
// read again for each.

part of envfiles

// The place just below the new text so far.
type Place {
  source: read Dialect,
  targets: [Dialect],
  variables: read Variables,
  is_top: Bool = true,
  // The quotes that earlier statements have left open for some target. Nothing below may close one.
  open_quotes: List<Quote> = [],
  // What earlier statements have set or cleared. Each has the source's effect for every target, so
  // one Map serves them all.
  values: Map<Text, Text?> = Map(),
  // After DATA=$HOME/data with no HOME, this maps DATA to HOME. That line may stay, but flattening
  // a later $DATA would write "/data" for good.
  rests_on: UnsetNames = Map(),
  // The names for which the new text has a value of its own. After LOG=info, ${LOG} sees that line
  // and not the caller's variable, so it can't stand in for a lone LOG, which sees the variable.
  shadowed: Set<Text> = Set(),
}

// Moves to the place below a statement.
fn Place.move_past(edit self, statement: Statement, verdict: Verdict) {
  @is_top = false
  if verdict is :stays(left_open) {
    for quote in left_open { @open_quotes.push_unique(quote) }
  }

  name = match statement.meaning {
    :sets(setting) => setting.name
    :clears(cleared) => cleared
    :nothing | :continues(_) | :refused(_) => return
  }

  // This comes first, since a value's references see what's above it.
  @note_unset_name(name, statement, verdict)
  if shadows_variable(statement, verdict) { @shadowed.add(name) }

  // An obstacle has its effect too, so that it causes no others.
  @values[name] = if statement.meaning is :sets(setting) { setting.value } else { none }
}

// Notes what the value that a statement gives `name` rests on. An obstacle passes on no unset name,
// so that it causes no others.
fn Place.note_unset_name(edit self, name: Str, statement: Statement, verdict: Verdict) {
  if verdict is not :obstructs(_) and @unset_name_in(statement) is some(unset) {
    @rests_on[name] = unset
  } else {
    _ = @rests_on.swap_remove(name)
  }
}

// A lone name goes on following the caller's variable, unless it's flattened.
fn shadows_variable(statement: Statement, verdict: Verdict) -> Bool {
  statement.parsed is :assignment(_, _) or verdict is :becomes(_, :flattened(_))
}

// No name is in doubt here. The source has already refused each line that refers to such a name,
// and no target will see the unreadable line that's the cause.
fn Place.scope(self) -> Scope { Scope.without_doubts(@values, @variables) }

// Returns the first name that a statement's value rests on which isn't set and has no default. A
// lone name has none, since it doesn't see earlier lines.
fn Place.unset_name_in(self, statement: Statement) -> Frozen<Text>? {
  :assignment(_, pieces) = statement.parsed else return none
  first_unset_name(pieces, @source.references.defaults, @scope(), @rests_on)
}

// Says whether new text has this meaning here for every target, and no bearing on later lines.
fn Place.can_write(self, text: Str, meaning: Meaning) -> Bool {
  @try_out(text, meaning, is_last: false) is some([])
}

// Returns the quotes that the text would leave open here. Returns none if some target would give it
// another meaning, or join it to a statement above or below.
fn Place.try_out(self, text: Str, meaning: Meaning, is_last: Bool) -> List<Quote>? {
  if @open_quotes.any(quote => syntax.would_close(text, quote)) { return none }
  var left_open = List<Quote>()
  for target in @targets {
    file = syntax.parse(text, target, @is_top)
    if not is_last and file.lines.last() is not some(:blank) { return none }
    if not has_just_effect(file.lines, meaning, target, @scope()) { return none }
    for open in file.open_quotes { left_open.push_unique(try target.quote_for(open.mark.char)) }
  }

  left_open
}

// Says whether the lines do what `meaning` does, and nothing else.
fn has_just_effect(lines: [syntax.Line], meaning: Meaning, dialect: Dialect, scope: Scope) -> Bool {
  var effect = Meaning.nothing
  for line in lines {
    found = meaning_of(line, dialect, scope, room_for(meaning)) else return false
    if found is :nothing | :continues(_) { continue }
    if effect is not :nothing { return false }
    effect = found
  }

  effect == meaning
}
