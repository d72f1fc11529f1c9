// Rewrites a whole file, so that other dialects get the settings that one of them finds in it.

part of envfiles

pub type Rewrite =
  | done(Text, List<Change>)    // The new text, and how it differs from the old, in line order.
  | obstructed(List<Obstacle>)  // Every statement that stands in the way, in line order.

// `line` is the statement's first in the old text. Both texts include their line ends.
pub data Change { line: Int, name: Text?, kind: ChangeKind, old_text: Text, new_text: Text }

pub type ChangeKind =
  | respelled
  // It's now a plain value. These are the names that it referred to, each once, in order.
  | flattened(List<Text>)
  | trimmed  // A blank line became an empty one, or a comment lost what was around it.
  | commented_out

// `line` is the statement's first.
pub data Obstacle { line: Int, name: Text?, reason: ObstacleReason }

// A statement gets the first of these that applies.
pub type ObstacleReason =
  | unreadable(Reason)  // The source can't read it.
  | unset_name(Text)  // It would have to be flattened, and rests on this name, which isn't set.
  | no_spelling(List<Text>)  // These targets have no spelling for its name and value, even alone.
  | no_shared_spelling  // Each target has a spelling, but none suits them all.
  | no_safe_form

// A target didn't read the new text as it should. Only a fault in this package can cause that.
pub data FailedCheck {}

pub FailedCheck is Shown {
  fn text(self) -> Text {
    "the new text didn't read back, which is a fault in envfiles"
  }
}

// Returns a text in which every target finds the source's settings, given these variables.
// `max_total_size` is as for `examine`, and applies to the source's reading.
pub fn rewrite(
  text: Str,
  source: Dialect,
  targets: [Dialect],
  variables: Variables = Map(),
  max_total_size: Size = system.default_decode_limit,
) -> Rewrite fails TooLarge | FailedCheck {
  require not targets.is_empty()

  // Every target reads the new text without a problem, and gets the source's settings in order.
  claim if succeeds and result is :done(new_text, _) {
    every target in targets {
      spec found = examine(new_text, target, variables, max_total_size)
      found.problems().is_empty()
        and found.settings() == examine(text, source, variables, max_total_size).settings()
    }
  }

  // A line that the source can't read is always an obstacle, with the source's reason.
  claim if succeeds {
    every index, meaning in examine(text, source, variables, max_total_size).lines {
      if meaning is :refused(reason) { is_blamed(result, index + 1, reason) }
    }
  }

  claim if succeeds { is_in_line_order(result) }
  claim if succeeds and result is :obstructed(obstacles) { not obstacles.is_empty() }

  reading = examine(text, source, variables, max_total_size)

  // A target mustn't expand, without limit, what the source takes for plain text.
  var room: Size = 0
  for meaning in reading.lines { room += room_for(meaning) }

  // A target may split such a file into other statements, so it has to be judged as a whole.
  outcome = if is_read_alike(text, reading, targets, variables, room) {
    Rewrite.done(text, [])
  } else {
    rewrite_statements(statements_of(text, reading), source, targets, variables)
  }

  // Statements were judged one at a time, so the new text hasn't yet been read as a whole.
  if outcome is :done(new_text, _) {
    settings = reading.settings()
    for target in targets {
      found = examine(new_text, target, variables, max_total_size)
      if not found.problems().is_empty() or found.settings() != settings { fail FailedCheck {} }
    }
  }

  outcome
}

spec fn is_blamed(outcome: Rewrite, line: Int, reason: Reason) -> Bool {
  outcome is :obstructed(obstacles) and any obstacle in obstacles {
    obstacle.line == line and obstacle.reason == :unreadable(reason)
  }
}

// So no statement has two changes, or two obstacles.
spec fn is_in_line_order(outcome: Rewrite) -> Bool {
  match outcome {
    :done(_, changes) => every i in 1..changes.size { changes[i - 1].line < changes[i].line }
    :obstructed(found) => every i in 1..found.size { found[i - 1].line < found[i].line }
  }
}

// Says whether the source can read every line, and each has the same effect for every target.
fn is_read_alike(
  text: Str,
  reading: Reading,
  targets: [Dialect],
  variables: Variables,
  room: Size,
) -> Bool {
  proved require reading.lines.size == text.split('\n').list().size

  claim if result {
    every meaning in reading.lines { meaning is not :refused(_) }
  }

  if not reading.problems().is_empty() { return false }
  targets.all(target => {
    other = examine(text, target, variables, room) catch _ { return false }
    for index, meaning in other.lines {
      if not has_same_effect(meaning, reading.lines[index]) { return false }
    }

    true
  })
}

fn room_for(meaning: Meaning) -> Size {
  if meaning is :sets(setting) { setting.value.size } else { 0 }
}

// One statement, as the source reads it.
data Statement {
  line: Int,
  // This has its line end. Only the last statement has none.
  text: Text,
  is_last: Bool,
  line_end: LineEnd,  // What replaces it should end in this.
  parsed: syntax.Line,
  meaning: Meaning,
  is_exported: Bool,
  comment: Text?,
}

fn statements_of(text: Str, reading: Reading) -> List<Statement> {
  proved require reading.lines.size == text.split('\n').list().size

  claim every i in 1..result.size { result[i - 1].line < result[i].line }
  claim every index, meaning in reading.lines {
    meaning is :continues(_)
      or any statement in result { statement.line == index + 1 and statement.meaning == meaning }
  }

  file = syntax.parse(text, reading.dialect)
  sources = text.split('\n').list()
  var statements = List<Statement>()
  for start, meaning in reading.lines {
    if meaning is :continues(_) { continue }
    var end = start + 1
    while reading.lines.get(end) is some(:continues(_)) { end += 1 }
    is_last = end == sources.size
    statements.push(Statement {
      line: start + 1,
      text: sources[start..end].join("\n") + if is_last { "" } else { "\n" },
      is_last,
      line_end: line_end_of(start, end, sources),
      parsed: file.lines[start],
      meaning,
      is_exported: file.trimmings.exports.has(start),
      comment: file.trimmings.comments.get(end - 1),
    })
  }

  statements
}

fn Statement.name(self) -> Text? {
  match @parsed {
    :assignment(name, _) | :lone_name(name) => name
    :bad(_, assignment) => assignment?.name
    :blank | :continues(_) => none
  }
}

fn rewrite_statements(
  statements: [Statement],
  source: Dialect,
  targets: [Dialect],
  variables: Variables,
) -> Rewrite {
  proved require every i in 1..statements.size { statements[i - 1].line < statements[i].line }

  claim is_in_line_order(result)
  claim if result is :obstructed(obstacles) { not obstacles.is_empty() }
  claim every statement in statements {
    if statement.meaning is :refused(reason) { is_blamed(result, statement.line, reason) }
  }

  var text = "", changes = List<Change>(), obstacles = List<Obstacle>()
  var place = Place { source, targets, variables }
  for statement in statements {
    line = statement.line
    verdict = place.judge(statement)
    place.move_past(statement, verdict)
    match take verdict {
      :stays(_) => text.add(statement.text)
      :becomes(new_text, kind) => {
        text.add(new_text)
        changes.push(Change {
          line,
          name: statement.name(),
          kind,
          old_text: statement.text,
          new_text,
        })
      }
      :obstructs(reason) => obstacles.push(Obstacle { line, name: statement.name(), reason })
    }
  }

  if obstacles.is_empty() { :done(text, changes) } else { :obstructed(obstacles) }
}
