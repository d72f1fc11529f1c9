// Checks rewrites of many files against the rules, by reading each text again from its top.

import envfiles { Change, Dialect, Meaning, Obstacle, Variables, compare, examine, rewrite, spell }
import envfiles/dialects { References }
import envfiles/presets { docker, python_dotenv, shell }
import ./helpers {
  Lines, Reader, Readers, check_line_ends, dialects_of, file, file_of, sequences, unended_file,
  variables, with_line_ends,
}
import ./samples { lenient }

data Job { source: Dialect, targets: List<Dialect>, given: Variables }

// `text` has its line ends.
data Statement { line: Int, text: Text, meaning: Meaning }

fn Job.statements(self, text: Str) -> List<Statement> {
  lines = examine(text, @source, @given).lines
  var statements = List<Statement>()
  for index, part in text.split_inclusive('\n').list() {
    if lines[index] is :continues(_) {
      statements[statements.size - 1].text.add(part)
    } else {
      statements.push(Statement { line: index + 1, text: part, meaning: lines[index] })
    }
  }

  statements
}

fn effects(meanings: [Meaning]) -> List<Meaning> {
  meanings.filter(meaning => meaning is not :nothing | :continues(_))
}

// Says whether every target finds just these effects, and would start afresh on a line below.
fn Job.is_read_as(self, text: Str, meanings: [Meaning]) -> Bool {
  @targets.all(target => {
    lines = examine(text, target, @given).lines
    effects(lines) == effects(meanings) and (not text.ends_with("\n") or lines.last() == :nothing)
  })
}

fn Job.check_done(self, text: Str, new_text: Str, changes: [Change]) {
  settings = envfiles.read(text, @source, @given)
  for target in @targets { expect envfiles.read(new_text, target, @given) == settings }
  if compare(text, [@source] + @targets, @given).is_clean() {
    expect new_text == text and changes.is_empty()
    return
  }

  var above = "", so_far = ""
  var meanings = List<Meaning>(), seen = copy @given, changed = List<Int>()
  for statement in @statements(text) {
    meanings.push(statement.meaning)
    can_stay = @is_read_as(so_far + statement.text, meanings)
    if changes.first_where(change => change.line == statement.line) is some(change) {
      expect not can_stay and change.old_text == statement.text
      check_line_ends(
        above,
        statement.text,
        change.new_text,
        other => @is_read_as(so_far + other, meanings),
      )
      @check_nothing_lost(change, statement.meaning, seen)
      changed.push(change.line)
      so_far.add(change.new_text)
    } else {
      // The source may itself run on past the last line feed.
      expect can_stay or examine(text, @source, @given).lines.last() is some(:continues(_))
      so_far.add(statement.text)
    }

    above.add(statement.text)
    if statement.meaning is :sets(setting) { seen[setting.name] = setting.value }
    if statement.meaning is :clears(name) { seen[name] = "" }
  }

  expect so_far == new_text and changed == changes.map(change => change.line)
}

// `seen` is what the statement's references see.
fn Job.check_nothing_lost(self, change: Change, meaning: Meaning, seen: Variables) {
  // A reader with no trailing comments may just ignore what follows a quote.
  is_comment = change.old_text.replace("\r\n", "\n").ends_with(" #memo.\n")
    and not (meaning is :sets(setting)
      and (setting.value.contains("memo") or @source.trailing_comments is :never))
  if is_comment {
    expect change.new_text.replace("\r\n", "\n").contains("#memo.\n")
  }

  // A value refers to a name if it follows that name's value.
  for name in ["A", "B", "C"] {
    var probed = copy seen
    probed[name] = "probe"
    lines = examine("\n{change.old_text}", @source, probed).lines
    if not (lines[1] is :sets(setting) and setting.value.contains("probe")) { continue }
    if change.kind is :flattened(names) {
      expect names.count(each => each == name) == 1
      expect seen.has(name) or change.old_text.contains("{name}:-")
    } else {
      expect change.kind is :respelled and change.new_text.contains("$\{{name}")
    }
  }
}

fn Job.check_obstacle(self, obstacle: Obstacle, meaning: Meaning) {
  if meaning is :refused(reason) {
    expect obstacle.reason == :unreadable(reason)
    return
  }

  :sets(setting) = meaning else {
    expect obstacle.reason is :no_safe_form | :unset_name(_)
    return
  }

  expect obstacle.name == setting.name
  lacking = @targets.filter(target => spell(setting.name, setting.value, [target]) is none)
  match obstacle.reason {
    :unreadable(_) => panic("the source can read it")
    :unset_name(name) => expect not @given.has(name)
    :no_spelling(names) => expect names != [] and names == lacking.map(target => target.name)
    :no_shared_spelling => {
      expect lacking.is_empty()
      expect spell(setting.name, setting.value, @targets) is none
    }
    :no_safe_form => {}
  }
}

// Takes the obstacles out of the file until it can be rewritten.
fn Job.check(self, whole: Str) {
  var text = copy whole
  loop {
    match rewrite(text, @source, @targets, @given) {
      :done(new_text, changes) => return @check_done(text, new_text, changes)
      :obstructed(obstacles) => {
        var rest = "", lines = List<Int>()
        for statement in @statements(text) {
          if obstacles.first_where(each => each.line == statement.line) is some(obstacle) {
            @check_obstacle(obstacle, statement.meaning)
            lines.push(statement.line)
          } else {
            expect statement.meaning is not :refused(_)
            rest.add(statement.text)
          }
        }

        expect lines != [] and lines == obstacles.map(obstacle => obstacle.line)
        text = rest
      }
    }
  }
}

test "a rewrite keeps its rules, in any dialects" (
  lines: Lines,
  has_comments: Bool,
  line_ends: u8,
  source: Reader,
  targets: Readers,
) {
  job = Job {
    source: dialects_of([source])[0],
    targets: dialects_of(targets),
    given: variables([("A", "given")]),
  }

  plain = file_of(lines)
  text = if has_comments { plain.replace("\n", " #memo.\n") } else { plain }
  job.check(text)
  job.check(with_line_ends(text, line_ends))
}

test "a rewrite keeps its rules in each short file of awkward lines" {
  set_time_limit(120s)
  lenient_shell = Dialect {
    ..shell,
    name: "lenient",
    quotes: lenient.quotes,
    unclosed_quote: :literal,
    references: References { unset: :refused },
  }

  source = each(shell, docker, python_dotenv)
  targets: List<Dialect> = match each(0..4) {
    0 => [shell, python_dotenv]
    1 => [docker]
    2 => [python_dotenv]
    else => [lenient_shell]
  }

  job = Job { source, targets, given: variables([("A", "given")]) }
  lines = [
    `A="x\\"`,
    `B="x`,
    `C=\"`,
    `A=x\`,
    "export A= #memo.",
    `B="$A b" #memo.`,
    `C=${A:-d}${B}`,
    "A",
    "\u{feff}# \"a\" #memo.",
    "\r",
  ]
  for chosen in sequences(lines, 3) { job.check(unended_file(chosen)) }
}

test "a rewrite keeps its rules in each short file, however its lines end" {
  set_time_limit(120s)
  targets: List<Dialect> = match each(0..4) {
    0 => [shell, python_dotenv]
    1 => [docker]
    2 => [python_dotenv]
    else => [Dialect { ..python_dotenv, allows_export: false, max_line_size: 10 }]
  }

  job = Job { source: each(shell, docker, python_dotenv), targets, given: variables([("A", "x")]) }
  lines = [`A="1"`, "export B=2 #memo.", `C="${A}"`, "export B='a\nb'", "export A", "A", ""]
  for chosen in sequences(lines, 2) {
    for line_ends in 0..16 {
      for text in [unended_file(chosen), file(chosen)] {
        job.check(with_line_ends(text, u8(line_ends)))
      }
    }
  }
}
