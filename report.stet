// A comparison or a rewrite, written out for a person.

part of envfiles

// The report holds the file's values, so keep it out of logs if those are secret.
pub fn Comparison.report(self) -> Text {
  dialects = @readings.map(reading => reading.dialect)
  var lines = List<Text>()
  for disagreement in @disagreements {
    lines.push("line {disagreement.line}: {visible(disagreement.source)}")
    for rival in disagreement.rivals {
      lines.append(rival_lines(rival, disagreement.line, dialects))
    }
  }

  for line in @unreadable_lines {
    lines.push("line {line} can't be read in any dialect")
    for reading in @readings {
      lines.push("  {reading.dialect.name}: {describe(reading.lines[line - 1])}")
    }
  }

  spoiled =
    @readings.filter(reading => not reading.is_usable()).map(reading => reading.dialect.name)
  if spoiled.is_empty() {
    lines.push("portable: {names_of(@portable)}")
  } else {
    lines.push("nothing is portable until the file is mended for {spoiled.join(", ")}")
    lines.push("otherwise read alike: {names_of(@blocked)}")
  }

  lines.join("\n")
}

fn rival_lines(rival: Rival, first_line: Size, dialects: [Dialect]) -> List<Text> {
  var lines: List<Text> = ["  {rival.dialects.join(", ")}: {describe(rival.meaning)}"]
  :sets(setting) = rival.meaning else return lines
  if rival.spelling is some(spelling) {
    // A multi-line spelling is lined up under its first line.
    for index, line in without_line_ends(spelling, setting, dialects) {
      lines.push(
        "    {if index == 0 { "for all, write" } else { "  and below it" }}: {visible(line)}"
      )
    }

    if rival.line_count > 1 {
      lines.push("    in place of lines {first_line} to {first_line + rival.line_count - 1}")
    }
  } else {
    lines.push("    no spelling was found for all")
  }

  lines
}

// Returns a spelling's lines. A CR that the value needs isn't part of a line end, so it's kept.
fn without_line_ends(spelling: Str, setting: Setting, dialects: [Dialect]) -> List<Str> {
  is_cr_lf = spelling.ends_with("\r\n") and works_in_lf(spelling, setting, dialects)
  line_end: LineEnd = if is_cr_lf { :cr_lf } else { :lf }
  spelling.trim_suffix(line_end.text).split_text(line_end.text).list()
}

fn works_in_lf(spelling: Str, setting: Setting, dialects: [Dialect]) -> Bool {
  in_lf = spelling.replace("\r\n", "\n")
  dialects.all(dialect => line_of_setting(in_lf, setting, dialect) is not none)
}

fn describe(meaning: Meaning) -> Text {
  match meaning {
    :sets(setting) => "{visible(setting.name)} is «{visible(setting.value)}»"
    :clears(name) => "{visible(name)} is cleared"
    :nothing => "sets nothing"
    :continues(line) => "part of the value on line {line}"
    :refused(reason) => "{reason}"
  }
}

fn names_of(settings: [Setting]) -> Text {
  if settings.is_empty() {
    "(none)"
  } else {
    settings.map(setting => visible(setting.name)).join(", ")
  }
}

// Lists the changes or the obstacles, one on each line. It prints names and not values, but a piece
// of a secret can be taken for a name, as in PW=hunter$ecretTail, so keep it out of logs too.
pub fn Rewrite.report(self) -> Text {
  match self {
    :done(_, []) => "no changes"
    :done(_, changes) =>
      changes.map(change => entry(change.line, change.name, "{change.kind}")).join("\n")
    :obstructed(obstacles) =>
      obstacles.map(obstacle => entry(obstacle.line, obstacle.name, "{obstacle.reason}")).join("\n")
  }
}

fn entry(line: Int, name: Text?, reason: Str) -> Text {
  if name is some(known) {
    "line {line}, {visible(known)}: {reason}"
  } else {
    "line {line}: {reason}"
  }
}

pub ChangeKind is Shown {
  fn text(self) -> Text {
    match self {
      :respelled => "respelled"
      :flattened(names) => "flattened, so it no longer refers to {visible(names.join(", "))}"
      :trimmed => "trimmed"
      :commented_out => "commented out"
    }
  }
}

pub ObstacleReason is Shown {
  fn text(self) -> Text {
    match self {
      :unreadable(reason) => "the source can't read it: {reason}"
      :unset_name(name) =>
        "it would have to be flattened, but {visible(name)} isn't set, so pass it as a variable"
      :no_spelling(targets) => "no spelling was found for {targets.join(", ")}"
      :no_shared_spelling => "no spelling suits every target, but a file for each would serve"
      :no_safe_form => "it can't stay, and has no other safe form"
    }
  }
}
