// Gives new text the export, the comment and the line end of the statement that it replaces. A
// comparison and a rewrite both use this, each with its own test of what the readers accept.

part of envfiles

table LineEnd | text: Str {
  lf          | "\n"
  cr_lf       | "\r\n"
}

// One way to write a statement. `comment_lines` is 1 if its comment was put on a line above it.
data Layout { text: Text, comment_lines: Size = 0 }

fn export_prefix(is_exported: Bool, dialects: [Dialect]) -> Str {
  if is_exported and dialects.all(dialect => dialect.allows_export) { "export " } else { "" }
}

// Returns the line end of the statement from `start` up to `end`, in a text that's been split at
// its line feeds. A last statement that has none takes that of the line above it.
fn line_end_of(start: Size, end: Size, sources: [Str]) -> LineEnd {
  proved require start < end <= sources.size

  deciding = if end < sources.size {
    end - 1
  } else if sources[end - 1].is_empty() {
    end - 2  // It runs on past the text's last line feed, but that's still its line end.
  } else {
    start - 1
  }

  if sources.get(deciding) is some(line) and line.ends_with("\r") { :cr_lf } else { :lf }
}

// Lays out an assignment that the readers have already accepted as it stands.
fn finish_assignment(
  assignment: Str,
  comment: Text?,
  line_end: LineEnd,
  accepts: pure fn(Layout) -> Bool,
) -> Text? {
  claim if result is some(text) and comment is some(kept) { has_comment(text, kept) }

  // The line end is never what's in the way.
  claim if result is none {
    every layout in layouts_ending_in(:lf, assignment, comment) { not accepts(layout) }
  }

  // With no comment, the layout in LF is the assignment itself, which needn't be parsed again.
  lay_out(assignment, comment, line_end, layout => layout.text == assignment or accepts(layout))
}

// Returns the best way to write `text`, which ends in LF, with its comment and line end. It falls
// back to LF, since a reader may keep a CR or have no room for it.
fn lay_out(
  text: Str,
  comment: Text?,
  line_end: LineEnd,
  accepts: pure fn(Layout) -> Bool,
) -> Text? {
  var layouts = layouts_ending_in(line_end, text, comment)
  if line_end is not :lf { layouts.append(layouts_ending_in(:lf, text, comment)) }
  for layout in take layouts {
    if accepts(layout) { return layout.text }
  }

  none
}

// A comment goes after the text, or else on a line above it.
fn layouts_ending_in(line_end: LineEnd, text: Str, comment: Text?) -> List<Layout> {
  end = line_end.text
  body = text.trim_suffix("\n").replace("\n", end)
  note = comment else return [Layout { text: "{body}{end}" }]
  [
    Layout { text: "{body} {note}{end}" },
    Layout { text: "{note}{end}{body}{end}", comment_lines: 1 },
  ]
}

spec fn has_comment(spelling: Text, comment: Text) -> Bool {
  spelling.starts_with(comment)
    or (spelling.size > 0 and spelling.bytes[..spelling.size - 1].ends_with(comment))
    or (spelling.ends_with("\r\n") and spelling.bytes[..spelling.size - 2].ends_with(comment))
}
