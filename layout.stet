// Decides how newly written lines end, and proposes places for a statement's comment.

part of envfiles

table LineEnd | text: Str {
  lf          | "\n"
  cr_lf       | "\r\n"
}

// Returns the line end of the statement from `start` up to `end`, in a text that's been split at
// its line feeds. A last statement that has none takes that of the line above it.
fn line_end_of(start: Size, end: Size, sources: [Str]) -> LineEnd {
  proved require start < end <= sources.size

  deciding = if end < sources.size {
    end - 1
  } else if sources[end - 1].is_empty() {
    end - 2  // It runs on past the text's last line feed, but that's still its line end.
  } else {
    start - 1
  }

  if sources.get(deciding) is some(line) and line.ends_with("\r") { :cr_lf } else { :lf }
}

// Returns the ways to write `text`, which ends in LF, with its comment. The best comes first. Those
// with LF are always among them, since a reader may keep a CR or have no room for it.
fn layouts(text: Str, comment: Text?, line_end: LineEnd) -> List<Text> {
  preferred = layouts_ending_in(line_end, text, comment)
  if line_end is :lf { preferred } else { preferred + layouts_ending_in(:lf, text, comment) }
}

// A comment goes after the text, or else on a line above it.
fn layouts_ending_in(line_end: LineEnd, text: Str, comment: Text?) -> List<Text> {
  end = line_end.text
  body = text.trim_suffix("\n").replace("\n", end)
  note = comment else return ["{body}{end}"]
  ["{body} {note}{end}", "{note}{end}{body}{end}"]
}
