import envfiles { Dialect, compare, examine }
import envfiles/presets { docker, python_dotenv, shell }
import ./helpers { Fragment, Readers, Value, Wrapper, dialects_of, joined, test_limit }

// Returns the spelling of each rival of the first disagreement.
fn spellings(text: Str, dialects: [Dialect]) -> List<Text?> {
  compare(text, dialects, max_total_size: test_limit).disagreements[0].rivals
    .map(rival => rival.spelling)
}

test "a spelling keeps the export and the comment" {
  expect spellings("export B=two words # note\n", [shell, python_dotenv])
    == [none, some("export B='two words' # note\n")]
}

test "with docker, a comment goes above and the export is dropped" {
  dialects = [shell, docker, python_dotenv]
  var text = "export URL=x # the api\nKEEP=me\nB=\"2\"   # it's two\n"
  comparison = compare(text, dialects)
  for disagreement in reverse comparison.disagreements {
    text = disagreement.mend(text, disagreement.rivals[0]) else panic("it has a spelling")
  }

  expect text == "# the api\nURL=x\nKEEP=me\n# it's two\nB=2\n"
  expect compare(text, dialects).is_clean()
}

test "a comment is kept without its CR" {
  expect spellings("PORT=80 # web\r\n", [shell, docker, python_dotenv])
    == [some("# web\nPORT=80\n"), none]
}

test "it's only a comment for the rival that takes it for one" {
  expect spellings("A= #x\n", [shell, python_dotenv]) == [some("#x\nA=\n"), some("A=#x\n")]
}

// Checks the spellings of a statement that ends in this note. The note is a comment to a reader
// whose value doesn't have its words.
fn check_nothing_lost(prefix: Str, value: Str, note: Str, dialects: [Dialect]) {
  comparison = compare("{prefix}A={value} {note}\n", dialects)
  disagreement = comparison.disagreements.first_where(each => each.line == 1) else return
  for rival in disagreement.rivals {
    spelling = rival.spelling else continue
    :sets(setting) = rival.meaning else panic("only a setting has a spelling")
    is_above = spelling.starts_with("{note}\n")
    assignment = spelling.trim_prefix("{note}\n")
    for dialect in dialects { expect envfiles.read(spelling, dialect) == [setting] }
    expect assignment.starts_with("export A=")
      == (prefix != "" and dialects.all(dialect => dialect.allows_export))

    // A reader with no comments may still ignore what follows a quote.
    is_comment = rival.statement.contains("memo")
      and not setting.value.contains("memo")
      and comparison.readings.all(
        each => each.lines[0] != rival.meaning or each.dialect.trailing_comments is not :never
      )
    if is_comment { expect is_above or spelling.ends_with(" {note}\n") }
    expect spelling.count("memo") == setting.value.count("memo") + (if is_comment { 1 } else { 0 })

    // A comment only moves if it has to.
    if is_above {
      beside = "{assignment.trim_suffix("\n")} {note}\n"
      expect dialects.any(dialect => examine(beside, dialect).lines[0] != rival.meaning)
    }
  }
}

test "no spelling loses a comment or an export" (
  is_exported: Bool,
  wrapper: Wrapper,
  value: Value,
  words: Value,
  readers: Readers,
) {
  // A } could close a default in the value, and hide the note there.
  note = "#memo{joined(words.filter(word => word is not :line_feed | :close))}."
  source = "{wrapper.text}{joined(value)}{wrapper.text}"
  check_nothing_lost(if is_exported { "export " } else { "" }, source, note, dialects_of(readers))
}

test "no spelling of a short value loses a comment or an export, for the presets" {
  dialects: List<Dialect> = match each(0..3) {
    0 => [shell, python_dotenv]
    1 => [python_dotenv, docker]
    else => [docker, shell, python_dotenv]
  }

  prefix = each("", " export \t")
  for wrapper in Wrapper.all {
    for first in Fragment.all {
      for second in Fragment.all {
        source = "{wrapper.text}{first.text}{second.text}{wrapper.text}"
        check_nothing_lost(prefix, source, `#memo: it's "$5" `, dialects)
      }
    }
  }
}
