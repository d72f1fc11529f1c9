// What a spelling keeps of its statement's export and comment.

import envfiles { Dialect, compare, examine }
import envfiles/presets { docker, python_dotenv, shell }
import ./helpers {
  Fragment, Readers, Value, Wrapper, dialects_of, file, joined, kinds, rewritten, sequences,
  spellings, unended_file, variables,
}

test "a spelling keeps the export and the comment" {
  expect spellings("export B=two words # note\n", [shell, python_dotenv])
    == [none, some("export B='two words' # note\n")]
}

test "with docker, a comment goes above and the export is dropped" {
  dialects = [shell, docker, python_dotenv]
  var text = "export URL=x # the api\nKEEP=me\nB=\"2\"   # it's two\n"
  comparison = compare(text, dialects)
  for disagreement in reverse comparison.disagreements {
    text = disagreement.mend(text, disagreement.rivals[0]) else panic("it has a spelling")
  }

  expect text == "# the api\nURL=x\nKEEP=me\n# it's two\nB=2\n"
  expect compare(text, dialects).is_clean()
}

test "a comment is kept without its CR" {
  expect spellings("PORT=80 # web\r\n", [shell, docker, python_dotenv])
    == [some("# web\nPORT=80\n"), none]
}

test "it's only a comment for the rival that takes it for one" {
  expect spellings("A= #x\n", [shell, python_dotenv]) == [some("#x\nA=\n"), some("A=#x\n")]
}

test "a comment has to be one for all of the rival's dialects" {
  ignoring = Dialect { ..python_dotenv, after_quote: :ignored }
  plain = Dialect { ..ignoring, trailing_comments: :never }
  expect spellings(`A="x" y #1`, [ignoring, docker])[0] == "#1\nA=x\n"
  expect spellings(`A="x" y #1`, [ignoring, plain, docker])[0] == "A=x\n"

  // Both give A the value #1, but one gets it from E, and takes more of the line for a comment.
  eager = Dialect { ..shell, trailing_comments: :anywhere }
  text = unended_file(["E=", `E="${E:-#1}"`, `A=${E}#1 #2`])
  literal = Dialect { ..python_dotenv, unquoted: docker.unquoted }
  comparison = compare(text, each([eager, python_dotenv, literal], [python_dotenv, eager, literal]))
  expect comparison.disagreements[1].rivals[0].spelling == "A='#1' #2\n"
}

test "a comment is found right after a quote, and on a statement's last line" {
  expect spellings(`A="x"#y`, [python_dotenv, shell]) == [some("A=x #y\n"), some("A=x#y\n")]
  expect spellings("export A=\"x #1\\\ny\" #2\n", [shell, python_dotenv])
    == [some("export A='x #1y' #2\n"), some("export A='x #1\\\ny' #2\n")]
}

test "a # after an escaped space is part of the value, and the next starts the comment" {
  expect spellings(`A=x\ #1 #2`, [shell, python_dotenv])[0] == "A='x #1' #2\n"
}

test "a name that only looks like an export isn't one" {
  expect spellings("export=a b", [python_dotenv, shell])[0] == "export='a b'\n"
}

test "braces are quoted after an export, where bash would expand them" {
  expect spellings(`export A={a,b}`, [python_dotenv, shell])[0] == file([`export A='{a,b}'`])
}

test "there's no spelling if there's no safe place for the comment or the export" {
  expect spellings("A=1 # a\rB=2\n", [shell, python_dotenv])[0] is none

  short = Dialect { ..shell, max_line_size: 8 }
  expect spellings("A=a b #2345678", [python_dotenv, short])[0] == "#2345678\nA='a b'\n"
  expect spellings(each("A=a b #23456789", "export A=a b"), [python_dotenv, short])[0] is none
}

// Checks the spellings of a statement that ends in this note. The note is a comment to a reader
// whose value doesn't have its words.
fn check_nothing_lost(prefix: Str, value: Str, note: Str, end: Str, dialects: [Dialect]) {
  comparison = compare("{prefix}A={value} {note}{end}", dialects)
  disagreement = comparison.disagreements.first_where(each => each.line == 1) else return
  for rival in disagreement.rivals {
    spelling = rival.spelling else continue
    :sets(setting) = rival.meaning else panic("only a setting has a spelling")
    is_above = spelling.starts_with("#")
    above: Str = if is_above { spelling.lines()[0] } else { "" }
    is_cr_lf = if is_above { spelling.starts_with("{above}\r") } else { spelling.ends_with("\r\n") }
    new_end: Str = if is_cr_lf { "\r\n" } else { "\n" }
    assignment = spelling.trim_prefix("{above}{new_end}")
    for dialect in dialects { expect envfiles.read(spelling, dialect) == [setting] }

    // Where a space isn't a blank, the prefix is just part of the name.
    expect assignment.starts_with("export {setting.name}=")
      == (prefix != "" and setting.name == "A" and dialects.all(dialect => dialect.allows_export))

    // A reader with no comments may still ignore what follows a quote.
    is_comment = rival.statement.contains("memo")
      and not setting.value.contains("memo")
      and comparison.readings.all(
        each => each.lines[0] != rival.meaning or each.dialect.trailing_comments is not :never
      )
    if is_comment {
      expect above.ends_with(note) or spelling.ends_with(" {note}{new_end}")
    }

    expect spelling.count("memo") == setting.value.count("memo") + (if is_comment { 1 } else { 0 })

    if is_above {
      // The comment starts at another # if one was drawn for the value, or if the value took in the
      // note's.
      has_other_start = value.has('#') or setting.value.contains("memo")
      expect above == note
        or (has_other_start and rival.statement.trim_end_chars("\r").ends_with(above))

      // A comment only moves if it has to.
      beside = "{assignment.trim_suffix(new_end)} {above}{new_end}"
      expect dialects.any(dialect => examine(beside, dialect).lines[0] != rival.meaning)
    }
  }
}

test "no spelling loses a comment or an export" (
  is_exported: Bool,
  wrapper: Wrapper,
  value: Value,
  words: Value,
  readers: Readers,
) {
  // A } could close a default in the value, and hide the note there.
  note = "#memo{joined(words.filter(word => word is not :line_feed | :close))}."
  source = wrapper.around(joined(value))
  prefix = if is_exported { "export " } else { "" }
  for end in ["\n", "\r\n"] {
    check_nothing_lost(prefix, source, note, end, dialects_of(readers))
  }
}

test "no spelling of a short value loses a comment or an export, for the presets" {
  dialects: List<Dialect> = match each(0..3) {
    0 => [shell, python_dotenv]
    1 => [python_dotenv, docker]
    else => [docker, shell, python_dotenv]
  }

  prefix = each("", " export \t")
  end = each("\n", "\r\n")
  for wrapper in Wrapper.all {
    for fragments in sequences(Fragment.all, 2) {
      check_nothing_lost(
        prefix,
        wrapper.around(joined(fragments)),
        `#memo: it's "$5" `,
        end,
        dialects,
      )
    }
  }
}

test "a rewrite and a spelling treat an export, a comment and CR LF alike" {
  text = `export A={a,b}${U} # c` + "\r\n"
  expect rewritten(text, python_dotenv, [shell]) == `export A="{a,b}${U}" # c` + "\r\n"
  expect kinds(text, python_dotenv, [shell]) == [(1, :respelled)]

  given = variables([("U", "u")])
  expect rewritten(text, python_dotenv, [shell, docker], given) == file(["# c", `A={a,b}u`])
  expect kinds(text, python_dotenv, [shell, docker], given) == [(1, :flattened(["U"]))]
  expect spellings(text, [python_dotenv, shell], given)[0] == `export A='{a,b}u' # c` + "\r\n"
}
