// How the lines that are newly written end.

import envfiles { Change, Dialect, compare }
import envfiles/presets { docker, python_dotenv, shell }
import ./helpers {
  Fragment, Wrapper, joined, kinds, outcome, rewritten, sequences, spellings, variables,
}

fn for_docker(text: Str) -> Text? { rewritten(text, python_dotenv, [docker]) }

test "a respelled statement keeps its CR LF" {
  change = Change {
    line: 2,
    name: "APP",
    kind: :respelled,
    old_text: "APP=\"My Shop\"\r\n",
    new_text: "APP=My Shop\r\n",
  }

  expect outcome("# Shop\r\nAPP=\"My Shop\"\r\nPORT=80\r\n", python_dotenv, [docker])
    == ("# Shop\r\nAPP=My Shop\r\nPORT=80\r\n", [change])
}

test "so do a flattened one, and a comment that moves above" {
  text = "export APP=\"My Shop\" # name\r\nTITLE=$\{APP\}\r\n"
  expect for_docker(text) == "# name\r\nAPP=My Shop\r\nTITLE=My Shop\r\n"
  expect kinds(text, python_dotenv, [docker]) == [(1, :respelled), (2, :flattened(["APP"]))]
}

test "so do a trimmed line and a kept reference" {
  text = "\u{feff}# top\r\nMSG=50% off # sale\r\nTOKEN\r\n"
  given = variables([("TOKEN", "s3cret")])
  expect rewritten(text, docker, [python_dotenv], given)
    == "# top\r\nMSG='50% off # sale'\r\nTOKEN=$\{TOKEN\}\r\n"
  expect kinds(text, docker, [python_dotenv], given)
    == [(1, :trimmed), (2, :respelled), (3, :respelled)]
  expect rewritten("\u{feff}\r\n", docker, [python_dotenv]) == "\r\n"
}

test "so does each line of a multi-line value" {
  expect rewritten("A=a'\n'b # c\r\n", shell, [python_dotenv]) == "A='a\r\nb' # c\r\n"
}

test "each statement goes by the end of its own last line" {
  expect for_docker("A=\"1\"\r\nB=\"2\"\nC=\"3\"\r\n") == "A=1\r\nB=2\nC=3\r\n"

  unexporting = Dialect { ..python_dotenv, allows_export: false }
  expect rewritten("export A='a\nb'\r\nexport B='a\r\nb'\n", python_dotenv, [unexporting])
    == "A='a\r\nb'\r\nB='a\nb'\n"
}

test "a last statement with no line end takes that of the line above it" {
  expect for_docker("A=1\r\nB=\"2\"") == "A=1\r\nB=2\r\n"
  expect for_docker("B=\"2\"") == "B=2\n"
  expect for_docker("A=\"1\"\r\nB=2") == "A=1\r\nB=2"
  expect for_docker("A=1\r\n\nB=\"2\"") == "A=1\r\n\nB=2\n"

  // A CR alone isn't a line end, and a statement's own lines aren't above it.
  expect for_docker("A=1\nB=\"2\"\r") == "A=1\nB=2\n"
  expect rewritten("#\r\nB=x\\\ny", shell, [docker]) == "#\r\nB=xy\r\n"
}

test "a statement that's continued past the end of the file has its own line end" {
  continuing = Dialect { ..shell, carriage_returns: :before_lf }
  expect rewritten("#\nA=x\\\r\n", continuing, [docker]) == "#\nA=x\r\n"
  expect rewritten("#\r\nA=x\\\n", continuing, [docker]) == "#\r\nA=x\n"
}

test "a change ends in LF if a target would keep the CR" {
  targets = [python_dotenv, shell]
  expect rewritten("A = 1\r\n\r\nB = $\{A\}\r\nC = 3 # c\r\n", python_dotenv, targets)
    == "A=1\n\nB=$\{A\}\nC=3 # c\r\n"
  expect rewritten("A='a\r\nb' # c\r\n", python_dotenv, targets) == "A='a\nb' # c\n"
  expect rewritten("A=1 # c\r\n", python_dotenv, [docker, shell]) == "# c\nA=1\n"
}

test "a change ends in LF if a target has no room for the CR" {
  short = Dialect { ..docker, max_line_size: 4 }
  expect rewritten("A='1'\r\nB='12'\r\n #12\r\n #123\r\n", python_dotenv, [short])
    == "A=1\r\nB=12\n#12\r\n#123\n"
}

test "a comment moves above to make room for the CR" {
  short = Dialect { ..python_dotenv, max_line_size: 6 }
  expect rewritten("A = 1 #c\nB = 2 #d\r\n", python_dotenv, [short]) == "A=1 #c\n#d\r\nB=2\r\n"
}

test "a CR that the source keeps stays in the value" {
  expect rewritten("A=1\r\n", shell, [python_dotenv]) == "A=\"1\\r\"\r\n"
}

test "a rival's spelling keeps its CR LF, and the report doesn't show it" {
  text = "PORT=80\r\nREGION=\"eu\" # r\r\n"
  comparison = compare(text, [docker, python_dotenv])
  [disagreement] = comparison.disagreements else panic("there's one")
  rival = disagreement.rivals[1]
  expect disagreement.line == 2 and rival.spelling == "# r\r\nREGION=eu\r\n"

  mended = "PORT=80\r\n# r\r\nREGION=eu\r\n"
  expect disagreement.mend(text, rival) == mended
  expect compare(mended, [docker, python_dotenv]).is_clean()
  expect comparison.report() == """
    line 2: REGION="eu" # r<CR>
      docker: REGION is «"eu" # r»
        no spelling was found for all
      python-dotenv: REGION is «eu»
        for all, write: # r
          and below it: REGION=eu
    portable: PORT
    """
}

test "a spelling with no file ends in LF" {
  expect envfiles.spell("REGION", "eu", [docker, python_dotenv]) == "REGION=eu\n"
}

test "a spelling goes by its statement's last line, or else the line above" {
  dialects = [python_dotenv, Dialect { ..python_dotenv, allows_export: false }]
  expect spellings("export A='a\nb' # c\r\n", dialects)[0] == "A='a\r\nb' # c\r\n"
  expect spellings("export A='a\r\nb'\n", dialects)[0] == "A='a\nb'\n"
  expect spellings("#\r\nexport A=1", dialects)[0] == "A=1\r\n"
  expect spellings("export A='a\r\nb'", dialects)[0] == "A='a\nb'\n"
}

test "a spelling ends in LF if a dialect would keep the CR, or has no room for it" {
  expect spellings("A=1\r\n", [python_dotenv, shell])[0] == "A=1\n"
  expect spellings("A=a b # c\r\n", [python_dotenv, shell])[0] == "A='a b' # c\r\n"

  // Docker's longest line has 65,535 bytes.
  value = "x".repeat(65_532)
  expect spellings("A='{value}'\r\n", [python_dotenv, docker])[0] == "A={value}\r\n"
  expect spellings("A='{value}x'\r\n", [python_dotenv, docker])[0] == "A={value}x\n"
}

test "a report still shows a CR that's part of a spelling's value" {
  plain = Dialect { name: "plain" }
  expect compare("A='1'\r\n", [shell, plain]).report().contains("for all, write: A=1<CR>\n")

  unexporting = Dialect { ..shell, allows_export: false }
  expect compare("export A='a\r\nb' # c\r\n", [shell, unexporting])
    .report()
    .contains("for all, write: A='a<CR>\n      and below it: b' # c\n")
  expect compare("export A=1\r # c\r\n", [shell, unexporting])
    .report()
    .contains("for all, write: A=1<CR> # c\n")
}

// Returns the first dialect's spelling for line 1, with the lines of the report that show it.
fn offered(text: Str, dialects: [Dialect]) -> (Text, List<Text>)? {
  comparison = compare(text, dialects)
  disagreement = try comparison.disagreements.first_where(each => each.line == 1)
  spelling = try disagreement.rivals[0].spelling
  report = comparison.report()
  (spelling, report.lines()[2..2 + spelling.count("\n")].map(line => "{line}"))
}

test "CR LF costs no short value its rewrite or spelling, and changes only their line ends" {
  set_time_limit(120s)
  targets: List<Dialect> = match each(0..4) {
    0 => [shell]
    1 => [docker]
    2 => [docker, shell]
    else => [Dialect { ..python_dotenv, allows_export: false }]
  }

  dialects = [python_dotenv] + targets
  comment = each("", " # c")
  for wrapper in Wrapper.all {
    for fragments in sequences(Fragment.all, 2) {
      line = "export A = {wrapper.around(joined(fragments) + ".")}{comment}"
      if outcome("{line}\n", python_dotenv, targets) is some((plain, [change]))
          and change.old_text == "{line}\n" {
        (text, changes) = outcome("{line}\r\n", python_dotenv, targets) else panic("it's lost")
        expect changes[0].kind == change.kind
        expect text == plain or text == plain.replace("\n", "\r\n")
      }

      if offered("{line}\n", dialects) is some((plain, shown)) {
        (spelling, lines) = offered("{line}\r\n", dialects) else panic("it's lost")
        expect lines == shown
        expect spelling == plain or spelling == plain.replace("\n", "\r\n")
      }
    }
  }
}
