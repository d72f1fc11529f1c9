// How names, spaces, comments and line ends are read, and which lines are refused.

import envfiles { Dialect, Problem }
import envfiles/dialects
import envfiles/presets { docker, python_dotenv }
import ./helpers { plain, sets, shown }

const trimming = Dialect { ..plain, spaces: :trimmed }

test "a name keeps its first place and takes its last value" {
  expect shown("B=1\nA=2\nB=3\n", plain) == "B=<3> A=<2>"
}

test "blank lines and comments set nothing" {
  expect shown("", plain) == ""
  expect shown("\n \t\n  # A=1\n  B=x=y", plain) == "B=<x=y>"
}

test "names" {
  expect shown("_a1=x", plain) == "_a1=<x>"
  expect shown("{each("1a", "a.b", "é", "", "a b")}=x", plain) fails Problem {
    line: 1,
    reason: :bad_name,
  }

  expect shown("1a.é#=x", docker) == "1a.é#=<x>"
}

test "docker skips any space before a name, and only refuses a space or a tab inside one" {
  expect shown("\u{a0} \x0cA\u{a0}B=1\nexport\u{a0}C=2", docker) == "A\u{a0}B=<1> export\u{a0}C=<2>"
  expect shown("A{each(" ", "\t")}B=1", docker) fails Problem { line: 1, reason: :bad_name }
}

test "export prefixes" {
  exporting = Dialect { ..plain, allows_export: true }
  expect shown("export \tA=1\nexport A\nexport=2\nexports=3", exporting)
    == "A=<1> export=<2> exports=<3>"
  expect shown("A=1\nexport B=2", docker) fails Problem { line: 2, reason: :export_prefix }
}

test "spaces" {
  expect shown("A= a b ", plain) == "A=< a b >"
  expect shown("A =1", plain) fails Problem { reason: :bad_name, .. }
  expect shown("A = a b \nB= \nC=1", trimming) == "A=<a b> B=<> C=<1>"

  strict = Dialect { ..plain, spaces: :end_value }
  expect shown("A=a \nB= ", strict) == "A=<a> B=<>"
  expect shown(each("A=a b", "A =a", "A= a"), strict) fails Problem { reason: :misplaced_space, .. }
}

test "trailing comments" {
  text = "A=a#b\nB=a  #b\nC= #b\nD=#b"
  expect shown(text, trimming) == "A=<a#b> B=<a  #b> C=<#b> D=<#b>"
  expect shown(text, Dialect { ..trimming, trailing_comments: :after_space })
    == "A=<a#b> B=<a> C=<> D=<#b>"
  expect shown(text, Dialect { ..trimming, trailing_comments: :after_value })
    == "A=<a#b> B=<a> C=<#b> D=<#b>"
  expect shown(text, Dialect { ..trimming, trailing_comments: :anywhere })
    == "A=<a> B=<a> C=<> D=<>"
}

test "files that were saved on Windows" {
  expect shown("A=1\r\nB=2\r", plain) == "A=<1\r> B=<2\r>"
  expect shown("\u{feff}A=1\r\nB=2\r3\r", docker) == "A=<1> B=<2\r3>"
  expect shown("\u{feff}A=1", plain) fails Problem { reason: :bad_name, .. }
}

test "a byte order mark is only skipped at the start of the file" {
  expect shown("A=1\n\u{feff}B=2", docker) == "A=<1> \u{feff}B=<2>"
}

test "a limit on lines covers each line of a value" {
  short = Dialect { ..python_dotenv, max_line_size: 5 }
  expect shown("A='12\n1234'", short) == "A=<12\n1234>"
  expect shown("A='12\n12345'", short) fails Problem { line: 1, reason: :too_long }
}

test "docker refuses a line of 64 KB" {
  longest = "A={"x".repeat(65_533)}"
  expect envfiles.examine("{longest}\nB=1", docker).is_usable()
  expect shown("B=1\n{longest}{each("x", "\r")}\n", docker) fails Problem {
    line: 2,
    reason: :too_long,
  }
}

test "a bad line spoils the file unless the dialect skips it" {
  bad_lines = each(dialects.BadLines.all)
  reading = envfiles.examine("A=1\n?\nB=2", Dialect { ..plain, bad_lines })
  expect reading.problems() == [Problem { line: 2, reason: :bad_name }]
  expect reading.get("B") == "2"
  expect reading.is_usable() == (bad_lines == :skipped)
}

test "a line whose effect is unknown always spoils the file" {
  lenient = Dialect { ..plain, bad_lines: :skipped, carriage_returns: :end_lines }
  expect not envfiles.examine(each("A=\0", "# note\rA=1"), lenient).is_usable()
  expect "{envfiles.examine("A=\0", lenient).problems()[0]}"
    == "line 1: can't tell what the reader does with <U+0000>"
}

test "every dialect numbers the lines alike" (text: Text, dialect: Dialect) {
  expect envfiles.examine(text, dialect).lines.size == text.count("\n") + 1
}

test "a # in a name doesn't drop the line, just because values can have comments" {
  lenient = Dialect { ..plain, names: :words, lone_name: :ignored, trailing_comments: :after_space }
  expect shown("LANG_C#=on #note", lenient) == "LANG_C#=<on>"
}

test "python-dotenv takes a # in a name for the start of a comment" {
  expect envfiles.examine("A#B=1", python_dotenv).lines == [:clears("A")]
}

test "any word is a name, whatever else the dialect says" (other: Dialect) {
  dialect = Dialect { ..other, names: :words, max_line_size: none, reserved_names: [] }
  for c in ("!\"#$%&'()*+,-./:;<>?@[\\]^_`\{|\}~").chars {
    name = "a{c}b"
    expect envfiles.examine("{name}=", dialect).lines == [sets(name, "")]
  }
}
