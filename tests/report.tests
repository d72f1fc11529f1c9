// A comparison's report. A rewrite's is tested in rewriting.tests.

import envfiles { compare }
import envfiles/presets { docker, python_dotenv, shell }

test "a report shows what can't be seen" {
  expect compare("A=1\r\nB=2\u{a0}\nC=3\n", [shell, python_dotenv]).report() == """
    line 1: A=1<CR>
      shell: A is «1<CR>»
        no spelling was found for all
      python-dotenv: A is «1»
        for all, write: A=1
    line 2: B=2<U+00A0>
      shell: B is «2<U+00A0>»
        for all, write: B='2<U+00A0>'
      python-dotenv: B is «2»
        for all, write: B=2
    portable: C
    """
}

test "a report shows a multi-line spelling" {
  expect compare(`A="1\n2"`, [python_dotenv, shell]).report() == """
    line 1: A="1\\n2"
      python-dotenv: A is «1<LF>2»
        for all, write: A='1
          and below it: 2'
      shell: A is «1\\n2»
        for all, write: A='1\\n2'
    portable: (none)
    """
}

test "a report shows a spelling's export and comment" {
  expect compare("export A= #x", [shell, python_dotenv]).report() == """
    line 1: export A= #x
      shell: A is «»
        for all, write: #x
          and below it: export A=
      python-dotenv: A is «#x»
        for all, write: export A=#x
    portable: (none)
    """
}

test "a report says who can't use the file" {
  expect compare("A=1\nexport B=2\n=3\n", [docker, python_dotenv]).report() == """
    line 2: export B=2
      docker: an export prefix isn't allowed
      python-dotenv: B is «2»
        for all, write: B=2
    line 3 can't be read in any dialect
      docker: the line doesn't start with a valid name and =
      python-dotenv: the line doesn't start with a valid name and =
    nothing is portable until the file is mended for docker
    otherwise read alike: A
    """
}

test "a report says which lines a spelling replaces, if there are several" {
  expect compare("A=\"x\\\ny\"\nC=3\n", [shell, python_dotenv]).report() == """
    line 1: A="x\\
      shell: A is «xy»
        for all, write: A=xy
        in place of lines 1 to 2
      python-dotenv: A is «x\\<LF>y»
        for all, write: A='x\\
          and below it: y'
        in place of lines 1 to 2
    portable: C
    """
}

test "a report tells apart the ways that a line can set nothing" {
  expect compare("A=x\\\nB\nC\t\n", [shell, docker, python_dotenv]).report() == """
    line 1: A=x\\
      shell: A is «xB»
        for all, write: A=xB
        in place of lines 1 to 2
      docker, python-dotenv: A is «x\\»
        no spelling was found for all
    line 2: B
      shell: part of the value on line 1
      docker: sets nothing
      python-dotenv: B is cleared
    line 3: C<TAB>
      shell: the name has no = after it
      docker: the line doesn't start with a valid name and =
      python-dotenv: C is cleared
    nothing is portable until the file is mended for shell, docker
    otherwise read alike: (none)
    """
}

test "a report shows the invisible character that spoils a name" {
  (c, shown) = each(
    ('\u{ad}', "<U+00AD>"),
    ('\u{200b}', "<U+200B>"),
    ('\u{200c}', "<U+200C>"),
    ('\u{200d}', "<U+200D>"),
    ('\u{2060}', "<U+2060>"),
    ('\u{feff}', "<U+FEFF>"),
    ('\u{e0041}', "<U+E0041>"),
  )
  expect compare("PORT{c}=80", [shell, docker]).report().starts_with("line 1: PORT{shown}=80\n")
}
