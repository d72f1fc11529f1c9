// Lines that have a name and no =.

import envfiles { Dialect, Problem }
import envfiles/presets { python_dotenv }
import ./helpers { file, kinds, rewritten, shown, variables }

const launcher = Dialect { name: "launcher", lone_name: :inherits, trailing_comments: :after_space }

test "a lone name can have a comment where spaces are kept" {
  text = file(["PORT=80 # web", "TOKEN # from CI"])
  given = variables([("TOKEN", "t")])
  expect shown(text, launcher, given) == "PORT=<80> TOKEN=<t>"
  expect rewritten(text, launcher, [python_dotenv], given)
    == file(["PORT=80 # web", `TOKEN=${TOKEN} # from CI`])
  expect kinds(text, launcher, [python_dotenv], given) == [(2, :respelled)]
  expect shown("export TOKEN # c\n", Dialect { ..launcher, allows_export: true }, given)
    == "TOKEN=<t>"
}

test "nothing else can follow a name and a space there" {
  expect shown(each("TOKEN =1\n", "TOKEN \n"), launcher, variables([
    ("TOKEN", "t"),
  ])) fails Problem { line: 1, reason: :bad_name }
}
