// A value isn't flattened if it rests on a name that isn't set.

import envfiles { Obstacle }
import envfiles/presets { docker, python_dotenv, shell }
import ./helpers { file, obstacles, rewritten, variables }

test "a value isn't flattened by way of an earlier line's unset name" {
  text = file(["DATA=$HOME/data", `LOG=${LOG_DIR:-$DATA/log}`])
  expect obstacles(text, shell, [python_dotenv])
    == [Obstacle { line: 2, name: "LOG", reason: :unset_name("HOME") }]
  expect rewritten(text, shell, [python_dotenv], variables([("HOME", "/h")]))
    == file([`DATA=${HOME}/data`, "LOG=/h/data/log"])
  expect obstacles(text, shell, [docker])
    == [Obstacle { line: 1, name: "DATA", reason: :unset_name("HOME") }]
}

test "an earlier line doesn't count in a default that isn't used" {
  text = file(["DATA=$HOME/data", `LOG=${LOG_DIR:-${DATA}/log}`])
  expect rewritten(text, shell, [python_dotenv], variables([("LOG_DIR", "/l")]))
    == file([`DATA=${HOME}/data`, "LOG=/l"])
}

test "a chain of lines is followed, through the latest that sets each name" {
  (a, b, c) = (`A=${HOME}`, `B=${A}/b`, `C=${Z:-$B}`)
  expect obstacles(file([a, b, c]), shell, [python_dotenv])
    == [Obstacle { line: 3, name: "C", reason: :unset_name("HOME") }]
  expect rewritten(file([a, b, "B=/b", c]), shell, [python_dotenv]) == file([a, b, "B=/b", "C=/b"])

  with_default = `A=${HOME:-/h}`
  expect rewritten(file([with_default, b, c]), shell, [python_dotenv])
    == file([with_default, b, "C=/h/b"])
}
