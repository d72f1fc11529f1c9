// The characters that a dialect lists as unsupported.

import envfiles { Dialect, Setting, compare, spell }
import envfiles/dialects { Quote, Style }
import envfiles/presets { python_dotenv }
import ./helpers { file, rewritten, test_limit, variables }

// This reader expands ${NAME}, and runs $(...).
const ours = Dialect {
  name: "ours",
  unquoted: Style { expands: true, unsupported: ['$', '%'] },
  quotes: [Quote { mark: :single }],
}

test "a listed character is unsupported where references expand" {
  (line, blamed) = each(("NOW=$(date)", '$'), ("DIR=$HOME/x", '$'), (`B=${FILE%.txt}`, '%'))
  comparison = compare(file([line]), [ours, python_dotenv], max_total_size: test_limit)
  expect comparison.disagreements.map(each => each.line) == [1]
  expect comparison.readings[0].lines[0] == :refused(:unsupported(blamed))
  expect comparison.portable == []
}

test "a reference's own marks are supported, and so is a quote that doesn't list them" {
  text = file([`DIR=${HOME}/x`, "C='5$ 5%'"])
  comparison = compare(text, [ours, python_dotenv], variables([("HOME", "/h")]), test_limit)
  expect comparison.is_clean()
  expect comparison.portable
    == [Setting { name: "DIR", value: "/h/x" }, Setting { name: "C", value: "5$ 5%" }]
}

test "a password that the reader would run is quoted" {
  expect spell("PW", "x$(id)", [ours, python_dotenv]) == "PW='x$(id)'\n"
  expect rewritten("PW=\"x$(id)\"\n", python_dotenv, [ours]) == "PW='x$(id)'\n"
}
