// Rewrites files of about a megabyte, in shapes where reading the new text again for each statement
// would take hours.

import envfiles { Dialect }
import envfiles/presets { docker, python_dotenv, shell }
import ../tests/samples { lenient, numbered }

fn check(title: Str, text: Str, source: Dialect, targets: [Dialect], changes: Int, obstacles: Int) {
  start = Clock.monotonic()
  rewrite = envfiles.rewrite(text, source, targets)
  report = rewrite.report()
  Console.print("{title}: {text.size} bytes in {Clock.monotonic() - start}, report {report.size}")
  found = match rewrite {
    :done(_, made) => (made.size, 0)
    :obstructed(met) => (0, met.size)
  }

  if found != (changes, obstacles) { panic("{title}: got {found}") }
}

fn main() {
  all = [shell, docker, python_dotenv]
  both = [shell, python_dotenv]
  check("plain lines", numbered("some/value"), shell, all, 0, 0)
  check("quotes and comments", numbered(`"value" #a`), shell, all, 50_000, 0)
  check("kept references", "A=1\n" + numbered(`"$A b"`), shell, both, 50_000, 0)
  check("flattened references", "A=1\n" + numbered(`"$A/b"`), shell, all, 50_000, 0)
  check("no spelling", "A=1\n" + numbered(`"$A's \$5"`), shell, all, 0, 50_000)

  windows = numbered("'value' #a\r")
  check("CR LF", windows, python_dotenv, [docker], 50_000, 0)
  check("CR LF that the shell would keep", windows, python_dotenv, all, 50_000, 0)

  references = "A=1\nB=\"{"$A/".repeat(330_000)}\"\n"
  check("many references", references, shell, both, 1, 0)
  check("too long for docker", references, shell, [docker], 0, 1)
  check(
    "many names",
    "A={numbered("").replace("NAME", "$N").replace("=\n", "/")}",
    shell,
    both,
    1,
    0,
  )
  check("deep defaults", "A={`${A:-`.repeat(200_000)}{"\}".repeat(200_000)}\n", shell, all, 1, 0)

  // Only the shell takes these for references to the long value.
  long = "x".repeat(500_000)
  plain = Dialect { ..docker, max_line_size: none }
  check("false references", "A={long}\n" + numbered("$A"), plain, [shell], 50_000, 0)

  // Every line rests on the first one's unset name, which mustn't be sought or copied for each.
  chain = List.filled_by(50_000, i => "N{i + 1}=$N{i}\n").join("")
  check("a chain", "N0=${long}\n{chain}A=$\{Z:-$N50000\}\n", shell, both, 0, 1)

  // Each later mark could close the first line's quote, but doesn't.
  check("an open quote", "A=\"{long}\n{numbered(`\"`)}\r\n", plain, [lenient], 1, 0)
}
