// Compares files of about a megabyte, in shapes that a careless parser would take hours over.

import envfiles { Dialect }
import envfiles/presets { docker, python_dotenv, shell }
import ../tests/samples { lenient, numbered }

fn check(title: Str, text: Str, dialects: [Dialect], disagreements: Int, portable: Int) {
  start = Clock.monotonic()
  comparison = envfiles.compare(text, dialects)
  report = comparison.report()
  Console.print("{title}: {text.size} bytes in {Clock.monotonic() - start}, report {report.size}")
  found = (comparison.disagreements.size, comparison.portable.size)
  if found != (disagreements, portable) { panic("{title}: got {found}") }
}

fn main() {
  all = [shell, docker, python_dotenv]
  check("plain lines", numbered("some/value"), all, 0, 50_000)
  check("quoted lines", numbered(`"value"`), all, 50_000, 0)
  check("no spelling", numbered(`"it's $5"`), all, 50_000, 0)
  check("comments", numbered(" #a-note"), [shell, python_dotenv], 50_000, 0)
  check("own names", numbered(`${PWD}/a`), [shell, python_dotenv], 50_000, 0)
  check("shields", "A=1\n" + numbered(`${A:-$UID}\n`), [shell, python_dotenv], 50_000, 1)
  check("one long value", "A=\"{"a b\n".repeat(250_000)}\"\n", [shell, python_dotenv], 0, 1)
  check("long statements", numbered("\"a\\\nb\""), [shell, python_dotenv], 50_000, 0)
  check("overlapping values", numbered("x'\nB='"), [shell, python_dotenv], 100_000, 0)
  check("open references", "A={`${A:-`.repeat(200_000)}\n", all, 1, 0)
  check("deep defaults", "A={`${A:-`.repeat(200_000)}{"\}".repeat(200_000)}\n", all, 1, 0)
  check("assigned defaults", "A={`${A:=`.repeat(200_000)}\n", all, 1, 0)
  check("arithmetic", "A={"$((N+".repeat(200_000)}\n", all, 1, 0)

  windows = numbered("'value' #a\r")
  check("CR LF", windows, [docker, python_dotenv], 50_000, 0)
  check("CR LF that the shell would keep", windows, all, 50_000, 0)

  // Each mark opens a quote, which every later mark fails to close.
  joining = Dialect { ..lenient, name: "joining", after_quote: :joined }
  check("open quotes", numbered(`\"\"\"\"\"`), [joining, docker], 0, 50_000)
}
