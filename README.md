# envfiles
A Stet package that reads a file of `NAME=value` lines the way each of your programs does, and points out the lines that they'd understand differently. For each one it gives the rival values and, where it can, a spelling that they all read alike.

Add it with `stet add PATH/TO/envfiles team/envfiles`, and then:

```stet
import team/envfiles
import team/envfiles/presets { docker, python_dotenv, shell }

fn main() {
  text = "PORT=8080\nREGION=\"eu-west\"\n"
  comparison = envfiles.compare(text, [shell, docker, python_dotenv])
  Console.print(comparison.report())
}
```
```
line 2: REGION="eu-west"
  shell, python-dotenv: REGION is «eu-west»
    for all, write: REGION=eu-west
  docker: REGION is «"eu-west"»
    no spelling was found for all
portable: PORT
```
demo/main.stet is a longer example.

| Call | What it returns |
|-|-|
| `compare(text, dialects, variables)` | Each dialect's reading, the `portable` settings and the `disagreements`. `is_clean()` says whether every line is readable and read alike, and `report()` writes it out, values included. |
| `read(text, dialect, variables)` | One dialect's settings, in order. It fails at the first line that it can't read. |
| `examine(text, dialect, variables)` | One dialect's reading, with its `settings()`, its `problems()` and the meaning of every line. |
| `spell(name, value, dialects)` | An assignment that they all read as that value, or none. |

`variables` is an optional Map, and is all that a reference sees besides earlier lines. References can double a value on every line, so pass `max_total_size` for a file that you don't trust.

## Dialects
| Preset | The reader |
|-|-|
| `shell` | A POSIX shell that runs `set -a; . ./file` |
| `docker` | `docker run --env-file`, and not Compose |
| `python_dotenv` | `dotenv_values` in python-dotenv 1.2 |

To describe another, fill in a `Dialect`. dialects.stet explains every field.

```stet
import team/envfiles
import team/envfiles/dialects { Dialect, Quote, References, Style }

const launcher: Dialect = Dialect {
  name: "launcher",
  allows_export: true,
  spaces: :trimmed,
  trailing_comments: :after_space,
  quotes: [Quote { mark: :double, style: Style { expands: true }, is_multiline: true }],
  references: References { forms: :braced_or_bare },
}

fn main() {
  variables: envfiles.Variables = Map.of_pairs([("HOME", "/home/shop")])
  for setting in envfiles.read(`export CACHE = "$HOME/cache" # note`, launcher, variables) {
    Console.print("{setting.name} is {setting.value}")  // CACHE is /home/shop/cache
  }
}
```

Nothing is ever run or guessed at. A line whose effect can't be worked out, such as a shell's `$(date)`, `~/bin` or `${A%x}`, is reported as unsupported. While a file has such a line, or one that makes a reader refuse it all, nothing in it is portable, and the settings that otherwise agree are listed as `blocked`.

## What's proved
These hold for any text, dialects and variables, of every call that returns. They take the parser's word for what each line says.
- A setting is portable exactly when every dialect ends up with that value for it, and no line spoils the file for any of them.
- A line is listed as a disagreement exactly when two dialects differ in what it sets or clears, or in whether they can read it.
- A line's meaning is worked out from its own statement, the earlier lines and your variables alone. Reading can't reach the environment, or anything else outside.
- A reading has each name once, with the last value that it was given. Every refused line is among its problems, and `read` never succeeds past one.

**Checked on every call:** a spelling is parsed in every dialect before it's offered. It's proved that none skips this check, and that one from `spell`, read by itself, sets just that value, whatever the variables are.

## What's only tested
- That the parser follows a dialect's description, and that the presets match the real programs. test/real_readers.py compares them with dash, the docker client and python-dotenv on generated files, leaving out those that the preset calls spoiled.
- The order of the settings, and the values that references expand to.
- That the rivals cover every dialect, and that a spelling still works among the file's other lines.
- That a spelling is found when a short one exists for the presets. The search tries the usual quotes and escapes, and may miss an odd one.
- The report's text, and speed. A file of a megabyte takes from a tenth of a second to a few seconds to compare.
