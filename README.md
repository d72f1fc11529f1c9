# envfiles
A team often shares one file of `NAME=value` lines among a launcher script, a container tool and an application, and each of those reads it a little differently. To a shell, `REGION="eu-west"` means `eu-west`. To docker, the quotes are part of the value.

This Stet package reads such a file the way each of your programs does. It can **compare** their readings, to point out the lines that they'd understand differently and suggest spellings that they all read alike. If you know which program has the file right, it can also **rewrite** the whole file for the others. It never runs anything in the file, and never looks at your environment.

Add it to your project with `stet add PATH/TO/envfiles team/envfiles`.

## Compare a file
A *dialect* describes how one program reads a file. Give `compare` the text and the dialects that you care about.

```stet
import team/envfiles
import team/envfiles/presets { docker, python_dotenv, shell }

fn main() {
  text = "PORT=8080\nREGION=\"eu-west\"\n"
  comparison = envfiles.compare(text, [shell, docker, python_dotenv])
  Console.print(comparison.report())
}
```
```
line 2: REGION="eu-west"
  shell, python-dotenv: REGION is «eu-west»
    for all, write: REGION=eu-west
  docker: REGION is «"eu-west"»
    no spelling was found for all
portable: PORT
```

PORT is *portable*, since every dialect gives it the same value. Line 2 is a *disagreement*, and each way of understanding it is a *rival*. The file doesn't say which rival you meant, so each gets its own *spelling* if one can be found, and you choose. A comparison has these as its `portable` and `disagreements` fields, and `is_clean()` says whether every line is readable and read alike.

Some lines *spoil* the file. That's a line that makes a reader refuse the whole file, or one that's *unsupported* because its effect can't be worked out, such as a shell's `$(date)`, `~/bin` or `${A%x}`. While a file has such a line, nothing in it is portable, and the settings that otherwise agree are listed as `blocked`.

### Use a spelling
`mend` returns the text with a rival's spelling in place. A spelling can move the lines below it, so work from the last disagreement up. This program takes the shell's side each time.

```stet
import team/envfiles
import team/envfiles/presets { docker, shell }

fn main() {
  var text = "TIMEOUT=30 # seconds\nREGION=\"eu-west\"\n"
  comparison = envfiles.compare(text, [shell, docker])
  for disagreement in reverse comparison.disagreements {
    rival = disagreement.rivals.first_where(each => each.dialects.has("shell")) else continue
    if disagreement.mend(text, rival) is some(mended) { text = mended }
  }

  Console.print(text)
}
```
```
# seconds
TIMEOUT=30
REGION=eu-west
```

A spelling keeps the line's comment, and here moves it above, since docker would take it for part of the value. It keeps an `export` if every dialect allows one, and a Windows line end unless some dialect would misread that. `mend` returns none if the rival has no spelling, or if the text at that line has changed.

## Rewrite a file
Give `rewrite` the *source*, which is the dialect whose reading is right, and the *targets* that should get the same settings. The source needn't be one of the targets, so each reader can have its own file. References such as `$HOME` see only earlier lines and the variables that you pass.

```stet
import team/envfiles
import team/envfiles/presets { docker, python_dotenv, shell }

fn main() {
  text = "export APP=\"My Shop\" # name\nCACHE=$HOME/.cache\n"
  variables: envfiles.Variables = Map.of_pairs([("HOME", "/home/shop")])
  for target in [python_dotenv, docker] {
    rewrite = envfiles.rewrite(text, shell, [target], variables)
    Console.print(rewrite.report())
    if rewrite is :done(new_text, _) { Console.print(new_text) }
  }
}
```
```
line 2, CACHE: respelled
export APP="My Shop" # name
CACHE=${HOME}/.cache

line 1, APP: respelled
line 2, CACHE: flattened, so it no longer refers to HOME
# name
APP=My Shop
CACHE=/home/shop/.cache
```

The result is `:done(new_text, changes)`. A statement stays byte for byte if every target already reads it as the source does. Any other is listed as a `Change`, with its `line` in the old text, its `old_text`, its `new_text` and one of these kinds.

| Kind | What became of it |
|-|-|
| `respelled` | An assignment was written for the targets. It keeps its comment, `export` and line end as a spelling does, and its references as `${NAME}` or `${NAME:-default}`. |
| `flattened(names)` | Some target wouldn't have got the value from its references, so it's now a plain value. |
| `trimmed` | A blank line became an empty one, or a comment now starts at its `#`. |
| `commented_out` | Any other line that sets nothing, such as `export A`, now has `# ` in front. |

If some statement can't be rewritten, there's no text, and the result is `:obstructed(obstacles)`. Each `Obstacle` has its `line`, its `name` if it has one, and the first of these reasons that applies.

| Reason | What it means |
|-|-|
| `unreadable(reason)` | The source can't read it, even if it would skip it. This is the only kind that can cause other obstacles below it. |
| `unset_name(name)` | It would have to be flattened, but its value rests on a name that isn't set and has no default. Pass that name as a variable. |
| `no_spelling(targets)` | These targets have no spelling for its name and value, even alone. |
| `no_shared_spelling` | Each target has a spelling, but none suits them all. A file for each would serve. |
| `no_safe_form` | It can't stay and has no other safe form, as with a line that clears a name. |

## Other calls
| Call | What it does |
|-|-|
| `read(text, dialect)` | It returns one dialect's settings in order, and fails at the first line that it can't read. |
| `examine(text, dialect)` | It carries on past such lines, and returns a reading with its `settings()`, its `problems()` and the meaning of every line. |
| `spell(name, value, dialects)` | It returns an assignment that they all read as that value, or none. That has no `export` and no comment, and ends in LF. |

`compare`, `rewrite`, `read` and `examine` all take an optional Map of `variables`, and an optional `max_total_size`. References can double a value on every line, so pass that limit, in bytes, for a file that you don't trust. The call fails with `TooLarge` if the values come to more.

## Dialects
| Preset | The reader |
|-|-|
| `shell` | A POSIX shell that runs `set -a; . ./file` |
| `docker` | `docker run --env-file`, and not Compose |
| `python_dotenv` | `dotenv_values` in python-dotenv 1.2 |

To describe another reader, fill in a `Dialect`. dialects.stet explains every field.

```stet
import team/envfiles
import team/envfiles/dialects { Dialect, Quote, References, Style }

const launcher: Dialect = Dialect {
  name: "launcher",
  allows_export: true,
  spaces: :trimmed,
  trailing_comments: :after_space,
  quotes: [Quote { mark: :double, style: Style { expands: true }, is_multiline: true }],
  references: References { forms: :braced_or_bare },
}

fn main() {
  variables: envfiles.Variables = Map.of_pairs([("HOME", "/home/shop")])
  for setting in envfiles.read(`export CACHE = "$HOME/cache" # note`, launcher, variables) {
    Console.print("{setting.name} is {setting.value}")
  }
}
```
```
CACHE is /home/shop/cache
```

A reader can also have names of its own, which a dialect lists. Of the presets, only the shell has any.

| List | What's unsupported | The shell's |
|-|-|-|
| `reserved_names` | A line that assigns one or refers to one, whatever you pass | UID, EUID, PPID, GROUPS, RANDOM, SRANDOM, SECONDS, EPOCHSECONDS, EPOCHREALTIME, LINENO, OPTIND, IFS, SHLVL, SHELLOPTS, BASHOPTS, BASHPID |
| `supplied_names` | A reference to one, even with a default, unless an earlier line or your variables give it a value | PWD, PATH, HOSTNAME, SHELL, TERM, OSTYPE, HOSTTYPE, MACHTYPE |

## What's proved and what's only tested
The proofs hold for any text, dialects and variables. They're about this package's own reading of each line, with the variables that you passed. That this reading matches the real programs is only tested.

### Proved
- **You can trust "portable".** A setting is portable exactly when every dialect ends up with that value for it and no line spoils the file. If they agree but some line does spoil it, the setting is blocked.
- **No difference is missed or made up.** A line is a disagreement exactly when two dialects differ in what it sets or clears, or in whether they can read it. It's shown with its own text, and with what each dialect makes of it. A comparison is clean exactly when it has no such line, and no line that every dialect refuses.
- **A reference sees only earlier lines and your variables.**
- **You get each name once,** in the order that the file first sets it, with the last value that it was given. A name that ends up cleared is left out.
- **A line that can't be read is never passed over.** `examine` lists exactly those lines. `read` never succeeds if there's one, and a rewrite gives it as an obstacle. A rewrite that has no text always names an obstacle, and changes and obstacles come in line order.
- **A spelling stands for one whole statement,** and keeps its comment if all of that rival's dialects take it for one. None is offered for a line that some dialect takes as part of an earlier value, or for a name that one of them reserves.
- **Every call finishes without a panic,** unless memory runs out, or you give `compare` no dialects or `rewrite` no targets. The values that a reading sets never come to more than `max_total_size`.

### Checked on every call
It's proved that these two checks are never skipped, but not that a spelling or a rewrite is found whenever there is one.
- Before a spelling is offered, every dialect parses it, without the rest of the file, and has to find just that value.
- Before a rewritten text is returned, every target reads it back, and has to find just the source's settings, in order, with no problem. If one didn't, which would be a fault in this package, the call would fail with `FailedCheck`.

### Only tested
- **How lines are read** is tested against the dialects' descriptions. That covers quotes, escapes and comments, what references expand to, which lines are unsupported, and which names those may have set. It also covers that `TooLarge` never comes too early.
- **The presets** are compared with dash, `bash --posix`, the docker client and python-dotenv, where those are installed, on generated, mended and rewritten files. Files with an unsupported line aren't given to the real programs, apart from a fixed set that runs no command.
- **That a spelling works among the file's other lines** is tested by mending generated files. Each dialect gets the chosen value unless a later line sets or clears that name, and none that could use the file refuses it. It's also tested that a spelling is found for the presets whenever a short one exists.
- **The rest of a rewrite** is tested against its rules. A file that's already read alike comes back byte for byte, no comment is lost, nothing is flattened without your being told, and no flattened value rests on an unset name.
- **The details of what's written** are tested by examples and generated files. Those are where a comment goes, whether an `export` is kept, which line end new text gets, how a comparison's results are grouped and ordered, and the text of the reports.

## Known limits
**Secrets**
- A comparison's report has the file's values in it. A rewrite's report prints names and not values, but a piece of a secret can be taken for a name, as in `PW=hunter$ecretTail` or the lines of an unquoted key. Keep both reports out of logs if the file has secrets.
- A rival's spelling holds what its references expanded to. That may be a secret that you passed, or nothing for a name that you didn't. With no HOME, the shell's spelling for `CACHE="$HOME/cache"` is `CACHE=/cache`.
- A flattened value holds what its references expanded to as well, so a rewritten text and its changes may have your secrets in them.

**Mending and rewriting**
- `mend` only checks that the same text is still at that line. So it can replace the wrong one of two equal lines, unless you use it from the last up.
- A report doesn't show that a spelling needs LF, so use `mend` or the `spelling` field in a Windows file, and don't retype it. The shell takes a CR for part of the value, so a file that's mended or rewritten for it can have mixed line ends, and converting those to CR LF would break it.
- A rewrite holds for the variables that you passed. With others, the targets may differ from the source again. `export TOKEN` sets nothing, so it's commented out for docker, and the container doesn't get your TOKEN.
- The search for a spelling tries the usual quotes and escapes, and may miss an odd one. A quote that one line leaves open for a target can also make an obstacle of a later line, such as `# don't edit`, and the report only names the later one.
- A comment is only kept if the dialect takes it for one. Text that a reader merely ignores after a closing quote can be lost.

**What isn't followed**
- The names that a bad assignment may set are found as they're written, so bash's `$[N+=1]`, or a name that's split by a continued line, is missed. A command inside one, as in `A=1; unset B`, isn't followed, and nor is a here-document. So the values, spellings and blocked settings of a spoiled file are only what its other lines say.
- Any name that the shell's lists leave out, such as `BASH_VERSION`, is taken to be ordinary, and can be called portable. A value that you pass is taken on trust, so pass the PWD that the shell will really have.
- A dialect can't describe every reader. Outside a shell, `${PORT-80}` refers to the name `PORT-80`, and a default is plain text. A reader that lets the environment override the file, as python-dotenv's `load_dotenv` does by default, isn't modeled.

**Time and memory**
- A megabyte takes under a second to compare or rewrite if few lines are disputed. A megabyte of hard passwords has taken 18 to 31 seconds to compare.
- Each `mend` copies the whole text, so mending 50,000 lines can take about a minute. A rewrite does that job in about a second.
- `max_total_size` only limits the values. It limits neither the time that a call takes, nor the memory that obstacles take, each of which has its own copy of the name that it blames.

## Working on the package
NOTES.md has the rules that must always hold, and the fine points of comments, line ends, lone names and bad lines. demo/main.stet is a longer example.

| Files | What they do |
|-|-|
| dialects.stet, presets.stet | They describe readers. |
| reading.stet, internal/ | They parse a file and expand its references, for one dialect. |
| spelling.stet, layout.stet | They write one statement, for a comparison or a rewrite. |
| comparison.stet, mending.stet, safety.stet | They find the disagreements, and the spellings that can safely replace them. |
| rewriting.stet, judging.stet, place.stet | They rewrite a file, one statement at a time. |
| report.stet | It writes the reports. |
| tests/, test/ | The first has the tests, by subject. The second has scripts that time large files and run the real readers. |

Check a change with `stet prove --thorough`, and then `stet test --thorough --scripts`.
