# envfiles
A Stet package that reads a file of `NAME=value` lines the way each of your programs does, and points out the lines that they'd understand differently. For each one it gives the rival values and, where it can, a spelling that they all read alike. If you know which program has the file right, it can also rewrite the whole file for the others.

Add it with `stet add PATH/TO/envfiles team/envfiles`, and then:

```stet
import team/envfiles
import team/envfiles/presets { docker, python_dotenv, shell }

fn main() {
  text = "PORT=8080\nREGION=\"eu-west\"\n"
  comparison = envfiles.compare(text, [shell, docker, python_dotenv])
  Console.print(comparison.report())
}
```
```
line 2: REGION="eu-west"
  shell, python-dotenv: REGION is «eu-west»
    for all, write: REGION=eu-west
  docker: REGION is «"eu-west"»
    no spelling was found for all
portable: PORT
```
demo/main.stet is a longer example.

| Call | What it returns |
|-|-|
| `compare(text, dialects, variables)` | Each dialect's reading, the `portable` settings and the `disagreements`. `is_clean()` says whether every line is readable and read alike, and `report()` writes it out, values included. |
| `disagreement.mend(text, rival)` | The text with that rival's spelling in place of its `statement`. It's none if there's no spelling, or if that statement is no longer at its line. A spelling can move the lines below it, so to use several, start with the last. |
| `rewrite(text, source, targets, variables)` | A text in which every target finds the source's settings, with its changes, or else every obstacle. `report()` lists either, without values. |
| `read(text, dialect, variables)` | One dialect's settings, in order. It fails at the first line that it can't read. |
| `examine(text, dialect, variables)` | One dialect's reading, with its `settings()`, its `problems()` and the meaning of every line. |
| `spell(name, value, dialects)` | An assignment that they all read as that value, or none. It has no `export` and no comment, and ends in LF. |

`variables` is an optional Map, and is all that a reference sees besides earlier lines. References can double a value on every line, so pass `max_total_size` for a file that you don't trust.

A rival's spelling keeps its statement's `export` if every dialect allows one. It also keeps a trailing comment, if all of that rival's dialects take it for one. So for the shell and python-dotenv, `export B=two words # note` becomes `export B='two words' # note`. Where a comment beside the value would change it for some dialect, as it does for docker, the spelling has it on a line above. If neither place is safe, there's no spelling.

## Rewriting a file
The source is the dialect whose reading is right. It needn't be one of the targets, so each reader can have its own file.

```stet
import team/envfiles
import team/envfiles/presets { docker, python_dotenv, shell }

fn main() {
  text = "export APP=\"My Shop\" # name\nCACHE=$HOME/.cache\n"
  variables: envfiles.Variables = Map.of_pairs([("HOME", "/home/shop")])
  for target in [python_dotenv, docker] {
    rewrite = envfiles.rewrite(text, shell, [target], variables)
    Console.print(rewrite.report())
    if rewrite is :done(new_text, _) { Console.print(new_text) }
  }
}
```
```
line 2, CACHE: respelled
export APP="My Shop" # name
CACHE=${HOME}/.cache

line 1, APP: respelled
line 2, CACHE: flattened, so it no longer refers to HOME
# name
APP=My Shop
CACHE=/home/shop/.cache
```

**A rewrite holds for the variables that you passed.** With others, the targets may differ from the source again. A flattened value holds what its references expanded to, so the new text and its changes may have your secrets in them.

A statement stays, byte for byte, if every target reads it as the source does, below the new text so far. Otherwise it's a `Change`, with its `line` in the old text, its `old_text`, its `new_text` and one of these kinds.

| Kind | What became of it |
|-|-|
| `respelled` | An assignment was spelled for the targets. It keeps its `export` and comment as a spelling does, and its references as `${NAME}` or `${NAME:-default}`. A lone name that inherits counts as a reference to itself. |
| `flattened(names)` | The same, but some target wouldn't have got the value from its references, so it's now a plain value. So is a lone name below an assignment to that name, as in docker's `LOG=info` and then `LOG`, since a reference would see that line and not your environment. |
| `trimmed` | A blank line became an empty one, or a comment now starts at its `#` and has no CR before its line end. |
| `commented_out` | Any other line that sets nothing, such as `export A`, has `# ` in front. |

If some statement can't be rewritten, the result is `:obstructed(obstacles)`, and there's no text. Each `Obstacle` has its `line`, its `name` if it has one, and the first of these reasons that applies. Only the first kind can cause others below it.

| Reason | What it means |
|-|-|
| `unreadable(reason)` | The source can't read it, even if it would skip it. |
| `unset_name(name)` | It would have to be flattened, and rests on a name that isn't set, with no default. That may be by way of earlier lines, as in `DATA=$HOME/data` and then `LOG=${LOG_DIR:-$DATA/log}`. Pass that name. |
| `no_spelling(targets)` | These targets have no spelling for its name and value, even alone. |
| `no_shared_spelling` | Each target has a spelling, but none suits them all. A file for each would serve. |
| `no_safe_form` | It can't stay and has no other safe form, as with a line that clears a name. |

## How new lines end
A change in a rewrite, or a rival's spelling, ends as the last line of the statement that it replaces did, in CR LF or LF. So does each of its lines. A last statement with no line end takes that of the line above it, or LF if there's none. A comparison's report shows a spelling's lines without their line ends.

**Where a reader would misread CR LF, that statement's new lines all end in LF.** The shell takes the CR after `A=1` for part of the value, so a Windows file that's rewritten or mended for it can still have mixed line ends, and converting those to CR LF would break it. A line that has no room for the CR within a reader's limit gets LF too.

## Dialects
| Preset | The reader |
|-|-|
| `shell` | A POSIX shell that runs `set -a; . ./file`. It has names of its own, which are listed below |
| `docker` | `docker run --env-file`, and not Compose |
| `python_dotenv` | `dotenv_values` in python-dotenv 1.2 |

To describe another, fill in a `Dialect`. dialects.stet explains every field.

```stet
import team/envfiles
import team/envfiles/dialects { Dialect, Quote, References, Style }

const launcher: Dialect = Dialect {
  name: "launcher",
  allows_export: true,
  spaces: :trimmed,
  trailing_comments: :after_space,
  quotes: [Quote { mark: :double, style: Style { expands: true }, is_multiline: true }],
  references: References { forms: :braced_or_bare },
}

fn main() {
  variables: envfiles.Variables = Map.of_pairs([("HOME", "/home/shop")])
  for setting in envfiles.read(`export CACHE = "$HOME/cache" # note`, launcher, variables) {
    Console.print("{setting.name} is {setting.value}")  // CACHE is /home/shop/cache
  }
}
```

Nothing is ever run. A line whose effect can't be worked out, such as a shell's `$(date)`, `~/bin` or `${A%x}`, is reported as unsupported, and a reference to a name that it may have set gets no value. While a file has such a line, or one that makes a reader refuse it all, nothing in it is portable, and the settings that otherwise agree are listed as `blocked`.

A bad assignment is taken to have set its own name, any other that's written before an `=` in it, the NAME of any `${NAME:=` in it, and every name that's written after a `$((` in it. That's the limit: a command inside it, as in `A=1; unset B`, isn't followed, and nor is a here-document. So `blocked`, and the values that are shown for a spoiled file, are only what its other lines say.

### A reader's own names
A dialect can list two kinds of names, which are matched exactly. A name in both is reserved. Of the presets, only the shell has any.

| List | What's unsupported | The shell's |
|-|-|-|
| `reserved_names` | A line that assigns one or refers to one, whatever you pass | UID, EUID, PPID, GROUPS, RANDOM, SRANDOM, SECONDS, EPOCHSECONDS, EPOCHREALTIME, LINENO, OPTIND, IFS, SHLVL, SHELLOPTS, BASHOPTS, BASHPID |
| `supplied_names` | A reference to one, even with a default, unless an earlier line or your `variables` give it a value | PWD, PATH, HOSTNAME, SHELL, TERM, OSTYPE, HOSTTYPE, MACHTYPE |

Such a line's reason is `reserved_name` or `supplied_name`, and `reason.is_unsupported()` covers those too. A reference inside a default that isn't used doesn't count, and nor does a line with no `=`, such as `export UID`.

These lists are the limit: any other name, such as `BASH_VERSION`, is taken to be ordinary. A value that you pass is taken on trust, so pass the PWD that the shell will really have.

## What's proved
These hold for any text, dialects and variables.
- Every call finishes, and none panics, unless memory runs out or you give `compare` no dialects or `rewrite` no targets.
- If you pass `max_total_size`, the values that a reading's lines set come to at most that many bytes. Otherwise there's no limit.
- No spelling is offered for a name that one of the dialects reserves.
- Every dialect finds the same number of lines. Reading can't reach the environment, or anything else outside.

The rest are about this package's own reading of each line, with the variables that you passed. How it parses a line and expands its references is only tested, so the real programs may still differ. Below, a line *spoils* the file if it's unsupported, or if it makes a reader refuse the whole file.

**Reading**
- A reference sees only earlier lines and your variables.
- A reading has each name once, in the order that the file first sets it, with the last value that it was given. A name that ends up cleared is left out.
- A reading's problems are exactly the lines that its dialect refuses. `read` never succeeds if there's such a line, and never blames any other.

**Comparing**
- A setting is portable exactly when every dialect ends up with that value for it, and no line spoils the file for any of them. It's blocked exactly when they all have that value, and some line does spoil it.
- A line is listed as a disagreement exactly when two dialects differ in what it sets or clears, or in whether they can read it. It's shown with its own text, and each dialect is named in a rival that has its meaning.
- A line is listed as unreadable exactly when every dialect refuses it.
- A comparison is clean exactly when it has no disagreement and no unreadable line. Then no dialect refuses any line, and every setting that any of them has is portable.

**Spelling and rewriting**
- No spelling is offered for a line that some dialect takes as part of an earlier value.
- A rival's spelling stands for one whole statement. If that rival's dialects end the statement at different lines, it stands for the shortest.
- A rival's spelling keeps the statement's trailing comment, if all of that rival's dialects take it for a comment. Otherwise the comment can be lost.
- If the source can't read some line, a rewrite gives no text, and that line is an obstacle with the source's reason.
- Changes and obstacles come in line order, with at most one for a line. A rewrite with no text has at least one obstacle.

**Checked on every call.** It's proved that these two checks are never skipped, but not that a spelling or a rewrite is found whenever there is one.
- Before a spelling is offered, every dialect parses it by itself, without the rest of the file. So one from `spell` is proved to set just that value when it's read alone, whatever the variables are.
- Before a rewritten text is returned, every target reads it back. So each is proved to read it without a problem, and to get just the source's settings, in order. If this check ever failed, which would be a fault in this package, the call would fail with `FailedCheck`.

## What's only tested
- That the parser follows a dialect's description, and that the presets match the real programs. test/real_readers.py compares them with dash, `bash --posix`, the docker client and python-dotenv, where those are installed, on generated files and on those files once mended or rewritten. It compares values, refusals, the lines that python-dotenv skips, and the order, except for the shell. A file with an unsupported line is only checked for having one of the known hard forms, except that the shells get a fixed set whose expansions assign names, to check the values that are shown below those. A shell may accept a spoiled file that has some other command in it.
- That a spelling works among the file's other lines, and that `mend` puts it there and never over other lines. In the mended file, each dialect ends up with the chosen value unless a later line sets or clears that name, and none that could use the file refuses it. The statements outside the disputed value stay as they were, though their references see the new value.
- The rest of a rewrite: that a file which is already read cleanly and alike comes back byte for byte, which statements stay, what the others become, which obstacle each gets, and that the check never fails. It's proved that respelling one assignment keeps the comment that was found for it, and that a value which it reports as flattened names all of its references. That a whole rewrite loses no comment, flattens nothing without saying so, not even a lone name, and flattens no value that rests on an unset name, is only tested.
- Which line end new text gets, and that CR LF never costs a file its rewrite or a rival its spelling. It's proved that the last step of writing an assignment, which adds its comment and line end, tries LF before it gives up.
- That `TooLarge` only comes once the values pass the limit.
- Where a comment starts and ends, whether it goes beside the value or above, and that a spelling keeps its `export`.
- Which lines are refused for a character that a dialect lists as `unsupported`, and so that nothing portable or newly written has one there.
- Which lines are refused for a reader's own name, and that no value rests on one.
- The values that references expand to, and which names an unreadable line may have set.
- The order of the portable settings and of the disagreements, and that a dialect is in only one rival.
- That a spelling is found when a short one exists for the presets. The search tries the usual quotes and escapes, and may miss an odd one.
- The reports' text, that a rewrite's has no values, and speed. A file of a megabyte takes under a second to compare or rewrite if few lines are disputed, and up to about 15 seconds if every line needs a hard spelling.
