# Reviews

## 2027-01-08, at aafac18
I called the package from a throwaway program, and tried:
- The ticket's six cases that have a file, which all pass, and also an empty file, a file twice over,
  a file inside a value, private keys, passwords, Windows paths and megabyte files.
- 100,000 generated files under presets and random dialects, which gave 58,000 mends and 19,000
  rewrites. No rewrite failed its check, and no mend missed its value, changed a line above it or
  made a reader refuse the file. Comments were only lost with a dialect like that of gap 4.
- 80,000 generated files against dash, `bash --posix` and python-dotenv 1.2.2. They matched, but for
  15 where bash mishandles U+007F or U+0001 after a `\` or `$` in double quotes. I didn't run docker.

### Bug: a name that `${NAME:=default}` sets is taken to be unset
Compare this for `shell` and `python_dotenv`, with no variables.
```
URL=http://db:${PORT:=5432}
ADDR=db:${PORT}
```
- **The right answer:** line 2 is a disagreement, and the shell has no value for it, since "it refers
  to PORT, which an unreadable line may set". README.md says that a reference to a name that an
  unsupported line may have set gets no value, and that's the answer for `${PORT=5432}`. dash and
  bash give ADDR `db:5432`, and python-dotenv gives `db:`.
- **What it did:** it gives the shell `db:`, doesn't point out line 2 (rule 2 in NOTES.md), and reports
  "otherwise read alike: ADDR". With `ADDR=db:$PORT` it reports `shell: ADDR is «db:»` and offers
  `ADDR=db:`, so mending for the shell drops the port that the shell really had.
- `N=1`, `A=$((N+=1))`, `B=${N}` goes the same way: B is 1 for the package, and 2 for both shells.
- Line 1 is reported, so nothing is called portable and there's no rewrite.

### Gaps for the owner to decide
Each was seen. The documents allow for most of them, but they could hurt a user. The worst is first.
1. **A value can be flattened from a name that wasn't passed.** From the shell for python-dotenv,
   with no HOME, `ROOT=$HOME/app` and `LOG=${LOG_DIR:-$ROOT}/log` become `ROOT=${HOME}/app` and
   `LOG=/app/log`. The report says that LOG was flattened, but never mentions HOME. A comparison has
   no such check at all: for `CACHE="$HOME/cache"` it says "for all, write: CACHE=/cache".
2. **A rewrite's report can hold pieces of secrets,** though it's said to have no values. From the
   shell for docker, `PW=hunter$ecretTail` gives "ecretTail isn't set". From docker, a private key
   that spans lines has its lines of base64 printed as names. So has an unquoted one from
   python-dotenv.
3. **A mend can write a secret into the shared file,** and the report doesn't say that a reference was
   lost. With PW passed as `s3cret`, the shell's spelling for `URL="db://u:$PW@h"` is
   `URL=db://u:s3cret@h`, though `${PW}` would suit both it and python-dotenv. README.md only warns
   of this for a rewrite.
4. **A comment can be lost,** despite rules 8 and 11. Take a dialect with double quotes,
   `after_quote: :ignored` and no trailing comments. Beside python-dotenv and docker, the spelling
   for `A="x" # note` is `A=x`. A rewrite from such a dialect drops the comment too.
5. **Names that the shell's lists leave out are called portable.** For the shell and python-dotenv,
   `A=${PS4}`, `A=${BASH_VERSION}`, `FUNCNAME=x` and `HISTCMD=5` are all clean, and bash differs on
   each. So is `BASH_VERSINFO=1`, at which bash gives up on the file.
6. **An apostrophe in a comment can stop a rewrite.** From the shell for python-dotenv,
   `DIR='C:\tmp\'` and `# don't edit` give "line 2: it can't stay, and has no other safe form". Nothing
   points to line 1, where `DIR=C:\tmp\` would have served.
7. **Mending from the top can replace the wrong one of two equal lines.** For python-dotenv and
   docker, take `A=1 # c`, `P=${P}x`, `P=${P}x`, and mend line 1 and then line 3. Line 3's spelling,
   `P=xx`, replaces the old line 2. README.md says to start with the last, but also says that `mend`
   never writes over other lines.
8. **A megabyte can take longer than README.md's 15 seconds.** 31,000 quoted passwords, each of two
   backslashes and 20 different punctuation marks, took 41 s to compare for the three presets, and
   28 s to rewrite. A megabyte of `"it's $5"` lines took 12 s to compare.

## 2027-01-08, at ec47f71
The code is as it was for the review above, so its bug and gaps still stand. I tried what it hadn't:
- Custom dialects by hand, against what dialects.stet says of their fields. Both bugs came from
  that, and neither affects a preset.
- 68,000 generated, mended and rewritten files, with HOME set, a UTF-8 locale, tildes, nested defaults
  and CR LF. Of those, 5,700 went to the real docker client, 48,000 to dash, bash and `bash --posix`,
  and 67,000 to python-dotenv. All of them matched.
- The ticket's two rules, against a build of a3c631c. 96,000 files with no CR got the same answers,
  and with CR LF none of them lost a rewrite or a spelling.
- Mending every line for one reader, from the last up, 170,000 times. That never changed the reader's
  settings, or made any reader refuse the file. Rewriting 73,000 rewritten files changed none.
- README.md's examples, from a project that added the package, and 24 shapes of very large input.

### Bug 1: a dialect's `unsupported` characters are ignored at a `$`, if it has references
This reader expands `${NAME}`, and does something else with any other `$`, such as running `$(...)`.
```stet
ours = Dialect {
  name: "ours",
  unquoted: Style { expands: true, unsupported: ['$', '%'] },
  quotes: [Quote { mark: :single }],
}
```
Compare `NOW=$(date)` for `ours` and `python_dotenv`, with no variables.
- **The right answer:** line 1 is unsupported for `ours`, and nothing is portable. dialects.stet says
  that these characters "make the reader do something that this package can't follow", and rules 1
  and 6 in NOTES.md rule out a guess. That's the answer with `expands: false`, and for `C=50%`.
- **What it did:** the comparison is clean, and reports "portable: NOW". So it does for
  `DIR=$HOME/x`, and for `B=${FILE%.txt}`, where the `%` is passed over too.
- It also writes such lines. `spell("PW", "x$(id)", [ours, python_dotenv])` gives `PW=x$(id)`, and so
  does a rewrite of `PW="x$(id)"` from python-dotenv for `ours`. That reader would run part of the
  password, against rules 3 and 9. `PW='x$(id)'` is safe, and is what `expands: false` gets.

### Bug 2: a comment after a lone name spoils the file, with the default `spaces`
Compare this for `Dialect { name: "launcher", lone_name: :inherits, trailing_comments: :after_space }`,
with TOKEN passed as `t`.
```
PORT=80 # web
TOKEN # from CI
```
- **The right answer:** PORT and TOKEN are portable. dialects.stet says that unless
  `trailing_comments` is `never`, "a # after a lone name" is a comment. It says of `spaces: :kept` only
  that spaces are part of a value and can't come before an `=`, and line 2 has neither. With
  `spaces: :trimmed` both are portable.
- **What it did:** it refuses line 2, as "the line doesn't start with a valid name and =", so nothing
  is portable, and a rewrite for docker is obstructed. `:after_value` and `:anywhere` refuse such a
  line too, and `export A # c` is refused where `export` is allowed.

### More gaps for the owner to decide
Each was seen, and the documents allow for it. The worst is first.
1. **A rewrite can turn an override into a constant, and only say "respelled".** For docker,
   `LOG=info` and then `LOG` is a default that the environment overrides. With LOG passed as `info`,
   the rewrite for the shell and python-dotenv ends in `LOG=${LOG}`, which sees the line above. Run
   with `LOG=debug`, docker gets `debug` from the old file, and both others get `info` from the new.
   If the passed value differs from the default, the change is reported as flattened.
2. **The report doesn't say when a spelling needs LF.** For the shell and python-dotenv, `A='a b'`
   with CR LF gets "for all, write: A='a b'", which looks like the line that's there. Typed into a
   Windows file, it still gives the shell a CR. Only `mend` and the `spelling` field have the LF.
3. **Some references can't be described, and are called portable.** With `forms: :braced_or_bare`,
   defaults and `doubles_dollar`, `${PORT-80}` is empty, `${U:-${V}}` is `${V}` and `${U:-$$5}` is `$$5`.
   python-dotenv agrees, so all three are portable, though a reader with those features may well
   mean `80`, V's value and `$5`.
4. **`export TOKEN` is commented out for docker,** even if TOKEN is passed. The shell's programs had
   TOKEN, and the container won't, though a lone `TOKEN` would pass it on. The report only says
   "line 1: commented out".
5. **A spelling can rest on a command that wasn't followed.** After `A=1` and `B=x; unset A`, the
   shell's spelling for `C=$A` is `C=1`, where dash gives an empty value. Line 2 is reported.
6. **Two jobs on a megabyte are slow.** Mending 50,000 lines like `NAME_1="value"` from the last up
   took 51 s, where a rewrite took 0.2 s. And `max_total_size` bounds the time only loosely, since
   refused lines are free: with a limit of 10 MB, the shell took 21 s to read a megabyte that doubles
   A 20 times and then repeats `B=$A$A$A$A$A$UID`.
