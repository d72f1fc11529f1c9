# Reviews

## 2027-01-08, at aafac18
I called the package from a throwaway program, and tried:
- The ticket's six cases that have a file, which all pass, and also an empty file, a file twice over,
  a file inside a value, private keys, passwords, Windows paths and megabyte files.
- 100,000 generated files under presets and random dialects, which gave 58,000 mends and 19,000
  rewrites. No rewrite failed its check, and no mend missed its value, changed a line above it or
  made a reader refuse the file. Comments were only lost with a dialect like that of gap 4.
- 80,000 generated files against dash, `bash --posix` and python-dotenv 1.2.2. They matched, but for
  15 where bash mishandles U+007F or U+0001 after a `\` or `$` in double quotes. I didn't run docker.

### Bug: a name that `${NAME:=default}` sets is taken to be unset
Compare this for `shell` and `python_dotenv`, with no variables.
```
URL=http://db:${PORT:=5432}
ADDR=db:${PORT}
```
- **The right answer:** line 2 is a disagreement, and the shell has no value for it, since "it refers
  to PORT, which an unreadable line may set". README.md says that a reference to a name that an
  unsupported line may have set gets no value, and that's the answer for `${PORT=5432}`. dash and
  bash give ADDR `db:5432`, and python-dotenv gives `db:`.
- **What it did:** it gives the shell `db:`, doesn't point out line 2 (rule 2 in NOTES.md), and reports
  "otherwise read alike: ADDR". With `ADDR=db:$PORT` it reports `shell: ADDR is «db:»` and offers
  `ADDR=db:`, so mending for the shell drops the port that the shell really had.
- `N=1`, `A=$((N+=1))`, `B=${N}` goes the same way: B is 1 for the package, and 2 for both shells.
- Line 1 is reported, so nothing is called portable and there's no rewrite.

### Gaps for the owner to decide
Each was seen. The documents allow for most of them, but they could hurt a user. The worst is first.
1. **A value can be flattened from a name that wasn't passed.** From the shell for python-dotenv,
   with no HOME, `ROOT=$HOME/app` and `LOG=${LOG_DIR:-$ROOT}/log` become `ROOT=${HOME}/app` and
   `LOG=/app/log`. The report says that LOG was flattened, but never mentions HOME. A comparison has
   no such check at all: for `CACHE="$HOME/cache"` it says "for all, write: CACHE=/cache".
2. **A rewrite's report can hold pieces of secrets,** though it's said to have no values. From the
   shell for docker, `PW=hunter$ecretTail` gives "ecretTail isn't set". From docker, a private key
   that spans lines has its lines of base64 printed as names. So has an unquoted one from
   python-dotenv.
3. **A mend can write a secret into the shared file,** and the report doesn't say that a reference was
   lost. With PW passed as `s3cret`, the shell's spelling for `URL="db://u:$PW@h"` is
   `URL=db://u:s3cret@h`, though `${PW}` would suit both it and python-dotenv. README.md only warns
   of this for a rewrite.
4. **A comment can be lost,** despite rules 8 and 11. Take a dialect with double quotes,
   `after_quote: :ignored` and no trailing comments. Beside python-dotenv and docker, the spelling
   for `A="x" # note` is `A=x`. A rewrite from such a dialect drops the comment too.
5. **Names that the shell's lists leave out are called portable.** For the shell and python-dotenv,
   `A=${PS4}`, `A=${BASH_VERSION}`, `FUNCNAME=x` and `HISTCMD=5` are all clean, and bash differs on
   each. So is `BASH_VERSINFO=1`, at which bash gives up on the file.
6. **An apostrophe in a comment can stop a rewrite.** From the shell for python-dotenv,
   `DIR='C:\tmp\'` and `# don't edit` give "line 2: it can't stay, and has no other safe form". Nothing
   points to line 1, where `DIR=C:\tmp\` would have served.
7. **Mending from the top can replace the wrong one of two equal lines.** For python-dotenv and
   docker, take `A=1 # c`, `P=${P}x`, `P=${P}x`, and mend line 1 and then line 3. Line 3's spelling,
   `P=xx`, replaces the old line 2. README.md says to start with the last, but also says that `mend`
   never writes over other lines.
8. **A megabyte can take longer than README.md's 15 seconds.** 31,000 quoted passwords, each of two
   backslashes and 20 different punctuation marks, took 41 s to compare for the three presets, and
   28 s to rewrite. A megabyte of `"it's $5"` lines took 12 s to compare.
