# Notes

## Open questions about the spec
- **Should a shell's own variables be unsupported?** They get no special treatment, since the spec
  limits what a reference sees, and each shell has its own. But `UID=1000` is called portable though
  bash refuses it, and so is `DATA=${PWD}/data`, as `/data`, unless the caller passes PWD. The
  alternative is a list of such names in a Dialect.
- **How far can a line that spoils the file reach?** Only to the references below it, as under
  "Other rules". A command inside a bad assignment, as in `A=1; unset B`, isn't followed, and nor is
  a here-document. `blocked` is what the other lines say, even of a name that the bad line sets
  again. The alternative is to give no values below such a line. Nothing is portable either way.
- **Should a spelling keep a comment?** It doesn't: it replaces the whole statement, so a trailing
  comment and `export` are lost. Docker allows neither, but a launcher that doesn't `set -a` needs
  the `export`.
- **Which value is the intended one?** A file doesn't say, and guessing could put the wrong password
  in it. So each rival value gets its own spelling, and the caller chooses.
- **Is a good line portable when a reader refuses the whole file over another line?** No, since that
  reader gives it no value at all. It's listed as blocked instead.
- **Is a disagreement about a line or a name?** A line. A name whose disputed line is overridden
  later can still be portable, and the line is still pointed out, since references may see it.
- **Does a line that clears a name give it a place in the order?** No, by rule 5. So `A`, `B=1`,
  `A=2` gives B and then A, though python-dotenv's own dict has A first. A name that's set, cleared
  and set again keeps its first place.
- **Does a spelling have to mend the whole file?** No, just its statement, or a file with two faults
  could get no advice. A later line can still set that name again, and a reader that refuses the
  file over another line still does. But a spelling never makes a reader refuse it.

## Rules that must always hold
1. If I'm told that a setting is portable, every one of my readers gives it that same value.
2. Every line that my readers understand differently is pointed out, and no other.
3. If I use a suggested spelling, every one of my readers gets the value that I chose.
4. A reference sees only earlier lines and the variables that I passed in: never a later line, and
   never the environment of the program that's doing the reading.
5. I get each name once, in the order that the file first sets it, with the last value that it's
   given.
6. A line that can't be read is reported, and never guessed at or silently dropped.

## Other rules
- A reference prefers an earlier line to the caller's variable of that name. A reader that lets the
  environment override the file, as python-dotenv's `load_dotenv` does by default, isn't modeled.
- A line that spoils the file may have set some names, so a reference to one of those is refused
  until a later line sets it. For a bad `NAME=...` they're that name and any other before an = in
  it. Any other such line, like `. ./base.env`, may have set every name.
- For the shell, any line that isn't one assignment or `export NAME` spoils the file, even if a real
  shell would carry on. A line that's continued outside its value, or an exported name with a
  quote, a backslash, a wildcard, a brace or a reference in it, is unsupported. So is an option to
  `export`, and an unquoted `{a,b}` or `{1..3}` after it, which bash expands and dash doesn't.
- A spelling is a plain value. It never has a reference in it, so one for a line that had a
  reference holds what that expanded to, which may come from the caller's variables.
- A spelling ends in LF, even in a file whose lines end in CR LF.
- No spelling is offered for a line that some dialect takes as part of an earlier value, and none
  uses a quote mark that an earlier line left open.
- A spelling replaces the lines that its rival's dialects take as the statement. If another dialect's
  value went on past those, the rest stay in the file, so there's no spelling unless every dialect
  can read them by themselves.
- No spelling is offered that might make a dialect refuse a reference to an unset name.
- A line that every dialect refuses is listed as unreadable, and isn't a disagreement.
- Lines are counted by LF, from 1. A NUL is unsupported in every dialect, and so is a lone CR in one
  that ends lines there.
- The report shows characters that can't be seen as `<CR>` or `<U+00A0>`, even in a spelling. The
  `spelling` field has the exact text.
- `max_total_size` counts the bytes of every value that a line sets, even one that a later line
  replaces. A line that's refused counts for nothing.
- `compare` needs at least one dialect.
