# Notes

## Rules that must always hold
1. If I'm told that a setting is portable, every one of my readers gives it that same value.
2. Every line that my readers understand differently is pointed out, and no other.
3. If I use a suggested spelling, every one of my readers gets the value that I chose.
4. A reference sees only earlier lines and the variables that I passed in: never a later line, and
   never the environment of the program that's doing the reading.
5. I get each name once, in the order that the file first sets it, with the last value that it's
   given.
6. A line that can't be read is reported, and never guessed at or silently dropped.
7. No setting is called portable, and no value is shown for a reader, on a guess about one of that
   reader's listed names.
8. Using a spelling never loses my comment, and only loses my `export` when one of my readers
   doesn't allow it.
9. With my variables, every target reads a rewritten text without a problem, and gets exactly the
   source's settings, in the same order.
10. A file that the source and targets already read cleanly and alike is rewritten byte for byte.
11. A rewrite never loses a comment, and never flattens a reference without telling me.
12. Keeping my line ends never costs me a rewrite or a spelling that LF would have given me.
13. Nothing that's portable or newly written has a character where one of my readers doesn't support
    it.
14. No flattened value rests on an unset name with no default.
15. A lone name never becomes a constant without my being told.

## Other rules
- A file doesn't say which value is intended, so each rival value gets its own spelling, and the
  caller chooses.
- A good line isn't portable while a reader refuses the whole file over another. It's blocked.
- A disagreement is about a line. A name whose disputed line is overridden later can still be
  portable, and the line is still pointed out, since references may see it.
- A line that clears a name doesn't give it a place in the order. So `A`, `B=1`, `A=2` gives B and
  then A, though python-dotenv's own dict has A first. A name that's set, cleared and set again keeps
  its first place.
- A spelling mends just its statement. A later line can still set that name again, and a reader that
  refuses the file over another line still does. But a spelling never makes a reader refuse it.
- A line that spoils the file reaches only the references below it. A command inside a bad
  assignment, as in `A=1; unset B`, isn't followed, and nor is a here-document. `blocked` is what the
  other lines say, even of a name that the bad line sets again.
- A reference prefers an earlier line to the caller's variable of that name. A reader that lets the
  environment override the file, as python-dotenv's `load_dotenv` does by default, isn't modeled.
- A line that spoils the file may have set some names, so a reference to one of those is refused
  until a later line sets it. For a bad `NAME=...` they're that name, any other before an = in it,
  the NAME of any `${NAME:=` in it, and every name that's written after a `$((` in it. Any other
  such line, like `. ./base.env`, may have set every name.
- An assignment that's only refused for a name that it refers to, as `A=$PWD'B=1'` is, may only have
  set its own name, since the rest of it was followed.
- For the shell, any line that isn't one assignment or `export NAME` spoils the file, even if a real
  shell would carry on. A line that's continued outside its value, or an exported name with a
  quote, a backslash, a wildcard, a brace or a reference in it, is unsupported. So is an option to
  `export`, and an unquoted `{a,b}` or `{1..3}` after it, which bash expands and dash doesn't.
- A style's unsupported characters count whether or not references expand there, even in a
  reference's name or default. The exceptions are an escaped character, the marks of a reference
  that the dialect describes, and `$$` where that stands for one `$`.
- An assignment to a reserved name is blamed on the name even if its value is unsupported too, as in
  `UID=$(id -u)`. A malformed line, such as `UID =1`, keeps its own reason.
- Clearing a supplied name doesn't give it a value. A reference to one that a spoiling line may have
  set is refused for that reason, with no advice to pass it.
- A spelling is a plain value. It never has a reference in it, so one for a line that had a
  reference holds what that expanded to, which may come from the caller's variables.
- For a last statement with no line end, the line above it is the one above its first line, as the
  old text has it. A CR with no LF after it isn't a line end.
- Where a reader would misread CR LF, that statement's new lines end in LF. A value isn't quoted
  differently or flattened, nor a comment added, to make CR LF work.
- A comment moves above its assignment if the line has no room for both it and the CR.
- A spelling's value is quoted if its `export` calls for that, as in `export A='{a,b}'`. If the
  `export` makes the line too long for a reader, there's no spelling.
- Where a dialect has trailing comments, a name that's followed by spaces and a comment is a lone
  name, whatever its rule for spaces. One that keeps spaces refuses anything else after a name and
  a space, even the end of the line.
- Where a dialect with trailing comments ignores the text after a closing quote, the first # there
  starts one. If a rival's dialects start the comment at different places, the shortest is kept.
- No spelling is offered for a line that some dialect takes as part of an earlier value, and none
  uses a quote mark that an earlier line left open, except in the comment that it keeps.
- A spelling replaces the lines that its rival's dialects take as the statement. If another dialect's
  value went on past those, the rest stay in the file, so there's no spelling unless every dialect
  can read them by themselves.
- No spelling is offered that might make a dialect refuse a reference to an unset name, or to one
  of its own names, as `A=` would above `B=${A:-$RANDOM}`.
- A line that every dialect refuses is listed as unreadable, and isn't a disagreement.
- Lines are counted by LF, from 1. A NUL is unsupported in every dialect, and so is a lone CR in one
  that ends lines there.
- The report shows characters that can't be seen as `<CR>` or `<U+00A0>`, even in a spelling. It
  leaves out a spelling's line ends, but not a CR that's part of the value. The `spelling` field has
  the exact text.
- `max_total_size` counts the bytes of every value that a line sets, even one that a later line
  replaces. A line that's refused counts for nothing.
- `compare` needs at least one dialect, and `rewrite` at least one target.
- In a rewrite, `max_total_size` counts the source's values. What a target would have made of the
  old text doesn't count.
- A statement can stay even if it leaves a quote open for a target, as `A="x\\"` does for
  python-dotenv. A later one that would close that quote can't stay, and is respelled without the
  mark, or else is an obstacle. Nothing that's newly written leaves a quote open.
- A statement that a target would run on into the next line can't stay, unless the whole file is
  already read alike.
- In a rewrite, a value is unquoted if it can be without backslashes, so the shell gets
  `A="hi ${B}"` and not `A=hi\ ${B}`.
- A name that a line has cleared counts as empty, so a reference to it can be flattened.
- A flattened change names every reference that it lost, even one in a default that wasn't used.
- A value rests on a name through any chain of earlier lines that stay or are respelled. Only the
  latest earlier line that sets or clears a name counts, and an unused default doesn't. The obstacle
  names the first unset name that expanding the value would meet. After `A=${HOME}` with no HOME,
  `B=${A:-d}` rests on HOME too, since that's why the default is used.
- A comparison's spellings aren't checked for unset names, so with no HOME, the shell's spelling for
  `CACHE="$HOME/cache"` is `CACHE=/cache`.
- A lone name that inherits, was passed and can't stay is flattened whenever an assignment above it
  sets that name, whatever their values. So is one below a flattened line for that name, and
  one whose `${NAME}` a target would take for plain text that happens to be its value.
- A lone name that inherits and wasn't passed stays if it sets nothing for every target, even one
  that wouldn't inherit it.
- A lone name that inherits, wasn't passed and can't stay is an obstacle of the second kind, even if
  an earlier line sets that name.
- An assignment whose value can be written, but not with its comment or its `export`, or not below
  an open quote, is an obstacle of the fifth kind.
- A statement that the source can't read has a name only if the source got as far as its `=`.
- A rewrite's report gives the source's reason as it is, and that may show the one character that's
  unsupported, such as a `&`.
- A change's old and new text include their line ends. A line that's commented out loses any final
  CR that isn't part of its new line end.
