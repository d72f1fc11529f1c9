# Notes

## Rules that must always hold
1. If I'm told that a setting is portable, every one of my readers gives it that same value.
2. Every line that my readers understand differently is pointed out, and no other.
3. If I use a suggested spelling, every one of my readers gets the value that I chose.
4. A reference sees only earlier lines and the variables that I passed in: never a later line, and
   never the environment of the program that's doing the reading.
5. I get each name once, in the order that the file first sets it, with the last value that it's
   given.
6. A line that can't be read is reported, and never guessed at or silently dropped.
7. No setting is called portable, and no value is shown for a reader, on a guess about one of that
   reader's listed names.
8. Using a spelling never loses my comment, and only loses my `export` when one of my readers
   doesn't allow it.
9. With my variables, every target reads a rewritten text without a problem, and gets exactly the
   source's settings, in the same order.
10. A file that the source and targets already read cleanly and alike is rewritten byte for byte.
11. A rewrite never loses a comment, and never flattens a reference without telling me.
12. Keeping my line ends never costs me a rewrite or a spelling that LF would have given me.
13. Nothing that's portable or newly written has a character where one of my readers doesn't support
    it.
14. No flattened value rests on an unset name with no default.
15. A lone name never becomes a constant without my being told.

## Other rules

### Reading
- Lines are counted by LF, from 1, in every dialect. A NUL is unsupported in all of them, and so is
  a lone CR in one that ends lines there.
- A reference prefers an earlier line to the caller's variable of that name.
- For the shell, any line that isn't one assignment or `export NAME` spoils the file, even if a real
  shell would carry on. A line that's continued outside its value is unsupported. So is an option to
  `export`, an exported name with a quote, a backslash, a wildcard, a brace or a reference in it,
  and an unquoted `{a,b}` or `{1..3}` after `export`.
- A style's unsupported characters count whether or not references expand there, even in a
  reference's name or default. The exceptions are an escaped character, the marks of a reference
  that the dialect describes, and `$$` where that stands for one `$`.
- `max_total_size` counts every value that a line sets, even one that a later line replaces, and
  nothing for a line that's refused. A rewrite counts the source's values, and not what a target
  would have made of the old text.

### What a spoiling line may set
- A reference to a name that an earlier spoiling line may have set is refused, until a line sets or
  clears that name. A bad `NAME=...` may have set that name, any other that's written before an `=`
  in it, the NAME of any `${NAME:=` in it, and every name that's written after a `$((` in it. If
  it's only refused for a name that it refers to, as `A=$PWD'B=1'` is, it may only have set its own.
  Any other spoiling line, like `. ./base.env`, may have set every name.
- Only references are affected. A name can be listed as blocked even if the bad line sets it again.

### A reader's own names
- Both lists are matched exactly, and a name in both is reserved. A reference inside a default that
  isn't used doesn't count, and nor does a line with no `=`, such as `export UID`.
- Such a line's reason is `reserved_name` or `supplied_name`, which `is_unsupported()` covers. An
  assignment to a reserved name is blamed on the name even if its value is unsupported too, as in
  `UID=$(id -u)`. A malformed line, such as `UID =1`, keeps its own reason.
- Clearing a supplied name doesn't give it a value. A reference to one that a spoiling line may have
  set is refused for that reason, with no advice to pass it.

### Lone names, which have no `=`
- Where a dialect has trailing comments, a name that's followed by spaces and a comment is a lone
  name, whatever its rule for spaces. One that keeps spaces refuses anything else after a name and
  a space, even the end of the line.
- A name that a line has cleared counts as empty, so a reference to it can be flattened. Clearing
  neither gives it a place in the order nor takes its place away. So `A`, `B=1`, `A=2` gives B and
  then A, though python-dotenv's own dict has A first.
- In a rewrite, a lone name that inherits, was passed and can't stay becomes `NAME=${NAME}`, if that
  would follow the caller's variable for every target. Otherwise it's flattened, whatever the values
  are. So it's flattened below an assignment to that name, as in `LOG=info` and then `LOG`, below a
  flattened line for that name, and where a target would take `${NAME}` for plain text.
- One that inherits and wasn't passed stays if it sets nothing for every target, even one that
  wouldn't inherit it. Otherwise it's an `unset_name` obstacle, even if an earlier line sets it.

### Comments and `export`
- A comment stays beside its value, unless some reader would misread it there, or the line has no
  room for it and its line end. Then it goes on a line above.
- Where a dialect with trailing comments ignores the text after a closing quote, the first # there
  starts one. If a rival's dialects start the comment at different places, the shortest is kept.
- A value is quoted if its `export` calls for that, as in `export A='{a,b}'`.
- If the comment has no safe place, or the `export` makes the line too long for a reader, a rival
  has no spelling, and a rewrite has a `no_safe_form` obstacle.

### Line ends
- Each line of a spelling or a change ends as the last line of the statement that it replaces did,
  in CR LF or LF. A last statement with no line end goes by the line above its first, as the old
  text has it, or gets LF if there's none. A CR with no LF after it isn't a line end, and a line
  that's trimmed or commented out loses any such CR from its end.
- Where a reader would misread CR LF, or has no room for the CR, that statement's new lines all end
  in LF. A value isn't quoted differently or flattened, nor a comment added, to make CR LF work.
- A change's old and new text include their line ends.

### Disagreements and their spellings
- A disagreement is about a line. A name whose disputed line is overridden later can still be
  portable, and the line is still pointed out, since references may see it.
- A line that every dialect refuses is listed as unreadable, and isn't a disagreement.
- A spelling is a plain value, and mends just its statement. A later line can still set that name
  again, later references see the new value, and a reader may still refuse another line.
- A spelling replaces the lines that its rival's dialects take as the statement, or the fewest if
  they differ. If another dialect's value went on past those, the rest stay in the file, so there's
  no spelling unless every dialect can read them by themselves.
- No spelling is offered that might make a dialect refuse a reference to an unset name, or to one
  of its own names, as `A=` would above `B=${A:-$RANDOM}`.

### Open quotes
- Nothing that's newly written leaves a quote open. No spelling uses a mark that an earlier line
  left open, except in the comment that it keeps.
- In a rewrite, a statement can stay even if it leaves a quote open for a target, as `A="x\\"` does
  for python-dotenv. A later one that would close that quote can't stay. It's respelled without the
  mark, or else is a `no_safe_form` obstacle.

### Rewrites
- A statement is judged below the new text so far. One that a target would run on into the next
  line can't stay, unless the whole file is already read alike.
- A value is unquoted if it can be without backslashes, so the shell gets `A="hi ${B}"` and not
  `A=hi\ ${B}`.
- A flattened change names every reference that it lost, even one in a default that wasn't used.
- A value rests on a name through any chain of earlier lines that stay or are respelled. Only the
  latest earlier line that sets or clears a name counts, and an unused default doesn't. The obstacle
  names the first unset name that expanding the value would meet. After `A=${HOME}` with no HOME,
  `B=${A:-d}` rests on HOME too, since that's why the default is used.
- A statement that the source can't read has a name only if the source got as far as its `=`.

### Reports
- A report shows characters that can't be seen as `<CR>` or `<U+00A0>`, even in a spelling. It
  leaves out a spelling's line ends, but not a CR that's part of the value.
- A rewrite's report gives the source's reason as it is, and that may show the one character that's
  unsupported, such as a `&`.
