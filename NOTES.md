# Notes

## Open questions about the spec
- **Which value is the intended one?** A file doesn't say, and guessing could put the wrong password
  in it. So each rival value gets its own spelling, and the caller chooses.
- **Is a good line portable when a reader refuses the whole file over another line?** No, since that
  reader gives it no value at all.

## Rules that must always hold
1. If I'm told that a setting is portable, every one of my readers gives it that same value.
2. Every line that my readers understand differently is pointed out, and no other.
3. If I use a suggested spelling, every one of my readers gets the value that I chose.
4. A reference sees only earlier lines and the variables that I passed in: never a later line, and
   never the environment of the program that's doing the reading.
5. I get each name once, in the order that the file first sets it, with the last value that it's
   given.
6. A line that can't be read is reported, and never guessed at or silently dropped.
