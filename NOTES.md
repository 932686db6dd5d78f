# Notes

## Open questions about the spec

None.

## Rules that must always hold

1. **Combining.** The combined map restores every trace just as its maps do when they're applied in
   turn, files included. That holds once it's saved, with spaced names, and with notes or
   `--ignore-notes`, whichever tools wrote the notes. With a stamp, it holds for its own build's traces.
2. **Calls.** A frame comes back with the original class, method and line that the map gives it, and with
   every call that was folded into it, innermost first. A call is left out or replaced only where one of
   R8's notes says so, and every frame still shows at least one call. With `--ignore-notes`, I get just
   what the maps would give with those notes deleted.
3. **Candidates.** If a short name could mean several methods, I see all of them.
4. **Builds.** A map from a different build is refused, and I get no output from it.
   - Another build's mark refuses my trace, and my own build's doesn't, also in brackets or before a comma.
   - A map that's refused because an earlier tool had renamed its class is also refused once those
     earlier maps are combined and saved.
   - A stamp never replaces another id. Maps that have one are refused with exit code 1, so a mistyped
     stamp is mended by composing the tools' own maps again.
5. **Other lines.** A line that isn't recognized comes out byte for byte as it went in, and no line is lost.
6. **Whole maps.** A map that can't be read in full is refused, as is a combined map that's cut short at
   any byte. My maps are never overwritten.
7. **Blanks.** Blanks before a frame's parenthesis never change which calls and lines I'm shown.
8. **Log prefixes.** A log's prefix neither hides a cause nor gets changed.
   - A trace with one prefix on all its lines, and at least one frame above its causes, has those causes
     restored just as it does without the prefix. The exception is a prefix that itself reads as a whole
     frame, such as `E: at com.shop(812)`, since every line is then taken for that frame.
   - The prefix comes out as it went in, on each line that begins with the very prefix of the next frame
     or of the nearest one above, if that frame is indented behind it.

README.md's "Limits" gives the known cases in which the program falls short of these rules.

## Other rules

### Reading a map

- Neighbors with one range are overloads, and not folded calls, if neither gives an original line,
  or if `# {"id":"namemap.alternative"}` is between them. Otherwise they're folded calls, even if the
  caller has several original lines.
- If a range and its original range differ in length, lines count up from the first original line,
  as in ProGuard, even past the last. If that's 0, only the range's first line isn't known.
- Lines go from 0 to 2,147,483,647. A map with a higher one, or a range that runs backward, is
  refused. A frame with a higher one isn't recognized, and a negative one counts as no line.
- A map is refused if two classes have one short name, if it has two different ids of one kind, if an
  original class begins with a byte-order mark (after the file's own), if `->` is one of several words in
  a class's name, or if a member's short name begins with `-> `.
- A class's name may have spaces, as Kotlin's `CartTest$adds up$1` does. But a member's type ends at its
  first space, and the rest is taken for part of the member's name. So a combined map writes `_` for a
  space in a return type or a field's type.
- A blank source file is taken as giving none.

### Combined maps

- Composing doesn't tell overloads apart by their signatures, since a frame has none.
- A combined map may list a class or a method a second time, under the name that the first tool gave it,
  because the maps in turn would restore that name too.
- A combined map keeps the ids, the source files, R8's four notes and which classes were renamed, and
  drops other comments. It's refused if one of the lines that it keeps in `#|` comments can't be read.
- A begin mark counts on any line, so lines may be added above or below a combined map, and classes that
  are added there are restored too. Two combined maps with notes in one file are applied in turn, the
  lower one first.
- An end mark with no begin mark is ignored. A map that's both cut short and malformed is reported as
  cut short.

### R8's notes

- A `synthesized` or `outline` note covers its method in all its ranges, under that header and short name.
  It goes by class, name and signature, and so doesn't cover overloads. The other two kinds cover just
  their entry.
- A note is ignored if it's malformed, is right below a header or a field, has other conditions or
  actions, or would leave no call. Notes change nothing for a frame that has no line, or a line that no
  entry has.
- A frame is an outline's if the outermost call of each entry that has its line is an outline. If none of
  an outline's ranges has the frame's line, it isn't, so an outline with no range gives its caller no line.
- Each map's notes apply to the calls that the later maps gave, as though those were frames of the trace.
- With several maps, the candidates of the frame above are counted as each map is applied. So a map's
  positions aren't used if the later maps gave that frame several candidates, even ones that end up
  alike. They are used if only an earlier map does.
- Of an entry's null checks, the one that leaves out the most calls, but not all, counts.
  Its positions are put together, and the first to list a line counts.
- One position that isn't a line makes its whole note malformed. A `rewriteFrame` or an
  `outlineCallsite` below a method with no range is ignored.
- `java.lang.NullPointerException` counts as the trace spells it, and not once it's restored. A frame
  that its message quotes is never taken for an outline's.

### Frames

- A frame is `at class.method(…)`, indented or after a log's prefix. It's left alone if no map has its
  class. What's around it, any spaces or tabs before its parenthesis, and its line ending go on each line
  that replaces it. A space inside the method's name is part of that name.
- A line ends at a line feed, and any carriage returns before that are part of its ending.
- Candidates are sorted by class, method and line. Overloads that would print the same are shown once.
- If no map's file counts for a call, it has the trace's own, if that's named after the class, or if it
  ends in `.kt` and the frame's class restores to the call's. Failing that, it's the outermost class with
  `.java`. `Native Method` always stays.
- A frame's file may be any text whose parentheses pair up, such as `Shop 4.2 (41)`. But a location
  that ends in a colon, digits, a colon and digits is a script's, and makes its line no frame.
- A frame's class and method have no colon. A loader or a module may come before the class, as in
  `app//`, but a full path or a URL makes the line no frame.
- A garbled method only counts as listed if a map gives it as a short name. If none does, its frame still
  shows a log's prefix, and its R8 map id is still checked.

### Exceptions and log prefixes

- An exception's class is restored at the start of a line, after the log prefix of the next frame,
  and after `Caused by:`, `Suppressed:` or `Exception in thread "…"`. A name with no package needs
  one of those labels, or a frame right below it. Names in messages, and `... 3 more`, stay. But
  a message's last line is taken for an exception if it's just a class's name, right above a frame.
- If an exception's message quotes a frame of a mapped class, both are restored, and the line is
  repeated for each call or candidate. With no label, that takes a frame that isn't indented.
- A cause that's right after the prefix of the nearest frame above counts whatever comes below, and the
  rest of its line is a message. A frame whose prefix extends the one above it may just be quoted in a
  message, so both prefixes count.
- A line's prefix may differ from a frame's in numbers, blanks, `AM` or `PM`, and short English names of
  months and days. From the next frame's it may also differ in any words, if those are in the same columns
  and the last ends in any punctuation that the frame's does. So the `a.d` of `I Seen: a.d` is restored if
  the next frame's prefix is `E Shop:`.
- If a log's prefix has the word `at` where a frame could begin, the frame is the last `at` of the
  line that follows a tab or two spaces. Such an `at` inside a class's name is taken that way too.
- A name in a prefix that rule 8 keeps is no exception, and no null pointer, though one after the prefix
  is. Nor is a name that has just a colon and an indented frame after it, at the start of a line.
- For rule 8, a prefix with no colon needs a blank or the line's end after it, so `a.d` doesn't begin
  with the prefix `a`. And a line's own frame is restored, even if it's inside a neighbor's prefix.

### Builds

- `Build-Id:` counts at the start of a word, and right after any of `([{",;`. It counts in any case of
  letters, and even beside a frame or another build mark. Blanks after it are skipped, and with nothing
  more on its line it's no mark.
- It agrees with the maps just if it gives their whole id, followed by a blank, the line's end, the next
  build mark or one of `)]}",;`. An id may itself hold punctuation, as `4.2(41)` does.
- One mark of another build refuses the whole trace. If the maps have no id to compare a mark with,
  the trace is restored with a warning.
- One id is enough for a chain of maps, but `--build` refuses a chain that has none. So another
  build's map that has no id passes, if its class names fit.
- Going by class names, a map is refused for the first of these reasons that applies. A map with no
  classes is no neighbor.
  1. It's out of order, since more classes fit with it before its neighbor than after. That doesn't apply
     if it starts from a renamed class for which its neighbor has a `namemap.renamed`.
  2. It starts from a class that an earlier tool had renamed, unless that has `$$` in its name. A
     combined map lists such classes in `namemap.renamed` comments, where its headers don't show them.
  3. It has no class in common with its neighbor, unless both name the same build.
- A stamp is written right below the begin mark, and from then on counts like an id that was written by
  hand. In the run that writes it, it doesn't satisfy `--build`, or make two maps name the same build.
- A stamp has to be UTF-8, not empty, and with no space or control character, even at either end. Any
  other is a wrong command line, whatever is wrong with the maps.
