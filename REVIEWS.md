# Reviews

Bugs 1 and 4 of the first review, and 1 and 2 of the second, have been mended, and an escaped `<init>` is
now left alone. README.md gives the other six bugs as limits.

## 2027-01-09, at 9f8effe

**Tried, with nothing found.** About 19,000 random chains of three maps, with notes, spaced names, line 0
and the highest lines. Each was restored in turn, and combined at once, in stages and again with a stamp.
All of those agreed, and without notes they agreed with a separate model. Also odd stamps, CRLF maps,
`-o` onto a map through links, maps from pipes, a full disk, and restoring a restored trace. No panic.

### Bugs, worst first

Each has exit code 0 and no warning. The map `m` is

    # build_id: 41
    com.shop.Cart -> a.b:
        1:3:void pay():20:22 -> a
    com.shop.OutOfStock -> a.d:

1. **Another build's trace is restored if it's joined to mine, and was saved with a byte-order mark.**

       printf '\357\273\277Build-Id: 41\n\tat a.b.a(S:2)\n' > one
       printf '\357\273\277Build-Id: 42\n\tat a.b.a(S:2)\n' > two
       cat one two | namemap restore -m m

   Right: exit 1 and no output, as for `two` alone. One mark of another build refuses the whole trace
   (rules 4 and 9). Got: both frames as `com.shop.Cart.pay(Cart.java:21)`.

2. **A combined map that was cut short is used if another combined map follows it in the file.**

       printf 'com.lib.L -> q:\n' > lib
       (namemap compose examples/noted.map | head -3; namemap compose lib) > joined
       echo ' at a.a(S:4)' | namemap restore -m joined

   Right: exit 2, "cut short" (rule 10). NOTES.md allows two combined maps in a file, and this one has
   two begin marks and one end mark. Got: `Item.price(Item.java:7)` alone, with its caller `Cart.pay`
   lost. README.md's wording, "no end mark below it", lets this through, but rule 10 doesn't.

3. **A frame with no line isn't restored if its file has a colon,** as Play services' files do.

       printf '\tat a.b.a(com.google.android.gms:play-services-tasks@@18.0.2)\n' | namemap restore -m m

   Right: `at com.shop.Cart.pay(Cart.java)`. NOTES.md says that a frame's file may be any text whose
   parentheses pair up, and the same frame is restored with `:2` or `:-1` after its file. Got: the line
   unchanged.

4. **A source file that only the later map gives is lost, so the maps don't answer as they do in turn.**

       printf 'a.b -> x:\n# {"id":"sourceFile","fileName":"Models.kt"}\n    11:13:void a():1:3 -> m\n' > later
       namemap compose m later -o both
       echo ' at x.m(SourceFile:12)' | namemap restore -m both

   Right: `com.shop.Cart.pay(Models.kt:21)`, which `restore -m later | restore -m m` prints. SPEC.md
   asks for the same answers, and NOTES.md for the file that a map gives. Got: `Cart.java:21`, a file
   that doesn't exist, and the same from `restore -m m -m later`. A test in src/compose.tests expects
   this, but neither README.md nor NOTES.md gave it as a rule or a limit.

5. **Behind a log prefix that no blank follows, the exception isn't seen, though its frames are.**

       grep -H '' examples/noted.txt | namemap restore -m examples/noted.map

   Right: README.md's answer, behind the prefix. An exception counts after the log prefix of the next
   frame (NOTES.md). Got: the null check isn't used, so `Item.price`, which never began, is blamed.
   Likewise `crash.txt:a.d: sold out` keeps its short name above `crash.txt:<tab>at a.b.a(S:2)`.

6. **Frames that aren't indented are missed behind some prefixes, and so are their causes.**

       printf 'web_1 | at a.b.a(S:2)\nweb_1 | Caused by: a.d\n' | namemap restore -m m

   Right: `Cart.pay` and `OutOfStock`, as with no prefix. A frame is "indented or after a log's prefix"
   (NOTES.md), and rule 8 has no exception for this. Got: both lines unchanged. So too with `> `.

### For the owner to decide

I saw each of these. Most follow a written rule or limit, but could hurt a user.

- **Another build's trace is restored in silence** if its mark is `crash.txt:Build-Id: 42`,
  `'Build-Id: 42'`, `X-Build-Id: 42` or `"Build-Id": "42"`, or follows a terminal's color code. Should a
  label that isn't read as a mark at least get a warning?
- **My own trace is refused** for `Build-Id: 41.` at the end of a sentence, or for the `r8-map-id-…` of
  a library's frame whose class no map has.
- **A map that's given twice is applied twice.** With README.md's example, `restore -m both.map -m
  second.map` shows the wrong exception and frames, with exit 0.
- **One id is enough for a chain,** so `--build` passes a second map that has none, whatever its build.
  And a shrinker's own map that's cut after a whole line is used, and can lose a call.
- **Candidates multiply where the later tool gives line 0.** Maps of 13 KB, with 150 overloads folded
  into each other in pairs, compose to 348 MB. And 6,000 overloads of one short name, with gaps between
  their ranges, take 12 seconds and 2.5 GB from maps of 450 KB. README.md says about ten times their size.
- **Good maps are refused** if both tools generate a class with no `$$` in its name, such as
  `com.android.tools.r8.GeneratedOutlineSupport`, even with the same build id. So is a whole map for one
  name with any of `(),#`, as in Kotlin's `issue #12`.
- **Some traces come back unchanged or half restored, with no warning:** one in UTF-16, as Windows
  PowerShell saves it, and `Fatal Exception: a.d`. A message of two lines keeps a null check from being
  used, and an exception with no package from being restored.
- **Some locations are replaced by a guess.** `(Native method)`, as Android's thread dumps spell it,
  becomes `(Cart.java)`. With `com.shop.Cart -> t:`, a script's `at t.map (<anonymous>)` becomes a call
  of `Cart`.

## 2027-01-09, a second look, at b1b6c4f

The code is as it was for the review above, so its bugs are still open. They aren't repeated here.

**Tried.** 150 random traces, with causes, null checks and outlines, behind each of 37 log prefixes.
Refusals in one run and in stages. Names with unusual Unicode, also in `#|` comments. Odd command lines,
closed streams, and `-o` with four writers at once, when it's killed, and onto a dangling link or a private
file. A log of 4 million lines, a million marks, 40 maps in a chain, a class of 65,000 methods, and deeply
nested JSON. No panic, and no map was saved in part.

### Bugs, worst first

Each has exit code 0 and no warning. The maps `m` and `second` are

    com.shop.Cart -> a:
        0:3:void pay():20:23 -> a
        4:6:void add():30:32 -> a
    com.shop.Wallet -> E:

and

    a -> b:
        1:6:void a():1:6 -> a

1. **A map that's refused in one run is accepted once the maps before it have been combined.**

       printf 'a -> c:\n    1:3:void a():4:6 -> a\n' > other
       namemap compose m second -o both
       echo ' at c.a(S:2)' | namemap restore -m both -m other

   `other` is the second tool's map from another build. Right: exit 1 and no output, as with `-m m -m
   second -m other`, which says that an earlier tool had already renamed `a`. NOTES.md has that rule, with
   no exception for a combined map (and see rule 4). Got: `com.shop.Cart.add(Cart.java:31)`.
   `compose both other` succeeds too.

2. **A log's prefix is turned into an exception that was never thrown,** if it's also a class's short name.

       printf 'E: java.lang.IllegalStateException: empty\nE: \tat a.a(S:2)\n' | namemap restore -m m

   Right: the first line unchanged. The frame below shows that `E:` is the prefix, README.md says that a
   prefix is kept, and no map has that exception (rule 5). Got: `com.shop.Wallet:
   java.lang.IllegalStateException: empty`, which reads as one exception that wraps another. With a
   logger's class as the prefix, such as `a.b: `, ordinary lines and `... 3 more` are changed too, while
   the frames keep `a.b: `.

3. **Composing 60 KB of maps takes over two minutes,** if the later map has no line ranges and gives
   overloads names of their own.

       (echo 'C -> a:'; for i in $(seq 1000); do echo "    ${i}1:${i}5:void m$i(T$i) -> a"; done) > one
       (echo 'a -> b:'; for i in $(seq 1000); do echo "    void a(T$i) -> n$i"; done) > two
       namemap compose one two -o big

   Right: seconds. With the same ranges in `two`, it takes 0.9 seconds and writes 30 MB. Got: 139 seconds,
   for 47 MB. With 100 overloads it takes 0.2 seconds, and with 300 it takes 3.3.

4. **An original line of 0 is taken for a real line if its range begins at 0,** which can hide a candidate.

       printf 'a -> b:\n    0:0:void a():0:0 -> a\n' > zero
       echo ' at b.a(S:0)' | namemap restore -m m -m zero

   Right: `add` and `pay` as candidates with no line, as when the range is `0:1`. README.md says that an
   original line of 0 isn't known (and see rule 3). Got: `com.shop.Cart.pay(Cart.java:20)` alone. With
   just `-m zero`, it prints `a.java:0`. A test in src/members.tests expects `0:2:…:0:2` to be read this
   way, so the owner may prefer to make it a rule.

### For the owner to decide

I saw each of these. Most follow a written rule or limit, but could hurt a user.

- **Maps in the wrong order are accepted if both tools keep every class's name,** and rename only methods.
  A frame of `pay` then came back as `add`, with exit 0.
- **Test reports are half restored, with no warning.** After `am instrument`'s `INSTRUMENTATION_STATUS:
  stack=`, the exception isn't seen, so its null check isn't used. In JUnit's XML, `a.&lt;init&gt;(S:2)`
  gets its original class and file but keeps line 2, where the map gives 21.
- **Two combined maps with notes in one file can restore a frame twice.** If the lower one gives a class
  that's a short name in the upper, as a library's `b` may be, the frame becomes an unrelated call. With
  `--ignore-notes` it's right, though no note asks for the change (rule 11).
- **A combined map that lost its first lines is used,** though its end mark shows that. Its id goes with
  them, so another build's trace gets only a warning. And a line that's mended by hand in a combined map
  with notes is ignored in silence.
- **Two overloads with one range, and original lines of their own, are shown as one calling the other.**
- **A file can come out worse than it went in, or than a pipe gives.** A kept class's true
  `Helper.run(Main.java:5)` becomes `Helper.java:5`. And if only the later map gives a kept class a file,
  and that's `SourceFile`, it's printed so. Whoever mends bug 4 of the first review could spread this.
- **My own trace is refused** if both maps have a `pg_map_id`, and its frames still have the first's.
- **Slips on the command line pass.** `restore -m first second < crash` prints the map `second` as the
  trace. `compose -o first second` overwrites the map `first`. Of `--build 42 --build 41`, or two stamps,
  only the last counts.
