# namemap

Combines the maps that code shrinkers such as ProGuard and R8 leave, and restores crash traces with
them: original names and lines, calls that were folded into their callers, and every candidate for
a short name that could mean several methods.

Build it with `stet release -o out/namemap`.

    namemap compose MAP... [-o FILE] [--build ID] [--stamp ID]
    namemap restore -m MAP [-m MAP]... [--build ID] [--ignore-notes] [TRACE]

Give maps in the order that their tools ran. `restore` reads standard input if there's no TRACE.
The exit code is 1 if a map is from a different build or out of order, 2 for a wrong command line or
input that can't be read, and 3 if the output couldn't be written.

## Example

    out/namemap compose examples/first.map examples/second.map -o out/both.map
    out/namemap restore -m out/both.map examples/crash.txt

That turns

    Build-Id: shop-41
    b: the last one was sold
        at a.a(SourceFile:3)
        at android.view.View.performClick(View.java:7448)
        at a.a(Unknown Source)

into

    Build-Id: shop-41
    com.shop.OutOfStock: the last one was sold
        at com.shop.Item.check(Item.java:7)
        at com.shop.Cart.add(Cart.kt:23)
        at com.shop.Main.onClick(Main.java:51)
        at android.view.View.performClick(View.java:7448)
        at com.shop.Main.onClick(Main.java) [candidate 1 of 2]
        at com.shop.Main.onKey(Main.java) [candidate 2 of 2]

## What a map means

    com.shop.Cart -> a:
        int count -> a
        1:3:void add(com.shop.Item):20:22 -> a
        4:4:void com.shop.Item.check():7:7 -> a
        4:4:void add(com.shop.Item):23 -> a

- Lines 1 to 3 of `a.a` are lines 20 to 22 of `add`. With one original line, the whole range is that
  line. With none, the lines weren't changed. An original line of 0 means that it isn't known.
- Neighbors with the same range and short name are calls in one frame, innermost first. So line 4 is
  `check`, called from line 23 of `add`.
- A frame means every entry whose range has its line. If there's none, it means the methods of that
  name that have no range. Failing that, or if the frame has no line, every method of that name is a
  candidate, and is shown without a line.
- A class or a method that isn't listed kept its name, but see "Limits" for garbled methods.
- A class's file is the first that its maps give. If an earlier tool renamed it and gave it none, the
  first later file that ends in `.kt` counts, in folded calls too.
- A class's name may have spaces, as Kotlin's `CartTest$adds up$1` does. But a member's type ends at
  its first space, and the rest is taken for part of the member's name. So where a combined map's
  return type or field type would have a space, it has `_`.

A combined map has the same format. It may list a class or a method a second time, under the name
that the first tool gave it, because the maps in turn would restore that name too. Other tools
ignore its `namemap.*` comments, and so would take two candidates with one range for folded calls.

## R8's notes

A note is a JSON comment whose `id` is `com.android.tools.r8.` and one of four names. It belongs to the
nearest method line above it. `synthesized` and `outline` mark that line's method, in all its ranges
under that header and short name. The other two belong to its entry: one range's folded calls.

1. `rewriteFrame` leaves out an entry's innermost calls, which never began, if the line right above the
   frame has `java.lang.NullPointerException` as its exception.
2. If several of an entry's calls remain and the outermost is `synthesized`, that one is left out.
3. `outlineCallsite` has positions, such as `{"1":6}`. If the line right above is a frame of an `outline`
   at line 1, and has one candidate, the entry means what line 6 would, with rule 2 applied.

With examples/noted.map, which is

    com.shop.Cart -> a:
        4:4:int com.shop.Item.price():7:7 -> a
        4:4:void pay():23 -> a
          # {"id":"com.android.tools.r8.rewriteFrame","conditions":["throws(Ljava/lang/NullPointerException;)"],"actions":["removeInnerFrames(1)"]}
        5:5:void pay():0:0 -> a
          # {"id":"com.android.tools.r8.outlineCallsite","positions":{"1":6}}
        6:6:void pay():30:30 -> a
    com.shop.Cart$$Outline0 -> b:
        1:1:void m():0:0 -> a
          # {"id":"com.android.tools.r8.outline"}
    com.shop.Main$$Lambda0 -> c:
        1:1:void com.shop.Main.lambda$show$0():51:51 -> run
        1:1:void run():0 -> run
          # {"id":"com.android.tools.r8.synthesized"}

`out/namemap restore -m examples/noted.map examples/noted.txt` turns

    java.lang.NullPointerException
        at a.a(SourceFile:4)
        at c.run(SourceFile:1)
    Caused by: java.lang.Error
        at b.a(SourceFile:1)
        at a.a(SourceFile:5)

into

    java.lang.NullPointerException
        at com.shop.Cart.pay(Cart.java:23)
        at com.shop.Main.lambda$show$0(Main.java:51)
    Caused by: java.lang.Error
        at com.shop.Cart$$Outline0.m(Cart.java)
        at com.shop.Cart.pay(Cart.java:30)

`--ignore-notes` shows everything that was compiled in, as if the notes were deleted. Here that brings
back `Item.price` and `Main$$Lambda0.run`, and the last frame loses its line.

Notes change nothing for a frame with no line, or with one that no entry has. A note is ignored if it's
malformed, is right below a header or a field, has other conditions or actions, or would leave no call.

Any of the tools may have notes. Each map's apply to the calls that the later maps gave, as though those
were frames of the trace. So if there are notes, a combined map also keeps each map's classes and
methods, in comments that begin with `#|`, which can double its size. **Older combined maps have no
notes. Compose them again from the tools' own maps to gain them.**

## Maps that were cut short

A combined map's first line is `# {"id":"namemap.begin"}`, and its last is `# {"id":"namemap.end"}`.
Both commands refuse a map that's empty, that doesn't end in a line feed, or that has a begin mark
with no end mark below it. A map with neither mark, such as a shrinker's own or an older combined one,
still opens. If such a map was cut after a whole line, that can't be detected.

## Traces in logs

A frame may have blanks before its parenthesis, and a trace's lines may begin with a log's prefix,
such as `E AndroidRuntime:`. Both are kept. It takes a frame to show where a prefix ends: the next one
below, or for `Caused by:` and `Suppressed:` also the nearest one above. A prefixed line with no frame
above or below to show that stays as it is.

A prefix may also be a class's short name, such as `E:`. If a line begins with the very prefix of the next
frame or of the nearest one above, and that frame is indented behind it, the prefix stays, and only an
exception after it is restored. So a true exception of that name stays short if it begins such a line.
If the frame isn't indented, or its prefix has another time, the name can still be taken for an exception.

Saved traces may be joined. A byte-order mark at the start of any line is passed over, and stays in the
output once.

## Builds

Put `# build_id: ID` in each map, and `Build-Id: ID` in each trace, or pass `--build ID`. Ids that
differ are refused, as is a frame whose `r8-map-id-…` doesn't match the map's `# pg_map_id:`. Without
ids, maps are refused if their class names show that one doesn't follow another, but a trace can't be
checked.

One such sign is a map that starts from a class that an earlier tool had already renamed, unless the
class has `$$` in its name. A combined map lists those classes in `namemap.renamed` comments, where its
headers don't show them, so it refuses such a map too. **Older combined maps don't have that list. They
still open, but a map that starts from a name between their tools isn't refused. Compose them again from
the tools' own maps.**

Shrinkers write no `# build_id:`, so let `compose` add it, to one map or several:

    namemap compose first.map second.map --stamp shop-41 -o both.map

The combined map then has `# build_id: shop-41` right below its begin mark, and that counts like an id
that was written by hand, also when the map is combined again. The maps that you give aren't changed.
An id has to be one word. `--build` looks at the maps as they're given, so a stamp doesn't satisfy it in
the same run. A stamp never replaces an id: maps that already have a different one are refused.

`Build-Id:` counts at the start of a word, and right after any of `([{",;`. It agrees with the maps
just if it gives their whole id and then a blank, the line's end, or one of `)]}",;`. An id may hold
punctuation, as `4.2(41)` does. A mark also ends where the next one begins.

## Limits

- Other layouts of a trace aren't read. `Fatal Exception: a.d`, and `Caused by a.d` with no colon, stay
  as they are. If a whole trace is on one line, only one of its frames is restored.
- A garbled method isn't decoded. If a frame's method holds a `;`, as XML's `&lt;init&gt;` does, or ends in
  ` + ` and digits, its line stays as it is, unless the maps list that very method for its class. That
  also goes for a true method of such a name that they don't list.
- A mark isn't read as a field of JSON. `"Build-Id": "41"` is no mark, so any build's map restores its
  trace, and build 42's own map refuses `Build-Id: "42"`.
- A byte-order mark only counts at the very start of a line. So end each trace with a line feed before you
  join them, or a `Build-Id:` that begins the next is missed.
- Two builds can't be told apart if one's id is the other's, with a comma or the like and more after
  it. Build `42`'s map accepts `Build-Id: 42,1`.
- An id that itself holds a mark, as `Build-Id:41` does, is read in a trace as two marks. So a map with
  such an id, stamped or written by hand, refuses its own traces.
- Other tools don't see the notes in a map that combines several. And where such a map has notes, its
  frames are restored from its `#|` comments, so a member or a note that's changed by hand elsewhere in
  one of its classes has no effect on them without `--ignore-notes`.
- Once a tool has renamed a class, a later map's file for it is ignored unless it ends in `.kt`. That
  keeps out `SourceFile`, but also a true `Shop.java`, so the file is guessed. Older combined maps lost
  the `.kt` files too, until they're composed again.
- If the later maps are combined first, and put behind the first, two odd kinds of class can get another
  file. One is renamed, renamed back, and then given a file that isn't Kotlin's. The other has two short
  names in one map, which are given different files. Combine all the maps in one run.
- A combined map that was cut short is still used if another combined map follows it in the file, and its
  frames can then lose calls. Keep each combined map in a file of its own.
- A frame with no line stays as it is if its file has a colon, as Play services'
  `com.google.android.gms:play-services-tasks@@18.0.2` does.
- Behind a prefix that no blank follows, such as `grep -H`'s `crash.txt:`, frames are restored, but the
  exception above them isn't seen. It stays short, and a null check isn't used.
- Frames that aren't indented are missed, and so are their causes, behind a prefix that doesn't end in
  `: ` or `] `, such as `web_1 | ` or `> `.
- Composing is slow if the later map has no line ranges, and gives many overloads names of their own. With
  1,000 of them, maps of 60 KB take over two minutes.
- An original line of 0 is taken for a real line if its range begins at 0 too, as in `0:0:void a():0:0`.
  That can show line 0, or hide a candidate that an earlier map has.

## What's proved, and what's tested

The numbers are those of the rules in NOTES.md. Three gaps apply throughout:

- **Reading and writing a map's text are mostly only tested.** That includes how each line is parsed,
  which class a member goes under, which neighbors are folded calls, which comments give ids and files,
  and the `#|` comments. Unless they say otherwise, the proofs are about the maps as they were read.
- **Recognizing a trace's lines is only tested:** which are frames, which methods look garbled, which
  names are exceptions, and where a log's prefix ends. A frame or an exception that's missed stays short,
  with no warning.
- **That no run panics is only tested.** Each proof covers every run that doesn't.

The proofs take what a frame means from src/meanings.stet and src/noted_meanings.stet, and what may
become of a line from src/rewriting.stet.

**Combining (1).** Proved: before it's written as text, the combined map of any number of maps restores
every trace to the same bytes as `restore -m FIRST -m SECOND …` does, with notes or with
`--ignore-notes`. It has their first build id and their last R8 map id. Piping one `restore` into another
isn't covered, and can give another file name. Only tested: that the saved map gives those answers too,
on thousands of random chains of up to four maps. So are fields and signatures, which no trace shows, and
using a combined map beside other maps.

**Calls and candidates (2, 3).** Proved: a frame of a mapped class is replaced by every meaning that the
maps give it, once each, and by nothing else, unless its method looks garbled and isn't listed. Each
comes with its class, method and line, and with all its folded calls in order, apart from what notes
change. If the frame has no line, every method of that name is shown, and none is given a line. Unless
the trace says `Native Method`, a call has the first file that counts for its class, which after a
renaming has to be a `.kt` file. Where no map's file applies, a trace's `.kt` file is kept for the calls
of the frame's own class. The guess at any other file is only tested.

**Notes (2).** Proved: given an entry's notes and what's above the frame, its candidates are just
those that "R8's notes" describes, map by map, and each has at least one call. An entry with no notes is
shown in full. A null check is never used unless the line right above has
`java.lang.NullPointerException` as a whole name, nor positions unless it's an outline's frame. With
`--ignore-notes`, only the maps' ranges and calls count. Only tested: that a map's notes are found and
put on the right entries, that reading them changes nothing else, and that a null check is used when
that name is the line's exception, and not when it's part of a message.

**Builds (4).** Proved: the maps that are combined or applied never name two builds, and they name
the one that `--build` asks for. A trace is refused as another build's just if it has a `Build-Id:` that
disagrees with the maps' id, or a frame whose R8 map id disagrees with the last one that the maps give.
No map or trace is written until the ones that are used have passed these checks. This covers only the
marks that "Builds" describes, so one such as `crash.txt:Build-Id: 42` refuses nothing. Before it's
written as text, a combined map counts just the same classes as renamed as its maps do, and a map that's
refused for starting from one is refused after it too. Only tested: that the saved map does so, the
reason that's given, and the other ways of telling from class names that maps don't follow each other.

**Stamps (1, 4).** Proved: before the combined map is written as text, a stamp sets its build id and
changes nothing else. An id that the maps already have is never replaced. A trace that isn't refused is
restored to the same bytes with the stamp as without. Only tested: which ids are one word, where the line
is written, and that it reads back from a saved map.

**Other lines (5).** Proved: the output is each line's replacement, in order, and nothing else. No line
is lost. A line that isn't a frame of a mapped class, or whose method looks garbled and isn't listed,
comes out byte for byte, or with one class name restored. Such a name begins the line or follows a blank,
and has nothing after it but a message. The text around a frame is kept, except that one such name may be
restored before the frame. Each line keeps its ending and, once, a byte-order mark at its start. A
location that ends in a line and a column, such as `app.js:12:345`, is never taken for a frame's.

**Reading and saving maps (6).** Proved: a map is only accepted if each of its lines is blank, a comment,
or a header or member that parses, and no class, call or id that they give is then lost. If a map is
refused, no map or trace is written. `-o` is only written once the system has said that it's none of the
given maps, and `restore` writes no file. Only tested: that reading adds nothing of its own, that valid
maps are accepted and used in their order, and that `-o` saves the whole text or nothing.

**Cut maps (6).** Proved: a map is refused as cut short just if it's empty, doesn't end in a line feed,
or has a begin mark with no end mark below it. No map or trace is then written. Any end mark will do, so
a cut map can pass if another combined map follows it in the file. Only tested: which lines are those
marks, and that a combined map has them first and last and nowhere else, so that on its own it's refused
wherever it's cut.

**Blanks (7).** Proved: once a frame's `at` is found, blanks before its parenthesis don't change whether
it's a frame, or its class, method, file or line.

**Log prefixes (8).** Proved: once a log's prefix is known from the frames above, a `Caused by:` or
`Suppressed:` right after that very prefix gives the same class as it would with no prefix. And a line
that begins with an indented frame's known prefix keeps it, on each line that replaces it, unless the
line's own frame begins inside it, or the prefix has no colon and the line goes on with its last word.
Only tested: finding those frames, that a cause's class is then restored, causes that quote a frame, and
prefixes that differ in their times.

Checked at run time: that each method has a call, that no restored line falls outside the lines that Java
allows, and that no entry has a null check that would leave it no call.

## Time and memory

Everything is held in memory, which takes about ten times the size of the maps. Composing an 80 MB
map with a second one takes 3 seconds and 1.7 GB. If several folded calls of one frame are each
ambiguous, every combination is a candidate, so their numbers multiply: six calls of ten overloads
each take 214 MB of a combined map. With a note on every third line, maps of 164 MB compose in 3
seconds, to 357 MB. Restoring with that takes 2 seconds and 2.4 GB, and with the maps in turn 1
second and 0.8 GB.
