# namemap

A code shrinker, such as ProGuard or R8, gives an app's classes and methods short names, and folds some
calls into their callers. That makes the app's crash traces unreadable. The shrinker also leaves a *map*,
which lists what it changed.

`namemap` uses those maps to turn a crash trace back into the original names and lines. If two or more
tools ran on the app, it can combine their maps into one. It refuses a map that it can tell is from
another build. This page gives the main rules, and NOTES.md has the finer ones.

## Restoring a trace

Build the program, combine the two maps in examples/, and restore a trace with the result:

    stet release -o out/namemap
    out/namemap compose examples/first.map examples/second.map -o out/both.map
    out/namemap restore -m out/both.map examples/crash.txt

The trace in examples/crash.txt is

    Build-Id: shop-41
    b: the last one was sold
        at a.a(SourceFile:3)
        at android.view.View.performClick(View.java:7448)
        at a.a(Unknown Source)

and the last command prints

    Build-Id: shop-41
    com.shop.OutOfStock: the last one was sold
        at com.shop.Item.check(Item.java:7)
        at com.shop.Cart.add(Cart.kt:23)
        at com.shop.Main.onClick(Main.java:51)
        at android.view.View.performClick(View.java:7448)
        at com.shop.Main.onClick(Main.java) [candidate 1 of 2]
        at com.shop.Main.onKey(Main.java) [candidate 2 of 2]

Each `at` line is a *frame*. The first frame became three, because the tools had folded three calls into
it. The second isn't in the maps, so it stayed as it was. The third has no line number and could mean
either of two methods, so both are shown as *candidates*.

You don't have to combine the maps first. This prints the same:

    out/namemap restore -m examples/first.map -m examples/second.map examples/crash.txt

## The commands

    namemap restore -m MAP [-m MAP]... [--build ID] [--ignore-notes] [TRACE]
    namemap compose MAP... [-o FILE] [--build ID] [--stamp ID]

Always give the maps in the order that their tools ran. `restore` reads standard input if you name no
TRACE, and `compose` prints the combined map if you leave out `-o`.

| Option | What it does |
|-|-|
| `--build ID` | Refuses the maps unless they say that they're from this build. |
| `--stamp ID` | Writes this build id into the combined map. |
| `--ignore-notes` | Shows every call that was compiled in, whatever R8's notes say. |

| Exit code | What went wrong |
|-|-|
| 1 | The maps or the trace are from different builds, or the maps are out of order. |
| 2 | The command line is wrong, or an input can't be read. |
| 3 | The output couldn't be written. |

## Keeping builds apart

Another build's map gives answers that look right and aren't. To guard against that, put a line
`# build_id: ID` in each map, and either have `Build-Id: ID` in each trace or pass `--build ID`. The
program refuses ids that differ. It also refuses a trace if a frame's `r8-map-id-…` doesn't match the
map's `# pg_map_id:`. Those two ways for a trace to name its build are its *build marks*.

Shrinkers don't write `# build_id:`, so let `compose` add it, to one map or to several:

    namemap compose first.map second.map --stamp shop-41 -o both.map

The id has to be one word. The maps that you give aren't changed, and they're refused if they already have
a different id.

The maps are also refused if their class names show that one doesn't follow another. Class names can't show
which build a trace is from, so without ids a trace isn't checked.

## Traces in logs

A trace's lines may begin with a log's prefix, such as `E AndroidRuntime:`, and a frame may have blanks
before its parenthesis. Both are kept. Only a frame shows where a prefix ends, so the program looks at the
next frame below a line. For `Caused by:` and `Suppressed:`, it looks at the nearest frame above too.

You may join saved traces into one file. A byte-order mark at the start of any line is passed over, and
comes out once.

## How a map is read

    com.shop.Cart -> a:
        int count -> a
        1:3:void add(com.shop.Item):20:22 -> a
        4:4:void com.shop.Item.check():7:7 -> a
        4:4:void add(com.shop.Item):23 -> a

- The header says that `com.shop.Cart` became `a`. The indented lines are its fields and methods.
- Lines 1 to 3 of `a.a` are lines 20 to 22 of `add`. If a map gives one original line, the whole range
  means that line. If it gives none, the lines weren't changed. An original line of 0 isn't known.
- Neighboring lines with the same range and short name make one *entry*, whose calls were folded together
  and are listed innermost first. So line 4 is `check`, called from line 23 of `add`.
- A frame means every entry whose range has its line. If there's none, it means the methods of that name
  that have no range. Failing that, or if the frame has no line, every method of that name is a candidate,
  and is shown without a line.
- A class or a method that isn't listed kept its name.
- A class's source file is the first that its maps give. If an earlier tool renamed the class and gave it
  no file, the first later file that ends in `.kt` counts. That goes for folded calls too.

A combined map has the same format, and keeps what that format can't say in `namemap.*` comments.
Its first line is a *begin mark*, `# {"id":"namemap.begin"}`, and its last is an *end mark*,
`# {"id":"namemap.end"}`. Both commands refuse a map as cut short if it's empty, doesn't end in a line
feed, or has a begin mark with no end mark below it.

## R8's notes

R8 adds *notes* to its maps, which say when a call shouldn't be shown or belongs on another line. A note
is a JSON comment whose `id` begins with `com.android.tools.r8.`, and it belongs to the nearest method
line above it. Four kinds are used:

1. `rewriteFrame` is a null check. If the exception right above the frame is
   `java.lang.NullPointerException`, the entry's innermost calls never began, and are left out.
2. `synthesized` says that R8 generated a method. If several of an entry's calls remain and the outermost
   is such a method, it's left out.
3. `outline` says that a method holds code that R8 moved out of its callers. `outlineCallsite` gives such
   a caller positions, such as `{"1":6}`. If the line right above is an outline's frame at line 1, and has
   one candidate, the entry means what line 6 would, again without a generated caller.

The map in examples/noted.map has all four, and
`out/namemap restore -m examples/noted.map examples/noted.txt` turns

    java.lang.NullPointerException
        at a.a(SourceFile:4)
        at c.run(SourceFile:1)
    Caused by: java.lang.Error
        at b.a(SourceFile:1)
        at a.a(SourceFile:5)

into

    java.lang.NullPointerException
        at com.shop.Cart.pay(Cart.java:23)
        at com.shop.Main.lambda$show$0(Main.java:51)
    Caused by: java.lang.Error
        at com.shop.Cart$$Outline0.m(Cart.java)
        at com.shop.Cart.pay(Cart.java:30)

With `--ignore-notes`, `Item.price` and `Main$$Lambda0.run` come back, and the last frame loses its line.

If any of its maps has notes, a combined map also keeps each map's classes and methods, in comments that
begin with `#|`. That can double its size.

## Limits

### Traces that aren't fully restored

- Other layouts of a trace aren't read. `Fatal Exception: a.d`, and `Caused by a.d` with no colon, stay
  as they are. If a whole trace is on one line, only one of its frames is restored.
- A *garbled* method isn't decoded. That's one that holds a `;`, as XML's `&lt;init&gt;` does, or ends in
  ` + ` and digits. Its frame stays as it is, unless the maps list that very method for its class. The
  same happens to a true method of such a name that they don't list.
- A frame with no line stays as it is if its file has a colon, as Play services'
  `com.google.android.gms:play-services-tasks@@18.0.2` does.

### Log prefixes

- A line with a prefix stays as it is if no frame above or below shows where the prefix ends.
- If no blank follows the prefix, as with `grep -H`'s `crash.txt:`, frames are restored, but the exception
  above them isn't seen. It stays short, and a null check isn't used.
- Frames that aren't indented are missed, and so are their causes, behind a prefix that doesn't end in
  `: ` or `] `, such as `web_1 | ` or `> `.
- A prefix that's a class's short name can be restored as an exception if the frame isn't indented, or if
  the frame's prefix has another time. The other way round, a true exception stays short if its line
  begins with the very prefix of an indented frame nearby.
- A log's only frame can have a short name in its prefix restored, if the frame is a library's and the
  prefix is longer than that name, as in `a.b: main: `.

### Telling builds apart

- A build mark isn't read as a field of JSON. `"Build-Id": "41"` is no mark, so any build's map restores
  its trace, and build 42's own map refuses `Build-Id: "42"`. Nor is `crash.txt:Build-Id: 42` a mark.
- A byte-order mark only counts at the very start of a line. So end each trace with a line feed before you
  join them, or a `Build-Id:` that begins the next one is missed.
- Two byte-order marks in a row hide a `Build-Id:`.
- Two builds can't be told apart if one's id is the other's, with a comma or the like and more after it.
  Build `42`'s map accepts `Build-Id: 42,1`.
- An id that itself holds a build mark, as `Build-Id:41` does, is read in a trace as two marks. So a map
  with such an id, stamped or written by hand, refuses its own traces.

### The order of maps

- Maps in the wrong order pass if both tools keep every class's name.
- A map that's given again after its combined map can be applied twice, with no warning.

### Files and lines

- Once a tool has renamed a class, a later map's file for it is ignored unless it ends in `.kt`. That
  keeps out the stand-in `SourceFile`, but also a true `Shop.java`, so the file is then guessed.
- If the later maps are combined first, and put behind the first map, two odd kinds of class can get
  another file. One is renamed, renamed back, and then given a file that isn't Kotlin's. The other has two
  short names in one map, which are given different files. To avoid both, combine all the maps in one run.
- Piping one `restore` into another can give another file name than one run with both maps does.
- An original line of 0 is taken for a real line if its range begins at 0 too, as in `0:0:void a():0:0`.
  That can show line 0, or hide a candidate that an earlier map has.

### Maps that were cut short

- A map with no begin mark, such as a shrinker's own, is still used if it was cut after a whole line.
- A combined map that was cut short is still used if another combined map follows it in the file, and its
  frames can then lose calls. Keep each combined map in a file of its own.

### Combined maps

- Other tools ignore the `namemap.*` comments, and so would take two candidates with one range for folded
  calls. Nor do they see the notes in a map that combines several.
- Where such a map has notes, its frames are restored from its `#|` comments. So if you change a member or
  a note by hand elsewhere in one of its classes, that has no effect on them without `--ignore-notes`.
- **Maps that an older `namemap` combined still open, but compose them again from the tools' own maps.**
  They may lack the notes, the later tools' `.kt` files, the begin and end marks, and the list of renamed
  classes. Without that list, a map that starts from a name between their tools isn't refused.

### Time and memory

- Everything is held in memory, which takes about ten times the size of the maps. Composing an 80 MB map
  with a second one takes 3 seconds and 1.7 GB.
- With a note on every third line, maps of 164 MB compose in 3 seconds, to a map of 357 MB. Restoring
  with that takes 2 seconds and 2.4 GB, and with the separate maps 1 second and 0.8 GB.
- If several folded calls of one frame are each ambiguous, every combination is a candidate. Six calls of
  ten overloads each take 214 MB of a combined map.
- Composing is slow if the later map has no line ranges, and gives many overloads names of their own. With
  1,000 of them, maps of 60 KB take over two minutes.

## What's proved, and what's only tested

Stet's compiler proves some things for every input, which `stet prove` checks. The rest is only tested, on
examples and on random inputs, by `stet test --scripts`. Three things are only tested throughout:

- **Most of reading and writing a map's text.** That includes how each line is parsed, which class a
  member goes under, which neighbors are folded calls, which comments give ids and files, and the `#|`
  comments. Unless they say otherwise, the proofs are about the maps as they were read.
- **Recognizing a trace's lines.** That's which lines are frames, which methods look garbled, which names
  are exceptions, and where a log's prefix ends. One that's missed stays short, with no warning.
- **That the program never panics.** Each proof covers every run that doesn't. It checks as it runs that
  each method has a call, that no restored line is outside those that Java allows, and that no null check
  would leave an entry with no call.

The rules' numbers below are those in NOTES.md.

### Combining (rule 1)

It's proved that, before it's written as text, the combined map of any number of maps restores every trace
to the same bytes as `restore -m FIRST -m SECOND …` does, with notes or without. It has their first build
id and their last R8 map id. A stamp sets the build id and changes nothing else, so a trace that isn't
refused is restored to the same bytes.

It's only tested that the saved map gives those answers too, on thousands of random chains of up to four
maps. The same goes for fields and signatures, which no trace shows, for using a combined map beside other
maps, and for which stamps are one word, where they're written and that they read back.

### Calls and candidates (rules 2 and 3)

It's proved that a frame of a mapped class is replaced by every meaning that the maps give it, once each,
and by nothing else, unless its method looks garbled and isn't listed. Each meaning has its class, method
and line, and all its folded calls in order, apart from what notes change. If the frame has no line, every
method of that name is shown, and none is given a line.

It's also proved that a call has the first file that counts for its class, unless the trace says
`Native Method`. If no map's file counts, a trace's `.kt` file is kept for the calls of the frame's own
class. The guess at any other file is only tested.

### Notes (rule 2)

It's proved that, given an entry's notes and what's above the frame, its candidates are just those that
"R8's notes" describes, map by map, and that each has at least one call. An entry with no notes is shown
in full. A null check is never used unless the line right above has `java.lang.NullPointerException` as a
whole name, and positions are never used unless that line is an outline's frame. With `--ignore-notes`,
only the maps' ranges and calls count.

It's only tested that a map's notes are found and put on the right entries, and that reading them changes
nothing else. It's also only tested that a null check is used when that name is the line's exception, and
not when it's part of a message.

### Builds (rule 4)

It's proved that the maps that are used never name two builds, that they name the one that `--build` asks
for, and that a stamp never replaces their id. A trace is refused as another build's exactly when one of
its build marks disagrees with the maps. Nothing is written until the maps and the trace have passed these
checks. Before it's written as text, a combined map counts the same classes as renamed as its maps do, so
a map that they refuse for starting from one is refused after it too.

It's only tested that the saved map does so. The reason that's given, and the other ways of telling from
class names that maps don't follow each other, are only tested too.

### Other lines (rule 5)

It's proved that the output is each line's replacement, in order, and nothing else, so no line is lost.
Each line keeps its ending and, once, a byte-order mark at its start. A line that isn't restored as a frame
comes out byte for byte, or with one class name restored. Such a name begins the line or follows a blank,
and has nothing after it but a message. The text around a frame is kept, except that one such name may be
restored before it. A location that ends in a line and a column, such as `app.js:12:345`, is never taken
for a frame's.

### Reading and saving maps (rule 6)

It's proved that a map is only accepted if each of its lines is blank, a comment, or a header or member
that parses, and that no class, call or id that they give is then lost. A map is refused as cut short in
exactly the three cases that "How a map is read" gives. If a map is refused, nothing is written. `compose`
only writes to `-o` once the system has said that it's none of the given maps, and `restore` writes no file.

It's only tested that reading adds nothing of its own, that valid maps are accepted and used in their
order, and that `-o` saves the whole text or nothing. It's also only tested which lines are begin and end
marks, and that a combined map has them first and last and nowhere else, so that on its own it's refused
wherever it's cut.

### Blanks and log prefixes (rules 7 and 8)

It's proved that, once a frame's `at` is found, blanks before its parenthesis don't change whether it's a
frame, or its class, method, file or line.

It's proved that, once the frames above have shown a log's prefix, a `Caused by:` or `Suppressed:` right
after that very prefix is read as the same class as it would be with no prefix. A line that begins with an
indented frame's known prefix keeps it, on each line that replaces it. That leaves out a line whose own
frame begins inside the prefix, and one that goes on with the last word of a prefix that has no colon.

It's only tested that those frames are found, and that a cause's class is then restored. Causes that quote
a frame, and prefixes that differ in their times, are only tested too.

## Finding your way in src/

| To see how it | Start at |
|-|-|
| reads its arguments and files | main.stet |
| reads and writes a map | map_reader.stet, map_writer.stet |
| checks the maps' and the trace's builds | builds.stet, build_marks.stet |
| combines maps | compose.stet |
| restores a trace | traces.stet, which calls exceptions.stet and frame_writer.stet |
| picks a call's file | source_files.stet |
| defines, for the proofs, what a frame means | meanings.stet, noted_meanings.stet |
| defines what may become of a line | rewriting.stet |

A rule's tests are together in one .tests file, named after its module or its subject. They share the
samples in samples.tests and the helpers in helpers.tests, and model.tests is a slow, plain model that
they compare the program with.
