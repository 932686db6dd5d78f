# namemap

Combines the maps that code shrinkers such as ProGuard and R8 leave, and restores crash traces with
them: original names and lines, calls that were folded into their callers, and every candidate for
a short name that could mean several methods.

Build it with `stet release -o out/namemap`.

    namemap compose MAP... [-o FILE] [--build ID]
    namemap restore -m MAP [-m MAP]... [--build ID] [TRACE]

Give maps in the order that their tools ran. `restore` reads standard input if there's no TRACE.
The exit code is 1 if a map is from a different build or out of order, 2 for a wrong command line or
input that can't be read, and 3 if the output couldn't be written.

## Example

    out/namemap compose examples/first.map examples/second.map -o out/both.map
    out/namemap restore -m out/both.map examples/crash.txt

That turns

    Build-Id: shop-41
    b: the last one was sold
        at a.a(SourceFile:3)
        at android.view.View.performClick(View.java:7448)
        at a.a(Unknown Source)

into

    Build-Id: shop-41
    com.shop.OutOfStock: the last one was sold
        at com.shop.Item.check(Item.java:7)
        at com.shop.Cart.add(Cart.kt:23)
        at com.shop.Main.onClick(Main.java:51)
        at android.view.View.performClick(View.java:7448)
        at com.shop.Main.onClick(Main.java) [candidate 1 of 2]
        at com.shop.Main.onKey(Main.java) [candidate 2 of 2]

## What a map means

    com.shop.Cart -> a:
        int count -> a
        1:3:void add(com.shop.Item):20:22 -> a
        4:4:void com.shop.Item.check():7:7 -> a
        4:4:void add(com.shop.Item):23 -> a

- Lines 1 to 3 of `a.a` are lines 20 to 22 of `add`. With one original line, the whole range is that
  line. With none, the lines weren't changed. An original line of 0 means that it isn't known.
- Neighbors with the same range and short name are calls in one frame, innermost first. So line 4 is
  `check`, called from line 23 of `add`.
- A frame means every entry whose range has its line. If there's none, it means the methods of that
  name that have no range. Failing that, or if the frame has no line, every method of that name is a
  candidate, and is shown without a line.
- A class or a method that isn't listed kept its name.

A combined map has the same format. It may list a class or a method a second time, under the name
that the first tool gave it, because the maps in turn would restore that name too. Other tools
ignore its `namemap.*` comments, and so would take two candidates with one range for folded calls.

## Traces in logs

A frame may have blanks before its parenthesis, and a trace's lines may begin with a log's prefix,
such as `E AndroidRuntime:`. Both are kept. It takes a frame to show where a prefix ends: the next one
below, or for `Caused by:` and `Suppressed:` also the nearest one above. A prefixed line with no frame
above or below to show that stays as it is.

## Builds

Put `# build_id: ID` in each map, and `Build-Id: ID` in each trace, or pass `--build ID`. Ids that
differ are refused, as is a frame whose `r8-map-id-…` doesn't match the map's `# pg_map_id:`. Without
ids, two maps are refused if their class names show that one doesn't follow the other, but a trace
can't be checked.

## What's proved, and what's tested

Proved, for every run that doesn't panic:

- Looking up a method at a line finds exactly the entries that cover it, if any do. With no line,
  no method of that name is left out.
- A line is shifted, fixed or dropped as its entry says, and a call that both maps list
  gets the line that they give in turn.
- Composing splits a method's lines into stretches that cover them all, and neither map changes its
  choice of entries within a stretch.
- Maps that name different builds don't pass the check, and nor does a trace that names another
  build than its maps. No map or trace is written before those checks have passed.

Only tested:

- That the whole combined map, saved and read back, gives the same answers as its maps in turn. This
  is compared with a separate, plain model on thousands of random chains of up to three maps.
- Reading and writing maps and traces, finding the ids in them, and passing other lines through.
- That blanks before a frame's parenthesis change no call or line, and that a log's prefix doesn't
  change which causes are restored below a frame.
- R8's map ids, and refusing maps by their class names.
- That `-o` saves all or nothing, and never replaces one of the maps.

Everything is held in memory, which takes about ten times the size of the maps. Composing an 80 MB
map with a second one takes 3 seconds and 1.7 GB. If several folded calls of one frame are each
ambiguous, every combination is a candidate, so their numbers multiply.
