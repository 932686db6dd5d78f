# Notes

## Open questions about the spec

1. **Which format?** The spec names none. Its description fits the maps of ProGuard and R8, and
   Java-style traces, so those are what's read.
2. **How is a build recognized?** A map may say `# build_id: ID`, and a trace `Build-Id: ID`. Both
   are our own convention. R8's `# pg_map_id:` is compared with `r8-map-id-…` in frames too. Two
   maps are also refused if their class names show that one doesn't follow the other. A trace with
   no id can't be told from another build's, so it's restored, unless `--build` says otherwise.
3. **Should composing use signatures to tell overloads apart?** It doesn't. A frame has no
   signature, so applying the maps in turn can't, and the combined map has to give the same answers.
4. **Should the combined map drop the names that the second tool replaced?** It keeps them, unless
   the second tool reused them, since applying the maps in turn would restore them too.
5. **Do unrecognized lines of a map pass through?** No, only those of a trace. A map with a line
   that can't be read is refused, since skipping it would give wrong answers.

## Rules that must always hold

1. The combined map restores every trace just as its maps do when they're applied in turn.
2. A frame comes back with the original class, method and line that the map gives it, and with every
   call that was folded into it, innermost first.
3. If a short name could mean several methods, I see all of them.
4. A map from a different build is refused, and I get no output from it.
5. A line that isn't recognized comes out byte for byte as it went in, and no line is lost.
6. A damaged map is refused, and my maps are never overwritten.
