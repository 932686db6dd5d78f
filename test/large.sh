#!/bin/sh
# Runs large maps through the built program, in the shapes that could make it slow.
set -eu

# Checks that the maps in turn, and their combined map, both restore `crash` to `expected`.
check() {
  timeout 50 "$PROGRAM" compose first second -o both
  timeout 50 "$PROGRAM" restore -m both crash | cmp expected -
  timeout 50 "$PROGRAM" restore -m first -m second crash | cmp expected -
}

# Many classes, each with a folded call.
awk 'BEGIN {
  for (c = 0; c < 10000; c++) {
    print "app.Screen" c " -> a.c" c ":" > "first"
    print "a.c" c " -> x" c ":" > "second"
    for (m = 0; m < 10; m++) {
      print "    1:5:void draw" m "():21:25 -> m" m > "first"
      print "    6:6:int app.Util.help():7:7 -> m" m > "first"
      print "    6:6:void draw" m "():26 -> m" m > "first"
      print "    11:16:void m" m "():1:6 -> n" m > "second"
      print "\tat x" c ".n" m "(SourceFile:16)" > "crash"
      print "\tat app.Util.help(Util.java:7)" > "expected"
      print "\tat app.Screen" c ".draw" m "(Screen" c ".java:26)" > "expected"
    }
  }
}'
check

# One method with a range for each of its many lines, which the second tool reverses.
awk 'BEGIN {
  print "A -> a:" > "first"
  print "a -> x:" > "second"
  for (i = 1; i < 200000; i++) {
    print "    " i ":" i ":void run():" (2 * i) " -> a" > "first"
    print "    " i ":" i ":void a():" (200000 - i) " -> m" > "second"
    print "\tat x.m(SourceFile:" i ")" > "crash"
    print "\tat A.run(A.java:" (2 * (200000 - i)) ")" > "expected"
  }
}'
check

# Many overloads of one short name, with gaps between their ranges.
awk 'BEGIN {
  print "A -> a:" > "first"
  print "a -> x:" > "second"
  for (i = 1; i <= 1500; i++) {
    range = (10 * i) ":" (10 * i + 5)
    print "    " range ":void run" i "(T" i ") -> a" > "first"
    print "    " range ":void a(T" i ") -> m" > "second"
    print "\tat x.m(SourceFile:" (10 * i + 1) ")" > "crash"
    print "\tat A.run" i "(A.java:" (10 * i + 1) ")" > "expected"
  }
}'
check

# Many classes, with a note of each kind on nearly every other line.
awk 'BEGIN {
  note = "      # {\"id\":\"com.android.tools.r8."
  on_null = "\"conditions\":[\"throws(Ljava/lang/NullPointerException;)\"]"
  for (c = 0; c < 10000; c++) {
    print "app.Screen" c " -> a.c" c ":" > "first"
    print "a.c" c " -> x" c ":" > "second"
    print "    1:2:void shared():0:0 -> o\n" note "outline\"}" > "first"
    print "    11:12:void o():1:2 -> p" > "second"
    for (m = 0; m < 10; m++) {
      print "    5:5:void draw" m "():0:0 -> m" m > "first"
      print note "outlineCallsite\",\"positions\":{\"2\":6}}" > "first"
      print "    6:6:int app.Util.help():7:7 -> m" m > "first"
      print "    6:6:void draw" m "():26 -> m" m > "first"
      print note "rewriteFrame\"," on_null ",\"actions\":[\"removeInnerFrames(1)\"]}" > "first"
      print "    11:16:void m" m "():1:6 -> n" m "\n    11:16:void bridge():0 -> n" m > "second"
      print note "synthesized\"}" > "second"
      print "java.lang.NullPointerException\n\tat x" c ".n" m "(SourceFile:16)" > "crash"
      print "\tat x" c ".p(SourceFile:12)\n\tat x" c ".n" m "(SourceFile:15)" > "crash"
      draw = "\tat app.Screen" c ".draw" m "(Screen" c ".java:26)"
      print "java.lang.NullPointerException\n" draw > "expected"
      print "\tat app.Screen" c ".shared(Screen" c ".java)" > "expected"
      print "\tat app.Util.help(Util.java:7)\n" draw > "expected"
    }
  }
}'
check

# A stamp adds just its line to that map.
timeout 50 "$PROGRAM" compose first second --stamp 41 -o stamped
awk '{ print } NR == 1 { print "# build_id: 41" }' both | cmp stamped -
timeout 50 "$PROGRAM" restore -m stamped --build 41 crash | cmp expected -

# One outline with a note on each of its many ranges, and one call of it with a position for each.
awk 'BEGIN {
  print "A -> a:" > "first"
  print "a -> x:" > "second"
  for (i = 1; i <= 100000; i++) {
    print "    " i ":" i ":void shared():0 -> o" > "first"
    print "      # {\"id\":\"com.android.tools.r8.outline\"}" > "first"
    print "\tat x.o(SourceFile:" i ")\n\tat x.a(SourceFile:1)" > "crash"
    print "\tat A.shared(A.java)\n\tat A.run(A.java:" (i + 1) ")" > "expected"
  }
  print "    2:100001:void run():2:100001 -> a\n    1:1:void run():0 -> a" > "first"
  printf "      # {\"id\":\"com.android.tools.r8.outlineCallsite\",\"positions\":{\"0\":0" > "first"
  for (i = 1; i <= 100000; i++) printf ",\"%d\":%d", i, i + 1 > "first"
  print "}}" > "first"
}'
check

# A long log, whose causes have no frames of their own.
awk 'BEGIN {
  print "A -> a:\n    1:1:void run():7 -> a" > "first"
  print "a -> x:" > "second"
  for (i = 1; i <= 200000; i++) {
    print "E/Shop(" i "): \tat x.a (SourceFile:1)" > "crash"
    print "E/Shop(" i "): \tat A.run (A.java:7)" > "expected"
    print "E/Shop(" (i + 1) "): Caused by: x" > "crash"
    print "E/Shop(" (i + 1) "): Caused by: A" > "expected"
  }
}'
check

# A long line that begins with many blanks, and has many words that could begin a frame.
awk 'BEGIN {
  for (i = 0; i < 1000000; i++) printf " "
  for (i = 0; i < 200000; i++) printf "x at "
  print ""
}' > crash
cp crash expected
check

# One long word of many build marks, which are all the maps' own.
printf '# build_id: 42\nA -> a:\n' > first
awk 'BEGIN { for (i = 0; i < 500000; i++) printf "Build-Id:42," i ";"; print "" }' > crash
cp crash expected
check

# Many classes whose files only the second tool gives, and which another build's map starts from.
awk 'BEGIN {
  for (c = 0; c < 100000; c++) {
    print "app.Screen" c " -> a.c" c ":\n    1:5:void draw():21:25 -> a" > "first"
    print "a.c" c " -> x" c ":\n# {\"id\":\"sourceFile\",\"fileName\":\"F" c ".kt\"}" > "second"
    print "a.c" c " -> y" c ":" > "other"
    print "\357\273\277x" c ": \tat x" c ".a(SourceFile:2)\nx" c ": \tat x" c ".a + 2(S:2)" > "crash"
    print "\357\273\277x" c ": \tat app.Screen" c ".draw(F" c ".kt:22)" > "expected"
    print "x" c ": \tat x" c ".a + 2(S:2)" > "expected"
  }
}'
check
code=0
timeout 50 "$PROGRAM" compose both other 2> err || code=$?
[ "$code" = 1 ]
grep -q 'already renamed a.c0' err
