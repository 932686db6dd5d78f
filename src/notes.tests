import ./annotations

fn note_in(name: Str, rest: Str) -> Note? {
  :note(note) =
    try annotations.parse(" \{\"id\":\"com.android.tools.r8.{name}\"{rest}}") else return none

  note
}

fn rewrite(conditions: Str, actions: Str) -> Note? {
  note_in("rewriteFrame", ",\"conditions\":[{conditions}],\"actions\":[{actions}]")
}

const on_null = `"throws(Ljava/lang/NullPointerException;)"`

test "a note's other keys aren't checked" {
  others = each("", `,"outline":"La/o;a()V"`, `,"outline":[1],"class":2,"fileName":{}`)
  expect note_in("synthesized", others + `,"positions":3`) == :synthesized
  expect note_in("outline", others + `,"actions":3`) == :outline
  expect note_in("outlineCallsite", others + `,"positions":{"1":6,"2":7}`)
    == :outline_call(Map.of_pairs([(1, 6), (2, 7)]))
}

test "R8's other comments are no notes" {
  expect note_in(each("mapping", "residualsignature", "synthesizedV2", "Outline", ""), "") is none
  expect annotations.parse(each(`{"id":"outline"}`, `{'id':'com.android.tools.r8.outline'}`))
    is none
  expect note_in("outline", ",") is none
}

test "a null check has just one condition and one action" {
  one = `"removeInnerFrames(1)"`
  expect rewrite(on_null, `"removeInnerFrames(12)"`) == :null_check(12)
  expect rewrite(each("", `"throws(Ljava/lang/Error;)"`, "{on_null},\"x\"", "1"), one) is none
  expect rewrite(on_null, each("", `"removeOuterFrames(1)"`, "{one},{one}", "null")) is none
  expect note_in("rewriteFrame", each("", ",\"actions\":[{one}]")) is none

  count = each("", "x", "-1", "+1", " 1", "1.0", "1)", "99999999999999999999")
  expect rewrite(on_null, "\"removeInnerFrames({count})\"") is none
}

test "one position that isn't a line spoils its note" {
  bad = each(`"x":7`, `"-2":7`, `"2147483648":7`, `"2":-7`, `"2":2147483648`, `"2":"7"`, `"2":7.5`)
  expect note_in("outlineCallsite", ",\"positions\":\{\"1\":6,{bad}}") is none
  expect note_in("outlineCallsite", each("", `,"positions":[[1,6]]`, `,"positions":null`)) is none
}
