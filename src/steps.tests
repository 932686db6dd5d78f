// Tests the steps of a combined map with notes, which keep each tool's map in `#|` comments.
import server/scenarios { CommandResult }
import ./helpers { combined_text, read_maps }
import ./main { restore_with, with_tool }
import ./map_reader { Malformed, read_map }
import ./samples { later_noted_map, map_text, noted_map, synthesized }
import ./traces { restore_trace }

fn lambda_map() -> Text {
  map_text([
    "A -> a:",
    "int count -> c",
    "1:1:void log():7:7 -> b",
    "1:1:void run():9 -> b",
    synthesized,
  ])
}

test "a combined map with notes keeps each map's methods in its comments" {
  expect combined_text(read_maps([lambda_map(), "a -> x:"])) == """
    # \{"id":"namemap.begin"}
    # \{"id":"namemap.renamed","class":"a"}
    A -> x:
        int count -> c
        1:1:void log():7:7 -> b
        1:1:void run():9 -> b
    A -> a:
        int count -> c
        1:1:void log():7:7 -> b
        1:1:void run():9 -> b
    # \{"id":"namemap.step"}
    #| A -> a:
    #|     1:1:void log():7:7 -> b
    #|     1:1:void run():9 -> b
    #|     # \{"id":"com.android.tools.r8.synthesized"}
    # \{"id":"namemap.step"}
    #| a -> x:
    # \{"id":"namemap.end"}

    """
}

test "a combined map's notes are read after it's saved on Windows, or has lines added around it" {
  text =
    combined_text(read_maps([noted_map(), later_noted_map()])).replace("\n", each("\n", "\r\n"))
  added =
    each(lambda_map(), combined_text(read_maps([lambda_map(), "a -> q:"]))) + "#| no step's line\n"
  map = read_map(each(added + text, text + added))
  expect restore_trace([map], "at z.run(:3)\nat a.b(:1)")
    == "at com.shop.Main.lambda$show$0(Main.java:54)\nat A.log(A.java:7)".bytes
}

test "a class that's added to a combined map isn't mistaken for one of its steps' classes" {
  text = combined_text(read_maps([lambda_map(), "a -> x:"])) + "x -> A:\n    void stop() -> log\n"
  map = read_map(
    each(text, combined_text(read_maps([text])), combined_text(read_maps([text, "y -> y:"])))
  )
  expect restore_trace([map], "at x.b(:1)\nat A.log(:1)")
    == "at A.log(A.java:7)\nat x.stop(x.java:1)".bytes
}

test "the command restores a class that's added below a combined map, and its steps'"
    with scenarios {
  with_tool(() => {
    map = """
      # \{"id":"namemap.begin"}
      # \{"id":"namemap.renamed","class":"a"}
      A -> x:
          1:1:void log():7:7 -> b
          1:1:void run():9 -> b
      A -> a:
          1:1:void log():7:7 -> b
          1:1:void run():9 -> b
      # \{"id":"namemap.step"}
      #| A -> a:
      #|     1:1:void log():7:7 -> b
      #|     1:1:void run():9 -> b
      #|     # \{"id":"com.android.tools.r8.synthesized"}
      # \{"id":"namemap.step"}
      #| a -> x:
      # \{"id":"namemap.end"}
      x -> A:
          void stop() -> log

      """

    expect restore_with(map, "\tat x.b(S:1)\n\tat A.log(S:1)\n")
      == CommandResult { stdout: "\tat A.log(A.java:7)\n\tat x.stop(x.java:1)\n" }
  })
}

test "a class that's added to a combined map gets two steps of its own, when it's combined again" {
  text = combined_text(read_maps([lambda_map(), "a -> x:"])) + "B -> b:\n"
  headers = combined_text(read_maps([text]))
    .lines()
    .filter(line => { line.starts_with("#|") and line.ends_with(":") })

  expect headers
    == ["#| B -> namemap$added$b:", "#| A -> a:", "#| a -> x:", "#| namemap$added$b -> b:"]
}

test "a combined map whose step can't be read is refused, with the line" {
  text = combined_text(read_maps([lambda_map(), "a -> x:"])).replace("#| a -> x:", "#| a -> x")
  expect read_map(text) fails Malformed { line_number: 17, problem: :bad_header }
}

test "a map's own bad line is reported before a step's, and a step's first before its others" {
  text = combined_text(read_maps([lambda_map(), "a -> x:"])).replace("#|     1:1:void", "#|     ")
  expect read_map(text) fails Malformed { line_number: 13, problem: :bad_member }
  expect read_map("{text}B -> b\n") fails Malformed { line_number: 19, problem: :bad_header }
}
