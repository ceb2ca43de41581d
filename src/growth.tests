// Large inputs have to fit in memory that's in proportion to the input and the output.
import tasks
import ./report
import ./samples { source_of }

// The size of the output, which has to be made within `memory` bytes and with no problems.
fn output_size(declarations: Str, memory: Int) -> Size {
  text = source_of(declarations)
  (size, problems) = tasks.isolated(limits: tasks.Limits { memory }, () => {
    found = report.of(text)
    (found.output().size, found.problems.size)
  })

  expect problems == 0
  size
}

fn numbered(count: Size, line: fn(Size) -> Text) -> Text {
  List.filled_by(count, at => line(at)).join("; ")
}

fn nested(head: Str, depth: Size, innermost: Str) -> Text {
  "{head} (".repeat(depth) + innermost + ")".repeat(depth)
}

test "a table of 500 numbers takes under 64 MB" {
  rows = numbered(500, n => "square {n} = {n * n}")
  expect output_size("square : Nat -> Nat; {rows}; square _ = 0", 64 << 20) > 0
}

test "recursive calls that nest 2,000 deep take under 16 MB" {
  body = nested("f m", 2000, "n")
  expect output_size("f : Nat -> Nat -> Nat; f Z n = n; f (S m) n = {body}", 16 << 20) > 0
}
