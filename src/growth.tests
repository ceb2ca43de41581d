// Large inputs have to fit in memory that's in proportion to the input and the output.
import tasks
import ./report
import ./samples { nested, numbered, source_of }

// The size of the output, which has to be made within `memory` bytes and with no problems.
fn output_size(declarations: Str, memory: Int) -> Size {
  text = source_of(declarations)
  (size, problems) = tasks.isolated(limits: tasks.Limits { memory }, () => {
    found = report.of(text)
    (found.output().size, found.problems.size)
  })

  expect problems == 0
  size
}

test "a table of 500 numbers takes under 64 MB" {
  rows = numbered(500, n => "square {n} = {n * n}")
  expect output_size("square : Nat -> Nat; {rows}; square _ = 0", 64 << 20) > 0
}

test "recursive calls that nest 2,000 deep take under 16 MB" {
  body = nested("f m", 2000, "n")
  expect output_size("f : Nat -> Nat -> Nat; f Z n = n; f (S m) n = {body}", 16 << 20) > 0
}

// The ways in which one declaration, or a set of them, can be large.
type Shape =
  | many_equations
  | equations_on_pairs
  | deep_pattern
  | deep_value
  | deep_calls
  | deep_recursive_calls
  | wide_node
  | many_constructors
  | long_ring

fn Shape.declarations(self) -> Text {
  match self {
    :many_equations => "f : Nat -> Nat; {numbered(300, n => "f {n + 1} = f {n}")}; f _ = 0"
    :equations_on_pairs => {
      "f : Nat -> Nat -> Nat; {numbered(1600, n => "f {n / 40} {n % 40} = {n}")}; f _ _ = 0"
    }
    :deep_pattern => "f : List -> Nat; f ({nested("Cons _", 300, "Nil")}) = 1; f _ = 0"
    :deep_value => "f : List; f = {nested("Cons 1", 1000, "Nil")}"
    :deep_calls => "g : Nat -> Nat; g n = n; f : Nat; f = {nested("g", 1000, "0")}"
    :deep_recursive_calls => {
      "f : Nat -> Nat -> Nat; f Z n = n; f (S m) n = {nested("f m", 1000, "S n")}"
    }
    :wide_node => {
      fields = List.filled_by(1000, at => "x{at}")
      "data W = L | W{" W".repeat(fields.size)}; f : W -> W; f L = L; "
        + "f (W {fields.join(" ")}) = W {fields.map(field => "(f {field})").join(" ")}"
    }
    :many_constructors => {
      "data E = {List.filled_by(300, at => "C{at}").join(" | ")}; f : E -> Nat; "
        + numbered(300, at => "f C{at} = {at}")
    }
    :long_ring => numbered(100, at => {
      "f{at} : Nat -> Nat; f{at} Z = 0; f{at} (S n) = f{(at + 1) % 100} n"
    })
  }
}

test "however a program is large, its memory is in proportion to its input and its output" {
  declarations = each(Shape.all).declarations()
  size = output_size(declarations, 1 << 30)
  expect output_size(declarations, (1 << 20) + 200 * declarations.size + 25 * size) == size
}
