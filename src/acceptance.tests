import ./answers { answer_to }
import ./samples { source_of }

fn coverage(declarations: Str) -> Text {
  first = answer_to(source_of(declarations)).messages.first() else return "covered"
  first.cut_text(": refused `f`: ").1 else first
}

test coverage {
  "f : Nat -> Nat; f 1 = 0; f n = n"                => "covered"
  "f : Nat"                                         => "no equation covers `f`"
  "f : Nat -> Nat"                                  => "no equation covers `f _`"
  "f : Nat -> Nat; f 0 = 0; f 1 = 0"                => "no equation covers `f (S (S _))`"
  "f : Nat -> Bool -> Nat; f Z _ = 0; f _ True = 0" => "no equation covers `f (S _) False`"
  "f : List -> Nat; f Nil = 0; f (Cons 0 _) = 0; f (Cons _ Nil) = 0" => "no equation covers `f (Cons (S _) (Cons _ _))`"
}

test "an equation that can never apply is refused, since it may be false" {
  expect coverage("f : Bool -> Nat; f True = 0; f False = 0; f _ = 1")
    == "earlier equations cover all that this one does"
}

test "each candidate argument has its own offending call" {
  ackermann = """
    ack : Nat -> Nat -> Nat
    ack Z n = S n
    ack (S m) Z = ack m 1
    ack (S m) (S n) = ack m (ack (S m) n)
    """
  expect answer_to(source_of(ackermann)).messages.join("\n") == """
    1:1: refused `ack`: no argument shrinks in every recursive call
    4:26:   argument 1 of `ack`: `ack (S m) n` passes `S m`, which isn't a direct part of `S m`
    3:15:   argument 2 of `ack`: `ack m 1` passes `1`, which isn't a direct part of `Z`
    """
}

test "in a mutual group, every argument of every function has an offending call" {
  sizes = """
    size : Nat -> Tree -> Nat
    size n (Node _ f) = sizes f (S n)
    sizes : Forest -> Nat -> Nat
    sizes Empty n = n
    sizes (More t f) n = size n (Node 0 f)
    """
  expect answer_to(source_of(sizes)).messages.join("\n") == """
    1:1: refused `size`, `sizes`: no argument shrinks in every recursive call
    5:22:   argument 1 of `size`: `size n (Node 0 f)` passes `n`, which isn't a direct part of any argument of `sizes`
    5:22:   argument 2 of `size`: `size n (Node 0 f)` passes `Node 0 f`, which isn't a direct part of any argument of `sizes`
    5:22:   argument 1 of `sizes`: `size n (Node 0 f)` passes `Node 0 f`, which isn't a direct part of `More t f`
    2:21:   argument 2 of `sizes`: `sizes f (S n)` passes `S n`, which isn't a direct part of any argument of `size`
    """
}

test "a recursive constant is refused, and so is all that leads to it" {
  constants = "a : Nat; a = S a; b : Nat; b = a; c : Nat; c = b; d : Nat; d = 0"
  expect answer_to(source_of(constants)).messages.join("\n") == """
    1:1: refused `a`: no argument shrinks in every recursive call
    2:7:   `a` has no argument that could shrink
    4:5: refused `b`: this calls `a`, which was refused
    6:5: refused `c`: this calls `b`, which was refused
    """
}

expect coverage("f : Nat -> Nat; f (S n) = f n") == "no equation covers `f Z`"

test "a recursive function's faults don't depend on which argument shrinks" {
  expect coverage("f : Bool -> Nat -> Nat; f True (S n) = f True n")
    == "no equation covers `f False _`"
  expect coverage("f : Bool -> Nat -> Nat; f True (S n) = f True n; f _ _ = 0; f False 1 = 0")
    == "earlier equations cover all that this one does"
}

test "a type that has no finite values is taken to have some" {
  endless = "data Stream = Next Stream; f : Stream -> Nat"
  expect coverage(endless) == "no equation covers `f _`"
  expect coverage("{endless}; f (Next rest) = f rest") == "covered"
}

// A pattern for a number, with those of 0, 1 and 2 that it matches. No larger number differs
// from 2.
const small_patterns: List<(Text, List<Int>)> = [
  ("_", [0, 1, 2]),
  ("Z", [0]),
  ("1", [1]),
  ("(S _)", [1, 2]),
]

test "three equations are accepted just when they cover every pair and each adds one" {
  set_time_limit(120s)
  for choices in 0..4096 {
    var text = "f : Nat -> Nat -> Nat", covered = Set<(Int, Int)>(), all_add = true
    for row in 0..3 {
      (left, lefts) = small_patterns[(choices >> (4 * row)) & 3]
      (right, rights) = small_patterns[(choices >> (4 * row + 2)) & 3]
      text.add("; f {left} {right} = 0")
      before = covered.size
      for a in lefts { covered.extend(rights.map(b => (a, b))) }
      all_add = all_add and covered.size > before
    }

    expect (coverage(text) == "covered") == (all_add and covered.size == 9)
  }
}
