import ./answers { answer_to }
import ./samples { source_of }

test "a function can't call itself with its variables swapped, merged or filled in" {
  start = "f : Nat -> a -> b -> Nat; f Z _ _ = 0; f (S n) x y ="
  expect answer_to(source_of("{start} f n x y")).messages == []
  call = each("f n y x", "f n x x", "f n x 0")
  rule = "a recursive call has to use `f` at its own signature's type"
  expect answer_to(source_of("{start} {call}")).messages
    == ["3:15: refused `f`: `{call}` changes type: {rule}"]
}

test "a group in which no argument shrinks is told that, and otherwise a change of type comes first" {
  expect answer_to(source_of("f : Nat -> a -> Nat; f n x = f n 0")).messages[0]
    .contains("no argument shrinks")
  expect answer_to(source_of("f : Nat -> a -> Nat; f (S n) x = f n 0")).messages[0]
    .contains("changes type")
}

// The verdict on two mutual functions, given their other parameters and what each passes the other.
fn mutual(f_types: Str, g_types: Str, to_g: Str, to_f: Str) -> Text {
  f = "f : Nat -> {f_types} -> Nat; f Z _ _ = 0; f (S n) x y = g n {to_g}"
  g = "g : Nat -> {g_types} -> Nat; g Z _ _ = 0; g (S n) x y = f n {to_f}"
  first = answer_to(source_of("{f}; {g}")).messages.first() else return "accepted"
  first.cut_text(" changes type").0
}

test mutual {
  "a -> b", "c -> d", "x y", "x y"     => "accepted"
  "a -> b", "a -> b", "y x", "y x"     => "accepted"
  "a -> Nat", "Nat -> b", "y x", "y x" => "accepted"
  "a -> b", "a -> b", "y x", "x y"     => "6:15: refused `f`, `g`: `f n x y`"
  "a -> a", "b -> c", "x y", "x x"     => "3:15: refused `f`, `g`: `g n x y`"
  "Nat -> Nat", "a -> a", "x y", "0 0" => "3:15: refused `f`, `g`: `g n x y`"
}
