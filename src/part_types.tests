import ./answers { accepted, answer_to }
import ./samples { generic_source_of }

test "two `Nil`s of different types aren't the same part" {
  item = each("a", "Nat", "(List a)")
  f = "f : List (List {item}) -> Nat; f (Cons Nil xs) = f Nil; f _ = 0"
  expect answer_to(generic_source_of(f)).messages.last()
    == "2:19:   argument 1 of `f`: `f Nil` passes `Nil`, which isn't a direct part of "
      + "`Cons Nil xs`, where it has another type"
}

test "of two fields that are written alike, the part is the one of its type" {
  alike = "f : List (List a) -> Nat; f (Cons Nil Nil) = S (f Nil); f _ = 0"
  expect accepted(generic_source_of(alike)).last_section.contains("(on_Nil := S rec_x3)")

  tree = "data T = Leaf | T (List T) (List (List T))"
  f = "f : T -> Nat; f (T Nil Nil) = g Nil; f _ = 0"
  g = "g : List (List T) -> Nat; g (Cons xs _) = h xs; g Nil = 1"
  h = "h : List T -> Nat; h (Cons t _) = f t; h Nil = 2"
  text = generic_source_of("{tree}; {f}; {g}; {h}; example f (T Nil Nil)")
  expect accepted(text).last_section.ends_with("by folds:     1")
}

test "a part differs from its field if the call's other arguments give it another type" {
  start = "f : List a -> a -> Nat; f (Cons x Nil) y ="
  expect accepted(generic_source_of("{start} f Nil y; f _ _ = 0")).last_section.contains("rec_x4 y")
  expect answer_to(generic_source_of("{start} f Nil 0; f _ _ = 0")).messages is [_, _, last]
    and last.starts_with("2:20:   argument 2 of `f`")
}

test "a part that keeps its type shrinks, even in a call that changes type" {
  f = "f : List a -> b -> Nat; f (Cons x Nil) y = f Nil (Cons y Nil); f _ _ = 0"
  expect answer_to(generic_source_of(f)).messages is [only] and only.contains("changes type")
}

test "an open part takes its field's type, which may be all that ties two members' variables" {
  f = "f : List b -> List a -> Nat; f _ (Cons _ Nil) = g Nil Nil; f _ _ = 0"
  g = "g : List c -> List d -> Nat; g (Cons _ Nil) _ = f Nil Nil; g _ _ = 1"
  expect accepted(generic_source_of("{f}; {g}")).last_section
    .starts_with("g : forall (c : Type) (d : Type), List c -> List d -> Nat")
}

test "an argument isn't chosen if its part could only keep its type by changing the call's" {
  f =
    "f : List a -> List b -> List b -> Nat; f (Cons _ Nil) (Cons _ Nil) _ = g Nil Nil; f _ _ _ = 0"
  g = "g : List c -> List c -> Nat; g (Cons _ Nil) zs = f Nil Nil zs; g _ _ = 1"
  expect accepted(generic_source_of("{f}; {g}")).output.contains("arg2).f arg1 arg3\n")
}
