import ./answers { accepted, answer_to }
import ./samples { generic_source_of }

test "mutual functions on a tree and its list share the tree's fold, whatever the tree holds" {
  (one, other) = each(("a", "a"), ("a", "b"), ("Nat", "Nat"), ("(Rose a)", "(Rose b)"))
  sizes = "sizes : List (Rose {other}) -> Nat -> Nat; sizes Nil n = n; "
    + "sizes (Cons t ts) n = size t (sizes ts n)"
  size = "size : Rose {one} -> Nat -> Nat; size (Node _ ts) n = S (sizes ts n)"
  expect accepted(generic_source_of("{sizes}; {size}")).output.contains("""
    sizes = fun arg1 arg2 =>
      Rose.fold_1
        (on_Node := fun x3 ts rec_ts => fun n => S (rec_ts n))
        (on_Nil := fun n => n)
        (on_Cons := fun t ts rec_t rec_ts => fun n => rec_t (rec_ts n))
        arg1 arg2
    """)
}

test "code that only walks or looks inside a list of children uses the list's own fold" {
  count = "count : List (Rose a) -> Nat; count Nil = 0; count (Cons _ ts) = S (count ts)"
  expect accepted(generic_source_of(count)).output.contains("count = fun arg1 =>\n  List.fold\n")
  looks_inside = "f : Rose a -> a; f (Node _ (Cons (Node y _) _)) = y; f (Node x _) = x"
  expect accepted(generic_source_of(looks_inside)).output.ends_with("""
    f = fun x1 =>
      Rose.fold
        (on_Node := fun x x3 _ =>
          List.fold
            (on_Nil := x)
            (on_Cons := fun x4 x5 _ =>
              Rose.fold
                (on_Node := fun y x7 _ => y)
                (on_Nil := \{})
                (on_Cons := fun _ _ _ _ => \{})
                x4)
            x3)
        (on_Nil := \{})
        (on_Cons := fun _ _ _ _ => \{})
        x1\n
    """)
}

test "a function fills in the handlers of each inner type that comes to its own type" {
  declarations = """
    data T a b = Leaf | Fork (Pair a (T a b)) (Pair b (T a b))
    size : T Nat Nat -> Nat -> Nat
    size Leaf n = S n
    size (Fork left right) n = side left (side right n)
    side : Pair Nat (T Nat Nat) -> Nat -> Nat
    side (Pair _ t) n = size t n
    example side (Pair 0 (Fork (Pair 1 Leaf) (Pair 2 (Fork (Pair 3 Leaf) (Pair 4 Leaf))))) 0
    """
  expect accepted(generic_source_of(declarations)).output
    .ends_with("by equations: 3\n  by folds:     3\n")
}

test "a group that leaves a type variable open may have more variables than one of its members" {
  f = "f : Nat -> List a -> Nat; f Z _ = 0; f (S n) _ = S (g n)"
  g = "g : Nat -> Nat; g Z = 0; g (S n) = f n Nil"
  expect accepted(generic_source_of("{f}; {g}; example g 4")).output
    .contains("\ng : Nat -> Nat\ng = fun")
}

test "a cycle through an inner type changes type if it fills in one of its variables" {
  f = "f : Pair (Q a) b -> Nat; f (Pair q _) = g q"
  g = "g : Q a -> Nat; g End = 0; g (Q p) = f p"
  answer = answer_to(generic_source_of("data Q a = End | Q (Pair (Q a) Nat); {f}; {g}"))
  expect answer.messages is [only] and only.contains("`f p` changes type")
}
