import ./report
import ./samples { source_of }

// The printed form of the last definition.
fn translated(declarations: Str) -> Text {
  sections = report.of(source_of(declarations)).sections
  sections[sections.size - 1]
}

expect translated("two : Nat; two = S 1") == "two : Nat\ntwo = S 1"

test "each nested pattern becomes a fold, and a variable may stand for a node that was split" {
  expect translated("f : Nat -> Nat; f (S (S m)) = m; f n = n") == """
    f : Nat -> Nat
    f = fun n =>
      Nat.fold
        (on_Z := n)
        (on_S := fun x2 _ =>
          Nat.fold
            (on_Z := n)
            (on_S := fun m _ => m)
            x2)
        n
    """
}

test "a type of the family that isn't looked at has an empty result" {
  expect translated("label : Tree -> Nat; label (Node n _) = n") == """
    label : Tree -> Nat
    label = fun x1 =>
      Tree.fold
        (on_Node := fun n x3 _ => n)
        (on_Empty := \{})
        (on_More := fun _ _ _ _ => \{})
        x1
    """
}

test "a printed variable hides neither another variable nor a function" {
  expect translated("x1 : List; x1 = Nil; f : Nat -> Nat -> Nat -> List; f _ x3 _ = Cons x3 x1")
    == "f : Nat -> Nat -> Nat -> List\nf = fun x1' x3 x3' => Cons x3 x1"
}
