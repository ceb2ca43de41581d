import ./answers { accepted }
import ./samples { parity, source_of }

expect accepted(source_of("two : Nat; two = S 1")).last_section == "two : Nat\ntwo = S 1"

test "each nested pattern becomes a fold, and a variable may stand for a node that was split" {
  expect accepted(source_of("f : Nat -> Nat; f (S (S m)) = m; f n = n")).last_section == """
    f : Nat -> Nat
    f = fun n =>
      Nat.fold
        (on_Z := n)
        (on_S := fun x2 _ =>
          Nat.fold
            (on_Z := n)
            (on_S := fun m _ => m)
            x2)
        n
    """
}

test "a type of the family that isn't looked at has an empty result" {
  expect accepted(source_of("label : Tree -> Nat; label (Node n _) = n")).last_section == """
    label : Tree -> Nat
    label = fun x1 =>
      Tree.fold
        (on_Node := fun n x3 _ => n)
        (on_Empty := \{})
        (on_More := fun _ _ _ _ => \{})
        x1
    """
}

test "a printed variable hides neither another variable nor a function" {
  f = "f : Nat -> Nat -> Nat -> List; f _ x3 _ = Cons x3 x1"
  expect accepted(source_of("x1 : List; x1 = Nil; {f}")).last_section
    == "f : Nat -> Nat -> Nat -> List\nf = fun x1' x3 x3' => Cons x3 x1"
}

test "the arguments on both sides of the one that shrinks are carried" {
  equations = "f a Nil _ = a; f a (Cons x xs) b = f x xs (S b)"
  expect accepted(source_of("f : Nat -> List -> Nat -> Nat; {equations}")).last_section == """
    f : Nat -> List -> Nat -> Nat
    f = fun arg1 arg2 arg3 =>
      List.fold
        (on_Nil := fun a b => a)
        (on_Cons := fun x xs rec_xs => fun a b => rec_xs x (S b))
        arg2 arg1 arg3
    """
}

test "a variable for the shrinking argument means the current node, and not the outermost" {
  f = "f : Nat -> Nat; f (S m) = f m; f n = S n"
  expect accepted(source_of(f)).last_section.contains("(on_Z := S Z)")
}

test "mutual functions on one type share a record" {
  expect accepted(source_of(parity)).last_section == """
    odd : Nat -> Bool
    odd = fun arg1 =>
      (Nat.fold
        (on_Z := \{
          even := True,
          odd := False })
        (on_S := fun n rec_n => \{
          even := rec_n.odd,
          odd := rec_n.even })
        arg1).odd
    """
}

test "mutual functions on mutual types each fill in their own type's handlers" {
  size = "size : Tree -> Nat -> Nat; size (Node _ f) n = sizes (S n) f"
  sizes = "sizes : Nat -> Forest -> Nat; sizes n Empty = n; sizes n (More t f) = size t (sizes n f)"
  expect accepted(source_of("{size}; {sizes}")).last_section == """
    sizes : Nat -> Forest -> Nat
    sizes = fun arg1 arg2 =>
      Forest.fold
        (on_Node := fun x3 f rec_f => fun n => rec_f (S n))
        (on_Empty := fun n => n)
        (on_More := fun t f rec_t rec_f => fun n => rec_t (rec_f n))
        arg2 arg1
    """
}

test "a signature binds its variables in order of first appearance, and no type is passed" {
  first = "first : b -> a -> b; first x _ = x"
  expect accepted(source_of(first)).last_section
    == "first : forall (b : Type) (a : Type), b -> a -> b\nfirst = fun x x2 => x"
  expect accepted(source_of("{first}; f : (t) -> t; f x = first (first x 1) True")).last_section
    == "f : forall (t : Type), t -> t\nf = fun x => first (first x 1) True"
}

test "a definition labels its handlers as the fold names them" {
  open = "data Box on_Box = Box on_Box; open : Box a -> a; open (Box x) = x"
  expect accepted(source_of(open)).last_section.ends_with("\n    (on_Box' := fun x => x)\n    x1")
}
