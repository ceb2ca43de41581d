data Nat = Z | S Nat

Nat.fold :
  forall (R : Type),
  (on_Z : R) ->
  (on_S : Nat -> R -> R) ->
  Nat -> R
Nat.fold on_Z on_S Z = on_Z
Nat.fold on_Z on_S (S x1) = on_S x1 (Nat.fold on_Z on_S x1)

Nat.induction :
  forall (P : Nat -> Prop),
  P Z ->
  (forall (x1 : Nat), P x1 -> P (S x1)) ->
  forall (x : Nat), P x

data List a = Nil | Cons a (List a)

List.fold :
  forall (a : Type) (R : Type),
  (on_Nil : R) ->
  (on_Cons : a -> List a -> R -> R) ->
  List a -> R
List.fold on_Nil on_Cons Nil = on_Nil
List.fold on_Nil on_Cons (Cons x1 x2) = on_Cons x1 x2 (List.fold on_Nil on_Cons x2)

List.induction :
  forall (a : Type) (P : List a -> Prop),
  P Nil ->
  (forall (x1 : a) (x2 : List a), P x2 -> P (Cons x1 x2)) ->
  forall (x : List a), P x

data Pair x y = Pair x y

Pair.fold :
  forall (x : Type) (y : Type) (R : Type),
  (on_Pair : x -> y -> R) ->
  Pair x y -> R
Pair.fold on_Pair (Pair x1 x2) = on_Pair x1 x2

Pair.induction :
  forall (x : Type) (y : Type) (P : Pair x y -> Prop),
  (forall (x1 : x) (x2 : y), P (Pair x1 x2)) ->
  forall (x' : Pair x y), P x'

swap : forall (b : Type) (a : Type), Pair b a -> Pair a b
swap = fun x1 =>
  Pair.fold
    (on_Pair := fun l r => Pair r l)
    x1

zip : forall (a : Type) (b : Type), List a -> List b -> List (Pair a b)
zip = fun arg1 arg2 =>
  List.fold
    (on_Nil := fun x2 => Nil)
    (on_Cons := fun x xs rec_xs => fun x2 =>
      List.fold
        (on_Nil := Nil)
        (on_Cons := fun y ys _ => Cons (Pair x y) (rec_xs ys))
        x2)
    arg1 arg2

example zip (Cons 1 (Cons 2 Nil)) (Cons Nil Nil)
  by equations: Cons (Pair 1 Nil) Nil
  by folds:     Cons (Pair 1 Nil) Nil

example swap (Pair 3 (Pair Nil 4))
  by equations: Pair (Pair Nil 4) 3
  by folds:     Pair (Pair Nil 4) 3
