data Nat = Z | S Nat

Nat.fold :
  forall (R : Type),
  (on_Z : R) ->
  (on_S : Nat -> R -> R) ->
  Nat -> R
Nat.fold on_Z on_S Z = on_Z
Nat.fold on_Z on_S (S x1) = on_S x1 (Nat.fold on_Z on_S x1)

Nat.induction :
  forall (P : Nat -> Prop),
  P Z ->
  (forall (x1 : Nat), P x1 -> P (S x1)) ->
  forall (x : Nat), P x

data Pair a b = Pair a b

Pair.fold :
  forall (a : Type) (b : Type) (R : Type),
  (on_Pair : a -> b -> R) ->
  Pair a b -> R
Pair.fold on_Pair (Pair x1 x2) = on_Pair x1 x2

Pair.induction :
  forall (a : Type) (b : Type) (P : Pair a b -> Prop),
  (forall (x1 : a) (x2 : b), P (Pair x1 x2)) ->
  forall (x : Pair a b), P x

add : Nat -> Nat -> Nat
add = fun arg1 arg2 =>
  Nat.fold
    (on_Z := fun n => n)
    (on_S := fun m rec_m => fun n => S (rec_m n))
    arg1 arg2

f : Nat -> Nat -> Pair Nat Nat
f = fun x y => Pair (add (S x) y) (S x)

g : Nat -> Nat
g = fun x => add (S (add (S x) (S x))) x

example f 2 10
  by equations: Pair 13 3
  by folds:     Pair 13 3

example g 3
  by equations: 12
  by folds:     12
