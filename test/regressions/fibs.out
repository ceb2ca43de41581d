data Nat = Z | S Nat

Nat.fold :
  forall (R : Type),
  (on_Z : R) ->
  (on_S : Nat -> R -> R) ->
  Nat -> R
Nat.fold on_Z on_S Z = on_Z
Nat.fold on_Z on_S (S x1) = on_S x1 (Nat.fold on_Z on_S x1)

Nat.induction :
  forall (P : Nat -> Prop),
  P Z ->
  (forall (x1 : Nat), P x1 -> P (S x1)) ->
  forall (x : Nat), P x

data Pair a b = Pair a b

Pair.fold :
  forall (a : Type) (b : Type) (R : Type),
  (on_Pair : a -> b -> R) ->
  Pair a b -> R
Pair.fold on_Pair (Pair x1 x2) = on_Pair x1 x2

Pair.induction :
  forall (a : Type) (b : Type) (P : Pair a b -> Prop),
  (forall (x1 : a) (x2 : b), P (Pair x1 x2)) ->
  forall (x : Pair a b), P x

fst : forall (a : Type) (b : Type), Pair a b -> a
fst = fun x1 =>
  Pair.fold
    (on_Pair := fun x x3 => x)
    x1

snd : forall (a : Type) (b : Type), Pair a b -> b
snd = fun x1 =>
  Pair.fold
    (on_Pair := fun x2 y => y)
    x1

add : Nat -> Nat -> Nat
add = fun arg1 arg2 =>
  Nat.fold
    (on_Z := fun n => n)
    (on_S := fun m rec_m => fun n => S (rec_m n))
    arg1 arg2

fibs : Nat -> Pair Nat Nat
fibs = fun arg1 =>
  Nat.fold
    (on_Z := Pair 0 1)
    (on_S := fun n rec_n => Pair (snd rec_n) (add (fst rec_n) (snd rec_n)))
    arg1

example fst (fibs 22)
  by equations: 17711
  by folds:     17711
