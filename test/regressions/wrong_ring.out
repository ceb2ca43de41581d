data Nat = Z | S Nat

Nat.fold :
  forall (R : Type),
  (on_Z : R) ->
  (on_S : Nat -> R -> R) ->
  Nat -> R
Nat.fold on_Z on_S Z = on_Z
Nat.fold on_Z on_S (S x1) = on_S x1 (Nat.fold on_Z on_S x1)

Nat.induction :
  forall (P : Nat -> Prop),
  P Z ->
  (forall (x1 : Nat), P x1 -> P (S x1)) ->
  forall (x : Nat), P x

data Key = Next Key | K0 | K1

Key.fold :
  forall (R : Type),
  (on_Next : Key -> R -> R) ->
  (on_K0 : R) ->
  (on_K1 : R) ->
  Key -> R
Key.fold on_Next on_K0 on_K1 (Next x1) = on_Next x1 (Key.fold on_Next on_K0 on_K1 x1)
Key.fold on_Next on_K0 on_K1 K0 = on_K0
Key.fold on_Next on_K0 on_K1 K1 = on_K1

Key.induction :
  forall (P : Key -> Prop),
  (forall (x1 : Key), P x1 -> P (Next x1)) ->
  P K0 ->
  P K1 ->
  forall (x : Key), P x

add : Nat -> Nat -> Nat
add = fun arg1 arg2 =>
  Nat.fold
    (on_Z := fun n => n)
    (on_S := fun m rec_m => fun n => S (rec_m n))
    arg1 arg2

example add 1 2
  by equations: 3
  by folds:     3
