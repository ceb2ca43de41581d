data Nat = Zero | Succ Nat

Nat.fold :
  forall (R : Type),
  (on_Zero : R) ->
  (on_Succ : Nat -> R -> R) ->
  Nat -> R
Nat.fold on_Zero on_Succ Zero = on_Zero
Nat.fold on_Zero on_Succ (Succ x1) = on_Succ x1 (Nat.fold on_Zero on_Succ x1)

Nat.induction :
  forall (P : Nat -> Prop),
  P Zero ->
  (forall (x1 : Nat), P x1 -> P (Succ x1)) ->
  forall (x : Nat), P x

add : Nat -> Nat -> Nat
add = fun arg1 arg2 =>
  Nat.fold
    (on_Zero := fun n => n)
    (on_Succ := fun m rec_m => fun n => Succ (rec_m n))
    arg1 arg2

example add 2 3
  by equations: 5
  by folds:     5
