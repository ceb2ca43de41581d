data Nat = Z | S Nat

Nat.fold :
  forall (R : Type),
  (on_Z : R) ->
  (on_S : Nat -> R -> R) ->
  Nat -> R
Nat.fold on_Z on_S Z = on_Z
Nat.fold on_Z on_S (S x1) = on_S x1 (Nat.fold on_Z on_S x1)

Nat.induction :
  forall (P : Nat -> Prop),
  P Z ->
  (forall (x1 : Nat), P x1 -> P (S x1)) ->
  forall (x : Nat), P x

data List a = Nil | Cons a (List a)

List.fold :
  forall (a : Type) (R : Type),
  (on_Nil : R) ->
  (on_Cons : a -> List a -> R -> R) ->
  List a -> R
List.fold on_Nil on_Cons Nil = on_Nil
List.fold on_Nil on_Cons (Cons x1 x2) = on_Cons x1 x2 (List.fold on_Nil on_Cons x2)

List.induction :
  forall (a : Type) (P : List a -> Prop),
  P Nil ->
  (forall (x1 : a) (x2 : List a), P x2 -> P (Cons x1 x2)) ->
  forall (x : List a), P x

add : Nat -> Nat -> Nat
add = fun arg1 arg2 =>
  Nat.fold
    (on_Z := fun n => n)
    (on_S := fun m rec_m => fun n => S (rec_m n))
    arg1 arg2

sum : List Nat -> Nat
sum = fun arg1 =>
  List.fold
    (on_Nil := 0)
    (on_Cons := fun x xs rec_xs => add x rec_xs)
    arg1

f : forall (a : Type), List a -> Nat
f = fun arg1 =>
  List.fold
    (on_Nil := 1)
    (on_Cons := fun x x3 rec_x3 =>
      List.fold
        (on_Nil := add rec_x3 (sum Nil))
        (on_Cons := fun x4 x5 _ => 1)
        x3)
    arg1

example f (Cons 7 Nil)
  by equations: 1
  by folds:     1
