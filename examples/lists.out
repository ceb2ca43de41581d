data Nat = Z | S Nat

Nat.fold :
  forall (R : Type),
  (on_Z : R) ->
  (on_S : Nat -> R -> R) ->
  Nat -> R
Nat.fold on_Z on_S Z = on_Z
Nat.fold on_Z on_S (S x1) = on_S x1 (Nat.fold on_Z on_S x1)

Nat.induction :
  forall (P : Nat -> Prop),
  P Z ->
  (forall (x1 : Nat), P x1 -> P (S x1)) ->
  forall (x : Nat), P x

data Bool = False | True

Bool.fold :
  forall (R : Type),
  (on_False : R) ->
  (on_True : R) ->
  Bool -> R
Bool.fold on_False on_True False = on_False
Bool.fold on_False on_True True = on_True

Bool.induction :
  forall (P : Bool -> Prop),
  P False ->
  P True ->
  forall (x : Bool), P x

data List a = Nil | Cons a (List a)

List.fold :
  forall (a : Type) (R : Type),
  (on_Nil : R) ->
  (on_Cons : a -> List a -> R -> R) ->
  List a -> R
List.fold on_Nil on_Cons Nil = on_Nil
List.fold on_Nil on_Cons (Cons x1 x2) = on_Cons x1 x2 (List.fold on_Nil on_Cons x2)

List.induction :
  forall (a : Type) (P : List a -> Prop),
  P Nil ->
  (forall (x1 : a) (x2 : List a), P x2 -> P (Cons x1 x2)) ->
  forall (x : List a), P x

append : forall (a : Type), List a -> List a -> List a
append = fun arg1 arg2 =>
  List.fold
    (on_Nil := fun ys => ys)
    (on_Cons := fun x xs rec_xs => fun ys => Cons x (rec_xs ys))
    arg1 arg2

length : forall (t : Type), List t -> Nat
length = fun arg1 =>
  List.fold
    (on_Nil := 0)
    (on_Cons := fun x xs rec_xs => S rec_xs)
    arg1

concat : forall (a : Type), List (List a) -> List a
concat = fun arg1 =>
  List.fold
    (on_Nil := Nil)
    (on_Cons := fun xs rest rec_rest => append xs rec_rest)
    arg1

example append (Cons 1 Nil) (Cons 2 Nil)
  by equations: Cons 1 (Cons 2 Nil)
  by folds:     Cons 1 (Cons 2 Nil)

example length (concat (Cons (Cons True Nil) (Cons Nil (Cons (Cons False Nil) Nil))))
  by equations: 2
  by folds:     2

example length Nil
  by equations: 0
  by folds:     0
