data Nat = Z | S Nat

Nat.fold :
  forall (R : Type),
  (on_Z : R) ->
  (on_S : Nat -> R -> R) ->
  Nat -> R
Nat.fold on_Z on_S Z = on_Z
Nat.fold on_Z on_S (S x1) = on_S x1 (Nat.fold on_Z on_S x1)

Nat.induction :
  forall (P : Nat -> Prop),
  P Z ->
  (forall (x1 : Nat), P x1 -> P (S x1)) ->
  forall (x : Nat), P x

data List a = Nil | Cons a (List a)

List.fold :
  forall (a : Type) (R : Type),
  (on_Nil : R) ->
  (on_Cons : a -> List a -> R -> R) ->
  List a -> R
List.fold on_Nil on_Cons Nil = on_Nil
List.fold on_Nil on_Cons (Cons x1 x2) = on_Cons x1 x2 (List.fold on_Nil on_Cons x2)

List.induction :
  forall (a : Type) (P : List a -> Prop),
  P Nil ->
  (forall (x1 : a) (x2 : List a), P x2 -> P (Cons x1 x2)) ->
  forall (x : List a), P x

same : forall (a : Type), a -> a -> Nat -> Nat
same = fun x1 x2 n => n

f : forall (a : Type) (b : Type), List a -> List b -> Nat -> Nat
f = fun arg1 arg2 arg3 =>
  (List.fold
    (on_Nil := {
      f := fun ys x3 => 0,
      g := fun x2 => 1 })
    (on_Cons := fun x4 x5 rec_x5 => {
      f := fun ys x3 =>
        Nat.fold
          (on_Z := 0)
          (on_S := fun n _ =>
            List.fold
              (on_Nil := same Nil ys (rec_x5.g n))
              (on_Cons := fun x7 x8 _ => 0)
              x5)
          x3,
      g := fun x2 =>
        Nat.fold
          (on_Z := 1)
          (on_S := fun n _ =>
            List.fold
              (on_Nil := rec_x5.f Nil n)
              (on_Cons := fun x6 x7 _ => 1)
              x5)
          x2 })
    arg1).f arg2 arg3

g : forall (c : Type), List c -> Nat -> Nat
g = fun arg1 arg2 =>
  (List.fold
    (on_Nil := {
      f := fun ys x3 => 0,
      g := fun x2 => 1 })
    (on_Cons := fun x4 x5 rec_x5 => {
      f := fun ys x3 =>
        Nat.fold
          (on_Z := 0)
          (on_S := fun n _ =>
            List.fold
              (on_Nil := same Nil ys (rec_x5.g n))
              (on_Cons := fun x7 x8 _ => 0)
              x5)
          x3,
      g := fun x2 =>
        Nat.fold
          (on_Z := 1)
          (on_S := fun n _ =>
            List.fold
              (on_Nil := rec_x5.f Nil n)
              (on_Cons := fun x6 x7 _ => 1)
              x5)
          x2 })
    arg1).g arg2

example f (Cons 7 Nil) Nil 3
  by equations: 1
  by folds:     1
