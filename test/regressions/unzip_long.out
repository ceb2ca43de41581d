data Nat = Z | S Nat

Nat.fold :
  forall (R : Type),
  (on_Z : R) ->
  (on_S : Nat -> R -> R) ->
  Nat -> R
Nat.fold on_Z on_S Z = on_Z
Nat.fold on_Z on_S (S x1) = on_S x1 (Nat.fold on_Z on_S x1)

Nat.induction :
  forall (P : Nat -> Prop),
  P Z ->
  (forall (x1 : Nat), P x1 -> P (S x1)) ->
  forall (x : Nat), P x

data List a = Nil | Cons a (List a)

List.fold :
  forall (a : Type) (R : Type),
  (on_Nil : R) ->
  (on_Cons : a -> List a -> R -> R) ->
  List a -> R
List.fold on_Nil on_Cons Nil = on_Nil
List.fold on_Nil on_Cons (Cons x1 x2) = on_Cons x1 x2 (List.fold on_Nil on_Cons x2)

List.induction :
  forall (a : Type) (P : List a -> Prop),
  P Nil ->
  (forall (x1 : a) (x2 : List a), P x2 -> P (Cons x1 x2)) ->
  forall (x : List a), P x

data Pair a b = Pair a b

Pair.fold :
  forall (a : Type) (b : Type) (R : Type),
  (on_Pair : a -> b -> R) ->
  Pair a b -> R
Pair.fold on_Pair (Pair x1 x2) = on_Pair x1 x2

Pair.induction :
  forall (a : Type) (b : Type) (P : Pair a b -> Prop),
  (forall (x1 : a) (x2 : b), P (Pair x1 x2)) ->
  forall (x : Pair a b), P x

fst : forall (a : Type) (b : Type), Pair a b -> a
fst = fun x1 =>
  Pair.fold
    (on_Pair := fun x x3 => x)
    x1

snd : forall (a : Type) (b : Type), Pair a b -> b
snd = fun x1 =>
  Pair.fold
    (on_Pair := fun x2 y => y)
    x1

pairs : Nat -> List (Pair Nat Nat)
pairs = fun arg1 =>
  Nat.fold
    (on_Z := Nil)
    (on_S := fun n rec_n => Cons (Pair n (S n)) rec_n)
    arg1

unzip : forall (a : Type) (b : Type), List (Pair a b) -> Pair (List a) (List b)
unzip = fun arg1 =>
  List.fold
    (on_Nil := Pair Nil Nil)
    (on_Cons := fun x2 ps rec_ps =>
      Pair.fold
        (on_Pair := fun x y => Pair (Cons x (fst rec_ps)) (Cons y (snd rec_ps)))
        x2)
    arg1

example unzip (pairs 40)
  by equations: Pair (Cons 39 (Cons 38 (Cons 37 (Cons 36 (Cons 35 (Cons 34 (Cons 33 (Cons 32 (Cons 31 (Cons 30 (Cons 29 (Cons 28 (Cons 27 (Cons 26 (Cons 25 (Cons 24 (Cons 23 (Cons 22 (Cons 21 (Cons 20 (Cons 19 (Cons 18 (Cons 17 (Cons 16 (Cons 15 (Cons 14 (Cons 13 (Cons 12 (Cons 11 (Cons 10 (Cons 9 (Cons 8 (Cons 7 (Cons 6 (Cons 5 (Cons 4 (Cons 3 (Cons 2 (Cons 1 (Cons 0 Nil)))))))))))))))))))))))))))))))))))))))) (Cons 40 (Cons 39 (Cons 38 (Cons 37 (Cons 36 (Cons 35 (Cons 34 (Cons 33 (Cons 32 (Cons 31 (Cons 30 (Cons 29 (Cons 28 (Cons 27 (Cons 26 (Cons 25 (Cons 24 (Cons 23 (Cons 22 (Cons 21 (Cons 20 (Cons 19 (Cons 18 (Cons 17 (Cons 16 (Cons 15 (Cons 14 (Cons 13 (Cons 12 (Cons 11 (Cons 10 (Cons 9 (Cons 8 (Cons 7 (Cons 6 (Cons 5 (Cons 4 (Cons 3 (Cons 2 (Cons 1 Nil))))))))))))))))))))))))))))))))))))))))
  by folds:     Pair (Cons 39 (Cons 38 (Cons 37 (Cons 36 (Cons 35 (Cons 34 (Cons 33 (Cons 32 (Cons 31 (Cons 30 (Cons 29 (Cons 28 (Cons 27 (Cons 26 (Cons 25 (Cons 24 (Cons 23 (Cons 22 (Cons 21 (Cons 20 (Cons 19 (Cons 18 (Cons 17 (Cons 16 (Cons 15 (Cons 14 (Cons 13 (Cons 12 (Cons 11 (Cons 10 (Cons 9 (Cons 8 (Cons 7 (Cons 6 (Cons 5 (Cons 4 (Cons 3 (Cons 2 (Cons 1 (Cons 0 Nil)))))))))))))))))))))))))))))))))))))))) (Cons 40 (Cons 39 (Cons 38 (Cons 37 (Cons 36 (Cons 35 (Cons 34 (Cons 33 (Cons 32 (Cons 31 (Cons 30 (Cons 29 (Cons 28 (Cons 27 (Cons 26 (Cons 25 (Cons 24 (Cons 23 (Cons 22 (Cons 21 (Cons 20 (Cons 19 (Cons 18 (Cons 17 (Cons 16 (Cons 15 (Cons 14 (Cons 13 (Cons 12 (Cons 11 (Cons 10 (Cons 9 (Cons 8 (Cons 7 (Cons 6 (Cons 5 (Cons 4 (Cons 3 (Cons 2 (Cons 1 Nil))))))))))))))))))))))))))))))))))))))))
