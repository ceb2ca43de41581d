data Nat = Z | S Nat

Nat.fold :
  forall (R : Type),
  (on_Z : R) ->
  (on_S : Nat -> R -> R) ->
  Nat -> R
Nat.fold on_Z on_S Z = on_Z
Nat.fold on_Z on_S (S x1) = on_S x1 (Nat.fold on_Z on_S x1)

Nat.induction :
  forall (P : Nat -> Prop),
  P Z ->
  (forall (x1 : Nat), P x1 -> P (S x1)) ->
  forall (x : Nat), P x

data List a = Nil | Cons a (List a)

List.fold :
  forall (a : Type) (R : Type),
  (on_Nil : R) ->
  (on_Cons : a -> List a -> R -> R) ->
  List a -> R
List.fold on_Nil on_Cons Nil = on_Nil
List.fold on_Nil on_Cons (Cons x1 x2) = on_Cons x1 x2 (List.fold on_Nil on_Cons x2)

List.induction :
  forall (a : Type) (P : List a -> Prop),
  P Nil ->
  (forall (x1 : a) (x2 : List a), P x2 -> P (Cons x1 x2)) ->
  forall (x : List a), P x

data Rose a = Node a (List (Rose a))

Rose.fold :
  forall (a : Type) (R1 : Type) (R2 : Type),
  (on_Node : a -> List (Rose a) -> R2 -> R1) ->
  (on_Nil : R2) ->
  (on_Cons : Rose a -> List (Rose a) -> R1 -> R2 -> R2) ->
  Rose a -> R1
Rose.fold on_Node on_Nil on_Cons (Node x1 x2) = on_Node x1 x2 (Rose.fold_1 on_Node on_Nil on_Cons x2)

Rose.fold_1 :
  forall (a : Type) (R1 : Type) (R2 : Type),
  (on_Node : a -> List (Rose a) -> R2 -> R1) ->
  (on_Nil : R2) ->
  (on_Cons : Rose a -> List (Rose a) -> R1 -> R2 -> R2) ->
  List (Rose a) -> R2
Rose.fold_1 on_Node on_Nil on_Cons Nil = on_Nil
Rose.fold_1 on_Node on_Nil on_Cons (Cons x1 x2) = on_Cons x1 x2 (Rose.fold on_Node on_Nil on_Cons x1) (Rose.fold_1 on_Node on_Nil on_Cons x2)

Rose.induction :
  forall (a : Type) (P1 : Rose a -> Prop) (P2 : List (Rose a) -> Prop),
  (forall (x1 : a) (x2 : List (Rose a)), P2 x2 -> P1 (Node x1 x2)) ->
  P2 Nil ->
  (forall (x1 : Rose a) (x2 : List (Rose a)), P1 x1 -> P2 x2 -> P2 (Cons x1 x2)) ->
  forall (x : Rose a), P1 x

Rose.induction_1 :
  forall (a : Type) (P1 : Rose a -> Prop) (P2 : List (Rose a) -> Prop),
  (forall (x1 : a) (x2 : List (Rose a)), P2 x2 -> P1 (Node x1 x2)) ->
  P2 Nil ->
  (forall (x1 : Rose a) (x2 : List (Rose a)), P1 x1 -> P2 x2 -> P2 (Cons x1 x2)) ->
  forall (x : List (Rose a)), P2 x

labels : forall (a : Type), Rose a -> List a -> List a
labels = fun arg1 arg2 =>
  Rose.fold
    (on_Node := fun x ts rec_ts => fun after => Cons x (rec_ts after))
    (on_Nil := fun after => after)
    (on_Cons := fun t ts rec_t rec_ts => fun after => rec_t (rec_ts after))
    arg1 arg2

all : forall (b : Type), List (Rose b) -> List b -> List b
all = fun arg1 arg2 =>
  Rose.fold_1
    (on_Node := fun x ts rec_ts => fun after => Cons x (rec_ts after))
    (on_Nil := fun after => after)
    (on_Cons := fun t ts rec_t rec_ts => fun after => rec_t (rec_ts after))
    arg1 arg2

example labels (Node 1 (Cons (Node 2 (Cons (Node 3 Nil) Nil)) (Cons (Node 4 Nil) Nil))) Nil
  by equations: Cons 1 (Cons 2 (Cons 3 (Cons 4 Nil)))
  by folds:     Cons 1 (Cons 2 (Cons 3 (Cons 4 Nil)))
