data Bool = False | True

Bool.fold :
  forall (R : Type),
  (on_False : R) ->
  (on_True : R) ->
  Bool -> R
Bool.fold on_False on_True False = on_False
Bool.fold on_False on_True True = on_True

Bool.induction :
  forall (P : Bool -> Prop),
  P False ->
  P True ->
  forall (x : Bool), P x

data Nat = Zero | Succ Nat

Nat.fold :
  forall (R : Type),
  (on_Zero : R) ->
  (on_Succ : Nat -> R -> R) ->
  Nat -> R
Nat.fold on_Zero on_Succ Zero = on_Zero
Nat.fold on_Zero on_Succ (Succ x1) = on_Succ x1 (Nat.fold on_Zero on_Succ x1)

Nat.induction :
  forall (P : Nat -> Prop),
  P Zero ->
  (forall (x1 : Nat), P x1 -> P (Succ x1)) ->
  forall (x : Nat), P x

data List = Nil | Cons Nat List

List.fold :
  forall (R : Type),
  (on_Nil : R) ->
  (on_Cons : Nat -> List -> R -> R) ->
  List -> R
List.fold on_Nil on_Cons Nil = on_Nil
List.fold on_Nil on_Cons (Cons x1 x2) = on_Cons x1 x2 (List.fold on_Nil on_Cons x2)

List.induction :
  forall (P : List -> Prop),
  P Nil ->
  (forall (x1 : Nat) (x2 : List), P x2 -> P (Cons x1 x2)) ->
  forall (x : List), P x

data Tree = Node Nat Forest
data Forest = Empty | More Tree Forest

Tree.fold :
  forall (R1 : Type) (R2 : Type),
  (on_Node : Nat -> Forest -> R2 -> R1) ->
  (on_Empty : R2) ->
  (on_More : Tree -> Forest -> R1 -> R2 -> R2) ->
  Tree -> R1
Tree.fold on_Node on_Empty on_More (Node x1 x2) = on_Node x1 x2 (Forest.fold on_Node on_Empty on_More x2)

Forest.fold :
  forall (R1 : Type) (R2 : Type),
  (on_Node : Nat -> Forest -> R2 -> R1) ->
  (on_Empty : R2) ->
  (on_More : Tree -> Forest -> R1 -> R2 -> R2) ->
  Forest -> R2
Forest.fold on_Node on_Empty on_More Empty = on_Empty
Forest.fold on_Node on_Empty on_More (More x1 x2) = on_More x1 x2 (Tree.fold on_Node on_Empty on_More x1) (Forest.fold on_Node on_Empty on_More x2)

Tree.induction :
  forall (P1 : Tree -> Prop) (P2 : Forest -> Prop),
  (forall (x1 : Nat) (x2 : Forest), P2 x2 -> P1 (Node x1 x2)) ->
  P2 Empty ->
  (forall (x1 : Tree) (x2 : Forest), P1 x1 -> P2 x2 -> P2 (More x1 x2)) ->
  forall (x : Tree), P1 x

Forest.induction :
  forall (P1 : Tree -> Prop) (P2 : Forest -> Prop),
  (forall (x1 : Nat) (x2 : Forest), P2 x2 -> P1 (Node x1 x2)) ->
  P2 Empty ->
  (forall (x1 : Tree) (x2 : Forest), P1 x1 -> P2 x2 -> P2 (More x1 x2)) ->
  forall (x : Forest), P2 x

add : Nat -> Nat -> Nat
add = fun arg1 arg2 =>
  Nat.fold
    (on_Zero := fun n => n)
    (on_Succ := fun m rec_m => fun n => Succ (rec_m n))
    arg1 arg2

reverse_onto : List -> List -> List
reverse_onto = fun arg1 arg2 =>
  List.fold
    (on_Nil := fun done => done)
    (on_Cons := fun x xs rec_xs => fun done => rec_xs (Cons x done))
    arg2 arg1

last : Nat -> List -> Nat
last = fun arg1 arg2 =>
  List.fold
    (on_Nil := fun default => default)
    (on_Cons := fun x x4 rec_x4 => fun default =>
      List.fold
        (on_Nil := x)
        (on_Cons := fun y ys _ => rec_x4 y)
        x4)
    arg2 arg1

even : Nat -> Bool
even = fun arg1 =>
  (Nat.fold
    (on_Zero := {
      even := True,
      odd := False })
    (on_Succ := fun n rec_n => {
      even := rec_n.odd,
      odd := rec_n.even })
    arg1).even

odd : Nat -> Bool
odd = fun arg1 =>
  (Nat.fold
    (on_Zero := {
      even := True,
      odd := False })
    (on_Succ := fun n rec_n => {
      even := rec_n.odd,
      odd := rec_n.even })
    arg1).odd

labels : Tree -> List -> List
labels = fun arg1 arg2 =>
  Tree.fold
    (on_Node := fun label children rec_children => fun after => Cons label (rec_children after))
    (on_Empty := fun after => after)
    (on_More := fun tree rest rec_tree rec_rest => fun after => rec_tree (rec_rest after))
    arg1 arg2

all_labels : Forest -> List -> List
all_labels = fun arg1 arg2 =>
  Forest.fold
    (on_Node := fun label children rec_children => fun after => Cons label (rec_children after))
    (on_Empty := fun after => after)
    (on_More := fun tree rest rec_tree rec_rest => fun after => rec_tree (rec_rest after))
    arg1 arg2

example add 2 3
  by equations: 5
  by folds:     5

example odd 7
  by equations: True
  by folds:     True

example last 0 (reverse_onto Nil (Cons 1 (Cons 2 Nil)))
  by equations: 1
  by folds:     1

example labels (Node 1 (More (Node 2 Empty) (More (Node 3 Empty) Empty))) Nil
  by equations: Cons 1 (Cons 2 (Cons 3 Nil))
  by folds:     Cons 1 (Cons 2 (Cons 3 Nil))
