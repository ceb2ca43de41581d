data Nat = Z | S Nat

Nat.fold :
  forall (R : Type),
  (on_Z : R) ->
  (on_S : Nat -> R -> R) ->
  Nat -> R
Nat.fold on_Z on_S Z = on_Z
Nat.fold on_Z on_S (S x1) = on_S x1 (Nat.fold on_Z on_S x1)

Nat.induction :
  forall (P : Nat -> Prop),
  P Z ->
  (forall (x1 : Nat), P x1 -> P (S x1)) ->
  forall (x : Nat), P x

data List a = Nil | Cons a (List a)

List.fold :
  forall (a : Type) (R : Type),
  (on_Nil : R) ->
  (on_Cons : a -> List a -> R -> R) ->
  List a -> R
List.fold on_Nil on_Cons Nil = on_Nil
List.fold on_Nil on_Cons (Cons x1 x2) = on_Cons x1 x2 (List.fold on_Nil on_Cons x2)

List.induction :
  forall (a : Type) (P : List a -> Prop),
  P Nil ->
  (forall (x1 : a) (x2 : List a), P x2 -> P (Cons x1 x2)) ->
  forall (x : List a), P x

data Pair a b = Pair a b

Pair.fold :
  forall (a : Type) (b : Type) (R : Type),
  (on_Pair : a -> b -> R) ->
  Pair a b -> R
Pair.fold on_Pair (Pair x1 x2) = on_Pair x1 x2

Pair.induction :
  forall (a : Type) (b : Type) (P : Pair a b -> Prop),
  (forall (x1 : a) (x2 : b), P (Pair x1 x2)) ->
  forall (x : Pair a b), P x

data Expr = Var Nat | Let (List (Pair Nat Expr)) Expr | Call (List Expr)

Expr.fold :
  forall (R1 : Type) (R2 : Type) (R3 : Type) (R4 : Type),
  (on_Var : Nat -> R1) ->
  (on_Let : List (Pair Nat Expr) -> Expr -> R2 -> R1 -> R1) ->
  (on_Call : List Expr -> R3 -> R1) ->
  (on_Nil : R2) ->
  (on_Cons : Pair Nat Expr -> List (Pair Nat Expr) -> R4 -> R2 -> R2) ->
  (on_Nil' : R3) ->
  (on_Cons' : Expr -> List Expr -> R1 -> R3 -> R3) ->
  (on_Pair : Nat -> Expr -> R1 -> R4) ->
  Expr -> R1
Expr.fold on_Var on_Let on_Call on_Nil on_Cons on_Nil' on_Cons' on_Pair (Var x1) = on_Var x1
Expr.fold on_Var on_Let on_Call on_Nil on_Cons on_Nil' on_Cons' on_Pair (Let x1 x2) = on_Let x1 x2 (Expr.fold_1 on_Var on_Let on_Call on_Nil on_Cons on_Nil' on_Cons' on_Pair x1) (Expr.fold on_Var on_Let on_Call on_Nil on_Cons on_Nil' on_Cons' on_Pair x2)
Expr.fold on_Var on_Let on_Call on_Nil on_Cons on_Nil' on_Cons' on_Pair (Call x1) = on_Call x1 (Expr.fold_2 on_Var on_Let on_Call on_Nil on_Cons on_Nil' on_Cons' on_Pair x1)

Expr.fold_1 :
  forall (R1 : Type) (R2 : Type) (R3 : Type) (R4 : Type),
  (on_Var : Nat -> R1) ->
  (on_Let : List (Pair Nat Expr) -> Expr -> R2 -> R1 -> R1) ->
  (on_Call : List Expr -> R3 -> R1) ->
  (on_Nil : R2) ->
  (on_Cons : Pair Nat Expr -> List (Pair Nat Expr) -> R4 -> R2 -> R2) ->
  (on_Nil' : R3) ->
  (on_Cons' : Expr -> List Expr -> R1 -> R3 -> R3) ->
  (on_Pair : Nat -> Expr -> R1 -> R4) ->
  List (Pair Nat Expr) -> R2
Expr.fold_1 on_Var on_Let on_Call on_Nil on_Cons on_Nil' on_Cons' on_Pair Nil = on_Nil
Expr.fold_1 on_Var on_Let on_Call on_Nil on_Cons on_Nil' on_Cons' on_Pair (Cons x1 x2) = on_Cons x1 x2 (Expr.fold_3 on_Var on_Let on_Call on_Nil on_Cons on_Nil' on_Cons' on_Pair x1) (Expr.fold_1 on_Var on_Let on_Call on_Nil on_Cons on_Nil' on_Cons' on_Pair x2)

Expr.fold_2 :
  forall (R1 : Type) (R2 : Type) (R3 : Type) (R4 : Type),
  (on_Var : Nat -> R1) ->
  (on_Let : List (Pair Nat Expr) -> Expr -> R2 -> R1 -> R1) ->
  (on_Call : List Expr -> R3 -> R1) ->
  (on_Nil : R2) ->
  (on_Cons : Pair Nat Expr -> List (Pair Nat Expr) -> R4 -> R2 -> R2) ->
  (on_Nil' : R3) ->
  (on_Cons' : Expr -> List Expr -> R1 -> R3 -> R3) ->
  (on_Pair : Nat -> Expr -> R1 -> R4) ->
  List Expr -> R3
Expr.fold_2 on_Var on_Let on_Call on_Nil on_Cons on_Nil' on_Cons' on_Pair Nil = on_Nil'
Expr.fold_2 on_Var on_Let on_Call on_Nil on_Cons on_Nil' on_Cons' on_Pair (Cons x1 x2) = on_Cons' x1 x2 (Expr.fold on_Var on_Let on_Call on_Nil on_Cons on_Nil' on_Cons' on_Pair x1) (Expr.fold_2 on_Var on_Let on_Call on_Nil on_Cons on_Nil' on_Cons' on_Pair x2)

Expr.fold_3 :
  forall (R1 : Type) (R2 : Type) (R3 : Type) (R4 : Type),
  (on_Var : Nat -> R1) ->
  (on_Let : List (Pair Nat Expr) -> Expr -> R2 -> R1 -> R1) ->
  (on_Call : List Expr -> R3 -> R1) ->
  (on_Nil : R2) ->
  (on_Cons : Pair Nat Expr -> List (Pair Nat Expr) -> R4 -> R2 -> R2) ->
  (on_Nil' : R3) ->
  (on_Cons' : Expr -> List Expr -> R1 -> R3 -> R3) ->
  (on_Pair : Nat -> Expr -> R1 -> R4) ->
  Pair Nat Expr -> R4
Expr.fold_3 on_Var on_Let on_Call on_Nil on_Cons on_Nil' on_Cons' on_Pair (Pair x1 x2) = on_Pair x1 x2 (Expr.fold on_Var on_Let on_Call on_Nil on_Cons on_Nil' on_Cons' on_Pair x2)

Expr.induction :
  forall (P1 : Expr -> Prop) (P2 : List (Pair Nat Expr) -> Prop) (P3 : List Expr -> Prop) (P4 : Pair Nat Expr -> Prop),
  (forall (x1 : Nat), P1 (Var x1)) ->
  (forall (x1 : List (Pair Nat Expr)) (x2 : Expr), P2 x1 -> P1 x2 -> P1 (Let x1 x2)) ->
  (forall (x1 : List Expr), P3 x1 -> P1 (Call x1)) ->
  P2 Nil ->
  (forall (x1 : Pair Nat Expr) (x2 : List (Pair Nat Expr)), P4 x1 -> P2 x2 -> P2 (Cons x1 x2)) ->
  P3 Nil ->
  (forall (x1 : Expr) (x2 : List Expr), P1 x1 -> P3 x2 -> P3 (Cons x1 x2)) ->
  (forall (x1 : Nat) (x2 : Expr), P1 x2 -> P4 (Pair x1 x2)) ->
  forall (x : Expr), P1 x

Expr.induction_1 :
  forall (P1 : Expr -> Prop) (P2 : List (Pair Nat Expr) -> Prop) (P3 : List Expr -> Prop) (P4 : Pair Nat Expr -> Prop),
  (forall (x1 : Nat), P1 (Var x1)) ->
  (forall (x1 : List (Pair Nat Expr)) (x2 : Expr), P2 x1 -> P1 x2 -> P1 (Let x1 x2)) ->
  (forall (x1 : List Expr), P3 x1 -> P1 (Call x1)) ->
  P2 Nil ->
  (forall (x1 : Pair Nat Expr) (x2 : List (Pair Nat Expr)), P4 x1 -> P2 x2 -> P2 (Cons x1 x2)) ->
  P3 Nil ->
  (forall (x1 : Expr) (x2 : List Expr), P1 x1 -> P3 x2 -> P3 (Cons x1 x2)) ->
  (forall (x1 : Nat) (x2 : Expr), P1 x2 -> P4 (Pair x1 x2)) ->
  forall (x : List (Pair Nat Expr)), P2 x

Expr.induction_2 :
  forall (P1 : Expr -> Prop) (P2 : List (Pair Nat Expr) -> Prop) (P3 : List Expr -> Prop) (P4 : Pair Nat Expr -> Prop),
  (forall (x1 : Nat), P1 (Var x1)) ->
  (forall (x1 : List (Pair Nat Expr)) (x2 : Expr), P2 x1 -> P1 x2 -> P1 (Let x1 x2)) ->
  (forall (x1 : List Expr), P3 x1 -> P1 (Call x1)) ->
  P2 Nil ->
  (forall (x1 : Pair Nat Expr) (x2 : List (Pair Nat Expr)), P4 x1 -> P2 x2 -> P2 (Cons x1 x2)) ->
  P3 Nil ->
  (forall (x1 : Expr) (x2 : List Expr), P1 x1 -> P3 x2 -> P3 (Cons x1 x2)) ->
  (forall (x1 : Nat) (x2 : Expr), P1 x2 -> P4 (Pair x1 x2)) ->
  forall (x : List Expr), P3 x

Expr.induction_3 :
  forall (P1 : Expr -> Prop) (P2 : List (Pair Nat Expr) -> Prop) (P3 : List Expr -> Prop) (P4 : Pair Nat Expr -> Prop),
  (forall (x1 : Nat), P1 (Var x1)) ->
  (forall (x1 : List (Pair Nat Expr)) (x2 : Expr), P2 x1 -> P1 x2 -> P1 (Let x1 x2)) ->
  (forall (x1 : List Expr), P3 x1 -> P1 (Call x1)) ->
  P2 Nil ->
  (forall (x1 : Pair Nat Expr) (x2 : List (Pair Nat Expr)), P4 x1 -> P2 x2 -> P2 (Cons x1 x2)) ->
  P3 Nil ->
  (forall (x1 : Expr) (x2 : List Expr), P1 x1 -> P3 x2 -> P3 (Cons x1 x2)) ->
  (forall (x1 : Nat) (x2 : Expr), P1 x2 -> P4 (Pair x1 x2)) ->
  forall (x : Pair Nat Expr), P4 x

add : Nat -> Nat -> Nat
add = fun arg1 arg2 =>
  Nat.fold
    (on_Z := fun n => n)
    (on_S := fun m rec_m => fun n => S (rec_m n))
    arg1 arg2

size : Expr -> Nat
size = fun arg1 =>
  Expr.fold
    (on_Var := fun n => 1)
    (on_Let := fun bs e rec_bs rec_e => S (add rec_bs rec_e))
    (on_Call := fun es rec_es => S rec_es)
    (on_Nil := 0)
    (on_Cons := fun b bs rec_b rec_bs => add rec_b rec_bs)
    (on_Nil' := 0)
    (on_Cons' := fun e es rec_e rec_es => add rec_e rec_es)
    (on_Pair := fun n e rec_e => rec_e)
    arg1

binds : List (Pair Nat Expr) -> Nat
binds = fun arg1 =>
  Expr.fold_1
    (on_Var := fun n => 1)
    (on_Let := fun bs e rec_bs rec_e => S (add rec_bs rec_e))
    (on_Call := fun es rec_es => S rec_es)
    (on_Nil := 0)
    (on_Cons := fun b bs rec_b rec_bs => add rec_b rec_bs)
    (on_Nil' := 0)
    (on_Cons' := fun e es rec_e rec_es => add rec_e rec_es)
    (on_Pair := fun n e rec_e => rec_e)
    arg1

sizes : List Expr -> Nat
sizes = fun arg1 =>
  Expr.fold_2
    (on_Var := fun n => 1)
    (on_Let := fun bs e rec_bs rec_e => S (add rec_bs rec_e))
    (on_Call := fun es rec_es => S rec_es)
    (on_Nil := 0)
    (on_Cons := fun b bs rec_b rec_bs => add rec_b rec_bs)
    (on_Nil' := 0)
    (on_Cons' := fun e es rec_e rec_es => add rec_e rec_es)
    (on_Pair := fun n e rec_e => rec_e)
    arg1

bind : Pair Nat Expr -> Nat
bind = fun arg1 =>
  Expr.fold_3
    (on_Var := fun n => 1)
    (on_Let := fun bs e rec_bs rec_e => S (add rec_bs rec_e))
    (on_Call := fun es rec_es => S rec_es)
    (on_Nil := 0)
    (on_Cons := fun b bs rec_b rec_bs => add rec_b rec_bs)
    (on_Nil' := 0)
    (on_Cons' := fun e es rec_e rec_es => add rec_e rec_es)
    (on_Pair := fun n e rec_e => rec_e)
    arg1

example size (Let (Cons (Pair 0 (Var 5)) Nil) (Call (Cons (Var 0) (Cons (Var 0) Nil))))
  by equations: 5
  by folds:     5
