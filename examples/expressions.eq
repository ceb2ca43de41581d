-- A type with several inner types, and a mutual function on each of them.

data Nat = Z | S Nat
data List a = Nil | Cons a (List a)
data Pair a b = Pair a b
data Expr = Var Nat | Let (List (Pair Nat Expr)) Expr | Call (List Expr)

add : Nat -> Nat -> Nat
add Z n = n
add (S m) n = S (add m n)

size : Expr -> Nat
size (Var n) = 1
size (Let bs e) = S (add (binds bs) (size e))
size (Call es) = S (sizes es)

binds : List (Pair Nat Expr) -> Nat
binds Nil = 0
binds (Cons b bs) = add (bind b) (binds bs)

sizes : List Expr -> Nat
sizes Nil = 0
sizes (Cons e es) = add (size e) (sizes es)

bind : Pair Nat Expr -> Nat
bind (Pair n e) = size e

example size (Let (Cons (Pair 0 (Var 5)) Nil) (Call (Cons (Var 0) (Cons (Var 0) Nil))))
