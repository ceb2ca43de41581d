data Nat = Zero | Succ Nat

add : Nat -> Nat -> Nat
add Zero n = n
add (Succ m) n = Succ (add m n)

example add 2 3
