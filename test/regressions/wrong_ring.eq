-- One wrong call in a ring is the objection to each function's argument.

data Nat = Z | S Nat
data Key = Next Key | K0 | K1
f0 : Key -> Nat
f0 (Next k) = f1 k
f0 _ = 0
f1 : Key -> Nat
f1 (Next k) = f2 k
f1 _ = 0
f2 : Key -> Nat
f2 (Next k) = f3 k
f2 _ = 0
f3 : Key -> Nat
f3 (Next k) = f0 (Next k)
f3 _ = 0
add : Nat -> Nat -> Nat
add Z n = n
add (S m) n = S (add m n)
example add 1 2
