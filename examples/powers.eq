-- `let` names a recursive call, so that it's written only once.

data Nat = Z | S Nat

add : Nat -> Nat -> Nat
add Z n = n
add (S m) n = S (add m n)

pow2 : Nat -> Nat
pow2 Z = 1
pow2 (S n) = let half = pow2 n in add half half

example pow2 5
