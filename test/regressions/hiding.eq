-- A `let`'s name hides a variable or a function, but only in its body.

data Nat = Z | S Nat
data Pair a b = Pair a b
add : Nat -> Nat -> Nat
add Z n = n
add (S m) n = S (add m n)
f : Nat -> Nat -> Pair Nat Nat
f x y =
  let x = S x in
  let add = add x y in
  Pair add x
g : Nat -> Nat
g x = add (let x = let y = S x in add y y in S x) x
example f 2 10
example g 3
