-- A named recursive call that's used three times is still worked out once.

data Nat = Z | S Nat
data Pair a b = Pair a b
fst : Pair a b -> a
fst (Pair x _) = x
snd : Pair a b -> b
snd (Pair _ y) = y
add : Nat -> Nat -> Nat
add Z n = n
add (S m) n = S (add m n)
fibs : Nat -> Pair Nat Nat
fibs Z = Pair 0 1
fibs (S n) = let p = fibs n in Pair (snd p) (add (fst p) (snd p))
example fst (fibs 22)
