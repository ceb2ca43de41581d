-- A named call between mutual functions is worked out once.

data Nat = Z | S Nat
data Pair a b = Pair a b
fst : Pair a b -> a
fst (Pair x _) = x
snd : Pair a b -> b
snd (Pair _ y) = y
left : Nat -> Nat -> Pair Nat Nat
left Z k = Pair k 0
left (S n) k = let r = right n (S k) in Pair (S (fst r)) (snd r)
right : Nat -> Nat -> Pair Nat Nat
right Z k = Pair 0 k
right (S n) k = let r = left n k in Pair (fst r) (S (snd r))
example left 61 5
