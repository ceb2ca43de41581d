-- This would take 2^40 steps if each use of `r` repeated the call.

data Nat = Z | S Nat
data List a = Nil | Cons a (List a)
data Pair a b = Pair a b
fst : Pair a b -> a
fst (Pair x _) = x
snd : Pair a b -> b
snd (Pair _ y) = y
pairs : Nat -> List (Pair Nat Nat)
pairs Z = Nil
pairs (S n) = Cons (Pair n (S n)) (pairs n)
unzip : List (Pair a b) -> Pair (List a) (List b)
unzip Nil = Pair Nil Nil
unzip (Cons (Pair x y) ps) = let r = unzip ps in Pair (Cons x (fst r)) (Cons y (snd r))
example unzip (pairs 40)
