-- A named recursive call that carries an argument is worked out once.

data Nat = Z | S Nat
data List a = Nil | Cons a (List a)
data Pair a b = Pair a b
fst : Pair a b -> a
fst (Pair x _) = x
snd : Pair a b -> b
snd (Pair _ y) = y
down : Nat -> List Nat
down Z = Nil
down (S n) = Cons n (down n)
split : Nat -> List a -> Pair (List a) (List a)
split (S n) (Cons x xs) = let r = split n xs in Pair (Cons x (fst r)) (snd r)
split _ xs = Pair Nil xs
example split 40 (down 45)
