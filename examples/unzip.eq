-- `let` names a result that's needed twice, and a direct part that has no name.

data Nat = Z | S Nat
data List a = Nil | Cons a (List a)
data Pair a b = Pair a b

fst : Pair a b -> a
fst (Pair x _) = x

snd : Pair a b -> b
snd (Pair _ y) = y

unzip : List (Pair a b) -> Pair (List a) (List b)
unzip Nil = Pair Nil Nil
unzip (Cons (Pair x y) ps) = let r = unzip ps in Pair (Cons x (fst r)) (Cons y (snd r))

steps : List a -> List (Pair a a)
steps (Cons x (Cons y ys)) = let rest = Cons y ys in Cons (Pair x y) (steps rest)
steps _ = Nil

example unzip (steps (Cons 1 (Cons 2 (Cons 3 Nil))))
