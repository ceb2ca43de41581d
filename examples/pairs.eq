-- A type with two parameters, and a function that walks two lists at once.

data Nat = Z | S Nat
data List a = Nil | Cons a (List a)
data Pair x y = Pair x y

swap : Pair b a -> Pair a b
swap (Pair l r) = Pair r l

zip : List a -> List b -> List (Pair a b)
zip (Cons x xs) (Cons y ys) = Cons (Pair x y) (zip xs ys)
zip _ _ = Nil

example zip (Cons 1 (Cons 2 Nil)) (Cons Nil Nil)
example swap (Pair 3 (Pair Nil 4))
