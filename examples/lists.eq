-- A type with a parameter, and functions that work on a list of anything.

data Nat = Z | S Nat
data Bool = False | True
data List a = Nil | Cons a (List a)

append : List a -> List a -> List a
append Nil ys = ys
append (Cons x xs) ys = Cons x (append xs ys)

length : List t -> Nat
length Nil = 0
length (Cons x xs) = S (length xs)

concat : List (List a) -> List a
concat Nil = Nil
concat (Cons xs rest) = append xs (concat rest)

example append (Cons 1 Nil) (Cons 2 Nil)
example length (concat (Cons (Cons True Nil) (Cons Nil (Cons (Cons False Nil) Nil))))
example length Nil
