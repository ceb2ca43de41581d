-- `f n e` doesn't change type, though `sum e` needs a `List Nat`.

data Nat = Z | S Nat
data List a = Nil | Cons a (List a)
add : Nat -> Nat -> Nat
add Z n = n
add (S m) n = S (add m n)
sum : List Nat -> Nat
sum Nil = 0
sum (Cons x xs) = add x (sum xs)
f : Nat -> List a -> Nat
f Z _ = 1
f (S n) _ = let e = Nil in add (f n e) (sum e)
example f 3 (Cons 7 Nil)
