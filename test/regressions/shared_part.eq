-- `e` is a direct part in `f e`, though `sum e` needs a `List Nat`.

data Nat = Z | S Nat
data List a = Nil | Cons a (List a)
add : Nat -> Nat -> Nat
add Z n = n
add (S m) n = S (add m n)
sum : List Nat -> Nat
sum Nil = 0
sum (Cons x xs) = add x (sum xs)
f : List a -> Nat
f (Cons x Nil) = let e = Nil in add (f e) (sum e)
f _ = 1
example f (Cons 7 Nil)
