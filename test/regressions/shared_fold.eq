-- The two uses of `e` may differ in type, so the fold is on the list, as with `Nil` written out.

data Nat = Z | S Nat
data List a = Nil | Cons a (List a)
same : a -> a -> Nat -> Nat
same _ _ n = n
f : List a -> List b -> Nat -> Nat
f (Cons _ Nil) ys (S n) = let e = Nil in same e ys (g e n)
f _ _ _ = 0
g : List c -> Nat -> Nat
g (Cons _ Nil) (S n) = f Nil Nil n
g _ _ = 1
example f (Cons 7 Nil) Nil 3
