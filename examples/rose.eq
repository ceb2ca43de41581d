-- A tree that holds its children in a list, which makes `List (Rose a)` an inner type.

data Nat = Z | S Nat
data List a = Nil | Cons a (List a)
data Rose a = Node a (List (Rose a))

labels : Rose a -> List a -> List a
labels (Node x ts) after = Cons x (all ts after)

all : List (Rose b) -> List b -> List b
all Nil after = after
all (Cons t ts) after = labels t (all ts after)

example labels (Node 1 (Cons (Node 2 (Cons (Node 3 Nil) Nil)) (Cons (Node 4 Nil) Nil))) Nil
