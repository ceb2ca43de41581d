-- Numbers, lists and trees, with the kinds of recursion that become folds.

data Bool = False | True
data Nat = Zero | Succ Nat
data List = Nil | Cons Nat List

-- Two mutually defined types.
data Tree = Node Nat Forest
data Forest = Empty | More Tree Forest

add : Nat -> Nat -> Nat
add Zero n = n
add (Succ m) n = Succ (add m n)

-- The second argument shrinks, and the first is carried along as it grows.
reverse_onto : List -> List -> List
reverse_onto done Nil = done
reverse_onto done (Cons x xs) = reverse_onto (Cons x done) xs

-- Patterns may nest and overlap. `Cons y ys` is a direct part, though it has no name.
last : Nat -> List -> Nat
last _ (Cons _ (Cons y ys)) = last y (Cons y ys)
last _ (Cons x _) = x
last default _ = default

-- Mutual functions on one type.
even : Nat -> Bool
even 0 = True
even (Succ n) = odd n

odd : Nat -> Bool
odd 0 = False
odd (Succ n) = even n

-- Mutual functions on mutual types.
labels : Tree -> List -> List
labels (Node label children) after = Cons label (all_labels children after)

all_labels : Forest -> List -> List
all_labels Empty after = after
all_labels (More tree rest) after = labels tree (all_labels rest after)

example add 2 3
example odd 7
example last 0 (reverse_onto Nil (Cons 1 (Cons 2 Nil)))
example labels
  (Node 1 (More (Node 2 Empty) (More (Node 3 Empty) Empty)))
  Nil
