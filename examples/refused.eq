-- Definitions that finish, but not by recursion on a direct part of one argument.

data Nat = Zero | Succ Nat

ack : Nat -> Nat -> Nat
ack Zero n = Succ n
ack (Succ m) Zero = ack m 1
ack (Succ m) (Succ n) = ack m (ack (Succ m) n)

half : Nat -> Nat
half (Succ (Succ n)) = Succ (half n)
half _ = 0

example half 6
