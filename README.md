# folds

Turns recursive equations over your own data types into folds that always finish. It prints each
type's fold and induction principle, the translated definitions, and each example's value by the
equations and by the folds.

    stet build
    tmp/main examples/trees.eq      # prints examples/trees.out
    tmp/main < examples/refused.eq  # with no file, it reads standard input

## Input

    -- A comment.
    data Nat = Zero | Succ Nat

    add : Nat -> Nat -> Nat
    add Zero n = n
    add (Succ m) n = Succ (add m n)

    example add 2 3

Declarations may come in any order, and mutual types and functions need no marking. An indented line
continues the one above. Types and constructors are capitalized, and every function has a signature.
Patterns may nest, overlap and use `_`, and the first equation that matches wins. A number is short
for a value of your type `Nat`.

## Output

Along with `Nat.fold` and `Nat.induction`, that input gives:

    add : Nat -> Nat -> Nat
    add = fun arg1 arg2 =>
      Nat.fold
        (on_Zero := fun n => n)
        (on_Succ := fun m rec_m => fun n => Succ (rec_m n))
        arg1 arg2

    example add 2 3
      by equations: 5
      by folds:     5

A handler gets its node's fields (`m`), and then the results for its children (`rec_m`). A result is
a function of the arguments that are carried along (`n`). Mutual functions on the same type share a
record of results, as in `rec_n.odd`.

A recursive call has to pass a *direct part* of the chosen argument: one of the fields of its
pattern, written as it is there. Those of `Cons x (Cons y ys)` are `x` and `Cons y ys`, but not
`ys`. A refusal goes to standard error, and the other definitions are still translated:

    <stdin>:5:1: refused `ack`: no argument shrinks in every recursive call
    <stdin>:8:32:   argument 1 of `ack`: `ack (Succ m) n` passes `Succ m`, which isn't a direct part of `Succ m`
    <stdin>:7:21:   argument 2 of `ack`: `ack m 1` passes `1`, which isn't a direct part of `Zero`

The exit code is 1 after a refusal, or if an example's two values differ. It's 2 for input that
can't be read or has a mistake of syntax or types, and 3 if the output can't be written.

## What's proved

- The translation of a recursive function calls neither itself nor those defined mutually with it.
- An argument is chosen only if each recursive call that was found passes a direct part of it, and a
  direct part's value is always a field of the node that was matched.
- "No argument shrinks" is the verdict only if no choice of arguments works. For a lone function,
  the verdict then names, for each argument, a call that doesn't shrink it. In a mutual group each
  argument gets a true objection to some call, but that this rules the argument out is only tested.
- Whenever the case analysis picks an equation, it's the first that matches.

## What's checked on every run

Before anything is printed, a small kernel (src/kernel.stet) checks that each translation is well
typed, has every handler, and calls only earlier definitions. Each example's two values are compared.

## What's only tested

- That the folds give the same values as the equations. Over a thousand random programs are evaluated
  both ways, and also by a separate evaluator that reads the input and the printed output.
- The induction principles, and the refusal of missing and unreachable equations.
- Parsing, type checking, finding the recursive calls, and the text of definitions and messages.

## Sizes

An example may recur millions of levels deep. Input that nests too deeply for the stack (20,000
levels fit) stops the command with code 101. Some translations are large by nature: the number n in
a *pattern* becomes n nested folds, which takes time and memory in proportion to n² (100 MB at
1,000), and each of k mutual functions repeats the handlers of all k.

Two cases can take exponential time: many overlapping equations that each look at different
arguments, and a long mutual cycle whose calls pass constants that are parts of several arguments.
