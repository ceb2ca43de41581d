# folds

This command is for people who like to write functions as recursive equations, in a proof project
whose trusted core accepts only folds. A *fold* handles each kind of node in a tree, given the
results for its children, so it always finishes.

You give the command your data types and equations. It prints each type's fold and induction
principle, rewrites each function as a fold, and evaluates your examples both ways. If it can't
translate a function, it refuses that one and says why.

## Running it

The file examples/add.eq defines numbers and adds two of them:

    data Nat = Zero | Succ Nat

    add : Nat -> Nat -> Nat
    add Zero n = n
    add (Succ m) n = Succ (add m n)

    example add 2 3

Build the command and run it on that file:

    stet build
    tmp/main examples/add.eq

It prints this:

    data Nat = Zero | Succ Nat

    Nat.fold :
      forall (R : Type),
      (on_Zero : R) ->
      (on_Succ : Nat -> R -> R) ->
      Nat -> R
    Nat.fold on_Zero on_Succ Zero = on_Zero
    Nat.fold on_Zero on_Succ (Succ x1) = on_Succ x1 (Nat.fold on_Zero on_Succ x1)

    Nat.induction :
      forall (P : Nat -> Prop),
      P Zero ->
      (forall (x1 : Nat), P x1 -> P (Succ x1)) ->
      forall (x : Nat), P x

    add : Nat -> Nat -> Nat
    add = fun arg1 arg2 =>
      Nat.fold
        (on_Zero := fun n => n)
        (on_Succ := fun m rec_m => fun n => Succ (rec_m n))
        arg1 arg2

    example add 2 3
      by equations: 5
      by folds:     5

The fold has a *handler* for each constructor. A handler gets its node's fields (`m`), and then the
results for its children (`rec_m`). Here each result is a function of the argument that is carried
along (`n`).

With no file, the command reads standard input. To see some refusals, run
`tmp/main < examples/refused.eq`. Refusals go to standard error, and the other definitions are still
translated. The rest of examples/ is worth reading too, starting with trees.eq.

The exit code is 1 after a refusal, or if an example's two values differ. It is 2 if the input can't
be read or has a mistake, and 3 if the output can't be written.

## What is proved

The proofs start from your program once it has been parsed and resolved, and end at what is handed
to the printers. They cover the runs that finish.

- **A translation gives the same values as its equations.** On all arguments, and whatever types are
  put in for its type variables, both finish with one value of the result's type. This takes a fold
  to work out a child's result only where it's used. If your core works out all of them, its
  finishing rests on the kernel's check, below. (src/translation.stet)
- **A translation isn't recursive.** It calls neither itself nor any function that is defined
  mutually with it. (src/translate.stet)
- **Each function is either translated or refused.** Every translation and refusal is reported, and
  the exit code isn't 0 after a refusal. (src/report.stet, src/main.stet)
- **An accepted function shrinks its argument.** Each recursive call passes a direct part of the
  chosen argument, whose value is a field of the node that was matched. Its other calls are of
  functions accepted before it. All arguments match some equation, and the first that matches is the
  one that's used. (src/acceptance.stet)
- **A refusal for any of these reasons is true.** No choice of arguments shrinks in every call, a
  pattern is uncovered, an equation can never apply, or the function calls one that was refused.
  When nothing shrinks, each argument gets a line that points at a real call. That call fails to
  shrink the argument, or in a mutual group, one of the choices that follow from it.
  (src/acceptance.stet, src/descent.stet)
- **An induction principle is true.** It has exactly one case for each constructor of its family of
  types, and a hypothesis for each child and nothing else. A child is any field whose type names one
  of the family's declared types, even inside a list. (src/induction.stet)

Some things are checked on every run instead. Before anything is printed, a small kernel checks that
each translation is well typed, has every handler and calls only earlier definitions. The types that
were inferred for each equation go through a check, which is proved to pass only well-typed ones.
Functions and types are checked to come after those that they use.

## What is only tested

Tests check each of these on some inputs, but no proof covers them.

- The command never panics, and reads your program as you wrote it, however its lines end. It
  reports the right mistakes, and infers types whenever some fit. The kernel relies on the same
  unifier as that inference.
- The printed text is right. Thousands of random programs are also run by a separate evaluator,
  which reads the input and the printed output.
- The two evaluators of examples give the values that the proofs speak of, without repeating work.
- A definition with `let` is accepted, refused and printed just as the written-out one is. The types
  of a name's copies don't go through the proved check.
- A direct part keeps its type, and a call is said to change type just when it does. The proof that
  nothing shrinks relies on the first of those, and on a group's functions all calling each other.
- The leftmost argument that shrinks is chosen, and every equation that can never apply is refused.
  A refusal has the right words, and names the right one of several offending calls.
- Inner types have the right order, names and limits, and one fold serves each recursive group.
- A definition is refused as too large just when it's over the limit, and within 10 seconds and 1
  GB. Memory is otherwise in proportion to the input and the output, apart from the limits below.

## The input

Declarations may come in any order, and mutual types and functions need no marking. An indented line
continues the one above, and `--` starts a comment. LF, CR LF and a lone CR each end a line.

Types and constructors are capitalized, and every function has a signature. Patterns may nest,
overlap and use `_`, and the first equation that matches wins. A number is short for a value of your
type `Nat`.

**Type parameters.** Types may have parameters, and a lower-case name in a signature is a type
variable. The equations have to work whatever type it is. The types at each call are inferred, and
may stay open, as in `length Nil`.

    data List a = Nil | Cons a (List a)
    data Rose a = Node a (List (Rose a))
    append : List a -> List a -> List a

Types that are defined in terms of themselves or each other form a *family*. They must have the same
parameters, and pass them on unchanged. Where a type holds itself inside another, as `Rose a` does
in `List (Rose a)`, that *inner type* joins the family, with a numbered fold and principle of its
own.

**Names.** On a right side, `let name = value in body` names an expression:

    pow2 (S n) = let half = pow2 n in add half half

Each use is written out in place, so that prints just as `add (pow2 n) (pow2 n)` does. The name is
known only in the body, where it hides any other that's spelled the same. It has one type, takes no
arguments and has to be used. A `let` needs parentheses to be an argument.

**Recursion.** Every recursive call has to pass a *direct part* of one chosen argument. That is a
field of its pattern, written as it is there and at the same type. The direct parts of
`Cons x (Cons y ys)` are `x` and `Cons y ys`, but not `ys`. A recursive call also has to use its
function at the type in that function's signature, or it's refused because it *changes type*.

## Limits

A definition is refused if its translation would print as more than 20 MB (20,000,000 bytes). That
can come of a very deep pattern, of overlapping equations that look at many different arguments, or
of names that each double the last. A number in a pattern may be at most 10,000. A family may have
100 inner types, each up to 1,000 names long.

An example may recur millions of levels deep. These other limits are known and accepted:

- Extreme nesting stops the command with code 101, though an expression of 20,000 levels fits. A
  chain of `let`s counts as nesting, and so does a value where it's used.
- There's no limit on the total output, which is built in memory. Each mutual function repeats the
  handlers of its whole group, so hundreds of large ones are slow, and can use up memory.
- A type has no size limit, and its printed fold grows as the square of its constructors.
- A definition under the size limit can use up memory, through very many calls at long types, or a
  deep pattern of very wide nodes. One with `let` costs what the written-out one would.
- Refusing a function of many thousands of equations can take over 10 seconds or 1 GB.
- If names double a value of open type, such as `Nil`, beside a recursive call whose types could be
  at fault, a refusal can cost as much as translating 20 MB would.
- Saying why no argument of a mutual group shrinks takes time as its arguments times its calls,
  which passes 10 seconds at about 30,000 functions.
- A long mutual cycle whose calls pass constants can take exponential time, to accept or to refuse.

NOTES.md has the rules that must always hold, and the finer points of the input and the output.
