# folds

Turns recursive equations over your own data types into folds that always finish. It prints each
type's fold and induction principle, the translated definitions, and each example's value by the
equations and by the folds.

    stet build
    tmp/main examples/trees.eq      # prints examples/trees.out
    tmp/main < examples/refused.eq  # with no file, it reads standard input

## Input

    -- A comment.
    data Nat = Zero | Succ Nat

    add : Nat -> Nat -> Nat
    add Zero n = n
    add (Succ m) n = Succ (add m n)

    example add 2 3

Declarations may come in any order, and mutual types and functions need no marking. An indented line
continues the one above. Types and constructors are capitalized, and every function has a signature.
Patterns may nest, overlap and use `_`, and the first equation that matches wins. A number is short
for a value of your type `Nat`. LF, CR LF and a lone CR each end one line, in any mix.

Types may have parameters, and a lower-case name in a signature is a type variable:

    data List a = Nil | Cons a (List a)
    data Rose a = Node a (List (Rose a))
    append : List a -> List a -> List a

The equations have to work whatever type a variable is. The types at each call are inferred, and may
stay open, as in `length Nil`. Types that are defined in terms of themselves or each other must have
the same parameters, and pass them on unchanged.

On a right side, `let name = value in body` names an expression:

    pow2 (S n) = let half = pow2 n in add half half

Each use is written out in place, so that prints just as `add (pow2 n) (pow2 n)` does. In an example,
both ways work out the value once, however often it's used. The body reaches as far right as it can,
and a `let` needs parentheses to be an argument. The name is known only in the body, where it hides
any other that's spelled the same. It has one type, takes no arguments and has to be used. `let` and
`in` aren't reserved, but in a value, an argument that's named `in` needs parentheses.

A name's one type is only a check for mistakes. A definition that passes it is accepted, refused and
translated just as the written-out one is. Only if it's too large anyway can the shared type affect
which refusal it gets.

## Output

Along with `Nat.fold` and `Nat.induction`, that input gives:

    add : Nat -> Nat -> Nat
    add = fun arg1 arg2 =>
      Nat.fold
        (on_Zero := fun n => n)
        (on_Succ := fun m rec_m => fun n => Succ (rec_m n))
        arg1 arg2

    example add 2 3
      by equations: 5
      by folds:     5

A handler gets its node's fields (`m`), and then the results for its children (`rec_m`). A result is
a function of the arguments that are carried along (`n`). Mutual functions on the same type share a
record of results, as in `rec_n.odd`.

Each type and function is printed once. Folds, principles and signatures bind their type variables
first, as `forall (a : Type)`, and types are never passed as arguments.

Where a type holds itself inside others, as `Rose a` does inside `List (Rose a)`, each type on the
way is an *inner type*. It joins the family, with its own result, handlers, property and cases.
Inner types follow the declared ones, in the order first met, and are numbered: `Rose.fold_1`,
`Rose.induction_1`. A generated name gets primes if a parameter or an earlier handler has it, as in
`on_Nil'`. A family may have 100 inner types, each up to 1,000 names long. examples/rose.eq and
examples/expressions.eq show them.

A recursive call has to pass a *direct part* of the chosen argument: one of the fields of its
pattern, written as it is there. Those of `Cons x (Cons y ys)` are `x` and `Cons y ys`, but not
`ys`. A part keeps its type, so in a list of lists, `Cons Nil xs` has no part `Nil` to recur on.
Within a recursive group, each function is used only at its own signature's type, and a call that
*changes type* is refused. A refusal goes to standard error, and the other definitions are still
translated:

    <stdin>:5:1: refused `ack`: no argument shrinks in every recursive call
    <stdin>:8:32:   argument 1 of `ack`: `ack (Succ m) n` passes `Succ m`, which isn't a direct part of `Succ m`
    <stdin>:7:21:   argument 2 of `ack`: `ack m 1` passes `1`, which isn't a direct part of `Zero`

A definition is also refused if it's too large. Its size is the number of bytes that its translation
would print as, from its signature to its last line, and the limit is 20 MB (20,000,000 bytes).

The exit code is 1 after a refusal, or if an example's two values differ. It's 2 for input that
can't be read or has a mistake of syntax or types, and 3 if the output can't be written.

## What's proved

The proofs start from the program as it was parsed and resolved, and end at the definitions,
principles and faults that are handed to the printers. They're about runs that finish: that the
command never stops with a panic is only tested. The rules below hold for definitions with `let`
too, but it isn't proved that one prints as its written-out form does (see "What's only tested").

**Values** (src/translation.stet)
- Whatever types are put in for its variables, and on all arguments of those types, an accepted
  function's equations and its one translation both finish. They give the same value, which has the
  result's type. src/meaning.stet and src/core_meaning.stet define what those values are. They take
  a fold to work out a child's result only where it's used. If your core works out every child's
  result, its finishing rests on the kernel's check of types, below.
- A recursive function's translation calls neither itself nor any function that's defined mutually
  with it. That every translation calls only earlier ones is checked on every run.

**Acceptance** (src/acceptance.stet)
- Each function is either accepted or refused, and just the accepted ones are translated. The report
  has every translation and every refusal, and the exit code isn't 0 after a refusal.
- Every call in the equations is found. An accepted function calls only those accepted before it,
  and those of its own group. Each call within the group passes a direct part of the chosen
  argument, and a direct part's value is always a field of the node that was matched. That the part
  keeps its type, and that the call doesn't change type, is only tested.
- All arguments of an accepted function's types match some equation, and the case analysis picks the
  first that matches.

**Refusals** (src/acceptance.stet, src/descent.stet). A group is refused only for one of these:
- No choice of its arguments shrinks in every call. A constructor such as `Nil` doesn't count as a
  part where it's found to have another type than its field, and that finding is only tested. Each
  argument gets a line, which points at a call in your equations:
  - For a lone function, that call fails to shrink that very argument.
  - In a mutual group, choosing the argument leads to choices in the other functions, and the call
    fails to shrink one of those choices. If it can lead to several sets of them, they all fail, and
    the line is about one.
- A recursive call of a function with type variables is said to change type. That it really does is
  only tested.
- A pattern is uncovered: it's well typed, and no value that matches it matches an equation.
- An equation is unreachable: it's the first match of no arguments of the function's types.
- It calls a function that was refused.
- It's said to be too large. Nothing is proved about when that's said: it's only tested.

**Induction** (src/induction.stet)
- A principle has one case for each constructor of each type of its family, inner types included,
  and no other. A case has a hypothesis for each child, and for nothing else. A field is a child
  just if its type names one of the family's declared types, however deep inside lists or others.
- A principle is true: whatever types are put in for its parameters, any properties that meet its
  cases hold of every value of the type.

## What's checked on every run

Before anything is printed, a small kernel (src/kernel.stet) checks that each translation is well
typed whatever its type variables are, has every handler, and calls only earlier definitions. It
infers the types at calls with the same unifier as the input's equations use.

The types that are inferred for an equation are checked too (src/inference.stet), and it's proved
that an equation which passes is well typed, whatever types are put in. The groups of functions and
the families of types are checked to come after those that they use, so no cycle is split between
two. Each example's two values are compared.

## What's only tested

- That the parsed and resolved program is the one that you wrote, and the mistakes that are reported
  on the way. That includes which value a `let`'s name stands for, and that it has one type.
- That a definition with `let` is accepted, refused and printed just as the written-out one is.
  Random programs are compared with and without it, including thousands that name values such as
  `Nil`, whose copies may differ in type. The types that are found for those copies aren't checked
  as an equation's are, though the kernel checks the translation.
- The unifier, on which the kernel's check relies, and that inference finds types whenever some fit.
- The order, names and limits of inner types, and that one fold always serves a recursive group.
- That a definition is refused as too large just when it's over the limit. The count is compared
  with the printed text of random programs, to the byte. Fourteen shapes of oversized definition are
  refused with the rest of the output intact. Others, such as a ring of 30,000 functions, go through
  the built command, whose time and peak memory are measured against 10 s and 1 GB.
- That the way your lines end changes nothing in the output, the messages or the exit code.
- The printed text of definitions, folds and principles. Over two thousand random programs, half of
  them with type parameters, are evaluated both ways, and also by a separate evaluator that reads
  the input and the printed output.
- The two evaluators of examples. On a few samples they're also compared with the definitions of
  value that the proofs use. Their work is tested too: no name's value is worked out twice, and a
  node of a pattern takes no longer for being deep.
- The words of a refusal, apart from the argument that a line names and the call that it points at.
  Which of several offending calls that is, is compared with a plain search.
- That a group or a family isn't too large: its members all lead to each other. That's tested on
  every graph of four nodes. The proof of "no argument shrinks" takes the group as given.
- That memory is in proportion to the input and the output, on nine shapes of large program. It
  isn't on all (see "Sizes").
- That the leftmost argument that shrinks is chosen, and that every unreachable equation is refused.
  The case analysis takes every constructor to have values, even in a type with no finite ones.

## Sizes

An example may recur millions of levels deep. Input that nests too deeply for the stack (an
expression of 20,000 levels fits) stops the command with code 101.

These make a translation large:
- A *pattern* that's n levels deep, such as the number n, becomes n nested folds, whose indented
  text grows as n². That's 8 MB at 1,000, and too large from about 1,580. A number above 10,000 in a
  pattern is a mistake.
- Overlapping equations that each look at different arguments multiply the cases, and each case
  repeats its right side. Eight that each look at one of eight arguments, of a type with five
  constructors, make 6 MB, and nine are too large.
- Each use of a `let`'s name repeats its value.
- Each of k mutual functions repeats the handlers of all k, which takes time in proportion to k³
  (1.5 s at 800).

The limit is on each definition, and not on their total. A type has no limit, and its printed fold
grows as the square of its constructors: 10,000 print as 890 MB. The output is built in memory,
which can take 20 times its size.

A name's value is checked and counted once, however often it's used, so names that double are
refused at once. A chain of `let`s counts as nesting, and so does a value where it's used. A
definition that's accepted costs what the written-out one would: 21 names that each double the last
print as 17 MB, and with type variables can take seconds and over 2 GB. A refusal can cost as much
if its right sides alone are under the limit, and its names double a value whose type is open,
beside a recursive call whose types could be at fault.

An inferred type is never written out, so it may be exponentially long. But a definition under the
size limit can use up memory, through very many calls at long types, or a deep pattern of very wide
nodes. A call with a type of 1,000 names, repeated in 16,000 cases, took 2 s and 2.2 GB. Each fold
and principle repeats its family's types, so 100 inner types of nearly 1,000 names print as 340 MB.

The cost of refusing a definition as too large doesn't grow with its translation, and is usually
under a second: a ring of 30,000 functions takes half a second and 250 MB. It does grow with the
equations, and refusing a function of many thousands of them can take over 10 s or 1 GB.

When no argument of a mutual group shrinks, the time to say why grows as its arguments times its
calls. A ring with one wrong call takes half a second at 8,000 functions, and 8 s at 30,000. A long
mutual cycle whose calls pass constants that are parts of several arguments can take exponential
time, and be as slow to accept as to refuse: minutes for 33 functions.
