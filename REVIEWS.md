# Reviews

## 2027-01-09, at 91d3ba3 (after `let`)

I found two bugs, one of time and one of memory. I found no wrong value, and no panic short of the
accepted limit on nesting.

### Bug 1: an example that passes through a pattern like `1000` takes minutes

    data Nat = Z | S Nat
    add : Nat -> Nat -> Nat
    add Z n = n
    add (S m) n = S (add m n)
    hit : Nat -> Nat
    hit 1000 = 1
    hit _ = 0
    count : Nat -> Nat
    count Z = 0
    count (S n) = add (hit n) (count n)
    example count 20000

**The right answer** is 1 both ways, in seconds. The file is well within README.md's sizes, and
each call of `hit` looks at no more than 1,001 nodes. With `hit n = eq n 1000`, where a recursive
`eq` compares the same nodes one at a time, the file takes 8 s.

**What it did:** it printed 1 both ways after 2 min 56 s, and nothing before then. The translation
isn't what's slow: with `example count 1`, the file takes 0.1 s. A call's time grows about as the
square of the pattern's number: 65 µs for `hit 100`, 0.7 ms for `hit 365` and 9 ms for `hit 1000`.

### Bug 2: refusing a long mutual ring as too large takes over 1 GB

This is the ring from test/run.sh, which makes a file of 860 KB:

    awk 'BEGIN {
      printf "data Nat = Z | S Nat\ndata Key = Next Key"
      for (i = 0; i < 1000; i++) printf " | K%d", i
      for (i = 0; i < 15000; i++)
        printf "\nf%d : Key -> Nat\nf%d (Next k) = f%d k\nf%d _ = 0", i, i, (i + 1) % 15000, i
    }'

**The right answer** is a refusal "in under 10 s and 1 GB however large its translation would be"
(NOTES.md). The accepted limit on a group's total doesn't apply, since that's for groups whose
definitions each fit.

**What it did:** it gave the right refusal, at a peak of 1,956 MB resident. That grows as the square
of the ring: 876 MB for 10,000 functions, 1,256 MB for 12,000 and 7,770 MB for 30,000. Only a
generated file would be this long.

test/run.sh says that it holds this very case to 1 GB, and passes, because `STET_MEMORY=1G` doesn't
stop the built command here. Its 13 other cases with that setting each peaked under 300 MB.

### For the owner to decide

README.md or NOTES.md names each of these, so I don't count them as bugs.

1. **A `let` can change a translation without warning**, though rule 11 says that it never does.
   This is the first open question in NOTES.md. With `Nat` and `List` declared:

       same : a -> a -> Nat -> Nat
       same _ _ n = n
       f : List a -> List b -> Nat -> Nat
       f (Cons _ Nil) ys (S n) = let e = Nil in same e ys (g e n)
       f _ _ _ = 0
       g : List c -> Nat -> Nat
       g (Cons _ Nil) (S n) = f Nil Nil n
       g _ _ = 1

   That becomes a `Nat.fold` on the last argument. Written out as `same Nil ys (g Nil n)`, it's a
   `List.fold` on the first. Both exit with 0, so a proof that rests on the text would just break.
   I had to build this case on purpose. A refusal is easier to meet. With `f : List a -> Nat`,
   `sum : List Nat -> Nat` and a last equation `f _ = 1`, this is told that no argument shrinks:

       f (Cons x Nil) = let e = Nil in add (f e) (sum e)

   But `add (f Nil) (sum Nil)` is accepted. Should rule 11 have this exception?
2. **Naming a recursive call doesn't save evaluating it twice.** An example of the ticket's own
   `unzip` takes 1.2 s on 20 pairs and 20 s on 24, so 30 would take about 20 minutes.
3. **With `let`, a file of 1 KB can take gigabytes while it's under the size limit.** Take
   `k : a -> Nat`, and an `mk` from `a` to a list type that's 128 names long. Then write
   `f x = let x = k (mk x) in`, 19 of `let x = add x x in`, and `x`. That prints 9 MB, and takes
   5.2 GB. The memory grows with the type's length.

### What I tried

- Each of the ticket's rules, and `let` with hiding, names spelled `let` and `in`, comments, mixed
  line endings, numbers as direct parts, and in patterns and examples.
- Over 26,000 random programs from a generator of my own, with `let`, mutual groups, inner types and
  renamed type variables. Five in six were accepted, and their examples agreed with my own
  evaluator. Each well-typed one printed just as its written-out form did. Each was also run with a
  token or two changed. One timed out, on an example that really has a huge value.
- Sizes: 20,000 chained `let`s, 110,000 nested calls, a type with 3,000 constructors, a refused ring
  of 2,000 functions (9 s), a 200 MB comment, and the largest number.
- An empty file, a folder, a link, the same content twice, the output piped back in, and a full or
  closed output.

## 2027-01-09, at b2742df (a second look: refusals, printed text and wide input)

The code hasn't changed since the review above, so its findings stand. I found no wrong value, wrong
refusal, wrong principle or panic. I found two more ways to break NOTES.md's promise that an
oversized definition is refused "in under 10 s and 1 GB". Both need a generated file, so they're minor.

### Bug 3: one call that doesn't shrink makes a large ring take minutes to refuse

This makes a file of 450 KB, in which only the last function's call is wrong:

    awk -v n=8000 'BEGIN {
      printf "data Nat = Z | S Nat\ndata Key = Next Key"
      for (i = 0; i < 300; i++) printf " | K%d", i
      for (i = 0; i < n; i++)
        printf "\nf%d : Key -> Nat\nf%d (Next k) = f%d %s\nf%d _ = 0",
          i, i, (i + 1) % n, i == n - 1 ? "(Next k)" : "k", i
    }'

**The right answer** is "no argument shrinks", in seconds. With that call mended to `f0 k`, the ring
is refused as too large in 0.7 s, and NOTES.md says that one in which no argument shrinks "is told
that instead". The accepted limit on slow cycles is for those that pass constants, and this passes none.

**What it did:** it gave the right refusal after 3 min 19 s. The time grows as the cube of the ring:
2 s for 2,000 functions, 8 s for 3,000 and 45 s for 5,000. A state machine of 300 functions, each
with a call for each of 96 constructors, took 19 s to refuse for one such call.

### Bug 4: refusing one function with many equations takes over 1 GB, or over 10 s

This makes a file of 300 KB. Unlike bug 2, it has no recursion, and no equation is hidden by others:

    awk 'BEGIN {
      print "data Nat = Z | S Nat\nmax : Nat -> Nat -> Nat"
      for (i = 0; i < 10000; i++) print "max " i " y = y\nmax x " i " = x"
      print "max x _ = x"
    }'

**The right answer** is a refusal as too large, in under 10 s and 1 GB. README.md says that the cost
grows with the equations, but its figures are inside those bounds, and that growth isn't among
NOTES.md's accepted limits.

**What it did:** it gave the right refusal, at a peak of 1,589 MB resident. It reaches 1 GB at 7,000
numbers. The same `max` on a type of 8,000 constructors took 23 s, where the type alone takes 2 s.

### For the owner to decide

4. **A valid file of 1.8 KB can take minutes to be accepted.** README.md and NOTES.md accept that a
   cycle which passes constants is slow to *refuse*. It can be as slow to translate:

       awk -v n=33 'BEGIN {
         print "data Nat = Z | S Nat"
         for (i = 0; i < n; i++)
           printf "f%d : Nat -> Nat -> Nat\nf%d %s 1 = f%d 0 0\nf%d _ _ = %d\n",
             i, i, i ? 1 : "_", (i + 1) % n, i, i
       }'

   That exits with 0 after 3 min 41 s, and each further function doubles the time. With `f0 1 _` in
   place of `f0 _ 1`, it takes 0.01 s. I built it on purpose. Does the accepted limit cover it?
5. **A type's printed fold grows as the square of its constructors, with no limit.** A file with only
   `data K = K0 | K1 | …` prints 78 MB for 3,000 constructors. For 10,000, which is 79 KB of input, it
   prints 890 MB and takes 2.5 GB, and for 16,000 it takes 6.8 GB. The limit of 20 MB is only on
   definitions, and README.md's Sizes doesn't name this. Should a type have a limit too?

### What I tried

- 169,000 random programs from a generator of my own, without `let`. They had mutual groups, inner
  types, constants as parts, and names like the generated ones (`P1`, `x1`, `on_Nil`, `rec_n`, `arg1`).
  - Each verdict was compared with a separate check that tries every choice of arguments. That
    covered some 70,000 refusals, of every kind but "too large", with the calls that they point at
    and the patterns that they call uncovered. It also checked that the leftmost argument is chosen.
  - Each printed principle was read back, and its cases, hypotheses and bound names were checked.
  - Each printed definition was type-checked against the printed folds. They were run on 1.7 million
    sets of arguments by the printed fold rules, working out every child's result as a strict core
    would, and agreed with the equations.
- The size limit, on a mutual group with an inner type: 20,000,000 bytes is accepted, and one more isn't.
- Wide input: tables of 65,536 equations, overlapping tables of 10,000 rules, 50,000 types, a ring of
  1,000 types, 5,000 fields, 2,000 arguments, 200,000 examples, 100,000 refusals, and types that
  double at each of 60 levels.
- Tabs, a form feed, a NUL, byte order marks, bad UTF-8, odd file names, a pipe as the file, a closed
  standard input, and a full or closed standard error.
