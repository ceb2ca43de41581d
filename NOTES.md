# Notes

## Rules that must always hold
1. A translated definition contains no recursive call, so it always finishes.
2. A function has one translation. As it's printed, that's well typed and gives the same values as
   my equations, whatever types I put in for its type variables.
3. My definition is accepted only when every recursive call uses a direct part of the chosen
   argument.
4. I'm never told that no argument shrinks when one does. When none does, the refusal names an
   offending call for each argument.
5. An induction principle has a case for each kind of node, and assumes the property only of that
   node's children. It assumes it of each child, even through a list.
6. The way my lines end changes nothing in the output, the messages or the exit code.
7. One oversized definition never costs me the rest of my file's output.
8. A definition with `let` that has no mistake is accepted just when the written-out one is, with
   the same translation and values.
9. Using a name again never repeats the work of its value in an example.

## Other rules

### Names and numbers
- Names are ASCII letters, digits, `_` and `'`. `data`, `example`, `fun` and `forall` are reserved,
  and no type may be named `Type` or `Prop`.
- A constructor may have the name of a type or a sort, as in `data Pair = Pair Nat Nat`.
- A variable may hide a function in the input. In the output, primes are added so that none does.
- Numbers need a type named `Nat` with no parameters and two constructors, under any names: one with
  no fields, and one with a `Nat`. Its values are printed as numbers.
- A written number has to be below 2^63.

### Types
- Every field, argument and result is of a data type or a type variable. Functions as arguments
  aren't wanted.
- "The same parameters" are the same names in the same order.
- `Tag T` is an inner type of `data T = C (Tag T)`, even if `Tag` never uses its parameter.
- An inner type's length counts each type's name and each parameter, so `List (Pair a Expr)` is 4
  names long. A family that's over a limit is reported at its first type.
- A type may have no finite values, as in `data Stream = Next Stream`, and every constructor counts
  as having values. So `Next` needs an equation, which isn't refused as one that can never apply.
- An expression whose type would have to contain itself is a mistake. A message writes an open type
  as `_`, and cuts a very long one short with `...`.

### `let`
- A `let` may stand for any expression on a right side, and nowhere else. Its body reaches as far
  right as it can.
- `let` and `in` aren't reserved, but in a value, an argument that's named `in` needs parentheses.
- A name's one type is only a check for mistakes. It can affect which refusal I get only when the
  definition is too large anyway.
- In a recursive call a name counts as its value, and a refusal points at the call where it's
  written. It quotes the call with its names written out, and past 1,000 bytes has `...` for each.
- A named call of a function without arguments gets one line in a refusal, however often it's used.
- A use in another name's value counts as a use. An unused name is reported once the rest of its
  equation has no mistake of names, and of several, it's the first that's written.
- A value that has the wrong type for a use is reported at that use.

### Recursion
- If several arguments shrink, the leftmost is chosen. In a mutual group, that's the leftmost of the
  function whose signature comes first.
- A call between mutual functions is a recursive call, so it has to shrink too, even if the cycle as
  a whole would. A candidate's offending call may be in another function of its group.
- In a list of lists, `Cons Nil xs` has no direct part `Nil` to recur on, since that has another
  type. A part whose type stays open, as that of `Nil` may, is given its field's type, unless that
  alone would make the call change type.
- A group's members may name their type variables differently, and a type that stays open may be any
  of them. A change of type is refused at the first call that can't agree with those before it. That
  comes before every other refusal but "no argument shrinks", and is judged on the leftmost
  arguments that shrink.
- A mutual group is refused as a whole.

### Size
- A definition's size runs from its signature to its last line.
- A definition that's too large is refused at its signature. Apart from the accepted limits in
  README.md, that takes under 10 s and 1 GB however large its translation would be. One in which no
  argument shrinks is told that instead. With any other fault, it may be refused for either.
- A mutual function's size includes the cases of its whole group. The refusal is at the member whose
  cases were being counted when the limit was passed.
- A definition's size includes the primes that would keep its variables apart from every declared
  function. In the output, a refused function causes none, whatever it was refused for.

### Output
- The first mistake of syntax, names or types ends the run, with nothing on standard output.
- Types are printed first, then definitions, each after those that it uses, and then the examples.
  Each type and function is printed once.
- Folds, principles and signatures bind their type variables first, as `forall (a : Type)`, and
  types are never passed as arguments.
- Mutual functions on the same type share a record of results, as in `rec_n.odd`.
- Inner types follow the declared ones, in the order first met, as `Rose.fold_1` and
  `Rose.induction_1`. Each has its own result, handlers, property and cases.
- A generated name gets primes if a parameter or an earlier handler has it, as in `on_Nil'`.
- The core reads the notation that README.md shows. It has no `let`, and no `case`: looking inside a
  value is a fold.
- Code that only walks or looks inside a list uses `List.fold`, whatever the list holds. A group
  uses an inner type's fold only if it also recurs on the type that holds it.
- An example that calls a refused definition is reported, and isn't evaluated either way.
- An example's time in a pattern grows no faster than the pattern's depth.
