# Notes

## Open questions
- **Does a name's one type hold in a recursive call too?** I took it so. In
  `let e = Nil in add (f n e) (sum e)`, `sum` makes `e` a `List Nat`, so the call of `f` may change
  type, or `e` may not be a direct part, where a `Nil` of its own would have done. Only then can a
  definition be refused, or recur on another argument, unlike the one written out by hand.
- **Which `in` ends a value, if a variable or function is named `in`?** Neither `let` nor `in` can
  be reserved, by rule 12. I took the first `in` that could be an argument, so such an argument needs
  parentheses there: `let x = S (in) in x`.

## Rules that must always hold
1. A translated definition contains no recursive call, so it always finishes.
2. A translated definition, as it's printed, gives the same values as my equations.
3. My definition is accepted only when every recursive call uses a direct part of the chosen
   argument.
4. I'm never told that no argument shrinks when one does.
5. When none does, the refusal names an offending call for each argument.
6. An induction principle has a case for each kind of node, and assumes the property only of that
   node's children. It assumes it of each child, even through a list.
7. The way my lines end changes nothing in the output, the messages or the exit code.
8. One oversized definition never costs me the rest of my file's output.
9. A function with type variables has one translation, which is well typed and gives the same values
   as my equations, whatever types I put in.
10. A file that was translated before there were type parameters gives the same output.
11. A definition with `let` has the same translation and values as the one that I'd write out by
    hand.
12. A file that was translated before there was `let` gives the same output.

## Other rules
- If several arguments shrink, the leftmost is chosen. In a mutual group, that's the leftmost of the
  function whose signature comes first.
- A call between mutual functions is a recursive call, so it has to shrink too, even if the cycle as
  a whole would. A candidate's offending call may be in another function of its group.
- "The same parameters" are the same names in the same order. `Tag T` is an inner type of
  `data T = C (Tag T)`, even if `Tag` never uses its parameter.
- `let name = value in body` may stand for any expression on a right side, and nowhere else. Its
  name has one type, takes no arguments, is known only in the body, and has to be used. In a
  recursive call it counts as its value, and a refusal points at the call where it's written.
- A use in another name's value counts as a use. An unused name is reported once the rest of its
  equation has no mistake of names, and of several, it's the first that's written.
- A value that has the wrong type for a use is reported at that use.
- A refusal quotes a call with its names written out. Past 1,000 bytes, it has `...` for each.
- A direct part keeps its type. One whose type stays open, as that of `Nil` may, is given its
  field's type, unless that alone would make the call change type.
- Within a recursive group, each function is used only at its own signature's type, though members
  may name their variables differently, and a type that stays open may be any of them. The refusal
  is at the first call that can't agree with those before it. It comes before every other refusal
  but "no argument shrinks", and is judged on the leftmost arguments that shrink.
- Code that only walks or looks inside a list uses `List.fold`, whatever the list holds. A group
  uses an inner type's fold only if it also recurs on the type that holds it.
- A definition is also refused if some value matches none of its equations, if the earlier ones
  cover all that one of them does, or if it calls a refused definition. A mutual group is refused as
  a whole.
- A definition that's too large is refused at its signature, in under 10 s and 1 GB however large
  its translation would be. One in which no argument shrinks is told that instead. With any other
  fault, it may be refused for either.
- A mutual function's size includes the cases of its whole group. The refusal is at the member whose
  cases were being counted when the limit was passed.
- A definition's size includes the primes that would keep its variables apart from every declared
  function. In the output, a refused function causes none, whatever it was refused for.
- An example that calls a refused definition is reported, and isn't evaluated either way.
- The first mistake of syntax, names or types ends the run, with nothing on standard output.
- Types are printed first, then definitions, each after those that it uses, and then the examples.
- Names are ASCII letters, digits, `_` and `'`. `data`, `example`, `fun` and `forall` are reserved,
  and no type may be named `Type` or `Prop`. A variable may hide a function in the input. In the
  output, primes are added so that none does.
- Numbers need a type named `Nat` with two constructors, under any names: one with no fields, and
  one with a `Nat`. Its values are printed as numbers. A written number has to be below 2^63,
  and at most 10,000 in a pattern.
- A handler gets its node's fields as well as the results for its children.
- The core reads the notation that README.md shows, with functions, and records for the results of
  mutual definitions. It has no `let`, and no `case`: looking inside a value is a fold.
- A constructor may have the name of a type or a sort, as in `data Pair = Pair Nat Nat`.
- A type may have no finite values, as in `data Stream = Next Stream`, and every constructor counts
  as having values. So `Next` needs an equation, which isn't refused as one that can never apply.
- Every field, argument and result is of a data type or a type variable. Functions as arguments
  aren't wanted. A `Nat` that has parameters isn't the type of numbers.
- An inner type's length counts each type's name and each parameter, so `List (Pair a Expr)` is 4
  names long. A family that's over a limit is reported at its first type.
- An expression whose type would have to contain itself is a mistake. A message writes an open type
  as `_`, and cuts a very long one short with `...`.
- Code 101 for extreme nesting, and the slow refusal of a long mutual cycle that passes constants,
  are accepted limits (README.md, Sizes). So is this: the size limit is on each definition, with
  none on a group's total, so hundreds of large mutual functions can together use up memory.
