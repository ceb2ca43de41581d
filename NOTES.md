# Notes

## Open questions
- **Are these two more accepted limits?** I took them so, and README.md gives them under Sizes.
  - Telling a mutual group that no argument shrinks takes time as its arguments times its calls,
    since each argument's line comes from a search of its own. A ring passes 10 s at a little over
    30,000 functions.
  - If names double a value of open type, such as `Nil`, finding the written-out refusal can cost
    what a 20 MB definition does. That's only where the right sides alone are under the limit, and
    the shared type makes a call change type or rules out a part. The worst that I built took 3 s
    and 930 MB, and longer types would take more.

## Rules that must always hold
1. A translated definition contains no recursive call, so it always finishes.
2. A translated definition, as it's printed, gives the same values as my equations.
3. My definition is accepted only when every recursive call uses a direct part of the chosen
   argument.
4. I'm never told that no argument shrinks when one does.
5. When none does, the refusal names an offending call for each argument.
6. An induction principle has a case for each kind of node, and assumes the property only of that
   node's children. It assumes it of each child, even through a list.
7. The way my lines end changes nothing in the output, the messages or the exit code.
8. One oversized definition never costs me the rest of my file's output.
9. A function with type variables has one translation, which is well typed and gives the same values
   as my equations, whatever types I put in.
10. A file that was translated before there were type parameters gives the same output.
11. A definition with `let` that has no mistake is accepted just when the written-out one is, with
    the same translation and values.
12. A file that was translated before there was `let` gives the same output.
13. Using a name again never repeats the work of its value in an example.

## Other rules
- If several arguments shrink, the leftmost is chosen. In a mutual group, that's the leftmost of the
  function whose signature comes first.
- A call between mutual functions is a recursive call, so it has to shrink too, even if the cycle as
  a whole would. A candidate's offending call may be in another function of its group.
- "The same parameters" are the same names in the same order. `Tag T` is an inner type of
  `data T = C (Tag T)`, even if `Tag` never uses its parameter.
- `let name = value in body` may stand for any expression on a right side, and nowhere else. Its
  name has one type, takes no arguments, is known only in the body, and has to be used. In a
  recursive call it counts as its value, and a refusal points at the call where it's written.
- A name's one type is only a check for mistakes. It can affect which refusal I get only when the
  definition is too large anyway. A named call of a function without arguments gets one line in a
  refusal, however often it's used.
- A use in another name's value counts as a use. An unused name is reported once the rest of its
  equation has no mistake of names, and of several, it's the first that's written.
- A value that has the wrong type for a use is reported at that use.
- A refusal quotes a call with its names written out. Past 1,000 bytes, it has `...` for each.
- A direct part keeps its type. One whose type stays open, as that of `Nil` may, is given its
  field's type, unless that alone would make the call change type.
- Within a recursive group, each function is used only at its own signature's type, though members
  may name their variables differently, and a type that stays open may be any of them. The refusal
  is at the first call that can't agree with those before it. It comes before every other refusal
  but "no argument shrinks", and is judged on the leftmost arguments that shrink.
- Code that only walks or looks inside a list uses `List.fold`, whatever the list holds. A group
  uses an inner type's fold only if it also recurs on the type that holds it.
- A definition is also refused if some value matches none of its equations, if the earlier ones
  cover all that one of them does, or if it calls a refused definition. A mutual group is refused as
  a whole.
- A definition that's too large is refused at its signature. Apart from the accepted limits below,
  that takes under 10 s and 1 GB however large its translation would be. One in which no argument
  shrinks is told that instead. With any other fault, it may be refused for either.
- A mutual function's size includes the cases of its whole group. The refusal is at the member whose
  cases were being counted when the limit was passed.
- A definition's size includes the primes that would keep its variables apart from every declared
  function. In the output, a refused function causes none, whatever it was refused for.
- An example that calls a refused definition is reported, and isn't evaluated either way.
- An example's time in a pattern grows no faster than the pattern's depth.
- The first mistake of syntax, names or types ends the run, with nothing on standard output.
- Types are printed first, then definitions, each after those that it uses, and then the examples.
- Names are ASCII letters, digits, `_` and `'`. `data`, `example`, `fun` and `forall` are reserved,
  and no type may be named `Type` or `Prop`. A variable may hide a function in the input. In the
  output, primes are added so that none does.
- Numbers need a type named `Nat` with two constructors, under any names: one with no fields, and
  one with a `Nat`. Its values are printed as numbers. A written number has to be below 2^63,
  and at most 10,000 in a pattern.
- A handler gets its node's fields as well as the results for its children.
- The core reads the notation that README.md shows, with functions, and records for the results of
  mutual definitions. It has no `let`, and no `case`: looking inside a value is a fold.
- A constructor may have the name of a type or a sort, as in `data Pair = Pair Nat Nat`.
- A type may have no finite values, as in `data Stream = Next Stream`, and every constructor counts
  as having values. So `Next` needs an equation, which isn't refused as one that can never apply.
- Every field, argument and result is of a data type or a type variable. Functions as arguments
  aren't wanted. A `Nat` that has parameters isn't the type of numbers.
- An inner type's length counts each type's name and each parameter, so `List (Pair a Expr)` is 4
  names long. A family that's over a limit is reported at its first type.
- An expression whose type would have to contain itself is a mistake. A message writes an open type
  as `_`, and cuts a very long one short with `...`.
- These are accepted limits (README.md, Sizes):
  - Extreme nesting stops the command with code 101.
  - The size limit is on each definition, with none on a group's total, so hundreds of large mutual
    functions can together use up memory.
  - Refusing a function of many thousands of equations can take over 10 seconds or 1 GB.
  - A long mutual cycle that passes constants can be as slow to accept as to refuse.
  - A type's printed fold grows as the square of its constructors, with no limit.
  - A definition under the size limit can use up memory, through very many calls at long types, or
    a deep pattern of very wide nodes.
