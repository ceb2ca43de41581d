# Notes

## Open questions
- **Should a mutual group's total size be limited too?** Each member repeats the cases of all, and
  a definition of 10 MB has to be translated. So hundreds of mutual functions of several megabytes
  each are accepted, and together they can still use up memory.

## Rules that must always hold
1. A translated definition contains no recursive call, so it always finishes.
2. A translated definition, as it's printed, gives the same values as my equations.
3. My definition is accepted only when every recursive call uses a direct part of the chosen
   argument.
4. I'm never told that no argument shrinks when one does.
5. When none does, the refusal names an offending call for each argument.
6. An induction principle has a case for each kind of node, and assumes the property only of that
   node's children.
7. The way my lines end changes nothing in the output, the messages or the exit code.
8. One oversized definition never costs me the rest of my file's output.

## Other rules
- If several arguments shrink, the leftmost is chosen. In a mutual group, that's the leftmost of the
  function whose signature comes first.
- A call between mutual functions is a recursive call, so it has to shrink too, even if the cycle as
  a whole would. A candidate's offending call may be in another function of its group.
- A definition is also refused if some value matches none of its equations, if the earlier ones
  cover all that one of them does, or if it calls a refused definition. A mutual group is refused as
  a whole.
- A definition that's too large is refused at its signature, in under 10 s and 1 GB however large
  its translation would be. One in which no argument shrinks is told that instead. With any other
  fault, it may be refused for either.
- A mutual function's size includes the cases of its whole group. The refusal is at the member whose
  cases were being counted when the limit was passed.
- A definition's size includes the primes that would keep its variables apart from every declared
  function. In the output, a refused function causes none, whatever it was refused for.
- An example that calls a refused definition is reported, and isn't evaluated either way.
- The first mistake of syntax, names or types ends the run, with nothing on standard output.
- Types are printed first, then definitions, each after those that it uses, and then the examples.
- Names are ASCII letters, digits, `_` and `'`. `data`, `example`, `fun` and `forall` are reserved,
  and no type may be named `Type` or `Prop`. A variable may hide a function in the input. In the
  output, primes are added so that none does.
- Numbers need a type named `Nat` with two constructors, under any names: one with no fields, and
  one with a `Nat`. Its values are printed as numbers. A written number has to be below 2^63,
  and at most 10,000 in a pattern.
- A handler gets its node's fields as well as the results for its children.
- The core reads the notation that README.md shows, with functions, and records for the results of
  mutual definitions. It has no `let`, and no `case`: looking inside a value is a fold.
- A constructor may have the name of a type or a sort, as in `data Pair = Pair Nat Nat`.
- A type may have no finite values, as in `data Stream = Next Stream`, and every constructor counts
  as having values. So `Next` needs an equation, which isn't refused as one that can never apply.
- Every field, argument and result is of a plain data type. Functions as arguments aren't wanted,
  and there are no type parameters.
- Code 101 for extreme nesting, and the slow refusal of a long mutual cycle that passes constants,
  are accepted limits (README.md, Sizes).
