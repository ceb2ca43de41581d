# Notes

## Open questions
- **Does a handler get a node's children, or only the results for them?** Here it gets both, so
  that a fold has the shape of its induction principle, as in Lean or Isabelle. A core whose folds
  give only the results would need each translation to rebuild the children as well.
- **What notation does the core read?** SPEC.md gives none. The output assumes functions, and
  records for the results of mutual definitions. It has no `case`: looking inside a value is a fold.
- **Are type parameters or functions as arguments wanted?** SPEC.md asks for neither, so every
  field, argument and result is of a plain data type.

## Rules that must always hold
1. A translated definition contains no recursive call, so it always finishes.
2. A translated definition, as it's printed, gives the same values as my equations.
3. My definition is accepted only when every recursive call uses a direct part of the chosen
   argument.
4. I'm never told that no argument shrinks when one does.
5. When none does, the refusal names an offending call for each argument.
6. An induction principle has a case for each kind of node, and assumes the property only of that
   node's children.
