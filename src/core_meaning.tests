// The proofs are about the values that meaning.stet and core_meaning.stet define. These tests check
// that those are the values that the command's two evaluators give.
import ./acceptance
import ./by_equations as equations
import ./by_folds as folds
import ./meaning
import ./numerals { Numeral }
import ./program { Program }
import ./samples { arithmetic, parity, program_of }
import ./translate
import ./values { Value }

data Evaluated { program: Program, library: Library, term: Term, direct: Value, folded: Value }

spec fn is_tree(value: Value, tree: Tree) -> Bool {
  match value {
    :number(count, naturals) =>
      0 <= count <= Int.max_value() and tree_of(Numeral { count: Int(count), naturals }) == tree
    :node(constructor, fields) => tree.constructor == constructor
      and tree.fields.size == fields.value.size
      and every at in 0..tree.fields.size { is_tree(fields.value[at], tree.fields[at]) }
  }
}

const definitions = """
  size : Tree -> Nat -> Nat
  size (Node _ f) n = sizes (S n) f
  sizes : Nat -> Forest -> Nat
  sizes n Empty = n
  sizes n (More t f) = size t (sizes n f)
  label : Tree -> Nat
  label (Node 1 _) = 7
  label (Node n _) = n
  last : Nat -> List -> Nat -> Nat
  last a Nil b = add a b
  last _ (Cons x Nil) _ = x
  last a (Cons _ (Cons y ys)) b = last b (Cons y ys) a
  """

table Sample  | text: Str {
  plain       | "Cons (label (Node 1 Empty)) (down (label (Node 2 Empty)))"
  carried     | "mul 2 3"
  nested      | "down (fact 3)"
  shared      | "odd 3"
  mutual      | "size (Node 0 (More (Node 1 Empty) (More (Node 2 Empty) Empty))) 1"
  overlapping | "last 1 (down 3) (last 1 Nil 2)"
}

fn evaluated(sample: Sample) -> Evaluated {
  tested claim meaning.value_of(result.program, result.program.examples[0].expression, [], 20)
      is some(tree)
    and is_tree(result.direct, tree)
  tested claim answer(
    Core { schema: result.program.schema, library: result.library },
    result.term,
    [],
    Request {},
    20,
  ) is some(tree) and is_tree(result.folded, tree)

  program = program_of("{arithmetic}; {parity}; {definitions}; example {sample.text}") catch _ {
    panic("it's well formed")
  }

  library = translate.library(program, acceptance.judge(program).plans)
  expression = program.examples[0].expression
  term = translate.example(program, expression)
  direct = equations.evaluate(program, expression)
  folded = folds.evaluate(program.schema, library, term)
  Evaluated { program, library, term, direct, folded }
}

test "the evaluators give the values that the claims speak of" {
  found = evaluated(each(Sample.all))
  expect found.direct.written(found.program.schema) == found.folded.written(found.program.schema)
}
