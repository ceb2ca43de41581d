import ./acceptance
import ./samples { arithmetic, parity, program_of }
import ./translate

const definitions = """
  equal : Nat -> Nat -> Bool
  equal Z Z = True
  equal (S m) (S n) = equal m n
  equal _ _ = False
  """

fn value_of(expression: Str) -> Text {
  program = program_of("{arithmetic}; {parity}; {definitions}; example {expression}")
  library = translate.library(program, acceptance.judge(program).plans)
  term = translate.example(program, program.examples[0].expression)
  evaluate(program.schema, library, term).written(program.schema)
}

test value_of {
  "fact 5"    => "120"
  "down 2"    => "Cons 1 (Cons 0 Nil)"
  "odd 7"     => "True"
  "equal 3 4" => "False"
}

test "results that aren't used aren't worked out" {
  expect value_of("equal 1 1000000000000") == "False"
  expect value_of("equal 200 200") == "True"
  expect value_of("even 200") == "True"
}
