import ./samples { arithmetic, program_of }

fn value_of(expression: Str) -> Text {
  program = program_of("{arithmetic}; example {expression}")
  evaluate(program, program.examples[0].expression).written(program.schema)
}

test value_of {
  "Z"                         => "0"
  "add 2 (S Z)"               => "3"
  "fact 5"                    => "120"
  "down 2"                    => "Cons 1 (Cons 0 Nil)"
  "More (Node 1 Empty) Empty" => "More (Node 1 Empty) Empty"
  "add 2 9223372036854775807" => "9223372036854775809"
}
