import ./samples { program_of }

fn outline(schema: Schema, decision: Decision) -> Text {
  match decision {
    :equation(number) => "#{number}"
    :split(split) => {
      branches = split.branches.map(branch => {
        fields = branch.field_names.map(name => " {name}").join("")
        "{branch.constructor.name}{fields}: {outline(schema, branch.decision)}"
      })

      "{split.slot}[{branches.join(", ")}]"
    }
  }
}

test "nested and overlapping patterns are split a node at a time" {
  program = program_of("f : Nat -> List -> Nat; f _ (Cons 0 rest) = 0; f n _ = n")
  function = program.functions[0]
  var room = Room { bytes: 1000 }
  on_list = "1[Nil: #1, Cons x3 rest: 2[Z: #0, S x5: #1]]"
  expect outline(program.schema, decide(program.schema, function, edit room)) == on_list
  expect outline(program.schema, :split(split_argument(program.schema, function, 0, edit room)))
    == "0[Z: {on_list}, S x3: 1[Nil: #1, Cons x4 rest: 3[Z: #0, S x6: #1]]]"
  expect argument_names(function) == ["n", "x2"]
}
