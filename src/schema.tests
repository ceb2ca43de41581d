fn families(text: Str) -> Text {
  schema = Schema(syntax.parse(text).types) catch e { return e.message }
  schema.families
    .map(family => family.declared.map(id => schema.types[id].name).join("+"))
    .join(" ")
}

test families {
  "data A = A A"             => "A"
  "data A = A B\ndata B = B" => "B A"
  "data A = A C\ndata B = B A D\ndata C = C B\ndata D = D" => "D A+B+C"
  "data A = X\ndata A = Y"   => "there's already a type `A`"
  "data A = X\ndata B = X"   => "there's already a constructor `X`"
  "data A = X B"             => "there's no type `B`"
}

test "a node's children are the fields of its own family" {
  schema = Schema(syntax.parse("data A = A C A B C A\ndata B = B A\ndata C = C C").types)
  expect schema.families[1].kinds[0].children.map(child => child.field) == [1, 2, 4]
}

test "a type can't have the name of one of the core's sorts" {
  name = each("Type", "Prop")
  expect Schema(syntax.parse("data {name} = Top | Not {name}").types) fails source.Problem {
    at: 5,
    message: "a type can't be named `{name}`, since that's a sort in the output",
  }
}
