fn families(text: Str) -> Text {
  schema = Schema(syntax.parse(text).types) catch e { return e.message }
  schema.families
    .map(family => family.declared.map(id => schema.types[id].name).join("+"))
    .join(" ")
}

test families {
  "data A = A A"             => "A"
  "data A = A B\ndata B = B" => "B A"
  "data A = A C\ndata B = B A D\ndata C = C B\ndata D = D" => "D A+B+C"
  "data A = X\ndata A = Y"   => "there's already a type `A`"
  "data A = X\ndata B = X"   => "there's already a constructor `X`"
  "data A = X B"             => "there's no type `B`"
}

test "a node's children are the fields of its own family" {
  schema = Schema(syntax.parse("data A = A C A B C A\ndata B = B A\ndata C = C C").types)
  expect schema.families[1].kinds[0].children.map(child => child.field) == [1, 2, 4]
}

test "a type can't have the name of one of the core's sorts" {
  name = each("Type", "Prop")
  expect Schema(syntax.parse("data {name} = Top | Not {name}").types) fails source.Problem {
    at: 5,
    message: "a type can't be named `{name}`, since that's a sort in the output",
  }
}

fn mistake(text: Str) -> Text {
  _ = Schema(syntax.parse("{text}\ndata L a = N | C a (L a)").types) catch e {
    return "{e.at}: {e.message}"
  }

  "none"
}

test mistake {
  "data A a b = A b (A a b) (L (L a))" => "none"
  "data A a a = A"                     => "9: there's already a parameter `a`"
  "data A a = A (L b)"                 => "16: `b` isn't a parameter of this type"
  "data A a = A L a"                   => "13: `L` takes 1 argument, but has 0"
  "data A a = A (L a a)"               => "14: `L` takes 1 argument, but has 2"
}

test "a recursive type passes its parameters on unchanged, however deeply it's held" {
  (field, at) = each(("(A b a)", 16), ("(A a a)", 16), ("(A a (L b))", 16), ("(L (A b a))", 19))
  expect mistake("data A a b = A {field}")
    == "{at}: a recursive type must pass its parameters on unchanged, as in `A a b`"
}

test "mutual types have the same parameters" {
  expect mistake("data A a = A (B a)\ndata B a = B (A a)") == "none"
  other = each("(B a)\ndata B b = B (A b)", "B    \ndata B = B (A B)")
  expect mistake("data A a = A {other}")
    == "24: `A` and `B` are defined in terms of each other, "
      + "so they must have the same parameters, and pass them on unchanged"
}
